// The dialog that explains the model, and lists the keys.
import widgets/dialog
import widgets/shortcuts
import ../rules/counts
import ../rules/opponent
import ../rules/plan { Tactic }
import ../state/commands
import ./paint

table effect_of(tactic: Tactic) -> Str {
  :press     => "Wins the ball before its carrier can act: 14% of the time by their goal, falling to 4% by ours. It exposes the zone behind, where they keep the ball and shoot better, until that has as many points."
  :screen    => "Cuts out 6% of the passes into the zone or across it, and less in the last three columns, where passes are guarded already."
  :stand_off => "Makes a forward pass 28% less tempting and a shot 10% worse, but wins the ball 10% less often."
}

pub view Guide(on.close) {
  <dialog.Dialog aria-label="How it works" class="guide" on.close={on.close()}>
    <h2 tabindex="-1" autofocus>"How it works"</h2>
    <p>
      "They attack from left to right. In each zone they pass, shoot or turn the ball over, as often as their counts say. "
      "The page follows that Markov chain to its end, with your plan and with nothing painted."
    </p>
    <h3>"What one point does"</h3>
    <ul>
      for tactic in Tactic.all {
        <li data-tactic={tactic}>
          <b><paint.Mark tactic={tactic}/>{tactic.label}</b><span>{effect_of(tactic)}</span>
        </li>
      }
    </ul>
    <p>"They also favor passes to less guarded zones, as strongly as you set below the pitch."</p>
    <h3>"Teams and matches"</h3>
    <p>
      "Each paste or file adds matches to a team that you name, and a match whose name the team already has replaces it. "
      "The opponent is the sum of the ticked matches. If some of those have no shots or no turnovers and others do, that rate will be too low."
    </p>
    <p>
      "Give one of your own matches a weight of ×2 or ×3, beside it in the list, if it says more than the others. While it's ticked, its passes, shots, turnovers and starts count that many times in working out how they play. "
      "A weight isn't more evidence, so an action is still recorded just once: it makes no zone certain, and a pass that was seen once is still seen once."
    </p>
    <h3>"Events"</h3>
    <p>
      "A sheet of events has the columns type, x, y, end_x and end_y, and perhaps outcome, team and match. "
      "Choose its pitch, and whether y starts at their left or right. They attack toward higher x, and a point on a line belongs to the later column or the higher-numbered lane."
    </p>
    <p>
      "A pass is completed if its outcome is blank, NA, complete, completed, success, successful, true or 1. Any other is a turnover where it was played from, and the preview names those. "
      "A carry into another zone is a pass, a shot or a goal is a shot, “lost” is a turnover, and other rows are skipped. "
      "A possession starts at a match's first counted row, and after each shot or turnover. "
      "If a point that's needed is missing or off the pitch, the whole sheet is refused. "
      "So it is if any row has more cells than the header, ends before its type, is an action with no team when other rows name one, or is a second header that differs from the first."
    </p>
    <h3>"Match by match"</h3>
    <p>
      "With two or more matches, the grid tries each plan against each match alone, at ×1, so you can see whether it wins only through one odd match. "
      "The highest figure in a row is boxed, ties included, and each plan's tally counts its boxes. One match leaves most zones uncertain, so make little of a small gap."
    </p>
    <h3>"How far to trust it"</h3>
    <p>
      "Each zone's counts are blended with {opponent.borrowed_actions.to_fixed(0)} actions of a typical team, and a zone with under {counts.enough_actions} of its own is hatched and has a question mark. "
      "A route uses only passes that are at least 2% of their usual play from a zone, and that were either recorded at least twice or are at least 2% of a typical team's play from there. "
      "The effects and the shots' quality are plausible guesses, and aren't fitted to real matches."
    </p>
    <h3>"Keys"</h3>
    <p>"On the pitch, the arrows move, Enter uses the brush, and Delete erases."</p>
    <shortcuts.Sheet class="keys" commands={commands.all}/>
    <footer><button on.click={on.close()}>"Close"</button></footer>
  </dialog.Dialog>
}

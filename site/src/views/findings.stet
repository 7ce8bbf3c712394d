// Where the ball is won, and which spaces are left open.
import ../rules/figures
import ../rules/pitch { Zone }
import ../state/board
import ../state/scouting
import ./hatching

pub view Findings() {
  live spaces = board.analysis.open_spaces()

  <div class="pair">
    <section>
      <h3>"Likeliest ball wins"</h3>
      <ol id="wins">
        for zone in board.analysis.likeliest_wins() {
          <li>
            <ZoneChip zone={zone}/>" {figures.per_hundred(board.analysis.planned.wins[zone])} wins"
          </li>
        }
      </ol>
    </section>
    <section>
      <h3>"Spaces left open"</h3>
      if @spaces.is_empty() {
        <p id="no-spaces">"No zone sees more of the ball than it would unpainted."</p>
      }
      <ol id="spaces">
        for zone in @spaces {
          <li>
            <ZoneChip zone={zone}/>
            " {figures.signed_per_hundred(board.analysis.extra_touches(zone))} touches"
          </li>
        }
      </ol>
    </section>
  </div>
}

// A zone's name, which is marked if the zone is uncertain, as it is on the pitch.
pub view ZoneChip(zone: Zone) {
  live is_uncertain = scouting.seen.is_uncertain(zone)

  <b
    class="zone-chip"
    class.uncertain={@is_uncertain}
    style.background-image={if @is_uncertain { hatching.on_chip } else { none }}
    data-tip={pitch.describe(zone)}
  >
    {pitch.name(zone)} if @is_uncertain { "?" }
  </b>
}

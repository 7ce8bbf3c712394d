import widgets/dialog
import widgets/toasts
import widgets/tooltips
import ./state/by_match
import ./state/commands
import ./state/scouting
import ./views/assistant_panel { AssistantPanel }
import ./views/findings { Findings }
import ./views/maps { Maps }
import ./views/masthead { Masthead }
import ./views/match_grid { MatchGrid }
import ./views/opponent_panel { OpponentPanel }
import ./views/plan_table { PlanTable }
import ./views/housekeeping { RenameDialog }
import ./views/route_summary { RouteSummary }
import ./views/shield { Shield }
import ./views/toolbar { Toolbar }
import ./views/verdict { Verdict }
import ./views/zone_card { ZoneCard }

view Page() {
  // Otherwise another opponent's figures would show for a moment.
  if scouting.is_loading {
    <p class="app dark" role="status">"Opening your teams…"</p>
    return
  }

  <div class="app dark" on.keydown={commands.hear(event)}>
    <Masthead/>
    <main>
      <section class="board" aria-label="Tactics board"><Toolbar/><Maps/></section>
      <aside class="readings" aria-label="What the plan does">
        <Verdict/><Findings/><RouteSummary/><ZoneCard/><AssistantPanel/>
      </aside>
      // The grid comes last, so that a tick or the slider isn't moved by the rows that it adds.
      <div class="lower">
        <OpponentPanel/>
        <PlanTable/>
        if by_match.is_shown { <MatchGrid/> }
      </div>
    </main>
    <RenameDialog/>
    <dialog.ConfirmDialog/>
    <Shield/>
    <toasts.ToastList/>
    <tooltips.Tooltips/>
  </div>
}

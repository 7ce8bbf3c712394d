// All that's known of one zone: the one under the pointer, or else the one with the ball.
import ../rules/figures
import ../rules/pitch
import ../state/board
import ../state/scouting
import ./findings { ZoneChip }

pub view ZoneCard() {
  live zone = board.inspected
  live planned = board.analysis.planned
  live next = @planned.chain.steps[@zone].percents()
  live actions = scouting.seen.zones[@zone].actions()

  <section id="zone-card" class="panel" aria-label="Zone details">
    <p class="place"><ZoneChip zone={@zone}/>" {pitch.describe(@zone)}"</p>
    <div class="next-bar" aria-hidden="true">
      <i class="pass" style.flex-grow="{@next.pass}"></i>
      <i class="shot" style.flex-grow="{@next.shot}"></i>
      <i class="turnover" style.flex-grow="{@next.turnover}"></i>
    </div>
    <ul id="next-action" aria-label="Their next action">
      <li><i class="pass"></i>"Pass {@next.pass}%"</li>
      <li><i class="shot"></i>"Shot {@next.shot}%"</li>
      <li><i class="turnover"></i>"Turnover {@next.turnover}%"</li>
    </ul>
    <dl class="measures">
      <div>
        <dt>"Chance we concede"</dt>
        <dd id="zone-danger">
          <span class="muted">
            "{figures.percent(board.analysis.unpainted.danger[@zone], places: 2)} → "
          </span>
          <strong>{figures.percent(@planned.danger[@zone], places: 2)}</strong>
        </dd>
      </div>
      <div>
        <dt>"Recorded actions"</dt>
        <dd id="zone-actions">
          <strong>{@actions.with_commas()}</strong>
          if scouting.seen.is_uncertain(@zone) { <span class="worse">", so uncertain"</span> }
        </dd>
      </div>
    </dl>
  </section>
}

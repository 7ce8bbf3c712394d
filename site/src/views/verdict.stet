// The plan's bottom line, beside the same figures with nothing painted.
import ../rules/figures
import ../state/board

pub view Verdict() {
  live before = board.analysis.unpainted.outcome
  live after = board.analysis.planned.outcome

  <section class="panel">
    <Headline/>
    <h3>"In 100 possessions: unpainted → this plan"</h3>
    <dl id="outcome" class="measures">
      <Measure label="Goals conceded" before={@before.goal} after={@after.goal} places={2}/>
      <Measure label="Shots faced" before={@before.shot} after={@after.shot}/>
      <Measure
        label="Won in their half"
        before={@before.won_in_their_half}
        after={@after.won_in_their_half}
      />
    </dl>
  </section>
}

// In a narrow window this is drawn just under the pitch, where it can be seen while painting.
pub view Headline(is_beside_pitch: Bool = false) {
  live prevented = board.analysis.prevented()
  live size = figures.percent(@prevented.abs(), places: 0)

  <h2
    class="headline"
    class.beside-pitch={is_beside_pitch}
    class.in-panel={not is_beside_pitch}
    aria-live="polite"
  >
    if @size == "0%" {
      <strong>"0%"</strong>" of the danger prevented"
    } else if @prevented > 0.0 {
      <strong class="better">{@size}</strong>" of the danger prevented"
    } else {
      <strong class="worse">{@size}</strong>" more danger than unpainted"
    }
  </h2>
}

view Measure(label: Str, before: F64, after: F64, places: Int = 1) {
  <div>
    <dt>{label}</dt>
    <dd>
      <span class="muted">"{figures.per_hundred(before, places: places)} → "</span>
      <strong>{figures.per_hundred(after, places: places)}</strong>
    </dd>
  </div>
}

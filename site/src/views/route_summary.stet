// The most dangerous route, in words.
import ../rules/figures
import ../state/board
import ./findings { ZoneChip }

pub view RouteSummary() {
  live route = board.worst_route
  live former = board.unpainted_route

  <section>
    <h3 id="route-start">"Most dangerous route from "<ZoneChip zone={board.ball}/></h3>
    if @route.chance == 0.0 {
      <p id="route-odds">"None of their regular passes leads from here to a shot."</p>
    } else {
      <div id="route-stops">
        for stop in @route.stops { <ZoneChip zone={stop}/><span class="muted">" › "</span> }
        "shot"
      </div>
      <p id="route-odds">
        "The odds of these very passes and a goal are {figures.one_in(@route.chance)}. "
        if @former.chance > 0.0 {
          "With nothing painted, it's"
          for stop in @former.stops { " "<ZoneChip zone={stop}/> }
          ", at {figures.one_in(@former.chance)}."
        }
      </p>
    }
  </section>
}

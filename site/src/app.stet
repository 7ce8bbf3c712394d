import ./views/findings { Findings }
import ./views/maps { Maps }
import ./views/route_summary { RouteSummary }
import ./views/toolbar { Toolbar }
import ./views/verdict { Verdict }
import ./views/zone_card { ZoneCard }

view Page() {
  <div class="app dark">
    <header class="masthead">
      <h1>"Pressing Zone Painter"</h1>
    </header>
    <main>
      <section class="board" aria-label="Tactics board"><Toolbar/><Maps/></section>
      <aside class="readings" aria-label="What the plan does">
        <Verdict/><Findings/><RouteSummary/><ZoneCard/>
      </aside>
    </main>
  </div>
}

import ./views/findings { Findings }
import ./views/maps { Maps }
import ./views/toolbar { Toolbar }
import ./views/verdict { Verdict }

view Page() {
  <div class="app dark">
    <header class="masthead">
      <h1>"Pressing Zone Painter"</h1>
    </header>
    <main>
      <section class="board" aria-label="Tactics board"><Toolbar/><Maps/></section>
      <aside class="readings" aria-label="What the plan does"><Verdict/><Findings/></aside>
    </main>
  </div>
}

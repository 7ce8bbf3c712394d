import ./views/maps { Maps }
import ./views/toolbar { Toolbar }

view Page() {
  <div class="app dark">
    <header class="masthead">
      <h1>"Pressing Zone Painter"</h1>
    </header>
    <main>
      <section class="board" aria-label="Tactics board"><Toolbar/><Maps/></section>
    </main>
  </div>
}

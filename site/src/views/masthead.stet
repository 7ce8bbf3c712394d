// The page's title, and the fixture: which plan is up against whom.
import ../state/plans
import ../state/scouting

pub view Masthead() {
  <header class="masthead">
    <h1>"Pressing Zone Painter"</h1>
    <div class="fixture">
      <input
        aria-label="Plan name"
        data-tip="Rename this plan"
        maxlength="40"
        key={plans.book.open_at}
        value={plans.book.open().name}
        on.change={plans.rename(value)}
      />
      <span class="muted">"against"</span>
      <strong>{scouting.title}</strong>
    </div>
  </header>
}

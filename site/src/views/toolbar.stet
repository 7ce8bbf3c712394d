// The brushes, the budget, and Undo.
import icons { Icon }
import ../rules/plan { Tactic }
import ../state/brush { Tool }
import ../state/plans
import ./paint

table hint(tool: Tool) -> Str {
  :paint(:press)     => "Drag on the pitch to press. That wins the ball, most of all near their goal, but exposes the zone behind."
  :paint(:screen)    => "Drag on the pitch to screen. That cuts out passes into or across a zone, less so near our goal."
  :paint(:stand_off) => "Drag on the pitch to stand off. That slows them and spoils shots, but wins the ball less."
  :erase             => "Drag on the pitch to take back a point from each zone. The right button erases with any brush."
  :inspect           => "Point at a zone to see where they pass from it. Click to start the most dangerous route there."
}

pub view Toolbar() {
  <div class="toolbar">
    <div class="tools" role="group" aria-label="Brush">
      for tactic in Tactic.all {
        <ToolButton tool={:paint(tactic)} data-tactic={tactic}>
          <paint.Mark tactic={tactic}/>{tactic.label}
        </ToolButton>
      }
      <ToolButton tool={:erase}><Icon name={icons.eraser}/>"Erase"</ToolButton>
      <ToolButton tool={:inspect}><Icon name={icons.locate_fixed}/>"Inspect"</ToolButton>
    </div>
    <BudgetMeter/>
    <div class="history">
      <button
        class="ghost icon"
        aria-label="Undo"
        data-tip="Undo"
        disabled={not plans.can_undo}
        on.click={plans.step_back()}
      >
        <Icon name={icons.undo_2}/>
      </button>
      <button
        class="ghost icon"
        aria-label="Redo"
        data-tip="Redo"
        disabled={not plans.can_redo}
        on.click={plans.step_forward()}
      >
        <Icon name={icons.redo_2}/>
      </button>
      <button class="ghost" disabled={plans.open.spent() == 0} on.click={plans.clear()}>
        "Clear"
      </button>
    </div>
  </div>
  <p id="hint" role="status" class.refused={brush.refusal is not none}>
    {brush.refusal else hint(brush.tool)}
  </p>
}

view ToolButton(tool: Tool, children: view(), ...button) {
  <button class="tool" aria-pressed={brush.tool == tool} on.click={brush.pick(tool)} ...>
    children()
  </button>
}

view BudgetMeter() {
  <div class="budget">
    <div class="gauge">
      <span id="effort-left"><strong>"{plans.open.left()}"</strong>" left of"</span>
      <div class="bar" aria-hidden="true">
        for tactic in Tactic.all {
          <i data-tactic={tactic} style.flex-grow="{plans.open.spent_on(tactic)}"></i>
        }
        <i style.flex-grow="{plans.open.left()}"></i>
      </div>
    </div>
    // The value is text, since a number's handler isn't run for an entry that doesn't read as one.
    <input
      type="number"
      aria-label="Budget"
      data-tip="Budget, in points of effort"
      step="1"
      value="{plans.open.budget}"
      on.change={brush.set_budget(value)}
    />
  </div>
}

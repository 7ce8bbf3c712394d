// Takes the rest of a double click or tap that closes a dialog. Stet drops only its second click,
// but the pitch, a slider and a select all act sooner, as the pointer goes down.
import browser

const double_click_time = 500ms

data Press { x: F64, y: F64, is_mouse: Bool }

// It lies under each press in a dialog, where it's in nothing's way unless the dialog closes.
pub view Shield() {
  var covered: Press? = none

  task listen {
    document.on_pointerdown(event => hear(event), capture: true)
    document.on_pointerup(event => hear(event), capture: true)
    await sleep(forever)
  }

  // A press outside a dialog is on its backdrop, which counts as the dialog.
  fn hear(event: browser.PointerEvent) {
    if event.target_element?.closest("dialog, #shield") is none { return }
    cover(Press { x: event.client_x, y: event.client_y, is_mouse: event.pointer_type == "mouse" })
  }

  action cover(press: Press) {
    restart if running

    @covered = press

    // The time that it takes to add a season's matches doesn't count.
    _ = await Window.next_frame()
    await sleep(double_click_time)
    @covered = none
  }

  // Preventing the press leaves the focus where the dialog put it, and selects no text.
  if @covered is some(press) {
    <div
      id="shield"
      class.roomy={not press.is_mouse}
      style.left="{press.x}px"
      style.top="{press.y}px"
      on.mousedown.prevent={}
    ></div>
  }
}

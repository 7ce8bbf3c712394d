// Whether something in a dialog has been in sight, and scrolling to it if it hasn't.
import browser

// The points that are tried are this many pixels apart, which is less than anything that can lie
// over a dialog.
const step_down = 8.0
const step_across = 40.0

// Watches the element that has this id for as long as it has something to say. One that's taller
// than the dialog is seen a part at a time, from its top down.
pub helper sighting(id: Str, words: Text?) {
  // What it said, and the share of its height that has shown since it began to.
  var seen: (Text?, F64) = (none, 0.0)
  live share = if @seen.0 == words { @seen.1 } else { 0.0 }
  pub live is_unseen = words is not none and @share < 1.0

  // It looks once a frame, since what's drawn between frames is never shown.
  task watch {
    restart on words

    @seen = (words, 0.0)
    while @is_unseen {
      _ = await Window.next_frame()
      if document.get_element_by_id(id) is some(element) {
        @seen = (words, in_sight_down_to(element, @share))
      }
    }
  }

  // Brings the first part that hasn't been seen to a quarter of the way down the dialog.
  pub fn show_more() {
    element = document.get_element_by_id(id) else return
    frame = element.closest("dialog") else panic("only a dialog's elements are watched")
    (box, around) = (element.get_bounding_client_rect(), frame.get_bounding_client_rect())
    frame.scroll_by(0, box.top + box.height * @share - around.top - around.height / 4.0)
  }
}

// How far down the element can be seen without a break, starting from a share of its height.
fn in_sight_down_to(element: browser.Element, from: F64) -> F64 {
  box = element.get_bounding_client_rect()
  var reached = from, share = from
  while reached < 1.0 {
    y = max(box.top + box.height * share, box.top + 1.0)
    if not shows_across(element, y) { break }
    reached = share
    share = min(share + step_down / box.height, 1.0)
  }

  reached
}

// The browser finds another element at a point that's scrolled away or covered, as by a toast. It
// doesn't count a phone's keyboard, which only shortens the visual viewport.
fn shows_across(element: browser.Element, y: F64) -> Bool {
  if window.visual_viewport is some(shown) and not 0.0 <= y - shown.offset_top <= shown.height {
    return false
  }

  box = element.get_bounding_client_rect()
  var x = box.left + 1.0
  while x < box.right + step_across {
    // Its parent is found at its bottom edge and its rounded corners.
    found = document.element_from_point(min(x, box.right - 1.0), y)
    if not element.contains(found) and found != element.parent_element { return false }
    x += step_across
  }

  true
}

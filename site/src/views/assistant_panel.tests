import test_tabs { BrowserTab, css, open_tab, wait }
import ../driver {
  efforts, open_cleared, paint, painted, paste_counts, plan_names, saved_playbook, text_of, zone,
}
import ../rules/pitch

with test_tabs

fn open_with_three_left() -> BrowserTab {
  tab = open_tab("/")
  tab.type("Budget", "16")
  tab.press("enter")
  tab
}

fn outcome(tab: BrowserTab) -> List<F64> {
  tab.texts(css("#outcome strong")).map(figure => figure.to_float() else panic("that's no number"))
}

test "each aim spends the rest, is the better one by its own measure, and is one step to undo" {
  set_time_limit(2m)
  tab = open_with_three_left()
  results = ["Concede less", "Win it high"].map(aim => {
    tab.click(aim)
    wait(1s)
    expect text_of(tab, "#assistant h3") == "The budget is spent" and tab.is_disabled(aim)
    figures = outcome(tab)
    tab.click("Undo")
    expect text_of(tab, "#effort-left") == "3 left of"
    figures
  })

  expect results[0][0] < results[1][0] and results[0][2] < results[1][2]
}

test "it stops when it's told to, or when anything is changed under it" {
  set_time_limit(2m)
  tab = open_with_three_left()
  tab.click("Concede less")
  match each("stop", "opponent", "plan") {
    "stop" => tab.click("Stop spending")
    "opponent" => tab.click("Never")
    else => tab.click("New plan")
  }

  wait(1s)
  expect efforts(tab)[0] == "14 of 16" and efforts(tab)[3..].all(effort => effort == "0 of 16")
}

test "Undo stops it, and takes back what it has spent" {
  tab = open_with_three_left()
  tab.click("Win it high")
  tab.click("Undo")
  wait(1s)
  expect text_of(tab, "#effort-left") == "3 left of"
}

// They only ever shoot from H3, and lose the ball at once everywhere else. A press there exposes
// nothing, so once it's full, no point can stop a goal.
fn open_with_one_zone_to_guard() -> BrowserTab {
  tab = open_cleared()
  losses = pitch.zones.map(at => "{pitch.name(at)},lost,4000000000\n").join("")
  paste_counts(tab, "{losses}start,H3,4000000000\nH3,shot,4000000000")
  tab
}

test "it says when no point would help, and leaves the rest unspent, until anything changes" {
  set_time_limit(2m)
  message = "No single point would help any more."
  tab = open_with_one_zone_to_guard()
  tab.click("Concede less")
  expect not tab.is_visible(message)
  wait(1s)
  expect tab.is_visible(message) and tab.is_enabled("Concede less")
  expect painted(tab, "press") == "H3 H3 H3" and text_of(tab, "#effort-left") == "21 left of"

  // Asked again, it gives up at once.
  tab.click("Concede less")
  expect tab.is_visible(message) and text_of(tab, "#effort-left") == "21 left of"
  match each("paint", "opponent", "plan") {
    "paint" => paint(tab, "Erase", "H3")
    "opponent" => tab.click("Never")
    else => tab.click("Open Low block")
  }

  expect not tab.is_visible(message)
}

test "it doesn't say so when it has only run out of budget" {
  tab = open_with_one_zone_to_guard()
  tab.type("Budget", "3")
  tab.press("enter")
  tab.click("Concede less")
  wait(1s)
  expect text_of(tab, "#assistant h3") == "The budget is spent"
  expect tab.count(css("#assistant [role=status]")) == 0
}

test "the assistant, a stroke and another tab all spend the one budget" {
  set_time_limit(2m)
  (first, second) = (open_with_three_left(), open_tab("/"))
  second.point_at(zone("A5"), 20.0, 20.0)
  second.pointer_down()
  first.click("Concede less")
  second.point_at(zone("H5"), 20.0, 20.0)
  second.pointer_up()
  wait(1s)

  // The stroke got the first point and the last, and the assistant the one between.
  for tab in [first, second] {
    expect text_of(tab, "#effort-left") == "0 left of" and tab.count(css(".marks svg")) == 16
    expect tab.count(css(".zone:nth-child(n + 33) .marks")) == 2
  }
}

test "it doesn't erase a plan that another tab saved while it was busy" {
  tab = open_with_three_left()
  tab.click("Concede less")
  theirs = saved_playbook(tab).replace("Low block", "Their plan")
  tab.store(:local, "playbook", theirs, is_heard: false)
  wait(1s)
  tab.reload()
  expect plan_names(tab) == ["My plan", "High press", "Their plan"]
}

test "it waits while she's in another tab, and goes on when she's back" {
  tab = open_with_three_left()
  tab.click("Concede less")
  tab.hide()
  wait(1s)
  expect text_of(tab, "#effort-left") == "2 left of"
  tab.show()
  wait(1s)
  expect text_of(tab, "#effort-left") == "0 left of"
}

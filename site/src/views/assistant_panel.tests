import test_tabs { BrowserTab, css, open_tab, wait }
import ../driver { text_of }

with test_tabs

fn open_with_three_left() -> BrowserTab {
  tab = open_tab("/")
  tab.type("Budget", "16")
  tab.press("enter")
  tab
}

fn outcome(tab: BrowserTab) -> List<F64> {
  tab.texts(css("#outcome strong")).map(figure => figure.to_float() else panic("that's no number"))
}

test "each aim spends the rest, is the better one by its own measure, and is one step to undo" {
  set_time_limit(2m)
  tab = open_with_three_left()
  results = ["Concede less", "Win it high"].map(aim => {
    tab.click(aim)
    wait(1s)
    expect text_of(tab, "#assistant h3") == "The budget is spent" and tab.is_disabled(aim)
    figures = outcome(tab)
    tab.click("Undo")
    expect text_of(tab, "#effort-left") == "3 left of"
    figures
  })

  expect results[0][0] < results[1][0] and results[0][2] < results[1][2]
}

test "it stops when it's told to, or when anything is changed under it" {
  set_time_limit(2m)
  tab = open_with_three_left()
  tab.click("Concede less")
  match each("stop", "opponent", "plan") {
    "stop" => tab.click("Stop spending")
    "opponent" => tab.click("Never")
    else => tab.click("New plan")
  }

  wait(1s)
  efforts = tab.texts(css("#plans tbody tr > :nth-child(2)"))
  expect efforts[0] == "14 of 16" and efforts[3..].all(effort => effort == "0 of 16")
}

test "Undo stops it, and takes back what it has spent" {
  tab = open_with_three_left()
  tab.click("Win it high")
  tab.click("Undo")
  wait(1s)
  expect text_of(tab, "#effort-left") == "3 left of"
}

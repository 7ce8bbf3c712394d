// What the page does with saved text that's damaged.
import json
import test_tabs { BrowserTab, css, open_blank_tab }
import ./driver { paint, painted }
import ./rules/plan { Plan, Tactic }

with test_tabs

fn entry_text(name: Str, tactic: Tactic, zones: Str) -> Text {
  var made = Plan(24)
  made.paint_named(tactic, zones)
  json.fill(`{"name":?,"plan":?}`, name, made)
}

// The middle plan has more paint than its budget.
fn weeks_work(open_at: Int) -> Text {
  entries = [
    entry_text("Saturday", :press, "B2 B2"),
    entry_text("Cup tie", :screen, "C3 C3 C3").replace(`"budget":24`, `"budget":2`),
    entry_text("Late lead", :stand_off, "G3 G3 G3"),
  ]
  "\{\"entries\":[{entries.join(",")}],\"open_at\":{open_at}\}"
}

fn open_with(key: Str, saved: Str) -> BrowserTab {
  tab = open_blank_tab()
  tab.store(:local, key, saved)
  tab.visit("/")
  tab
}

// Each plan in the table, as in "Saturday: 2 of 24".
fn listed(tab: BrowserTab) -> List<Text> {
  names = tab.texts(css(".open-plan span"))
  efforts = tab.texts(css("#plans tbody tr > :nth-child(2)"))
  List.filled_by(names.size, row => "{names[row]}: {efforts[row]}")
}

test "a plan that's over its budget is left out, and the others load and can be painted on" {
  tab = open_with("playbook", weeks_work(2))
  expect listed(tab) == ["Saturday: 2 of 24", "Late lead: 3 of 24"]
  expect tab.value("Plan name") == "Late lead" and painted(tab, "stand_off") == "G3 G3 G3"
  paint(tab, "Screen", "E3")
  tab.reload()
  expect listed(tab) == ["Saturday: 2 of 24", "Late lead: 4 of 24"]
  expect painted(tab, "screen") == "E3"
  expect tab.stored(:local, "playbook.unread") == weeks_work(2)
  tab.click("Open Saturday")
  expect painted(tab, "press") == "B2 B2"
}

test "if the plan that was open is left out, the first one opens" {
  expect open_with("playbook", weeks_work(1)).value("Plan name") == "Saturday"
}

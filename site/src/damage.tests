// What the page does with saved text that's damaged.
import test_tabs { BrowserTab, css, open_blank_tab, wait }
import ./driver { paint, painted }
import ./rules/plan { Plan }
import ./rules/saved_text { Harm, Sample, entry_text, playbook_text }

with test_tabs

// The middle plan has more paint than its budget.
fn weeks_work(open_at: Int) -> Text {
  var saturday = Plan(24), cup_tie = Plan(3), late_lead = Plan(24)
  saturday.paint_named(:press, "B2 B2")
  cup_tie.paint_named(:screen, "C3 C3 C3")
  late_lead.paint_named(:stand_off, "G3 G3 G3")
  entries = [
    entry_text("Saturday", saturday),
    entry_text("Cup tie", cup_tie).replace(`"budget":3`, `"budget":2`),
    entry_text("Late lead", late_lead),
  ]

  playbook_text(entries, open_at)
}

fn open_with(key: Str, saved: Str) -> BrowserTab {
  tab = open_blank_tab()
  tab.store(:local, key, saved)
  tab.visit("/")
  tab
}

const starter_plans: List<Text> = [
  "My plan: 13 of 24",
  "High press: 24 of 24",
  "Low block: 24 of 24",
]

// Each plan in the table, as in "Saturday: 2 of 24".
fn listed(tab: BrowserTab) -> List<Text> {
  names = tab.texts(css(".open-plan span"))
  efforts = tab.texts(css("#plans tbody tr > :nth-child(2)"))
  List.filled_by(names.size, row => "{names[row]}: {efforts[row]}")
}

test "a plan that's over its budget is left out, and the others load and can be painted on" {
  tab = open_with("playbook", weeks_work(2))
  expect listed(tab) == ["Saturday: 2 of 24", "Late lead: 3 of 24"]
  expect tab.value("Plan name") == "Late lead" and painted(tab, "stand_off") == "G3 G3 G3"
  paint(tab, "Screen", "E3")
  tab.reload()
  expect listed(tab) == ["Saturday: 2 of 24", "Late lead: 4 of 24"]
  expect painted(tab, "screen") == "E3"
  expect tab.stored(:local, "playbook.unread") == weeks_work(2)
  tab.click("Open Saturday")
  expect painted(tab, "press") == "B2 B2"
}

test "if the plan that was open is left out, the first one opens" {
  expect open_with("playbook", weeks_work(1)).value("Plan name") == "Saturday"
}

// rules/salvage.tests draws many more of these, without the page.
test "just the sound plans load, in order, whatever is wrong with the others" {
  harm = Harm.all[each(0..Harm.all.size)]
  texts = List.filled_by(4, at => {
    Sample { dabs: [], spare: at, harm: if at is 0 | 2 { harm } else { none } }.text("Plan {at}")
  })

  tab = open_with("playbook", playbook_text(texts, 3))
  expect listed(tab) == ["Plan 1: 1 of 2", "Plan 3: 1 of 4"] and tab.value("Plan name") == "Plan 3"
}

test "where the text is cut off, the plans before the cut load" {
  (size, loaded) = each((200, starter_plans), (400, ["Saturday: 2 of 24"]))
  expect listed(open_with("playbook", weeks_work(2).first_bytes(size))) == loaded
}

fn notices(tab: BrowserTab) -> List<Text> { tab.texts(css("[data-kind=warning]")) }

test "a notice says that a plan was left out, and stays until it's dismissed" {
  tab = open_with("playbook", weeks_work(2))
  said: List<Text> = ["The saved plans were partly damaged, so 1 plan was left out."]
  expect notices(tab) == said
  paint(tab, "Screen", "E3")
  wait(1h)
  expect notices(tab) == said
  tab.click("Dismiss")
  paint(tab, "Screen", "E3")
  wait(1s)
  expect notices(tab) == []
}

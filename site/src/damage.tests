// What the page does with saved text that's damaged.
import test_tabs { BrowserTab, css, open_blank_tab }
import ./driver { paint, painted }
import ./rules/plan { Plan }
import ./rules/saved_text { Sample, entry_text, playbook_text }

with test_tabs

// The middle plan has more paint than its budget.
fn weeks_work(open_at: Int) -> Text {
  var saturday = Plan(24), cup_tie = Plan(3), late_lead = Plan(24)
  saturday.paint_named(:press, "B2 B2")
  cup_tie.paint_named(:screen, "C3 C3 C3")
  late_lead.paint_named(:stand_off, "G3 G3 G3")
  entries = [
    entry_text("Saturday", saturday),
    entry_text("Cup tie", cup_tie).replace(`"budget":3`, `"budget":2`),
    entry_text("Late lead", late_lead),
  ]

  playbook_text(entries, open_at)
}

fn open_with(key: Str, saved: Str) -> BrowserTab {
  tab = open_blank_tab()
  tab.store(:local, key, saved)
  tab.visit("/")
  tab
}

const starter_plans: List<Text> = [
  "My plan: 13 of 24",
  "High press: 24 of 24",
  "Low block: 24 of 24",
]

// Each plan in the table, as in "Saturday: 2 of 24".
fn listed(tab: BrowserTab) -> List<Text> {
  names = tab.texts(css(".open-plan span"))
  efforts = tab.texts(css("#plans tbody tr > :nth-child(2)"))
  List.filled_by(names.size, row => "{names[row]}: {efforts[row]}")
}

test "a plan that's over its budget is left out, and the others load and can be painted on" {
  tab = open_with("playbook", weeks_work(2))
  expect listed(tab) == ["Saturday: 2 of 24", "Late lead: 3 of 24"]
  expect tab.value("Plan name") == "Late lead" and painted(tab, "stand_off") == "G3 G3 G3"
  paint(tab, "Screen", "E3")
  tab.reload()
  expect listed(tab) == ["Saturday: 2 of 24", "Late lead: 4 of 24"]
  expect painted(tab, "screen") == "E3"
  expect tab.stored(:local, "playbook.unread") == weeks_work(2)
  tab.click("Open Saturday")
  expect painted(tab, "press") == "B2 B2"
}

test "if the plan that was open is left out, the first one opens" {
  expect open_with("playbook", weeks_work(1)).value("Plan name") == "Saturday"
}

type Samples = List<Sample> where 2 <= it.size <= 5

test "just the sound plans load, in order, whatever is wrong with the others" (
  samples: Samples,
  pick: u8,
) {
  set_time_limit(2m)
  open_at = Int(pick) % samples.size
  texts = List.filled_by(samples.size, at => samples[at].text("Plan {at}"))
  tab = open_with("playbook", playbook_text(texts, open_at))
  sound = List.filled_by(samples.size, at => at).filter(at => samples[at].harm is none)
  first = sound.first() else {
    expect listed(tab) == starter_plans
    return
  }

  expect listed(tab) == sound.map(at => {
    saved = samples[at].entry("Plan {at}")
    "{saved.name}: {saved.plan.spent()} of {saved.plan.budget}"
  })

  expect tab.value("Plan name") == "Plan {if sound.has(open_at) { open_at } else { first }}"
}

test "where the text is cut off, the plans before the cut load" {
  (size, loaded) = each((200, starter_plans), (400, ["Saturday: 2 of 24"]))
  expect listed(open_with("playbook", weeks_work(2).first_bytes(size))) == loaded
}

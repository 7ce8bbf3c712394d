// What the page does with saved text that's damaged.
import test_tabs { BrowserTab, css, open_tab, role, wait }
import ./driver {
  add_eastfield, add_three_matches, efforts, matches, open_with, paint, painted, paste_counts,
  plan_names, saved_playbook, text_of,
}
import ./rules/plan { Plan }
import ./rules/saved_text { Harm, Sample, entry_text, playbook_text }

with test_tabs

// The middle plan has more paint than its budget.
fn weeks_work(open_at: Int) -> Text {
  var saturday = Plan(24), cup_tie = Plan(3), late_lead = Plan(24)
  saturday.paint_named(:press, "B2 B2")
  cup_tie.paint_named(:screen, "C3 C3 C3")
  late_lead.paint_named(:stand_off, "G3 G3 G3")
  entries = [
    entry_text("Saturday", saturday),
    entry_text("Cup tie", cup_tie).replace(`"budget":3`, `"budget":2`),
    entry_text("Late lead", late_lead),
  ]

  playbook_text(entries, open_at)
}

const starter_plans: List<Text> = [
  "My plan: 13 of 24",
  "High press: 24 of 24",
  "Low block: 24 of 24",
]

// Each plan in the table, as in "Saturday: 2 of 24".
fn listed(tab: BrowserTab) -> List<Text> {
  (names, spent) = (plan_names(tab), efforts(tab))
  List.filled_by(names.size, row => "{names[row]}: {spent[row]}")
}

test "a plan that's over its budget is left out, and the others load and can be painted on" {
  tab = open_with("playbook", weeks_work(2))
  expect listed(tab) == ["Saturday: 2 of 24", "Late lead: 3 of 24"]
  expect tab.value("Plan name") == "Late lead" and painted(tab, "stand_off") == "G3 G3 G3"
  paint(tab, "Screen", "E3")
  tab.reload()
  expect listed(tab) == ["Saturday: 2 of 24", "Late lead: 4 of 24"]
  expect painted(tab, "screen") == "E3"
  expect tab.stored(:local, "playbook.unread") == weeks_work(2)
  tab.click("Open Saturday")
  expect painted(tab, "press") == "B2 B2"
}

test "if the plan that was open is left out, the first one opens" {
  expect open_with("playbook", weeks_work(1)).value("Plan name") == "Saturday"
}

// rules/salvage.tests draws many more of these, without the page.
test "just the sound plans load, in order, whatever is wrong with the others" {
  harm = Harm.all[each(0..Harm.all.size)]
  texts = List.filled_by(4, at => {
    Sample { dabs: [], spare: at, harm: if at is 0 | 2 { harm } else { none } }.text("Plan {at}")
  })

  tab = open_with("playbook", playbook_text(texts, 3))
  expect listed(tab) == ["Plan 1: 1 of 2", "Plan 3: 1 of 4"] and tab.value("Plan name") == "Plan 3"
}

test "where the text is cut off, the plans before the cut load" {
  (size, loaded) = each((200, starter_plans), (400, ["Saturday: 2 of 24"]))
  expect listed(open_with("playbook", weeks_work(2).first_bytes(size))) == loaded
}

test "if every plan and the opponent are damaged, the starter plans meet Harbor Wanderers" {
  tab = open_tab("/")
  tab.click("Open Low block")
  tab.store(:local, "playbook", saved_playbook(tab).replace(`"budget":24`, `"budget":3`))
  tab.store(:local, "opponent", `{"faces_pasted":true,"pasted":{"name":"X","seen":{"zones":[]}}}`)
  tab.reload()
  expect tab.value("Budget") == "24" and tab.texts(css("#opponent h2")) == ["Harbor Wanderers"]
  expect listed(tab) == starter_plans
}

// The × is the button that dismisses one.
fn notices(tab: BrowserTab) -> List<Text> {
  tab.texts(css("[data-kind=warning]")).map(text => text.replace(" ×", ""))
}

test "a notice says that a plan was left out, and stays until it's dismissed" {
  tab = open_with("playbook", weeks_work(2))
  said: List<Text> = ["The saved plans were partly damaged, so 1 plan was left out."]
  expect notices(tab) == said
  paint(tab, "Screen", "E3")
  wait(1h)
  expect notices(tab) == said
  tab.click("Dismiss")
  paint(tab, "Screen", "E3")
  wait(1s)
  expect notices(tab) == []
}

test "whatever saved work isn't loaded, a notice says so, with a number if that's known" {
  work = weeks_work(2)
  unread = "The saved plans couldn't be read, so the starter plans are shown."
  no_opponent = "The saved opponent couldn't be read, so you're up against Harbor Wanderers."
  (key, saved, said) = each(
    (
      "playbook",
      work.replace("press", "guess"),
      "The saved plans were partly damaged, so 2 plans were left out.",
    ),
    (
      "playbook",
      weeks_work(1),
      "The saved plans were partly damaged, so 1 plan was left out. The open one was damaged, so Saturday is open instead.",
    ),
    (
      "playbook",
      work.first_bytes(400),
      "The saved plans were partly damaged. 1 plan could be read, and any others were left out.",
    ),
    ("playbook", work.replace(`"budget":24`, `"budget":1`), "{unread} 3 plans were left out."),
    ("playbook", work.first_bytes(200), unread),
    ("playbook", playbook_text([], 0), unread),
    ("playbook", "", unread),
    ("opponent", `{"matches":21}`, no_opponent),
    ("opponent", `{"faces_pasted":true,"pasted":{"name":"X","seen":{"zones":[]}}}`, no_opponent),
    ("opponent", `{"made_up_team":"hoo`, no_opponent),
  )
  tab = open_with(key, saved)
  expect notices(tab) == [said]

  // Both are saved over, and the notice and the damaged text outlast that.
  tab.click("Clear")
  tab.click("Never")
  wait(1h)
  expect notices(tab) == [said] and tab.stored(:local, "{key}.unread") == saved
  tab.reload()
  expect notices(tab) == []
}

test "there's no notice on a first visit, or while every plan is sound" {
  (here, other) = (open_tab("/"), open_tab("/"))
  expect notices(here) == []
  other.click("Copy this plan")
  other.click("Never")
  expect notices(here) == [] and notices(other) == []
  here.store(:local, "playbook", saved_playbook(here).replace(`"open_at":3`, `"open_at":4`))
  here.reload()
  expect notices(here) == [] and listed(here).size == 4
}

test "two tabs that are open when a plan is damaged each say so once, and keep the sound plans" {
  tabs = [open_with("playbook", weeks_work(2).replace(`"budget":2,`, `"budget":3,`)), open_tab("/")]
  tabs[0].store(:local, "playbook", weeks_work(2))
  for tab in tabs { paint(tab, "Screen", "E3") }
  for tab in tabs {
    expect notices(tab) == ["The saved plans were partly damaged, so 1 plan was left out."]
    expect listed(tab) == ["Saturday: 2 of 24", "Late lead: 5 of 24"]
  }
}

fn stored_text(tab: BrowserTab, key: Str) -> Text {
  file = tab.stored_file(key) else return "missing"
  file.text()
}

const match_two = `["rovers","two"]`
const match_notice: List<Text> = ["The saved teams were partly damaged, so 1 match was left out."]

test "a damaged match is left out with a notice, takes no other with it, and is set aside" {
  set_time_limit(2m)
  tab = open_tab("/")
  add_eastfield(tab)
  add_three_matches(tab)
  sound = stored_text(tab, "matches/{match_two}")
  damaged = match each("below zero", "too large", "cut off", "×0", "×4", "renamed") {
    "below zero" => sound.replace(`"shots":12`, `"shots":-1`)
    "too large" => sound.replace(`"shots":12`, `"shots":4294967296`)
    "cut off" => Text(sound.first_bytes(400))
    "×0" => sound.replace(`"weight":1`, `"weight":0`)
    "×4" => sound.replace(`"weight":1`, `"weight":4`)
    else => sound.replace(`"Two"`, `"One"`)
  }

  tab.store_file("matches/{match_two}", damaged.bytes)
  expect notices(tab) == match_notice
  tab.reload()
  expect notices(tab) == match_notice and matches(tab) == ["One 126 actions", "Three 62 actions"]
  tab.type("Opponent", "Eastfield")
  expect matches(tab) == ["Home 36 actions", "Away 37 actions"]

  tab.click(role(:checkbox, "Away"))
  wait(1h)
  expect notices(tab) == match_notice
  tab.reload()
  expect notices(tab) == [] and stored_text(tab, "matches.unread/{match_two}") == damaged
}

test "if the only ticked match is damaged the rest are ticked, and it can be pasted again" {
  set_time_limit(2m)
  tab = open_tab("/")
  add_three_matches(tab)
  for name in ["One", "Three"] { tab.click(role(:checkbox, name)) }
  tab.store_file("matches/{match_two}", "".bytes)
  tab.reload()
  expect matches(tab) == ["One 126 actions", "Three 62 actions"]
  paste_counts(tab, "A1,B1,5", name: "Two")
  tab.reload()
  expect notices(tab) == [] and text_of(tab, "#evidence").starts_with("193 actions")
}

test "the notice of damaged plans isn't missed while her team is being opened" {
  tab = open_tab("/")
  paste_counts(tab, "A1,B1,5")
  tab.store(:local, "playbook", weeks_work(2), is_heard: false)
  tab.reload()
  expect notices(tab) == ["The saved plans were partly damaged, so 1 plan was left out."]
}

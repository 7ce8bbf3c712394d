// Nothing that's done in one tab loses work that was done in another.
import test_tabs { open_tab, wait }
import ./driver { painted, saved_playbook, zone }

with test_tabs

test "no change erases a save that this tab hasn't heard of, and it can't be undone from here" {
  set_time_limit(2m)
  tab = open_tab("/")

  // This leaves something to undo, to redo and to bring back.
  tab.click("Delete High press")
  tab.click(zone("A1"))
  tab.click("Undo")

  theirs = saved_playbook(tab).replace("Low block", "Their plan")
  tab.store(:local, "playbook", theirs, is_heard: false)
  step = each(
    "paint",
    "Budget",
    "Plan name",
    "Clear",
    "Undo",
    "Redo",
    "New plan",
    "Copy this plan",
    "Open Low block",
    "Delete Low block",
    "Bring it back",
    "Win it high",
  )
  match step {
    "paint" => tab.click(zone("A2"))
    "Budget" | "Plan name" => {
      tab.type(step, "30")
      tab.press("enter")
    }
    else => tab.click(step)
  }

  wait(1s)
  expect saved_playbook(tab).contains("Their plan")
  expect tab.is_visible("Open Their plan") and tab.is_disabled("Undo") and tab.is_disabled("Redo")
}

test "a plan that was cleared by mistake comes back, though another tab has opened another" {
  (here, other) = (open_tab("/"), open_tab("/"))
  here.click("Clear")
  other.click("Open Low block")
  expect here.is_enabled("Undo")
  here.click("Undo")
  expect here.value("Plan name") == "My plan" and painted(here, "screen") == "E2 E3 E3 E4"
}

test "Undo ends just when another tab changes a plan, whatever was done before" {
  set_time_limit(2m)
  (here, other) = (open_tab("/"), open_tab("/"))
  for (step, changes_a_plan) in [
    ("Open Low block", false),
    ("Clear", true),
    ("Never", false),
    ("Copy this plan", true),
    ("Open High press", false),
    ("New plan", true),
    ("Open My plan", false),
    ("Delete New plan", true),
  ] {
    here.click("Copy this plan")
    other.click(step)
    expect here.is_disabled("Undo") == changes_a_plan
  }
}

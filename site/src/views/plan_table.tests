import test_tabs { css, open_tab, wait }
import ../driver { efforts, paint, painted, plan_names, text_of, zone }

with test_tabs

test "a copy is painted on without changing its original" {
  tab = open_tab("/")
  tab.click("Copy this plan")
  expect tab.value("Plan name") == "My plan 2"
  paint(tab, "Screen", "A1")
  expect painted(tab, "screen") == "A1 E2 E3 E3 E4"
  tab.click("Open My plan")
  expect painted(tab, "screen") == "E2 E3 E3 E4"
}

test "a new plan is blank, and keeps its name through a reload" {
  tab = open_tab("/")
  tab.click("New plan")
  tab.type("Plan name", " Wing trap ")
  tab.press("enter")
  tab.reload()
  expect plan_names(tab) == ["My plan", "High press", "Low block", "Wing trap"]
  expect text_of(tab, "#effort-left") == "24 left of"
}

test "a name that's half typed goes to its own plan, and a blank one is ignored" {
  tab = open_tab("/")
  tab.type("Plan name", "Trap")
  tab.click("Open Low block")
  tab.type("Plan name", " ")
  tab.press("enter")
  expect plan_names(tab) == ["Trap", "High press", "Low block"]
    and tab.value("Plan name") == "Low block"
}

test "a deleted plan comes back with Undo, and the last can't be deleted" {
  tab = open_tab("/")
  tab.click("Delete My plan")
  tab.click("Delete Low block")
  expect tab.value("Plan name") == "High press" and tab.is_disabled("Delete High press")
  for _ in 0..2 { tab.click("Undo") }
  expect plan_names(tab) == ["My plan", "High press", "Low block"]
}

test "a sorted table still opens the plan that's clicked" {
  tab = open_tab("/")
  tab.click("Goals")
  expect plan_names(tab) == ["Low block", "High press", "My plan"]
  tab.click("Open Low block")
  expect tab.value("Plan name") == "Low block"
}

test "the toast brings a deleted plan back once, and keeps what was painted since" {
  tab = open_tab("/")
  tab.click("Delete High press")
  if each(false, true) { tab.click("Undo") }
  tab.press_in(zone("A1"), "enter")
  tab.click("Bring it back")
  expect plan_names(tab).sorted() == ["High press", "Low block", "My plan"]
  tab.click("Open My plan")
  expect painted(tab, "press").starts_with("A1 ")
}

test "each plan has its own budget, which a new plan takes from the open one, and Clear keeps" {
  budget = each("13", "120")
  tab = open_tab("/")
  tab.type("Budget", budget)
  tab.click("Copy this plan")
  tab.click("Clear")
  tab.click("New plan")
  tab.reload()
  expect efforts(tab)
    == ["13 of {budget}", "24 of 24", "24 of 24", "0 of {budget}", "0 of {budget}"]
}

test "each row draws its own plan" {
  tab = open_tab("/")
  coats = ["My plan", "High press", "Low block"].map(name => {
    ["press", "screen", "stand_off"].map(
      tactic => tab.count(css("[aria-label='Open {name}'] [data-tactic={tactic}]"))
    )
  })

  expect coats == [[2, 2, 2], [2, 2, 0], [0, 2, 3]]
}

test "a plan that's brought back has its own paint" {
  tab = open_tab("/")
  tab.click("Delete Low block")
  tab.click("Bring it back")
  expect tab.value("Plan name") == "Low block" and efforts(tab)[2] == "24 of 24"
  expect painted(tab, "screen") == "F1 F2 F2 F3 F3 F4 F4 F5"
}

test "Redo shows the plan that it paints, though another was open at the Undo" {
  tab = open_tab("/")
  paint(tab, "Press", "A1")
  for step in ["Open Low block", "Undo", "Redo"] { tab.click(step) }
  expect tab.value("Plan name") == "My plan" and painted(tab, "press").starts_with("A1 ")
}

test "Undo and Redo open the plan that they change, whichever was opened in between" {
  set_time_limit(2m)
  tab = open_tab("/")
  paint(tab, "Press", "A1")
  tab.click("Open Low block")
  tab.click("Clear")
  between = each("My plan", "High press", "Low block")
  for (step, changed) in [
    ("Undo", "Low block"), ("Undo", "My plan"), ("Redo", "My plan"), ("Redo", "Low block"),
    ("Undo", "Low block"), ("Undo", "My plan"),
  ] {
    tab.click("Open {between}")
    tab.click(step)
    expect tab.value("Plan name") == changed
  }
}

test "a double click on any plan's Delete removes just that plan, however the table is sorted" {
  set_time_limit(2m)
  tab = open_tab("/")
  if each(false, true) { tab.click("Goals") }
  before = plan_names(tab)
  for gone in before {
    tab.double_click("Delete {gone}")
    expect plan_names(tab) == before.filter(name => name != gone)
    tab.click("Undo")
    wait(11s)
  }
}

test "plans' names that differ only in case are different names" {
  tab = open_tab("/")
  tab.click("Open Low block")
  for (typed, kept) in [("high press", "high press"), ("High press", "High press 2")] {
    tab.type("Plan name", typed)
    tab.press("enter")
    expect plan_names(tab) == ["My plan", "High press", kept]
  }
}

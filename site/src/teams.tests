// The analyst's own teams: adding to them, and keeping them.
import json
import test_tabs { BrowserTab, css, open_tab, role, wait }
import ./driver {
  add_eastfield, begin_paste, eastfield_home, matches, open_with, opponents, paste_counts, refusal,
  rename, text_of,
}
import ./rules/count_sheet

with test_tabs

// The opponent's name, and how many actions it has.
fn faced(tab: BrowserTab) -> Text {
  "{text_of(tab, "#opponent h2")}: {text_of(tab, "#evidence").cut(' ').0}"
}

test "each paste adds to the team that's named, and every team outlasts a reload" {
  set_time_limit(2m)
  tab = open_tab("/")
  paste_counts(tab, "A3,B2,5", team: "Riverside")
  add_eastfield(tab)
  tab.reload()
  expect opponents(tab)[3..] == ["Eastfield", "Riverside"]
  expect text_of(tab, "#evidence").starts_with("73 actions recorded. 38 zones are uncertain")
  tab.type("Opponent", "Riverside")
  paste_counts(tab, "A3,B2,7")
  expect faced(tab) == "Riverside: 12"
}

test "a made-up team can't be added to" {
  tab = open_tab("/")
  paste_counts(tab, "A3,B2,5", team: "harbor wanderers")
  expect tab.texts(role(:alert)).has("harbor wanderers is a made-up team. Give yours another name.")
  expect opponents(tab).size == 3
}

test "two tabs that add to one team keep each other's matches" {
  (here, other) = (open_tab("/"), open_tab("/"))
  begin_paste(here, "A3,B2,5")
  paste_counts(other, "A3,B2,70", team: "Rovers")
  here.click("Use these counts")
  expect faced(here) == "Rovers: 75" and faced(other) == "Rovers: 75"
}

// As the version before teams saved it.
fn old_boys(is_faced: Bool) -> Text {
  seen = json.encode(count_sheet.parse(eastfield_home) catch _ { panic("that's a sound sheet") })
  `{"made_up_team":"hoofers","matches":6,"reading":"sharp","pasted":{"name":"Old Boys","seen":`
    + "{seen}},\"faces_pasted\":{is_faced}}"
}

test "the earlier version's pasted opponent becomes a team with one match, just once" {
  is_faced = each(true, false)
  tab = open_with("opponent", old_boys(is_faced))
  expect text_of(tab, "#opponent h2") == if is_faced { "Old Boys" } else { "Northgate Athletic" }
  expect tab.count(css(".toast")) == 0
  if is_faced { expect matches(tab) == ["Match 1 36 actions"] }
  expect not (tab.stored(:local, "opponent") else "").contains("zones")

  // A browser that's killed can go back to the text that it had.
  tab.store(:local, "opponent", old_boys(is_faced))
  tab.reload()
  tab.type("Opponent", "Old Boys")
  expect faced(tab) == "Old Boys: 36" and opponents(tab).size == 4
}

test "the earlier version's opponent is kept where it was until there's room to save it" {
  tab = open_tab("/")
  tab.store(:local, "opponent", old_boys(true), is_heard: false)
  tab.set_storage_full(true)
  tab.reload()
  wait(1s)
  expect faced(tab) == "Old Boys: 36"
  expect (tab.stored(:local, "opponent") else "").contains("zones")
  tab.set_storage_full(false)
  tab.reload()
  expect faced(tab) == "Old Boys: 36"
}

fn delete(tab: BrowserTab, button: Str) {
  tab.click("Delete {button}")
  tab.click(css("dialog .danger"))
}

fn open_with_two_teams() -> BrowserTab {
  tab = open_tab("/")
  tab.type("Opponent", "Northgate Athletic")
  paste_counts(tab, "A3,B2,5", team: "Riverside", name: "Home")
  paste_counts(tab, "A3,B2,2", name: "Away")
  add_eastfield(tab)
  tab.click(role(:checkbox, "Away"))
  tab
}

const eastfield: List<Text> = ["Home 36 actions", "(Away 37 actions)"]

test "a team or a match can be renamed, but not to a name in use" {
  set_time_limit(2m)
  tab = open_with_two_teams()
  for (button, taken) in [
    ("team Eastfield", "riverside"), ("team Eastfield", "Harbor wanderers"),
    ("match Away", " HOME"),
  ] {
    rename(tab, button, taken)
    expect refusal(tab) == "That name is in use."
    tab.click("Cancel")
  }

  expect matches(tab) == eastfield and faced(tab) == "Eastfield: 36"
  rename(tab, "team Eastfield", "EASTFIELD")
  rename(tab, "team EASTFIELD", " Westfield ")
  rename(tab, "match Home", "home")
  rename(tab, "match Away", "")
  tab.reload()
  expect matches(tab) == ["home 36 actions", "(Match 1 37 actions)"]
  expect faced(tab) == "Westfield: 36" and opponents(tab)[3..] == ["Riverside", "Westfield"]
}

test "a deleted team gives way to Harbor Wanderers, and the other team is as it was" {
  set_time_limit(2m)
  tab = open_with_two_teams()
  tab.type("Opponent", "Riverside")
  tab.click("Delete match Home")
  tab.click("Cancel")
  expect matches(tab) == ["Home 5 actions", "Away 2 actions"]
  if each(true, false) {
    delete(tab, "team Riverside")
  } else {
    delete(tab, "match Home")
    expect matches(tab) == ["Away 2 actions"]
    delete(tab, "match Away")
  }

  expect faced(tab) == "Harbor Wanderers: 3,413" and tab.value("Opponent") == "wingers"
  tab.reload()
  expect faced(tab) == "Harbor Wanderers: 3,413" and opponents(tab)[3..] == ["Eastfield"]
  tab.type("Opponent", "Eastfield")
  expect matches(tab) == eastfield
  delete(tab, "match Home")
  expect matches(tab) == ["Away 37 actions"]
}

test "what's deleted is what was asked about, though another tab changes the board meanwhile" {
  set_time_limit(2m)
  (here, other) = (open_with_two_teams(), open_tab("/"))
  here.click("Delete match Away")
  other.type("Opponent", "Riverside")
  here.click(css("dialog .danger"))
  expect matches(here) == ["Home 5 actions", "Away 2 actions"]
  other.type("Opponent", "Eastfield")
  expect matches(here) == ["Home 36 actions"]
}

test "a team's name is suggested as she types, and picking it adds to that team" {
  set_time_limit(2m)
  tab = open_with_two_teams()
  begin_paste(tab, "A3,B2,100")
  tab.type("Team name", "river")
  tab.click(css("[role=listbox] [role=option]"))
  tab.click("Use these counts")
  expect faced(tab) == "Riverside: 107"
}

test "whatever is done to one match, the others' saved counts stay as they were" {
  set_time_limit(2m)
  tab = open_with_two_teams()
  keys = [`["eastfield","home"]`, `["riverside","home"]`, `["riverside","away"]`]
  before = keys.map(name => tab.stored_file("matches/{name}"))
  expect not before.has(none)
  paste_counts(tab, "A3,B2,9", name: "Cup")
  paste_counts(tab, "A3,B2,1", name: "away")
  delete(tab, "match Cup")
  paste_counts(tab, "A3,B2,1\nA3,Z9", name: "Home")
  expect keys.map(name => tab.stored_file("matches/{name}")) == before
  expect matches(tab) == ["Home 36 actions", "Away 1 action"]
}

test "a team can have the word that a made-up one is saved as for its name" {
  set_time_limit(2m)
  tab = open_tab("/")
  paste_counts(tab, "A3,B2,5", team: "wingers")
  tab.type("Opponent", "Harbor Wanderers")
  expect faced(tab) == "Harbor Wanderers: 3,413"
  tab.type("Opponent", "own:wingers")
  tab.reload()
  expect faced(tab) == "wingers: 5"
  rename(tab, "team wingers", "")
  expect faced(tab) == "Pasted opponent: 5"
}

test "a deletion says what else will go" {
  set_time_limit(2m)
  tab = open_tab("/")
  paste_counts(tab, "A3,B2,5")
  for (button, detail) in [
    ("match Match 1", "It's the last match, so Pasted opponent will go too. This can't be undone."),
    ("team Pasted opponent", "Its 1 match will go too. This can't be undone."),
  ] {
    tab.click("Delete {button}")
    expect tab.is_visible(detail)
    tab.click("Cancel")
  }
}

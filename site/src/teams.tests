// The analyst's own teams: adding to them, and keeping them.
import json
import test_tabs { BrowserTab, css, open_blank_tab, open_tab, role, wait }
import ./driver { add_eastfield, eastfield_home, matches, opponents, paste_counts, text_of }
import ./rules/count_sheet

with test_tabs

// The opponent's name, and how many actions it has.
fn faced(tab: BrowserTab) -> Text {
  "{text_of(tab, "#opponent h2")}: {text_of(tab, "#evidence").cut(' ').0}"
}

test "each paste adds to the team that's named, and every team outlasts a reload" {
  tab = open_tab("/")
  paste_counts(tab, "A3,B2,5", team: "Riverside")
  add_eastfield(tab)
  tab.reload()
  expect opponents(tab)[3..] == ["Eastfield", "Riverside"]
  expect text_of(tab, "#evidence").starts_with("73 actions recorded. 38 zones are uncertain")
  tab.type("Opponent", "Riverside")
  paste_counts(tab, "A3,B2,7")
  expect faced(tab) == "Riverside: 12"
}

test "a made-up team can't be added to" {
  tab = open_tab("/")
  paste_counts(tab, "A3,B2,5", team: "harbor wanderers")
  expect tab.texts(role(:alert)).has("harbor wanderers is a made-up team. Give yours another name.")
  expect opponents(tab).size == 3
}

test "two tabs that add to one team keep each other's matches" {
  (here, other) = (open_tab("/"), open_tab("/"))
  here.click("Paste counts")
  here.paste("Counts", "A3,B2,5")
  paste_counts(other, "A3,B2,70", team: "Rovers")
  here.click("Use these counts")
  expect faced(here) == "Rovers: 75" and faced(other) == "Rovers: 75"
}

// As the version before teams saved it.
fn old_boys(is_faced: Bool) -> Text {
  seen = json.encode(count_sheet.parse(eastfield_home) catch _ { panic("that's a sound sheet") })
  `{"made_up_team":"hoofers","matches":6,"reading":"sharp","pasted":{"name":"Old Boys","seen":`
    + "{seen}},\"faces_pasted\":{is_faced}}"
}

test "the earlier version's pasted opponent becomes a team with one match, just once" {
  is_faced = each(true, false)
  tab = open_blank_tab()
  tab.store(:local, "opponent", old_boys(is_faced))
  tab.visit("/")
  expect text_of(tab, "#opponent h2") == if is_faced { "Old Boys" } else { "Northgate Athletic" }
  expect tab.count(css(".toast")) == 0
  if is_faced { expect matches(tab) == ["Match 1 36 actions"] }
  expect not (tab.stored(:local, "opponent") else "").contains("zones")

  // A browser that's killed can go back to the text that it had.
  tab.store(:local, "opponent", old_boys(is_faced))
  tab.reload()
  tab.type("Opponent", "Old Boys")
  expect faced(tab) == "Old Boys: 36" and opponents(tab).size == 4
}

test "the earlier version's opponent is kept where it was until there's room to save it" {
  tab = open_tab("/")
  tab.store(:local, "opponent", old_boys(true), is_heard: false)
  tab.set_storage_full(true)
  tab.reload()
  wait(1s)
  expect faced(tab) == "Old Boys: 36"
  expect (tab.stored(:local, "opponent") else "").contains("zones")
  tab.set_storage_full(false)
  tab.reload()
  expect faced(tab) == "Old Boys: 36"
}

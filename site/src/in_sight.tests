// A warning or a refusal in a dialog has to be where she can see it, whatever the window's size.
import test_tabs { BrowserTab, css, open_tab, role, wait }
import ./driver {
  begin_paste, is_in_sight, matches, open_file, part_in_sight, paste_counts, rename, rows, text_of,
}

with test_tabs

fn open_with_home(width: Int, height: Int) -> BrowserTab {
  tab = open_tab("/")
  paste_counts(tab, rows("A3,C1,36 H3,shot,12 H3,lost,8"), team: "Rovers", name: "Home")
  tab.resize(width, height)
  tab
}

test "Enter shows a warning that's out of sight, and only then replaces the match" {
  set_time_limit(2m)
  (width, height, sheet, field, typed) = each(
    (1366, 650, "G3,shot,1", "Match name", "Home"),
    (390, 740, "G3,shot,1", "Match name", "Home"),
    (1536, 730, "match,team,type,x,y,end_x,end_y\nHome,Rovers,shot,90,50,,", "Team name", "Rovers"),
  )
  tab = open_with_home(width, height)
  begin_paste(tab, sheet)
  tab.type(field, typed)
  wait(1s)
  expect not is_in_sight(tab, css("#replaced"))
  tab.press("enter")
  wait(1s)
  expect matches(tab) == ["Home 56 actions"]
  expect text_of(tab, "#replaced") == "Rovers already has Home, which will be replaced."
  expect is_in_sight(tab, css("#replaced"))
  tab.press("enter")
  expect matches(tab) == ["Home 1 action"]
}

test "a warning has to be seen again once another tab has added to what it names" {
  set_time_limit(2m)
  tab = open_with_home(1366, 650)
  begin_paste(tab, rows("match,type,x,y,end_x,end_y Home,shot,90,50 Away,shot,90,50"))
  tab.press_in("Team name", "enter")
  wait(1s)
  expect is_in_sight(tab, css("#replaced"))
  tab.hover(css("dialog h2"))
  paste_counts(open_tab("/"), "A3,B2,5", name: "Away")
  wait(1s)
  tab.press("enter")
  expect matches(tab) == ["Home 56 actions", "Away 5 actions"]
  expect text_of(tab, "#replaced") == "Rovers already has Home and Away, which will be replaced."
  tab.click("Use these counts")
  expect matches(tab) == ["Home 1 action", "Away 1 action"]
}

test "a refusal is in sight after Enter on a phone" {
  tab = open_with_home(390, 740)
  begin_paste(tab, "A3,Z9")
  tab.press_in("Match name", "enter")
  expect is_in_sight(tab, css("dialog [role=alert]")) and matches(tab) == ["Home 56 actions"]
}

// From a phone on its side to a desktop.
const windows: List<(Int, Int)> = [
  (568, 260), (844, 390), (320, 568), (390, 740), (1366, 650), (1440, 790), (1920, 1080),
]

// A sheet that gives each of Rovers' matches this many shots.
fn season_of(size: Int, shots: Int) -> Text {
  rounds = List.filled_by(size, at => "League round {at + 1} at home,Rovers,shot,90,50\n")
  "match,team,type,x,y,end_x,end_y\n{rounds.join("").repeat(shots)}"
}

// A file brings a toast, since it replaces what was in the field, and a typed name brings a list.
fn give_sheet(tab: BrowserTab, sheet: Str, way: Str) {
  tab.click("Paste counts")
  if way == "toast" {
    tab.paste("Counts", "A1,A2")
    open_file(tab, sheet)
  } else {
    tab.paste("Counts", sheet)
  }

  if way == "list" { tab.type("Team name", "Rovers") } else { tab.focus("Team name") }
}

// How far down the warning she has been able to read, without missing any.
fn read_on(tab: BrowserTab, seen_to: F64) -> F64 {
  wait(50ms)
  (top, bottom) = part_in_sight(tab, css("#replaced"))
  if top <= seen_to { max(seen_to, bottom) } else { seen_to }
}

// A season's warning is taller than some of the windows, so it can only be seen a part at a time.
test "in any window, nothing is replaced until all of the warning has shown, and then she can go on" {
  set_time_limit(5m)
  (size, way) = (each(1, 38), each("enter", "button", "toast", "list"))
  tab = open_tab("/")
  paste_counts(tab, season_of(size, 1))
  for at, (width, height) in windows {
    tab.resize(width, height)
    before = matches(tab)
    give_sheet(tab, season_of(size, at + 2), way)
    var seen_to = read_on(tab, 0.0)
    for _ in 0..30 {
      // A click scrolls to the button first.
      if way == "button" {
        tab.hover("Use these counts")
        seen_to = read_on(tab, seen_to)
      }

      is_seen = seen_to > tab.bounding_box(css("#replaced")).height - 0.5
      if way == "button" { tab.click("Use these counts") } else { tab.press("enter") }
      if tab.count(role(:dialog)) == 0 {
        expect is_seen
        break
      }

      expect matches(tab) == before
      if tab.is_visible("Put it back") { wait(1s) }
      seen_to = read_on(tab, seen_to)
    }

    expect matches(tab)
      == List.filled_by(size, i => "League round {i + 1} at home {at + 2} actions")
  }
}

test "in any window, each kind of refusal is in sight" {
  set_time_limit(5m)
  refused = each("counts", "events", "made-up team", "file", "new name")
  tab = open_with_home(1280, 800)
  if refused == "new name" {
    rename(tab, "team Rovers", "Harbor Wanderers")
  } else {
    begin_paste(tab, match refused {
      "counts" => "A3,Z9"
      "events" => "type,x,y,end_x,end_y\nshot,190,50"
      else => "A3,B2"
    })

    if refused == "made-up team" { tab.type("Team name", "Harbor Wanderers") }
  }

  for (width, height) in windows {
    tab.resize(width, height)
    tab.hover(css("dialog h2"))
    match refused {
      "file" => open_file(tab, [0xff, 0xfe])
      "new name" => tab.press_in("New name", "enter")
      // She's told of these as soon as they're pasted.
      "events" => {}
      else => tab.press_in("Team name", "enter")
    }

    expect is_in_sight(tab, css("dialog [role=alert]"))
  }
}

import random
import ./count_sheet
import ./fixtures { riverside_events }

const yards = Frame { scale: :yards }

fn counted(text: Str, picked: Str = "", frame: Frame = Frame {}) -> Counted {
  (parse(text) else panic("those are events")).count(picked, frame)
}

fn arrival(name: Str, rows: Str) -> Arrival {
  Arrival { name, seen: count_sheet.parse(rows.replace(" ", "\n")) }
}

test "a team's rows are counted into its matches, with any usual separator or line ending" {
  text = riverside_events.replace(",", each(",", "\t", ";")).replace("\n", each("\n", "\r\n", "\r"))
  expect parse(text)?.teams() == ["Riverside", "Hillcrest"]
  expect counted(text, picked: "Riverside", frame: yards) == Counted {
    matches: [
      arrival("Home", "start,A3,1 A3,C2,1 C2,D1,1 D1,G3,1 H3,shot,1 start,E5,1 E5,lost,1"),
      arrival("Away", "start,A1,1 A1,H5,1 H5,lost,1"),
    ],
    skipped: 2,
    failures: [Failure { outcome: "out", passes: 1 }],
  }

  expect counted(text, picked: "Riverside") fails Mistake.off_pitch(5, "end_x and end_y", :percent)
  expect counted(text, picked: "Hillcrest")
    == Counted { matches: [arrival("Home", "start,B2,1 B2,D3,1")], skipped: 0 }
}

test "columns come in any order, and y starts at either side" {
  text = "y,x,type,end_y,end_x\n40.8,13.125,pass,68,105"
  expect counted(text, frame: Frame { scale: :meters }).matches
    == [arrival("", "start,B4,1 B4,H5,1")]
  expect counted(text, frame: Frame { scale: :meters, side: :right }).matches
    == [arrival("", "start,B3,1 B3,H1,1")]
}

test "case, spaces, blank lines, short rows and other columns are ignored" {
  text =
    "\u{feff},,\nFrom, TYPE ,X,Y,End_X,End_Y,Outcome\n6'1\",PASS, 1 ,1,2,2,Complete\n,,\n,Shot,1,1"
  expect counted(text) == Counted {
    matches: [arrival("", "start,A1,1 A1,A1,1 A1,shot,1")],
    skipped: 0,
    has_team_column: false,
  }
}

test "a point that's needed has to be there and on the pitch, and no other does" {
  header = "type,x,y,end_x,end_y,outcome\nduel,-5,,,\n\npass,1,1,999,,out\nshot,1,1,999,x\n"
  expect counted(header).skipped == 1
  (row, said) = each(
    ("lost,,1", "Line 6: x and y should both be numbers."),
    ("pass,1,nan,,,out", "Line 6: x and y should both be numbers."),
    ("carry,1,1,1", "Line 6: end_x and end_y should both be numbers."),
    ("goal,-0.1,1", "Line 6: x and y are off a pitch of 100 × 100."),
    ("pass,1,1,1,100.01", "Line 6: end_x and end_y are off a pitch of 100 × 100."),
    ("\"pass,1,1", "Line 6 can't be read. Look for a stray quotation mark."),
  )
  _ = counted(header + row) catch mistake {
    expect mistake.explain() == said
    return
  }

  expect false
}

test "counts aren't events, and events need their five columns and an action" {
  for text in ["", "A3,B2,1", "from,to,count", "from,type,x\nA3,B2,1"] {
    expect parse(text) is none
  }

  expect parse("type,x,y,end_x\nshot,1,1") fails Mistake.missing_column(1, "end_y")
  expect counted("type,x,y,end_x,end_y\nduel") fails Mistake.no_actions
}

type Word = pass | carry | shot | goal | lost | duel
type Spot = Int where 0 <= it <= 100

// The second line's look like the first's, but aren't completed.
const outcomes: List<Text> = [
  "", "na", "complete", "completed", "success", "successful", "true", "1",
  "out", "n/a", "incomplete", "not completed", "unsuccessful", "false", "0", "1.0",
]

type Outcome = Int where 0 <= it < outcomes.size

data Drawn {
  is_ours: Bool,
  is_home: Bool,
  word: Word,
  outcome: Outcome,
  at: (Spot, Spot, Spot, Spot),
}

fn Drawn.is_turned_over(self) -> Bool { @word == :pass and @outcome >= 8 }

fn zone_name(x: Int, y: Int) -> Text {
  "{pitch.column_letter(min(x * 8 / 100, 7))}{min(y / 20, 4) + 1}"
}

// One match's rows of counts, straight from the ticket's words.
fn plain_rows(drawn: [Drawn]) -> List<Text> {
  var rows = List<Text>(), is_start = true
  for one in drawn {
    (from, to) = (zone_name(one.at.0, one.at.1), zone_name(one.at.2, one.at.3))
    target: Text = match one.word {
      :pass => if one.is_turned_over() { "lost" } else { to }
      :carry if to != from => to
      :shot | :goal => "shot"
      :lost => "lost"
      else => continue
    }

    if is_start { rows.push("start,{from}") }
    rows.push("{from},{target}")
    is_start = target is "shot" | "lost"
  }

  rows
}

test "two teams' rows of two matches, in any order, count as a plain reading of each does" (
  more: [Drawn],
) {
  drawn = more + [Drawn { is_ours: true, is_home: true, word: :shot, outcome: 0, at: (0, 0, 0, 0) }]
  var text = "type,outcome,x,y,end_x,end_y,match,team"
  for i, one in drawn {
    outcome = if i % 3 == 0 {
      outcomes[one.outcome]
    } else {
      " {outcomes[one.outcome].upper_ascii()}"
    }

    names = "{if one.is_home { "Home" } else { "" }},{if one.is_ours { "Us" } else { "Them" }}"
    text.add("\n{one.word.name},{outcome},{one.at.0},{one.at.1},{one.at.2},{one.at.3},")
    text.add(if i % 2 == 0 { names } else { names.upper_ascii() })
  }

  found = counted(text, picked: "us")
  for (name, is_home) in [("home", true), ("", false)] {
    rows = plain_rows(drawn.filter(one => one.is_ours and one.is_home == is_home))
    expect found.matches.filter(one => one.name.lower_ascii() == name).map(one => one.seen)
      == if rows.is_empty() { [] } else { [arrival(name, rows.join(" ")).seen] }
  }

  expect found.skipped + found.matches.sum(one => one.seen.actions())
    == drawn.count(one => one.is_ours)

  failed =
    drawn.filter(one => one.is_ours and one.is_turned_over()).map(one => outcomes[one.outcome])
  expect found.failures.map(one => (one.outcome.lower_ascii(), one.passes)).sorted()
    == outcomes
      .filter(word => failed.has(word))
      .map(word => (word, failed.count(other => other == word)))
      .sorted()
}

test "any text under a header is read or explained" (text: Text) {
  _ = counted("type,x,y,end_x,end_y,match\n{text}") catch mistake {
    expect not mistake.explain().is_empty()
    return
  }
}

test "the header decides the separator, whatever the rows have in them" {
  expect counted("type,x,y,end_x,end_y,match\n;\n;") fails Mistake.no_actions
  text = "\n,,\ntype,x,y,end_x,end_y\na;b\nc;d\ne;f\nshot,1,1"
  separated = each(text, text.replace(",", "\t"), text.replace(";", "|").replace(",", ";"))
  expect counted(separated) == Counted {
    matches: [arrival("", "start,A1,1 A1,shot,1")],
    skipped: 3,
    has_outcome_column: false,
    has_team_column: false,
  }
}

const all_columns: List<Text> = ["match", "team", "type", "x", "y", "end_x", "end_y", "note"]

// The names and the note are like columns' names, which doesn't make the row a header.
fn Drawn.cell(self, column: Str) -> Text {
  match column {
    "match" => if @is_home { "Home" } else { "Match" }
    "team" => if @is_ours { "Us" } else { "X" }
    "type" => @word.name
    "x" if @word != :duel => "{@at.0}"
    "y" if @word != :duel => "{@at.1}"
    "end_x" if @word is :pass | :carry => "{@at.2}"
    "end_y" if @word is :pass | :carry => "{@at.3}"
    "note" if @is_home => "y"
    else => ""
  }
}

// A header with its columns in any order, and the rows under it. Each team has a shot.
fn grid_of(seed: u8, more: [Drawn]) -> List<List<Text>> {
  var columns = all_columns, rng = random.new(seed)
  rng.shuffle(edit columns)
  shots = [true, false].map(is_ours => Drawn {
    is_ours,
    is_home: true,
    word: :shot,
    outcome: 0,
    at: (0, 0, 0, 0),
  })

  [copy columns] + (more + shots).map(one => columns.map(column => one.cell(column)))
}

fn written(grid: [List<Text>]) -> Text { grid.map(cells => cells.join(",")).join("\n") }

type Misfit = extra_cell(is_blank: Bool) | cut_short | no_team | swapped | renamed | dropped | added

test "a row that doesn't fit is refused by its line, wherever it is and whichever team it's for" (
  seed: u8,
  more: [Drawn],
  odd: Drawn,
  misfit: Misfit,
  places: (u8, u8),
) {
  var grid = grid_of(seed, more)
  header = copy grid[0]
  (at, column) = (1 + Int(places.0) % grid.size, Int(places.1) % header.size)
  var cells = if misfit is :extra_cell(_) | :cut_short | :no_team {
    header.map(name => odd.cell(name))
  } else {
    copy header
  }

  match misfit {
    :extra_cell(is_blank) => cells.insert(column, if is_blank { "" } else { "5" })
    :cut_short => cells.truncate(min(column + 1, header.find("type") else panic("it has one")))
    :no_team => cells[header.find("team") else panic("it has one")] = " "
    :swapped => cells.swap(column, (column + 1) % header.size)
    :renamed => cells[column] = "other"
    :dropped => _ = cells.remove(column)
    :added => cells.insert(column, "other")
  }

  // A blank line fits, and a row that isn't counted needs no team.
  fits = cells.all(cell => cell.is_blank()) or (misfit == :no_team and odd.word == :duel)
  grid.insert(at, cells)
  _ = counted(written(grid), picked: each("Us", "X")) catch mistake {
    expect not fits and mistake.explain().starts_with("Line {at + 1} ")
    return
  }

  expect fits
}

test "blank cells left off the rows' ends, and the header again, change no counts" (
  seed: u8,
  more: [Drawn],
  place: u8,
) {
  grid = grid_of(seed, more)
  var ragged = copy grid
  for edit cells in ragged {
    while cells.last() == "" { _ = cells.pop() }
  }

  // A file that's been joined on may begin with a byte-order mark.
  var again = grid[0].map(name => "\"{name.upper_ascii()} \"")
  again[0] = each("", "\u{feff}") + again[0]
  ragged.insert(1 + Int(place) % grid.size, again)
  expect parse(written(ragged))?.teams() == parse(written(grid))?.teams()
  expect counted(written(ragged), picked: "Us") == counted(written(grid), picked: "Us")
}

test "a blank row may be short but not too wide, and a header may have other names altogether" {
  sheet = "team,type,x,y,end_x,end_y\n,shot,1,1\n"
  expect counted("{sheet} \n,,,,,\n{sheet}").matches == counted(sheet + ",shot,1,1").matches
  expect parse("{sheet},,,,,,") fails Mistake.extra_cells(3, 7, 6)
  for header in ["side,event,y,x,to_y,to_x", "from,to,count"] {
    expect parse(sheet + header) fails Mistake.other_header(3)
  }
}

// Counts as text, with a row of `from,to,count` for each thing that happened:
//
//     A3,B2,14       14 completed passes from A3 to B2
//     G3,shot,5      5 shots from G3
//     G3,lost,9      9 turnovers in G3
//     start,A3,20    20 possessions that began in A3
import csv
import unicode
import ./counts { Counts, Event }
import ./frame { Scale }
import ./pitch { Zone }

pub type Mistake =
  | not_csv(line: Int)
  | wrong_cells(line: Int)
  | unknown_origin(line: Int, cell: Text)
  | unknown_target(line: Int, cell: Text)
  | bad_count(line: Int, cell: Text)
  | too_many(line: Int)
  | no_actions
  // Only a sheet of events has these.
  | missing_column(line: Int, name: Text)
  | extra_cells(line: Int, cells: Int, columns: Int)
  | no_type(line: Int)
  | no_team(line: Int)
  | other_header(line: Int)
  | no_point(line: Int, columns: Text)
  | off_pitch(line: Int, columns: Text, scale: Scale)

// Rows about the same thing add up, and a row with no count is one, so a list of events reads too.
pub fn parse(text: Str) -> Counts fails Mistake {
  separator = csv.guess_separator(text)
  repaired = csv.repair(text, separator)
  var rows = csv.reader(repaired, separator), seen = Counts()
  while (rows.next() catch e { fail Mistake.not_csv(e.line) }) {
    cells = rows.row.map(cell => Text(unicode.trim(cell)))
    if cells.all(cell => cell.is_empty()) or cells[0].equals_no_case_ascii("from") { continue }
    if not 2 <= cells.size <= 3 { fail Mistake.wrong_cells(rows.line) }
    (zone, event) = parse_event(cells[0], cells[1], rows.line)
    times = if cells.get(2) is some(cell) { parse_count(cell, rows.line) } else { 1 }
    if not seen.record(zone, event, times) { fail Mistake.too_many(rows.line) }
  }

  if seen.actions() == 0 { fail Mistake.no_actions }
  seen
}

fn parse_event(from: Str, to: Str, line: Int) -> (Zone, Event) fails Mistake {
  if from.equals_no_case_ascii("start") {
    return (pitch.named(to) else fail Mistake.unknown_origin(line, to), :start)
  }

  origin = pitch.named(from) else fail Mistake.unknown_origin(line, from)
  match to.lower_ascii() {
    "shot" | "goal" => (origin, :shot)
    "lost" | "loss" | "turnover" => (origin, :loss)
    else => (origin, :pass(pitch.named(to) else fail Mistake.unknown_target(line, to)))
  }
}

fn parse_count(cell: Str, line: Int) -> u32 fails Mistake {
  number = cell.parse_digits(10) else fail Mistake.bad_count(line, cell)
  u32.of(number) else fail Mistake.too_many(line)
}

pub fn Mistake.explain(self) -> Text {
  match self {
    :not_csv(line) => "Line {line} can't be read. Look for a stray quotation mark."
    :wrong_cells(line) => "Line {line} should be from, to and a count, as in A3,B2,14."
    :unknown_origin(line, cell) => "Line {line}: {quoted(cell)} isn't a zone from A1 to H5."
    :unknown_target(line, cell) =>
      "Line {line}: {quoted(cell)} isn't a zone from A1 to H5, “shot” or “lost”."
    :bad_count(line, cell) =>
      "Line {line}: {quoted(cell)} isn't a count. Use a whole number, 0 or more."
    :too_many(line) => "Line {line}: that count is too large."
    :no_actions => "There are no passes, shots or turnovers here yet."
    :missing_column(line, name) => "Line {line}: a sheet of events needs a column called {name}."
    :extra_cells(line, cells, columns) => "Line {line} has {cells} cells, but the header has {columns}. Look for decimal commas, or a comma in a name."
    :no_type(line) => "Line {line} ends before its type."
    :no_team(line) => "Line {line} has no team, though other rows name one."
    :other_header(line) => "Line {line} is a second header, whose columns differ from the first's or are in another order."
    :no_point(line, columns) => "Line {line}: {columns} should both be numbers."
    :off_pitch(line, columns, scale) => "Line {line}: {columns} are off a pitch of {scale.label()}."
  }
}

// Whether it's a row of events that doesn't fit its header.
pub fn Mistake.is_misfit(self) -> Bool {
  self is :extra_cells(_, _, _) | :no_type(_) | :no_team(_) | :other_header(_)
}

fn quoted(cell: Str) -> Text { "“{cell.first_bytes(24)}”" }

pub fn write(seen: Counts) -> Text {
  var text = "from,to,count\n"
  for zone in pitch.zones {
    (from, here) = (pitch.name(zone), seen.zones[zone])
    add_row(edit text, "start", from, here.starts)
    for to in pitch.zones { add_row(edit text, from, pitch.name(to), here.passes[to]) }
    add_row(edit text, from, "shot", here.shots)
    add_row(edit text, from, "lost", here.losses)
  }

  text
}

fn add_row(edit text: Text, from: Str, to: Str, count: Int) {
  if count > 0 { text.add("{from},{to},{count}\n") }
}

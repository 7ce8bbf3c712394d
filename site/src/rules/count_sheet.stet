// Counts as text, with a row of `from,to,count` for each thing that happened:
//
//     A3,B2,14       14 completed passes from A3 to B2
//     G3,shot,5      5 shots from G3
//     G3,lost,9      9 turnovers in G3
//     start,A3,20    20 possessions that began in A3
import csv
import unicode
import ./counts { Counts, Event }
import ./mistake { Mistake }
import ./pitch { Zone }

// Rows about the same thing add up, and a row with no count is one, so a list of events reads too.
pub fn parse(text: Str) -> Counts fails Mistake {
  separator = csv.guess_separator(text)
  repaired = csv.repair(text, separator)
  var rows = csv.reader(repaired, separator), seen = Counts()
  while (rows.next() catch e { fail Mistake.not_csv(e.line) }) {
    cells = rows.row.map(cell => Text(unicode.trim(cell)))
    if cells.all(cell => cell.is_empty()) or cells[0].equals_no_case_ascii("from") { continue }
    if not 2 <= cells.size <= 3 { fail Mistake.wrong_cells(rows.line) }
    (zone, event) = parse_event(cells[0], cells[1], rows.line)
    times = if cells.get(2) is some(cell) { parse_count(cell, rows.line) } else { 1 }
    if not seen.record(zone, event, times) { fail Mistake.too_many(rows.line) }
  }

  if seen.actions() == 0 { fail Mistake.no_actions }
  seen
}

fn parse_event(from: Str, to: Str, line: Int) -> (Zone, Event) fails Mistake {
  if from.equals_no_case_ascii("start") {
    return (pitch.named(to) else fail Mistake.unknown_origin(line, to), :start)
  }

  origin = pitch.named(from) else fail Mistake.unknown_origin(line, from)
  match to.lower_ascii() {
    "shot" | "goal" => (origin, :shot)
    "lost" | "loss" | "turnover" => (origin, :loss)
    else => (origin, :pass(pitch.named(to) else fail Mistake.unknown_target(line, to)))
  }
}

fn parse_count(cell: Str, line: Int) -> u32 fails Mistake {
  number = cell.parse_digits(10) else fail Mistake.bad_count(line, cell)
  u32.of(number) else fail Mistake.too_many(line)
}

pub fn write(seen: Counts) -> Text {
  var text = "from,to,count\n"
  for zone in pitch.zones {
    (from, here) = (pitch.name(zone), seen.zones[zone])
    add_row(edit text, "start", from, here.starts)
    for to in pitch.zones { add_row(edit text, from, pitch.name(to), here.passes[to]) }
    add_row(edit text, from, "shot", here.shots)
    add_row(edit text, from, "lost", here.losses)
  }

  text
}

fn add_row(edit text: Text, from: Str, to: Str, count: Int) {
  if count > 0 { text.add("{from},{to},{count}\n") }
}

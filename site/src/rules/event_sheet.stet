// Events as text, with a header and then a row for each, which are counted into zones:
//
//     match,team,type,x,y,end_x,end_y,outcome
//     Home,Riverside,pass,6,40,30,16,complete
import csv
import unicode
import ./arrival { Arrival }
import ./counts { Counts, Event }
import ./event_header { Header }
import ./frame { Frame }
import ./mistake { Mistake }
import ./names { is_same_name }
import ./pitch { Point, Zone }

const completed: List<Text> = [
  "", "na", "complete", "completed", "success", "successful", "true", "1",
]

type Kind = pass | failed_pass(outcome: Text) | carry | shot | loss | other

// `team` and `played_in` are positions in the sheet's lists of names.
data Row {
  line: Int,
  team: Int,
  played_in: Int,
  kind: Kind = :other,
  from: Point? = none,
  to: Point? = none,
}

// The names in a column, each as it's first spelled. A blank counts as one.
type Names { spelled: List<Text> = [], positions: Map<Text, Int> = Map() }

fn Names.position_of(edit self, cell: Str) -> Int {
  // Most cells are spelled as an earlier one was, which saves working out their keys.
  if @positions.get(cell) is some(known) { return known }
  at = @spelled.find_where(name => is_same_name(name, cell)) else @spelled.size
  if at == @spelled.size { @spelled.push(cell) }
  @positions[cell] = at
  at
}

// A sheet that's been read, before its team and its pitch are chosen.
pub type Events {
  rows: List<Row>,
  team_names: List<Text>,
  match_names: List<Text>,
  has_outcome_column: Bool,
  has_team_column: Bool,
}

// Returns none if the text doesn't begin with a header of events.
pub fn parse(text: Str) -> Events? fails Mistake {
  separator = csv.guess_separator(through_header(text))

  // Where files have been joined, each may begin with a byte-order mark.
  joined = text.replace("\n\u{feff}", "\n")
  repaired = csv.repair(joined, separator, csv.Leniency { quotes: :allow_bare })
  var reader = csv.reader(repaired, separator)
  if not next_row(edit reader) { return none }
  header = try Header.of(reader.row, reader.line)
  events = read_rows(edit reader, header)
  if events.first_with_no_team() is some(line) { fail Mistake.no_team(line) }
  events
}

fn read_rows(edit reader: csv.Reader, header: Header) -> Events fails Mistake {
  var rows = List<Row>(), teams = Names {}, matches = Names {}
  while next_row(edit reader, width: header.width()) {
    line = reader.line
    rows.push(match header.fields_of(reader.row, line) {
      some(fields) => Row {
        line,
        team: teams.position_of(fields.team),
        played_in: matches.position_of(fields.played_in),
        kind: kind_of(fields.kind, fields.outcome),
        from: fields.from,
        to: fields.to,
      }
      // The header again is a skipped row, and names no team or match.
      none => Row { line, team: teams.position_of(""), played_in: matches.position_of("") }
    })
  }

  Events {
    rows,
    team_names: teams.spelled,
    match_names: matches.spelled,
    has_outcome_column: header.has_outcome_column(),
    has_team_column: header.has_team_column(),
  }
}

// The line of the first action that has no team, in a sheet whose other rows name one.
fn Events.first_with_no_team(self) -> Int? {
  if @team_names.all(name => name.is_empty()) { return none }
  @rows.first_where(row => row.kind != :other and @team_names[row.team].is_empty())?.line
}

// The header alone says what the separator is, since the rows' notes may be full of another.
fn through_header(text: Str) -> Str {
  start = text.bytes.find_where(byte => byte is 'a'..='z' | 'A'..='Z') else return text
  length = text.bytes[start..].find_where(byte => byte is '\r' | '\n') else return text
  text.first_bytes(start + length)
}

// A row of empty cells is a spreadsheet's blank line, unless it's wider than the sheet.
fn next_row(edit reader: csv.Reader, width: Int = Int.max_value()) -> Bool fails Mistake {
  while (reader.next() catch e { fail Mistake.not_csv(e.line) }) {
    if reader.row.size > width or reader.row.any(cell => not unicode.trim(cell).is_empty()) {
      return true
    }
  }

  false
}

fn kind_of(word: Str, outcome: Str) -> Kind {
  match word.lower_ascii() {
    "pass" => if completed.has(outcome.lower_ascii()) { :pass } else { :failed_pass(outcome) }
    "lost" => :loss
    "carry" => :carry
    "shot" | "goal" => :shot
    else => :other
  }
}

// The teams to pick from, with the one that has the most rows first. In a season's file, that's the
// team whose season it is.
pub fn Events.teams(self) -> List<Text> {
  var row_counts = List.filled(@team_names.size, 0)
  for row in @rows { row_counts[row.team] += 1 }
  List
    .filled_by(@team_names.size, at => at)
    .sorted_by(at => -row_counts[at])
    .map(at => @team_names[at])
    .filter(name => not name.is_empty())
}

pub fn Events.names_matches(self) -> Bool { @match_names.any(name => not name.is_empty()) }

// An outcome that's taken as a turnover, as it's first spelled, and how many passes had it.
pub data Failure { outcome: Text, passes: Int }

// The matches in which a team has an action, and what was made of the sheet on the way to them. The
// commonest failure comes first.
pub data Counted {
  matches: List<Arrival>,
  skipped: Int,
  failures: List<Failure> = [],
  has_outcome_column: Bool = true,
  has_team_column: Bool = true,
} where matches.size > 0

data Progress { seen: Counts, has_ball: Bool = false }

// In a sheet that names no teams, the one to pick is blank.
pub fn Events.count(self, picked: Str, frame: Frame) -> Counted fails Mistake {
  own = @team_names.find_where(name => is_same_name(name, picked))
  var matches = Map<Int, Progress>(), failures = Map<Text, Failure>(), skipped = 0
  for row in @rows {
    if row.team != own { continue }
    (zone, event) = row.action(frame) else {
      skipped += 1
      continue
    }

    if not matches.has(row.played_in) { matches[row.played_in] = Progress { seen: Counts() } }
    edit so_far = matches[row.played_in]
    has_room = (so_far.has_ball or so_far.seen.record(zone, :start, 1))
      and so_far.seen.record(zone, event, 1)
    if not has_room { fail Mistake.too_many(row.line) }
    so_far.has_ball = event is :pass(_)
    if row.kind is :failed_pass(outcome) {
      failures.get_or_insert(unicode.name_key(outcome), Failure { outcome, passes: 0 }).passes += 1
    }
  }

  if matches.is_empty() { fail Mistake.no_actions }
  Counted {
    matches: matches.map((at, so_far) => Arrival { name: @match_names[at], seen: so_far.seen }),
    skipped,
    failures: failures.values().sorted_by(failure => -failure.passes),
    has_outcome_column: @has_outcome_column,
    has_team_column: @has_team_column,
  }
}

// Returns none for a row that's skipped.
fn Row.action(self, frame: Frame) -> (Zone, Event)? fails Mistake {
  if @kind == :other { return none }
  from = @zone_of(@from, "x and y", frame)
  if @kind == :shot { return (from, :shot) }
  if @kind is :loss | :failed_pass(_) { return (from, :loss) }
  to = @zone_of(@to, "end_x and end_y", frame)
  if @kind == :carry and to == from { return none }
  (from, :pass(to))
}

fn Row.zone_of(self, point: Point?, columns: Str, frame: Frame) -> Zone fails Mistake {
  found = point else fail Mistake.no_point(@line, columns)
  frame.zone_of(found) else fail Mistake.off_pitch(@line, columns, frame.scale)
}

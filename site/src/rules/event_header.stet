// The header of a sheet of events: where its columns are, and whether a row fits them.
import unicode
import ./mistake { Mistake }
import ./pitch { Point }

const needed_columns: List<Text> = ["type", "x", "y", "end_x", "end_y"]

// The last three are a sheet of counts'.
const other_columns: List<Text> = ["outcome", "team", "match", "from", "to", "count"]

// Each column is a position among the names, or none if the sheet lacks it.
pub type Header {
  names: List<Text>,
  kind: Int?,
  outcome: Int?,
  team: Int?,
  played_in: Int?,
  from: (Int?, Int?),
  to: (Int?, Int?),
}

// What a row has in the columns that the page knows. A point is none if it's missing, or isn't a
// pair of numbers.
pub data Fields { kind: Str, outcome: Str, team: Str, played_in: Str, from: Point?, to: Point? }

// Returns none if the row isn't meant as a header of events.
pub fn Header.of(cells: [Text], line: Int) -> Header? fails Mistake {
  names = column_names(cells)
  if needed_columns.first_where(name => not names.has(name)) is some(missing) {
    // A header of counts begins with "from", and may go on with any words.
    if names[0] == "from" or not needed_columns.any(name => names.has(name)) { return none }
    fail Mistake.missing_column(line, missing)
  }

  Header {
    kind: names.find("type"),
    outcome: names.find("outcome"),
    team: names.find("team"),
    played_in: names.find("match"),
    from: (names.find("x"), names.find("y")),
    to: (names.find("end_x"), names.find("end_y")),
    names,
  }
}

pub fn Header.width(self) -> Int { @names.size }
pub fn Header.has_outcome_column(self) -> Bool { @outcome is not none }
pub fn Header.has_team_column(self) -> Bool { @team is not none }

// Fails if the row doesn't fit, and returns none if it's this header again.
pub fn Header.fields_of(self, cells: [Text], line: Int) -> Fields? fails Mistake {
  from = point_in(cells, @from)
  is_header = from is none and @finds_columns_in(cells)
  if is_header and not @is_same_as(cells) { fail Mistake.other_header(line) }
  if cells.size > @width() { fail Mistake.extra_cells(line, cells.size, @width()) }
  if @kind is some(at) and cells.size <= at { fail Mistake.no_type(line) }
  if is_header { return none }
  Fields {
    kind: cell_in(cells, @kind),
    outcome: cell_in(cells, @outcome),
    team: cell_in(cells, @team),
    played_in: cell_in(cells, @played_in),
    from,
    to: point_in(cells, @to),
  }
}

// Whether a row has the names of two columns. An "x" or a "y" may well be a team or a note, so
// those count only where this header has a point.
fn Header.finds_columns_in(self, cells: [Text]) -> Bool {
  var found = Set<Text>()
  for at, name in column_names(cells) {
    is_column = match name {
      "x" | "y" => cell_in(@names, at) is "x" | "y" | "end_x" | "end_y"
      else => needed_columns.has(name) or other_columns.has(name)
    }

    if is_column { found.add(name) }
  }

  found.size >= 2
}

fn Header.is_same_as(self, cells: [Text]) -> Bool {
  other = column_names(cells)
  every at in 0..max(other.size, @names.size) { cell_in(other, at) == cell_in(@names, at) }
}

fn column_names(cells: [Text]) -> List<Text> { cells.map(cell => unicode.trim(cell).lower_ascii()) }

// A column that the sheet lacks, or that a short row leaves off, is blank.
fn cell_in(cells: [Text], column: Int?) -> Str {
  if column is some(at) and at < cells.size { unicode.trim(cells[at]) } else { "" }
}

fn point_in(cells: [Text], columns: (Int?, Int?)) -> Point? {
  Point { x: try cell_in(cells, columns.0).to_float(), y: try cell_in(cells, columns.1).to_float() }
}

// What can be wrong with a sheet, and how that's worded.
import ./frame { Scale }

pub type Mistake =
  // Either kind of sheet can have these.
  | not_csv(line: Int)
  | too_many(line: Int)
  | no_actions
  // These are for counts.
  | wrong_cells(line: Int)
  | unknown_origin(line: Int, cell: Text)
  | unknown_target(line: Int, cell: Text)
  | bad_count(line: Int, cell: Text)
  // These are for events.
  | missing_column(line: Int, name: Text)
  | extra_cells(line: Int, cells: Int, columns: Int)
  | no_type(line: Int)
  | no_team(line: Int)
  | other_header(line: Int)
  | no_point(line: Int, columns: Text)
  | off_pitch(line: Int, columns: Text, scale: Scale)

pub fn Mistake.explain(self) -> Text {
  match self {
    :not_csv(line) => "Line {line} can't be read. Look for a stray quotation mark."
    :too_many(line) => "Line {line}: that count is too large."
    :no_actions => "There are no passes, shots or turnovers here yet."
    :wrong_cells(line) => "Line {line} should be from, to and a count, as in A3,B2,14."
    :unknown_origin(line, cell) => "Line {line}: {quoted(cell)} isn't a zone from A1 to H5."
    :unknown_target(line, cell) =>
      "Line {line}: {quoted(cell)} isn't a zone from A1 to H5, “shot” or “lost”."
    :bad_count(line, cell) =>
      "Line {line}: {quoted(cell)} isn't a count. Use a whole number, 0 or more."
    :missing_column(line, name) => "Line {line}: a sheet of events needs a column called {name}."
    :extra_cells(line, cells, columns) => "Line {line} has {cells} cells, but the header has {columns}. Look for decimal commas, or a comma in a name."
    :no_type(line) => "Line {line} ends before its type."
    :no_team(line) => "Line {line} has no team, though other rows name one."
    :other_header(line) => "Line {line} is a second header, whose columns differ from the first's or are in another order."
    :no_point(line, columns) => "Line {line}: {columns} should both be numbers."
    :off_pitch(line, columns, scale) => "Line {line}: {columns} are off a pitch of {scale.label()}."
  }
}

fn quoted(cell: Str) -> Text { "“{cell.first_bytes(24)}”" }

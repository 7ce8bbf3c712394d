// The matches that a sheet would add, and those that they'd replace.
import fields
import extra/data_table
import ../rules/arrival { Arrival }
import ../rules/event_sheet { Counted }
import ../rules/figures
import ../state/teams

data Row { name: Text, passes: Int, shots: Int, turnovers: Int }

Row is fields.Fields

fn rows_of(names: [Text], arrivals: [Arrival]) -> List<Row> {
  List.filled_by(arrivals.size, at => {
    zones = arrivals[at].seen.zones
    Row {
      name: names[at],
      passes: zones.sum(here => here.passes_made()),
      shots: zones.sum(here => here.shots),
      turnovers: zones.sum(here => here.losses),
    }
  })
}

pub view SheetPreview(team_name: Str, arrivals: List<Arrival>, warning: Text?, children: view()) {
  live names = arrival.names_for(teams.named(team_name), arrivals)
  live rows = rows_of(@names, arrivals)
  live columns = [
    data_table.column("name", "Match", sortable: false, width: 56, cell_class: "wrap"),
    data_table.column("passes", "Passes", sortable: false, width: 56),
    data_table.column("shots", "Shots", sortable: false, width: 48),
    data_table.column("turnovers", "Turnovers", sortable: false, width: 72),
  ]
  live table = data_table.table(@rows, row => row.name, @columns, is_paged: false)

  <p id="match-count" role="status">{arrivals.size.with_noun("match", "matches")}</p>
  if warning is some(words) {
    <p id="replaced" class="alert warning" role="status">{words}</p>
  }
  <div id="preview">
    <data_table.Table table={@table} label="Matches in the sheet" cards={false}/>
    children()
  </div>
}

// What was made of a sheet of events, where that may not be what she meant.
pub view HowItWasRead(counted: Counted) {
  <small id="skipped">"{counted.skipped.with_noun("row was", "rows were")} skipped."</small>
  if not counted.failures.is_empty() {
    listed =
      figures.listed(counted.failures.map(one => "“{one.outcome}” ({one.passes.with_commas()})"))
    <p class="reading">"Passes with these outcomes are taken as turnovers: {listed}."</p>
  }
  if not counted.has_outcome_column {
    <p class="reading">"There's no outcome column, so every pass is taken as completed."</p>
  }
  if not counted.has_team_column {
    <p class="reading">"There's no team column, so every row is taken as one team's."</p>
  }
}

// The playbook as a table, in which every plan meets the opponent that's on the board.
import fields
import icons { Icon }
import extra/data_table
import ../rules/comparison { Comparison }
import ../rules/figures
import ../state/plans
import ../state/scouting
import ./field
import ./paint

data Row {
  position: Int,
  name: Text,
  effort: Int,
  prevented: F64,
  goals: F64,
  shots: F64,
  high_wins: F64,
}

Row is fields.Fields

fn rows_of(compared: Comparison) -> List<Row> {
  List.filled_by(compared.trials.size, position => {
    trial = compared.trials[position]
    Row {
      position,
      name: trial.entry.name,
      effort: trial.entry.plan.spent(),
      prevented: trial.prevented,
      goals: trial.outcome.goal,
      shots: trial.outcome.shot,
      high_wins: trial.outcome.won_in_their_half,
    }
  })
}

pub view PlanTable() {
  live rows = rows_of(Comparison(scouting.opponent, plans.book.entries))
  live columns = [
    data_table.column("name", "Plan"),
    data_table.column("effort", "Effort", width: 96, numeric: true),
    data_table.column("prevented", "Prevented", width: 112, numeric: true),
    data_table.column("goals", "Goals", width: 88, numeric: true),
    data_table.column("shots", "Shots", width: 88, numeric: true),
    data_table.column("high_wins", "Won in their half", width: 156, numeric: true),
    data_table.actions_column("Delete"),
  ]
  live table = data_table.table(@rows, row => "{row.position}", @columns, is_paged: false)

  <section id="plans">
    <header>
      <hgroup>
        <h2>
          "Compare plans"
          if scouting.is_weighted {
            " "<span class="badge primary">"The opponent is weighted"</span>
          }
        </h2>
        <p>"Each is up against {scouting.title}, for 100 possessions."</p>
      </hgroup>
      <button on.click={plans.duplicate()}><Icon name={icons.copy_plus}/>"Copy this plan"</button>
      <button on.click={plans.start_blank()}><Icon name={icons.plus}/>"New plan"</button>
    </header>
    <data_table.Table table={@table} label="Plans" class="in-pane">
      view cell(row, column) { <Cell row={row} column={column}/> }
    </data_table.Table>
  </section>
}

view Cell(row: Row, column: Str) {
  entry = plans.book.entries.get(row.position) else return

  match column {
    "name" => <button
      class="plain open-plan"
      aria-label="Open {row.name}"
      aria-current={row.position == plans.book.open_at}
      on.click={plans.turn_to(row.position)}
    >
      <svg viewBox={field.view_box} aria-hidden="true">
        <field.Markings/><paint.Paint plan={entry.plan}/>
      </svg>
      <span>{row.name}</span>
    </button>
    "effort" => "{row.effort} of {entry.plan.budget}"
    "prevented" => <strong class={if row.prevented < 0.0 { "worse" } else { "better" }}>
      {figures.prevented(row.prevented)}
    </strong>
    "goals" => "{figures.per_hundred(row.goals, places: 2)}"
    "shots" => "{figures.per_hundred(row.shots)}"
    "high_wins" => "{figures.per_hundred(row.high_wins)}"
    // The next row moves up under the pointer, so a double click's second half is ignored.
    else => <button
      class="ghost icon"
      aria-label="Delete {row.name}"
      disabled={plans.book.entries.size == 1}
      on.click={if event.click_count < 2 { plans.remove(row.position) }}
    >
      <Icon name={icons.trash_2}/>
    </button>
  }
}

// Each plan against each match alone, which shows whether a plan wins only through one odd match.
import fields
import extra/data_table
import ../rules/breakdown
import ../rules/figures
import ../state/by_match
import ../state/plans
import ../state/scouting

data Row { position: Int, name: Text, uncertain: Int }

Row is fields.Fields

live marks = by_match.shares.map(row => breakdown.best_in(row))
live is_settled = @marks.all(row => row is not none)

pub view MatchGrid() {
  live rows = List.filled_by(scouting.ticked.size, position => {
    one = scouting.ticked[position]
    Row { position, name: one.name, uncertain: one.seen.uncertain_zones().size }
  })

  // A plan's column goes by its position in the playbook.
  live plan_names = plans.book.entries.map(entry => entry.name)
  live columns = List.filled_by(1 + @plan_names.size, at => {
    if at == 0 {
      return data_table.column("name", "Match", width: 108, cell_class: "wrap")
    }

    data_table.column("{at - 1}", @plan_names[at - 1], width: 76, numeric: true, has_data: false)
  })

  live table = data_table.table(@rows, row => row.name, @columns, is_paged: false)

  <section id="by-match" style.--plans="{@plan_names.size}" aria-busy={not @is_settled}>
    <hgroup>
      <h2>"Match by match"</h2>
      <p>"The share prevented against each match alone."</p>
    </hgroup>
    <data_table.Table table={@table} label="Match by match" class="pin-first" cards={false}>
      view header(_, column) {
        <th scope="col" class.plan={column.numeric}>
          <span>{column.label}</span>
          if column.field.to_int() is some(plan) { <Tally plan={plan}/> }
        </th>
      }
      view cell(row, field) {
        if field.to_int() is some(plan) {
          <Share row={row.position} plan={plan}/>
        } else {
          <span class="name">{row.name}</span>
          <small class="muted">
            {row.uncertain.with_noun("uncertain zone", "uncertain zones")}
          </small>
        }
      }
    </data_table.Table>
  </section>
}

fn is_best(row: Int, plan: Int) -> Bool {
  @marks.get(row) is some(some(best)) and best.get(plan) == true
}

view Tally(plan: Int) {
  live wins = List.filled_by(@marks.size, row => is_best(row, plan)).count(is_won => is_won)

  <small class="tally">
    "Best in {if @is_settled { "{@wins}" } else { "…" }} of {@marks.size}"
  </small>
}

view Share(row: Int, plan: Int) {
  live share: F64? = by_match.shares.get(row)?.get(plan) else none
  live is_marked = is_best(row, plan)

  if @share is some(known) {
    <span class="share" class.best={@is_marked} class.worse={figures.prevented_percent(known) < 0}>
      {figures.prevented(known)}
    </span>
    if @is_marked { <span class="sr-only">"best"</span> }
  } else {
    <span class="share muted">"…"</span>
  }
}

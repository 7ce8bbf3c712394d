import ./comparison { Comparison }
import ./fixtures { plan_from, plan_of, simple_opponent, zone }
import ./made_up
import ./opponent { Opponent }
import ./plan
import ./playbook { Entry, Playbook }

// By hand: a press in A3 leaves 0.86 of every possession, and changes nothing after that.
test "each map shows its own figure" {
  found = Analysis(simple_opponent(:rigid), plan_of(press: "A3"))
  expect HeatMap.prevented.cell(found, zone("A3")).figure == "14%"
  expect HeatMap.prevented.cell(found, zone("D3")).figure == "0%"
  expect HeatMap.wins.cell(found, zone("A3")) == Cell { figure: "31.2", shade: -1.0 }
  expect HeatMap.wins.cell(found, zone("D1")).figure == "17.2"
  expect HeatMap.space.cell(found, zone("D1")) == Cell { figure: "−14.0", shade: -1.0 }
  expect HeatMap.danger.cell(found, zone("D3")) == Cell { figure: "0.1%", shade: 0.0 }
}

test "a shade is in proportion to its legend" {
  found = Analysis(simple_opponent(:rigid), plan_of(press: "A3"))
  expect HeatMap.prevented.cell(found, zone("A3")).shade.is_near(-14.0 / 60.0, 1e-4)
}

// This reads a cell's figure, finds it on the legend, and expects the shade that's there.
test "every cell has the shade that its figure has on the legend" {
  map = each(HeatMap.danger, HeatMap.prevented, HeatMap.wins, HeatMap.space)
  opponent = Opponent(made_up.scout(:wingers, 6), :sharp)
  (low, high) = (number_in(map.label(map.low)), number_in(map.label(map.high)))
  for cell in map.cells(Analysis(opponent, Playbook.starter().open().plan)) {
    figure = number_in(cell.figure).clamp(low, high)
    position = if map == :danger {
      (figure / low).ln() / (high / low).ln()
    } else {
      (figure - low) / (high - low)
    }

    // A figure is rounded, which matters most at the foot of the log scale.
    expect cell.shade.is_near(map.shade_along(position), 0.025)
  }
}

fn number_in(figure: Str) -> F64 {
  figure.replace("−", "-").replace("%", "").to_float() else panic("that's no number")
}

test "where every possession starts, the map has the share prevented that the table has" (
  start: Zone,
  dabs: [(Zone, plan.Tactic)],
) {
  var opponent = simple_opponent(:sharp)
  opponent.starts = pitch.zones.map(at => if at == start { 1.0 } else { 0.0 })
  painted = plan_from(dabs)
  in_table = Comparison(opponent, [Entry { name: "Mine", plan: painted }]).trials[0].prevented
  on_map = number_in(HeatMap.prevented.cell(Analysis(opponent, painted), start).figure)
  expect on_map.is_near(in_table * 100.0, 0.501)
}

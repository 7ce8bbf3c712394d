import ./fixtures { plan_of, simple_team, zone }

// By hand: a press in A3 leaves 0.86 of every possession, and changes nothing after that.
test "each map shows its own figure" {
  found = Analysis(simple_team(:rigid), plan_of(press: "A3"))
  expect HeatMap.prevented.cell(found, zone("A3")).figure == "−14%"
  expect HeatMap.prevented.cell(found, zone("D3")).figure == "0%"
  expect HeatMap.wins.cell(found, zone("A3")) == Cell { figure: "31.2", shade: -1.0 }
  expect HeatMap.wins.cell(found, zone("D1")).figure == "17.2"
  expect HeatMap.space.cell(found, zone("D1")) == Cell { figure: "−14.0", shade: -1.0 }
  expect HeatMap.danger.cell(found, zone("D3")) == Cell { figure: "0.1%", shade: 0.0 }
}

test "a shade is in proportion to its legend" {
  found = Analysis(simple_team(:rigid), plan_of(press: "A3"))
  expect HeatMap.prevented.cell(found, zone("A3")).shade.is_near(-14.0 / 60.0, 1e-4)
}

// Reads every figure and drawing back from the page, for a case that was worked out by hand.
//
// They start in A3, and go through D1 or D3 to shoot from H3, where 22.03% of shots go in. The
// counts are so large that a typical team's ten actions don't show. Unpainted, 0.4 × 0.5 + 0.4 ×
// 0.25 = 30% of possessions reach H3.
//
// The plan presses D1, which they then choose 32.88% of the time against D3's 47.12%, and keep the
// ball in 73.60% as often. Its screen in E2 lets 83.06% of D1's passes by. So 21.83% of possessions
// reach H3, where it stands off, and they shoot 64% of the time and score 19.82% of those.
import test_tabs { BrowserTab, css, role }
import ./driver { map_titles, open_cleared, paint, paste_counts, text_of, zone }

with test_tabs

const sheet = """
  start,A3,1000000
  A3,D1,400000
  A3,D3,400000
  A3,lost,200000
  D1,H3,500000
  D1,lost,500000
  D3,H3,250000
  D3,lost,750000
  H3,shot,600000
  H3,lost,400000
  """

fn open_worked_case() -> BrowserTab {
  tab = open_cleared()
  paste_counts(tab, sheet)
  paint(tab, "Press", "D1 D1 D1")
  paint(tab, "Screen", "E2 E2 E2")
  paint(tab, "Stand off", "H3")
  tab
}

fn figures_on(tab: BrowserTab, map: Str) -> Text {
  tab.click(role(:tab, map))
  text_of(tab, ":is(#zone-D1, #zone-A3, #zone-D3, #zone-H3) .figure")
}

test "the verdict, the findings and the table" {
  tab = open_worked_case()
  expect text_of(tab, ".headline") == "30% of the danger prevented"
  expect text_of(tab, "#outcome dd") == "3.96 → 2.77 | 18.0 → 14.0 | 70.0 → 76.1"
  expect text_of(tab, "#wins li") == "D3 35.3 wins | D1 20.8 wins | A3 20.0 wins"
  expect text_of(tab, "#spaces li") == "D3 +7.1 touches"
  expect text_of(tab, "#plans tbody tr:has([aria-current=true])")
    == "My plan 7 of 24 30% 2.77 14.0 76.1"
  expect text_of(tab, "#evidence")
    == "4,000,000 actions recorded. 36 zones are uncertain, with 0% of their touches."
}

test "the four maps" {
  tab = open_worked_case()
  expect figures_on(tab, "Danger") == "3.9% | 2.8% | 3.2% | 12.7%"
  expect tab.attribute(css(".pitch .heat rect:nth-child(24)"), "fill") == "rgb(252 160 56)"
  expect figures_on(tab, "Prevented") == "41% | 30% | 4% | 4%"
  expect figures_on(tab, "Open space") == "−7.1 | 0.0 | +7.1 | −8.2"
  expect figures_on(tab, "Ball wins") == "20.8 | 20.0 | 35.3 | 7.9"
  expect text_of(tab, "#zone-E2 .figure") == "2.0?"
}

test "the route, which the plan has moved off their left wing" {
  tab = open_worked_case()
  expect text_of(tab, "#route-stops") == "A3 › D3 › H3 › shot"
  expect text_of(tab, "#route-odds")
    == "The odds of these very passes and a goal are 1 in 67. With nothing painted, it's A3 D1 H3, at 1 in 38."
  expect tab.attribute(css("#former-route"), "points") == "6.6,34.0 45.9,6.8 98.4,34.0"
  legs = [1, 2, 3].map(leg => tab.attribute(css("#route path:nth-of-type({leg})"), "d") else "")
  expect legs.join(" ")
    == "M 8.2,34.0 L 43.9,34.0 M 47.5,34.0 L 96.4,34.0 M 100.0,34.0 L 104.4,34.0"
}

test "a zone's card, its passes and its own route" {
  tab = open_worked_case()
  paint(tab, "Inspect", "D1")
  expect text_of(tab, "#next-action li") == "Pass 31% | Shot 0% | Turnover 69%"
  expect text_of(tab, "#zone-card dd") == "6.61% → 3.88% | 1,000,000"
  expect tab.count(css("#fan path")) == 1 and tab.attribute(css("#fan path"), "data-to") == "H3"
  expect text_of(tab, "#route-stops") == "D1 › H3 › shot"
  expect text_of(tab, "#route-odds")
    .ends_with("1 in 26. With nothing painted, it's D1 H3, at 1 in 15.")
  tab.hover(zone("H3"))
  expect text_of(tab, "#next-action li") == "Pass 0% | Shot 64% | Turnover 36%"
  bar = ["pass", "shot", "turnover"].map(
    part => tab.attribute(css(".next-bar .{part}"), "style") else ""
  )
  expect bar == [0, 64, 36].map(percent => "flex-grow: {percent};")
  tab.hover(zone("B5"))
  expect text_of(tab, "#zone-actions") == "0, so uncertain"
}

test "the paint is drawn where it was put, with a coat for each point" {
  tab = open_worked_case()
  expect tab.count(css(".pitch .paint path")) == 7
  expect tab.attribute(css(".pitch .paint [data-tactic=stand_off]"), "d")
    == "M 94.3 29.6 h 8.2 v 8.7 h -8.2 z"
}

test "a team that never gets forward has no route" {
  tab = open_cleared()
  paste_counts(tab, "start,A3,1000\nA3,lost,1000\nH3,shot,1")
  expect text_of(tab, "#route-odds") == "None of their regular passes leads from here to a shot."
  expect tab.count(css("#route path")) == 0
}

// A press in G3 leaves H3 open. They lose the ball there 0.4 × 0.78 of the time, and so shoot 68.8%
// of the time, and score 1.12 times as often. That's 1.284 times the goals.
test "every row of the table is measured against nothing painted, whichever plan is open" {
  tab = open_worked_case()
  for name in ["High press", "Low block"] { tab.click("Delete {name}") }
  tab.click("New plan")
  paint(tab, "Press", "G3")
  tab.click("New plan")
  for name in ["My plan", "New plan", "New plan 2"] {
    tab.click("Open {name}")
    expect tab.texts(css("#plans tbody tr:has(.open-plan)")) == [
      "My plan 7 of 24 30% 2.77 14.0 76.1",
      "New plan 1 of 24 −28% 5.09 20.6 70.0",
      "New plan 2 0 of 24 0% 3.96 18.0 70.0",
    ]
    expect text_of(tab, "#plans .worse") == "−28%"
  }
}

test "each tab's small map is the one that it opens" {
  tab = open_worked_case()
  in_d3 = ".heat rect:nth-child(20)"
  small = [1, 2, 3, 4].map(
    place => tab.attribute(css(".map-tabs [role=tab]:nth-of-type({place}) {in_d3}"), "fill")
  )
  for i, map in map_titles {
    tab.click(role(:tab, map))
    expect tab.attribute(css(".pitch {in_d3}"), "fill") == small[i]
      and small.count(fill => fill == small[i]) == 1
  }
}

// Every possession starts in A3, so what's prevented there is what's prevented in all.
test "Prevented means the same on the map as in the table" {
  tab = open_worked_case()
  tab.click(role(:tab, "Prevented"))
  expect text_of(tab, "#plans tr:has([aria-current=true]) strong") == "30%"
  expect tab.name_of(zone("A3")) == "A3, Prevented 30%"
}

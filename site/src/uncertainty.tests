// An uncertain zone is marked wherever the page gives a reading of it, and no other zone is.
import test_tabs { BrowserTab, css, open_tab, role }
import ./driver { map_titles, open_cleared, paint, paste_counts, text_of, zone }
import ./rules/pitch

with test_tabs

const recorded: List<Text> = ["A3", "D1", "D3", "H3"]

// Four zones have just enough actions, 30 each, except that the thin one is a turnover short. The
// rest have none. The plan moves their route from D1 to D3.
fn open_with_thin_record(thin: Str) -> BrowserTab {
  var sheet = "start,A3,1000\nA3,D1,14\nA3,D3,13\nD1,H3,15\nD3,H3,12\nH3,shot,24\n"
  for (name, losses) in [("A3", 3), ("D1", 15), ("D3", 18), ("H3", 6)] {
    sheet.add("{name},lost,{if name == thin { losses - 1 } else { losses }}\n")
  }

  tab = open_cleared()
  paste_counts(tab, sheet)
  paint(tab, "Press", "D1 D1 D1")
  tab
}

fn should_be_marked(name: Str, thin: Str) -> Bool { name == thin or not recorded.has(name) }

// Selects what's drawn with thin white stripes of this opacity, this many pixels apart. The style
// is matched as Chromium writes it out.
fn hatched(opacity: Str, gap: Int) -> Text {
  white = "rgba(255, 255, 255, {opacity})"
  stripes = "135deg, {white} 0px, {white} 1px, transparent 1px, transparent {gap}px"
  "[style*=': repeating-linear-gradient({stripes})']"
}

const hatched_zone = hatched("0.15", 8)
const hatched_chip = hatched("0.2", 5)
const hatched_key = hatched("0.5", 4)

test "on a first visit A5 is hatched and A4 isn't, and the legend shows the hatching" {
  tab = open_tab("/")
  expect tab.is_visible(css("#zone-A5{hatched_zone}"))
  expect tab.attribute(zone("A4"), "style") is none
  expect tab.is_visible(css(".legend .hatch{hatched_key}"))
}

// Checks the zones that a part of the page names, and that the right ones are hatched and have a
// question mark.
fn expect_names(tab: BrowserTab, part: Str, names: [Str], thin: Str) {
  marked = names.map(name => if should_be_marked(name, thin) { "{name}?" } else { Text(name) })
  expect tab.texts(css("{part} .zone-chip")) == marked
  expect tab.texts(css("{part} .zone-chip.uncertain")) == marked.filter(name => name.ends_with("?"))
  expect tab.texts(css("{part} {hatched_chip}")) == marked.filter(name => name.ends_with("?"))
}

test "both routes, the ball wins and the open spaces mark a zone with 29 actions, and not 30" {
  set_time_limit(2m)
  thin = each("A3", "D1", "D3", "H3")
  tab = open_with_thin_record(thin)
  expect_names(tab, "#route-start", ["A3"], thin)
  expect_names(tab, "#route-stops", ["A3", "D3", "H3"], thin)
  expect_names(tab, "#route-odds", ["A3", "D1", "H3"], thin)
  expect_names(tab, "#wins", ["D3", "D1", "A3"], thin)
  expect_names(tab, "#spaces", ["D3", "E1", "B3"], thin)
}

test "a zone's card marks the zone that it shows, and says why" {
  tab = open_with_thin_record("D3")
  for (name, actions) in [("D3", "29, so uncertain"), ("D1", "30"), ("B5", "0, so uncertain")] {
    tab.hover(zone(name))
    expect_names(tab, "#zone-card", [name], "D3")
    expect text_of(tab, "#zone-actions") == actions
  }
}

test "on every map, just the uncertain zones are hatched, have a question mark and are spoken so" {
  set_time_limit(2m)
  tab = open_with_thin_record("D1")
  names = pitch.zones.map(pitch.name)
  uncertain = names.filter(name => should_be_marked(name, "D1"))
  for map in map_titles {
    tab.click(role(:tab, map))
    figures = tab.texts(css(".zone .figure"))
    expect pitch.zones.filter(at => figures[at].ends_with("?")).map(pitch.name) == uncertain
    expect names.filter(name => tab.count(css("#zone-{name}.uncertain")) == 1) == uncertain
    expect names.filter(name => tab.is_visible(css("#zone-{name}{hatched_zone}"))) == uncertain
    expect names.filter(name => tab.name_of(zone(name)).ends_with(", uncertain")) == uncertain
  }
}

test "a zone's spoken label has its figure, its paint and its warnings" {
  tab = open_with_thin_record("D1")
  paint(tab, "Press", "C1")
  paint(tab, "Screen", "E1")
  tab.click(role(:tab, "Ball wins"))
  for (name, rest) in [
    ("D1", ", Press 3, uncertain"),
    ("E1", ", Screen 1, exposed, uncertain"),
    ("H3", ""),
  ] {
    figure = text_of(tab, "#zone-{name} .figure").replace("?", "")
    expect tab.name_of(zone(name)) == "{name}, Ball wins {figure}{rest}"
  }
}

test "the marks follow the opponent" {
  tab = open_with_thin_record("A3")
  tab.hover("Erase")
  expect text_of(tab, "#zone-card .zone-chip") == "A3?"
  expect tab.name_of(zone("A3")).ends_with(", uncertain")
  expect tab.is_visible(css("#zone-A3{hatched_zone}"))
  tab.type("Opponent", "Harbor Wanderers")
  expect text_of(tab, "#zone-card .zone-chip") == "A3"
  expect not tab.name_of(zone("A3")).contains("uncertain")
  expect not tab.is_visible(css("#zone-A3{hatched_zone}"))
}

test "the count of uncertain zones is exact, down to the last one" {
  tab = open_cleared()
  (losses_in_h5, summary) = each((29, "1 zone is uncertain, with"), (30, "No zone is uncertain."))
  rows = pitch.zones[..39].map(at => "{pitch.name(at)},lost,30\n").join("")
  paste_counts(tab, "{rows}H5,lost,{losses_in_h5}")
  expect text_of(tab, "#evidence").contains(" actions recorded. {summary}")
  expect tab.has_text(css("#evidence"), "No shots were given")
  expect not tab.has_text(css("#evidence"), "No turnovers were given")
}

test "a zone is marked as uncertain with 29 actions, and not with 30" {
  tab = open_tab("/")
  paste_counts(tab, "A3,B2,30\nB2,C2,29")
  expect tab.count(css(".zone.uncertain")) == 39 and tab.count(css("#zone-A3.uncertain")) == 0
  expect text_of(tab, "#zone-B2 .figure").ends_with("?")
  expect text_of(tab, "#zone-A3 .figure").ends_with("%")
  expect tab.has_text(css("#evidence"), "No shots were given")
  expect tab.has_text(css("#evidence"), "No turnovers were given")
}

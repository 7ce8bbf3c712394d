// How numbers and lists are written on the page.

// A chance, or a count for each possession, as so many in 100.
pub fn per_hundred(amount: F64, places: Int = 1) -> Text { (amount * 100.0).to_fixed(places) }

pub fn percent(share: F64, places: Int = 1) -> Text { "{per_hundred(share, places: places)}%" }

// A change that rounds to nothing has no sign.
pub fn signed_per_hundred(change: F64, places: Int = 1) -> Text {
  size = per_hundred(change.abs(), places: places)
  if size == per_hundred(0.0, places: places) { return size }
  "{if change < 0.0 { "−" } else { "+" }}{size}"
}

// A share of the danger that's prevented. It has a sign only where danger is added.
pub fn prevented(share: F64) -> Text { "{signed_per_hundred(share, places: 0).replace("+", "")}%" }

// The number that `prevented` shows. It's read back from that, so the two can't round differently.
pub fn prevented_percent(share: F64) -> Int {
  prevented(share).replace("−", "-").replace("%", "").to_int() else panic("a share isn't a number")
}

// A small chance as odds, to two figures.
pub fn one_in(chance: F64) -> Text {
  times = (1.0 / chance).round().to_int(high: 1_000_000_000) else return "under 1 in a billion"
  unit = 10.pow(max("{times}".size - 2, 0))
  "1 in {((times + unit / 2) / unit * unit).with_commas()}"
}

pub fn listed(names: [Text]) -> Text {
  if names.size < 2 { return names.join("") }
  "{names[..names.size - 1].join(", ")} and {names[names.size - 1]}"
}

expect listed(["A"]) == "A" and listed(["A", "B", "C"]) == "A, B and C"
expect one_in(0.25) == "1 in 4" and one_in(1.0 / 18_560.0) == "1 in 19,000"
expect one_in(1e-30) == "under 1 in a billion"
expect percent(0.01249) == "1.2%" and per_hundred(0.01249, places: 2) == "1.25"
expect prevented(-0.236) == "−24%" and prevented(0.02) == "2%"
expect prevented(-0.004) == "0%" and signed_per_hundred(-0.0004) == "0.0"

import ./fixtures { counts_of, zone }

test "each kind of row is read, with any usual separator" {
  rows =
    "From,To,Count\r\nA3, b2 ,14\r\n\r\nG3,Shot,4\r\nG3,goal,1\r\nG3,lost,9\r\n,,\r\nSTART,A3,20"
  expect parse(rows.replace(",", each(",", "\t", ";"))) == counts_of([
    ("A3", :pass(zone("B2")), 14), ("G3", :shot, 5), ("G3", :loss, 9), ("A3", :start, 20),
  ])
}

test "rows with no count are one each, and add up" {
  expect parse("A3,B2\nA3,B2\nB2,lost")
    == counts_of([("A3", :pass(zone("B2")), 2), ("B2", :loss, 1)])
}

test "a mistake names its line" {
  expect parse("A3,B2,1\n\nA9,B2,1") fails Mistake.unknown_origin(3, "A9")
  expect parse("start,shot,1") fails Mistake.unknown_origin(1, "shot")
  expect parse("A3,cross,1") fails Mistake.unknown_target(1, "cross")
  expect parse("A3,B2,1,200") fails Mistake.wrong_cells(1)
  expect parse("A3") fails Mistake.wrong_cells(1)
  expect parse("A3,B2,1\n\"A3,B2,1") fails Mistake.not_csv(2)
}

test "a count is a whole number that isn't negative" {
  cell = each("-1", "1.5", "", "many")
  expect parse("A3,B2,{cell}") fails Mistake.bad_count(1, cell)
}

test "a count can't overflow" {
  expect parse("A3,B2,4294967296") fails Mistake.too_many(1)
  expect parse("A3,B2,4294967295\nA3,B2,1") fails Mistake.too_many(2)
}

test "a sheet needs an action" {
  expect parse(each("", "from,to,count", "start,A3,5", "A3,B2,0")) fails Mistake.no_actions
}

test "what's written reads back the same" (rows: [(Zone, Event, u32)]) {
  var seen = counts_of([("A1", :loss, 1)])
  for (from, event, times) in rows { _ = seen.record(from, event, times) }
  expect parse(write(seen)) == seen
}

test "any text is read or explained" (text: Text) {
  _ = parse(text) catch mistake {
    expect not mistake.explain().is_empty()
    return
  }
}

test "a turnover has three names, and a spreadsheet's byte order mark is ignored" {
  expect parse("\u{feff}G3,{each("lost", "Loss", "TURNOVER")},9") == counts_of([("G3", :loss, 9)])
}

test "lines that end in CR alone, and spaces that can't be seen, are read" {
  sheet = each(
    "A3,B2,14\rG3,shot,5\r",
    "A3\tB2\t14\rG3\tshot\t5",
    "A3,B2,14\u{a0}\nG3,\u{a0}shot,5",
    "\u{feff}A3,B2,14\n\u{feff}from,to,count\nG3,shot,5",
  )
  expect parse(sheet) == counts_of([("A3", :pass(zone("B2")), 14), ("G3", :shot, 5)])
}

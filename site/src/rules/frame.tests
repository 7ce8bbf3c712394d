fn decimal(thousandths: Int) -> F64 {
  text = "{thousandths.abs() / 1000}.{(thousandths.abs() % 1000).zero_pad(3)}"
  (if thousandths < 0 { "-{text}" } else { text }).to_float() else panic("that's a decimal")
}

// The ticket's rule in whole thousandths, where nothing is rounded.
fn exact_zone(frame: Frame, x: Int, y: Int) -> Zone? {
  (length, width) = (frame.scale.length * 1000, frame.scale.width * 1000)
  if x < 0 or x > length or y < 0 or y > width { return none }
  from_left = if frame.side == :left { y } else { width - y }
  pitch.zone_at(min(x * 8 / length, 7), min(from_left * 5 / width, 4))
}

test "every line and edge, and the points on either side of it, fall where exact sums put them" {
  frame = Frame { scale: Scale.all[each(0..3)], side: each(Side.left, Side.right) }
  for along in 0..=8 {
    for across in 0..=5 {
      for nudge in 0..9 {
        x = along * frame.scale.length * 125 + nudge % 3 - 1
        y = across * frame.scale.width * 200 + nudge / 3 - 1
        expect frame.zone_of(Point { x: decimal(x), y: decimal(y) }) == exact_zone(frame, x, y)
      }
    }
  }
}

// The stripes that mark what's uncertain. They're set in the markup, where a test can read them, as
// it can't a style sheet.

pub const on_pitch: Literal =
  "repeating-linear-gradient(135deg, rgb(255 255 255 / 0.15) 0 1px, transparent 1px 8px)"

pub const on_chip: Literal =
  "repeating-linear-gradient(135deg, rgb(255 255 255 / 0.2) 0 1px, transparent 1px 5px)"

pub const in_legend: Literal =
  "repeating-linear-gradient(135deg, rgb(255 255 255 / 0.5) 0 1px, transparent 1px 4px)"

// Steps and questions that the page's tests share.
import test_tabs { BrowserTab, css, open_tab }
import ./rules/pitch

pub fn zone(name: Str) -> Text { css("#zone-{name}") }

pub fn open_cleared() -> BrowserTab {
  tab = open_tab("/")
  tab.click("Clear")
  tab
}

// Picks a brush, and clicks each zone in a list such as "B2 B2 C3".
pub fn paint(tab: BrowserTab, brush: Str, names: Str) {
  tab.click(brush)
  for name in names.words() { tab.click(zone(name)) }
}

// Reads a tactic's marks off the pitch, in the form that `paint` takes.
pub fn painted(tab: BrowserTab, tactic: Str) -> Text {
  names = pitch.zones.map(pitch.name).sorted()
  names
    .flat_map(name => List.filled(tab.count(css("#zone-{name} [data-tactic={tactic}] svg")), name))
    .join(" ")
}

pub fn text_of(tab: BrowserTab, selector: Str) -> Text { tab.texts(css(selector)).join(" | ") }

pub fn paste_counts(tab: BrowserTab, sheet: Str) {
  tab.click("Paste counts")
  tab.paste("Counts", sheet)
  tab.click("Use these counts")
}

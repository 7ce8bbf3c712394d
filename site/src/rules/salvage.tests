import ./fixtures { plan_of }
import ./saved_text { Sample, entry_text, playbook_text }

test "every sound plan is read as it was saved, and no other is" (
  samples: [(Text, Sample)],
  pick: u8,
) {
  open_at = Int(pick) % (samples.size + 1)
  text = playbook_text(samples.map(((name, sample)) => sample.text(name)), open_at)
  var sound = List<Entry>(), opened = 0
  for at, (name, sample) in samples {
    if sample.harm is not none { continue }
    if at == open_at { opened = sound.size }
    sound.push(sample.entry(name))
  }

  book = sound_plans(text)
  expect (book is none) == sound.is_empty()
  expect (explain(text) is none) == (sound.size == samples.size and not sound.is_empty())
  if book is some(found) { expect found.entries == sound and found.open_at == opened }
}

// Their names look like the marks by which broken text is split.
fn awkward_entries() -> List<Entry> {
  [
    Entry { name: "a]}}b]}}", plan: plan_of(press: "B2 B2") },
    Entry { name: `{"name":,"plan":`, plan: plan_of(screen: "H5") },
    Entry { name: `"open_at":0}\`, plan: plan_of(stand_off: "A1") },
  ]
}

// The text with the last plan open, and where each plan starts and ends in it.
fn awkward_text() -> (Text, List<(Int, Int)>) {
  parts = awkward_entries().map(entry => entry_text(entry.name, entry.plan))
  text = playbook_text(parts, 2)
  spans = parts.map(part => {
    start = text.cut_text(part).0.size
    (start, start + part.size)
  })

  (text, spans)
}

test "wherever the text is cut off, just the plans before the cut are read" {
  (text, spans) = awkward_text()
  for size in 0..=text.size {
    whole = spans.count(((_, end)) => end <= size)
    expect (sound_plans(text.first_bytes(size))?.entries else []) == awkward_entries()[..whole]
    expect (explain(text.first_bytes(size)) is none) == (size == text.size)
  }
}

test "one wrong character loses at most the plan that it's in, and the open plan stays open" {
  (text, spans) = awkward_text()
  wrong = each("", "\"", "\\", "}", "]", ",", "9")
  for at in 0..text.size {
    damaged = "{text[..at]}{wrong}{text[at + 1..]}"
    book = sound_plans(damaged) else panic("no plan was read")
    for i, entry in awkward_entries() {
      if not spans[i].0 <= at < spans[i].1 { expect book.entries.has(entry) }
    }

    if at < spans[2].0 { expect book.open() == awkward_entries()[2] }
  }
}

test "sound plans are read in any layout, and the first opens if the open one isn't known" {
  parts = awkward_entries().map(entry => entry_text(entry.name, entry.plan))
  text = json.pretty(playbook_text(parts + ["null"], 2))
  book = sound_plans(
    text.replace(`"open_at": 2`, each(`"open_at": 9`, `"open_at": -1`, `"open_at": "2"`, `"x": 2`))
  )
  expect book?.entries == awkward_entries() and book?.open_at == 0
}

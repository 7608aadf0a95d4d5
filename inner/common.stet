// Finds the wording that every one of some labels has.

import ./heading { Heading }
import ./wording { Wording }

// Returns a heading that fits all the labels, or none if they share no word that can be lifted.
pub fn heading_for(labels: [Wording]) -> Heading? {
  if labels.size < 2 { return none }
  heading = shared_ends(labels)
  short = heading.shorten(labels[0]) else panic("the labels' own wording fits them")
  if short.words.size < labels[0].words.size { heading } else { none }
}

// In a short label, the beginning and the ending may want the same word, as in "New - My Docs" and
// "New - Old - My Docs". The longer of the two then stays whole.
fn shared_ends(labels: [Wording]) -> Heading {
  start = shared_start(labels, end_size: 0)
  end = shared_end(labels, start_size: 0)
  if start.size >= end.size {
    Heading { start, end: shared_end(labels, start.size) }
  } else {
    Heading { start: shared_start(labels, end.size), end }
  }
}

// The longest beginning that leaves each label a word before its last `end_size` bytes.
fn shared_start(labels: [Wording], end_size: Size) -> Text {
  var common: Str = labels[0].text
  for label in labels { common = common.common_prefix(label.text) }

  for word in reverse labels[0].words {
    size = word.start
    if size > common.size { continue }
    if labels.all(label => size < label.text.size - end_size and label.word_starts_at(size)) {
      return common[..size]
    }
  }

  ""
}

// The longest ending that leaves each label a word after its first `start_size` bytes.
fn shared_end(labels: [Wording], start_size: Size) -> Text {
  var common: Str = labels[0].text
  for label in labels { common = common.common_suffix(label.text) }

  for word in labels[0].words {
    size = labels[0].text.size - word.end
    if size > common.size { continue }
    fits_all = labels.all(label => {
      start_size < label.text.size - size and label.word_ends_at(label.text.size - size)
    })

    if fits_all { return common[common.size - size..] }
  }

  ""
}

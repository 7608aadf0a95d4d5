// Finds the wording that every one of some labels has.

import ./heading { Heading, can_precede_gap, middle_saving }
import ./stretches
import ./wording { Wording }

// Returns a heading that fits all the labels, or none if they share no word that can be lifted.
pub fn heading_for(labels: [Wording], lifts_middles: Bool) -> Heading? {
  if labels.size < 2 { return none }
  var heading = shared_ends(labels)
  if lifts_middles {
    insides =
      labels.map(label => label.part(heading.start.size, label.text.size - heading.end.size))
    heading.middles = shared_middles(insides)
  }

  short = heading.shorten(labels[0]) else panic("the labels' own wording fits them")
  if short.words.size < labels[0].words.size { heading } else { none }
}

// In a short label, the beginning and the ending may want the same word, as in "New - My Docs" and
// "New - Old - My Docs". The longer of the two then stays whole.
fn shared_ends(labels: [Wording]) -> Heading {
  start = shared_start(labels, end_size: 0)
  end = shared_end(labels, start_size: 0)
  if start.size >= end.size {
    Heading { start, end: shared_end(labels, start.size) }
  } else {
    Heading { start: shared_start(labels, end.size), end }
  }
}

// The longest beginning that leaves each label a word before its last `end_size` bytes.
fn shared_start(labels: [Wording], end_size: Size) -> Text {
  var common: Str = labels[0].text
  for label in labels { common = common.common_prefix(label.text) }

  for word in reverse labels[0].words {
    size = word.start
    if size > common.size { continue }
    if labels.all(label => size < label.text.size - end_size and label.word_starts_at(size)) {
      return common[..size]
    }
  }

  ""
}

// The longest ending that leaves each label a word after its first `start_size` bytes.
fn shared_end(labels: [Wording], start_size: Size) -> Text {
  var common: Str = labels[0].text
  for label in labels { common = common.common_suffix(label.text) }

  for word in labels[0].words {
    size = labels[0].text.size - word.end
    if size > common.size { continue }
    fits_all = labels.all(label => {
      start_size < label.text.size - size and label.word_ends_at(label.text.size - size)
    })

    if fits_all { return common[common.size - size..] }
  }

  ""
}

// What's left to do, going from the labels' starts to their ends.
type Task = search(List<Wording>) | lift(Text)

// Takes the longest middle, and then looks for more on each side of it.
fn shared_middles(take labels: List<Wording>) -> List<Text> {
  var middles = List<Text>(), tasks: List<Task> = [:search(labels)]
  while tasks.pop() is some(task) {
    match take task {
      :lift(middle) => middles.push(middle)
      :search(parts) => {
        (lefts, middle, rights) = split_at_longest_middle(parts) else continue
        tasks.push(:search(rights))
        tasks.push(:lift(middle))
        tasks.push(:search(lefts))
      }
    }
  }

  middles
}

// Returns none if the labels share no middle that's worth a gap.
fn split_at_longest_middle(labels: [Wording]) -> (List<Wording>, Text, List<Wording>)? {
  if labels.any(label => label.words.size < 3) { return none }
  var found = stretches.find(labels, min_labels: labels.size)
  found.retain(stretch => stretch.place is :middle and middle_saving(stretch.text) > 0)
  found.sort_by_int(stretch => -middle_saving(stretch.text))

  for stretch in found {
    (lefts, rights) = split_around(labels, stretch.text) else continue
    return (lefts, stretch.text, rights)
  }

  none
}

// Returns each label's parts before and after a middle, or none if one of them can't give it up.
fn split_around(labels: [Wording], middle: Str) -> (List<Wording>, List<Wording>)? {
  var lefts = List<Wording>(), rights = List<Wording>()
  for label in labels {
    at = try label.find_between_words(middle, 0, label.text.size)
    if not can_precede_gap(label.text[..at]) { return none }
    lefts.push(label.part(0, at))
    rights.push(label.part(at + middle.size, label.text.size))
  }

  (lefts, rights)
}

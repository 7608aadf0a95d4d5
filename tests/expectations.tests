// What has to hold of any trimmed list, using only what a caller can see.

import titletrim { Heading, Label, Options, Trimmed, trim }
import unicode
import ./plain_captions
import ./spans { Worded }
import ./unbroken

pub fn expect_promises(made: Worded, label: Label) {
  expect_cuts_at(made.text, made.starts(), made.ends(), label)
}

// Checks a label that wasn't made from atoms, against the model of what has to stay unbroken.
pub fn expect_promises_of_any(text: Str, cuts_at_hyphens: Bool, label: Label) {
  edges = unbroken.edges(text, cuts_at_hyphens)
  expect_cuts_at(text, edges, edges, label)
  expect label.short == text or unbroken.has_word(label.short)
  expect label.headings.is_empty() or not unicode.trim(label.short).is_empty()
}

// Expects a label to be rebuilt exactly, and each part that a heading leaves of it to run from one
// of `starts` to one of `ends`.
pub fn expect_cuts_at(text: Str, starts: [Int], ends: [Int], label: Label) {
  expect label.rebuild() == text

  // What's left under each heading, from the outermost in.
  var shorts: List<Text> = [label.short]
  for heading in reverse label.headings { shorts.insert(0, restored(heading, shorts[0])) }
  expect shorts[0] == text

  var marked = List.filled_by(text.size, at => Marked {
    byte: text[at],
    is_start: starts.has(at),
    is_end: ends.has(at + 1),
  })

  for at, heading in label.headings { marked = cut(marked, heading, shorts[at + 1]) }
}

// A byte of text, and whether it's the first or the last of an atom.
type Marked { byte: u8, is_start: Bool = false, is_end: Bool = false }

// Takes a heading out of a label as README.md describes it, and expects each cut to be at the edge
// of an atom. `short` is what the package says is left.
fn cut(label: [Marked], heading: Heading, short: Str) -> List<Marked> {
  expect label.map(marked => marked.byte) == copy restored(heading, short).bytes
  var left = List<Marked>(), at = heading.start.size, rest = short
  for index in 0..=heading.middles.size {
    is_last = index == heading.middles.size
    size = if is_last { rest.size } else { rest.cut_text(" … ").0.size }
    expect size > 0 and label[at].is_start and label[at + size - 1].is_end
    left.extend(label[at..at + size])
    if is_last { break }
    for byte in " … ".bytes { left.push(Marked { byte }) }
    at += size + heading.middles[index].size
    rest = rest[size + " … ".size..]
  }

  left
}

fn restored(heading: Heading, short: Str) -> Text {
  var text = copy heading.start
  for at, part in short.split_text(" … ") {
    if at > 0 { text.add(heading.middles.get(at - 1) else " … ") }
    text.add(part)
  }

  text + heading.end
}

// The texts have to be different, and each has to have a word.
pub fn expect_worthwhile_headings(texts: [Text], options: Options) {
  labels = trim(texts, options).labels
  for label in labels {
    expect label.headings.size <= options.subgroup_levels + 1
    for depth, heading in label.headings {
      size = labels.count(other => other.headings.starts_with(label.headings[..depth + 1]))
      expect size >= 2
      expect options.lifts_middles or heading.middles.is_empty()
      if depth == 0 and size == labels.size { continue }
      expect (size - 1) * columns_saved(heading) >= options.min_saving
    }
  }
}

fn columns_saved(heading: Heading) -> Int {
  unicode.display_width(heading.start + heading.middles.join("") + heading.end)
    - 5 * heading.middles.size
}

pub fn expect_plain_captions(all: [Worded], result: Trimmed, width: Int?) {
  list = result.flat(width)
  expect list.captions == plain_captions.captions(all, result.labels, width)

  var tops = List<Heading?>()
  for at, made in all {
    if not made.words.is_empty() { tops.push(result.labels[at].headings.first()) }
  }

  expect list.title
    == if tops.all(top => top == tops[0]) and not tops.is_empty() { tops[0] } else { none }
}

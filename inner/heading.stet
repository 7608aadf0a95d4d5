// Takes shared wording out of a label, and puts it back.

part heading_proofs, cut_proofs

import json { Json }
import unicode
import ./wording { Wording }

// Stands in a short label where a middle was taken out.
pub const gap = " … "

// What a gap counts for against a middle's saving: its 3 columns, and 2 for being harder to read.
// This is what leaves "2020 for North" alone.
const gap_cost = 5

// The wording that a group's labels share. Each of them begins with `start`, has the `middles` in
// this order, and finishes with `end`. The separators next to a cut belong to the heading.
pub data Heading is Json { start: Text = "", middles: List<Text> = [], end: Text = "" }

// Shows "…" wherever the labels differ, as in "Sales in … for region …".
pub Heading is Shown {
  fn text(self) -> Text {
    var text = copy @start
    for part in @middles + [@end] {
      // Under another heading, a part may border on one of that heading's gaps. One "…" then shows
      // both the gap and the words beside it.
      if not text.ends_with(gap) { text.add("…") } else { text.truncate(text.size - 1) }
      text.add(if part.starts_with(gap) { part[gap.size - 1..] } else { part })
    }

    text
  }
}

// How many columns of text this heading saves each of its labels.
internal fn Heading.saving(self) -> Int {
  unicode.display_width(@start)
    + @middles.sum(middle => middle_saving(middle))
    + unicode.display_width(@end)
}

// How many columns of text a label saves if this middle is lifted.
pub fn middle_saving(middle: Str) -> Int { unicode.display_width(middle) - gap_cost }

// Returns what's left of a label without this heading's wording. Returns none if the label doesn't
// have that wording, or if taking it out would split a word or leave none.
internal fn Heading.shorten(self, label: Wording) -> Wording? {
  claim if result is some(short) { @restored(short.text) == label.text.bytes }
  claim if result is some(short) { not short.text.is_empty() }

  // It cuts only at the edges of words, and what's left is whole words, which can be cut again.
  spec is_in_order = label.is_in_order()
  claim if is_in_order and result is some(short) {
    (every cut in @cuts(short.text) { label.is_edge(cut) })
      and short.is_in_order()
      and has_words_of(label, short, @start.size, @middles)
  }

  claim if is_in_order and result is some(short) {
    short.words.size > 0 or (short.text == label.text and label.words.size == 0)
  }

  if not label.text.starts_with(@start) or not label.text.ends_with(@end) { return none }
  var from = @start.size
  to = label.text.size - @end.size
  if from >= to { return none }
  if not @start.is_empty() and not label.word_starts_at(from) { return none }
  if not @end.is_empty() and not label.word_ends_at(to) { return none }

  var short = Wording { text: "", words: [] }
  for done, middle in @middles {
    // So far, `short` has a gap for each middle that's done, and stands for the label up to `from`.
    invariant ends_at_gap(done, short.text)
    invariant filled(@middles[..done], short.text) == label.text.bytes[@start.size..from]
    invariant @start.size <= from < to and (done > 0 or from == @start.size)
    invariant if is_in_order {
      (every cut in middle_cuts(@middles[..done], short.text, @start.size) { label.is_edge(cut) })
        and short.is_in_order()
        and has_words_of(label, short, @start.size, @middles[..done])
        and (done == 0 or any word in label.words { word.start == from })
    }

    at = try label.find_between_words(middle, from, to)
    if not can_precede_gap(label.text[from..at]) { return none }
    spec part = label.text.bytes[from..at]
    proof one_more_gap(@middles[..done], short.text, part, middle)
    proof one_more_cut(@middles[..done], short.text, part, middle, @start.size)
    spec before = short
    short.add_part(label, from, at)
    short.text.add(gap)
    prove @middles[..done] + [middle] == @middles[..done + 1]
    prove if is_in_order { keeps_spellings(before, short) }
    from = at + middle.size
  }

  proof tail_is_kept(@middles, short.text, label.text.bytes[from..to])
  proof tail_adds_no_cut(@middles, short.text, label.text.bytes[from..to], @start.size)
  spec before = short
  short.add_part(label, from, to)
  prove if is_in_order {
    label.is_between_words(to) and keeps_spellings(before, short)
  }

  short
}

// A middle goes back in the next gap, so the text before it can't have anything that looks like
// one.
pub fn can_precede_gap(part: Str) -> Bool {
  claim if result { has_no_early_gap(part) }

  (part + gap).bytes.find_bytes(gap) == part.size
}

// Undoes `shorten`. Returns none if the short label has too few gaps to have come from this
// heading.
internal fn Heading.restore(self, short: Str) -> Text? {
  claim (result is none) == (@restored(short) is none)
  claim if result is some(text) { @restored(short) == text.bytes }

  var label = copy @start, rest = short
  for middle in @middles {
    at = try rest.bytes.find_bytes(gap)
    label.add(rest[..at])
    label.add(middle)
    rest = rest[at + gap.size..]
  }

  label + rest + @end
}

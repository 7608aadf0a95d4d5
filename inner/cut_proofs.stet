// Where a heading cuts a label, worked out from the heading and the short label alone.

part of heading

// The offsets in the restored label at which the heading's wording meets the short label's.
internal spec fn Heading.cuts(self, short: [u8]) -> [Int] {
  label = @restored(short) else return []
  after_start: [Int] = if @start.size > 0 { [@start.size] } else { [] }
  before_end: [Int] = if @end.size > 0 { [label.size - @end.size] } else { [] }
  after_start + middle_cuts(@middles, short, @start.size) + before_end
}

// The offsets on both sides of each middle, when the short label is put back at `offset`.
spec fn middle_cuts(middles: [Text], short: [u8], offset: Int) -> [Int] {
  if middles.size == 0 { return [] }
  at = short.find_bytes(gap) else return []
  end = offset + at + middles[0].size
  [offset + at, end] + middle_cuts(middles[1..], short[at + gap.size..], end)
}

// Where an offset in a short label ends up, once this heading is put back.
internal spec fn Heading.origin(self, short: [u8], at: Int) -> Int {
  @start.size + moved(@middles, short, at)
}

// Where an offset in a short label ends up, once its gaps are filled.
spec fn moved(middles: [Text], short: [u8], offset: Int) -> Int {
  if middles.size == 0 { return offset }
  at = short.find_bytes(gap) else return offset
  if offset <= at { return offset }
  at + middles[0].size + moved(middles[1..], short[at + gap.size..], offset - at - gap.size)
}

// Whether each word of a short label goes back to a word of the label that it came from.
spec fn has_words_of(label: Wording, short: Wording, start_size: Int, middles: [Text]) -> Bool {
  every word in short.words {
    label.has_word(
      start_size + moved(middles, short.text, word.start),
      start_size + moved(middles, short.text, word.end),
      short.spelling_of(word),
    )
  }
}

spec fn keeps_spellings(before: Wording, after: Wording) -> Bool {
  every word in before.words { after.spelling_of(word) == before.spelling_of(word) }
}

// A part and a gap that are added to a short label make two more cuts, and move nothing before
// them.
proof fn one_more_cut(middles: [Text], short: [u8], part: [u8], middle: Text, offset: Int) {
  require ends_at_gap(middles.size, short), has_no_early_gap(part)

  spec longer = short + part + gap.bytes
  claim if filled(middles, short) is some(text) {
    middle_cuts(middles + [middle], longer, offset)
      == middle_cuts(middles, short, offset)
        + [offset + text.size + part.size, offset + text.size + part.size + middle.size]
  }

  claim every at in 0..=short.size {
    moved(middles + [middle], longer, at) == moved(middles, short, at)
  }

  claim if filled(middles, short) is some(text) {
    every at in short.size..=short.size + part.size {
      moved(middles + [middle], longer, at) == text.size + at - short.size
    }
  }

  if middles.size == 0 {
    prove appears_at(longer, gap, part.size)
    prove longer.find_bytes(gap) == part.size
  } else if short.find_bytes(gap) is some(at) {
    rest = short[at + gap.size..]
    first_gap_stays(short, part + gap.bytes, at)
    one_more_cut(middles[1..], rest, part, middle, offset + at + middles[0].size)
  }
}

// What's added after the last gap makes no cut, and moves nothing before it.
proof fn tail_adds_no_cut(middles: [Text], short: [u8], tail: [u8], offset: Int) {
  require ends_at_gap(middles.size, short)
  claim middle_cuts(middles, short + tail, offset) == middle_cuts(middles, short, offset)
  claim every at in 0..=short.size {
    moved(middles, short + tail, at) == moved(middles, short, at)
  }

  claim if filled(middles, short) is some(text) {
    every at in short.size..=short.size + tail.size {
      moved(middles, short + tail, at) == text.size + at - short.size
    }
  }

  if middles.size > 0 and short.find_bytes(gap) is some(at) {
    first_gap_stays(short, tail, at)
    tail_adds_no_cut(middles[1..], short[at + gap.size..], tail, offset + at + middles[0].size)
  }
}

// What it means to put a heading back, and why `Heading.shorten` can always be undone that way.

part of heading

// The label that a short one stands for under this heading, if it has enough gaps.
internal spec fn Heading.restored(self, short: [u8]) -> [u8]? {
  @start.bytes + (try filled(@middles, short)) + @end.bytes
}

// A short label with its first gaps replaced by the middles, in order.
spec fn filled(middles: [Text], short: [u8]) -> [u8]? {
  if middles.size == 0 { return short }
  at = try short.find_bytes(gap)
  short[..at] + middles[0].bytes + (try filled(middles[1..], short[at + gap.size..]))
}

spec fn has_no_early_gap(part: [u8]) -> Bool {
  every at in 0..part.size { not appears_at(part + gap.bytes, gap, at) }
}

// Whether a short label has exactly this many gaps, and nothing after the last of them.
spec fn ends_at_gap(count: Int, short: [u8]) -> Bool {
  if count <= 0 { return short.size == 0 }
  short.find_bytes(gap) is some(at) and ends_at_gap(count - 1, short[at + gap.size..])
}

// After a part and a gap are added to a short label, one more middle goes in that gap.
proof fn one_more_gap(middles: [Text], short: [u8], part: [u8], middle: Text) {
  require ends_at_gap(middles.size, short), has_no_early_gap(part)
  claim ends_at_gap(middles.size + 1, short + part + gap.bytes)
  claim if filled(middles, short) is some(text) {
    filled(middles + [middle], short + part + gap.bytes) == text + part + middle.bytes
  }

  longer = short + part + gap.bytes
  if middles.size == 0 {
    prove appears_at(longer, gap, part.size)
  } else if short.find_bytes(gap) is some(at) {
    rest = short[at + gap.size..]
    first_gap_stays(short, part + gap.bytes, at)
    one_more_gap(middles[1..], rest, part, middle)
  }
}

// What's added after the last gap comes back unchanged, even if it looks like a gap itself.
proof fn tail_is_kept(middles: [Text], short: [u8], tail: [u8]) {
  claim if filled(middles, short) is some(text) { filled(middles, short + tail) == text + tail }

  if middles.size > 0 and short.find_bytes(gap) is some(at) {
    first_gap_stays(short, tail, at)
    tail_is_kept(middles[1..], short[at + gap.size..], tail)
  }
}

proof fn first_gap_stays(short: [u8], tail: [u8], at: Int) {
  require short.find_bytes(gap) == at
  claim (short + tail).find_bytes(gap) == at
  claim (short + tail)[..at] == short[..at]
  claim (short + tail)[at + gap.size..] == short[at + gap.size..] + tail

  prove appears_at(short + tail, gap, at)
}

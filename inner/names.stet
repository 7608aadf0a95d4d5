// Finds the caller's names in a label.

import ./sets { sorted_set }

// Whether a cut just before this byte would fall inside one of the names, anywhere in a text.
pub spec fn parts_a_name(names: [Text], text: [u8], cut: Int) -> Bool {
  any name in names {
    any from in 0..cut { appears_at(text, name, from) and cut < from + name.size }
  }
}

// The names to keep whole. They're sorted so that a search needn't try each one. `openings` marks
// the hash of each name's first bytes, so that most places in a label need no search at all.
pub type Names { pub readonly sorted: List<Text>, openings: List<Bool> }
  claim every at in 1..@sorted.size { @sorted[at - 1] < @sorted[at] }
  claim every name in @sorted { not name.is_empty() and is_marked(@openings, name) }

// With more, fewer places are searched in vain, but each takes longer to rule out.
const opening_size = 6

pub fn Names.new(listed: [Str] = []) -> Names {
  claim every name in listed { name.is_empty() or result.sorted.has(name) }
  claim every name in result.sorted { listed.has(name) }

  sorted = sorted_set(listed).filter(name => not name.is_empty()).map(name => "{name}")
  var openings = List.filled(if sorted.is_empty() { 0 } else { 1 << 16 }, false)
  for done, name in sorted {
    invariant every earlier in sorted[..done] { is_marked(openings, earlier) }

    var hash = u16(0)
    for at, byte in name.bytes.first_items(opening_size) {
      invariant hash == hash_of(name, at)

      hash = next_hash(hash, byte)
    }

    openings[hash] = true
  }

  Names { sorted, openings }
}

fn next_hash(hash: u16, byte: u8) -> u16 { (hash +% u16(byte)) *% 181 }

// The hash of a text's first `size` bytes.
spec fn hash_of(text: [u8], size: Int) -> u16 {
  if 0 < size <= text.size { next_hash(hash_of(text, size - 1), text[size - 1]) } else { 0 }
}

spec fn is_marked(openings: [Bool], name: [u8]) -> Bool {
  openings.get(hash_of(name, min(name.size, opening_size))) == true
}

// Returns, for each byte of a text, whether a cut just before it would part a name.
pub fn Names.inner_bytes(self, text: [u8]) -> List<Bool> {
  claim result.size == text.size
  claim every at, is_inner in result { is_inner == parts_a_name(@sorted, text, at) }

  var is_inner = List.filled(text.size, false), reach = 0
  if @sorted.is_empty() { return is_inner }
  for at in 0..text.size {
    invariant every name in @sorted {
      every from in 0..at {
        if appears_at(text, name, from) { from + name.size <= reach }
      }
    }

    invariant reach <= at or any name in @sorted {
      any from in 0..at { appears_at(text, name, from) and from + name.size == reach }
    }

    is_inner[at] = at < reach
    if @may_open(text[at..]) { reach = max(reach, at + @longest_at_start(text[at..])) }
  }

  is_inner
}

// Returns false only if a text starts with no name.
fn Names.may_open(self, text: [u8]) -> Bool {
  claim result or every name in @sorted { not appears_at(text, name, 0) }

  var hash = u16(0)
  for at, byte in text.first_items(opening_size) {
    invariant hash == hash_of(text, at)
    invariant every size in 1..=at { @openings.get(hash_of(text, size)) != true }

    hash = next_hash(hash, byte)
    if @openings[hash] { return true }
  }

  false
}

// Returns the size of the longest name that a text starts with, or 0 if there's none.
fn Names.longest_at_start(self, text: [u8]) -> Size {
  claim result == 0 or any name in @sorted { appears_at(text, name, 0) and name.size == result }
  claim every name in @sorted {
    if appears_at(text, name, 0) { name.size <= result }
  }

  var rest = text
  while not rest.is_empty() {
    // `rest` is a start of the text, and is never cut back past a name that the text starts with.
    invariant appears_at(text, rest, 0)
    invariant every name in @sorted {
      if appears_at(text, name, 0) { name.size <= rest.size }
    }

    // Every name that `rest` starts with sorts no later than this one, so this starts with it too.
    count = @sorted.partition_point(name => name.bytes <= rest)
    prove every at, name in @sorted {
      if appears_at(rest, name, 0) { at < count and appears_at(@sorted[count - 1], name, 0) }
    } by {
      start_sorts_first(name, rest)
      if count > 0 { between_has_start(name, @sorted[count - 1], rest) }
    }

    nearest = @sorted.get(count - 1) else break
    rest = rest.common_prefix(nearest.bytes)
    if rest.size == nearest.size { return rest.size }
  }

  0
}

proof fn start_sorts_first(start: [u8], text: [u8]) {
  claim if appears_at(text, start, 0) { start <= text }
}

proof fn between_has_start(start: [u8], between: [u8], text: [u8]) {
  claim if appears_at(text, start, 0) and start <= between <= text { appears_at(between, start, 0) }
}

// Finds the caller's names in a label.

import ./grouping { sorted_set }

// The names to keep whole. They're sorted so that a search needn't try each one. `openings` marks
// the hash of each name's first bytes, so that most places in a label need no search at all.
pub type Names { pub readonly sorted: List<Text>, openings: List<Bool> }

// With more, fewer places are searched in vain, but each takes longer to rule out.
const opening_size = 6

pub fn Names.new(listed: [Str] = []) -> Names {
  sorted = sorted_set(listed).filter(name => not name.is_empty()).map(name => "{name}")
  var openings = List.filled(if sorted.is_empty() { 0 } else { 1 << 16 }, false)
  for name in sorted {
    var hash = u16(0)
    for byte in name.bytes.first_items(opening_size) { hash = next_hash(hash, byte) }
    openings[hash] = true
  }

  Names { sorted, openings }
}

fn next_hash(hash: u16, byte: u8) -> u16 { (hash +% u16(byte)) *% 181 }

// A rule that was written by hand may have its names in any order.
pub Names is StandIn {
  fn stand_in(self) -> List<Text> { copy @sorted }
  fn from_stand_in(take listed: List<Text>) -> Names? { Names(listed) }
}

// Returns, for each byte of a text, whether a cut just before it would part a name.
pub fn Names.inner_bytes(self, text: [u8]) -> List<Bool> {
  var is_inner = List.filled(text.size, false), reach = 0
  if @sorted.is_empty() { return is_inner }
  for at in 0..text.size {
    is_inner[at] = at < reach
    if @may_open(text[at..]) { reach = max(reach, at + @longest_at_start(text[at..])) }
  }

  is_inner
}

// Returns false only if a text starts with no name.
fn Names.may_open(self, text: [u8]) -> Bool {
  var hash = u16(0)
  for byte in text.first_items(opening_size) {
    hash = next_hash(hash, byte)
    if @openings[hash] { return true }
  }

  false
}

// Returns the size of the longest name that a text starts with, or 0 if there's none.
fn Names.longest_at_start(self, text: [u8]) -> Size {
  var rest = text
  while not rest.is_empty() {
    // Every name that `rest` starts with sorts no later than this one, so this starts with it too.
    nearest = @sorted.get(@sorted.partition_point(name => name.bytes <= rest) - 1) else break
    rest = rest.common_prefix(nearest.bytes)
    if rest.size == nearest.size { return rest.size }
  }

  0
}

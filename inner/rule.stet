// Trims one label by headings that have already been chosen.
//
// Every label is trimmed here, whether or not the rule was made from it. The package's promises
// hold for any headings at all, so the code that chooses them can't break one.

import json { Json }
import ./cells { cells_of }
import ./heading { Heading }
import ./names { Names, parts_a_name }
import ./wording { Wording }
import ./words { is_more_than_separators, splits_nothing }

// A trimmed label. Its headings go from the outermost to the innermost. If it has none, `short` is
// the whole label.
pub data Label is Json { headings: List<Heading>, short: Text }

// Returns the original label. Returns none only if `short` can't have come from these headings.
pub fn Label.rebuild(self) -> Text? {
  claim (result is none) == (rebuilt(@headings, @short) is none)
  claim if result is some(text) { rebuilt(@headings, @short) == text.bytes }

  var text = copy @short
  for heading in reverse @headings { text = try heading.restore(text) }
  text
}

// The label that a short one stands for, once each heading is put back, from the innermost out.
internal spec fn rebuilt(headings: [Heading], short: [u8]) -> [u8]? {
  innermost = headings.last() else return short
  rebuilt(headings[..headings.size - 1], try innermost.restored(short))
}

// Every offset in the original label at which one of these headings cut it.
pub spec fn cuts(headings: [Heading], short: [u8]) -> [Int] {
  innermost = headings.last() else return []
  outer = headings[..headings.size - 1]
  longer = innermost.restored(short) else return []
  cuts(outer, longer) + innermost.cuts(short).map(cut => origin(outer, longer, cut))
}

// Where an offset in a short label was in the original.
spec fn origin(headings: [Heading], short: [u8], at: Int) -> Int {
  innermost = headings.last() else return at
  longer = innermost.restored(short) else return at
  origin(headings[..headings.size - 1], longer, innermost.origin(short, at))
}

// A heading, and the branches for the subgroups under it.
pub data Branch { heading: Heading, branches: List<Branch> = [] }

// `saves_names` is whether the saved rule has a `names` field, and matters to nothing else. One
// that was written by hand with an empty list keeps it.
pub type Rule { cuts_at_hyphens: Bool, names: Names, saves_names: Bool, branches: List<Branch> }

// A rule as it's saved. A field that's none is left out.
pub data SavedRule is Json { cuts_at_hyphens: Bool, names: List<Text>?, branches: List<Branch> }

// A rule that's read needs no checking, since `apply` tests each cut on the label itself.
pub Rule is StandIn {
  fn stand_in(self) -> SavedRule {
    names: List<Text>? = if @saves_names { @names.sorted } else { none }
    SavedRule { cuts_at_hyphens: @cuts_at_hyphens, names, branches: @branches }
  }

  fn from_stand_in(take saved: SavedRule) -> Rule? {
    SavedRule { cuts_at_hyphens, names, branches } = take saved
    Rule { cuts_at_hyphens, saves_names: names is not none, names: Names(names else []), branches }
  }
}

internal fn Rule.new(
  take branches: List<Branch>,
  cuts_at_hyphens: Bool,
  take names: Names = Names(),
) -> Rule {
  Rule { cuts_at_hyphens, saves_names: not names.sorted.is_empty(), names, branches }
}

// Trims a label by the first heading that fits it, then by the first under that one, and so on. A
// label that fits none comes back whole.
pub fn Rule.apply(self, label: Str) -> Label {
  claim rebuilt(result.headings, result.short) == label.bytes
  claim result.short.is_empty() == label.is_empty()

  // Every cut is at the edge of a word, and a label that's trimmed keeps all of at least one.
  spec original = Wording(label, @cuts_at_hyphens, @names)
  claim every cut in cuts(result.headings, result.short) { original.is_edge(cut) }
  claim result.short == label or original.has_word_in(result.short)
  claim every word in original.words { is_more_than_separators(cells_of(label), word) }

  // Whatever is taken for a word, no cut parts two characters that belong together.
  claim every cut in cuts(result.headings, result.short) {
    splits_nothing(cells_of(label), label.size, cut, @cuts_at_hyphens)
  }

  claim every cut in cuts(result.headings, result.short) {
    not parts_a_name(@names.sorted, label, cut)
  }

  (headings, short) = @shorten(@wording_of(label))
  prove if short.words.first() is some(word) {
    appears_at(short.text, short.spelling_of(word), word.start)
  }

  prove if short.words.first() is some(word) { short.text.bytes.contains(short.spelling_of(word)) }
  Label { headings, short: short.text }
}

// A label with the words that this rule finds in it.
internal fn Rule.wording_of(self, label: Str) -> Wording {
  Wording(label, @cuts_at_hyphens, @names)
}

// Returns the headings that a label goes under, and what they leave of its text and its words.
internal fn Rule.shorten(self, take label: Wording) -> (List<Heading>, Wording) {
  proved require label.is_in_order()

  spec original = old label
  var headings = List<Heading>(), short = label
  var branches: [Branch] = @branches
  while first_fit(branches, short) is some((at, shorter)) {
    // Each heading can be undone, so all of them can.
    invariant rebuilt(headings, short.text) == original.text.bytes

    // The words that are left are the original's, so a cut at their edges is at the original's.
    invariant short.is_in_order() and (short.text == original.text or short.words.size > 0)
    invariant every cut in cuts(headings, short.text) { original.is_edge(cut) }
    invariant every word in short.words {
      original.has_word(
        origin(headings, short.text, word.start),
        origin(headings, short.text, word.end),
        short.spelling_of(word),
      )
    }

    headings.push(branches[at].heading)
    short = shorter
    branches = branches[at].branches
  }

  (headings, short)
}

fn first_fit(branches: [Branch], label: Wording) -> (Size, Wording)? {
  for at, branch in branches {
    if branch.heading.shorten(label) is some(short) { return (at, short) }
  }

  none
}

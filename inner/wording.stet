// A label's text together with the places where it may be cut.

import ./words { Word }

// A label's words are found once, and what's left after a cut inherits them. Finding them again
// could give other words, since a mark's meaning depends on its neighbors.
pub data Wording { text: Text, words: List<Word> }

pub fn Wording.new(text: Str, cuts_at_hyphens: Bool = false) -> Wording {
  Wording { text, words: words.find(text, cuts_at_hyphens) }
}

// Whether a cut just before this byte would leave a whole word after it.
pub fn Wording.word_starts_at(self, at: Int) -> Bool {
  @words.get(@first_word_from(at)) is some(word) and word.start == at
}

// Whether a cut just before this byte would leave a whole word before it.
pub fn Wording.word_ends_at(self, at: Int) -> Bool {
  @words.get(@first_word_from(at) - 1) is some(word) and word.end == at
}

fn Wording.first_word_from(self, at: Int) -> Int { @words.partition_point(word => word.start < at) }

// Returns the first place in `from..to` where `middle` fills the space between two words.
pub fn Wording.find_between_words(self, middle: Str, from: Int, to: Int) -> Int? {
  claim if result is some(at) { at + middle.size < to and appears_at(@text, middle, at) }

  for word in @words[@first_word_from(from)..] {
    end = word.end + middle.size
    if end >= to { break }
    if @text.bytes[word.end..].starts_with(middle) and @word_starts_at(end) { return word.end }
  }

  none
}

// Adds a part of another label, which mustn't begin or end inside a word.
pub fn Wording.add_part(edit self, source: Wording, from: Int, to: Int) {
  claim @text.bytes == (old @text).bytes + source.text.bytes[from..to]

  shift = @text.size - from
  for word in source.words[source.first_word_from(from)..source.first_word_from(to)] {
    @words.push(Word { start: word.start + shift, end: word.end + shift })
  }

  @text.add(source.text[from..to])
}

pub fn Wording.part(self, from: Int, to: Int) -> Wording {
  var part = Wording { text: "", words: [] }
  part.add_part(self, from, to)
  part
}

// A label's text together with the places where it may be cut.

import ./names { Names }
import ./words { Word }

// A label's words are found once, and what's left after a cut inherits them. Finding them again
// could give other words, since a mark's meaning depends on its neighbors.
pub data Wording { text: Text, words: List<Word> }

pub spec fn Wording.is_in_order(self) -> Bool { words.are_in_order(@words, @text.size) }

// Whether a cut just before this byte would leave every word whole.
pub spec fn Wording.is_between_words(self, at: Int) -> Bool {
  every word in @words { at <= word.start or word.end <= at }
}

// Whether a word starts or ends just before this byte.
pub spec fn Wording.is_edge(self, at: Int) -> Bool {
  any word in @words { word.start == at or word.end == at }
}

// Whether one of the words is at exactly these bytes, and is spelled this way.
pub spec fn Wording.has_word(self, start: Int, end: Int, spelling: [u8]) -> Bool {
  any word in @words {
    word.start == start and word.end == end and @spelling_of(word) == spelling
  }
}

// Whether another text has all of one of these words.
pub spec fn Wording.has_word_in(self, other: [u8]) -> Bool {
  any word in @words { other.contains(@spelling_of(word)) }
}

pub spec fn Wording.spelling_of(self, word: Word) -> [u8] {
  if word.start <= word.end <= @text.size { @text.bytes[word.start..word.end] } else { [] }
}

pub fn Wording.new(text: Str, cuts_at_hyphens: Bool = false, names: Names = Names()) -> Wording {
  claim result.is_in_order()

  Wording { text, words: words.find(text, cuts_at_hyphens, names) }
}

pub fn Wording.word(self, at: Size) -> Str { @text[@words[at].start..@words[at].end] }

// What's between a word and the next one, or the end of the text.
pub fn Wording.after_word(self, at: Size) -> Str {
  @text[@words[at].end..@words.get(at + 1)?.start else @text.size]
}

// Whether a cut just before this byte would leave a whole word after it.
pub fn Wording.word_starts_at(self, at: Int) -> Bool {
  claim if @is_in_order() {
    result == any word in @words { word.start == at }
  }

  @words.get(@first_word_from(at)) is some(word) and word.start == at
}

// Whether a cut just before this byte would leave a whole word before it.
pub fn Wording.word_ends_at(self, at: Int) -> Bool {
  claim if @is_in_order() {
    result == any word in @words { word.end == at }
  }

  @words.get(@first_word_from(at) - 1) is some(word) and word.end == at
}

fn Wording.first_word_from(self, at: Int) -> Int {
  claim 0 <= result <= @words.size
  claim if @is_in_order() {
    every index, word in @words { (index < result) == (word.start < at) }
  }

  @words.partition_point(word => word.start < at)
}

// Returns the first place in `from..to` where `middle` fills the space between two words.
pub fn Wording.find_between_words(self, middle: Str, from: Int, to: Int) -> Int? {
  claim if result is some(at) { at + middle.size < to and appears_at(@text, middle, at) }
  claim if @is_in_order() and result is some(at) {
    from < at
      and (any word in @words { from <= word.start and word.end == at })
      and any word in @words { word.start == at + middle.size }
  }

  for word in @words[@first_word_from(from)..] {
    end = word.end + middle.size
    if end >= to { break }
    if @text.bytes[word.end..].starts_with(middle) and @word_starts_at(end) { return word.end }
  }

  none
}

// Adds a part of another label, which mustn't begin or end inside a word.
pub fn Wording.add_part(edit self, source: Wording, from: Int, to: Int) {
  claim @text.bytes == (old @text).bytes + source.text.bytes[from..to]

  // The words that were here stay, and the part's own follow them.
  spec moved_by = (old @text).size - from
  spec is_sound = (old self).is_in_order() and source.is_in_order() and source.is_between_words(to)
  claim if is_sound { @is_in_order() }
  claim @words.size >= (old @words).size
  claim every at, word in old @words { @words[at] == word }
  claim if is_sound {
    every word in @words[(old @words).size..] {
      (old @text).size <= word.start
        and source.has_word(word.start - moved_by, word.end - moved_by, @spelling_of(word))
    }
  }

  claim if is_sound and (any word in source.words { from <= word.start < to }) {
    @words.size > (old @words).size
  }

  shift = @text.size - from
  spec first = source.first_word_from(from)
  for done, word in source.words[source.first_word_from(from)..source.first_word_from(to)] {
    invariant @words.size == (old @words).size + done
    invariant every at in (old @words).size..@words.size {
      @words[at].start == source.words[first + at - (old @words).size].start + shift
        and @words[at].end == source.words[first + at - (old @words).size].end + shift
    }

    @words.push(Word { ..word, start: word.start + shift, end: word.end + shift })
  }

  @text.add(source.text[from..to])
}

pub fn Wording.part(self, from: Int, to: Int) -> Wording {
  var part = Wording { text: "", words: [] }
  part.add_part(self, from, to)
  part
}

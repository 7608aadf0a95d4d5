// A slow, plain model of what names do to a label's words. It's written from NOTES.md and shares no
// code with the package.

import unicode
import ./spans { Span, Worded }

// Every place where a text has one of the names.
pub fn places(text: Str, names: [Text]) -> List<Span> {
  var found = List<Span>()
  for name in names.filter(name => not name.is_empty()) {
    for start in 0..text.size {
      if text.bytes[start..].starts_with(name) {
        found.push(Span { start, end: start + name.size })
      }
    }
  }

  found
}

// Each visible character, with the invisible ones after it.
fn characters(text: Str) -> List<Span> {
  var found = List<Span>(), start = 0
  for grapheme in unicode.graphemes(text) {
    end = start + grapheme.size
    if grapheme.chars.all(unicode.is_default_ignorable) and edit found.last() is some(last) {
      last.end = end
    } else {
      found.push(Span { start, end })
    }

    start = end
  }

  found
}

// Returns a label with its words, given those that it has with no names. Each grows until nothing
// is left that it only partly covers.
pub fn with_names(plain: Worded, names: [Text]) -> Worded {
  wholes = plain.words + places(plain.text, names) + characters(plain.text)
  var grown = copy plain.words
  for edit word in grown {
    while wholes.first_where(whole => partly_covers(word, whole)) is some(whole) {
      word = Span { start: min(word.start, whole.start), end: max(word.end, whole.end) }
    }
  }

  grown.dedup()
  Worded { text: plain.text, words: grown }
}

fn partly_covers(word: Span, whole: Span) -> Bool {
  whole.start < word.start < whole.end or whole.start < word.end < whole.end
}

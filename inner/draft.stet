// Writes one label's caption, from the words that its short label has and those that it needs.

import unicode { display_width }
import ./heading { gap }
import ./looks { look_of }
import ./wording { Wording }

// What a flat list shows for a label. It's too wide if it couldn't be made to fit the width.
pub data Caption { text: Text, is_too_wide: Bool }

// Whether this is empty only if the label is, and marked just if it's wider than the width.
pub spec fn Caption.is_sound(self, label: Str, width: Int?) -> Bool {
  (label.is_empty() or not @text.is_empty())
    and @is_too_wide == (width is some(limit) and display_width(@text) > limit)
}

// One of a label's words, and what follows it up to the next one or the label's end.
type Part { word: Text, after: Text, is_in_short: Bool = false, is_needed: Bool = false }

// What's been decided so far about a label's caption. Labels that look the same have the same
// `look_id`. `lead` is what the short label has before its first word, and `short_end` is the index
// of its last one.
pub type Draft {
  pub readonly original: Text,
  look_id: Size,
  lead: Text,
  parts: List<Part>,
  short_end: Size,
  is_whole: Bool,
}
  claim every part in @parts { not part.word.is_empty() }
  claim @is_whole or any part in @parts { part.is_needed }

// `short` is what a rule left of `whole`.
pub fn Draft.new(whole: Wording, short: Wording, look_id: Size) -> Draft {
  proved require whole.is_in_order()
  claim result.original == whole.text

  var parts = List.filled_by(whole.words.size, at => Part {
    word: whole.word(at),
    after: if at + 1 < whole.words.size { whole.after_word(at) } else { "" },
  })

  // The short label says what follows its last word, since a heading may have taken a closing mark.
  for at, word in short.words {
    edit part = parts[word.index]
    part.is_in_short = true
    if at == 0 { part.is_needed = true }
    next = short.words.get(at + 1)?.index else parts.size
    if next == word.index + 1 { part.after = short.after_word(at) }
  }

  lead = short.text[..short.words.first()?.start else 0]
  short_end = short.words.last()?.index else 0
  Draft { original: whole.text, look_id, lead, parts, short_end, is_whole: short.words.is_empty() }
}

pub fn Draft.caption(self, width: Int?) -> Caption {
  claim result.is_sound(@original, width)

  text = if @is_whole { copy @original } else { @text_of(@words_to_show(width)) }
  Caption { text, is_too_wide: width is some(limit) and display_width(text) > limit }
}

// Returns the indexes of the words that are left once the caption fits, or only needed ones are.
fn Draft.words_to_show(self, width: Int?) -> List<Size> {
  claim @is_whole or not result.is_empty()

  var shown = List<Size>()
  for at, part in @parts {
    invariant not shown.is_empty() or every earlier in @parts[..at] { not earlier.is_needed }

    if part.is_in_short or part.is_needed { shown.push(at) }
  }

  limit = width else return shown

  // Only what a drop changes is measured again, so that a long label doesn't take quadratic time.
  // The first word is always needed.
  var columns = display_width(@text_of(shown))
  for at in reverse 1..shown.size {
    if columns <= limit { break }
    (previous, index, next) = (shown[at - 1], shown[at], shown.get(at + 1))
    if @parts[index].is_needed { continue }
    columns += display_width(@after(previous, next))
      - display_width(@after(previous, index))
      - display_width(@parts[index].word)
      - display_width(@after(index, next))

    shown.remove(at)
  }

  shown
}

// `shown` has the indexes of the words to show, in order.
fn Draft.text_of(self, shown: [Size]) -> Text {
  claim shown.is_empty() or not result.is_empty()

  var text = copy @lead
  for at, index in shown {
    text.add(@parts[index].word)
    text.add(@after(index, shown.get(at + 1)))
  }

  text
}

// What follows a word in the caption, when `next` is the next word that's shown.
fn Draft.after(self, index: Size, next: Size?) -> Str {
  if (next else @parts.size) == index + 1 { return @parts[index].after }
  if next is not none { gap } else if index < @short_end { "…" } else { "" }
}

// Gives more to the drafts of some different labels whose captions look the same.
pub fn tell_apart(edit drafts: [Draft], clash: [Size]) {
  claim every at, draft in drafts { draft.original == (old drafts)[at].original }

  place = first_difference(drafts, clash)
  var is_any_new = false
  for at in clash {
    if edit drafts[at].parts.get(place) is some(part) and not part.is_needed {
      part.is_needed = true
      is_any_new = true
    }
  }

  // No word can tell apart labels that look the same themselves.
  var counts = Map<Size, Int>()
  for at in clash { counts.increment(drafts[at].look_id) }
  for at in clash {
    if not is_any_new or counts.get(drafts[at].look_id) != 1 { drafts[at].is_whole = true }
  }
}

// The first place where the labels' words aren't all alike. If there's none, it's past their ends.
fn first_difference(drafts: [Draft], clash: [Size]) -> Size {
  first = drafts[clash[0]].parts
  for place, part in first {
    if not clash.all(at => drafts[at].has_alike(place, part.word)) { return place }
  }

  first.size
}

fn Draft.has_alike(self, place: Size, word: Str) -> Bool {
  @parts.get(place) is some(part) and (part.word == word or look_of(part.word) == look_of(word))
}

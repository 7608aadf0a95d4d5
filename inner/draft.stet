// Writes one label's caption, from the words that its short label has and those that it needs.

import unicode { display_width }
import ./heading { gap }
import ./looks { look_of }
import ./wording { Wording }

// What a flat list shows for a label. It's too wide if it couldn't be made to fit the width.
pub data Caption { text: Text, is_too_wide: Bool }

// Whether this is empty only if the label is, and marked just if it's wider than the width.
pub spec fn Caption.is_sound(self, label: Str, width: Int?) -> Bool {
  (label.is_empty() or not @text.is_empty())
    and @is_too_wide == (width is some(limit) and display_width(@text) > limit)
}

// One of a label's words, and what follows it up to the next one or the label's end.
type Part { word: Text, after: Text, is_in_short: Bool = false, is_needed: Bool = false }

// A label's caption as it stands so far, which is `text`, and what's needed to write it again.
// `look` is the original's. `lead` is what the short label has before its first word, and
// `short_end` is the index of its last one.
pub type Draft {
  pub readonly original: Text,
  pub readonly text: Text,
  look: Text,
  lead: Text,
  parts: List<Part>,
  short_end: Size,
}
  claim every part in @parts { not part.word.is_empty() }
  claim @original.is_empty() or not @text.is_empty()
  claim @text == @original or any part in @parts { part.is_needed }

// `short` is what a rule left of `label`.
pub fn Draft.new(label: Wording, short: Wording, width: Int?) -> Draft {
  proved require label.is_in_order()
  claim result.original == label.text

  var parts = List.filled_by(label.words.size, at => Part {
    word: label.word(at),
    after: if at + 1 < label.words.size { label.after_word(at) } else { "" },
  })

  // The short label says what follows its last word, since a heading may have taken a closing mark.
  for at, word in short.words {
    edit part = parts[word.index]
    part.is_in_short = true
    if at == 0 { part.is_needed = true }
    next = short.words.get(at + 1)?.index else parts.size
    if next == word.index + 1 { part.after = short.after_word(at) }
  }

  var draft = Draft {
    original: label.text,
    text: label.text,
    look: look_of(label.text),
    lead: short.text[..short.words.first()?.start else 0],
    parts,
    short_end: short.words.last()?.index else 0,
  }

  // A label with no word stays whole.
  if not short.words.is_empty() { draft.write(width) }
  draft
}

// Whether the caption is the whole label. Once it is, it stays so.
pub fn Draft.is_whole(self) -> Bool { @text == @original }

pub fn Draft.caption(self, width: Int?) -> Caption {
  claim result.is_sound(@original, width)

  Caption { text: @text, is_too_wide: width is some(limit) and display_width(@text) > limit }
}

fn Draft.write(edit self, width: Int?) {
  proved require any part in @parts { part.is_needed }

  @text = @text_of(@words_to_show(width))
}

// Returns the indexes of the words that are left once the caption fits, or only needed ones are.
fn Draft.words_to_show(self, width: Int?) -> List<Size> {
  claim if (any part in @parts { part.is_needed }) { not result.is_empty() }

  var shown = List<Size>()
  for at, part in @parts {
    if part.is_in_short or part.is_needed { shown.push(at) }
  }

  limit = width else return shown

  // Only what a drop changes is measured again, so that a long label doesn't take quadratic time.
  // The first word is always needed.
  var columns = display_width(@text_of(shown))
  for at in reverse 1..shown.size {
    if columns <= limit { break }
    (previous, index, next) = (shown[at - 1], shown[at], shown.get(at + 1))
    if @parts[index].is_needed { continue }
    columns += display_width(@after(previous, next))
      - display_width(@after(previous, index))
      - display_width(@parts[index].word)
      - display_width(@after(index, next))

    shown.remove(at)
  }

  shown
}

// `shown` has the indexes of the words to show, in order.
fn Draft.text_of(self, shown: [Size]) -> Text {
  claim shown.is_empty() or not result.is_empty()

  var text = copy @lead
  for at, index in shown {
    text.add(@parts[index].word)
    text.add(@after(index, shown.get(at + 1)))
  }

  text
}

// What follows a word in the caption, when `next` is the next word that's shown.
fn Draft.after(self, index: Size, next: Size?) -> Str {
  if (next else @parts.size) == index + 1 { return @parts[index].after }
  if next is not none { gap } else if index < @short_end { "…" } else { "" }
}

// Shows more in the drafts of some different labels whose captions look the same.
pub fn tell_apart(edit drafts: [Draft], clash: [Size], width: Int?) {
  claim every at, draft in drafts {
    draft.original == (old drafts)[at].original
      and (clash.has(at) or draft.text == (old drafts)[at].text)
  }

  // No word can tell apart labels that look the same themselves.
  for at in lookalikes(drafts, clash) { drafts[at].show_whole() }

  place = first_difference(drafts, clash)
  var is_any_new = false
  for at in clash {
    if drafts[at].need_word(place, width) { is_any_new = true }
  }

  if is_any_new { return }
  for at in clash { drafts[at].show_whole() }
}

// Returns false if the word was needed already, or the label has none at this place.
fn Draft.need_word(edit self, place: Size, width: Int?) -> Bool {
  if place >= @parts.size or @parts[place].is_needed { return false }
  @parts[place].is_needed = true
  if not @is_whole() { @write(width) }
  true
}

fn Draft.show_whole(edit self) { @text = copy @original }

// The labels in a clash that look the same as another in it. Some may be listed more than once.
fn lookalikes(drafts: [Draft], clash: [Size]) -> List<Size> {
  claim every at in result { clash.has(at) }

  var found = List<Size>(), first_with_look = Map<Str, Size>()
  for at in clash {
    first = first_with_look.get_or_insert(drafts[at].look, at)
    if first != at { found.extend([first, at]) }
  }

  found
}

// The first place where the labels' words aren't all alike. If there's none, it's past their ends.
fn first_difference(drafts: [Draft], clash: [Size]) -> Size {
  first = drafts[clash[0]].parts
  for place, part in first {
    if not clash.all(at => drafts[at].has_alike(place, part.word)) { return place }
  }

  first.size
}

fn Draft.has_alike(self, place: Size, word: Str) -> Bool {
  @parts.get(place) is some(part) and (part.word == word or look_of(part.word) == look_of(word))
}

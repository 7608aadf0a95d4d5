// A slow, plain model of captions. It's written from NOTES.md and shares no code with the package.
// It's told where each label's words are, and works out the rest from the headings.

import titletrim { Caption, Label }
import unicode
import ./spans { Worded }

// A label with its words, and how it was trimmed.
type Known { original: Worded, label: Label }

// Returns the offset in the original of each byte of the short label, or -1 for a byte of a gap.
fn Known.origins(self) -> List<Int> {
  var origins = List.filled_by(@original.text.size, at => Int(at))
  for depth, heading in @label.headings {
    inner = Label { headings: @label.headings[depth + 1..], short: @label.short }
    short = inner.rebuild() else panic("a label from a rule can be rebuilt")
    var kept = List<Int>(), at = heading.start.size, rest: Str = short
    for middle in heading.middles {
      size = rest.cut_text(" … ").0.size
      kept.extend(origins[at..at + size] + List.filled(" … ".size, -1))
      at += size + middle.size
      rest = rest[size + " … ".size..]
    }

    origins = kept + origins[at..at + rest.size]
  }

  origins
}

// The places of the words that the short label has.
fn Known.short_words(self) -> List<Int> {
  origins = @origins()
  words = @original.words
  List.filled_by(words.size, at => Int(at)).filter(place => origins.has(words[place].start))
}

fn Known.word(self, place: Int) -> List<Char>? {
  word = try @original.words.get(place)
  seen(@original.text[word.start..word.end])
}

fn Known.written(self, places: [Int]) -> Text {
  short = @short_words()
  if places == short { return @label.short }

  Worded { text, words } = @original
  origins = @origins()
  var caption = ""
  if places[0] == 0 and origins[0] == 0 { caption.add(text[..words[0].start]) }
  for at, place in places {
    if at > 0 {
      is_next = places[at - 1] == place - 1
      caption.add(if is_next { text[words[place - 1].end..words[place].start] } else { " … " })
    }

    caption.add(text[words[place].start..words[place].end])
  }

  last = places[places.size - 1]
  if short.any(place => place > last) { return caption + "…" }
  if last == words.size - 1 and origins.has(text.size - 1) { caption.add(text[words[last].end..]) }
  caption
}

// What a reader sees of a text.
pub fn seen(text: Str) -> List<Char> {
  visible = text.char_list().filter(char => {
    is_control = char is '\u{0}'..='\u{1f}' | '\u{7f}'..='\u{9f}'
    char.is_space() or not (is_control or unicode.is_default_ignorable(char))
  })

  var chars = unicode.nfd(visible.map(char => "{char}").join("")).char_list()
  while chars.first() is some(first) and first.is_space() { chars.remove(0) }
  while chars.last() is some(last) and last.is_space() { chars.truncate(chars.size - 1) }
  chars
}

fn is_wider(text: Str, width: Int?) -> Bool {
  width is some(limit) and unicode.display_width(text) > limit
}

type State { known: Known, needed: Set<Int>, is_whole: Bool }

fn State.caption(self, width: Int?) -> Caption {
  if @is_whole {
    return Caption {
      text: @known.original.text,
      is_too_wide: is_wider(@known.original.text, width),
    }
  }

  var places = Set.of(@known.short_words()).union(@needed).keys().sorted()
  while is_wider(@known.written(places), width) {
    last = places.find_last_where(place => not @needed.has(place))
      else return Caption { text: @known.written(places), is_too_wide: true }

    places.remove(last)
  }

  Caption { text: @known.written(places), is_too_wide: false }
}

pub fn captions(originals: [Worded], labels: [Label], width: Int?) -> List<Caption> {
  var states = List.filled_by(labels.size, at => {
    known = Known { original: originals[at], label: labels[at] }
    State {
      known,
      needed: Set.of(known.short_words().first_items(1)),
      is_whole: known.original.words.is_empty(),
    }
  })

  loop {
    made = states.map(state => state.caption(width))
    looks = made.map(caption => seen(caption.text))
    before = copy states
    var has_clash = false
    for at, edit state in states {
      var alike = List<State>()
      for other, look in looks {
        if look == looks[at] { alike.push(before[other]) }
      }

      others = alike.filter(other => other.known.original.text != state.known.original.text)
      if others.is_empty() or alike.all(other => other.is_whole) { continue }
      has_clash = true
      if others.any(other => seen(other.known.original.text) == seen(state.known.original.text)) {
        state.is_whole = true
      }

      longest = alike.map(other => other.known.original.words.size).max() else 0
      var place = 0
      while place < longest
          and alike.all(other => other.known.word(place) == state.known.word(place)) {
        place += 1
      }

      if alike.all(other => other.known.word(place) is none or other.needed.has(place)) {
        state.is_whole = true
      } else if state.known.word(place) is not none {
        state.needed.add(place)
      }
    }

    if not has_clash { return made }
  }
}

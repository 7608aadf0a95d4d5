// Finds the stretches of words that several labels have.

import ./heading { Heading, gap }
import ./wording { Wording }

// The same words are a different stretch in each of these places.
pub type Place = beginning | middle | ending

// A run of words with the separators on both sides of it, and the labels that it could be lifted
// from, in order.
pub data Stretch { text: Text, place: Place, labels: List<Size> }

// The heading that lifts this stretch and nothing else.
pub fn Stretch.heading(self) -> Heading {
  match @place {
    :beginning => Heading { start: @text }
    :middle => Heading { middles: [@text] }
    :ending => Heading { end: @text }
  }
}

// Returns the stretches that at least `min_labels` of the labels have, which has to be 2 or more.
// One is left out if it's always part of the same longer one.
pub fn find(labels: [Wording], min_labels: Size) -> List<Stretch> {
  ids = word_ids(labels)
  first_gaps = labels.map(label => label.text.bytes.find_bytes(gap) else label.text.size)
  var everywhere = List<Spot>()
  for label, row in ids {
    for word in 0..row.size { everywhere.push(Spot { label, word }) }
  }

  // Each entry is a count of words, and the spots where the same run of that many begins.
  var pending = split_by_word(everywhere, ids, 0).map(spots => (1, spots))
  var found = List<Stretch>()
  while pending.pop() is some((size, spots)) {
    if labels_of(spots).size < min_labels or is_same_word(spots, ids, -1) { continue }
    if not is_same_word(spots, ids, size) {
      (text, place) = stretch_at(labels[spots[0].label], spots[0].word, size)

      // A middle can't be lifted from after a gap, since it would be put back in that one.
      owners = labels_of(spots.filter(spot => {
        place is not :middle
          or labels[spot.label].words[spot.word - 1].end <= first_gaps[spot.label]
      }))

      if owners.size >= min_labels { found.push(Stretch { text, place, labels: owners }) }
    }

    for part in take split_by_word(spots, ids, size) { pending.push((size + 1, part)) }
  }

  found
}

// One word of one label.
type Spot { label: Size, word: Size }

fn labels_of(spots: [Spot]) -> List<Size> {
  spots.chunks_by(spot => spot.label).map(part => part[0].label)
}

// A word with all that has to match for two labels to share it.
type Setting { before: Str, word: Str, after: Str, is_first: Bool, is_last: Bool }

// Numbers each label's words, so that those with equal settings get equal numbers.
fn word_ids(labels: [Wording]) -> List<List<Size>> {
  var known = Map<Setting, Size>(), ids = List<List<Size>>()
  for label in labels {
    var row = List<Size>()
    for at, word in label.words {
      (from, to) = extent(label, at, 1)
      setting = Setting {
        before: label.text[from..word.start],
        word: label.text[word.start..word.end],
        after: label.text[word.end..to],
        is_first: at == 0,
        is_last: at == label.words.size - 1,
      }

      next_id = known.size
      row.push(known.get_or_insert(setting, next_id))
    }

    ids.push(row)
  }

  ids
}

// The bytes that `size` words take up, with the separators on both sides of them.
fn extent(label: Wording, first: Size, size: Size) -> (Size, Size) {
  from = label.words.get(first - 1)?.end else 0
  to = label.words.get(first + size)?.start else label.text.size
  (from, to)
}

fn stretch_at(label: Wording, first: Size, size: Size) -> (Text, Place) {
  (from, to) = extent(label, first, size)
  is_last = first + size == label.words.size
  (label.text[from..to], if first == 0 { :beginning } else if is_last { :ending } else { :middle })
}

// The number of the word that's `offset` words after a spot, if its label has one there.
fn id_near(spot: Spot, ids: [List<Size>], offset: Int) -> Size? {
  try ids[spot.label].get(spot.word + offset)
}

fn is_same_word(spots: [Spot], ids: [List<Size>], offset: Int) -> Bool {
  first = id_near(spots[0], ids, offset) else return false
  spots.all(spot => id_near(spot, ids, offset) == first)
}

// Sorts spots into sets that have the same word at `offset`, and drops any that are on their own.
fn split_by_word(spots: [Spot], ids: [List<Size>], offset: Int) -> List<List<Spot>> {
  var keyed = spots.filter_map(spot => (try id_near(spot, ids, offset), spot))
  keyed.sort_by_int(((id, _)) => id)
  keyed
    .chunks_by(((id, _)) => id)
    .filter(part => part.size > 1)
    .map(part => part.map(((_, spot)) => spot))
}

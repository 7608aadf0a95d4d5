// Tries the package's promises on generated labels, using only what a caller can see. The one
// exception is that the models of captions and names are given the package's own words for odd
// text.

import json
import random
import titletrim { Heading, Label, Options, Rule, Trimmed, trim }
import unicode
import ../inner/words
import ./helpers { rule_of }
import ./plain_captions { seen }
import ./plain_names { with_names }
import ./spans { Span, Worded }
import ./unbroken

// Labels are made from these, so the test knows where a cut may fall without asking the package.
// They resemble each other, to tempt it into cutting inside one.
const atoms: List<Text> = [
  "Report",
  "Reports",
  "satisfaction",
  "dissatisfaction",
  "don't",
  "don’t",
  "e-mail",
  "e-book",
  "Non\u{2011}smoker",
  "Non\u{2011}drinker",
  "U.S.A.",
  "U.K.",
  "AA",
  "AA-",
  "25–",
  "été",
  "cafe\u{301}",
  "cafe",
  "東京",
  "👍🏽",
  "👍",
  "3.14",
  "3.15",
  "-3.14",
  "-CHF 3.14",
  "-CHF 3.15",
  "+Rs.500",
  "+,45",
  "p<,05",
  "p<,01",
  "1,000",
  "1,001",
  "12:30",
  "12：45",
  "12 500",
  "2027-01-08",
  "1e-5",
  "(net sales)",
  "(net costs)",
  "(a [b] c)",
  "[0, 10)",
  "【a b】",
  "<a b>",
  "(a … b)",
]

const separators: List<Text> = [" ", " ", " ", " - ", ": ", ", ", " | ", "  ", " … ", "\u{a0}— "]

type Piece { atom: u8, separator: u8 }

// Each label is a few of the same few phrases, so that labels often share long stretches.
type Sample {
  phrases: [Phrase; 5],
  labels: List<Recipe>,
  min_saving: Small,
  subgroup_levels: Small,
  lifts_middles: Bool,
  cuts_at_hyphens: Bool,
}

type Phrase = List<Piece> where 1 <= it.size <= 3
type Recipe = List<u8> where it.size <= 6
type Small = Int where 0 <= it <= 12

fn Sample.make(self, recipe: [u8]) -> Worded {
  var made = Worded {}
  for piece in recipe.flat_map(pick => @phrases[Int(pick) % 5]) {
    if not made.text.is_empty() {
      made.text.add(separators[Int(piece.separator) % separators.size])
    }

    atom = atoms[Int(piece.atom) % atoms.size]
    var word = ""
    for char in atom.chars {
      // The caller can have a word cut at its hyphen, but never a number or a last minus.
      is_cut = @cuts_at_hyphens
        and char is '-' | '\u{2011}'
        and atom[0].is_letter()
        and not atom.ends_with("-")
      if is_cut {
        made.add_word(replace(edit word, ""))
        made.text.push_char(char)
      } else {
        word.push_char(char)
      }
    }

    made.add_word(word)
  }

  made
}

fn Sample.texts(self) -> List<Text> { @labels.map(recipe => @make(recipe).text) }

fn Sample.options(self) -> Options {
  Options {
    min_saving: @min_saving,
    subgroup_levels: @subgroup_levels,
    lifts_middles: @lifts_middles,
    cuts_at_hyphens: @cuts_at_hyphens,
  }
}

// A byte of text, and whether it's the first or the last of an atom.
type Marked { byte: u8, is_start: Bool = false, is_end: Bool = false }

// Takes a heading out of a label as README.md describes it, and expects each cut to be at the edge
// of an atom. `short` is what the package says is left.
fn cut(label: [Marked], heading: Heading, short: Str) -> List<Marked> {
  expect label.map(marked => marked.byte) == copy restored(heading, short).bytes
  var left = List<Marked>(), at = heading.start.size, rest = short
  for index in 0..=heading.middles.size {
    is_last = index == heading.middles.size
    size = if is_last { rest.size } else { rest.cut_text(" … ").0.size }
    expect size > 0 and label[at].is_start and label[at + size - 1].is_end
    left.extend(label[at..at + size])
    if is_last { break }
    for byte in " … ".bytes { left.push(Marked { byte }) }
    at += size + heading.middles[index].size
    rest = rest[size + " … ".size..]
  }

  left
}

fn restored(heading: Heading, short: Str) -> Text {
  var text = copy heading.start
  for at, part in short.split_text(" … ") {
    if at > 0 { text.add(heading.middles.get(at - 1) else " … ") }
    text.add(part)
  }

  text + heading.end
}

fn expect_promises(made: Worded, label: Label) {
  expect_cuts_at(made.text, made.starts(), made.ends(), label)
}

// Expects a label to be rebuilt exactly, and each part that a heading leaves of it to run from one
// of `starts` to one of `ends`.
fn expect_cuts_at(text: Str, starts: [Int], ends: [Int], label: Label) {
  expect label.rebuild() == text

  // What's left under each heading, from the outermost in.
  var shorts: List<Text> = [label.short]
  for heading in reverse label.headings { shorts.insert(0, restored(heading, shorts[0])) }
  expect shorts[0] == text

  var marked = List.filled_by(text.size, at => Marked {
    byte: text[at],
    is_start: starts.has(at),
    is_end: ends.has(at + 1),
  })

  for at, heading in label.headings { marked = cut(marked, heading, shorts[at + 1]) }
}

test "labels can be rebuilt, keep a word and are only cut between words" (sample: Sample) {
  result = trim(sample.texts(), sample.options())
  expect result.labels.size == sample.labels.size
  for at, recipe in sample.labels { expect_promises(sample.make(recipe), result.labels[at]) }
}

test "later labels get the same promises, and stay different" (
  sample: Sample,
  later: List<Recipe>,
) {
  first = trim(sample.texts(), sample.options())
  expect sample.texts().map(text => first.rule.apply(text)) == first.labels

  all = (sample.labels + later).map(recipe => sample.make(recipe))
  labels = all.map(made => first.rule.apply(made.text))
  for at, made in all {
    expect_promises(made, labels[at])
    for other in 0..at {
      expect (labels[other] == labels[at]) == (all[other].text == made.text)
    }
  }
}

test "the labels' order and repeats make no difference" (sample: Sample) {
  texts = sample.texts()
  again = trim(texts.reversed() + texts.first_items(2), sample.options())
  expect again.labels[..texts.size].reversed() == trim(texts, sample.options()).labels
}

test "every heading has two different labels, and a subgroup's saves enough" (sample: Sample) {
  texts = Set.of(sample.texts().filter(text => not text.is_empty())).keys()
  expect_worthwhile_headings(texts, sample.options())
}

// The texts have to be different, and each has to have a word.
fn expect_worthwhile_headings(texts: [Text], options: Options) {
  labels = trim(texts, options).labels
  for label in labels {
    expect label.headings.size <= options.subgroup_levels + 1
    for depth, heading in label.headings {
      size = labels.count(other => other.headings.starts_with(label.headings[..depth + 1]))
      expect size >= 2
      expect options.lifts_middles or heading.middles.is_empty()
      if depth == 0 and size == labels.size { continue }
      expect (size - 1) * columns_saved(heading) >= options.min_saving
    }
  }
}

fn columns_saved(heading: Heading) -> Int {
  unicode.display_width(heading.start + heading.middles.join("") + heading.end)
    - 5 * heading.middles.size
}

// Here the pieces run together in any way, to try odd punctuation and unpaired brackets.
const scraps: List<Text> = [
  "a",
  "longer",
  "1",
  "000",
  " ",
  " ",
  " … ",
  "…",
  "-",
  ".",
  ",",
  "_",
  "?",
  "(",
  ")",
  "[",
  "]",
  "<",
  ">",
  "【",
  "】",
  "\u{301}",
  "\u{200b}",
  "\n",
  "$",
  "東",
  "\u{2011}",
  "：",
  "/",
  "'",
  "%",
  "„",
  "٣",
]

fn odd_text(picks: [u8]) -> Text { picks.map(pick => scraps[Int(pick) % scraps.size]).join("") }

// Checks a label that wasn't made from atoms, against the model of what has to stay unbroken.
fn expect_promises_of_any(text: Str, cuts_at_hyphens: Bool, label: Label) {
  edges = unbroken.edges(text, cuts_at_hyphens)
  expect_cuts_at(text, edges, edges, label)
  expect label.short == text or unbroken.has_word(label.short)
  expect label.headings.is_empty() or not unicode.trim(label.short).is_empty()
}

fn Sample.odd_texts(self) -> List<Text> {
  @labels.map(recipe => {
    pieces = recipe.flat_map(pick => @phrases[Int(pick) % 5])
    odd_text(pieces.flat_map(piece => [piece.atom, piece.separator]))
  })
}

test "any text at all can be trimmed, and keeps the promises" (sample: Sample, extra: List<Text>) {
  texts = extra + sample.odd_texts()
  for at, label in trim(texts, sample.options()).labels {
    expect_promises_of_any(texts[at], sample.cuts_at_hyphens, label)
  }
}

type Picks = List<u8> where 1 <= it.size <= 10

// `trim` only tries the cuts that its labels suggest. This asks for every one there is.
test "no rule written by hand can break a promise" (picks: Picks, cuts_at_hyphens: Bool) {
  text = "x {odd_text(picks)}"
  var headings = List<Heading>()
  for (from, _) in unicode.char_indices(text) {
    if from > 0 {
      headings.extend([Heading { start: text[..from] }, Heading { end: text[from..] }])
    }

    for (size, _) in unicode.char_indices(text[from..].first_bytes(8)) {
      headings.push(Heading { middles: [text[from..from + size]] })
    }
  }

  for heading in headings {
    expect_promises_of_any(text, cuts_at_hyphens, rule_of(heading, cuts_at_hyphens).apply(text))
  }
}

test "each label is in one group, which comes after its parent" (sample: Sample) {
  result = trim(sample.texts(), sample.options())
  groups = result.groups()
  expect groups.flat_map(group => group.positions).sorted()
    == List.filled_by(sample.labels.size, at => at)

  for at, group in groups {
    expect group.positions.all(position => result.labels[position].headings == group.headings)
    expect groups.count(other => other.headings == group.headings) == 1
    if group.headings.size > 1 {
      expect groups[at - 1].headings.starts_with(group.headings[..group.headings.size - 1])
    }
  }
}

// The characters that Unicode says must end a line.
const line_breaks = "\n\u{b}\u{c}\r\u{85}\u{2028}\u{2029}"

test "the outline has a line for each heading and each label, at its depth" (
  sample: Sample,
  pick: u8,
) {
  line_break = line_breaks.char_list()[Int(pick) % line_breaks.char_count()]
  texts = sample.texts().map(text => text.replace(" | ", "{line_break}"))
  result = trim(texts, sample.options())

  var expected = List<Text>()
  for group in result.groups() {
    indent = "  ".repeat(group.headings.size)
    if group.headings.last() is some(heading) { expected.push("{indent[2..]}{heading}") }
    for at in group.positions { expected.push(indent + result.labels[at].short) }
  }

  expect result.outline() == expected.map(line => line.replace("{line_break}", "↵") + "\n").join("")
}

test "a rule trims the same once it's saved and read back" (sample: Sample) {
  result = trim(sample.texts(), sample.options())
  loaded = json.decode<Rule>(json.encode_deep(result.rule))
  expect sample.texts().map(text => loaded.apply(text)) == result.labels
}

type Width = Int where 0 <= it <= 40

// The first labels make the rule, and the rest are added later.
fn trimmed_in_two(texts: [Text], first_size: Size, options: Options) -> Trimmed {
  var result = trim(texts.first_items(first_size), options)
  for text in texts[result.labels.size..] { result.add(text) }
  result
}

fn expect_plain_captions(all: [Worded], result: Trimmed, width: Int?) {
  list = result.flat(width)
  expect list.captions == plain_captions.captions(all, result.labels, width)

  var tops = List<Heading?>()
  for at, made in all {
    if not made.words.is_empty() { tops.push(result.labels[at].headings.first()) }
  }

  expect list.title
    == if tops.all(top => top == tops[0]) and not tops.is_empty() { tops[0] } else { none }
}

test "captions are those of a plain model, and show only whole atoms" (
  sample: Sample,
  later: List<Recipe>,
  width: Width?,
) {
  all = (sample.labels + later).map(recipe => sample.make(recipe))
  result = trimmed_in_two(all.map(made => made.text), sample.labels.size, sample.options())
  expect_plain_captions(all, result, width)
}

// With so few words, most labels clash. They have marks at their ends too.
fn crowded_label(edit rng: random.Rng) -> Worded {
  few: List<Text> = ["a", "longer", "東京", "(b c)"]
  between: List<Text> = [" ", " ", " ", " - ", " … ", "\t"]
  endings: List<Text> = ["", "", "", "?", " …", " "]
  var made = Worded { text: if rng.below(6) == 0 { "• " } else { "" } }
  for at in 0..rng.below(7) {
    if at > 0 { made.text.add(between[rng.below(between.size)]) }
    made.add_word(few[rng.below(few.size)])
  }

  made.text.add(endings[rng.below(endings.size)])
  made
}

test "captions that often clash are those of a plain model" (seed: u64, width: Width?) {
  var rng = random.new(seed)
  all = List.filled_by(30, _ => crowded_label(edit rng))
  options = Options { min_saving: rng.below(8), subgroup_levels: rng.below(4) }
  expect_plain_captions(
    all,
    trimmed_in_two(all.map(made => made.text), rng.below(31), options),
    width,
  )
}

// Each of these is one way to write one of a few words, so many labels and captions look the same.
fn lookalike_label(edit rng: random.Rng) -> Text {
  few: List<Text> = ["a", "a\u{200b}", "caf\u{e9}", "cafe\u{301}", "ca\u{ad}f\u{e9}", "longer"]
  between: List<Text> = [" ", " ", " \u{200e}", " - "]
  ends: List<Text> = ["", "", "", " ", "\u{a0}", "\u{feff}", "\u{0}", "?", "? "]
  inside = List.filled_by(rng.below(4), _ => copy few[rng.below(few.size)])
  ends[rng.below(6)] + inside.join(between[rng.below(between.size)]) + ends[rng.below(ends.size)]
}

test "captions look the same only if their labels do, and are those of a plain model" (
  seed: u64,
  width: Width?,
) {
  var rng = random.new(seed)
  texts = List.filled_by(30, _ => lookalike_label(edit rng))
  options = Options {
    min_saving: rng.below(8),
    subgroup_levels: rng.below(4),
    names: names_from(texts, edit rng).first_items(1),
  }

  result = trimmed_in_two(texts, rng.below(31), options)
  var label_of = Map<List<Char>, List<Char>>()
  for at, caption in result.flat(width).captions {
    expect label_of.get_or_insert(seen(caption.text), seen(texts[at])) == seen(texts[at])
  }

  all = texts.map(text => with_names(with_own_words(text, options), options.names))
  expect_plain_captions(all, result, width)
}

test "any text at all gets a caption of its own, whatever the order and the repeats" (
  sample: Sample,
  extra: List<Text>,
  width: Width?,
) {
  texts = extra + sample.odd_texts()
  result = trim(texts, sample.options())
  captions = result.flat(width).captions
  looks = captions.map(caption => seen(caption.text))
  expect captions.size == texts.size
  for at, caption in captions {
    expect caption.text.is_empty() == texts[at].is_empty()
    expect caption.is_too_wide
      == (width is some(limit) and unicode.display_width(caption.text) > limit)
    for other in 0..at {
      expect (captions[other].text == caption.text) == (texts[other] == texts[at])
      if looks[other] == looks[at] { expect seen(texts[other]) == seen(texts[at]) }
    }
  }

  again = trim(texts.reversed() + texts.first_items(2), sample.options()).flat(width)
  expect again.captions[..texts.size].reversed() == captions
}

test "captions of odd text are those of a plain model" (sample: Sample, width: Width?) {
  texts = sample.odd_texts()
  all = texts.map(text => with_own_words(text, sample.options()))
  expect_plain_captions(all, trim(texts, sample.options()), width)
}

// Names are any runs of the labels' own characters, so they start and end in all kinds of places.
fn names_from(texts: [Text], edit rng: random.Rng) -> List<Text> {
  List.filled_by(rng.below(6), _ => {
    chars = (rng.choice(texts) else "").char_list()
    from = rng.below(chars.size + 1)
    chars[from..].first_items(rng.below(12)).map(char => "{char}").join("")
  })
}

// A label with the words that the package finds if there are no names. Only this looks inside it,
// since nothing else knows where the words of odd text are.
fn with_own_words(text: Str, options: Options) -> Worded {
  found = words.find(text, options.cuts_at_hyphens)
  Worded { text, words: found.map(word => Span { start: word.start, end: word.end }) }
}

// Checks that each cut, and each edge of a word in a caption, is one of the model's, and that none
// of those is inside a name.
fn expect_names_stay_whole(texts: [Text], plain: Options, width: Int?, edit rng: random.Rng) {
  options = Options { ..plain, names: names_from(texts, edit rng) }
  all = texts.map(text => with_names(with_own_words(text, options), options.names))
  result = trimmed_in_two(texts, texts.size - rng.below(min(texts.size, 3) + 1), options)
  for at, made in all {
    for name in plain_names.places(made.text, options.names) {
      expect not (made.starts() + made.ends()).any(edge => name.start < edge < name.end)
    }

    // A label's own ends aren't cuts, and may be separators.
    expect_cuts_at(
      made.text,
      made.starts() + [0],
      made.ends() + [made.text.size],
      result.labels[at],
    )
    expect_promises_of_any(made.text, options.cuts_at_hyphens, result.labels[at])
  }

  expect_plain_captions(all, result, width)

  worded = all.filter(made => not made.words.is_empty()).map(made => made.text)
  expect_worthwhile_headings(Set.of(worded).keys(), options)
}

test "no name is parted, and the other promises still hold" (
  sample: Sample,
  seed: u64,
  width: Width?,
) {
  var rng = random.new(seed)
  expect_names_stay_whole(sample.texts(), sample.options(), width, edit rng)
  expect_names_stay_whole(sample.odd_texts(), sample.options(), width, edit rng)
}

test "no name is parted among labels that often clash" (seed: u64, width: Width?) {
  var rng = random.new(seed)
  texts = List.filled_by(rng.below(20), _ => crowded_label(edit rng).text)
  options = Options { min_saving: rng.below(8), subgroup_levels: rng.below(4) }
  expect_names_stay_whole(texts, options, width, edit rng)
}

// A gap can't follow a name that ends with " …", which no other word does.
test "names that look like a part of a gap break no promise" (seed: u64, width: Width?) {
  var rng = random.new(seed)
  parts: List<Text> = ["a", "b", " …", "… ", ", ", " ", ", compared "]
  texts = List.filled_by(rng.below(8), _ => {
    List.filled_by(rng.below(10), _ => copy parts[rng.below(parts.size)]).join("")
  })

  options = Options { min_saving: rng.below(8), subgroup_levels: rng.below(4) }
  expect_names_stay_whole(texts, options, width, edit rng)
}

test "the names' order, repeats, an empty name and saving make no difference" (
  sample: Sample,
  seed: u64,
) {
  var rng = random.new(seed)
  texts = sample.texts()
  names = names_from(texts, edit rng)
  first = trim(texts, Options { ..sample.options(), names })
  again = trim(texts, Options {
    ..sample.options(),
    names: names.reversed() + [""] + names.first_items(2),
  })

  expect again.labels == first.labels
  expect json.encode_deep(again.rule) == json.encode_deep(first.rule)

  loaded = json.decode<Rule>(json.encode_deep(first.rule))
  expect texts.map(text => loaded.apply(text)) == first.labels
}

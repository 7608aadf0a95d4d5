// Makes labels and names for the tests in generated_*.tests.

import random
import titletrim { Options }
import ../inner/words
import ./spans { Span, Worded }

// Labels are made from these, so the test knows where a cut may fall without asking the package.
// They resemble each other, to tempt it into cutting inside one.
const atoms: List<Text> = [
  "Report",
  "Reports",
  "satisfaction",
  "dissatisfaction",
  "don't",
  "don’t",
  "e-mail",
  "e-book",
  "Non\u{2011}smoker",
  "Non\u{2011}drinker",
  "U.S.A.",
  "U.K.",
  "AA",
  "AA-",
  "25–",
  "été",
  "cafe\u{301}",
  "cafe",
  "東京",
  "👍🏽",
  "👍",
  "3.14",
  "3.15",
  "-3.14",
  "-CHF 3.14",
  "-CHF 3.15",
  "+Rs.500",
  "+,45",
  "p<,05",
  "p<,01",
  "1,000",
  "1,001",
  "12:30",
  "12：45",
  "12 500",
  "2027-01-08",
  "1e-5",
  "(net sales)",
  "(net costs)",
  "(a [b] c)",
  "[0, 10)",
  "【a b】",
  "<a b>",
  "(a … b)",
]

const separators: List<Text> = [" ", " ", " ", " - ", ": ", ", ", " | ", "  ", " … ", "\u{a0}— "]

pub type Piece { atom: u8, separator: u8 }

// Each label is a few of the same few phrases, so that labels often share long stretches.
pub data Sample {
  phrases: [Phrase; 5],
  labels: List<Recipe>,
  min_saving: Small,
  subgroup_levels: Small,
  lifts_middles: Bool,
  cuts_at_hyphens: Bool,
}

pub type Phrase = List<Piece> where 1 <= it.size <= 3
pub type Recipe = List<u8> where it.size <= 6
pub type Small = Int where 0 <= it <= 12

pub fn Sample.make(self, recipe: [u8]) -> Worded {
  var made = Worded {}
  for piece in recipe.flat_map(pick => @phrases[Int(pick) % 5]) {
    if not made.text.is_empty() {
      made.text.add(separators[Int(piece.separator) % separators.size])
    }

    atom = atoms[Int(piece.atom) % atoms.size]
    var word = ""
    for char in atom.chars {
      // The caller can have a word cut at its hyphen, but never a number or a last minus.
      is_cut = @cuts_at_hyphens
        and char is '-' | '\u{2011}'
        and atom[0].is_letter()
        and not atom.ends_with("-")
      if is_cut {
        made.add_word(replace(edit word, ""))
        made.text.push_char(char)
      } else {
        word.push_char(char)
      }
    }

    made.add_word(word)
  }

  made
}

pub fn Sample.texts(self) -> List<Text> { @labels.map(recipe => @make(recipe).text) }

pub fn Sample.options(self) -> Options {
  Options {
    min_saving: @min_saving,
    subgroup_levels: @subgroup_levels,
    lifts_middles: @lifts_middles,
    cuts_at_hyphens: @cuts_at_hyphens,
  }
}

// Here the pieces run together in any way, to try odd punctuation and unpaired brackets.
const scraps: List<Text> = [
  "a",
  "longer",
  "1",
  "000",
  " ",
  " ",
  " … ",
  "…",
  "-",
  ".",
  ",",
  "_",
  "?",
  "(",
  ")",
  "[",
  "]",
  "<",
  ">",
  "【",
  "】",
  "\u{301}",
  "\u{200b}",
  "\n",
  "$",
  "東",
  "\u{2011}",
  "：",
  "/",
  "'",
  "%",
  "„",
  "٣",
]

pub fn odd_text(picks: [u8]) -> Text { picks.map(pick => scraps[Int(pick) % scraps.size]).join("") }

pub fn Sample.odd_texts(self) -> List<Text> {
  @labels.map(recipe => {
    pieces = recipe.flat_map(pick => @phrases[Int(pick) % 5])
    odd_text(pieces.flat_map(piece => [piece.atom, piece.separator]))
  })
}

// With so few words, most labels clash. They have marks at their ends too.
pub fn crowded_label(edit rng: random.Rng) -> Worded {
  few: List<Text> = ["a", "longer", "東京", "(b c)"]
  between: List<Text> = [" ", " ", " ", " - ", " … ", "\t"]
  endings: List<Text> = ["", "", "", "?", " …", " "]
  var made = Worded { text: if rng.below(6) == 0 { "• " } else { "" } }
  for at in 0..rng.below(7) {
    if at > 0 { made.text.add(between[rng.below(between.size)]) }
    made.add_word(few[rng.below(few.size)])
  }

  made.text.add(endings[rng.below(endings.size)])
  made
}

// Each of these is one way to write one of a few words, so many labels and captions look the same.
pub fn lookalike_label(edit rng: random.Rng) -> Text {
  few: List<Text> = ["a", "a\u{200b}", "caf\u{e9}", "cafe\u{301}", "ca\u{ad}f\u{e9}", "longer"]
  between: List<Text> = [" ", " ", " \u{200e}", " - "]
  ends: List<Text> = ["", "", "", " ", "\u{a0}", "\u{feff}", "\u{0}", "?", "? "]
  inside = List.filled_by(rng.below(4), _ => copy few[rng.below(few.size)])
  ends[rng.below(6)] + inside.join(between[rng.below(between.size)]) + ends[rng.below(ends.size)]
}

// Names are any runs of the labels' own characters, so they start and end in all kinds of places.
pub fn names_from(texts: [Text], edit rng: random.Rng) -> List<Text> {
  List.filled_by(rng.below(6), _ => {
    chars = (rng.choice(texts) else "").char_list()
    from = rng.below(chars.size + 1)
    chars[from..].first_items(rng.below(12)).map(char => "{char}").join("")
  })
}

// A label with the words that the package finds if there are no names. Only this looks inside it,
// since nothing else knows where the words of odd text are.
pub fn with_own_words(text: Str, options: Options) -> Worded {
  found = words.find(text, options.cuts_at_hyphens)
  Worded { text, words: found.map(word => Span { start: word.start, end: word.end }) }
}

pub type Width = Int where 0 <= it <= 40

// A slow, plain model of what no cut may split, which works on any text. It's written from
// README.md and NOTES.md, and shares no code with the package. It lets through the cuts that they
// leave open.

import unicode

// Characters that stay together, in the notation of `shape_of`, when they have `before` and `after`
// around them. A label has a space on each side.
type Pattern { before: Text = "", whole: Text, after: Text = "" }

const always_whole: List<Text> = [
  "aa", "a0", "0a", "00", "a'a", "0.0", "0,0", "0:0", "0/0", "0-0", "$0", "0%", "$.0", "$-0",
]

const patterns: List<Pattern> = always_whole.map(whole => Pattern { whole }) + [
  Pattern { before: " ", whole: "-0" },
  Pattern { before: " ", whole: ".0" },
  Pattern { before: " ", whole: "-.0" },
  Pattern { before: " ", whole: "-$0" },
  Pattern { before: " ", whole: "-$ 0" },
  Pattern { before: " ", whole: "-a 0" },
  Pattern { before: " ", whole: "-a.0" },
  Pattern { before: " ", whole: "-a$. 0" },
  Pattern { before: " ", whole: "-,0" },
  Pattern { before: "<", whole: "-,0" },
  Pattern { before: "<", whole: ",0" },
  Pattern { before: ">", whole: ",0" },
  Pattern { before: "/", whole: "-,0" },
  Pattern { before: ",", whole: "-0" },
  Pattern { before: ",", whole: "-a 0" },
  Pattern { before: " ", whole: "0 000", after: " " },
  Pattern { before: " ", whole: "000 000", after: " " },
  Pattern { before: " ", whole: "0_000", after: " " },
  Pattern { before: " ", whole: "a.a", after: "." },
  Pattern { whole: "a.", after: " " },
  Pattern { whole: "a.", after: "," },
  Pattern { whole: "a-", after: " " },
  Pattern { whole: "a-", after: "," },
  Pattern { whole: "0-", after: " " },
  Pattern { whole: "0-", after: ":" },
  Pattern { whole: "a.-", after: " " },
]

const hyphenated: List<Pattern> =
  ["a-a", "a-0", "a--0", "0--0", "a.--0"].map(whole => Pattern { whole })

// Any letter is an "a", any digit is a "0", and anything that the model doesn't know is a "#".
fn shape_of(char: Char) -> u8 {
  if unicode.is_letter(char) { return 'a' }
  if unicode.is_digit(char) { return '0' }
  match char {
    '\u{2011}' => '-'
    '：' => ':'
    '【' => '{'
    '】' => '}'
    '{' | '}' => '#'
    else => if Int(char) < 128 { u8(Int(char)) } else { '#' }
  }
}

// Returns the offsets at which a cut splits nothing.
pub fn edges(text: Str, cuts_at_hyphens: Bool) -> List<Int> {
  // Each visible character's shape, and the offset at which it starts.
  var shapes: List<u8> = [' '], offsets: List<Int> = [0], offset = 0
  for grapheme in unicode.graphemes(text) {
    if not grapheme.chars.all(unicode.is_default_ignorable) {
      parts = grapheme.char_list()
      main_part = parts.find_where(part => unicode.category(part).label != "Cf") else 0
      shapes.push(shape_of(parts[main_part]))
      offsets.push(offset)
    }

    offset += grapheme.size
  }

  shapes.push(' ')
  offsets.push(text.size)

  var is_edge = List.filled(shapes.size, true)
  for from in 0..shapes.size {
    for at in from + 1..from + unbroken_size(shapes, from, cuts_at_hyphens) { is_edge[at] = false }
  }

  var found = List<Int>()
  for at, start in offsets {
    if is_edge[at] { found.push(start) }
  }

  found.dedup()
  found
}

// How many characters have to stay together, starting at `from`.
fn unbroken_size(shapes: [u8], from: Size, cuts_at_hyphens: Bool) -> Int {
  var size = phrase_size(shapes[from..])
  for pattern in if cuts_at_hyphens { patterns } else { patterns + hyphenated } {
    if shapes[..from].ends_with(pattern.before)
        and shapes[from..].starts_with(pattern.whole + pattern.after) {
      size = max(size, pattern.whole.size)
    }
  }

  size
}

// The size of the bracketed phrase that these shapes start with, or 0.
fn phrase_size(shapes: [u8]) -> Int {
  if shapes.starts_with("<a") or shapes.starts_with("<0") {
    next = shapes[1..].find_where(shape => shape is '<' | '>') else return 0
    return if shapes[next + 1] == '>' and shapes[next] is 'a' | '0' { next + 2 } else { 0 }
  }

  var size = 0
  for (openers, closers) in [("(", ")"), ("[", "]"), ("\{", "}"), ("([\{", ")]}")] {
    var depth = 0
    for at, shape in shapes {
      if openers.bytes.has(shape) { depth += 1 }
      if depth == 0 { break }
      if closers.bytes.has(shape) { depth -= 1 }
      if depth == 0 { size = max(size, at + 1) }
      if depth == 0 { break }
    }
  }

  size
}

// Whether a text has anything but spaces, separators and invisible characters.
pub fn has_word(text: Str) -> Bool {
  text.chars.any(char => {
    not char.is_space()
      and not unicode.is_default_ignorable(char)
      and not "…-\u{2011}.,_?!:：;/\\|=".char_list().has(char)
  })
}

test "the model finds the places between words, numbers and phrases" {
  expect edges("ab 1.5 (c d)", false) == [0, 2, 3, 6, 7, 12]
  expect edges("a-b", false) == [0, 3]
  expect edges("a-b", true) == [0, 1, 2, 3]
  expect has_word("- a") and not has_word(" … -\u{200b}")
}

// Shows "^" before each byte that's inside a name.
fn marked(text: Str, listed: [Text]) -> Text {
  var shown = ""
  for at, is_inner in Names(listed).inner_bytes(text) {
    shown.add(if is_inner { "^{text[at..at + 1]}" } else { text[at..at + 1] })
  }

  shown
}

test "a name is found wherever its exact text is" {
  expect marked("a b, xa by", ["a b"]) == "a^ ^b, xa^ ^by"
  expect marked("A b a  b a", ["a b"]) == "A b a  b a"
}

test "names are found where they overlap, and those that only touch stay apart" {
  expect marked("abc", ["ab", "bc"]) == "a^b^c"
  expect marked("ababa", ["aba"]) == "a^b^a^b^a"
  expect marked("abcd", ["ab", "cd"]) == "a^bc^d"
}

test "a longer name that nearly matches doesn't hide a shorter one" {
  expect marked("abcz", ["ab", "abca", "abcb", "abcza"]) == "a^bcz"
}

test "order, repeats and empty names make no difference" {
  expect Names(["b", "", "a", "b"]) == Names(["a", "b"])
  expect Names([""]) == Names()
}

// With so few pieces, names often overlap and start with one another. The last two share a byte.
const pieces: List<Text> = ["a", " ", "é", "è"]

type Picks = List<u8> where it.size <= 4

fn text_of(picks: [u8]) -> Text { picks.map(pick => pieces[Int(pick) % pieces.size]).join("") }

test "the search finds what trying every name at every byte does" (
  recipes: List<Picks>,
  parts: List<Picks>,
) {
  listed = recipes.map(recipe => text_of(recipe))
  text = parts.map(part => text_of(part)).join("")
  var expected = List.filled(text.size, false)
  for name in listed {
    for from in 0..text.size {
      if not text.bytes[from..].starts_with(name) { continue }
      for at in from + 1..from + name.size { expected[at] = true }
    }
  }

  expect Names(listed).inner_bytes(text) == expected
}

test "invisible characters, spaces at the ends and an accent's encoding don't change a look" {
  start = each("", " ", "\u{feff}", "\u{200e}\u{a0}", "\t\u{200b} ")
  end = each("", " ", "\r\n", " \u{200b}", "\u{3000}", "\u{0}")
  word = each(
    "Vi\u{1ec7}t",
    "Vie\u{323}\u{302}t",
    "Vie\u{302}\u{323}t",
    "Vi\u{ea}\u{34f}\u{323}t",
    "V\u{ad}i\u{1ec7}\u{7f}t",
  )

  expect look_of(start + word + end) == look_of("Vi\u{1ec7}t")
}

test "any other difference does" {
  texts: List<Text> = [
    "",
    "a b",
    "a  b",
    "a\u{a0}b",
    "a\tb",
    "ab",
    "Ab",
    "áb",
    "àb",
    "ａb",
    "ab.",
    "2",
    "²",
  ]
  expect Set.of(texts.map(text => look_of(text))).size == texts.size
}

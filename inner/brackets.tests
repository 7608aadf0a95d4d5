fn phrases_of(text: Str) -> List<Text> {
  chars = text.char_list()
  find(chars).map(pair => chars[pair.open..pair.close + 1].map(char => "{char}").join(""))
}

test "each kind of bracket makes a phrase" {
  phrase = each("(a b)", "[a b]", `{a b}`, "<a b>", "（a b）", "［a b］", "【a b】", "「a b」")
  expect phrases_of("x {phrase} y {phrase}") == [phrase, phrase]
}

test "only the outermost phrase is returned" {
  expect phrases_of("x (a [b] (c)) y") == ["(a [b] (c))"]
}

test "brackets of different kinds pair up too" {
  expect phrases_of("[0, 10) or (10, 20]") == ["[0, 10) or (10, 20]"]
  expect phrases_of("[0, 10) or [10, 20)") == ["[0, 10)", "[10, 20)"]
  expect phrases_of("x (in [0, 5) only) y") == ["(in [0, 5) only)"]
  expect phrases_of("x (a] b) y") == ["(a] b)"]
  expect phrases_of("x (a [b) c] y") == ["(a [b) c]"]
}

test "a bracket with no partner makes no phrase" {
  expect phrases_of(each("1) first", "sad :( song", "a < b > c", "Age <5", ") (")).is_empty()
  expect phrases_of("( a (b) c") == ["(b)"]
}

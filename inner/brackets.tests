fn phrases_of(text: Str) -> List<Text> {
  chars = text.char_list()
  find(chars).map(pair => chars[pair.open..pair.close + 1].map(char => "{char}").join(""))
}

test "each kind of bracket makes a phrase" {
  phrase = each("(a b)", "[a b]", `{a b}`, "<a b>", "（a b）", "［a b］", "【a b】", "「a b」")
  expect phrases_of("x {phrase} y {phrase}") == [phrase, phrase]
}

test "only the outermost phrase is returned" {
  expect phrases_of("x (a [b] (c)) y") == ["(a [b] (c))"]
}

test "brackets of different kinds pair up too" {
  expect phrases_of("[0, 10) or (10, 20]") == ["[0, 10) or (10, 20]"]
  expect phrases_of("[0, 10) or [10, 20)") == ["[0, 10)", "[10, 20)"]
  expect phrases_of("x (in [0, 5) only) y") == ["(in [0, 5) only)"]
  expect phrases_of("x (a] b) y") == ["(a] b)"]
  expect phrases_of("x (a [b) c] y") == ["(a [b) c]"]
}

test "a bracket with no partner makes no phrase" {
  expect phrases_of(each("1) first", "sad :( song", "a < b > c", "Age <5", ") (")).is_empty()
  expect phrases_of("( a (b) c") == ["(b)"]
}

test "a quotation mark isn't a bracket" {
  quoted = each("„a“", "‚a‘", "⹂a”", "“a”", "«a»", `"a"`)
  expect phrases_of("{quoted} or 1) b").is_empty()
  expect phrases_of("x [0, {quoted} 10) y") == ["[0, {quoted} 10)"]
}

test "an angle bracket has to touch what it encloses on both sides" {
  expect phrases_of(each("a < b c> d", "a <b c > d", "a <", "> a")).is_empty()
}

test "angle brackets enclose their phrase, whatever arrows and comparisons are in it" {
  (left, right) = each(("<", ">"), ("＜", "＞"), ("﹤", "﹥"), ("≪", "≫"))
  parts: List<Text> = [" ", "->", " => ", "<-", " <= ", ">=", " --> ", "<b>", " < ", " > "]
  for first in parts {
    for second in parts {
      phrase = "{left}a{first}b{second}c{right}"
      expect phrases_of("x {phrase} y") == [phrase]
    }
  }
}

test "angles that only look like an arrow's still make a phrase" {
  phrase = each("<!-- a b -->", "<-a b>", "<x <!-- a --> y>")
  expect phrases_of("x {phrase}=y") == [phrase]
}

test "every closer in Unicode ends a phrase" {
  for code in 0..=0x10ffff {
    closer = Char.of(u32(code)) else continue
    if is_closer(closer) { expect phrases_of("x (a b{closer} y") == ["(a b{closer}"] }
  }
}

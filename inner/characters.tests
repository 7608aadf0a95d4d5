import unicode

test "every character in Unicode is a space, one of the marks, or part of a word" {
  marks = "_/\\|:;,.!?=·•…、。，：；！？・｜\u{ff0f}،؛؟।".char_list()
  for code in 0..=0x10ffff {
    char = Char.of(u32(code)) else continue
    category = unicode.category(char).label
    if category is "Cn" | "Co" { continue }
    expect is_letter(char) == unicode.is_letter(char) and is_digit(char) == unicode.is_digit(char)
    expect (kind_of(char) is :space) == (category is "Zs" | "Zl" | "Zp" | "Cc")
    expect (kind_of(char) is :mark) == (category == "Pd" or marks.has(char))
  }
}

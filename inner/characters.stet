// Sorts single characters, without looking at their neighbors.

import unicode

// Spaces and marks can separate words, and every other character is part of one.
pub type Kind = word | space | mark

pub fn kind_of(char: Char) -> Kind {
  if char.is_space() or unicode.category(char) is :control { return :space }
  if is_mark(char) { :mark } else { :word }
}

// Only these marks and dashes can separate words. Any other symbol, such as $, %, + or an
// apostrophe, belongs to the word that it touches.
fn is_mark(char: Char) -> Bool {
  char is '_' | '/' | '\\' | '|' | ':' | ';' | ',' | '.' | '!' | '?' | '=' | '·' | '•' | '…'
    or char is '、' | '。' | '，' | '：' | '；' | '！' | '？' | '・' | '｜' | '\u{ff0f}' | '،' | '؛'
      | '؟' | '।'
    or is_dash(char)
}

// These go by the category, as the other tests here do. A proof can then see that no character is
// of two sorts, which it can't from the separate tables of `unicode.is_letter` and `is_digit`.
pub fn is_letter(char: Char) -> Bool {
  unicode.category(char) is :uppercase_letter | :lowercase_letter | :titlecase_letter
    | :modifier_letter | :other_letter
}

pub fn is_digit(char: Char) -> Bool { unicode.category(char) is :decimal_number }

pub fn is_numeral(char: Char) -> Bool {
  unicode.category(char) is :decimal_number | :letter_number | :other_number or char == '∞'
}

pub fn is_dash(char: Char) -> Bool { unicode.category(char) is :dash_punctuation }

// Unicode files each script's hyphen among the dashes. Those listed here are the real dashes.
pub fn is_hyphen(char: Char) -> Bool {
  is_dash(char) and char is not '‒'..='―' | '⸺' | '⸻' | '〜' | '〰' | '︱' | '︲' | '﹘'
}

// The range holds Unicode's signs for equality and order, such as ≈, ≠ and ≤.
pub fn is_comparison(char: Char) -> Bool {
  char is '<'..='>' | '＜'..='＞' | '﹤'..='﹦' | '≁'..='⊁' | '⩽' | '⩾'
}

pub fn is_currency_sign(char: Char) -> Bool { unicode.category(char) is :currency_symbol }

pub fn is_quote(char: Char) -> Bool {
  char is '"' | '\'' or unicode.category(char) is :initial_punctuation | :final_punctuation
}

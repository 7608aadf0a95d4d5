// What no cut may split, said of a label's characters alone, and why `find` keeps to that.

part of words

// Whether an offset is just before a visible character or at the end of the text, and the
// characters on its two sides may be parted.
pub spec fn splits_nothing(
  cells: [Cell],
  text_size: Int,
  offset: Int,
  cuts_at_hyphens: Bool,
) -> Bool {
  any at in 0..=cells.size {
    offset_of(cells, text_size, at) == offset
      and not is_unbreakable(chars_of(cells), at, cuts_at_hyphens)
  }
}

// Whether a character has to stay with the one before it.
spec fn is_unbreakable(chars: [Char], at: Int, cuts_at_hyphens: Bool) -> Bool {
  if not (0 < at < chars.size) { return false }
  (is_word_part(chars[at - 1]) and is_word_part(chars[at]))
    or is_inner_mark(chars, at - 1, cuts_at_hyphens)
    or is_inner_mark(chars, at, cuts_at_hyphens)
    or is_sign(chars, at - 1)
    or brackets.is_in_phrase(chars, at)
}

spec fn is_word_part(char: Char) -> Bool {
  is_letter(char)
    or is_digit(char)
    or unicode.category(char) is :currency_symbol
    or char is '\'' | '’' | '%' | '+' | '#' | '&' | '@'
}

// Whether a character is a mark between two digits, or a hyphen that's inside a word.
spec fn is_inner_mark(chars: [Char], at: Int, cuts_at_hyphens: Bool) -> Bool {
  if not (0 < at < chars.size - 1) { return false }
  is_in_number = chars[at] is '.' | ',' | ':' | '/' | '-' | '–' | '·' | '，' | '：' | '\u{ff0f}'
      | '،'
    and is_digit(chars[at - 1])
    and is_digit(chars[at + 1])

  is_in_word = chars[at] is '-' | '\u{58a}' | '\u{5be}' | '\u{2010}' | '\u{2011}' | '\u{ff0d}'
    and is_word_part(chars[at - 1])
    and is_word_part(chars[at + 1])

  is_in_number or (is_in_word and not cuts_at_hyphens)
}

// Whether a character is a minus sign or a decimal point before a digit. It isn't in "Fig.5", in
// "eu-1" or in "1..5".
spec fn is_sign(chars: [Char], at: Int) -> Bool {
  if not (0 <= at < chars.size - 1 and is_digit(chars[at + 1])) { return false }
  if at > 0 and is_letter(chars[at - 1]) { return false }
  chars[at] is '-' | '–' or (chars[at] == '.' and (at == 0 or chars[at - 1] != '.'))
}

spec fn chars_of(cells: [Cell]) -> [Char] { cells.map(cell => cell.char) }

spec fn are_laid_out(cells: [Cell], text_size: Int) -> Bool {
  (every cell in cells { cell.start < text_size }) and every a in 0..cells.size {
    every b in a + 1..cells.size { cells[a].start < cells[b].start }
  }
}

spec fn offset_of(cells: [Cell], text_size: Int, at: Int) -> Int {
  if 0 <= at < cells.size { cells[at].start } else { text_size }
}

// The rest is about how `find` works.

spec fn is_attached(chars: [Char], at: Int, cuts_at_hyphens: Bool) -> Bool {
  is_inner_mark(chars, at, cuts_at_hyphens) or is_sign(chars, at)
}

spec fn are_unmarked(cells: [Cell]) -> Bool {
  every cell in cells { cell.kind == kind_of(cell.char) and not cell.begins_word }
}

// Whether these are the same characters, of which more may now be in words.
spec fn only_gains_words(before: [Cell], after: [Cell]) -> Bool {
  after.size == before.size and every at, cell in after {
    cell.start == before[at].start
      and cell.char == before[at].char
      and (cell.kind is :word or cell.kind == before[at].kind)
  }
}

// Whether a word only begins in the middle of others at a phrase's opener, or just after its
// closer.
spec fn begin_beside_brackets(cells: [Cell]) -> Bool {
  every at, cell in cells {
    if cell.begins_word {
      at > 0
        and kind_of(cells[at - 1].char) is :word
        and kind_of(cell.char) is :word
        and (brackets.may_open(cell.char)
          or (brackets.may_close(cells[at - 1].char) and is_letter(cell.char)))
    }
  }
}

// Whether a cell is in the same word as the one before it.
spec fn is_joined(cells: [Cell], at: Int) -> Bool {
  0 < at < cells.size
    and cells[at - 1].kind is :word
    and cells[at].kind is :word
    and not cells[at].begins_word
}

spec fn is_start(cells: [Cell], offset: Int) -> Bool {
  any at in 0..cells.size {
    cells[at].start == offset and cells[at].kind is :word and not is_joined(cells, at)
  }
}

spec fn is_end(cells: [Cell], text_size: Int, offset: Int) -> Bool {
  any at in 0..=cells.size {
    offset_of(cells, text_size, at) == offset and not is_joined(cells, at)
  }
}

proof fn word_part_is_word(char: Char) {
  claim if is_word_part(char) {
    kind_of(char) is :word and not brackets.may_open(char) and not brackets.may_close(char)
  }
}

proof fn bracket_is_word(char: Char) {
  claim if brackets.may_open(char) or brackets.may_close(char) { kind_of(char) is :word }
}

proof fn attached_is_mark(chars: [Char], at: Int, cuts_at_hyphens: Bool) {
  claim if is_attached(chars, at, cuts_at_hyphens) { kind_of(chars[at]) is :mark }
}

proof fn unbreakable_is_joined(
  plain: [Cell],
  phrased: [Cell],
  cells: [Cell],
  at: Int,
  cuts_at_hyphens: Bool,
) {
  spec chars = chars_of(plain)

  require are_unmarked(plain), only_gains_words(plain, phrased), only_gains_words(phrased, cells)
  require begin_beside_brackets(phrased)
  require every index, cell in cells { cell.begins_word == phrased[index].begins_word }
  require every index, cell in cells {
    if is_attached(chars, index, cuts_at_hyphens) { cell.kind is :word }
  }

  require if brackets.is_in_phrase(chars, at) { is_joined(phrased, at) }

  claim if is_unbreakable(chars, at, cuts_at_hyphens) { is_joined(cells, at) }

  if 0 < at < chars.size {
    word_part_is_word(chars[at - 1])
    attached_is_mark(chars, at - 1, cuts_at_hyphens)
    attached_is_mark(chars, at, cuts_at_hyphens)
  }
}

// What no cut may split, said of a label's characters alone, and why `find` keeps to that.

part of words

// Whether an offset is just before a visible character or at either end of the text, and the
// characters on its two sides may be parted.
pub spec fn splits_nothing(
  cells: [Cell],
  text_size: Int,
  offset: Int,
  cuts_at_hyphens: Bool,
) -> Bool {
  offset == 0 or any at in 0..=cells.size {
    offset_of(cells, text_size, at) == offset
      and not is_unbreakable(chars_of(cells), at, cuts_at_hyphens)
  }
}

// Whether a character has to stay with the one before it.
spec fn is_unbreakable(chars: [Char], at: Int, cuts_at_hyphens: Bool) -> Bool {
  if not (0 < at < chars.size) { return false }
  (is_word_part(chars[at - 1]) and is_word_part(chars[at]))
    or is_inner_mark(chars, at - 1, cuts_at_hyphens)
    or is_inner_mark(chars, at, cuts_at_hyphens)
    or is_in_double_hyphen(chars, at - 1, cuts_at_hyphens)
    or is_in_double_hyphen(chars, at, cuts_at_hyphens)
    or is_sign(chars, at - 1)
    or is_last_minus(chars, at)
    or is_decimal_comma(chars, at - 1)
    or brackets.is_in_phrase(chars, at)
}

spec fn is_word_part(char: Char) -> Bool {
  is_letter(char)
    or is_digit(char)
    or unicode.category(char) is :currency_symbol
    or char is '\'' | '’' | '%' | '+' | '#' | '&' | '@'
}

spec fn is_inner_mark(chars: [Char], at: Int, cuts_at_hyphens: Bool) -> Bool {
  0 < at < chars.size - 1 and joins(chars[at - 1], chars[at], chars[at + 1], cuts_at_hyphens)
}

// Whether a character is one of two hyphens that are inside a word.
spec fn is_in_double_hyphen(chars: [Char], at: Int, cuts_at_hyphens: Bool) -> Bool {
  not cuts_at_hyphens and (starts_double_hyphen(chars, at) or starts_double_hyphen(chars, at - 1))
}

spec fn starts_double_hyphen(chars: [Char], at: Int) -> Bool {
  0 < at < chars.size - 2
    and is_double_hyphen(chars[at - 1], chars[at], chars[at + 1], chars[at + 2])
}

// Whether two characters are hyphens between a word and a digit, as in "Sales--2020".
spec fn is_double_hyphen(left: Char, first: Char, second: Char, right: Char) -> Bool {
  is_word_part(left) and is_common_hyphen(first) and is_common_hyphen(second) and is_digit(right)
}

// Whether a character is a number's mark between two digits, or a hyphen that's inside a word.
spec fn joins(left: Char, mark: Char, right: Char, cuts_at_hyphens: Bool) -> Bool {
  is_in_number = mark is '.' | ',' | ':' | '/' | '-' | '–' | '·' | '，' | '：' | '\u{ff0f}' | '،'
    and is_digit(left)
    and is_digit(right)

  is_in_word = is_common_hyphen(mark) and is_word_part(left) and is_word_part(right)
  is_in_number or (is_in_word and not cuts_at_hyphens)
}

spec fn is_common_hyphen(char: Char) -> Bool {
  char is '-' | '\u{58a}' | '\u{5be}' | '\u{2010}' | '\u{2011}' | '\u{ff0d}'
}

spec fn is_last_minus(chars: [Char], at: Int) -> Bool {
  0 < at < chars.size and ends_with_minus(chars[at - 1], chars[at], chars.get(at + 1))
}

// Whether a character is a minus that ends a word, as in "AA-". A period after it may begin another
// word, as in "a-.5".
spec fn ends_with_minus(left: Char, mark: Char, right: Char?) -> Bool {
  if right is some(char) and (kind_of(char) is :word or is_dash(char) or char == '.') {
    return false
  }

  is_word_part(left) and (is_common_hyphen(mark) or mark == '–')
}

spec fn is_sign(chars: [Char], at: Int) -> Bool {
  0 <= at < chars.size - 1 and begins_number(chars.get(at - 1), chars[at], chars[at + 1])
}

// Whether a character is a minus sign or a decimal point before a digit. It isn't in "Fig.5", in
// "eu-1" or in "1..5".
spec fn begins_number(left: Char?, mark: Char, right: Char) -> Bool {
  if left is some(char) and is_letter(char) { return false }
  is_digit(right) and (mark is '-' | '–' or (mark == '.' and left != '.'))
}

spec fn is_decimal_comma(chars: [Char], at: Int) -> Bool {
  0 <= at < chars.size - 1
    and begins_decimals(chars.get(at - 2), chars.get(at - 1), chars[at], chars[at + 1])
}

// Whether a character is a comma between a comparison and a digit, perhaps after a sign, as in
// "p<,05" and "r=-,45".
spec fn begins_decimals(far_left: Char?, left: Char?, mark: Char, right: Char) -> Bool {
  comparison = if left is some('-' | '–' | '−' | '+') { far_left } else { left }
  comparison is some('=' | '<' | '>' | '≤' | '≥' | '≠' | '≈') and mark == ',' and is_digit(right)
}

// Whether a word has a visible character that's neither a space nor one of the separating marks.
pub spec fn is_more_than_separators(cells: [Cell], word: Word) -> Bool {
  any cell in cells {
    word.start <= cell.start < word.end and kind_of(cell.char) is :word
  }
}

spec fn chars_of(cells: [Cell]) -> [Char] { cells.map(cell => cell.char) }

spec fn offset_of(cells: [Cell], text_size: Int, at: Int) -> Int {
  if 0 <= at < cells.size { cells[at].start } else { text_size }
}

// The rest is about how `find` works.

spec fn is_attached(chars: [Char], at: Int, cuts_at_hyphens: Bool) -> Bool {
  opaque
  is_inner_mark(chars, at, cuts_at_hyphens)
    or is_in_double_hyphen(chars, at, cuts_at_hyphens)
    or is_sign(chars, at)
    or is_last_minus(chars, at)
    or is_decimal_comma(chars, at)
}

// Whether the mark at this place in a run is part of its separator.
spec fn separates(separator: Separator?, at: Int) -> Bool {
  separator is some(found) and found.start <= at < found.end
}

// Whether a run's separator leaves marks only on a side that has a word.
spec fn only_gives_to_words(
  separator: Separator?,
  run_size: Int,
  has_previous: Bool,
  has_next: Bool,
) -> Bool {
  found = separator else return has_previous or has_next or run_size == 0
  (has_previous or found.start == 0) and (has_next or found.end == run_size)
}

// The character that's this many places before the run's last.
spec fn Run.char_before_last(self, places: Int) -> Char? {
  at = @cells.size - 1 - places
  if at >= 0 { @cells.get(at)?.char } else { @before.get(@before.size + at)?.char }
}

spec fn Run.follows_word(self) -> Bool { @before.last()?.kind == :word }

// These say of a run what `is_attached` says of its characters.

spec fn Run.is_joining(self, cuts_at_hyphens: Bool) -> Bool {
  @cells is [only]
    and @before.last() is some(left)
    and @after.first() is some(right)
    and joins(left.char, only.char, right.char, cuts_at_hyphens)
}

spec fn Run.has_double_hyphen(self) -> Bool {
  @cells is [first, second]
    and @before.last() is some(left)
    and @after.first() is some(right)
    and is_double_hyphen(left.char, first.char, second.char, right.char)
}

spec fn Run.has_sign(self) -> Bool {
  @cells.last() is some(mark)
    and mark.kind is :mark
    and @after.first() is some(right)
    and begins_number(@char_before_last(1), mark.char, right.char)
}

spec fn Run.has_last_minus(self) -> Bool {
  @before.last() is some(left)
    and left.kind is :word
    and @cells.first() is some(mark)
    and mark.kind is :mark
    and (@cells.size > 1 or @after.is_empty())
    and ends_with_minus(left.char, mark.char, @cells.get(1)?.char)
}

spec fn Run.has_decimal_comma(self) -> Bool {
  @cells.last() is some(mark)
    and mark.kind is :mark
    and @cells.get(@cells.size - 2)?.char is not some('+' | '−')
    and @after.first() is some(right)
    and (@before.is_empty() or @follows_word())
    and begins_decimals(@char_before_last(2), @char_before_last(1), mark.char, right.char)
}

// Whether there are only spaces and marks here, with a word or the label's end on each side.
spec fn is_run(cells: [Cell], from: Int, to: Int) -> Bool {
  0 <= from < to <= cells.size
    and (every cell in cells[from..to] {
      cell.kind is not :word and cell.kind == kind_of(cell.char)
    })
    and (from == 0 or cells[from - 1].kind is :word)
    and (to == cells.size or kind_of(cells[to].char) is :word)
}

// Whether these are the same characters, of which more may now be in words.
spec fn only_gains_words(before: [Cell], after: [Cell]) -> Bool {
  after.size == before.size and every at, cell in after {
    cell.start == before[at].start
      and cell.char == before[at].char
      and (cell.kind is :word or cell.kind == before[at].kind)
  }
}

// Whether a word only begins in the middle of others at a phrase's opener, or just after its
// closer.
spec fn begin_beside_brackets(cells: [Cell]) -> Bool {
  every at, cell in cells {
    if cell.begins_word {
      at > 0
        and kind_of(cells[at - 1].char) is :word
        and kind_of(cell.char) is :word
        and (brackets.may_open(cell.char)
          or (brackets.may_close(cells[at - 1].char) and is_letter(cell.char)))
    }
  }
}

// Whether a cell is in the same word as the one before it.
spec fn is_joined(cells: [Cell], at: Int) -> Bool {
  0 < at < cells.size
    and cells[at - 1].kind is :word
    and cells[at].kind is :word
    and not cells[at].begins_word
}

// Whether a run of a word's own cells starts in these bytes.
spec fn has_start(cells: [Cell], from: Int, to: Int) -> Bool {
  any at in 0..cells.size {
    from <= cells[at].start < to and cells[at].kind is :word and not is_joined(cells, at)
  }
}

// Whether a word may start or end here. A name may start with invisible characters, which have no
// cell if they're first in the label.
spec fn is_break(cells: [Cell], is_in_name: [Bool], offset: Int) -> Bool {
  offset == 0
    or (is_in_name.get(offset) != true and any at in 0..=cells.size {
      offset_of(cells, is_in_name.size, at) == offset and not is_joined(cells, at)
    })
}

spec fn start_with_no_separator(cells: [Cell]) -> Bool {
  every at, cell in cells {
    if cell.kind is :word and not is_joined(cells, at) { kind_of(cell.char) is :word }
  }
}

// Whether a word that starts at this cell is one from before, with only attached marks ahead of it.
spec fn leads_to_old_word(before: [Cell], after: [Cell], at: Int) -> Bool {
  if not (0 <= at < after.size) or after[at].kind is not :word { return true }
  if at > 0 and after[at - 1].kind is :word { return true }
  any core in at..after.size { has_only_attached(before, after, at, core) }
}

spec fn has_only_attached(before: [Cell], after: [Cell], from: Int, core: Int) -> Bool {
  0 <= from <= core < before.size
    and after.size == before.size
    and before[core].kind is :word
    and every at in from..core { before[at].kind is not :word and after[at].kind is :word }
}

proof fn word_part_is_word(char: Char) {
  claim if is_word_part(char) {
    kind_of(char) is :word and not brackets.may_open(char) and not brackets.may_close(char)
  }
}

proof fn attached_is_mark(chars: [Char], at: Int, cuts_at_hyphens: Bool) {
  claim if is_attached(chars, at, cuts_at_hyphens) { kind_of(chars[at]) is :mark }
}

proof fn unbreakable_is_joined(
  plain: [Cell],
  phrased: [Cell],
  cells: [Cell],
  at: Int,
  cuts_at_hyphens: Bool,
) {
  spec chars = chars_of(plain)

  require are_unmarked(plain), only_gains_words(plain, phrased), only_gains_words(phrased, cells)
  require begin_beside_brackets(phrased)
  require every index, cell in cells { cell.begins_word == phrased[index].begins_word }
  require every index, cell in cells {
    if is_attached(chars, index, cuts_at_hyphens) { cell.kind is :word }
  }

  require if brackets.is_in_phrase(chars, at) { is_joined(phrased, at) }

  claim if is_unbreakable(chars, at, cuts_at_hyphens) { is_joined(cells, at) }

  if 0 < at < chars.size {
    word_part_is_word(chars[at - 1])
    attached_is_mark(chars, at - 1, cuts_at_hyphens)
    attached_is_mark(chars, at, cuts_at_hyphens)
  }
}

// The spaces and marks that start a number or are inside one.

part of words

fn Run.is_inside_number(self) -> Bool {
  claim if @is_joining(cuts_at_hyphens: true) { result }

  // As in "'-,5", where the minus and the comma could each go with a different word.
  claim if @has_last_minus() and @cells.size == 2 { result or @leading_marks() == 0 }

  @only_starts_number()
    or @is_between_currency_and_number()
    or @is_between_digits()
    or @is_between_digit_groups()
    or @is_before_fraction()
    or @is_point_before_exponent()
    or @is_sign_of_exponent()
}

// Whether the run is nothing but the sign and the decimal mark of the number after it, as in
// "p<-.05". That's also what keeps "3.14" and "2027-01-08" whole. After a letter, as in "Fig.5",
// one mark is needed as the separator.
fn Run.only_starts_number(self) -> Bool {
  not @before.is_empty() and @leading_marks() == @cells.size and not @follows_letter()
}

// Counts the marks at the run's end that could be the minus and the decimal mark of what follows.
fn Run.leading_marks(self) -> Int {
  decimal_marks = if @ends_with_decimal_point() or @ends_with_decimal_comma() { 1 } else { 0 }
  decimal_marks + if @is_minus_of_next_word(@cells.size - decimal_marks - 1) { 1 } else { 0 }
}

// As in ".5", but not "1..5".
fn Run.ends_with_decimal_point(self) -> Bool {
  @cells.last()?.char == '.'
    and @cells.get(@cells.size - 2)?.char != '.'
    and starts_with_amount(@after)
}

// As in "p<,05" and "r=-,45", but not "5%,2020" or "A-,2020".
fn Run.ends_with_decimal_comma(self) -> Bool {
  claim if @has_decimal_comma() { result }
  claim if result and @follows_word() and @before.last() is some(left) and is_letter(left.char) {
    @cells.size > 2 or (@cells.size == 2 and not is_dash(@cells[0].char))
  }

  if @cells.last()?.char != ',' or not has_digit(@after, 0) { return false }
  if @cells is [.., mark, _] {
    return is_comparison(mark.char) or @minus_begins_word(@cells.size - 2)
  }

  @before.last() is some(left) and (is_comparison(left.char) or ends_with_leading_sign(@before))
}

// As in "5", "½", "∞", "$5" and "US$5".
fn starts_with_amount(cells: [Cell]) -> Bool {
  (cells.first() is some(first) and is_numeral(first.char)) or starts_with_sure_currency(cells)
}

// As in "1,000", "12:30" and "1/2".
fn Run.is_between_digits(self) -> Bool {
  @cells is [only] and is_digit_separator(only.char) and @follows_digit() and has_digit(@after, 0)
}

// The spaces here are the no-break and thin ones, which are made for grouping digits.
fn is_digit_separator(char: Char) -> Bool {
  char is ',' | ':' | '/' | '，' | '：' | '\u{ff0f}' | '·' | '・' | '،'
    or char is '\u{a0}' | '\u{2007}' | '\u{2009}' | '\u{202f}'
}

// As in "12 500" and "1_000".
fn Run.is_between_digit_groups(self) -> Bool {
  digits_from(@after, 0) == 3 and (@is_only('_') or @is_one_space()) and ends_with_group(@before)
}

// As in "1 1/2" and "1 ½".
fn Run.is_before_fraction(self) -> Bool {
  ends_with_group(@before) and @is_one_space() and starts_with_fraction(@after)
}

// A tab or a line break doesn't count.
fn Run.is_one_space(self) -> Bool {
  @cells is [only] and unicode.category(only.char) is :space_separator
}

// Whether the last number is 1 to 3 digits, as before the space in "12 500", "1 1/2" and "-R1 000",
// but not "Q1 100".
fn ends_with_group(cells: [Cell]) -> Bool {
  var size = 0
  while size <= 3 and has_digit(cells, cells.size - size - 1) { size += 1 }
  start = cells.size - size
  1 <= size <= 3 and (not has_letter(cells, start - 1) or ends_with_signed_currency(cells[..start]))
}

// As in "½" and "11/16", but not the date "12/03/2020".
fn starts_with_fraction(cells: [Cell]) -> Bool {
  if cells.first() is some(first) and first.char is '¼'..='¾' | '⅐'..='⅞' { return true }
  slash = digits_from(cells, 0)
  end = slash + 1 + digits_from(cells, slash + 1)
  0 < slash < end - 1 and cells[slash].char is '/' | '\u{2044}' and cells.get(end)?.char != '/'
}

// As in "5.e3" and "1.e-5".
fn Run.is_point_before_exponent(self) -> Bool {
  @is_only('.') and @follows_digit() and starts_with_exponent(@after)
}

fn starts_with_exponent(cells: [Cell]) -> Bool {
  [letter, next, ..] = cells else return false
  letter.char is 'e' | 'E' and has_digit(cells, if is_exponent_sign(next.char) { 2 } else { 1 })
}

// As in "1e-5". The digits before the "e" may end with their point, as in "1.e-5".
fn Run.is_sign_of_exponent(self) -> Bool {
  if @before.last()?.char is not some('e' | 'E') { return false }
  mantissa_end = @before.size - if @before.get(@before.size - 2)?.char == '.' { 3 } else { 2 }
  @cells is [only]
    and is_exponent_sign(only.char)
    and has_digit(@before, mantissa_end)
    and has_digit(@after, 0)
}

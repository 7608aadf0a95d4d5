// The spaces and marks that are inside a number.

part of words

fn Run.is_inside_number(self) -> Bool {
  claim if @is_joining(cuts_at_hyphens: true) { result }

  // As in "'-,5", where the minus and the comma could each go with a different word.
  claim if @has_last_minus() and @cells.size == 2 { result or @sign_size() == 0 }

  left = @before.last() else return false

  // As in "p<-.05". After a letter, as in "Fig.5", one mark is needed as the separator.
  if @sign_size() == @cells.size and not is_letter(left.char) { return true }
  if @is_inside_signed_amount() { return true }

  [only] = @cells else return false
  if is_dash(only.char) and left.char is 'e' | 'E' {
    // The digits before an exponent may end with their point, as in "1.e-5".
    mantissa_end = @before.size - if @before.get(@before.size - 2)?.char == '.' { 3 } else { 2 }
    return has_digit(@before, mantissa_end) and has_digit(@after, 0)
  }

  if not is_digit(left.char) { return false }
  if has_digit(@after, 0) and is_digit_separator(only.char) { return true }
  if only.char == '.' { return starts_with_exponent(@after) }
  if only.char == '_' {
    return ends_with_group(@before) and starts_with_thousands(@after)
  }

  unicode.category(only.char) is :space_separator
    and ends_with_group(@before)
    and (starts_with_thousands(@after) or starts_with_fraction(@after))
}

// The spaces here are the no-break and thin ones, which are made for grouping digits.
fn is_digit_separator(char: Char) -> Bool {
  char is ',' | ':' | '/' | '，' | '：' | '\u{ff0f}' | '·' | '・' | '،'
    or char is '\u{a0}' | '\u{2007}' | '\u{2009}' | '\u{202f}'
}

// Whether the last number is 1 to 3 digits, as before the space in "12 500", "1 1/2" and "-R1 000",
// but not "Q1 100".
fn ends_with_group(cells: [Cell]) -> Bool {
  var size = 0
  while size <= 3 and has_digit(cells, cells.size - size - 1) { size += 1 }
  start = cells.size - size
  1 <= size <= 3 and (not has_letter(cells, start - 1) or ends_with_signed_currency(cells[..start]))
}

fn starts_with_thousands(cells: [Cell]) -> Bool { digits_from(cells, 0) == 3 }

// As in "½" and "11/16", but not the date "12/03/2020".
fn starts_with_fraction(cells: [Cell]) -> Bool {
  if cells.first() is some(first) and first.char is '¼'..='¾' | '⅐'..='⅞' { return true }
  slash = digits_from(cells, 0)
  end = slash + 1 + digits_from(cells, slash + 1)
  0 < slash < end - 1 and cells[slash].char is '/' | '\u{2044}' and cells.get(end)?.char != '/'
}

fn starts_with_exponent(cells: [Cell]) -> Bool {
  [letter, next, ..] = cells else return false
  is_signed = next.char is '+' | '−' or is_dash(next.char)
  letter.char is 'e' | 'E' and has_digit(cells, if is_signed { 2 } else { 1 })
}

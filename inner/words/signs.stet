// Decides which dashes are signs, and which periods and commas start a number.

part of words

// Whether a dash could be a minus sign, which a long one can't.
fn is_short_dash(char: Char) -> Bool { is_hyphen(char) or char == '–' }

fn is_plus_or_minus(char: Char) -> Bool {
  char is '+' | '−' | '±' | '＋' | '﹢' or is_short_dash(char)
}

// Counts the marks at the run's end that could be the minus sign and decimal mark of a number.
fn Run.sign_size(self) -> Int {
  if not starts_with_amount(@after) {
    // Just after "=" or ":", a dash is a sign whatever follows it, as in "x=-inf".
    is_sign = @cells is [.., first, last] and first.char is '=' | ':' and is_dash(last.char)
    return if is_sign or @ends_with_sign_of_currency() { 1 } else { 0 }
  }

  has_point = @cells.last()?.char == '.' and @cells.get(@cells.size - 2)?.char != '.'
  var size = if has_point or @ends_with_decimal_comma() { 1 } else { 0 }
  if @cells.get(@cells.size - size - 1) is some(cell) and is_dash(cell.char) { size += 1 }

  size
}

// As in "p<,05" and "r=-,45", but not "5%,2020" or "A-,2020".
fn Run.ends_with_decimal_comma(self) -> Bool {
  claim if @has_decimal_comma() { result }
  claim if result and @follows_word() and @before.last() is some(left) and is_letter(left.char) {
    @cells.size > 2 or (@cells.size == 2 and not is_dash(@cells[0].char))
  }

  if @cells.last()?.char != ',' or not has_digit(@after, 0) { return false }
  if @cells is [.., mark, _] {
    return is_comparison(mark.char) or @has_minus_sign(@cells.size - 2)
  }

  @before.last() is some(left) and (is_comparison(left.char) or ends_with_sign(@before))
}

// Counts the marks up to and including the minus that ends the previous word, as in "AA-" and
// "100.-", or returns 0 if there's none. The next word, if there is one, starts at `end`.
fn Run.end_of_last_minus(self, end: Int) -> Size {
  claim if @has_last_minus() and (end > 1 or (end == 1 and @after.is_empty())) { result > 0 }

  var size = 0
  while size < end {
    has_own_mark = @is_own_mark(size) or (size == 0 and @starts_with_or_equal())
    minus = size + if has_own_mark { 1 } else { 0 }
    next = minus + 1
    is_last = if next < end { not is_dash(@cells[next].char) } else { @after.is_empty() }
    if not (is_last and next <= end and is_short_dash(@cells[minus].char)) { break }
    size = next
  }

  size
}

// Whether there's a minus here that's no part of the word before it.
fn Run.has_minus_sign(self, at: Int) -> Bool {
  if not (@cells.get(at) is some(cell) and is_short_dash(cell.char)) { return false }
  if at == 0 { return may_precede_sign(@before) }
  is_comparison(@cells[at - 1].char) or @marks_of_previous_word(at) < at
}

// Whether the last of these is a plus or a minus sign that begins a word.
fn ends_with_sign(cells: [Cell]) -> Bool {
  cells.last() is some(last)
    and last.kind is :word
    and is_plus_or_minus(last.char)
    and may_precede_sign(cells[..cells.size - 1])
}

// Whether a plus or a minus just after these would begin a word, and not continue one. A
// comparison, an opening quotation mark or the colon in "x :-5" doesn't count as a word's start.
fn may_precede_sign(cells: [Cell]) -> Bool {
  last = cells.last() else return true
  if last.kind is not :word or is_comparison(last.char) { return true }
  outside = cells.get(cells.size - if is_quote(last.char) { 2 } else { 1 }) else return true
  kind_of(outside.char) is not :word
    and not is_dash(outside.char)
    and outside.char is not '.' | '!' | '?'
}

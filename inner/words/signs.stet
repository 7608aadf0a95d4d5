// Decides what's a sign, and which word it belongs to.
//
// A dash may be a minus or punctuation, so the rules ask more of it where there's more doubt.
// - Any dash is taken for a minus just before a number or an exponent's digits, and just after "="
//   or ":". That also keeps a range such as "10—20" whole.
// - At the end of a word, or before a currency's letters or a decimal comma, only a short one is.
//   A long one is nearly always a separator there, as in "Rome— Oslo" and "Sales,—EU 27".
//
// "+", "−" and "±" aren't marks, so they're part of a word already, and are never in a run.

part of words

fn is_short_dash(char: Char) -> Bool { is_hyphen(char) or char == '–' }

fn is_plus_or_minus(char: Char) -> Bool {
  char is '+' | '−' | '±' | '＋' | '﹢' or is_short_dash(char)
}

// Unlike before a currency, "±" and the wide and small pluses don't count here.
fn is_exponent_sign(char: Char) -> Bool { char is '+' | '−' or is_dash(char) }

// Whether the mark at `at` is the minus of the word after the run. Nothing but a decimal mark may
// come between them.
fn Run.is_minus_of_next_word(self, at: Int) -> Bool {
  @cells.get(at) is some(cell)
    and is_dash(cell.char)
    and (starts_with_amount(@after) or @starts_value(at) or @is_sign_before_currency(at))
}

// Just after "=" or ":", a dash is a sign whatever follows it, as in "x=-inf".
fn Run.starts_value(self, at: Int) -> Bool { @cells.get(at - 1)?.char is some('=' | ':') }

// Counts the marks up to and including the minus that ends the previous word, as in "AA-" and
// "100.-", or returns 0 if there's none. The next word, if there is one, starts at `end`.
fn Run.end_of_last_minus(self, end: Int) -> Size {
  claim if @has_last_minus() and (end > 1 or (end == 1 and @after.is_empty())) { result > 0 }

  var size = 0
  while size < end {
    has_own_mark = @is_own_mark(size) or (size == 0 and @starts_with_or_equal())
    minus = size + if has_own_mark { 1 } else { 0 }
    next = minus + 1
    is_last = if next < end { not is_dash(@cells[next].char) } else { @after.is_empty() }
    if not (is_last and next <= end and is_short_dash(@cells[minus].char)) { break }
    size = next
  }

  size
}

// A currency or a decimal comma only goes with a sign that begins a word, and the rest of this file
// tells whether one does. Runs are settled from left to right, so the sign is either a minus in the
// run at hand, or is already part of a word before it.

// Whether there's a minus at `at` that's no part of the word before the run.
fn Run.minus_begins_word(self, at: Int) -> Bool {
  if not (@cells.get(at) is some(cell) and is_short_dash(cell.char)) { return false }
  if at == 0 { return sign_would_begin_word(@before) }
  is_comparison(@cells[at - 1].char) or @marks_of_previous_word(at) < at
}

// Whether the last of some cells that are settled is a plus or a minus that begins a word.
fn ends_with_leading_sign(cells: [Cell]) -> Bool {
  cells.last() is some(last)
    and last.kind is :word
    and is_plus_or_minus(last.char)
    and sign_would_begin_word(cells[..cells.size - 1])
}

// Whether a plus or a minus just after these would begin a word, and not continue one. A
// comparison, an opening quotation mark or the colon in "x :-5" doesn't count as a word's start.
fn sign_would_begin_word(cells: [Cell]) -> Bool {
  last = cells.last() else return true
  if last.kind is not :word or is_comparison(last.char) { return true }
  outside = cells.get(cells.size - if is_quote(last.char) { 2 } else { 1 }) else return true
  kind_of(outside.char) is not :word
    and not is_dash(outside.char)
    and outside.char is not '.' | '!' | '?'
}

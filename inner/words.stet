// Finds a label's words, which are the parts that no cut may split. A number counts as a word,
// and so does a bracketed phrase or one of the caller's names. Whatever lies between two words is a
// separator.

part words/proofs

import unicode
import ./brackets
import ./cells { Cell, are_laid_out, are_unmarked, cells_of, digits_from, has_digit, has_letter }
import ./characters {
  is_comparison, is_currency_sign, is_dash, is_digit, is_hyphen, is_letter, is_numeral, is_quote,
  kind_of,
}
import ./names { Names, parts_a_name }

// Where a word is in its label, in bytes. `index` counts the words before it in the original label,
// and doesn't change when that's trimmed.
pub data Word { start: Size, end: Size, index: Size }

// Whether each word has some of a text's bytes, and comes before the next.
pub spec fn are_in_order(words: [Word], text_size: Int) -> Bool {
  (every word in words { word.start < word.end <= text_size }) and every a in 0..words.size {
    every b in a + 1..words.size { words[a].end <= words[b].start }
  }
}

// Whether a dash could be a minus sign, which a long one can't.
fn is_short_dash(char: Char) -> Bool { is_hyphen(char) or char == '–' }

fn is_plus_or_minus(char: Char) -> Bool {
  char is '+' | '−' | '±' | '＋' | '﹢' or is_short_dash(char)
}

// Returns the words of a label, in order.
pub fn find(text: Str, cuts_at_hyphens: Bool, names: Names = Names()) -> List<Word> {
  claim are_in_order(result, text.size)
  spec plain = cells_of(text)
  claim every word in result {
    splits_nothing(plain, text.size, word.start, cuts_at_hyphens)
      and splits_nothing(plain, text.size, word.end, cuts_at_hyphens)
  }

  claim every word in result { is_more_than_separators(plain, word) }
  claim every word in result {
    not parts_a_name(names.sorted, text, word.start)
      and not parts_a_name(names.sorted, text, word.end)
  }

  var cells = cells_of(text)
  mark_phrases(edit cells)
  spec phrased = cells
  attach_marks(edit cells, cuts_at_hyphens)
  prove chars_of(phrased) == chars_of(plain)
  prove every at in 0..=cells.size {
    if is_unbreakable(chars_of(plain), at, cuts_at_hyphens) { is_joined(cells, at) }
  } by {
    unbreakable_is_joined(plain, phrased, cells, at, cuts_at_hyphens)
  }

  words = join_cells(cells, names.inner_bytes(text))
  prove every word in words { is_more_than_separators(plain, word) }

  words
}

// Divides a label wherever a cut would split nothing, and returns the pieces that are words. A name
// that's only spaces and separators isn't one, or it could be all that's left of a label.
fn join_cells(cells: [Cell], is_in_name: [Bool]) -> List<Word> {
  proved require are_laid_out(cells, is_in_name.size)
  claim are_in_order(result, is_in_name.size)
  claim every word in result {
    is_break(cells, is_in_name, word.start) and is_break(cells, is_in_name, word.end)
  }

  claim every word in result { has_start(cells, word.start, word.end) }

  var words = List<Word>(), start = 0, is_word = false
  for at, cell in cells {
    invariant start <= offset_of(cells, is_in_name.size, at) and are_in_order(words, start)
    invariant if is_word {
      has_start(cells, start, offset_of(cells, is_in_name.size, at))
    }

    invariant if at > 0 and cells[at - 1].kind is :word { is_word }

    if not continues_word(cells, at) and not is_in_name[cell.start] {
      if is_word {
        words.push(Word { start, end: cell.start, index: words.size })
      }

      start = cell.start
      is_word = false
    }

    if cell.kind is :word { is_word = true }
  }

  if is_word {
    words.push(Word { start, end: is_in_name.size, index: words.size })
  }

  words
}

fn continues_word(cells: [Cell], at: Size) -> Bool {
  cells.get(at - 1)?.kind == :word and cells[at].kind is :word and not cells[at].begins_word
}

// Makes each bracketed phrase a word, or part of the word that it touches.
fn mark_phrases(edit cells: [Cell]) {
  proved require are_unmarked(cells)
  spec chars = chars_of(old cells)
  claim only_gains_words(old cells, cells) and begin_beside_brackets(cells)
  claim start_with_no_separator(cells)
  claim every at in 0..cells.size {
    if brackets.is_in_phrase(chars, at) { is_joined(cells, at) }
  }

  prove every char in chars {
    if is_word_part(char) or brackets.may_open(char) or brackets.may_close(char) {
      kind_of(char) is :word
    }
  }

  pairs = brackets.find(cells.map(cell => cell.char))
  for done, pair in pairs {
    invariant only_gains_words(old cells, cells) and begin_beside_brackets(cells)

    invariant every earlier in pairs[..done] {
      every cell in cells[earlier.open..earlier.close + 1] { cell.kind is :word }
    }

    invariant every at, cell in cells {
      if cell.begins_word { not brackets.encloses(pairs, at) }
    }

    next = pair.close + 1
    for edit cell in cells[pair.open..next] { cell.kind = :word }

    // The phrases in "student(s)", "List<T>" and "[T]he" are parts of words. Those in "Q1[food]"
    // and "【公式】予告" aren't.
    opener = cells[pair.open].char
    if opener is '(' | '<' or (opener is '[' | '{' and has_letter(cells, next)) { continue }
    if cells.get(pair.open - 1) is some(cell) and ends_word(cell.char) {
      cells[pair.open].begins_word = true
    }

    if has_letter(cells, next) { cells[next].begins_word = true }
  }
}

fn ends_word(char: Char) -> Bool {
  is_letter(char) or is_digit(char) or brackets.is_closer(char)
}

// Gives the words the marks that belong to them, like the point in "3.14" or the sign in "-5".
fn attach_marks(edit cells: [Cell], cuts_at_hyphens: Bool) {
  proved require every cell in cells { cell.kind is :word or cell.kind == kind_of(cell.char) }

  proved require start_with_no_separator(cells)
  spec chars = chars_of(old cells)
  claim only_gains_words(old cells, cells)
  claim every at, cell in cells { cell.begins_word == (old cells)[at].begins_word }
  claim every at in 0..cells.size { leads_to_old_word(old cells, cells, at) }
  claim every at, cell in cells {
    if is_attached(chars, at, cuts_at_hyphens) { cell.kind is :word }
  }

  var from = 0
  while from < cells.size {
    invariant from == 0 or from > cells.size or (old cells)[from - 1].kind is :word
    invariant every at, cell in cells {
      if at >= from { cell.kind == (old cells)[at].kind }
    }

    size = cells[from..].find_where(cell => cell.kind is :word) else (cells.size - from)
    to = from + size
    if size > 0 {
      (start, end) = separator_in(cells, from, to, cuts_at_hyphens)
      for edit cell in cells[from..from + start] { cell.kind = :word }
      for edit cell in cells[from + end..to] { cell.kind = :word }
    }

    from = to + 1
  }
}

// Returns the separator in the run of spaces and marks at `from..to`, counting from the run's
// start.
fn separator_in(cells: [Cell], from: Size, to: Size, cuts_at_hyphens: Bool) -> (Int, Int) {
  proved require is_run(cells, from, to)
  spec chars = chars_of(cells)
  claim (from > 0 or result.0 == 0) and (to < cells.size or result.1 == to - from)
  claim every at in from..to {
    if is_attached(chars, at, cuts_at_hyphens) { at < from + result.0 or at >= from + result.1 }
  }

  run = Run { before: cells[..from], cells: cells[from..to], after: cells[to..] }
  (start, end) = run.separator(cuts_at_hyphens)

  // A sign or an inner mark is the last in its run, and goes with the word after it. A minus that
  // ends a word is the first.
  prove every at in from..to {
    if is_attached(chars, at, cuts_at_hyphens) { at < from + start or at >= from + end }
  } by {
    if at + 1 < chars.size { proof word_part_is_word(chars[at + 1]) }
    if at > 0 { proof word_part_is_word(chars[at - 1]) }
    if at > 1 { proof word_part_is_word(chars[at - 2]) }
    if at + 2 < chars.size { proof word_part_is_word(chars[at + 2]) }
    proof attached_is_mark(chars, at, cuts_at_hyphens)
    prove if is_inner_mark(chars, at, cuts_at_hyphens) { from == at and end == 0 }
    prove if is_last_minus(chars, at) { from == at and (start > 0 or end == 0) }
    prove if starts_double_hyphen(chars, at) { from == at and to == at + 2 }
    prove if starts_double_hyphen(chars, at - 1) { from == at - 1 and to == at + 1 }
    prove if is_sign(chars, at) { at == to - 1 and end < to - from }
    prove if is_decimal_comma(chars, at) { at == to - 1 }
    prove if is_decimal_comma(chars, at) { run.has_decimal_comma() }
  }

  (start, end)
}

// An unbroken run of spaces and marks, with the rest of its label on either side.
type Run { before: [Cell], cells: [Cell], after: [Cell] }

// Returns where the part of the run that really separates words starts and ends.
fn Run.separator(self, cuts_at_hyphens: Bool) -> (Int, Int) {
  // Marks are only given to a word that's there.
  claim if @before.is_empty() { result.0 == 0 }
  claim if @after.is_empty() { result.1 == @cells.size }

  // A mark that joins its neighbors separates nothing, and a sign goes with its number.
  claim if @is_joining(cuts_at_hyphens) or (@has_double_hyphen() and not cuts_at_hyphens) {
    result.1 == 0
  }

  claim if @has_sign() or @has_decimal_comma() { result.1 < @cells.size }

  // A minus that ends a word goes with it.
  claim if @has_last_minus() { result.0 > 0 or result.1 == 0 }

  if @is_inside_number() or @is_inside_word(cuts_at_hyphens) or @is_before_closing_quote() {
    return (0, 0)
  }

  end = @cells.size - @marks_of_next_word()
  (@marks_of_previous_word(end), end)
}

fn Run.is_inside_number(self) -> Bool {
  claim if @is_joining(cuts_at_hyphens: true) { result }

  // As in "'-,5", where the minus and the comma could each go with a different word.
  claim if @has_last_minus() and @cells.size == 2 { result or @sign_size() == 0 }

  left = @before.last() else return false

  // As in "p<-.05". After a letter, as in "Fig.5", one mark is needed as the separator.
  if @sign_size() == @cells.size and not is_letter(left.char) { return true }
  if @is_inside_signed_amount() { return true }

  [only] = @cells else return false
  if is_dash(only.char) and left.char is 'e' | 'E' {
    // The digits before an exponent may end with their point, as in "1.e-5".
    mantissa_end = @before.size - if @before.get(@before.size - 2)?.char == '.' { 3 } else { 2 }
    return has_digit(@before, mantissa_end) and has_digit(@after, 0)
  }

  if not is_digit(left.char) { return false }
  if has_digit(@after, 0) and is_digit_separator(only.char) { return true }
  if only.char == '.' { return starts_with_exponent(@after) }
  if only.char == '_' {
    return ends_with_group(@before) and starts_with_thousands(@after)
  }

  unicode.category(only.char) is :space_separator
    and ends_with_group(@before)
    and (starts_with_thousands(@after) or starts_with_fraction(@after))
}

// As in "-CHF 50". The number's first digit is at most 4 characters on, as in "+$.5".
fn Run.is_inside_signed_amount(self) -> Bool {
  not @after.is_empty()
    and ends_with_signed_currency(@before)
    and leads_to_number(@cells + @after.first_items(4))
}

// The spaces here are the no-break and thin ones, which are made for grouping digits.
fn is_digit_separator(char: Char) -> Bool {
  char is ',' | ':' | '/' | '，' | '：' | '\u{ff0f}' | '·' | '・' | '،'
    or char is '\u{a0}' | '\u{2007}' | '\u{2009}' | '\u{202f}'
}

// Whether the last number is 1 to 3 digits, as before the space in "12 500", "1 1/2" and "-R1 000",
// but not "Q1 100".
fn ends_with_group(cells: [Cell]) -> Bool {
  var size = 0
  while size <= 3 and has_digit(cells, cells.size - size - 1) { size += 1 }
  start = cells.size - size
  1 <= size <= 3 and (not has_letter(cells, start - 1) or ends_with_signed_currency(cells[..start]))
}

fn starts_with_thousands(cells: [Cell]) -> Bool { digits_from(cells, 0) == 3 }

// As in "½" and "11/16", but not the date "12/03/2020".
fn starts_with_fraction(cells: [Cell]) -> Bool {
  if cells.first() is some(first) and first.char is '¼'..='¾' | '⅐'..='⅞' { return true }
  slash = digits_from(cells, 0)
  end = slash + 1 + digits_from(cells, slash + 1)
  0 < slash < end - 1 and cells[slash].char is '/' | '\u{2044}' and cells.get(end)?.char != '/'
}

fn starts_with_exponent(cells: [Cell]) -> Bool {
  [letter, next, ..] = cells else return false
  is_signed = next.char is '+' | '−' or is_dash(next.char)
  letter.char is 'e' | 'E' and has_digit(cells, if is_signed { 2 } else { 1 })
}

// Whether a sign could go before these, as in "-5", "-½", "-∞", "-$5" and "-US$5".
fn starts_with_amount(cells: [Cell]) -> Bool {
  first = cells.first() else return false
  if is_numeral(first.char) { return true }
  cells.first_items(3).first_where(cell => not unicode.is_upper(cell.char)) is some(symbol)
    and is_currency_sign(symbol.char)
}

// Three letters and a currency sign.
const longest_currency = 4

// As in "CHF", "€", "R$" and "$US".
fn is_currency(cells: [Cell]) -> Bool {
  letters = match cells {
    [] => return false
    [first, ..] if is_currency_sign(first.char) => cells[1..]
    [.., last] if is_currency_sign(last.char) => cells[..cells.size - 1]
    else => cells
  }

  letters.size < longest_currency and letters.all(cell => is_letter(cell.char))
}

fn ends_with_signed_currency(cells: [Cell]) -> Bool {
  for size in 1..=min(longest_currency, cells.size) {
    if ends_with_sign(cells[..cells.size - size]) { return is_currency(cells.last_items(size)) }
  }

  false
}

fn starts_with_currency_and_number(cells: [Cell]) -> Bool {
  for size in 1..=min(longest_currency, cells.size) {
    if is_currency(cells[..size]) and leads_to_number(cells[size..]) { return true }
  }

  false
}

// Whether a number comes next, with at most a period and a space before it.
fn leads_to_number(cells: [Cell]) -> Bool {
  var rest = without_first(cells, char => char == '.')
  if rest.first() is some(first) and first.char.is_space() {
    // After a space, a number may begin as in "-5", "$5" and ".5".
    rest = without_first(rest[1..], is_plus_or_minus)
    rest = without_first(rest, is_currency_sign)
    rest = without_first(rest, char => char is '.' | ',')
  }

  rest.first() is some(next) and is_numeral(next.char)
}

fn without_first(cells: [Cell], is_wanted: fn(Char) -> Bool) -> [Cell] {
  if cells.first() is some(first) and is_wanted(first.char) { cells[1..] } else { cells }
}

// Whether the last of these is a plus or a minus sign that begins a word.
fn ends_with_sign(cells: [Cell]) -> Bool {
  cells.last() is some(last)
    and last.kind is :word
    and is_plus_or_minus(last.char)
    and may_precede_sign(cells[..cells.size - 1])
}

// Whether a plus or a minus just after these would begin a word, and not continue one. A
// comparison, an opening quotation mark or the colon in "x :-5" doesn't count as a word's start.
fn may_precede_sign(cells: [Cell]) -> Bool {
  last = cells.last() else return true
  if last.kind is not :word or is_comparison(last.char) { return true }
  outside = cells.get(cells.size - if is_quote(last.char) { 2 } else { 1 }) else return true
  kind_of(outside.char) is not :word
    and not is_dash(outside.char)
    and outside.char is not '.' | '!' | '?'
}

fn Run.is_inside_word(self, cuts_at_hyphens: Bool) -> Bool {
  claim if result { not @before.is_empty() and not @after.is_empty() }
  claim if @has_double_hyphen() and not cuts_at_hyphens { result }
  claim if @is_joining(cuts_at_hyphens) { result or @is_joining(cuts_at_hyphens: true) }

  if @before.is_empty() or @after.is_empty() { return false }
  follows_letter = has_letter(@before, @before.size - 1)

  // In "Sales--2020" and "U.S.--2020", a cut would either make up a minus or lose one.
  if @cells is [.., first, second] and is_hyphen(first.char) and is_hyphen(second.char) {
    at = @cells.size - 2
    return not cuts_at_hyphens and has_digit(@after, 0) and @marks_of_previous_word(at) == at
  }

  // As in "U.S.-based" and "Yahoo!-owned".
  if @cells is [first, second] and first.char is '.' | '!' {
    return follows_letter and is_hyphen(second.char) and not cuts_at_hyphens
  }

  [only] = @cells else return false
  match only.char {
    '·' => follows_letter and has_letter(@after, 0)  // As in the Catalan "col·lecció".
    '.' => follows_letter and @is_abbreviation_period()
    else => is_hyphen(only.char) and not cuts_at_hyphens
  }
}

// No abbreviation with periods in it is much longer than "Dr.rer.nat.". A longer one is taken for a
// dotted name, such as the column "How.was.the.food.".
const longest_abbreviation = 12

// Whether a period that follows a letter belongs to an abbreviation, unlike the one in "cpu.user".
fn Run.is_abbreviation_period(self) -> Bool {
  // As in "U.S.A.[1]" and "Inc.'s", but not "Fig.5".
  if not has_letter(@after, 0) { return not has_digit(@after, 0) }

  // As in "e.g" and "Ph.D.".
  if not has_letter(@after, 1)
      and (not has_letter(@before, @before.size - 2) or @after.get(1)?.char == '.') {
    return true
  }

  // The rest of the dotted name, on each side of this period.
  var left = 0, right = 0
  while left <= longest_abbreviation and is_in_dotted_name(@before, @before.size - left - 1) {
    left += 1
  }

  while right <= longest_abbreviation and is_in_dotted_name(@after, right) { right += 1 }

  // As in "B.Tech" and "Dr.med.".
  are_initials(@before.last_items(left))
    or (left + 1 + right <= longest_abbreviation and @after.get(right - 1)?.char == '.')
}

fn is_in_dotted_name(cells: [Cell], at: Int) -> Bool {
  own = if cells.get(at)?.char == '.' { at - 1 } else { at }
  has_letter(cells, own) or has_digit(cells, own)
}

// Whether these are single capitals with periods between them.
fn are_initials(cells: [Cell]) -> Bool {
  cells
    .split_where(cell => cell.char == '.')
    .all(part => { part is [only] and unicode.is_upper(only.char) })
}

// As in "“Why?”", where the quotation mark would otherwise pass for a word of its own.
fn Run.is_before_closing_quote(self) -> Bool {
  if @before.is_empty() or @cells.any(cell => cell.kind is :space) { return false }
  size = @after.find_where(cell => not is_quote(cell.char)) else @after.size
  size > 0 and @after.get(size)?.kind != :word
}

// Counts the marks at the run's end that begin the next word, as in "x=-5" or "about .NET".
fn Run.marks_of_next_word(self) -> Int {
  claim if @has_last_minus() and @cells.size > 1 {
    result < @cells.size - 1 or (@cells.size == 2 and @sign_size() > 0)
  }

  if @after.is_empty() { return 0 }
  if @cells.find_last_where(cell => cell.kind is :space) is some(at) { return @cells.size - at - 1 }
  if @before.is_empty() { @cells.size } else { min(@sign_size(), @cells.size - 1) }
}

// Counts the marks at the run's start that end the previous word, out of those before `end`. This
// is what gives "Wham! - YouTube" the same separator as "Queen - YouTube".
fn Run.marks_of_previous_word(self, end: Int) -> Int {
  claim if @before.is_empty() { result == 0 }
  claim if @has_last_minus() and (end > 1 or (end == 1 and @after.is_empty())) { result > 0 }

  if @before.is_empty() { return 0 }
  from = @end_of_last_minus(end)
  rest = @cells[from..end]
  space = rest.find_where(cell => cell.kind is :space)
  marks = rest[..space else rest.size]
  if marks.is_empty() { return from }
  if from == 0 and @starts_with_or_equal() { return 1 }

  // A label's closing question mark can go in a heading, but a period may be an abbreviation's.
  takes_all = if space is none {
    @after.is_empty() and marks.all(cell => cell.char is '.' | '…')
  } else {
    marks.all(cell => cell.char is '.' | '…' | '!' | '?')
      or rest[marks.size..].any(cell => cell.kind is :mark)
  }

  from + if takes_all { marks.size } else if @is_own_mark(from) { 1 } else { 0 }
}

// As in "<=" and ">=".
fn Run.starts_with_or_equal(self) -> Bool {
  @before.last()?.char is some('<' | '>') and @cells.first()?.char == '='
}

// Whether a mark that touches a word's end stays with it, because another follows. That's so for an
// abbreviation's period, as in "U.S.A., 2020", and for a name's mark, as in "Wham!: live".
fn Run.is_own_mark(self, at: Size) -> Bool {
  @cells[at..] is [first, next, ..] and match first.char {
    '.' => next.char != '.'
    '!' | '?' => next.char is ',' | ':' | ';' or is_dash(next.char)
    else => false
  }
}

// Counts the marks up to and including the minus that ends the previous word, as in "AA-" and
// "100.-", or returns 0 if there's none. The next word, if there is one, starts at `end`.
fn Run.end_of_last_minus(self, end: Int) -> Size {
  claim if @has_last_minus() and (end > 1 or (end == 1 and @after.is_empty())) { result > 0 }

  var size = 0
  while size < end {
    has_own_mark = @is_own_mark(size) or (size == 0 and @starts_with_or_equal())
    minus = size + if has_own_mark { 1 } else { 0 }
    next = minus + 1
    is_last = if next < end { not is_dash(@cells[next].char) } else { @after.is_empty() }
    if not (is_last and next <= end and is_short_dash(@cells[minus].char)) { break }
    size = next
  }

  size
}

// Counts the marks at the run's end that could be the minus sign and decimal mark of a number.
fn Run.sign_size(self) -> Int {
  if not starts_with_amount(@after) {
    // Just after "=" or ":", a dash is a sign whatever follows it, as in "x=-inf".
    is_sign = @cells is [.., first, last] and first.char is '=' | ':' and is_dash(last.char)
    return if is_sign or @ends_with_sign_of_currency() { 1 } else { 0 }
  }

  has_point = @cells.last()?.char == '.' and @cells.get(@cells.size - 2)?.char != '.'
  var size = if has_point or @ends_with_decimal_comma() { 1 } else { 0 }
  if @cells.get(@cells.size - size - 1) is some(cell) and is_dash(cell.char) { size += 1 }

  size
}

// As in "p<,05" and "r=-,45", but not "5%,2020" or "A-,2020".
fn Run.ends_with_decimal_comma(self) -> Bool {
  claim if @has_decimal_comma() { result }
  claim if result and @follows_word() and @before.last() is some(left) and is_letter(left.char) {
    @cells.size > 2 or (@cells.size == 2 and not is_dash(@cells[0].char))
  }

  if @cells.last()?.char != ',' or not has_digit(@after, 0) { return false }
  if @cells is [.., mark, _] {
    return is_comparison(mark.char) or @has_minus_sign(@cells.size - 2)
  }

  @before.last() is some(left) and (is_comparison(left.char) or ends_with_sign(@before))
}

// As in "x,-CHF 50", but not "Sales--Q1".
fn Run.ends_with_sign_of_currency(self) -> Bool {
  if @cells is [.., first, _] and is_dash(first.char) { return false }
  @has_minus_sign(@cells.size - 1) and starts_with_currency_and_number(@after)
}

// Whether there's a minus here that's no part of the word before it.
fn Run.has_minus_sign(self, at: Int) -> Bool {
  if not (@cells.get(at) is some(cell) and is_short_dash(cell.char)) { return false }
  if at == 0 { return may_precede_sign(@before) }
  is_comparison(@cells[at - 1].char) or @marks_of_previous_word(at) < at
}

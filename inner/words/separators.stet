// Decides how much of each run of spaces and marks separates two words, and gives the words the
// rest.

part of words

// Gives the words the marks that belong to them, like the point in "3.14" or the sign in "-5".
fn attach_marks(edit cells: [Cell], cuts_at_hyphens: Bool) {
  proved require every cell in cells { cell.kind is :word or cell.kind == kind_of(cell.char) }

  proved require start_with_no_separator(cells)
  spec chars = chars_of(old cells)
  claim only_gains_words(old cells, cells)
  claim every at, cell in cells { cell.begins_word == (old cells)[at].begins_word }
  claim every at in 0..cells.size { leads_to_old_word(old cells, cells, at) }
  claim every at, cell in cells {
    if is_attached(chars, at, cuts_at_hyphens) { cell.kind is :word }
  }

  var from = 0
  while from < cells.size {
    invariant from == 0 or from > cells.size or (old cells)[from - 1].kind is :word
    invariant every at, cell in cells {
      if at >= from { cell.kind == (old cells)[at].kind }
    }

    size = cells[from..].find_where(cell => cell.kind is :word) else (cells.size - from)
    to = from + size
    if size > 0 {
      if separator_in(cells, from, to, cuts_at_hyphens) is some(separator) {
        for edit cell in cells[from..from + separator.start] { cell.kind = :word }
        for edit cell in cells[from + separator.end..to] { cell.kind = :word }
      } else {
        for edit cell in cells[from..to] { cell.kind = :word }
      }
    }

    from = to + 1
  }
}

// The part of a run that really separates words, counting from the run's start. The marks before it
// go with the previous word, and those after it go with the next.
type Separator { start: Int, end: Int }

// Returns the separator in the run of spaces and marks at `from..to`, if it has one.
fn separator_in(cells: [Cell], from: Size, to: Size, cuts_at_hyphens: Bool) -> Separator? {
  proved require is_run(cells, from, to)
  spec chars = chars_of(cells)
  claim only_gives_to_words(result, to - from, from > 0, to < cells.size)
  claim every at in from..to {
    if is_attached(chars, at, cuts_at_hyphens) { not separates(result, at - from) }
  }

  run = Run { before: cells[..from], cells: cells[from..to], after: cells[to..] }
  separator = run.separator(cuts_at_hyphens)

  // A sign or an inner mark is the last in its run, and goes with the word after it. A minus that
  // ends a word is the first.
  prove every at in from..to {
    if is_attached(chars, at, cuts_at_hyphens) { not separates(separator, at - from) }
  } by {
    if at + 1 < chars.size { proof word_part_is_word(chars[at + 1]) }
    if at > 0 { proof word_part_is_word(chars[at - 1]) }
    if at > 1 { proof word_part_is_word(chars[at - 2]) }
    if at + 2 < chars.size { proof word_part_is_word(chars[at + 2]) }
    proof attached_is_mark(chars, at, cuts_at_hyphens)
    prove if is_inner_mark(chars, at, cuts_at_hyphens) { from == at and separator is none }
    prove if is_last_minus(chars, at) { from == at and not separates(separator, 0) }
    prove if starts_double_hyphen(chars, at) { from == at and to == at + 2 }
    prove if starts_double_hyphen(chars, at - 1) { from == at - 1 and to == at + 1 }
    prove if is_sign(chars, at) { at == to - 1 and not separates(separator, at - from) }
    prove if is_decimal_comma(chars, at) { at == to - 1 }
    prove if is_decimal_comma(chars, at) { run.has_decimal_comma() }
  }

  separator
}

// An unbroken run of spaces and marks, with the rest of its label on either side.
type Run { before: [Cell], cells: [Cell], after: [Cell] }

fn Run.is_only(self, char: Char) -> Bool { @cells is [only] and only.char == char }
fn Run.follows_letter(self) -> Bool { has_letter(@before, @before.size - 1) }
fn Run.follows_digit(self) -> Bool { has_digit(@before, @before.size - 1) }

// Returns none if all of the run belongs to the words beside it.
fn Run.separator(self, cuts_at_hyphens: Bool) -> Separator? {
  // Marks are only given to a word that's there.
  claim only_gives_to_words(result, @cells.size, not @before.is_empty(), not @after.is_empty())

  // A mark that joins its neighbors separates nothing, and a sign goes with its number.
  claim if @is_joining(cuts_at_hyphens) or (@has_double_hyphen() and not cuts_at_hyphens) {
    result is none
  }

  claim if @has_sign() or @has_decimal_comma() { not separates(result, @cells.size - 1) }

  // A minus that ends a word goes with it.
  claim if @has_last_minus() { not separates(result, 0) }

  if @is_inside_number() or @is_inside_word(cuts_at_hyphens) { return none }
  end = @cells.size - @marks_of_next_word()
  start = @marks_of_previous_word(end)
  if start < end { Separator { start, end } } else { none }
}

// Counts the marks at the run's end that begin the next word, as in "x=-5" or "about .NET".
fn Run.marks_of_next_word(self) -> Int {
  claim if @has_last_minus() and @cells.size > 1 {
    result < @cells.size - 1 or (@cells.size == 2 and @leading_marks() > 0)
  }

  if @after.is_empty() { return 0 }
  if @cells.find_last_where(cell => cell.kind is :space) is some(at) { return @cells.size - at - 1 }
  if @before.is_empty() { @cells.size } else { min(@leading_marks(), @cells.size - 1) }
}

// Counts the marks at the run's start that end the previous word, out of those before `end`. This
// is what gives "Wham! - YouTube" the same separator as "Queen - YouTube".
fn Run.marks_of_previous_word(self, end: Int) -> Int {
  claim if @before.is_empty() { result == 0 }
  claim if @has_last_minus() and (end > 1 or (end == 1 and @after.is_empty())) { result > 0 }

  if @before.is_empty() { return 0 }
  from = @end_of_last_minus(end)
  rest = @cells[from..end]
  space = rest.find_where(cell => cell.kind is :space)
  marks = rest[..space else rest.size]
  if marks.is_empty() { return from }
  if from == 0 and @starts_with_or_equal() { return 1 }

  // A label's closing question mark can go in a heading, but a period may be an abbreviation's.
  takes_all = if space is none {
    @after.is_empty() and marks.all(cell => cell.char is '.' | '…')
  } else {
    marks.all(cell => cell.char is '.' | '…' | '!' | '?')
      or rest[marks.size..].any(cell => cell.kind is :mark)
  }

  from + if takes_all { marks.size } else if @is_own_mark(from) { 1 } else { 0 }
}

// As in "<=" and ">=".
fn Run.starts_with_or_equal(self) -> Bool {
  @before.last()?.char is some('<' | '>') and @cells.first()?.char == '='
}

// Whether a mark that touches a word's end stays with it, because another follows. That's so for an
// abbreviation's period, as in "U.S.A., 2020", and for a name's mark, as in "Wham!: live".
fn Run.is_own_mark(self, at: Size) -> Bool {
  @cells[at..] is [first, next, ..] and match first.char {
    '.' => next.char != '.'
    '!' | '?' => next.char is ',' | ':' | ';' or is_dash(next.char)
    else => false
  }
}

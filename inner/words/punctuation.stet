// The punctuation that's inside a word: hyphens, the periods of abbreviations, and the marks before
// a closing quotation mark.

part of words

fn Run.is_inside_word(self, cuts_at_hyphens: Bool) -> Bool {
  claim if result { not @before.is_empty() and not @after.is_empty() }
  claim if @has_double_hyphen() and not cuts_at_hyphens { result }
  claim if @is_joining(cuts_at_hyphens) { result or @is_joining(cuts_at_hyphens: true) }

  if @before.is_empty() or @after.is_empty() { return false }
  (not cuts_at_hyphens and @is_hyphenation())
    or @is_middle_dot()
    or @is_abbreviation_period()
    or @is_before_closing_quote()
}

// These are the rules that `cuts_at_hyphens` turns off.
fn Run.is_hyphenation(self) -> Bool {
  @is_single_hyphen() or @is_hyphen_after_abbreviation() or @is_two_hyphens_before_digit()
}

// As in "e-mail".
fn Run.is_single_hyphen(self) -> Bool { @cells is [only] and is_hyphen(only.char) }

// As in "U.S.-based". The mark in a name such as "Yahoo!-owned" counts too.
fn Run.is_hyphen_after_abbreviation(self) -> Bool {
  @cells is [first, second]
    and first.char is '.' | '!'
    and is_hyphen(second.char)
    and @follows_letter()
}

// In "Sales--2020" and "U.S.--2020", a cut would either make up a minus or lose one. Any marks
// ahead of the hyphens have to be the previous word's own.
fn Run.is_two_hyphens_before_digit(self) -> Bool {
  at = @cells.size - 2
  @cells is [.., first, second]
    and is_hyphen(first.char)
    and is_hyphen(second.char)
    and has_digit(@after, 0)
    and @marks_of_previous_word(at) == at
}

// As in the Catalan "col·lecció".
fn Run.is_middle_dot(self) -> Bool {
  @is_only('·') and @follows_letter() and has_letter(@after, 0)
}

// No abbreviation with periods in it is much longer than "Dr.rer.nat.". A longer one is taken for a
// dotted name, such as the column "How.was.the.food.".
const longest_abbreviation = 12

// Whether the run is a period that belongs to an abbreviation, unlike the one in "cpu.user".
fn Run.is_abbreviation_period(self) -> Bool {
  if not (@is_only('.') and @follows_letter()) { return false }

  // As in "U.S.A.[1]" and "Inc.'s", but not "Fig.5".
  if not has_letter(@after, 0) { return not has_digit(@after, 0) }

  // As in "e.g" and "Ph.D.".
  if not has_letter(@after, 1)
      and (not has_letter(@before, @before.size - 2) or @after.get(1)?.char == '.') {
    return true
  }

  // The rest of the dotted name, on each side of this period.
  var left = 0, right = 0
  while left <= longest_abbreviation and is_in_dotted_name(@before, @before.size - left - 1) {
    left += 1
  }

  while right <= longest_abbreviation and is_in_dotted_name(@after, right) { right += 1 }

  // As in "B.Tech" and "Dr.med.".
  are_initials(@before.last_items(left))
    or (left + 1 + right <= longest_abbreviation and @after.get(right - 1)?.char == '.')
}

fn is_in_dotted_name(cells: [Cell], at: Int) -> Bool {
  own = if cells.get(at)?.char == '.' { at - 1 } else { at }
  has_letter(cells, own) or has_digit(cells, own)
}

// Whether these are single capitals with periods between them.
fn are_initials(cells: [Cell]) -> Bool {
  cells
    .split_where(cell => cell.char == '.')
    .all(part => { part is [only] and unicode.is_upper(only.char) })
}

// As in "“Why?”", where the quotation mark would otherwise pass for a word of its own.
fn Run.is_before_closing_quote(self) -> Bool {
  if @cells.any(cell => cell.kind is :space) { return false }
  size = @after.find_where(cell => not is_quote(cell.char)) else @after.size
  size > 0 and @after.get(size)?.kind != :word
}

// Keeps a sign, a currency and a number together, as in "-CHF 50".

part of words

// A currency is recognized in two ways, since most short words could be one.
// - A sure currency has a currency sign, with at most two capitals before it. It counts as the
//   start of a number, so it takes any dash before it, whatever follows, as in "Sales--$5" and
//   "x,-US$".
// - A possible currency needs more evidence, which is a sign that begins a word and a number after
//   it. So "x,-CHF 50" keeps its minus, while "x,-CHF" and "Sales--CAD$5" don't.

// As in "$" and "US$".
fn starts_with_sure_currency(cells: [Cell]) -> Bool {
  cells.first_items(3).first_where(cell => not unicode.is_upper(cell.char)) is some(symbol)
    and is_currency_sign(symbol.char)
}

// Three letters and a currency sign.
const longest_currency = 4

// As in "CHF", "zł", "€", "R$" and "$US".
fn is_possible_currency(cells: [Cell]) -> Bool {
  letters = match cells {
    [] => return false
    [first, ..] if is_currency_sign(first.char) => cells[1..]
    [.., last] if is_currency_sign(last.char) => cells[..cells.size - 1]
    else => cells
  }

  letters.size < longest_currency and letters.all(cell => is_letter(cell.char))
}

// The amount "-CHF 50" has two runs. This finds the minus in the first, as in "x,-CHF 50" but not
// "Sales--Q1".
fn Run.is_sign_before_currency(self, at: Int) -> Bool {
  if @cells.get(at - 1) is some(cell) and is_dash(cell.char) { return false }
  @minus_begins_word(at) and starts_with_currency_and_number(@after)
}

// This finds the second run, which is the space in "-CHF 50". The number's first digit is at most 4
// characters on, as in "+$.5".
fn Run.is_between_currency_and_number(self) -> Bool {
  not @after.is_empty()
    and ends_with_signed_currency(@before)
    and leads_to_number(@cells + @after.first_items(4))
}

fn ends_with_signed_currency(cells: [Cell]) -> Bool {
  for size in 1..=min(longest_currency, cells.size) {
    if ends_with_leading_sign(cells[..cells.size - size]) {
      return is_possible_currency(cells.last_items(size))
    }
  }

  false
}

fn starts_with_currency_and_number(cells: [Cell]) -> Bool {
  for size in 1..=min(longest_currency, cells.size) {
    if is_possible_currency(cells[..size]) and leads_to_number(cells[size..]) { return true }
  }

  false
}

// Whether a number comes next, with at most a period and a space before it.
fn leads_to_number(cells: [Cell]) -> Bool {
  var rest = without_first(cells, char => char == '.')
  if rest.first() is some(first) and first.char.is_space() {
    // After a space, a number may begin as in "-5", "$5" and ".5".
    rest = without_first(rest[1..], is_plus_or_minus)
    rest = without_first(rest, is_currency_sign)
    rest = without_first(rest, char => char is '.' | ',')
  }

  rest.first() is some(next) and is_numeral(next.char)
}

fn without_first(cells: [Cell], is_wanted: fn(Char) -> Bool) -> [Cell] {
  if cells.first() is some(first) and is_wanted(first.char) { cells[1..] } else { cells }
}

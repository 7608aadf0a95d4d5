// Keeps a sign, a currency and a number together, as in "-CHF 50".

part of words

// As in "x,-CHF 50", but not "Sales--Q1".
fn Run.ends_with_sign_of_currency(self) -> Bool {
  if @cells is [.., first, _] and is_dash(first.char) { return false }
  @has_minus_sign(@cells.size - 1) and starts_with_currency_and_number(@after)
}

// As in "-CHF 50". The number's first digit is at most 4 characters on, as in "+$.5".
fn Run.is_between_currency_and_number(self) -> Bool {
  not @after.is_empty()
    and ends_with_signed_currency(@before)
    and leads_to_number(@cells + @after.first_items(4))
}

fn ends_with_signed_currency(cells: [Cell]) -> Bool {
  for size in 1..=min(longest_currency, cells.size) {
    if ends_with_sign(cells[..cells.size - size]) { return is_currency(cells.last_items(size)) }
  }

  false
}

fn starts_with_currency_and_number(cells: [Cell]) -> Bool {
  for size in 1..=min(longest_currency, cells.size) {
    if is_currency(cells[..size]) and leads_to_number(cells[size..]) { return true }
  }

  false
}

// Whether a number comes next, with at most a period and a space before it.
fn leads_to_number(cells: [Cell]) -> Bool {
  var rest = without_first(cells, char => char == '.')
  if rest.first() is some(first) and first.char.is_space() {
    // After a space, a number may begin as in "-5", "$5" and ".5".
    rest = without_first(rest[1..], is_plus_or_minus)
    rest = without_first(rest, is_currency_sign)
    rest = without_first(rest, char => char is '.' | ',')
  }

  rest.first() is some(next) and is_numeral(next.char)
}

fn without_first(cells: [Cell], is_wanted: fn(Char) -> Bool) -> [Cell] {
  if cells.first() is some(first) and is_wanted(first.char) { cells[1..] } else { cells }
}

// Three letters and a currency sign.
const longest_currency = 4

// As in "CHF", "€", "R$" and "$US".
fn is_currency(cells: [Cell]) -> Bool {
  letters = match cells {
    [] => return false
    [first, ..] if is_currency_sign(first.char) => cells[1..]
    [.., last] if is_currency_sign(last.char) => cells[..cells.size - 1]
    else => cells
  }

  letters.size < longest_currency and letters.all(cell => is_letter(cell.char))
}

// Whether a sign could go before these, as in "-5", "-½", "-∞", "-$5" and "-US$5".
fn starts_with_amount(cells: [Cell]) -> Bool {
  first = cells.first() else return false
  if is_numeral(first.char) { return true }
  cells.first_items(3).first_where(cell => not unicode.is_upper(cell.char)) is some(symbol)
    and is_currency_sign(symbol.char)
}

// Divides a label into its visible characters.

import unicode
import ./characters { Kind, is_digit, is_letter, kind_of }

// One character as a person sees it, such as a letter with its accents. `char` is its main part.
// A space or a mark gets the kind `:word` once it's found to be inside one. `begins_word` parts two
// words that touch.
pub data Cell { start: Size, char: Char, kind: Kind, begins_word: Bool = false }

// Returns the visible characters of a label.
pub fn cells_of(text: Str) -> List<Cell> {
  claim are_laid_out(result, text.size) and are_unmarked(result)

  var cells = List<Cell>(), start = 0
  for grapheme in unicode.graphemes(text) {
    invariant start + _rest.rest.size == text.size and are_laid_out(cells, start)

    // A sign such as the Arabic U+0600 is joined to the digit after it, which it mustn't hide.
    first = grapheme.chars.first() else panic("a grapheme is never empty")
    char = grapheme.chars.first_where(part => unicode.category(part) is not :format) else first

    // An invisible character, such as a soft hyphen, goes with whatever is before it. That way it
    // neither splits a word nor passes for one.
    if not grapheme.chars.all(unicode.is_default_ignorable) {
      cells.push(Cell { start, char, kind: kind_of(char) })
    }

    start += grapheme.size
  }

  cells
}

pub fn has_digit(cells: [Cell], at: Int) -> Bool {
  cells.get(at) is some(cell) and is_digit(cell.char)
}

pub fn has_letter(cells: [Cell], at: Int) -> Bool {
  cells.get(at) is some(cell) and is_letter(cell.char)
}

// Counts the digits in a row that start here.
pub fn digits_from(cells: [Cell], from: Int) -> Int {
  var size = 0
  while has_digit(cells, from + size) { size += 1 }
  size
}

pub spec fn are_laid_out(cells: [Cell], text_size: Int) -> Bool {
  (every cell in cells { cell.start < text_size }) and every a in 0..cells.size {
    every b in a + 1..cells.size { cells[a].start < cells[b].start }
  }
}

pub spec fn are_unmarked(cells: [Cell]) -> Bool {
  every cell in cells { cell.kind == kind_of(cell.char) and not cell.begins_word }
}

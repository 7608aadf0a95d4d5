// Keeps each bracketed phrase whole.

part of words

// Makes each bracketed phrase a word, or part of the word that it touches.
fn mark_phrases(edit cells: [Cell]) {
  proved require are_unmarked(cells)
  spec chars = chars_of(old cells)
  claim only_gains_words(old cells, cells) and begin_beside_brackets(cells)
  claim start_with_no_separator(cells)
  claim every at in 0..cells.size {
    if brackets.is_in_phrase(chars, at) { is_joined(cells, at) }
  }

  prove every char in chars {
    if is_word_part(char) or brackets.may_open(char) or brackets.may_close(char) {
      kind_of(char) is :word
    }
  }

  pairs = brackets.find(cells.map(cell => cell.char))
  for done, pair in pairs {
    invariant only_gains_words(old cells, cells) and begin_beside_brackets(cells)

    invariant every earlier in pairs[..done] {
      every cell in cells[earlier.open..earlier.close + 1] { cell.kind is :word }
    }

    invariant every at, cell in cells {
      if cell.begins_word { not brackets.encloses(pairs, at) }
    }

    next = pair.close + 1
    for edit cell in cells[pair.open..next] { cell.kind = :word }

    // The phrases in "student(s)", "List<T>" and "[T]he" are parts of words. Those in "Q1[food]"
    // and "【公式】予告" aren't.
    opener = cells[pair.open].char
    if opener is '(' | '<' or (opener is '[' | '{' and has_letter(cells, next)) { continue }
    if cells.get(pair.open - 1) is some(cell) and ends_word(cell.char) {
      cells[pair.open].begins_word = true
    }

    if has_letter(cells, next) { cells[next].begins_word = true }
  }
}

fn ends_word(char: Char) -> Bool {
  is_letter(char) or is_digit(char) or brackets.is_closer(char)
}

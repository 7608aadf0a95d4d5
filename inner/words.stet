// Finds a label's words, which are the parts that no cut may split. A number counts as a word,
// and so does a bracketed phrase or one of the caller's names. Whatever lies between two words is a
// separator.
//
// Each part has one kind of the rules that README.md gives under "Where it cuts":
// - phrases: bracketed phrases
// - separators: the marks that stay with a word's start or end. It applies the four parts below.
// - punctuation: hyphens, two hyphens before a digit, abbreviations and quotation marks
// - numbers: a decimal point or comma, grouped digits, fractions and exponents
// - signs: a minus that starts a word, and a minus that ends one
// - currencies: a sign before a currency

part words/phrases, words/separators, words/punctuation, words/numbers, words/signs
part words/currencies, words/proofs

import unicode
import ./brackets
import ./cells { Cell, are_laid_out, are_unmarked, cells_of, digits_from, has_digit, has_letter }
import ./characters {
  is_comparison, is_currency_sign, is_dash, is_digit, is_hyphen, is_letter, is_numeral, is_quote,
  kind_of,
}
import ./names { Names, parts_a_name }

// Where a word is in its label, in bytes. `index` counts the words before it in the original label,
// and doesn't change when that's trimmed.
pub data Word { start: Size, end: Size, index: Size }

// Whether each word has some of a text's bytes, and comes before the next.
pub spec fn are_in_order(words: [Word], text_size: Int) -> Bool {
  (every word in words { word.start < word.end <= text_size }) and every a in 0..words.size {
    every b in a + 1..words.size { words[a].end <= words[b].start }
  }
}

// Returns the words of a label, in order.
pub fn find(text: Str, cuts_at_hyphens: Bool, names: Names = Names()) -> List<Word> {
  claim are_in_order(result, text.size)
  spec plain = cells_of(text)
  claim every word in result {
    splits_nothing(plain, text.size, word.start, cuts_at_hyphens)
      and splits_nothing(plain, text.size, word.end, cuts_at_hyphens)
  }

  claim every word in result { is_more_than_separators(plain, word) }
  claim every word in result {
    not parts_a_name(names.sorted, text, word.start)
      and not parts_a_name(names.sorted, text, word.end)
  }

  var cells = cells_of(text)
  mark_phrases(edit cells)
  spec phrased = cells
  attach_marks(edit cells, cuts_at_hyphens)
  prove chars_of(phrased) == chars_of(plain)
  prove every at in 0..=cells.size {
    if is_unbreakable(chars_of(plain), at, cuts_at_hyphens) { is_joined(cells, at) }
  } by {
    unbreakable_is_joined(plain, phrased, cells, at, cuts_at_hyphens)
  }

  words = join_cells(cells, names.inner_bytes(text))
  prove every word in words { is_more_than_separators(plain, word) }

  words
}

// Divides a label wherever a cut would split nothing, and returns the pieces that are words. A name
// that's only spaces and separators isn't one, or it could be all that's left of a label.
fn join_cells(cells: [Cell], is_in_name: [Bool]) -> List<Word> {
  proved require are_laid_out(cells, is_in_name.size)
  claim are_in_order(result, is_in_name.size)
  claim every word in result {
    is_break(cells, is_in_name, word.start) and is_break(cells, is_in_name, word.end)
  }

  claim every word in result { has_start(cells, word.start, word.end) }

  var words = List<Word>(), start = 0, is_word = false
  for at, cell in cells {
    invariant start <= offset_of(cells, is_in_name.size, at) and are_in_order(words, start)
    invariant if is_word {
      has_start(cells, start, offset_of(cells, is_in_name.size, at))
    }

    invariant if at > 0 and cells[at - 1].kind is :word { is_word }

    if not continues_word(cells, at) and not is_in_name[cell.start] {
      if is_word {
        words.push(Word { start, end: cell.start, index: words.size })
      }

      start = cell.start
      is_word = false
    }

    if cell.kind is :word { is_word = true }
  }

  if is_word {
    words.push(Word { start, end: is_in_name.size, index: words.size })
  }

  words
}

fn continues_word(cells: [Cell], at: Size) -> Bool {
  cells.get(at - 1)?.kind == :word and cells[at].kind is :word and not cells[at].begins_word
}

// Finds the bracketed phrases in a label.

part bracket_proofs

import unicode

// The positions of a phrase's two brackets.
pub data Pair { open: Size, close: Size }

// Returns the outermost phrases, in order. A bracket with no partner makes no phrase.
//
// Brackets are paired twice: with their own kind, and with any kind, as in the interval "[0, 10)".
// Angles are also paired without those that may be in an arrow, as in "<a -> b>". What any of these
// ways encloses is kept whole, since a wrong guess then only costs some trimming.
pub fn find(chars: [Char]) -> List<Pair> {
  claim are_brackets(chars, result) and are_apart(result)
  claim every at in 0..chars.size {
    if is_in_phrase(chars, at) { encloses(result, at) }
  }

  plain = without_arrows(chars)
  outside_arrows = pairs_of(plain)
  proof only_loses_brackets(chars, plain, outside_arrows)
  var pairs = pairs_of(chars) + outside_arrows
  prove every at in 0..chars.size {
    if is_in_phrase(chars, at) { encloses(pairs, at) }
  }

  pairs.sort_by(pair => pair.open)

  var outermost = List<Pair>()
  for done, pair in pairs {
    invariant every kept in outermost {
      every later in pairs[done..] { kept.open <= later.open }
    }

    invariant every earlier in pairs[..done] {
      any kept in outermost { kept.open <= earlier.open and earlier.close <= kept.close }
    }

    proof none_opens_and_closes(chars[pair.open])
    if edit outermost.last() is some(last) and pair.open < last.close {
      last.close = max(last.close, pair.close)
    } else {
      outermost.push(pair)
    }
  }

  outermost
}

fn pairs_of(chars: [Char]) -> List<Pair> {
  claim are_brackets(chars, result)
  claim every at in 0..chars.size {
    if is_in_balanced(chars, at) { encloses(result, at) }
  }

  pairs_of_one_kind(chars) + pairs_of_any_kind(chars)
}

fn pairs_of_one_kind(chars: [Char]) -> List<Pair> {
  claim are_brackets(chars, result)
  claim every opener in common_openers { has_phrases(result, chars, :only(opener), chars.size) }

  var pairs = List<Pair>(), unclosed = Map<Char, List<Size>>()
  for at, char in chars {
    invariant are_brackets(chars, pairs)
    invariant every _, stack in unclosed {
      every open in stack { open < at and may_open(chars[open]) }
    }

    invariant every opener: Char {
      if is_counted(opener) { has_phrases(pairs, chars, :only(opener), at) }
    }

    invariant every opener: Char {
      if is_counted(opener) {
        has_unclosed(unclosed.get(opener) else [], chars, :only(opener), at)
      }
    }

    proof depth_follows_brackets(chars, at)
    if opens_at(chars, at) {
      unclosed.get_or_insert(char, []).push(at)
    } else if closes_at(chars, at) {
      edit openers = unclosed.get(opener_of(char)) else continue
      if openers.pop() is some(open) { pairs.push(Pair { open, close: at }) }
    }
  }

  pairs
}

// An angle bracket touches what it encloses, unlike the signs in "a < b" and "Home > News".
fn opens_at(chars: [Char], at: Size) -> Bool {
  is_opener(chars[at]) or (is_left_angle(chars[at]) and is_visible(chars.get(at + 1)))
}

fn closes_at(chars: [Char], at: Size) -> Bool {
  is_closer(chars[at]) or (is_right_angle(chars[at]) and is_visible(chars.get(at - 1)))
}

fn pairs_of_any_kind(chars: [Char]) -> List<Pair> {
  claim are_brackets(chars, result) and has_phrases(result, chars, :all, chars.size)

  var pairs = List<Pair>(), unclosed = List<Size>()
  for at, char in chars {
    invariant every open in unclosed { open < at and may_open(chars[open]) }
    invariant has_unclosed(unclosed, chars, :all, at)

    if is_opener(char) { unclosed.push(at) }
    if is_closer(char) and unclosed.pop() is some(open) { pairs.push(Pair { open, close: at }) }
  }

  pairs
}

// Unicode counts the low quotation marks, as in „Faust“, as openers, but not their partners as
// closers. One of them would take the closer that belongs to a real bracket.
fn is_opener(char: Char) -> Bool {
  unicode.category(char) is :open_punctuation and char is not '‚' | '„' | '⹂'
}

pub fn is_closer(char: Char) -> Bool { unicode.category(char) is :close_punctuation }

// Unicode counts these as signs for "less than" and "greater than", but they're used as brackets
// too.
fn is_left_angle(char: Char) -> Bool { char is '<' | '＜' | '﹤' | '≪' }
fn is_right_angle(char: Char) -> Bool { char is '>' | '＞' | '﹥' | '≫' }

// Puts a plain symbol in place of the angle in each "->", "=>", ">=", "<-" and "<=".
fn without_arrows(chars: [Char]) -> List<Char> {
  claim result.size == chars.size
  claim every at, char in result {
    char == if is_in_arrow(chars, at) { '~' } else { chars[at] }
  }

  var plain = List<Char>()
  for at, char in chars {
    plain.push(if is_in_arrow(chars, at) { '~' } else { char })
  }

  plain
}

fn is_in_arrow(chars: [Char], at: Size) -> Bool {
  match chars[at] {
    '<' => chars.get(at + 1) is some('-' | '=')
    '>' => chars.get(at - 1) is some('-' | '=') or chars.get(at + 1) == '='
    else => false
  }
}

fn is_visible(char: Char?) -> Bool { char is some(found) and not found.is_space() }

// Unicode puts an opener one or two places before its closer.
fn opener_of(closer: Char) -> Char {
  previous = char_before(closer)
  if is_opener(previous) or is_left_angle(previous) { previous } else { char_before(previous) }
}

fn char_before(char: Char) -> Char {
  Char.of(u32(Int(char) - 1)) else panic("no closer is just after the surrogates")
}

// What a bracketed phrase is, said by counting brackets, with no stack.

part of brackets

// Whether a cut just before this character would fall inside a bracketed phrase, whether or not the
// angles in arrows and comparisons are read as brackets.
pub spec fn is_in_phrase(chars: [Char], at: Int) -> Bool {
  opaque
  is_in_balanced(chars, at) or is_in_balanced(without_arrows(chars), at)
}

spec fn is_in_balanced(chars: [Char], at: Int) -> Bool {
  any open in 0..at {
    any close in at..chars.size {
      is_phrase(chars, :all, open, close)
        or any opener in common_openers { is_phrase(chars, :only(opener), open, close) }
    }
  }
}

// The brackets that count: those of every kind but angles, or one opener and its closer.
type Counted = all | only(Char)

const common_openers: [Char; 12] = [
  '(', '[', '{', '<', '（', '［', '【', '「', '《', '＜', '﹤', '≪',
]

spec fn closer_of(opener: Char) -> Char {
  match opener {
    '(' => ')'
    '[' => ']'
    '{' => '}'
    '<' => '>'
    '（' => '）'
    '［' => '］'
    '【' => '】'
    '「' => '」'
    '《' => '》'
    '＜' => '＞'
    '﹤' => '﹥'
    else => '≫'
  }
}

// Whether the bracket at `open` stays unclosed until the one at `close`.
spec fn is_phrase(chars: [Char], counted: Counted, open: Int, close: Int) -> Bool {
  is_unclosed(chars, counted, open, close)
    and depth(chars, counted, close + 1) == depth(chars, counted, open)
}

spec fn is_unclosed(chars: [Char], counted: Counted, open: Int, end: Int) -> Bool {
  0 <= open < end
    and every at in open + 1..=end { depth(chars, counted, at) > depth(chars, counted, open) }
}

// How many more openers than closers there are before `end`.
spec fn depth(chars: [Char], counted: Counted, end: Int) -> Int {
  if end <= 0 {
    0
  } else {
    depth(chars, counted, end - 1) + change_at(chars, counted, end - 1)
  }
}

spec fn change_at(chars: [Char], counted: Counted, at: Int) -> Int {
  if not (0 <= at < chars.size) { return 0 }
  char = chars[at]
  if is_left_angle(char) and (at + 1 == chars.size or chars[at + 1].is_space()) { return 0 }
  if is_right_angle(char) and (at == 0 or chars[at - 1].is_space()) { return 0 }
  match counted {
    :all => if is_opener(char) { 1 } else if is_closer(char) { -1 } else { 0 }
    :only(opener) => if char == opener { 1 } else if char == closer_of(opener) { -1 } else { 0 }
  }
}

pub spec fn may_open(char: Char) -> Bool {
  is_left_angle(char) or unicode.category(char) is :open_punctuation
}

pub spec fn may_close(char: Char) -> Bool {
  is_right_angle(char) or unicode.category(char) is :close_punctuation
}

pub spec fn are_brackets(chars: [Char], pairs: [Pair]) -> Bool {
  every pair in pairs {
    pair.open < pair.close < chars.size
      and may_open(chars[pair.open])
      and may_close(chars[pair.close])
  }
}

pub spec fn are_apart(pairs: [Pair]) -> Bool {
  every a in 0..pairs.size {
    every b in a + 1..pairs.size { pairs[a].close < pairs[b].open }
  }
}

pub spec fn encloses(pairs: [Pair], at: Int) -> Bool {
  any pair in pairs { pair.open < at <= pair.close }
}

// Whether each phrase that closes before `end` is among the pairs.
spec fn has_phrases(pairs: [Pair], chars: [Char], counted: Counted, end: Int) -> Bool {
  every close in 0..end {
    every open in 0..close {
      if is_phrase(chars, counted, open, close) {
        any pair in pairs { pair.open == open and pair.close == close }
      }
    }
  }
}

// Whether each bracket that's unclosed at `end` is on the stack, under those that came after it.
spec fn has_unclosed(stack: [Size], chars: [Char], counted: Counted, end: Int) -> Bool {
  every open in 0..end {
    if is_unclosed(chars, counted, open, end) {
      stack.get(stack.size - depth(chars, counted, end) + depth(chars, counted, open)) == open
    }
  }
}

// The code's way of finding an opener agrees with `closer_of`.
proof fn partners_are_found(char: Char) {
  claim every opener in common_openers { is_opener(opener) or is_left_angle(opener) }
  claim every opener in common_openers {
    (char == closer_of(opener))
      == ((is_closer(char) or is_right_angle(char)) and opener_of(char) == opener)
  }
}

spec fn is_counted(opener: Char) -> Bool { common_openers.has(opener) }

proof fn depth_follows_brackets(chars: [Char], at: Size) {
  require at < chars.size
  claim not (opens_at(chars, at) and closes_at(chars, at))
  claim every opener: Char {
    if is_counted(opener) {
      change_at(chars, :only(opener), at)
        == if opens_at(chars, at) and chars[at] == opener {
          1
        } else if closes_at(chars, at) and opener_of(chars[at]) == opener {
          -1
        } else {
          0
        }
    }
  }

  partners_are_found(chars[at])
}

proof fn only_loses_brackets(chars: [Char], plain: [Char], pairs: [Pair]) {
  require plain.size == chars.size, are_brackets(plain, pairs)
  require every at, char in plain { char == chars[at] or char == '~' }
  claim are_brackets(chars, pairs)
}

proof fn none_opens_and_closes(char: Char) { claim not (may_open(char) and may_close(char)) }

// A definition that found no phrases would make the claims empty, so here are some that it finds.
pub proof fn phrases_are_recognized() {
  claim is_in_phrase(['(', ']', ')'], 2)
  claim is_in_phrase(['[', ' ', ')'], 1)
  claim is_in_phrase(['<', 'a', '>'], 1)
  claim is_in_phrase(['＜', 'a', '＞'], 1)
  claim is_in_phrase(['<', 'a', '-', '>', 'b', '>'], 5)

  prove without_arrows(['<', 'a', '-', '>', 'b', '>']) == ['<', 'a', '-', '~', 'b', '>']
  prove is_phrase(['<', 'a', '-', '~', 'b', '>'], :only('<'), 0, 5)
}

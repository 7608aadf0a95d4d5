// Tries the promises on trimming with generated labels.

import json
import titletrim { Heading, Rule, trim }
import unicode
import ./expectations { expect_promises, expect_promises_of_any, expect_worthwhile_headings }
import ./generators { Recipe, Sample, odd_text }
import ./helpers { rule_of }

test "labels can be rebuilt, keep a word and are only cut between words" (sample: Sample) {
  result = trim(sample.texts(), sample.options())
  expect result.labels.size == sample.labels.size
  for at, recipe in sample.labels { expect_promises(sample.make(recipe), result.labels[at]) }
}

test "later labels get the same promises, and stay different" (
  sample: Sample,
  later: List<Recipe>,
) {
  first = trim(sample.texts(), sample.options())
  expect sample.texts().map(text => first.rule.apply(text)) == first.labels

  all = (sample.labels + later).map(recipe => sample.make(recipe))
  labels = all.map(made => first.rule.apply(made.text))
  for at, made in all {
    expect_promises(made, labels[at])
    for other in 0..at {
      expect (labels[other] == labels[at]) == (all[other].text == made.text)
    }
  }
}

test "the labels' order and repeats make no difference" (sample: Sample) {
  texts = sample.texts()
  again = trim(texts.reversed() + texts.first_items(2), sample.options())
  expect again.labels[..texts.size].reversed() == trim(texts, sample.options()).labels
}

test "every heading has two different labels, and a subgroup's saves enough" (sample: Sample) {
  texts = Set.of(sample.texts().filter(text => not text.is_empty())).keys()
  expect_worthwhile_headings(texts, sample.options())
}

test "any text at all can be trimmed, and keeps the promises" (sample: Sample, extra: List<Text>) {
  texts = extra + sample.odd_texts()
  for at, label in trim(texts, sample.options()).labels {
    expect_promises_of_any(texts[at], sample.cuts_at_hyphens, label)
  }
}

type Picks = List<u8> where 1 <= it.size <= 10

// `trim` only tries the cuts that its labels suggest. This asks for every one there is.
test "no rule written by hand can break a promise" (picks: Picks, cuts_at_hyphens: Bool) {
  text = "x {odd_text(picks)}"
  var headings = List<Heading>()
  for (from, _) in unicode.char_indices(text) {
    if from > 0 {
      headings.extend([Heading { start: text[..from] }, Heading { end: text[from..] }])
    }

    for (size, _) in unicode.char_indices(text[from..].first_bytes(8)) {
      headings.push(Heading { middles: [text[from..from + size]] })
    }
  }

  for heading in headings {
    expect_promises_of_any(text, cuts_at_hyphens, rule_of(heading, cuts_at_hyphens).apply(text))
  }
}

test "a rule trims the same once it's saved and read back" (sample: Sample) {
  result = trim(sample.texts(), sample.options())
  loaded = json.decode<Rule>(json.encode_deep(result.rule))
  expect sample.texts().map(text => loaded.apply(text)) == result.labels
}

// Tries the promises on names with generated labels.

import json
import random
import titletrim { Options, Rule, trim }
import ./expectations {
  expect_cuts_at, expect_plain_captions, expect_promises_of_any, expect_worthwhile_headings,
}
import ./generators { Sample, Width, crowded_label, names_from, with_own_words }
import ./helpers { trimmed_in_two }
import ./plain_names { with_names }

// Checks that each cut, and each edge of a word in a caption, is one of the model's, and that none
// of those is inside a name.
fn expect_names_stay_whole(texts: [Text], plain: Options, width: Int?, edit rng: random.Rng) {
  options = Options { ..plain, names: names_from(texts, edit rng) }
  all = texts.map(text => with_names(with_own_words(text, options), options.names))
  result = trimmed_in_two(texts, texts.size - rng.below(min(texts.size, 3) + 1), options)
  for at, made in all {
    for name in plain_names.places(made.text, options.names) {
      expect not (made.starts() + made.ends()).any(edge => name.start < edge < name.end)
    }

    // A label's own ends aren't cuts, and may be separators.
    expect_cuts_at(
      made.text,
      made.starts() + [0],
      made.ends() + [made.text.size],
      result.labels[at],
    )
    expect_promises_of_any(made.text, options.cuts_at_hyphens, result.labels[at])
  }

  expect_plain_captions(all, result, width)

  worded = all.filter(made => not made.words.is_empty()).map(made => made.text)
  expect_worthwhile_headings(Set.of(worded).keys(), options)
}

test "no name is parted, and the other promises still hold" (
  sample: Sample,
  seed: u64,
  width: Width?,
) {
  var rng = random.new(seed)
  expect_names_stay_whole(sample.texts(), sample.options(), width, edit rng)
  expect_names_stay_whole(sample.odd_texts(), sample.options(), width, edit rng)
}

test "no name is parted among labels that often clash" (seed: u64, width: Width?) {
  var rng = random.new(seed)
  texts = List.filled_by(rng.below(20), _ => crowded_label(edit rng).text)
  options = Options { min_saving: rng.below(8), subgroup_levels: rng.below(4) }
  expect_names_stay_whole(texts, options, width, edit rng)
}

// A gap can't follow a name that ends with " …", which no other word does.
test "names that look like a part of a gap break no promise" (seed: u64, width: Width?) {
  var rng = random.new(seed)
  parts: List<Text> = ["a", "b", " …", "… ", ", ", " ", ", compared "]
  texts = List.filled_by(rng.below(8), _ => {
    List.filled_by(rng.below(10), _ => copy parts[rng.below(parts.size)]).join("")
  })

  options = Options { min_saving: rng.below(8), subgroup_levels: rng.below(4) }
  expect_names_stay_whole(texts, options, width, edit rng)
}

test "the names' order, repeats, an empty name and saving make no difference" (
  sample: Sample,
  seed: u64,
) {
  var rng = random.new(seed)
  texts = sample.texts()
  names = names_from(texts, edit rng)
  first = trim(texts, Options { ..sample.options(), names })
  again = trim(texts, Options {
    ..sample.options(),
    names: names.reversed() + [""] + names.first_items(2),
  })

  expect again.labels == first.labels
  expect json.encode_deep(again.rule) == json.encode_deep(first.rule)

  loaded = json.decode<Rule>(json.encode_deep(first.rule))
  expect texts.map(text => loaded.apply(text)) == first.labels
}

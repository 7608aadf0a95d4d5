// Tries the promises on captions with generated labels.

import random
import titletrim { Options, trim }
import unicode
import ./expectations { expect_plain_captions }
import ./generators {
  Recipe, Sample, Width, crowded_label, lookalike_label, names_from, with_own_words,
}
import ./helpers { trimmed_in_two }
import ./plain_captions { seen }
import ./plain_names { with_names }

test "captions are those of a plain model, and show only whole atoms" (
  sample: Sample,
  later: List<Recipe>,
  width: Width?,
) {
  all = (sample.labels + later).map(recipe => sample.make(recipe))
  result = trimmed_in_two(all.map(made => made.text), sample.labels.size, sample.options())
  expect_plain_captions(all, result, width)
}

test "captions that often clash are those of a plain model" (seed: u64, width: Width?) {
  var rng = random.new(seed)
  all = List.filled_by(30, _ => crowded_label(edit rng))
  options = Options { min_saving: rng.below(8), subgroup_levels: rng.below(4) }
  expect_plain_captions(
    all,
    trimmed_in_two(all.map(made => made.text), rng.below(31), options),
    width,
  )
}

test "captions look the same only if their labels do, and are those of a plain model" (
  seed: u64,
  width: Width?,
) {
  var rng = random.new(seed)
  texts = List.filled_by(30, _ => lookalike_label(edit rng))
  options = Options {
    min_saving: rng.below(8),
    subgroup_levels: rng.below(4),
    names: names_from(texts, edit rng).first_items(1),
  }

  result = trimmed_in_two(texts, rng.below(31), options)
  var label_of = Map<List<Char>, List<Char>>()
  for at, caption in result.flat(width).captions {
    expect label_of.get_or_insert(seen(caption.text), seen(texts[at])) == seen(texts[at])
  }

  all = texts.map(text => with_names(with_own_words(text, options), options.names))
  expect_plain_captions(all, result, width)
}

test "any text at all gets a caption of its own, whatever the order and the repeats" (
  sample: Sample,
  extra: List<Text>,
  width: Width?,
) {
  texts = extra + sample.odd_texts()
  result = trim(texts, sample.options())
  captions = result.flat(width).captions
  looks = captions.map(caption => seen(caption.text))
  expect captions.size == texts.size
  for at, caption in captions {
    expect caption.text.is_empty() == texts[at].is_empty()
    expect caption.is_too_wide
      == (width is some(limit) and unicode.display_width(caption.text) > limit)
    for other in 0..at {
      expect (captions[other].text == caption.text) == (texts[other] == texts[at])
      if looks[other] == looks[at] { expect seen(texts[other]) == seen(texts[at]) }
    }
  }

  again = trim(texts.reversed() + texts.first_items(2), sample.options()).flat(width)
  expect again.captions[..texts.size].reversed() == captions
}

test "captions of odd text are those of a plain model" (sample: Sample, width: Width?) {
  texts = sample.odd_texts()
  all = texts.map(text => with_own_words(text, sample.options()))
  expect_plain_captions(all, trim(texts, sample.options()), width)
}

// There are few words, so that labels often share some. "#" becomes a word that no other label has.
const words: List<Text> = ["#", "compared", "versus", "a", "(a … b)"]

// An outer heading's gap and a label's own ellipsis look the same from here.
const separators: List<Text> = [" ", " … ", " ", " ", ": "]

type Pick = Int where 0 <= it <= 4
type Recipe = List<(Pick, Pick)> where 1 <= it.size <= 4
type Recipes = List<(Recipe, Bool, Bool)> where it.size <= 12
type Saving = Int where 0 <= it <= 24

fn texts_of(recipes: Recipes) -> List<Text> {
  var texts = List<Text>()
  for at, (recipe, has_own_start, has_own_end) in recipes {
    var text = if has_own_start { "#" } else { "" }
    for (separator, word) in recipe {
      if not text.is_empty() { text.add(separators[separator]) }
      text.add(words[word])
    }

    if has_own_end { text.add(" #") }
    texts.push(text.replace("#", "n{at}"))
  }

  texts
}

// Every beginning, middle and ending that the label has, each as a heading of its own.
fn stretches_of(label: Wording) -> List<Heading> {
  var headings = List<Heading>()
  for at, word in label.words {
    if at > 0 { headings.push(Heading { start: label.text[..word.start] }) }
    if at < label.words.size - 1 { headings.push(Heading { end: label.text[word.end..] }) }
    for later in label.words[min(at + 2, label.words.size)..] {
      headings.push(Heading { middles: [label.text[word.end..later.start]] })
    }
  }

  headings
}

fn expect_no_subgroup_is_missed(texts: [Text], min_saving: Size) {
  labels = sorted_set(texts).map(text => Wording(text))
  branches = subgroups(labels, 1, Options { min_saving })
  left_out = labels.filter(label => branches.all(branch => branch.heading.shorten(label) is none))
  for stretch in left_out.flat_map(stretches_of) {
    count = left_out.count(label => stretch.shorten(label) is not none)
    if count >= 2 and stretch.saving() > 0 { expect (count - 1) * stretch.saving() < min_saving }
  }
}

test "the labels that are left out of subgroups share nothing that's worth a heading" (
  recipes: Recipes,
  min_saving: Saving,
) {
  expect_no_subgroup_is_missed(texts_of(recipes), min_saving)
}

test "no pair of short labels misses a subgroup, however their stretches overlap" {
  var texts = List<Text>(), longest: List<Text> = [""]
  for _ in 0..4 {
    longest = longest.flat_map(text => ["a", "b", "cardiovascular"].map(word => "{text} {word}"))
    texts.extend(longest.map(text => "{text[1..]}"))
  }

  for at, first in texts {
    for second in texts[..at] { expect_no_subgroup_is_missed([first, second], 10) }
  }
}

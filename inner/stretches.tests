fn stretches_of(texts: [Text], min_labels: Size = 2) -> List<(Text, Text, List<Size>)> {
  found = find(texts.map(text => Wording(text)), min_labels)
  found.map(stretch => (stretch.text, "{stretch.place}", stretch.labels)).sorted()
}

test "each stretch is as long as its labels allow" {
  labels: List<Text> = ["a b 1 m n 2 z", "a b 3 m n 4 z", "a 5 m 6 y"]
  expect stretches_of(labels) == [
    (" m ", "middle", [0, 1, 2]),
    (" m n ", "middle", [0, 1]),
    (" z", "ending", [0, 1]),
    ("a ", "beginning", [0, 1, 2]),
    ("a b ", "beginning", [0, 1]),
  ]

  expect stretches_of(labels, 3) == [(" m ", "middle", [0, 1, 2]), ("a ", "beginning", [0, 1, 2])]
}

test "words aren't shared if their places or separators differ" {
  expect stretches_of(["a 1", "2 a", "3 a 4", "a: 5", "a"]).is_empty()
  expect stretches_of(["1 [a]", "2 [a][b]"]).is_empty()
}

test "a label doesn't share a stretch with itself" {
  expect stretches_of(["1 m 2 m 3", "other"]).is_empty()
}

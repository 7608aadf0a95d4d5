test "the words that are left know where they were in the original" {
  inner = Branch { heading: Heading { middles: [" … c "], end: " e" } }
  outer = Branch {
    heading: Heading { start: "a ", middles: [" m "], end: " z" },
    branches: [inner],
  }

  rule = Rule([outer], cuts_at_hyphens: false)

  (headings, short) = rule.shorten(rule.wording_of("a b m c d e z"))
  expect headings == [outer.heading, inner.heading]
  expect short.text == "b … d"
  expect short.words.map(word => word.index) == [1, 4]
}

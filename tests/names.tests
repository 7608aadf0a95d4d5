// Examples of names to keep whole, using only what a caller can see.

import json
import titletrim { Options, Rule, trim }
import ./helpers { outline, shown }

const gdp: List<Text> = ["GDP - United States", "GDP - United Kingdom"]

test "a name stays whole in the short label" {
  expect outline(gdp, Options { names: ["United States", "United Kingdom"] })
    == ["GDP - …", "  United States", "  United Kingdom"]
  expect outline(gdp) == ["GDP - United …", "  States", "  Kingdom"]
}

test "a name in one label stops the others from sharing a part of it" {
  expect outline(["Population of North Korea", "Population of South Korea"], Options {
    names: ["South Korea"],
  }) == ["Population of …", "  North Korea", "  South Korea"]
}

test "a name goes whole into a heading" {
  expect outline(["New York rents", "New York wages"], Options { names: ["New York"] })
    == ["New York …", "  rents", "  wages"]
}

test "names that overlap count as one word" {
  expect outline(["New York Times sales", "New Delhi Times sales"], Options {
    names: ["New York", "York Times"],
  }) == ["… sales", "  New York Times", "  New Delhi Times"]
}

test "a name has to match exactly, and an empty one does nothing" {
  expect outline(["Rents in new york", "Rents in new jersey"], Options { names: ["New York", ""] })
    == ["Rents in new …", "  york", "  jersey"]
}

test "a space at a name's end has to match too" {
  expect outline(["Rents in New York", "Rents in New Jersey"], Options { names: ["New York "] })
    == ["Rents in New …", "  York", "  Jersey"]
}

test "a name isn't cut at its hyphen" {
  options = Options { cuts_at_hyphens: true, names: ["us-east"] }
  expect trim(["prod-us-east-web", "prod-us-west-web"], options).outline()
    == "prod-…-web\n  us-east\n  us-west\n"
}

test "a caption shows a name whole" {
  list = trim(["Costa Rica exports by year", "Chile imports"], Options { names: ["Costa Rica"] })
  expect shown(list.flat(10)) == ["Costa Rica… (too wide)", "Chile…"]
}

test "a clash brings back a whole name" {
  options = Options { subgroup_levels: 0, names: ["New York", "New Delhi"] }
  list = trim(["Flights to New York today", "Flights to New Delhi today", "Home"], options)
  expect shown(list.flat(10))
    == ["Flights … New York… (too wide)", "Flights … New Delhi… (too wide)", "Home"]
}

test "a caption drops a name whole" {
  expect shown(trim(["Tea of Sri Lanka", "Other"], Options { names: ["Sri Lanka"] }).flat(12))
    == ["Tea of…", "Other"]
}

test "a caption can stop at a mark inside a word, unless the word is a name" {
  labels: List<Text> = ["P!nk live in Berlin", "Other"]
  expect shown(trim(labels).flat(5))[0] == "P!nk…"
  expect shown(trim(labels).flat(4))[0] == "P…"
  expect shown(trim(labels, Options { names: ["P!nk"] }).flat(4))[0] == "P!nk… (too wide)"
}

test "a name's closing mark doesn't go in a heading" {
  expect outline(["Ask Yahoo!", "Ask Wham!"], Options { names: ["Yahoo!"] })
    == ["Ask …", "  Yahoo!", "  Wham!"]
}

test "a name with no word in it is never all that's left of a label" {
  expect outline(["Live: !!!", "Live: Queen"], Options { names: ["!!!"] })
    == ["Live: !!!", "Live: Queen"]
}

test "a name that ends like a gap doesn't leave another label alone under a heading" {
  labels: List<Text> = [
    "Wait …, compared directly with milk",
    "Rain, compared directly with snow",
    "Other",
  ]
  expect outline(labels, Options { names: ["Wait …"] }) == labels
  expect outline(labels + ["Ice, compared directly with fog"], Options { names: ["Wait …"] })
    == [labels[0], "Other", "…, compared directly with …", "  Rain … snow", "  Ice … fog"]
}

// The third label has the word "Breakfast,", since a mark follows its comma.
test "a label that fits a heading by other words joins it, but can't make it save enough" {
  labels: List<Text> = ["Breakfast, a", "Breakfast, b", "Breakfast, - c", "Other"]
  expect outline(labels, Options { names: ["- c"], min_saving: 11 })
    == ["Other", "Breakfast, …", "  a", "  b", "  - c"]
  expect outline(labels, Options { names: ["- c"], min_saving: 12 }) == labels
}

test "a later label keeps a name that the first ones didn't have, even after the rule is saved" {
  rule = trim(gdp, Options { names: ["United Arab Emirates"] }).rule
  loaded = json.decode<Rule>(json.encode_deep(rule))
  for later in [rule, loaded] {
    expect later.apply("GDP - United Provinces").short == "Provinces"
    expect later.apply("GDP - United Arab Emirates").short == "GDP - United Arab Emirates"
  }
}

test "a rule is saved with its names in order, and with no such field if it has none" {
  expect json.encode_deep(trim([], Options { names: ["b c", "", "a", "b c"] }).rule)
    == `{"cuts_at_hyphens":false,"names":["a","b c"],"branches":[]}`

  expect json.encode_deep(trim([], Options { names: [""] }).rule)
    == `{"cuts_at_hyphens":false,"branches":[]}`
}

test "a rule that was written by hand may have any list of names" {
  loaded = json.decode<Rule>(
    `{"cuts_at_hyphens":false,"names":["a z","","z","a b","a z"],"branches":[{"heading":{"start":"a "}}]}`
  )

  expect ["a b", "a m", "a z"].map(label => loaded.apply(label).short) == ["a b", "m", "a z"]
}

test "a rule that was read with an empty list of names is saved with one, unless it was null" {
  (written, saved) =
    each((`"names":[],`, `"names":[],`), (`"names":[""],`, `"names":[],`), (`"names":null,`, ""))
  loaded = json.decode<Rule>(`{"cuts_at_hyphens":false,` + written + `"branches":[]}`)
  expect json.encode_deep(loaded) == `{"cuts_at_hyphens":false,` + saved + `"branches":[]}`
}

data Chart is json.Json { title: Text, rule: Rule }

test "a rule can be saved inside a caller's own record" {
  saved = json.encode_deep(Chart { title: "GDP", rule: trim([], Options { names: ["a b"] }).rule })
  expect saved == `{"title":"GDP","rule":{"cuts_at_hyphens":false,"names":["a b"],"branches":[]}}`
  expect json.encode_deep(json.decode<Chart>(saved)) == saved
}

test "1,000 names are kept whole in 10,000 labels" {
  names = List.filled_by(1000, at => "North Site {at} Depot")
  labels = List.filled_by(10_000, at => "Output in {2000 + at / 1000}: {names[at % 1000]}")
  for at, label in trim(labels, Options { names }).labels {
    expect label.headings.map(heading => "{heading}") == ["Output in …", "…: {names[at % 1000]}"]
  }
}

// Examples of captions, using only what a caller can see.

import json
import titletrim { FlatList, Heading, Label, Options, Rule, trim }
import ./helpers { rule_of, shown, title_of, trimmed_by }

test "one odd label costs the list its title, but not its trimming" {
  list = trim(["Revenue 2020", "Revenue 2021", "Revenue 2022", "Total"]).flat()
  expect shown(list) == ["2020", "2021", "2022", "Total"]
  expect list.title is none
}

test "a later label counts like the rest" {
  var years = trim(["Revenue 2020", "Revenue 2021", ""])
  expect shown(years.flat()) == ["2020", "2021", ""]
  expect title_of(years.flat()) == "Revenue …"

  years.add("2020")
  expect shown(years.flat()) == ["Revenue 2020", "2021", "", "2020"]
  expect years.flat().title is none
}

test "a clash brings back a word of a heading, and a repeat isn't one" {
  list = trim([
    "Otters - Wikipedia",
    "Herons - Wikipedia",
    "Otters - YouTube",
    "Jazz - YouTube",
    "Jazz - YouTube",
    "Settings",
  ]).flat()

  expect shown(list)
    == ["Otters - Wikipedia", "Herons", "Otters - YouTube", "Jazz", "Jazz", "Settings"]

  expect list.title is none
}

const survey: List<Text> = [
  "How satisfied are you with your stay - Breakfast",
  "How satisfied are you with your stay - Room size",
  "How satisfied are you with your stay - Pool",
  "How important is each of these - Breakfast",
  "How important is each of these - Room size",
  "How important is each of these - Parking",
]

test "an item under two questions gets the first word in which they differ" {
  list = trim(survey).flat()
  expect title_of(list) == "How …"
  expect shown(list) == [
    "satisfied … Breakfast",
    "satisfied … Room size",
    "Pool",
    "important … Breakfast",
    "important … Room size",
    "Parking",
  ]
}

test "labels with no word are shown whole, and give no title" {
  expect trim([]).flat() == FlatList { title: none, captions: [] }

  list = trimmed_by(rule_of(Heading {}), ["", " - ", "?"]).flat()
  expect shown(list) == ["", " - ", "?"]
  expect list.title is none
}

test "labels whose words are all alike are shown whole" {
  list = trimmed_by(rule_of(Heading { start: "• " }), ["• Home", "Home", "• Away"]).flat()
  expect shown(list) == ["• Home", "Home", "Away"]
}

test "a label that has ended is unlike one that hasn't" {
  list = trimmed_by(rule_of(Heading { end: " - My Docs" }), ["Plan - My Docs", "Plan"]).flat()
  expect shown(list) == ["Plan - My", "Plan"]
}

test "a mark at a label's end is shown only if the short label has it" {
  expect shown(trimmed_by(rule_of(Heading { start: "Is it " }), ["Is it hot?", "hot?"]).flat())
    == ["Is … hot?", "hot?"]

  expect shown(trimmed_by(rule_of(Heading { end: " today?" }), ["• hot today?", "• hot"]).flat())
    == ["• hot today", "• hot"]
}

test "a word from a middle goes in its gap" {
  list = trimmed_by(rule_of(Heading { middles: [" for region "] }), ["1 for region N", "1 … N"])
  expect shown(list.flat()) == ["1 for … N", "1 … N"]
}

test "with no clash, a caption is the short label, even where a middle had no word" {
  expect shown(trimmed_by(rule_of(Heading { middles: [", "] }), ["a, b\nc"]).flat()) == ["a … b\nc"]
}

test "a saved rule gives captions, with the words that it finds" {
  saved =
    json.encode_deep(trim(["prod-eu-web", "prod-us-db"], Options { cuts_at_hyphens: true }).rule)
  list = trimmed_by(json.decode<Rule>(saved), ["prod-eu-db", "eu-db", "prod-asia"]).flat()
  expect shown(list) == ["prod-eu-db", "eu-db", "asia"]
}

test "a label that the rule didn't make still gets a caption" {
  var list = trim(["Revenue 2020", "Revenue 2021"])
  list.labels.push(Label { headings: [], short: "Revenue 2020" })
  list.labels.push(Label { headings: [Heading { start: "Pre" }], short: "view" })
  list.labels.push(Label { headings: [Heading { middles: [" or "] }], short: "no gap" })
  expect shown(list.flat()) == ["2020", "2021", "2020", "Preview", "no gap"]
}

test "words are dropped to fit a width, but not those that tell labels apart" {
  list = trim(survey).flat(width: 20)
  expect title_of(list) == "How …"
  expect shown(list) == [
    "satisfied … Breakfast (too wide)",
    "satisfied … Room…",
    "Pool",
    "important … Breakfast (too wide)",
    "important … Room…",
    "Parking",
  ]
}

test "a clash that dropping makes is settled too" {
  tasks = trim(
    ["Fix crash on start", "Fix crash on exit", "Add dark mode to the editor", "Home"],
    Options { subgroup_levels: 0 },
  )

  expect shown(tasks.flat(16)) == ["Fix … start", "Fix crash … exit", "Add dark mode…", "Home"]
  expect shown(tasks.flat(10)) == ["Fix … start (too wide)", "Fix … exit", "Add dark…", "Home"]
  expect tasks.flat(each(16, 10)).title is none
}

test "a word, a number or a phrase is dropped whole, and the first is kept at any width" {
  mixed = trim([
    "Photosynthesis in plants",
    "Sales (net, in USD) by year",
    "Up 12 500 units",
    "東京 天気 予報",
  ])
  expect shown(mixed.flat(8)) == ["Photosynthesis… (too wide)", "Sales…", "Up…", "東京…"]
  expect shown(mixed.flat(0))
    == ["Photosynthesis…", "Sales…", "Up…", "東京…"].map(text => "{text} (too wide)")

  expect mixed.flat(each(8, 0)).title is none
}

test "labels that differ only in their separators are shown whole, and marked" {
  list = trim(["Total: net sales", "Total - net sales", "Other things here"]).flat(10)
  expect shown(list) == ["Total: net sales (too wide)", "Total - net sales (too wide)", "Other…"]
  expect list.title is none
}

test "no width is refused, and a label with no word is marked like any other" {
  odd = trim(["", "---", "a b"])
  expect shown(odd.flat(Int.max_value())) == ["", "---", "a b"]
  expect shown(odd.flat(0)) == ["", "--- (too wide)", "a… (too wide)"]
  expect shown(odd.flat(each(-1, Int.min_value())))
    == [" (too wide)", "--- (too wide)", "a… (too wide)"]
}

test "the marks at a label's ends count toward the width, and go only with their word" {
  asked = trim(["• Is it hot?", "Why?"])
  expect shown(asked.flat(12)) == ["• Is it hot?", "Why?"]
  expect shown(asked.flat(11)) == ["• Is it…", "Why?"]
  expect shown(asked.flat(3)) == ["• Is… (too wide)", "Why? (too wide)"]
}

test "only the labels in a clash are compared, and settling it can take several rounds" {
  names = trim(["a_b_c_long", "a_b_d_long", "a_b_d_other", "z"], Options { subgroup_levels: 0 })
  expect shown(names.flat(6)) == ["a_b_c…", "a … long (too wide)", "a … other (too wide)", "z"]
  expect shown(names.flat(4))
    == ["a … c… (too wide)", "a … d_long (too wide)", "a … d_other (too wide)", "z"]
}

test "a label's own ellipsis can clash with one for dropped words" {
  expect shown(trim(["Loading…", "Loading more", "z"]).flat(8))
    == ["Loading…", "Loading more (too wide)", "z"]
}

test "10,000 labels that all clash at first are told apart" {
  labels =
    List.filled_by(10_000, at => "Survey of site {at / 100} on day {at / 10 % 10} room {at % 10}")
  list = trim(labels + ["Total"], Options { subgroup_levels: 0 }).flat(12)
  expect Set.of(list.captions.map(caption => caption.text)).size == 10_001
  expect list.captions[1234].text == "Survey … 12 … 3 … 4"
}

test "a label of 30,000 words is fitted in good time" {
  list = trim(["a ".repeat(30_000) + "z", "b"]).flat(30_000)
  expect shown(list) == ["a ".repeat(14_999) + "a…", "b"]
}

test "captions that would differ only in a last space or an accent's encoding are told apart" {
  (first, second) = each(("Pool ", "Pool"), ("Caf\u{e9}", "Cafe\u{301}"))
  list = trim([
    "How satisfied are you with your stay - {first}",
    "How satisfied are you with your stay - Breakfast",
    "How important is each of these - {second}",
    "How important is each of these - Parking",
  ]).flat()

  expect shown(list) == ["satisfied … {first}", "Breakfast", "important … {second}", "Parking"]
}

test "a byte-order mark doesn't tell two captions apart" {
  expect shown(trim(["\u{feff}Q1 score for June", "Q1 total in May"]).flat(4))
    == ["\u{feff}Q1 score… (too wide)", "Q1 total… (too wide)"]
}

test "words that look the same count as alike when a clash is settled" {
  other = each("Cafe\u{301}", "Ca\u{ad}f\u{e9}")
  expect shown(trim(["Caf\u{e9} menu today", "{other} prices today", "z"]).flat(5))
    == ["Caf\u{e9} menu… (too wide)", "{other} prices… (too wide)", "z"]
}

test "labels that look the same are shown whole if their captions clash" {
  expect shown(trim(["Rooms - Pool ", "Rooms - Pool", "Rooms - Bar"]).flat())
    == ["Rooms - Pool ", "Rooms - Pool", "Bar"]
}

test "labels that look the same keep their captions if those don't clash" {
  list = trimmed_by(rule_of(Heading { start: "Rooms - " }), ["Rooms - Pool", " Rooms - Pool"])
  expect shown(list.flat()) == ["Pool", " Rooms - Pool"]
}

test "a caption is told apart from labels that look the same and are already whole" {
  list = trimmed_by(rule_of(Heading { end: " - My Docs" }), [
    "Plan - My ", " Plan - My", "Plan - My Docs", "Plan",
  ])

  expect shown(list.flat()) == ["Plan - My ", " Plan - My", "Plan - My Docs", "Plan"]
}

test "a caption can lose a subgroup's negation, unless subgroups are off" {
  labels = ["= paid", "= open", "!= paid", "!= open"].map(rest => "Orders where status {rest}")
  expect shown(trim(labels).flat()) == ["status = paid", "status = open", "paid", "open"]
  expect title_of(trim(labels).flat()) == "Orders where …"
  expect shown(trim(labels, Options { subgroup_levels: 0 }).flat())
    == ["status = paid", "status = open", "status != paid", "status != open"]
}

test "a legend that varies in two ways can lose one of them, unless subgroups are off" {
  labels = ["female", "male"].flat_map(sex => {
    ["Costa Rica", "Japan"].map(country => "Life expectancy at birth, {sex} (years) - {country}")
  })

  expect shown(trim(labels).flat()) == ["female", "female … Japan", "male", "male … Japan"]
  expect shown(trim(labels, Options { subgroup_levels: 0 }).flat())
    == ["female … Costa Rica", "female … Japan", "male … Costa Rica", "male … Japan"]
}

test "a doubled space between words tells two captions apart" {
  expect shown(trim(["Rooms - Big pool", "Rooms - Big  pool", "Rooms - Bar"]).flat())
    == ["Big pool", "Big  pool", "Bar"]
}

test "a tab counts as no columns" {
  expect shown(trim(["a\tb\tc\td", "z"]).flat(4)) == ["a\tb\tc\td", "z"]
}

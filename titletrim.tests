import json
import random

// Shows a label as its headings and then its short text.
fn shown(label: Label) -> Text {
  (label.headings.map(each_heading => "{each_heading}") + [label.short]).join(" ▸ ")
}

fn trimmed(labels: [Text], options: Options = Options {}) -> List<Text> {
  result = trim(labels, options)
  expect result.labels.filter_map(label => label.rebuild()) == labels
  result.labels.map(shown)
}

test "a shared beginning and ending are lifted" {
  expect trimmed(["How was the food today?", "How was the room service today?"])
    == ["How was the … today? ▸ food", "How was the … today? ▸ room service"]

  expect trimmed(["Wham! - YouTube", "Queen - YouTube"])
    == ["… - YouTube ▸ Wham!", "… - YouTube ▸ Queen"]

  expect trimmed(["Q1_a", "Q1_b"]) == ["Q1_… ▸ a", "Q1_… ▸ b"]
}

test "shared letters and digits aren't shared wording" {
  expect trimmed(["Build 1.20", "Build 1.21"]) == ["Build … ▸ 1.20", "Build … ▸ 1.21"]
  expect trimmed(["Sales (net a)", "Sales (net b)"]) == ["Sales … ▸ (net a)", "Sales … ▸ (net b)"]
  expect trimmed(["Temp -5", "Temp -7"]) == ["Temp … ▸ -5", "Temp … ▸ -7"]
  expect trimmed(["Preview", "Prepare"]) == ["Preview", "Prepare"]
}

test "a phrase in angle brackets isn't cut, if they're wide or it holds an arrow" {
  (first, second) = each(
    ("＜重要 会議＞", "＜重要 休日＞"),
    ("≪新作 映画≫", "≪新作 音楽≫"),
    ("<a -> b>", "<a -> c>"),
    ("<a <= b>", "<c <= b>"),
  )

  expect trimmed(["Notes {first}", "Notes {second}"]) == ["Notes … ▸ {first}", "Notes … ▸ {second}"]
}

test "a number isn't cut from its exponent, its fraction, its sign or its first digits" {
  (first, second) = each(
    ("1.e-5", "1.e-6"),
    ("5.e3", "6.e3"),
    ("1 1/2", "1 3/4"),
    ("1 ½", "1 ¾"),
    ("-½", "-¼"),
    ("-US$5", "-US$7"),
    ("R1\u{a0}000", "R1\u{a0}500"),
    ("3.141\u{202f}59", "3.141\u{202f}60"),
    ("３・１４", "３・１５"),
  )

  expect trimmed(["size={first}", "size={second}"]) == ["size=… ▸ {first}", "size=… ▸ {second}"]
}

test "a number isn't cut after the Arabic number sign" {
  expect trimmed(["n \u{600}١,٠٠٠", "n \u{600}١,٥٠٠"])
    == ["n … ▸ \u{600}١,٠٠٠", "n … ▸ \u{600}١,٥٠٠"]
}

test "an abbreviation isn't cut from its last period" {
  expect trimmed(["Made in U.S.A., 2020", "Made in U.K., 2020"])
    == ["Made in …, 2020 ▸ U.S.A.", "Made in …, 2020 ▸ U.K."]
}

test "an abbreviation isn't cut at a period, whatever comes next" {
  (first, second) = each(
    ("M.Sc.", "M.Ed."),
    ("B.Tech", "B.Eng"),
    ("Dr.med.", "Dr.phil."),
    ("U.S.A.[1]", "U.K.[1]"),
    ("U.S.'s", "U.K.'s"),
    ("U.S.-based", "U.S.-born"),
    ("Dipl.-Ing.", "Dipl.-Kfm."),
    ("Inc.®", "Ltd.®"),
  )

  expect trimmed(["Staff: {first}", "Staff: {second}"])
    == ["Staff: … ▸ {first}", "Staff: … ▸ {second}"]
}

test "a name keeps its exclamation mark before a colon" {
  expect trimmed(["Wham!: live", "Yahoo!: live", "Queen: live"])
    == ["…: live ▸ Wham!", "…: live ▸ Yahoo!", "…: live ▸ Queen"]
}

test "punctuation alone makes no heading" {
  expect trimmed(["- Why?", "- How?"]) == ["- Why?", "- How?"]
}

test "a shared word isn't lifted if the separators beside it differ" {
  expect trimmed(["Revenue: North", "Revenue - South"]) == ["Revenue: North", "Revenue - South"]
}

test "Japanese with no spaces or punctuation isn't cut" {
  expect trimmed(["東京都の人口", "東京都の面積"]) == ["東京都の人口", "東京都の面積"]
}

test "a symbol on its own can be a short label" {
  expect trimmed(["Growth in %", "Growth in USD"]) == ["Growth in … ▸ %", "Growth in … ▸ USD"]
}

test "every label keeps a word" {
  expect trimmed(["Annual report", "Annual report draft"])
    == ["Annual … ▸ report", "Annual … ▸ report draft"]

  expect trimmed(["New - My Docs", "New - Old - My Docs"])
    == ["… - My Docs ▸ New", "… - My Docs ▸ New - Old"]
}

test "a closing quotation mark isn't left as all that there is of a label" {
  expect trimmed([`Play "Who are you?" - YouTube`, `Play "Who are you?" live - YouTube`])
    == [`Play "Who are … - YouTube ▸ you?"`, `Play "Who are … - YouTube ▸ you?" live`]
}

test "a label keeps a word where the shared beginning touches the shared ending" {
  expect trimmed(["Q1[the food]", "Q1[2][the food]"]) == ["…[the food] ▸ Q1", "…[the food] ▸ Q1[2]"]
  expect trimmed(["Question[a]", "Question[2][a]"]) == ["Question… ▸ [a]", "Question… ▸ [2][a]"]
}

test "with fewer than two different labels, nothing is trimmed" {
  expect trimmed([]).is_empty()
  expect trimmed(["Inbox - Mail"]) == ["Inbox - Mail"]
  expect trimmed(["Inbox - Mail", "Inbox - Mail"]) == ["Inbox - Mail", "Inbox - Mail"]
}

test "repeats and blank labels keep their places" {
  expect trimmed(["Q1 b", "", "Q1 a", " - ", "Q1 b"])
    == ["Q1 … ▸ b", "", "Q1 … ▸ a", " - ", "Q1 … ▸ b"]
}

test "hyphens are cut only on request" {
  expect trimmed(["Non-smoker", "Non-drinker"]) == ["Non-smoker", "Non-drinker"]
  expect trimmed(["prod-eu", "prod-us"], Options { cuts_at_hyphens: true })
    == ["prod-… ▸ eu", "prod-… ▸ us"]
}

test "a non-breaking hyphen and a fullwidth colon aren't cut either" {
  expect trimmed(["Non\u{2011}smoker", "Non\u{2011}drinker"])
    == ["Non\u{2011}smoker", "Non\u{2011}drinker"]

  expect trimmed(["開始 12：30", "開始 12：45"]) == ["開始 … ▸ 12：30", "開始 … ▸ 12：45"]
}

test "the rule trims a later label if it fits, and otherwise leaves it whole" {
  saved = trim(["Cats - Wikipedia", "Dogs - Wikipedia"]).rule
  expect shown(saved.apply("Sea otters - Wikipedia")) == "… - Wikipedia ▸ Sea otters"
  label = each("Wikipedia", " - Wikipedia", "Cats - Wikipedians", "Cats", "")
  expect saved.apply(label) == Label { headings: [], short: label }
}

test "shared middles are lifted" {
  labels: List<Text> = ["Sales in 2020 for region North", "Sales in 2021 for region Far South"]
  expect trimmed(labels)
    == ["Sales in … for region … ▸ 2020 … North", "Sales in … for region … ▸ 2021 … Far South"]

  expect trimmed(labels, Options { lifts_middles: false })
    == ["Sales in … ▸ 2020 for region North", "Sales in … ▸ 2021 for region Far South"]

  expect trimmed(["A versus B versus C measured in kg", "D versus E versus F measured in g"]) == [
    "… versus … versus … measured in … ▸ A … B … C … kg",
    "… versus … versus … measured in … ▸ D … E … F … g",
  ]
}

test "a middle that's barely longer than its gap stays" {
  expect trimmed(["Rome and Oslo", "Lima and Bern"]) == ["Rome and Oslo", "Lima and Bern"]
}

test "a middle is lifted from 6 columns up, however many bytes it has" {
  short = each(" for ", " für ", " для ", " 東a ")
  expect trimmed(["a{short}b", "c{short}d"]) == ["a{short}b", "c{short}d"]
  long = each(" with ", " 東京 ")
  expect trimmed(["a{long}b", "c{long}d"]) == ["…{long}… ▸ a … b", "…{long}… ▸ c … d"]
}

test "of two middles in different orders, the longer is lifted" {
  expect trimmed(["a before b long after c", "d long after e before f"])
    == ["… long after … ▸ a before b … c", "… long after … ▸ d … e before f"]

  expect trimmed(["a long after b before c", "d before e long after f"])
    == ["… long after … ▸ a … b before c", "… long after … ▸ d before e … f"]
}

test "a middle stays if a label's own ellipsis would be taken for its gap" {
  expect trimmed(["Poll: a … b versus c", "Poll: a2 versus d"])
    == ["Poll: … ▸ a … b versus c", "Poll: … ▸ a2 versus d"]
}

test "labels that share a stretch form a subgroup, and the others stay whole" {
  expect trimmed([
    "Cats - Wikipedia", "Jazz - YouTube", "Settings", "Dogs - Wikipedia", "Funk - YouTube",
  ])
    == [
      "… - Wikipedia ▸ Cats",
      "… - YouTube ▸ Jazz",
      "Settings",
      "… - Wikipedia ▸ Dogs",
      "… - YouTube ▸ Funk",
    ]
}

test "a subgroup can share just a middle" {
  expect trimmed(["Tea compared directly with milk", "Rain compared directly with snow", "Other"])
    == [
      "… compared directly with … ▸ Tea … milk",
      "… compared directly with … ▸ Rain … snow",
      "Other",
    ]
}

test "a label that can't give up a middle doesn't cost the others their subgroup" {
  labels: List<Text> = [
    "Tea compared directly with milk",
    "Rain compared directly with snow",
    "Hm … ice compared directly with fog",
  ]

  expect trimmed(labels) == [
    "… compared directly with … ▸ Tea … milk",
    "… compared directly with … ▸ Rain … snow",
    "Hm … ice compared directly with fog",
  ]
}

test "a short beginning that runs into a long middle doesn't cost its labels their subgroup" {
  expect trimmed(["A cardiovascular study", "A second cardiovascular trial", "Other"])
    == ["… cardiovascular … ▸ A … study", "… cardiovascular … ▸ A second … trial", "Other"]
}

test "a subgroup has to save enough" {
  labels: List<Text> = ["Sales a 2020", "Sales b 2020", "Other"]
  expect trimmed(labels, Options { min_saving: 11 })
    == ["Sales … 2020 ▸ a", "Sales … 2020 ▸ b", "Other"]

  expect trimmed(labels, Options { min_saving: 12 }) == labels
  expect trimmed(labels + ["Sales c 2020"], Options { min_saving: 22 })[0] == "Sales … 2020 ▸ a"
  expect trimmed(labels + labels, Options { min_saving: 12 }) == labels + labels
}

test "a saving is in columns, and each gap costs 5" {
  // Each of these saves 8 columns.
  (first, second) = each(
    ("Привет: a", "Привет: b"),
    ("a: Привет", "b: Привет"),
    ("東京都: a", "東京都: b"),
    ("a: 東京都", "b: 東京都"),
    ("a по сравнен. b", "c по сравнен. d"),
    ("a versus b measured c", "d versus e measured f"),
  )

  labels: List<Text> = [first, second, "Other"]
  expect trim(labels, Options { min_saving: 8 }).labels[0].headings.size == 1
  expect trimmed(labels, Options { min_saving: 9 }) == labels
}

test "by default a subgroup has to save 10 columns" {
  expect trimmed(["Revenue: a", "Revenue: b", "Other"])[0] == "Revenue: a"
  expect trimmed(["Revenues: a", "Revenues: b", "Other"])[0] == "Revenues: … ▸ a"
}

test "a label joins the subgroup that saves most columns, and not bytes or characters" {
  any_saving = Options { min_saving: 0 }
  expect trimmed(["Привет: a - Wikipedia", "Привет: b", "c - Wikipedia"], any_saving)
    == ["… - Wikipedia ▸ Привет: a", "Привет: b", "… - Wikipedia ▸ c"]

  expect trimmed(["Wikipedia - a: Привет", "b: Привет", "Wikipedia - c"], any_saving)
    == ["Wikipedia - … ▸ a: Привет", "b: Привет", "Wikipedia - … ▸ c"]

  expect trimmed(["東京都港区: a - Notes", "東京都港区: b", "c - Notes"], any_saving)
    == ["東京都港区: … ▸ a - Notes", "東京都港区: … ▸ b", "c - Notes"]
}

test "a subgroup is chosen by one stretch, even if two together would save more" {
  labels: List<Text> = [
    "Monthly report North Eastern Territories by product line",
    "Monthly report South by product line",
    "Budget North Eastern Territories summary",
  ]

  expect trimmed(labels) == [
    "… North Eastern Territories … ▸ Monthly report … by product line",
    "Monthly report South by product line",
    "… North Eastern Territories … ▸ Budget … summary",
  ]
}

test "a middle pays for its gap when it competes for a label" {
  expect trimmed(["Budget: a compared b", "Budget: c", "d compared e"], Options { min_saving: 0 })
    == ["Budget: … ▸ a compared b", "Budget: … ▸ c", "d compared e"]
}

test "a later label that fits two subgroups goes under the one that saves more" {
  saved = trim(["Homework: a", "Homework: b", "c - Wikipedia", "d - Wikipedia"]).rule
  expect shown(saved.apply("Homework: e")) == "Homework: … ▸ e"
  expect shown(saved.apply("Homework: e - Wikipedia")) == "… - Wikipedia ▸ Homework: e"
}

test "a label that's just the shared stretch stays outside the subgroup" {
  expect trimmed(["Satisfaction", "Satisfaction: food", "Satisfaction: room"])
    == ["Satisfaction", "Satisfaction: … ▸ food", "Satisfaction: … ▸ room"]
}

test "a whole question beats the first word that it shares with another" {
  stems = ["How often do you use ", "How happy are you with "]
  labels = stems.flat_map(stem => ["a", "b", "c", "d", "e", "f"].map(item => "{stem}{item}?"))
  result = trimmed(labels + ["Age"])
  expect result[0] == "How often do you use …? ▸ a"
  expect result[11] == "How happy are you with …? ▸ f"
}

test "subgroups nest as deeply as the caller allows" {
  labels: List<Text> = [
    "Poll: Your hotel stay - Breakfast: eggs",
    "Poll: Your hotel stay - Breakfast: tea",
    "Poll: Your hotel stay - Room",
    "Poll: Your hotel stay - Pool",
    "Poll: Age",
  ]

  expect trimmed(labels)[0] == "Poll: … ▸ Your hotel stay - … ▸ Breakfast: … ▸ eggs"
  expect trimmed(labels, Options { subgroup_levels: 1 })[0]
    == "Poll: … ▸ Your hotel stay - … ▸ Breakfast: eggs"

  expect trimmed(labels, Options { subgroup_levels: 0 })[0]
    == "Poll: … ▸ Your hotel stay - Breakfast: eggs"
}

test "a subgroup that saves more doesn't pull its labels out of a wider one" {
  labels: List<Text> = [
    "Quarterly planning notes for team Red - Google Docs",
    "Quarterly planning notes for team Blue - Google Docs",
    "Recipes - Google Docs",
    "Settings",
  ]

  expect trimmed(labels) == [
    "… - Google Docs ▸ Quarterly planning notes for team … ▸ Red",
    "… - Google Docs ▸ Quarterly planning notes for team … ▸ Blue",
    "… - Google Docs ▸ Recipes",
    "Settings",
  ]

  // The wider one has to save each label `min_saving`, and " - Google Docs" is 14 columns.
  expect trimmed(labels, Options { min_saving: 14 }) == trimmed(labels)
  expect trimmed(labels, Options { min_saving: 15 })[2] == "Recipes - Google Docs"

  // With no room to nest, the larger saving wins.
  expect trimmed(labels, Options { subgroup_levels: 1 })[0]
    == "Quarterly planning notes for team … - Google Docs ▸ Red"
}

const tabs: List<Text> = [
  "Reading list for March - Google Docs",
  "Otters - Wikipedia",
  "Recipes - Google Docs",
  "Settings",
  "Herons - Wikipedia",
  "Reading list for April - Google Docs",
]

test "groups come in the order of an outline" {
  result = trim(tabs)
  expect result.groups().map(group => (group.headings.size, group.positions))
    == [(0, [3]), (1, [2]), (2, [0, 5]), (1, [1, 4])]

  expect result.outline().lines() == [
    "Settings",
    "… - Google Docs",
    "  Recipes",
    "  Reading list for …",
    "    March",
    "    April",
    "… - Wikipedia",
    "  Otters",
    "  Herons",
  ]

  expect trim([]).groups().is_empty()
}

test "a heading whose labels are all in subgroups still has a group" {
  result = trim(["Q1 Breakfast: a", "Q1 Breakfast: b", "Q1 Reception: a", "Q1 Reception: b"])
  expect result.outline() == "Q1 …\n  Breakfast: …\n    a\n    b\n  Reception: …\n    a\n    b\n"
}

test "a line break in a label doesn't start a line of the outline" {
  result = trim(["How happy are you?\r\nFood", "How happy are you?\r\nRoom\n(1-5)", "Age"])
  expect result.outline().lines() == ["Age", "How happy are you?↵…", "  Food", "  Room↵(1-5)"]
  expect result.labels[1].short == "Room\n(1-5)"
}

test "an added label joins its group, and the others stay as they were" {
  var result = trim(tabs)
  result.add("Reading list for May - Google Docs")
  expect result.labels[..6] == trim(tabs).labels
  expect result.labels[6].short == "May" and result.groups()[2].positions == [0, 5, 6]
}

test "a rule can be saved as JSON, and keeps its way of cutting" {
  result = trim(["prod-eu", "prod-us"], Options { cuts_at_hyphens: true })
  saved = json.encode_deep(result.rule)
  expect saved
    == `{"cuts_at_hyphens":true,"branches":[{"heading":{"start":"prod-","middles":[],"end":""},"branches":[]}]}`
  expect json.decode<Rule>(saved).apply("prod-asia").short == "asia"
  expect json.decode<Rule>("\{}") fails json.Error { .. }
}

test "saved labels can still be rebuilt" {
  loaded = json.decode<List<Label>>(json.encode(trim(tabs).labels))
  expect loaded.filter_map(label => label.rebuild()) == tabs
}

test "a rule that was written by hand can't split a word or empty a label" {
  loaded = json.decode<Rule>(
    `{"cuts_at_hyphens":false,"branches":[{"heading":{"start":"Pre"}},{"heading":{"end":"All"}}]}`
  )

  label = each("Preview", "Pre", "All", " All")
  expect loaded.apply(label) == Label { headings: [], short: label }
}

test "a rule's unknown fields are ignored" {
  loaded = json.decode<Rule>(
    `{"cuts_at_hyphens":false,"name":["a b"],"branches":[{"heading":{"start":"a ","ends":" c"}}]}`
  )

  expect loaded.apply("a b c").short == "b c"
}

test "a rule cuts at hyphens only if it says so, whatever its headings are" {
  branches = `"branches":[{"heading":{"start":"Non-"}}]`
  keeps = json.decode<Rule>("\{\"cuts_at_hyphens\":false,{branches}}")
  cuts = json.decode<Rule>("\{\"cuts_at_hyphens\":true,{branches}}")
  expect shown(keeps.apply("Non-smoker")) == "Non-smoker"
  expect shown(cuts.apply("Non-smoker")) == "Non-… ▸ smoker"
}

test "borrowed labels can be trimmed too" {
  expect trim("Sales North\nSales South".lines()).outline() == "Sales …\n  North\n  South\n"
}

test "a survey of 2,000 columns gets a heading for each question" {
  var labels = List<Text>()
  for question in 0..400 {
    for item in ["food", "room", "staff", "price", "view"] {
      labels.push("Q{question}. What did you think on visit {question}? - {item}")
    }
  }

  result = trim(labels, Options { lifts_middles: false })
  expect result.labels.filter_map(label => label.rebuild()) == labels
  expect result.groups().size == 400
  expect result.groups().all(group => group.positions.size == 5)

  // The wording that all the questions share is lifted first, and each is then a subgroup.
  expect shown(trim(labels).labels[36]) == "… What did you think on visit … ▸ Q7. … 7? - … ▸ room"
}

test "two long lists that share hundreds of middles are trimmed in good time" {
  var rng = random.new(1)
  labels = List.filled_by(2, _ => List.filled_by(4000, _ => "{rng.below(2)}").join(", "))
  result = trim(labels)
  expect result.labels.filter_map(label => label.rebuild()) == labels
  expect result.labels[0].headings[0].middles.size > 10
}

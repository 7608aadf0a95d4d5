// Shows a label as its headings and then its short text.
fn shown(label: Label) -> Text {
  (label.headings.map(each_heading => "{each_heading}") + [label.short]).join(" ▸ ")
}

fn trimmed(labels: [Text], options: Options = Options {}) -> List<Text> {
  result = trim(labels, options)
  expect result.labels.filter_map(label => label.rebuild()) == labels
  result.labels.map(shown)
}

test "a shared beginning and ending are lifted" {
  expect trimmed(["How was the food today?", "How was the room service today?"])
    == ["How was the … today? ▸ food", "How was the … today? ▸ room service"]

  expect trimmed(["Wham! - YouTube", "Queen - YouTube"])
    == ["… - YouTube ▸ Wham!", "… - YouTube ▸ Queen"]

  expect trimmed(["Q1_a", "Q1_b"]) == ["Q1_… ▸ a", "Q1_… ▸ b"]
}

test "shared letters and digits aren't shared wording" {
  expect trimmed(["Build 1.20", "Build 1.21"]) == ["Build … ▸ 1.20", "Build … ▸ 1.21"]
  expect trimmed(["Sales (net a)", "Sales (net b)"]) == ["Sales … ▸ (net a)", "Sales … ▸ (net b)"]
  expect trimmed(["Temp -5", "Temp -7"]) == ["Temp … ▸ -5", "Temp … ▸ -7"]
  expect trimmed(["Preview", "Prepare"]) == ["Preview", "Prepare"]
}

test "punctuation alone makes no heading" {
  expect trimmed(["- Why?", "- How?"]) == ["- Why?", "- How?"]
}

test "every label keeps a word" {
  expect trimmed(["Annual report", "Annual report draft"])
    == ["Annual … ▸ report", "Annual … ▸ report draft"]

  expect trimmed(["New - My Docs", "New - Old - My Docs"])
    == ["… - My Docs ▸ New", "… - My Docs ▸ New - Old"]
}

test "with fewer than two different labels, nothing is trimmed" {
  expect trimmed([]).is_empty()
  expect trimmed(["Inbox - Mail"]) == ["Inbox - Mail"]
  expect trimmed(["Inbox - Mail", "Inbox - Mail"]) == ["Inbox - Mail", "Inbox - Mail"]
}

test "repeats and blank labels keep their places" {
  expect trimmed(["Q1 b", "", "Q1 a", " - ", "Q1 b"])
    == ["Q1 … ▸ b", "", "Q1 … ▸ a", " - ", "Q1 … ▸ b"]
}

test "hyphens are cut only on request" {
  expect trimmed(["Non-smoker", "Non-drinker"]) == ["Non-smoker", "Non-drinker"]
  expect trimmed(["prod-eu", "prod-us"], Options { cuts_at_hyphens: true })
    == ["prod-… ▸ eu", "prod-… ▸ us"]
}

test "the rule trims a later label if it fits, and otherwise leaves it whole" {
  saved = trim(["Cats - Wikipedia", "Dogs - Wikipedia"]).rule
  expect shown(saved.apply("Sea otters - Wikipedia")) == "… - Wikipedia ▸ Sea otters"
  label = each("Wikipedia", " - Wikipedia", "Cats - Wikipedians", "Cats", "")
  expect saved.apply(label) == Label { headings: [], short: label }
}

test "shared middles are lifted" {
  labels: List<Text> = ["Sales in 2020 for region North", "Sales in 2021 for region Far South"]
  expect trimmed(labels)
    == ["Sales in … for region … ▸ 2020 … North", "Sales in … for region … ▸ 2021 … Far South"]

  expect trimmed(labels, Options { lifts_middles: false })
    == ["Sales in … ▸ 2020 for region North", "Sales in … ▸ 2021 for region Far South"]

  expect trimmed(["A versus B versus C measured in kg", "D versus E versus F measured in g"]) == [
    "… versus … versus … measured in … ▸ A … B … C … kg",
    "… versus … versus … measured in … ▸ D … E … F … g",
  ]
}

test "a middle that's barely longer than its gap stays" {
  expect trimmed(["Rome and Oslo", "Lima and Bern"]) == ["Rome and Oslo", "Lima and Bern"]
}

test "of two middles in different orders, the longer is lifted" {
  expect trimmed(["a before b long after c", "d long after e before f"])
    == ["… long after … ▸ a before b … c", "… long after … ▸ d … e before f"]
}

test "a middle stays if a label's own ellipsis would be taken for its gap" {
  expect trimmed(["Poll: a … b versus c", "Poll: a2 versus d"])
    == ["Poll: … ▸ a … b versus c", "Poll: … ▸ a2 versus d"]
}

// Short ways for the tests in this folder to call the package and to read its answers.

import json
import titletrim { FlatList, Heading, Options, Rule, Trimmed, trim }

pub fn outline(labels: [Text], options: Options = Options {}) -> List<Text> {
  trim(labels, options).outline().lines().map(line => "{line}")
}

// Each caption's text, with a note if it's too wide.
pub fn shown(list: FlatList) -> List<Text> {
  list.captions.map(caption => caption.text + if caption.is_too_wide { " (too wide)" } else { "" })
}

pub fn title_of(list: FlatList) -> Text? { list.title.map(heading => "{heading}") }

pub fn trimmed_by(rule: Rule, labels: [Text]) -> Trimmed {
  var result = Trimmed { labels: [], rule }
  for label in labels { result.add(label) }
  result
}

// A saved rule that has just this heading.
pub fn rule_of(heading: Heading, cuts_at_hyphens: Bool = false) -> Rule {
  branch = "\{\"heading\":{json.encode(heading)}}"
  json.decode<Rule>("\{\"cuts_at_hyphens\":{cuts_at_hyphens},\"branches\":[{branch}]}")
}

// The first labels make the rule, and the rest are added later.
pub fn trimmed_in_two(texts: [Text], first_size: Size, options: Options) -> Trimmed {
  var result = trim(texts.first_items(first_size), options)
  for text in texts[result.labels.size..] { result.add(text) }
  result
}

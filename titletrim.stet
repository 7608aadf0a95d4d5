// Removes the wording that sibling labels share and lifts it into headings.

pub module

import ./inner/grouping
import ./inner/heading
import ./inner/rule

pub type Options = grouping.Options
pub type Heading = heading.Heading
pub type Label = rule.Label
pub type Rule = rule.Rule

// The labels, in the order that they were given, and the rule that trimmed them.
pub data Trimmed { labels: List<Label>, rule: Rule }

// Finds the wording that the labels share, and trims each of them.
pub fn trim(labels: [Text], options: Options = Options {}) -> Trimmed {
  learned = grouping.learn(labels, options)
  Trimmed { labels: labels.map(label => learned.apply(label)), rule: learned }
}

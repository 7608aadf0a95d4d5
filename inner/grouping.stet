// Chooses the headings for a set of labels.

import ./common
import ./rule { Branch, Rule }
import ./wording { Wording }

pub data Options {
  // Whether to lift wording from the middle of a label, which leaves " … " in its place.
  lifts_middles: Bool = true,

  // Whether a hyphen separates words, as in "prod-eu-web", or is inside one, as in "Non-smoker".
  cuts_at_hyphens: Bool = false,
}

pub fn learn(texts: [Text], options: Options) -> Rule {
  // Sorting makes the rule independent of the labels' order. A repeat shares nothing worth lifting
  // with its twin, and a blank label shouldn't stop the others from sharing a heading.
  var distinct = texts.sorted()
  distinct.dedup()
  var labels = distinct.map(text => Wording(text, options.cuts_at_hyphens))
  labels.retain(label => not label.words.is_empty())

  heading =
    common.heading_for(labels, options.lifts_middles) else return Rule([], options.cuts_at_hyphens)
  Rule([Branch { heading }], options.cuts_at_hyphens)
}

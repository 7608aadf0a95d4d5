// Chooses the headings for a set of labels.

import ./common
import ./heading { Heading }
import ./names { Names }
import ./ranking { Ranking }
import ./rule { Branch, Rule }
import ./sets { sorted_set }
import ./stretches { Stretch }
import ./wording { Wording }

pub data Options {
  // How many columns of text a subgroup has to save, after its heading has been shown once.
  min_saving: Size = 10,

  // How deeply subgroups may nest. With 0 there are none, and only what all labels share is lifted.
  subgroup_levels: Size = 2,

  // Whether to lift wording from the middle of a label, which leaves " … " in its place.
  lifts_middles: Bool = true,

  // Whether a hyphen separates words, as in "prod-eu-web", or is inside one, as in "Non-smoker".
  cuts_at_hyphens: Bool = false,

  // Names to keep whole, such as "Costa Rica". Each counts as one word wherever a label has it.
  names: List<Text> = [],
}

// Sorting makes the rule independent of the labels' order, and a repeat shares nothing worth
// lifting with its twin.
pub fn learn(texts: [Str], options: Options) -> Rule { rule_for(sorted_set(texts), options) }

fn rule_for(distinct: [Str], options: Options) -> Rule {
  names = Names(options.names)

  // A blank label shouldn't stop the others from sharing a heading.
  var labels = distinct.map(text => Wording(text, options.cuts_at_hyphens, names))
  labels.retain(label => not label.words.is_empty())

  Rule(top_branches(labels, options), options.cuts_at_hyphens, names)
}

// What all the labels share is lifted however little it saves.
fn top_branches(labels: [Wording], options: Options) -> List<Branch> {
  heading = common.heading_for(labels, options.lifts_middles)
    else return subgroups(labels, options.subgroup_levels, options)

  shorts = labels.map(label => heading.shorten(label) else panic("their own wording fits them"))
  [Branch { heading, branches: subgroups(shorts, options.subgroup_levels, options) }]
}

fn subgroups(labels: [Wording], levels: Size, options: Options) -> List<Branch> {
  if levels == 0 { return [] }
  min_parent_saving: Size? = if levels > 1 { options.min_saving } else { none }
  var ranking = Ranking(labels, options.lifts_middles, min_parent_saving)
  var branches = List<Branch>()
  while ranking.next() is some(stretch) {
    heading = best_heading(stretch, labels, options.lifts_middles)

    // Finding the labels that fit means trying all of them, so a heading first has to be worthwhile
    // for those that suggested it. That also turns down a rare one that needs the others to count.
    if not is_worthwhile(heading, stretch.labels.size, options.min_saving) { continue }

    // Fewer may fit than suggested it, if its middle comes just after a name that ends with " …".
    (fitting, shorts) = labels_that_fit(heading, labels, ranking.is_taken)
    if not is_worthwhile(heading, fitting.size, options.min_saving) { continue }
    for at in fitting { ranking.take_label(at) }

    // allow(may-not-terminate): `levels` falls with each call.
    branches.push(Branch { heading, branches: subgroups(shorts, levels - 1, options) })
  }

  branches
}

// A stretch's labels may share more than the stretch. But if a short beginning or ending that they
// share overlaps it, the stretch can save more alone.
fn best_heading(stretch: Stretch, labels: [Wording], lifts_middles: Bool) -> Heading {
  alone = stretch.heading()
  members = stretch.labels.map(at => labels[at])
  all_shared = common.heading_for(members, lifts_middles) else return alone
  if all_shared.saving() >= alone.saving() { all_shared } else { alone }
}

// Whether a heading saves this many labels enough, after it has been shown once.
fn is_worthwhile(heading: Heading, label_count: Size, min_saving: Size) -> Bool {
  label_count >= 2 and (label_count - 1) * heading.saving() >= min_saving
}

// Returns the positions of the remaining labels that a heading fits, and what it leaves of each.
// The rule will give it all of those, whether or not they suggested it.
fn labels_that_fit(
  heading: Heading,
  labels: [Wording],
  is_taken: [Bool],
) -> (List<Size>, List<Wording>) {
  var fitting = List<Size>(), shorts = List<Wording>()
  for at, has_subgroup in is_taken {
    if has_subgroup { continue }
    shorts.push(heading.shorten(labels[at]) else continue)
    fitting.push(at)
  }

  (fitting, shorts)
}

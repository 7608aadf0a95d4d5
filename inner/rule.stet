// Trims one label by headings that have already been chosen.
//
// Every label is trimmed here, whether or not the rule was made from it. The package's promises
// hold for any headings at all, so the code that chooses them can't break one.

import json { Json }
import ./heading { Heading }
import ./wording { Wording }

// A trimmed label. Its headings go from the outermost to the innermost. If it has none, `short` is
// the whole label.
pub data Label is Json { headings: List<Heading>, short: Text }

// Returns the original label. Returns none only if `short` can't have come from these headings.
pub fn Label.rebuild(self) -> Text? {
  claim (result is none) == (rebuilt(@headings, @short) is none)
  claim if result is some(text) { rebuilt(@headings, @short) == text.bytes }

  var text = copy @short
  for heading in reverse @headings { text = try heading.restore(text) }
  text
}

// The label that a short one stands for, once each heading is put back, from the innermost out.
internal spec fn rebuilt(headings: [Heading], short: [u8]) -> [u8]? {
  innermost = headings.last() else return short
  rebuilt(headings[..headings.size - 1], try innermost.restored(short))
}

// A heading, and the branches for the subgroups under it.
pub data Branch { heading: Heading, branches: List<Branch> = [] }

pub type Rule { cuts_at_hyphens: Bool, branches: List<Branch> }

// A rule that's read needs no checking, since `apply` tests each cut on the label itself.
pub Rule is Json

internal fn Rule.new(take branches: List<Branch>, cuts_at_hyphens: Bool) -> Rule {
  Rule { cuts_at_hyphens, branches }
}

// Trims a label by the first heading that fits it, then by the first under that one, and so on. A
// label that fits none comes back whole.
pub fn Rule.apply(self, label: Str) -> Label {
  claim rebuilt(result.headings, result.short) == label.bytes
  claim result.short.is_empty() == label.is_empty()

  var headings = List<Heading>(), short = Wording(label, @cuts_at_hyphens)
  var branches: [Branch] = @branches
  while first_fit(branches, short) is some((at, shorter)) {
    // Each heading can be undone, so all of them can.
    invariant rebuilt(headings, short.text) == label.bytes

    headings.push(branches[at].heading)
    short = shorter
    branches = branches[at].branches
  }

  Label { headings, short: short.text }
}

fn first_fit(branches: [Branch], label: Wording) -> (Size, Wording)? {
  for at, branch in branches {
    if branch.heading.shorten(label) is some(short) { return (at, short) }
  }

  none
}

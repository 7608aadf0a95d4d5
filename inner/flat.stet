// Shows a trimmed list flat, with a different caption for each different label.

import ./draft { Caption, Draft }
import ./heading { Heading }
import ./looks { look_of }
import ./rule { Rule }
import ./sets { position_of, sorted_set }

// The heading that all the labels are under, if there is one, and their captions, in order.
pub data FlatList { title: Heading?, captions: List<Caption> }

pub fn list(labels: [Str], rule: Rule, width: Int?) -> FlatList {
  claim result.captions.size == labels.size
  claim every at, caption in result.captions { caption.is_sound(labels[at], width) }
  claim every a in 0..labels.size {
    every b in 0..labels.size {
      if labels[a] == labels[b] {
        result.captions[a] == result.captions[b]
      } else {
        look_of(result.captions[a].text) != look_of(result.captions[b].text)
          or result.captions[a].text == labels[a]
      }
    }
  }

  // A caption depends only on which labels there are.
  claim every at, caption in result.captions {
    caption
      == list_of_distinct(sorted_set(labels), rule, width).captions[
        position_of(labels[at], sorted_set(labels))
      ]
  }

  // A repeat isn't a clash, so each label is worked on once.
  distinct = sorted_set(labels)
  FlatList { title, captions } = list_of_distinct(distinct, rule, width)
  FlatList { title, captions: labels.map(label => captions[position_of(label, distinct)]) }
}

fn list_of_distinct(labels: [Str], rule: Rule, width: Int?) -> FlatList {
  claim result.captions.size == labels.size
  claim every a in 0..labels.size {
    every b in 0..labels.size {
      a == b
        or look_of(result.captions[a].text) != look_of(result.captions[b].text)
        or result.captions[a].text == labels[a]
    }
  }

  claim every at, caption in result.captions { caption.is_sound(labels[at], width) }

  var drafts = List<Draft>(), outermost = List<Heading?>()
  for done, label in labels {
    invariant drafts.size == done and every at, made in drafts { made.original == labels[at] }

    original = rule.wording_of(label)
    (headings, short) = rule.shorten(original)
    drafts.push(Draft(original, short, width))
    if not original.words.is_empty() { outermost.push(headings.first()) }
  }

  settle(edit drafts, width)
  outermost.dedup()
  FlatList {
    title: if outermost is [only] { only } else { none },
    captions: drafts.map(made => made.caption(width)),
  }
}

// The labels whose captions have each look.
type Holders = Map<Text, List<Size>>

// Settles the captions' clashes in rounds, until only whole labels look the same. That ends, since
// each other clash makes a word needed or a label whole.
fn settle(edit drafts: [Draft], width: Int?) {
  claim have_same_labels(drafts, old drafts) and are_told_apart(drafts, [], [])

  // Only a label that was in a clash can get a new caption, so a round files just those.
  var holders = Holders(), unfiled = List.filled_by(drafts.size, at => Size(at))
  while not unfiled.is_empty() {
    invariant have_same_labels(drafts, old drafts)

    // Between rounds, the only clashes left to find are those of a label that isn't filed.
    invariant are_filed(drafts, holders, unfiled) and are_told_apart(drafts, unfiled, [])

    clashes = file_captions(edit holders, drafts, unfiled)
    unfiled = settle_clashes(edit drafts, edit holders, clashes, width)
  }
}

// Files some captions by their looks, and returns those looks that now have several holders.
fn file_captions(edit holders: Holders, drafts: [Draft], unfiled: [Size]) -> List<Text> {
  proved require are_filed(drafts, holders, unfiled) and are_told_apart(drafts, unfiled, [])
  claim are_filed(drafts, holders, []) and are_told_apart(drafts, [], result)

  var clashes = Set<Text>()
  for done, at in unfiled {
    invariant are_filed(drafts, holders, unfiled[done..])
      and are_told_apart(drafts, unfiled[done..], clashes.keys())

    look = look_of(drafts[at].text)
    edit same = holders.get_or_insert(look, [])
    same.push(at)
    if same.size > 1 { clashes.add(look) }
  }

  clashes.keys()
}

// Tells apart the holders of each of these looks. Returns those that have to be filed again.
fn settle_clashes(
  edit drafts: [Draft],
  edit holders: Holders,
  looks: [Text],
  width: Int?,
) -> List<Size> {
  proved require are_filed(drafts, holders, []) and are_told_apart(drafts, [], looks)
  claim have_same_labels(drafts, old drafts)
  claim are_filed(drafts, holders, result) and are_told_apart(drafts, result, [])

  var unfiled = List<Size>()
  for done, look in looks {
    invariant are_filed(drafts, holders, unfiled) and are_told_apart(drafts, unfiled, looks[done..])

    // Labels that are all whole have no more to show. They stay filed, since another caption may
    // yet clash with theirs.
    clash = holders.get(look) else panic("each clash is listed once")
    if clash.all(at => drafts[at].is_whole()) { continue }
    draft.tell_apart(edit drafts, clash, width)
    unfiled.extend(clash)
    _ = holders.swap_remove(look)
  }

  unfiled
}

spec fn have_same_labels(drafts: [Draft], others: [Draft]) -> Bool {
  drafts.size == others.size and every at, made in drafts { made.original == others[at].original }
}

// Whether a caption looks like another only if it's its whole label. That leaves out the labels
// that are waiting to be filed, and the looks that are listed as clashes.
spec fn are_told_apart(drafts: [Draft], waiting: [Size], clashes: [Text]) -> Bool {
  every a in 0..drafts.size {
    every b in 0..drafts.size {
      if a != b and look_of(drafts[a].text) == look_of(drafts[b].text) {
        drafts[a].text == drafts[a].original
          or waiting.has(a)
          or waiting.has(b)
          or clashes.has(look_of(drafts[a].text))
      }
    }
  }
}

// Whether each label is among the holders of its caption's look, unless it's waiting to be filed.
spec fn are_filed(drafts: [Draft], holders: Holders, waiting: [Size]) -> Bool {
  every at, made in drafts {
    waiting.has(at) or (holders.get(look_of(made.text)) is some(same) and same.has(at))
  }
}

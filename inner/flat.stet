// Shows a trimmed list flat, with a different caption for each different label.

import ./draft { Caption, Draft }
import ./grouping { sorted_set }
import ./heading { Heading }
import ./rule { Rule }

// The heading that all the labels are under, if there is one, and their captions, in order.
pub data FlatList { title: Heading?, captions: List<Caption> }

pub fn list(labels: [Str], rule: Rule, width: Int?) -> FlatList {
  claim result.captions.size == labels.size
  claim every at, caption in result.captions { caption.is_sound(labels[at], width) }
  claim every a in 0..labels.size {
    every b in 0..labels.size {
      if labels[a] == labels[b] {
        result.captions[a] == result.captions[b]
      } else {
        result.captions[a].text != result.captions[b].text
      }
    }
  }

  // A caption depends only on which labels there are.
  claim every at, caption in result.captions {
    caption
      == list_of_distinct(sorted_set(labels), rule, width).captions[
        position_of(labels[at], sorted_set(labels))
      ]
  }

  // A repeat isn't a clash, so each label is worked on once.
  distinct = sorted_set(labels)
  FlatList { title, captions } = list_of_distinct(distinct, rule, width)
  FlatList { title, captions: labels.map(label => captions[position_of(label, distinct)]) }
}

fn position_of(label: Str, sorted: [Str]) -> Size {
  proved require sorted.has(label) and every at in 1..sorted.size { sorted[at - 1] < sorted[at] }
  claim result < sorted.size and sorted[result] == label

  sorted.partition_point(other => other < label)
}

fn list_of_distinct(labels: [Str], rule: Rule, width: Int?) -> FlatList {
  claim result.captions.size == labels.size and are_different(result.captions)
  claim every at, caption in result.captions { caption.is_sound(labels[at], width) }

  var drafts = List<Draft>(), outermost = List<Heading?>()
  for done, label in labels {
    invariant drafts.size == done and every at, made in drafts { made.original == labels[at] }

    whole = rule.wording_of(label)
    (headings, short) = rule.shorten(whole)
    drafts.push(Draft(whole, short))
    if not whole.words.is_empty() { outermost.push(headings.first()) }
  }

  outermost.dedup()
  FlatList { title: if outermost is [only] { only } else { none }, captions: settle(drafts, width) }
}

// Makes the captions, and settles their clashes in rounds until there are none. That ends, since
// each clash makes a word needed or a label whole, and whole labels that differ can't clash.
fn settle(take drafts: List<Draft>, width: Int?) -> List<Caption> {
  claim result.size == (old drafts).size and are_different(result)
  claim every at, caption in result { caption.is_sound((old drafts)[at].original, width) }

  var captions = List.filled(drafts.size, Caption { text: "", is_too_wide: false })

  // Only a label that was in a clash can get a new caption, so a round looks at just those.
  var holders = Map<Text, List<Size>>(), unsettled = List.filled_by(drafts.size, at => Size(at))
  while not unsettled.is_empty() {
    invariant drafts.size == (old drafts).size and captions.size == drafts.size
    invariant every at, made in drafts { made.original == (old drafts)[at].original }
    invariant every at, caption in captions {
      unsettled.has(at) or caption.is_sound((old drafts)[at].original, width)
    }

    invariant are_filed(captions, holders, unsettled) and has_all_clashes(holders, [])

    var clashes = List<Text>()
    for done, at in unsettled {
      invariant every other, caption in captions {
        unsettled[done..].has(other) or caption.is_sound((old drafts)[other].original, width)
      }

      invariant are_filed(captions, holders, unsettled[done..])
        and has_all_clashes(holders, clashes)

      captions[at] = drafts[at].caption(width)
      edit same = holders.get_or_insert(captions[at].text, [])
      same.push(at)
      if same.size == 2 { clashes.push(captions[at].text) }
    }

    unsettled.clear()
    for done, text in clashes {
      invariant every at, made in drafts { made.original == (old drafts)[at].original }
      invariant are_filed(captions, holders, unsettled)
        and has_all_clashes(holders, clashes[done..])

      clash = holders.swap_remove(text) else panic("each clash is listed once")
      draft.tell_apart(edit drafts, clash)
      unsettled.extend(clash)
    }
  }

  captions
}

spec fn are_different(captions: [Caption]) -> Bool {
  every a in 0..captions.size {
    every b in 0..captions.size { a == b or captions[a].text != captions[b].text }
  }
}

// Whether each label is among the holders of its caption, unless it's waiting for a new one.
spec fn are_filed(captions: [Caption], holders: Map<Text, List<Size>>, waiting: [Size]) -> Bool {
  every at, caption in captions {
    waiting.has(at) or (holders.get(caption.text) is some(same) and same.has(at))
  }
}

// Whether every caption with more than one holder is listed.
spec fn has_all_clashes(holders: Map<Text, List<Size>>, clashes: [Text]) -> Bool {
  every text: Text {
    if holders.get(text) is some(same) { same.size <= 1 or clashes.has(text) }
  }
}

// Shows a trimmed list flat, with a different caption for each different label.

import ./draft { Caption, Draft }
import ./grouping { sorted_set }
import ./heading { Heading }
import ./looks { look_of }
import ./rule { Rule }

// The heading that all the labels are under, if there is one, and their captions, in order.
pub data FlatList { title: Heading?, captions: List<Caption> }

pub fn list(labels: [Str], rule: Rule, width: Int?) -> FlatList {
  claim result.captions.size == labels.size
  claim every at, caption in result.captions { caption.is_sound(labels[at], width) }
  claim every a in 0..labels.size {
    every b in 0..labels.size {
      if labels[a] == labels[b] {
        result.captions[a] == result.captions[b]
      } else {
        look_of(result.captions[a].text) != look_of(result.captions[b].text)
          or result.captions[a].text == labels[a]
      }
    }
  }

  // A caption depends only on which labels there are.
  claim every at, caption in result.captions {
    caption
      == list_of_distinct(sorted_set(labels), rule, width).captions[
        position_of(labels[at], sorted_set(labels))
      ]
  }

  // A repeat isn't a clash, so each label is worked on once.
  distinct = sorted_set(labels)
  FlatList { title, captions } = list_of_distinct(distinct, rule, width)
  FlatList { title, captions: labels.map(label => captions[position_of(label, distinct)]) }
}

fn position_of(label: Str, sorted: [Str]) -> Size {
  proved require sorted.has(label) and every at in 1..sorted.size { sorted[at - 1] < sorted[at] }
  claim result < sorted.size and sorted[result] == label

  sorted.partition_point(other => other < label)
}

fn list_of_distinct(labels: [Str], rule: Rule, width: Int?) -> FlatList {
  claim result.captions.size == labels.size
  claim every a in 0..labels.size {
    every b in 0..labels.size {
      a == b
        or look_of(result.captions[a].text) != look_of(result.captions[b].text)
        or result.captions[a].text == labels[a]
    }
  }

  claim every at, caption in result.captions { caption.is_sound(labels[at], width) }

  var drafts = List<Draft>(), outermost = List<Heading?>(), look_ids = Map<Text, Size>()
  for done, label in labels {
    invariant drafts.size == done and every at, made in drafts { made.original == labels[at] }

    whole = rule.wording_of(label)
    (headings, short) = rule.shorten(whole)
    drafts.push(Draft(whole, short, look_id: look_ids.get_or_insert(look_of(label), done)))
    if not whole.words.is_empty() { outermost.push(headings.first()) }
  }

  outermost.dedup()
  FlatList { title: if outermost is [only] { only } else { none }, captions: settle(drafts, width) }
}

// Makes the captions, and settles their clashes in rounds until only whole labels look the same.
// That ends, since each other clash makes a word needed or a label whole.
fn settle(take drafts: List<Draft>, width: Int?) -> List<Caption> {
  claim result.size == (old drafts).size and are_told_apart(result, old drafts, [], [])
  claim every at, caption in result { caption.is_sound((old drafts)[at].original, width) }

  var captions = List.filled(drafts.size, Caption { text: "", is_too_wide: false })

  // Only a label that was in a clash can get a new caption, so a round looks at just those. The
  // holders of a caption are filed by its look.
  var holders = Map<Text, List<Size>>(), unsettled = List.filled_by(drafts.size, at => Size(at))
  while not unsettled.is_empty() {
    invariant drafts.size == (old drafts).size and captions.size == drafts.size
    invariant every at, made in drafts { made.original == (old drafts)[at].original }
    invariant every at, caption in captions {
      unsettled.has(at) or caption.is_sound((old drafts)[at].original, width)
    }

    invariant are_filed(captions, holders, unsettled)
      and are_told_apart(captions, old drafts, unsettled, [])

    var clashes = Set<Text>()
    for done, at in unsettled {
      invariant every other, caption in captions {
        unsettled[done..].has(other) or caption.is_sound((old drafts)[other].original, width)
      }

      invariant are_filed(captions, holders, unsettled[done..])
        and are_told_apart(captions, old drafts, unsettled[done..], clashes.keys())

      captions[at] = drafts[at].caption(width)
      look = look_of(captions[at].text)
      edit same = holders.get_or_insert(look, [])
      same.push(at)
      if same.size > 1 { clashes.add(look) }
    }

    unsettled.clear()
    looks = clashes.keys()
    for done, look in looks {
      invariant every at, made in drafts { made.original == (old drafts)[at].original }
      invariant are_filed(captions, holders, unsettled)
        and are_told_apart(captions, old drafts, unsettled, looks[done..])

      // Labels that are all whole have no more to show. They stay filed, since another caption may
      // yet clash with theirs.
      clash = holders.get(look) else panic("each clash is listed once")
      if clash.all(at => captions[at].text == drafts[at].original) { continue }
      draft.tell_apart(edit drafts, clash)
      unsettled.extend(clash)
      _ = holders.swap_remove(look)
    }
  }

  captions
}

// Whether a caption looks like another only if it's its whole label. That leaves out the labels
// that are waiting for a new caption, and the looks that are listed as clashes.
spec fn are_told_apart(
  captions: [Caption],
  drafts: [Draft],
  waiting: [Size],
  clashes: [Text],
) -> Bool {
  every a in 0..captions.size {
    every b in 0..captions.size {
      if a != b and look_of(captions[a].text) == look_of(captions[b].text) {
        drafts.get(a)?.original == captions[a].text
          or waiting.has(a)
          or waiting.has(b)
          or clashes.has(look_of(captions[a].text))
      }
    }
  }
}

// Whether each label is among the holders of its caption, unless it's waiting for a new one.
spec fn are_filed(captions: [Caption], holders: Map<Text, List<Size>>, waiting: [Size]) -> Bool {
  every at, caption in captions {
    waiting.has(at) or (holders.get(look_of(caption.text)) is some(same) and same.has(at))
  }
}

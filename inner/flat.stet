// Shows a trimmed list flat, with a different caption for each different label.

import ./draft { Caption, Draft }
import ./grouping { sorted_set }
import ./heading { Heading }
import ./rule { Rule }

// The heading that all the labels are under, if there is one, and their captions, in order.
pub data FlatList { title: Heading?, captions: List<Caption> }

pub fn list(labels: [Str], rule: Rule, width: Int?) -> FlatList {
  // A repeat isn't a clash, so each label is worked on once.
  distinct = sorted_set(labels)
  FlatList { title, captions } = list_of_distinct(distinct, rule, width)
  FlatList {
    title,
    captions: labels.map(label => captions[distinct.partition_point(other => other < label)]),
  }
}

fn list_of_distinct(labels: [Str], rule: Rule, width: Int?) -> FlatList {
  var drafts = List<Draft>(), outermost = List<Heading?>()
  for label in labels {
    whole = rule.wording_of(label)
    (headings, short) = rule.shorten(whole)
    drafts.push(Draft(whole, short))
    if not whole.words.is_empty() { outermost.push(headings.first()) }
  }

  outermost.dedup()
  FlatList { title: if outermost is [only] { only } else { none }, captions: settle(drafts, width) }
}

// Makes the captions, and settles their clashes in rounds until there are none. That ends, since
// each clash makes a word needed or a label whole, and whole labels that differ can't clash.
fn settle(take drafts: List<Draft>, width: Int?) -> List<Caption> {
  var captions = List.filled(drafts.size, Caption { text: "", is_too_wide: false })

  // Only a label that was in a clash can get a new caption, so a round looks at just those.
  var holders = Map<Text, List<Size>>(), unsettled = List.filled_by(drafts.size, at => Size(at))
  while not unsettled.is_empty() {
    var clashes = List<Text>()
    for at in unsettled {
      captions[at] = drafts[at].caption(width)
      edit same = holders.get_or_insert(captions[at].text, [])
      same.push(at)
      if same.size == 2 { clashes.push(captions[at].text) }
    }

    unsettled.clear()
    for text in clashes {
      clash = holders.swap_remove(text) else panic("each clash is listed once")
      draft.tell_apart(edit drafts, clash)
      unsettled.extend(clash)
    }
  }

  captions
}

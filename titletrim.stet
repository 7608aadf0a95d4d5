// Removes the wording that sibling labels share and lifts it into headings.

pub module

import unicode
import ./inner/cells { cells_of }
import ./inner/draft
import ./inner/flat
import ./inner/grouping
import ./inner/heading
import ./inner/looks { look_of }
import ./inner/names { Names, parts_a_name }
import ./inner/rule
import ./inner/wording { Wording }
import ./inner/words { splits_nothing }

pub type Options = grouping.Options
pub type Heading = heading.Heading
pub type Label = rule.Label
pub type Rule = rule.Rule
pub type Caption = draft.Caption
pub type FlatList = flat.FlatList

// The labels, in the order that they were given, and the rule that trimmed them.
pub data Trimmed { labels: List<Label>, rule: Rule }

// Finds the wording that the labels share, and trims each of them.
pub fn trim(labels: [Str], options: Options = Options {}) -> Trimmed {
  claim result.labels.size == labels.size
  claim every at, label in result.labels { label == result.rule.apply(labels[at]) }
  claim every at, label in result.labels { label.rebuild() == labels[at] }
  claim every at, label in result.labels { label.short.is_empty() == labels[at].is_empty() }
  claim every at, label in result.labels {
    every cut in rule.cuts(label.headings, label.short) {
      Wording(labels[at], options.cuts_at_hyphens, Names(options.names)).is_edge(cut)
        and splits_nothing(cells_of(labels[at]), labels[at].size, cut, options.cuts_at_hyphens)
    }
  }

  claim every at, label in result.labels {
    every cut in rule.cuts(label.headings, label.short) {
      not parts_a_name(options.names, labels[at], cut)
    }
  }

  claim every at, label in result.labels {
    label.short == labels[at]
      or Wording(labels[at], options.cuts_at_hyphens, Names(options.names)).has_word_in(label.short)
  }

  claim every a in 0..labels.size {
    every b in 0..labels.size {
      if labels[a] != labels[b] and result.labels[a].headings == result.labels[b].headings {
        result.labels[a].short != result.labels[b].short
      }
    }
  }

  learned = grouping.learn(labels, options)
  Trimmed { labels: labels.map(label => learned.apply(label)), rule: learned }
}

// Trims a label that arrived later, and adds it to the end. The others don't change.
pub fn Trimmed.add(edit self, label: Str) {
  claim @labels == old @labels + [@rule.apply(label)] and identical(@rule, old @rule)

  @labels.push(@rule.apply(label))
}

// Shows the labels with no nested headings, as a title and a caption for each. Different labels get
// different captions, which look the same only if the labels do. So adding a label may change the
// others'. Words are dropped to fit `width`, which is in columns, and a caption that still doesn't
// fit is marked.
pub fn Trimmed.flat(self, width: Int? = none) -> FlatList {
  claim result.captions.size == @labels.size
  claim every a in 0..@labels.size {
    every b in 0..@labels.size {
      if original_of(@labels[a]) == original_of(@labels[b]) {
        result.captions[a] == result.captions[b]
      } else {
        result.captions[a].text != result.captions[b].text
      }
    }
  }

  // Two captions look the same only if their labels do, and different labels are then shown whole.
  claim every a in 0..@labels.size {
    every b in 0..@labels.size {
      if look_of(result.captions[a].text) == look_of(result.captions[b].text) {
        look_of(original_of(@labels[a])) == look_of(original_of(@labels[b]))
          and (original_of(@labels[a]) == original_of(@labels[b])
            or result.captions[a].text == original_of(@labels[a]))
      }
    }
  }

  claim every at, caption in result.captions {
    if caption.text.is_empty() { original_of(@labels[at]).is_empty() }
  }

  claim every caption in result.captions {
    caption.is_too_wide == (width is some(limit) and unicode.display_width(caption.text) > limit)
  }

  originals = @labels.map(original_of)
  flat.list(originals, @rule, width)
}

// A label that was made by hand may have no original, and it still gets a caption.
internal fn original_of(label: Label) -> Text { label.rebuild() else label.short }

// The labels that have exactly these headings, as positions in `Trimmed.labels`.
pub data Group { headings: List<Heading>, positions: List<Size> }

// Returns the groups in the order of an outline: each is followed by its subgroups, and siblings
// are in the order of their first labels. The first group is that of the labels with no heading, if
// there are any. A group whose labels are all in subgroups has no positions.
pub fn Trimmed.groups(self) -> List<Group> {
  // A group's number is like a section's: [2, 5] is the group that was seen 5th, inside the 2nd.
  var seen = Map<List<Heading>, Size>(), numbered = Map<List<Size>, Group>()
  for at, label in @labels {
    var number = List<Size>()
    for depth in 1..=label.headings.size {
      headings = copy label.headings[..depth]
      count = seen.size
      number.push(seen.get_or_insert(headings, count))
      _ = numbered.get_or_insert(number, Group { headings, positions: [] })
    }

    numbered.get_or_insert(number, Group { headings: [], positions: [] }).positions.push(at)
  }

  numbered.entry_list().sorted_by(entry => entry.key).map(entry => entry.value)
}

// Shows each heading and short label on a line, indented under its headings. A line break in one is
// shown as "↵".
pub fn Trimmed.outline(self) -> Text {
  var text = ""
  for group in @groups() {
    depth = group.headings.size
    if group.headings.last() is some(last) { text.add(outline_line(depth - 1, "{last}")) }
    for at in group.positions { text.add(outline_line(depth, @labels[at].short)) }
  }

  text
}

fn outline_line(depth: Size, text: Str) -> Text {
  var line = "  ".repeat(depth)
  for char in text.replace("\r\n", "\n").chars {
    line.push_char(
      if char is '\n'..='\r' | '\u{85}' | '\u{2028}' | '\u{2029}' { '↵' } else { char }
    )
  }

  line + "\n"
}

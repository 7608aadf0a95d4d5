// Tries groups and outlines with generated labels.

import titletrim { trim }
import ./generators { Sample }

test "each label is in one group, which comes after its parent" (sample: Sample) {
  result = trim(sample.texts(), sample.options())
  groups = result.groups()
  expect groups.flat_map(group => group.positions).sorted()
    == List.filled_by(sample.labels.size, at => at)

  for at, group in groups {
    expect group.positions.all(position => result.labels[position].headings == group.headings)
    expect groups.count(other => other.headings == group.headings) == 1
    if group.headings.size > 1 {
      expect groups[at - 1].headings.starts_with(group.headings[..group.headings.size - 1])
    }
  }
}

// The characters that Unicode says must end a line.
const line_breaks = "\n\u{b}\u{c}\r\u{85}\u{2028}\u{2029}"

test "the outline has a line for each heading and each label, at its depth" (
  sample: Sample,
  pick: u8,
) {
  line_break = line_breaks.char_list()[Int(pick) % line_breaks.char_count()]
  texts = sample.texts().map(text => text.replace(" | ", "{line_break}"))
  result = trim(texts, sample.options())

  var expected = List<Text>()
  for group in result.groups() {
    indent = "  ".repeat(group.headings.size)
    if group.headings.last() is some(heading) { expected.push("{indent[2..]}{heading}") }
    for at in group.positions { expected.push(indent + result.labels[at].short) }
  }

  expect result.outline() == expected.map(line => line.replace("{line_break}", "↵") + "\n").join("")
}

// Keeps a set of texts as a sorted list, so that their order and repeats can't affect an answer.

// Returns each different text once, in order.
pub fn sorted_set(texts: [Str]) -> List<Str> {
  claim every text in texts { result.has(text) }
  claim every text in result { texts.has(text) }
  claim every at in 1..result.size { result[at - 1] < result[at] }

  var distinct = texts.sorted()
  distinct.dedup()
  distinct
}

pub fn position_of(label: Str, sorted: [Str]) -> Size {
  proved require sorted.has(label) and every at in 1..sorted.size { sorted[at - 1] < sorted[at] }
  claim result < sorted.size and sorted[result] == label

  sorted.partition_point(other => other < label)
}

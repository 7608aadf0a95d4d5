// The promises that are about more than one call. Those on `apply` hold for any rule, even one
// written by hand.
// This file is only here for its proofs, and the package's users can't import it.

import ./inner/names { Names, parts_a_name }
import ./inner/rule { cuts }
import ./inner/sets { sorted_set }
import ./titletrim { Heading, Label, Options, Rule, Trimmed, original_of, trim }

// Returns true if a label comes back from being trimmed and rebuilt.
pub fn is_rebuilt(rule: Rule, label: Text) -> Bool {
  claim result

  rule.apply(label).rebuild() == label
}

// Returns true unless two different labels get the same headings and the same short label.
pub fn stay_different(rule: Rule, a: Text, b: Text) -> Bool {
  claim result

  first = rule.apply(a)
  second = rule.apply(b)
  a == b or first.headings != second.headings or first.short != second.short
}

// Returns true unless the same labels, in another order or with other repeats, give another rule.
pub fn order_is_ignored(a: [Str], b: [Str], options: Options) -> Bool {
  claim result

  if not (a.all(label => b.has(label)) and b.all(label => a.has(label))) { return true }
  first = trim(a, options)
  second = trim(b, options)
  prove every label in sorted_set(a) { sorted_set(b).has(label) }
  prove every label in sorted_set(b) { sorted_set(a).has(label) }
  proof same_members_sorted(sorted_set(a), sorted_set(b), (x, y) => x < y)
  first.rule == second.rule
}

// Returns true unless the same names, in another order or with other repeats or empty ones, give
// another rule or other labels.
pub fn order_of_names_is_ignored(labels: [Str], options: Options, names: List<Text>) -> Bool {
  proved require every name in names { name.is_empty() or options.names.has(name) },
    every name in options.names { name.is_empty() or names.has(name) }
  claim result

  proof same_members_sorted(Names(names).sorted, Names(options.names).sorted, (x, y) => x < y)
  first = trim(labels, options)
  second = trim(labels, Options { ..options, names })
  first.rule == second.rule and first.labels == second.labels
}

// Returns a label that arrived after the rule was made, in which no name was parted either.
pub fn later_label(labels: [Str], options: Options, later: Str) -> Label {
  claim every cut in cuts(result.headings, result.short) {
    not parts_a_name(options.names, later, cut)
  }

  trim(labels, options).rule.apply(later)
}

// Returns true unless a label gets another caption among the same labels, in another order or with
// other repeats.
pub fn captions_ignore_order(a: Trimmed, b: Trimmed, in_a: Size, in_b: Size, width: Int?) -> Bool {
  proved require identical(a.rule, b.rule)
    and a.labels.get(in_a) is some(label)
    and b.labels.get(in_b) == label
  proved require every label in a.labels { b.labels.has(label) },
    every label in b.labels { a.labels.has(label) }
  claim result

  spec first = a.labels.map(original_of)
  spec second = b.labels.map(original_of)
  prove every label in sorted_set(first) { sorted_set(second).has(label) }
  prove every label in sorted_set(second) { sorted_set(first).has(label) }
  proof same_members_sorted(sorted_set(first), sorted_set(second), (x, y) => x < y)
  a.flat(width).captions[in_a] == b.flat(width).captions[in_b]
}

// The claims on cuts only cover those that `cuts` lists, so here's a case that was worked by hand.
// The label is "a b m c d e z". The outer heading leaves "b … c d e", and the inner one "b … d".
pub proof fn cuts_are_all_found(outer: Heading, inner: Heading) {
  require outer == Heading { start: "a ", middles: [" m "], end: " z" }
  require inner == Heading { middles: [" … c "], end: " e" }
  claim cuts([outer, inner], "b … d") == [2, 3, 6, 11, 3, 8, 9]
}

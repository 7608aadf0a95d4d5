// The promises for labels that arrive later. They hold for any rule, even one written by hand.
// This file is only here for its proofs, and the package's users can't import it.

import ./titletrim { Rule }

// Returns true if a label comes back from being trimmed and rebuilt.
pub fn is_rebuilt(rule: Rule, label: Text) -> Bool {
  claim result

  rule.apply(label).rebuild() == label
}

// Returns true unless two different labels get the same headings and the same short label.
pub fn stay_different(rule: Rule, a: Text, b: Text) -> Bool {
  claim result

  first = rule.apply(a)
  second = rule.apply(b)
  a == b or first.headings != second.headings or first.short != second.short
}

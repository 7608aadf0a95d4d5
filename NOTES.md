# Notes

## Open questions
- **What is a word?** SPEC.md doesn't say. A hyphen between letters, in any script or width, is taken to be inside a word, so that "Non-smoker" never becomes "smoker". Callers with names such as "prod-eu-web" can turn that off. Chinese, Japanese and Thai text is cut only at spaces, punctuation and brackets, since finding its words takes a dictionary.
- **Which way should unclear punctuation go?** These can be cut, because each looks just like something that callers want trimmed. The alternative is to keep both whole.
  - "Ph.D" with no last period, like "Accel.X"
  - "R1 000" with an ordinary space, like "Q1 100"
  - "3.141_59" and "0xFF_00", like "Q1_2"
  - "EU:s", "Lehrer:innen" and "km/h", like "host:a" and "docs/api"
  - the intervals "]0, 10]" and "[0, 10[", whose brackets have no partner
- **Should a symbol on its own count as a word?** It does, so that "+" or "%" can be a short label. But so does the ">" in "Home > News", which can then be a whole heading or all that's left of a label. The alternative is to make ">", "»", "→" and the like separators when they have a space on each side.
- **Should shared words be lifted when the separators beside them differ?** They aren't, so "Revenue: North" and "Revenue - South" stay whole, and "Quoi ? - Wikipédia" stays outside "… - Wikipédia". The alternative leaves a separator at the edge of a short label.
- **Should a label's own " … " look different from a gap?** It doesn't, so the headings of "Loading … a" and "Loading a" both show as "Loading …". They're different values, and each label is rebuilt exactly. The alternative is a gap that no label is likely to have, which would change saved labels and rules.
- **How large can the input be?** SPEC.md gives no size. README.md says where it gets slow, and which rules are too deep to save. Doing better would take an index of headings, and a flat format for rules.
- **What about a label that's empty when it arrives?** It's returned as it came, under no heading. Trimming never *makes* one empty.
- **When does a saving justify a heading?** When it's at least 10 columns of text, which the caller can change.

## Rules that must always hold
1. I can always get my label back, byte for byte, from its headings and its short label.
2. Two labels that were different never have the same short label under the same headings.
3. Trimming never leaves a label empty, or with only spaces and separators.
4. No cut falls inside a word, a number or a bracketed phrase.
5. A label that arrives later gets those same promises, and one that the rule was made from is trimmed just as it was the first time.
6. A label is never lost or refused, and the order that I give them in doesn't change how they're trimmed.

## Other rules
- A repeated label counts once toward a heading. With only one different label, nothing is trimmed.
- A label with no word in it stays whole, and doesn't stop the others from sharing a heading.
- A label that's nothing but a heading's wording stays outside that group.
- A heading always has a word in it. Shared punctuation alone isn't lifted.
- The separator beside a cut goes in the heading. A "?" or "!" that ends the label can too, but one before a comma, a colon, a semicolon or a dash stays with its word, as in "Wham!: live". A period stays with its word if it closes the label or comes before a space or another mark, as in "U.S.A., 2020".
- Marks just before a closing quotation mark are part of the word, as in “Why?”.
- A middle counts as saving its width less 5 columns, so " and " and " for " aren't lifted.
- A middle isn't lifted from a label that has " … " before it, whether that's its own or a gap from an outer heading. The other labels that have the middle can still form a subgroup.
- A period between words separates them, as in "cpu.user" and "Node.js". It doesn't between digits, after initials ("B.Tech"), between a letter and a symbol or a bracket ("U.S.A.[1]"), or in a dotted name of up to 12 characters that ends with a period ("Dr.rer.nat.").
- A hyphen after an abbreviation is like any other, so "U.S.-based" is one word.
- A bracket with no partner is an ordinary character. Quotation marks aren't brackets, apart from East Asian ones such as 「」 and the ornaments ❮❯.
- The angle brackets are <>, ＜＞, ﹤﹥ and ≪≫. An angle in "->", "=>", "<-", "<=" or ">=" is tried both as a bracket and not, and what either reading encloses stays whole.
- A comma, a colon, a slash or a dash between two digits is inside the number. That includes the fullwidth ones, and the Arabic comma. So is a middle dot, or a no-break or thin space.
- Up to three digits before a fraction are part of it, as in "1 1/2". A dash just after "=" or ":" is a sign, as in "x=-inf".
- A phrase in round or angle brackets that touches a word is part of it, so "Revenue(USD)" isn't cut.
- Where a label could join several subgroups, the one that saves most for each label gets it. A later label goes under the first heading that fits, in that same order.

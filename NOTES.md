# Notes

## Open questions
- **What is a word?** SPEC.md doesn't say. A hyphen between letters, in any script or width, is taken to be inside a word, so that "Non-smoker" never becomes "smoker". Callers with names such as "prod-eu-web" can turn that off. Chinese, Japanese and Thai text is cut only at spaces, punctuation and brackets, since finding its words takes a dictionary.
- **Which way should unclear punctuation go?** A period that's the only thing between two words separates them, so "M.Sc.", "5.e3" and "U.S.A.[1]" can be cut there. The ">" of an arrow closes an angle bracket, so "<a -> b>" can be cut after it. A "!" before another mark is a separator, as in "Wham!: live". Keeping these whole would stop "cpu.user" and the like from being trimmed, or take more guessing.
- **What about a label that's empty when it arrives?** It's returned as it came, under no heading. Trimming never *makes* one empty.
- **When does a saving justify a heading?** When it's at least 10 columns of text, which the caller can change.

## Rules that must always hold
1. I can always get my label back, byte for byte, from its headings and its short label.
2. Two labels that were different never have the same short label under the same headings.
3. Trimming never leaves a label empty, or with only spaces and separators.
4. No cut falls inside a word, a number or a bracketed phrase.
5. A label that arrives later gets those same promises, and one that the rule was made from is trimmed just as it was the first time.
6. A label is never lost or refused, and the order that I give them in doesn't change how they're trimmed.

## Other rules
- A repeated label counts once toward a heading. With only one different label, nothing is trimmed.
- A label with no word in it stays whole, and doesn't stop the others from sharing a heading.
- A label that's nothing but a heading's wording stays outside that group.
- A heading always has a word in it. Shared punctuation alone isn't lifted.
- The separator beside a cut goes in the heading. A "?" or "!" that ends the label can too, but a period stays with its word if it closes the label or comes before a space or another mark, as in "U.S.A., 2020".
- A middle counts as saving its width less 5 columns, so " and " and " for " aren't lifted.
- A middle isn't lifted from a label that has " … " before it, whether that's its own or a gap from an outer heading.
- A period between words separates them, as in "cpu.user" and "Node.js". Between digits or initials it doesn't.
- A bracket with no partner is an ordinary character. Quotation marks aren't brackets, apart from East Asian ones such as 「」 and the ornaments ❮❯.
- A comma, a colon, a slash or a dash between two digits is inside the number. That includes the fullwidth ones, and the Arabic comma.
- A phrase in round or angle brackets that touches a word is part of it, so "Revenue(USD)" isn't cut.
- Where a label could join several subgroups, the one that saves most for each label gets it. A later label goes under the first heading that fits, in that same order.

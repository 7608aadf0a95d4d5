# Notes

## Rules that must always hold
1. I can always get my label back, byte for byte, from its headings and its short label.
2. Different labels stay different. They never have the same short label under the same headings, or the same caption anywhere in the list, at any width. Their captions look the same only if they do themselves.
3. Trimming never leaves a label empty, or with only spaces and separators. A caption is empty only if its label was.
4. Neither trimming nor a caption ever parts a word, a number, a bracketed phrase or a name that I listed. A sign or a decimal mark is part of its word or number, as README.md's rules find them.
5. A caption fits the width unless it's marked too wide.
6. A label that arrives later gets those same promises, and one that the rule was made from is trimmed just as it was the first time.
7. A label is never lost or refused, and no input is too large.
8. Order makes no difference. Neither a label's trimming nor its caption depends on the order of the labels, on how often each is repeated, or on the order of the names.

## Other rules
### Words
- Chinese, Japanese and Thai text is cut only at spaces, punctuation and brackets.
- A symbol on its own is a word, so "+", "%" or the ">" in "Home > News" can be a whole heading or short label.
- Unless `cuts_at_hyphens` is set, a hyphen of any script or width is inside a word if it is between letters, or follows an abbreviation, as in "U.S.-based".
- A period between words separates them, as in "cpu.user" and "Node.js". It doesn't between digits, after initials ("B.Tech"), between a letter and a symbol or a bracket ("U.S.A.[1]"), or in a dotted name of up to 12 characters that ends with a period ("Dr.rer.nat.").
- The separator beside a cut goes in the heading. A "?" or "!" that ends the label can too, but one before a comma, a colon, a semicolon or a dash stays with its word, as in "Wham!: live". A period stays with its word if it closes the label or comes before a space or another mark, as in "U.S.A., 2020".
- Marks just before a closing quotation mark are part of the word, as in “Why?”.
- A bracket with no partner is an ordinary character. Quotation marks aren't brackets, apart from East Asian ones such as 「」 and the ornaments ❮❯.
- The angle brackets are <>, ＜＞, ﹤﹥ and ≪≫. An angle in "->", "=>", "<-", "<=" or ">=" is tried both as a bracket and not, and what either reading encloses stays whole.
- A phrase in round or angle brackets that touches a word is part of it, so "Revenue(USD)" isn't cut.

### Numbers and signs
- A comma, a colon, a slash or a dash between two digits is inside the number. That includes the fullwidth ones, and the Arabic comma. So is a middle dot, or a no-break or thin space.
- Up to three digits before a fraction are part of it, as in "1 1/2".
- A minus sign is "−", an en dash or any hyphen. A longer dash only counts as one just before a number, or just after "=" or ":", where any dash is a sign whatever follows it, as in "x=-inf". "±" counts as a plus or minus sign too, except in an exponent.
- A minus that ends a word may be any script's hyphen, and may follow the word's own mark, as in "100.-". Marks after it are treated as after any word, so "AA-." keeps its period.
- A sign before a currency begins a word if it starts the label, or follows a space, a separator, a comparison sign or an opening quotation mark. So "Balance,-CHF 50" keeps its sign, and "Sales,-Q1" gives "-Q1". A minus just after another dash doesn't begin a word, as in "Sales--Q1".
- A currency's letters may be of any case or script, and its sign may come before or after them. The space after it may be a tab or a line break. The number is read as if it stood alone, so "-R1 000" and "-USD $50" stay whole.
- The comparison signs are "=", "<" and ">" in any width, and Unicode's others for equality and order, such as "≈" and "≤", but not "~". A decimal comma that starts a number is only ever the ASCII one. A sign that touches a comparison or an opening quotation mark doesn't count as ending a word, so "r<-,45" stays whole.

### Headings
- Shared words aren't lifted when the separators beside them differ, so "Revenue: North" and "Revenue - South" stay whole.
- A label's own " … " looks just like a gap, so the headings of "Loading … a" and "Loading a" both show as "Loading …". They're different values, and each label is rebuilt exactly.
- A repeated label counts once toward a heading. With only one different label, nothing is trimmed.
- A label with no word in it stays whole, and doesn't stop the others from sharing a heading. An empty one is under no heading.
- A label that's nothing but a heading's wording stays outside that group.
- A heading always has a word in it. Shared punctuation alone isn't lifted.
- A middle counts as saving its width less 5 columns, so " and " and " for " aren't lifted.
- A middle isn't lifted from a label that has " … " before it, whether that's its own or a gap from an outer heading. The other labels that have the middle can still form a subgroup.
- Subgroups are chosen greedily, by one shared beginning, middle or ending at a time. The one that saves most for each label goes first, unless a beginning or an ending that more labels share goes ahead of it. Only then does its heading take whatever else its labels share, so a label may not get the heading that would save it most. A later label goes under the first heading that fits, in the order that they were chosen.

### Names
- A name is one word together with any word, number or bracketed phrase that it overlaps, so it never splits one of those. Names that only touch stay separate words.
- Which marks a word keeps is decided as if there were no names. So a name that ends with a separator, such as "AC/", doesn't take a minus after it.
- Spaces and separators at a name's own ends are part of it, so "Yahoo!" keeps its "!" even at the end of a label. They aren't stripped: "New York " isn't in "Rents in New York".
- A name that starts or ends inside a visible character, as before an accent, takes all of that character.
- A name with no word in it counts as a separator, unless it overlaps a word.
- A rule is saved with its names sorted, and without repeats or an empty one. With no names, it's saved with no `names` field. One that's written by hand may have any list of names, in any order, and keeps its `names` field when it's saved again, even if that's empty.

### Captions
- There's no title if no label has a word.
- A caption shows some of its label's words, whole and in order, as the list's rule finds them in the original. Neighbors keep what stood between them, and " … " stands where words are left out between two. If words of the short label are left out after the last one shown, "…" follows it directly.
- Captions are made in these steps:
  1. A caption starts from the short label's words and the label's *needed* words. At first only the short label's first word is needed. With nothing added or dropped, it's exactly the short label.
  2. While it's wider than the width, its last word that isn't needed is dropped. If it's still wider with only needed words, it's marked too wide.
  3. Where different labels have captions that look the same, their originals are compared word by word, to the first place where they don't all look the same. One that has ended is unlike one that hasn't. Each one's word there becomes needed, even if it's in a heading. If that's new for none of them, they're all shown whole from then on. So is any label that looks the same as another in its clash.
  4. All clashes are settled at once, the captions are made afresh, and that repeats until the only clashes are among whole labels.
- The invisible characters are those that Unicode says to ignore by default, and the control characters that aren't spaces. A tab or a line break counts as a space.
- A label with no word is shown whole. A whole label is marked if it's wider than the width.
- A label that's shown whole can still be in a clash. Its needed words are counted as before, and it stays whole.
- Marks and spaces at a label's very start or end are shown if the short label has them and the word beside them is shown. They count toward the width, and are never dropped alone. Those in a heading come back only when the label is shown whole.
- A line break in a label stays in its caption, unlike in the outline.
- No width is refused. Below 0, every caption is too wide, even an empty one.
- If a rule that was written by hand lifts a middle with no word in it, captions show " … " there, as the short label does.
- Captions go by each label's original and the list's rule, so a label that was edited, or trimmed by another rule, is trimmed again for its caption. One that can't be rebuilt counts as its short text.

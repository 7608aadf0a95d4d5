# Reviews

## 2027-01-09, at 08ad99b
I called the package from a separate program. All options are the defaults unless a case says so.

### Bug: a word loses the minus that ends it, so its caption names something else
**Input:** "Yield of AAA corporate bonds", and the same with AA+, AA-, A+, A-, BBB+ and BBB-. Trim them, and call `flat()` with no width.

**Right answer:** the ratings stay whole, as "AA-", "A-" and "BBB-". SPEC.md says that a cut never splits a word, and rule 8 in NOTES.md says that a caption never shows part of one. "AA" is a different rating from "AA-". The package keeps "AA+" whole, and "AA−" with a Unicode minus. README.md's list of unclear punctuation doesn't have this case.

**What it did:** it lifted the minus into the heading "…- corporate", over the short labels "AA", "A" and "BBB". The captions are AAA, AA+, **AA**, A+, **A**, BBB+ and **BBB**, under the title "Yield of … bonds". So the minus is nowhere in the flat list, and nothing marks the loss.

It's the same with these:

| Labels | What it did |
|-|-|
| "Donors with blood type A+ per 1,000 people", and with A-, B+, B-, O+ and O- | The captions are "A+ per", "A", "B+ per", "B", "O+ per" and "O". |
| "Survival of HER2+ patients", and with HER2-, ER+ and ER- | The captions are "HER2+ patients", "HER2", "ER+ patients" and "ER". |
| "HIV- women" and "HIV+ women", at width 5 | The captions are "HIV…" and "HIV+…". Nothing was trimmed here. |
| "Grade A-" and "Grade B-" | The short labels are "A" and "B", under "Grade …-". |
| "Closing balance 100-" and "Closing balance 250-", which are negative amounts | The short labels are "100" and "250". |

An en dash, as in "AA–", is cut off too. Listing the ratings in `names` avoids it.

### For the owner to decide
These follow the written rules, or fall in a gap that's already named, but could hurt a user.
- **Should captions have to look different?** They only have to differ as text. "Q1 score" with a byte-order mark before it, as a CSV file's first column often has, and "Q1 total" both show as "Q1…" at width 4. "Café menu" and "Café prices" both show as "Café…" at width 5, if the "é" is one character in the first and two in the second.
- **Should "--" before a digit be a separator?** Its second hyphen is taken for a minus sign. "Sales--2020" and "Sales--2021" give "-2020" and "-2021" under "Sales-…". "United States--History--19th century" and its 20th give "-19th" and "-20th".
- **Is it all right that some numbers and units are cut?** README.md lists these: "Price R1 000" and "Price R1 500" give "000" and "500", and "Speed 5 km/h" and "Speed 5 km/s" give "h" and "s". It doesn't list decimals that are grouped by a space, with a short last group: "pi 3.141 59" and "pi 3.141 60" give "59" and "60".
- **Should a name such as "!!!" count as a word?** NOTES.md asks this already. As it is, "!!! - Wikipedia" stays whole beside "Blur" and "Oasis", and so the flat list loses its title.

### What else I tried, and found no bug in
- 80,000 generated lists with later labels, mixed options and widths, and names cut at random from the labels. They had emoji, invisible characters, line breaks and labels' own " … ". None panicked or hung, every heading had a word and two or more labels, and every saved rule trimmed the same once it was read back.
- About 100 lists by hand: numbers, ranges, abbreviations, brackets, quotation marks, other scripts, empty and blank labels, a negative width, and a hand-written rule with empty headings and names.
- Deep rules. One of 256 levels is saved and read back, and saving fails at 257, as README.md says.
- Speed, which agrees with README.md. 10,000 sentences took 0.3 s to trim, and 100,000 took 22 s. 10,000 labels of 40 to 100 words took at most 2 s. 1,000 names added about a tenth, and 100,000 names took 2.6 times as long as none. Two labels of 70 KB that repeat one word took 12 s, or 96 s with 1,000 names that repeat it too, and their captions then took 39 s more.

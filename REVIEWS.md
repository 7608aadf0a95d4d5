# Reviews
The bugs below have since been fixed, and the questions settled. README.md and NOTES.md say what holds today.

## 2027-01-09, at 08ad99b
I called the package from a separate program. All options are the defaults unless a case says so.

### Bug: a word loses the minus that ends it, so its caption names something else
**Input:** "Yield of AAA corporate bonds", and the same with AA+, AA-, A+, A-, BBB+ and BBB-. Trim them, and call `flat()` with no width.

**Right answer:** the ratings stay whole, as "AA-", "A-" and "BBB-". SPEC.md says that a cut never splits a word, and rule 8 in NOTES.md says that a caption never shows part of one. "AA" is a different rating from "AA-". The package keeps "AA+" whole, and "AA−" with a Unicode minus. README.md's list of unclear punctuation doesn't have this case.

**What it did:** it lifted the minus into the heading "…- corporate", over the short labels "AA", "A" and "BBB". The captions are AAA, AA+, **AA**, A+, **A**, BBB+ and **BBB**, under the title "Yield of … bonds". So the minus is nowhere in the flat list, and nothing marks the loss.

It's the same with these:

| Labels | What it did |
|-|-|
| "Donors with blood type A+ per 1,000 people", and with A-, B+, B-, O+ and O- | The captions are "A+ per", "A", "B+ per", "B", "O+ per" and "O". |
| "Survival of HER2+ patients", and with HER2-, ER+ and ER- | The captions are "HER2+ patients", "HER2", "ER+ patients" and "ER". |
| "HIV- women" and "HIV+ women", at width 5 | The captions are "HIV…" and "HIV+…". Nothing was trimmed here. |
| "Grade A-" and "Grade B-" | The short labels are "A" and "B", under "Grade …-". |
| "Closing balance 100-" and "Closing balance 250-", which are negative amounts | The short labels are "100" and "250". |

An en dash, as in "AA–", is cut off too. Listing the ratings in `names` avoids it.

### For the owner to decide
These follow the written rules, or fall in a gap that's already named, but could hurt a user.
- **Should captions have to look different?** They only have to differ as text. "Q1 score" with a byte-order mark before it, as a CSV file's first column often has, and "Q1 total" both show as "Q1…" at width 4. "Café menu" and "Café prices" both show as "Café…" at width 5, if the "é" is one character in the first and two in the second.
- **Should "--" before a digit be a separator?** Its second hyphen is taken for a minus sign. "Sales--2020" and "Sales--2021" give "-2020" and "-2021" under "Sales-…". "United States--History--19th century" and its 20th give "-19th" and "-20th".
- **Is it all right that some numbers and units are cut?** README.md lists these: "Price R1 000" and "Price R1 500" give "000" and "500", and "Speed 5 km/h" and "Speed 5 km/s" give "h" and "s". It doesn't list decimals that are grouped by a space, with a short last group: "pi 3.141 59" and "pi 3.141 60" give "59" and "60".
- **Should a name such as "!!!" count as a word?** NOTES.md asks this already. As it is, "!!! - Wikipedia" stays whole beside "Blur" and "Oasis", and so the flat list loses its title.

### What else I tried, and found no bug in
- 80,000 generated lists with later labels, mixed options and widths, and names cut at random from the labels. They had emoji, invisible characters, line breaks and labels' own " … ". None panicked or hung, every heading had a word and two or more labels, and every saved rule trimmed the same once it was read back.
- About 100 lists by hand: numbers, ranges, abbreviations, brackets, quotation marks, other scripts, empty and blank labels, a negative width, and a hand-written rule with empty headings and names.
- Deep rules. One of 256 levels is saved and read back, and saving fails at 257, as README.md says.
- Speed, which agrees with README.md. 10,000 sentences took 0.3 s to trim, and 100,000 took 22 s. 10,000 labels of 40 to 100 words took at most 2 s. 1,000 names added about a tenth, and 100,000 names took 2.6 times as long as none. Two labels of 70 KB that repeat one word took 12 s, or 96 s with 1,000 names that repeat it too, and their captions then took 39 s more.

## 2027-01-09, second review, at 1f729fb
I called the package from a separate program, and looked where the review above didn't. Its bug is still there. All options are the defaults unless a case says so.

### Bug 1: a negative amount loses its sign if a space follows its currency
**Input:** "Balance -CHF 50.00", "Balance -CHF 120.00", "Balance -CHF 300.00" and "Balance CHF 75.00". Trim them, and call `flat()` with no width. The space after "CHF" may be an ordinary one, or the no-break space that currency formatters write.

**Right answer:** each amount keeps its sign, as in "-CHF 50.00". SPEC.md says that a cut never splits a number, and rule 8 in NOTES.md says that a caption never shows part of one. The package keeps "-$50.00" and "-CHF50.00" whole, and README.md's list of unclear punctuation doesn't have this case.

**What it did:** it lifted the sign into the heading "-CHF …". The captions are **50.00**, **120.00**, **300.00** and CHF 75.00, under the title "Balance …". So three debts read as credits, and nothing marks the loss.

It's the same with "-EUR 50.00", Brazil's "-R$ 50,00", Austria's "-€ 50,00" and "-Rs.500". With subgroups off, the list above keeps its signs. Listing "-CHF " in `names` doesn't help: each whole amount has to be listed.

### Bug 2: a number that starts with a decimal comma is cut after the comma
**Input:** "Korrelation r=-,45", and the same with r=-,30, r=-,12, r=-,08 and r=,20. That's how statistics are often written where the decimal mark is a comma. Trim them, and call `flat()` with no width.

**Right answer:** the numbers stay whole, by the same two rules. With periods, the captions are -.45, -.30, -.12, -.08 and .20. The package also keeps the number whole in "r = -,45".

**What it did:** it lifted the sign and the comma into the heading "r=-,…". The captions are **45**, **30**, **12**, **08** and r=,20, under the title "Korrelation …". So -0.45 reads as 45.

"Signifikant bei p<,05" and its p<,01 give "05" and "01". "Effekt +,45" and "Korrelation r = −,45", with a Unicode minus, are cut there too.

### Bug 3, a small one: a label doesn't join the subgroup that saves most for it
**Input:** "Monthly report North Eastern Territories by product line", "Monthly report South by product line" and "Budget North Eastern Territories summary".

**Right answer:** the first two go under "Monthly report … by product line", which saves each of them 31 columns. NOTES.md says that where a label could join several subgroups, the one that saves most for each label gets it. They do get that heading if the third label is just "Budget".

**What it did:** it put the first and third under "… North Eastern Territories …", which saves each 22, and left the second whole. README.md warns that the grouping may not save the most, so it may be the line in NOTES.md that's wrong.

### For the owner to decide
- **Should a caption be able to lose a negation?** "Orders where status = paid", and the same with "!= paid", "= open" and "!= open", get the captions "status = paid", "paid", "status = open" and "open", under "Orders where …". So "paid" stands for the unpaid orders. That follows the rules, and turning subgroups off avoids it.
- **Should control characters be cut like any other?** The width is in terminal columns, so callers may pass colored text. "Status ␛[31mfailed␛[0m" and "Status ␛[32mpassed␛[0m" give "[31mfailed" and "[32mpassed". A right-to-left label between U+202B and U+202C keeps only the first of those when words are dropped, which can reorder the text that's shown after it. A tab counts as no columns, so four letters with tabs between them aren't too wide at width 4.
- **Should a misspelled field in a hand-written rule be refused?** It's ignored. With `"name"` for `"names"`, "United States" is parted. With `"starts"` for `"start"`, every label goes whole under the heading "…".
- **Should these words be kept whole, or listed as unclear in README.md?** The ordinals in "Vendas no 1.º trimestre" and its 2.º give "1" and "2" under "Vendas no ….º trimestre". "N,N-Dimethylformamide" and "N,N-Dimethylacetamide" go under "N,…". "P!nk live in Berlin" gets the caption "P…" at width 4.

### What else I tried, and found no bug in
- Lists built from a known answer. 20,000 templates with a beginning, up to three middles and an ending all came back as the heading. 5,000 surveys of questions and items all gave the items as short labels.
- 3,000 lists at every width from 1 to 30. None that fitted one width failed to fit the next, and no caption was too wide where its original would have fitted.
- 4,000 lists with `subgroup_levels` from 0 to 3. One more level left more text in 16 of the 12,000 steps, which greedy grouping allows.
- About 130 lists by hand, with other countries' number formats, operators, paths, addresses and census columns.
- Rules that were cut short or lacked a needed field, which are refused. A rule and its labels saved inside a caller's own record, and then added to. No labels, and the largest options and widths.
- Speed, on ten kinds of list with nine settings each. They included parameter sweeps, overlapping excerpts, paths and 5,000 tied subgroups, with up to 10,000 labels. With the defaults, trimming took at most 1.6 s and captions 0.4 s. A large `min_saving` is slower: at 5,000, the excerpts took 11 s.

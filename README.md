# titletrim
Browser tabs, chart legends and survey columns often repeat the same words in every label. This Stet package takes a list of such labels, lifts the wording that they share into headings, and leaves the part that tells each one apart. It also gives you a rule that trims later labels in the same way. If you have no place for nested headings, it can make [captions for a flat list](#captions-for-a-flat-list).

## Try it
Create a program, and add the package to it:

```sh
stet new tabs tool empty
cd tabs
stet add PATH/TO/THIS/FOLDER local/titletrim
```
Put this in src/main.stet, and then run `stet run`. It prints the text that's shown below it. The other examples on this page run in the same way.

```stet
import local/titletrim

fn main() {
  tabs = titletrim.trim([
    "Otters - Wikipedia",
    "Reading list for March - Google Docs",
    "Wham! - Wikipedia",
    "Recipes - Google Docs",
    "Reading list for April - Google Docs",
    "Settings",
  ])

  Console.print(tabs.outline())

  later = tabs.rule.apply("Herons - Wikipedia")
  Console.print(later.short)
  if later.rebuild() is some(original) { Console.print(original) }
}
```
```text
Settings
… - Wikipedia
  Otters
  Wham!
… - Google Docs
  Recipes
  Reading list for …
    March
    April

Herons
Herons - Wikipedia
```
For a longer example, which also titles a legend and saves a rule as JSON, run `stet run demo/main.stet` in this folder.

## What's proved, and what's tested
These promises are proved for any labels, including those that arrive later:
- You can always get a label back exactly from its headings and its short label.
- Different labels under the same headings have different short labels.
- A label that's trimmed keeps at least one of its words.
- Trimming never cuts inside a word, a number or a bracketed phrase of the [common kinds](#the-cuts-that-are-proved-safe), or inside a name that you listed.
- The order of the labels and names that you give `trim` makes no difference, and nor do repeats.
- Different labels get different captions, which look the same only if the labels do.
- A caption is empty only if its label was, and it fits the width unless it's marked too wide.

These are only tested, on examples and generated labels:
- The package finds good headings, and a caption shows the right words, each of them whole. A package that trimmed nothing would satisfy the proofs.
- The rarer kinds of word and number stay whole too, such as `U.S.A.`, `12 500` and `-CHF 50`.
- The package tells letters, digits and separators apart correctly, and knows which texts look the same. The proofs rely on that.
- Groups, outlines and saved rules are right, `flat` always finishes, and no input causes a panic.

[The last section](#the-exact-extent-of-the-proofs-and-tests) says exactly how far each of these goes. To check them yourself, run `stet prove --thorough` and `stet test --thorough --scripts` in this folder.

## How long it takes
Trimming 10,000 labels takes about a third of a second, and captions usually take no longer than trimming. Some lists are slower:
- The time grows with the number of labels times the number of headings, so 100,000 labels with 20,000 headings can take half a minute.
- It can also grow with the square of a label's length, so two labels of 70 KB can take about ten seconds.
- With 1,000 names, 10,000 labels took at most 1.6 times as long as with none. It's slower if many names and labels repeat one word over and over, as in "a a a !" and "a a a a !". That took 13 times as long, and a minute and a half for two labels of 70 KB.
- Captions that keep clashing take another round for each word that they need. With subgroups off, 10,000 labels of 100 words that needed 100 rounds took 3 seconds, which was 15 times as long as trimming them.

## Captions for a flat list
For a tab strip, a legend or a row of column names, call `flat`. It gives a title, and a caption for each label. Different labels always get different captions, and you can ask for them to fit a width.

```stet
import local/titletrim

fn main() {
  survey = titletrim.trim([
    "How satisfied are you with your stay - Breakfast",
    "How satisfied are you with your stay - Room size",
    "How satisfied are you with your stay - Pool",
    "How important is each of these - Breakfast",
    "How important is each of these - Room size",
    "How important is each of these - Parking",
  ])

  columns = survey.flat(width: 20)
  if columns.title is some(title) { Console.print("Title: {title}") }
  for caption in columns.captions {
    Console.print(if caption.is_too_wide { "{caption.text} (too wide)" } else { caption.text })
  }
}
```
```text
Title: How …
satisfied … Breakfast (too wide)
satisfied … Room…
Pool
important … Breakfast (too wide)
important … Room…
Parking
```
A caption starts as the short label, and loses words from its end until it fits, but never its first. Where labels would look the same, each also keeps the first word in which they differ, even one from a heading. If that doesn't help, they're shown whole. A caption that still doesn't fit has `is_too_wide` set, so give it more room if you can: clipping it could make two labels look the same. NOTES.md has the exact rules.

Captions look the same if they differ only in invisible characters, in spaces at either end, or in how an accent is encoded. So "Pool " and "Pool" are told apart, and each keeps its label's own characters. If the labels themselves differ only in those ways and their captions clash, they're shown whole, and still look the same. The limit is that any other difference counts, even one that's hard to see, such as a doubled or no-break space between words, or a Cyrillic "а" for a Latin "a".

The width is in terminal columns, so "東京" takes 4. Leave it out for no limit. The title is the outermost heading if every label that has a word is under it, and otherwise there's none.

Captions depend on the whole list, so ask for them all again after `add`. With a saved rule, start from `titletrim.Trimmed { labels: [], rule }` and `add` each label.

If your legend varies in two ways, such as by sex and by country, turn subgroups off with `titletrim.Options { subgroup_levels: 0 }`. With them on, "Life expectancy at birth, female (years) - Costa Rica" can get the caption "female" beside "female … Japan". With them off, it gets "female … Costa Rica". A caption can lose any of a subgroup's wording, even a negation: beside other filters, "Orders where status != paid" can get the caption "paid". So turn subgroups off for labels like those too.

## Names to keep whole
The package can't know that "United States" is a name, so it would put "States" and "Kingdom" under "GDP - United …". If you have a list of your countries, teams or products, pass it as `names`.

```stet
import local/titletrim

fn main() {
  legend = titletrim.trim(
    ["GDP - United States", "GDP - United Kingdom"],
    titletrim.Options { names: ["United States", "United Kingdom", "Costa Rica"] },
  )

  for line in legend.outline().lines() { Console.print(line) }
}
```
```text
GDP - …
  United States
  United Kingdom
```
Wherever a label has a name, it counts as one word, with its spaces and separators. So it goes whole into a heading or stays whole in the short label, and a caption shows it or drops it whole. Names that overlap count together as one word.

A name has to match exactly, including its case and spacing, but it may be part of a longer word: "New York" also keeps "New York's" and "New Yorker" whole. One that's only punctuation, such as "!!!", is never parted, but doesn't count as a word. The rule keeps all the names for later labels, and they're saved with it.

## Calls
| Call | What it gives |
|-|-|
| `trim(labels, options)` | A `Trimmed`, which has the `labels` in the order that you gave them, and their `rule`. |
| `label.short`, `label.headings` | What's left of a label, and its headings from the outermost in. With no headings, it's whole. |
| `label.rebuild()` | The original. It's none only for a `Label` that you made or edited yourself. |
| `trimmed.groups()` | Each group's `headings` and the `positions` of its labels, with subgroups after their parent. |
| `trimmed.outline()` | The groups as indented text, with a line for each heading and label. A line break in one is shown as "↵". |
| `trimmed.flat(width)` | A `FlatList`, which has an optional `title`, and `captions` in the labels' order. Each has its `text` and `is_too_wide`. |
| `rule.apply(text)` | A later label, trimmed by the headings that it fits. The rule doesn't change. |
| `trimmed.add(text)` | The same, added to `labels`. To get new headings, call `trim` again. |

A heading has a `start`, `middles` and an `end`, and `"{heading}"` shows it with "…" where its labels differ. A lifted middle leaves " … " in the short label, so "Sales in 2020 for region North" can become "2020 … North" under "Sales in … for region …".

Labels in *different* groups may have the same short text. If you'll show one flat list, as in a legend, use [captions](#captions-for-a-flat-list).

Save a rule with `json.encode_deep(rule)`, and read it with `json.decode<titletrim.Rule>(text)`. If you write one by hand, check its spelling, since unknown fields are ignored. Labels and headings can be saved as JSON too. Saving fails with `TooDeep` if subgroups nest more than about 250 deep, which takes a `subgroup_levels` as large.

| Option | Default | Meaning |
|-|-|-|
| `min_saving` | 10 | The columns of text that a subgroup must save, after its heading is shown once. What *all* labels share is lifted however little it saves. |
| `subgroup_levels` | 2 | How deeply subgroups may nest. |
| `lifts_middles` | true | Whether to lift middles, as well as beginnings and endings. |
| `cuts_at_hyphens` | false | Whether "prod-eu-web" is three words. If so, "Non-smoker" is two. |
| `names` | `[]` | [Names to keep whole](#names-to-keep-whole), in any order. An empty one or a repeat does nothing. |

## Where it cuts
The package cuts at spaces, at separators such as `_ / | : , . =` and dashes, and beside a bracketed phrase. It keeps these whole:
- words, such as `don't`, `e-mail`, `U.S.A.`, `M.Sc.`, `C++` and `student(s)`
- numbers, such as `-3.14`, `1,000`, `12 500`, `$5`, `1e-5`, `1 1/2`, `12:30` and `2027-01-08`
- bracketed phrases, such as `(net, in USD)`, `[0, 10)`, `<a -> b>` and `【公式】`

Some punctuation is unclear, and can be cut because it looks just like something that callers want trimmed:
- `Ph.D` with no last period, like `Accel.X`
- `km/h`, `EU:s` and `Lehrer:innen`, like `docs/api` and `host:a`
- `R1 000` with an ordinary space, like `Q1 100`
- `3.141_59` and `0xFF_00`, like `Q1_2`
- `3.141 59` with an ordinary space, like `3.14 59`
- `1.º`, `N,N-` and `P!nk`, like `1.a`, `x,y` and `Stop!Go`
- the intervals `]0, 10]` and `[0, 10[`, whose brackets have no partner

Wording has to match exactly, including its case and spacing, since the original couldn't be rebuilt otherwise.

Labels are plain text. Color codes, direction marks and markup get no special care, so they can be cut or left without their partners, and a tab counts as no columns. Add them after trimming.

### Signs and decimal marks
These can be unclear too, so each has one simple rule, which has a limit. A saved rule follows them as well, whenever it was made. To keep anything else whole, list it in `names`.

**A minus that ends a word.** A single hyphen or en dash that touches the end of a word is part of it, as in `AA-` and `100-`, even with `cuts_at_hyphens`. It isn't if a word or another dash follows directly, so `Sales–2020` is cut. The limit is that a dash which was meant as a separator stays too, so "Q1- Sales" gives "Q1-".

**A sign before a currency.** A plus or minus sign that begins a word, a currency and a number are all one number, as in `-CHF 50.00`, `-R$ 50,00` and `+Rs.500`. A currency is one to three letters, a currency sign, or both, and a period, one space or both may follow it. The limit is that any such letters count, so `-n 5` stays whole too, while `-EURO 50` and `- CHF 50` can be cut from their signs. With no sign, `CHF 50` can be cut.

**A decimal comma.** A comma before a digit belongs to the number if it directly follows a comparison sign, as in `p<,05`, or a plus or minus sign that doesn't end a word, as in `r=-,45`. The limit is that `r:,45` is cut after its comma, like `5%,2020` and `A-,2020`, while `List<T>,2020` isn't, since its bracket looks like a comparison.

**Two hyphens before a digit.** After a word, they could be a dash, or a hyphen and a minus. So they're inside one word, as in `Sales--2020`. The limit is that the word before them can't be lifted, and that the last hyphen is still taken for a minus in `Sales---2020` and `Sales--$5`. With `cuts_at_hyphens` it's a minus too, so `lr--5` gives `-5`.

## The exact extent of the proofs and tests
### Trimming
These are proved for every call that returns, both of `trim` and of `apply` with any rule, even one written by hand:
- `rebuild` gives back the original label exactly.
- Different labels with the same headings have different short labels.
- A short label is empty only if the original was. If anything was taken out, it still has one of the original's words, whole, and that word is more than spaces and separators.
- Every cut, under any depth of headings, is at the edge of what the package takes for a word in the original.
- No cut falls inside one of the rule's names, wherever a label has its exact text. A rule from `trim` has every name that you listed.
- `trim` returns every label in its place, just as its rule would trim it.
- The same labels give the same rule, whatever their order and however often each is repeated.
- The names' order, their repeats and an empty name make no difference to the rule or to the trimmed labels.

### The cuts that are proved safe
What the package takes for a word isn't always what you'd call one. So it's also proved, for the same calls, that no cut falls in the places below. A *word character* here is a letter or a digit of any script, a currency sign, or one of `' ’ % + # & @`. A *hyphen* is the ASCII, Unicode, non-breaking, fullwidth, Armenian or Hebrew one.

| What stays whole | What's proved |
|-|-|
| A word, as in `don't` | No cut falls between two word characters. |
| A hyphenated word, as in `e-mail` and `Sales--2020` | Unless `cuts_at_hyphens` is set, no cut falls beside a hyphen between two word characters, or beside two hyphens between a word character and a digit. |
| A last minus, as in `AA-` | No cut falls between a word character and a hyphen or an en dash, if what comes next is the label's end, a space, or a separator other than a dash or a period. |
| A number, as in `3.14` and `12:30` | No cut falls beside one of `. , : / - – · ， ： ／ ،` between two digits. |
| A sign or a point, as in `-5` and `.5` | No cut falls between a digit and the `-`, `–` or `.` before it, unless that mark follows a letter, as in `Fig.5`, or is a second period, as in `1..5`. |
| A decimal comma, as in `p<,05` | No cut falls between a digit and the comma before it, if that follows one of `= < > ≤ ≥ ≠ ≈`, with or without one of `- – − +` between them. |
| A bracketed phrase, as in `(net, in USD)` | No cut falls between a bracket and its partner, for the pairs `() [] {} <> （） ［］ 【】 「」 《》 ＜＞ ﹤﹥ ≪≫`. Other brackets and mixed pairs, as in `[0, 10)`, are covered too, if the brackets inside them are balanced. Angle brackets have to be a matching pair and touch what they enclose, which may have an arrow in it, as in `<a -> b>`. |

The proofs on cuts rely on two jobs that are only tested. One is dividing the text into visible characters, so that an accent stays with its letter and an emoji stays whole. The other is telling which characters are letters, digits, spaces, separators, brackets and parts of arrows. Letters, digits, spaces and separators are tried on every character that Unicode has assigned.

### Captions
These are proved for every call of `flat` that returns, with any rule and at any width. A label counts as its original, or as its short text if you've edited it so that it can't be rebuilt.
- There's one caption for each label. Different labels have different captions, and a repeated label has the same one each time.
- Two captions look the same only if their labels do, and if those labels are different, both are shown whole. Telling whether two texts look the same is only tested.
- A caption is empty only if its label was.
- A caption is marked too wide exactly when it's wider than the width. That words are dropped to make it fit is only tested.
- With the same rule, a label's caption doesn't depend on the labels' order or on how often each is repeated.

### What's only tested
These are only tested, on examples and generated labels:
- These words and numbers stay whole too: abbreviations such as `U.S.A.` and `M.Sc.`, grouped digits such as `12 500`, `1e-5`, `1 1/2`, `-$5`, `-CHF 50`, `-.5`, `-,5`, a last minus beside a period or a bracket, as in `100.-`, two hyphens after one, as in `U.S.--2020`, closing quotation marks, other symbols, rarer hyphens, and a phrase that's part of a word, as in `student(s)`. The cuts in odd text are compared with a plain model, in tests/unbroken.tests.
- Each subgroup saves enough, and the labels that are left over share no single beginning, middle or ending that's worth another. What *all* labels share is lifted, which is tested on examples alone. A package that trimmed nothing would satisfy the proofs. The grouping is greedy, so it may not be the one that saves the most.
- A caption shows a name whole or not at all, and names join no more words than they have to. The words are compared with a plain model, in tests/plain_names.tests.
- The title is right, and a caption shows the right words, each of them whole. Both are compared with a plain model, in tests/plain_captions.tests. Showing every label whole would satisfy the proofs.
- `groups`, `outline` and JSON are right, `flat` always finishes, and no input causes a panic.

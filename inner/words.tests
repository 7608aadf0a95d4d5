fn words_of(text: Str, cuts_at_hyphens: Bool = false, names: [Text] = []) -> List<Text> {
  find(text, cuts_at_hyphens, Names(names)).map(word => "{text[word.start..word.end]}")
}

test "spaces and separators divide words" {
  expect words_of("  Sales: north, by month ") == ["Sales", "north", "by", "month"]
  expect words_of("Q1_2|cpu.user/host=a") == ["Q1", "2", "cpu", "user", "host", "a"]
  expect words_of("Inbox — Mail · Work") == ["Inbox", "Mail", "Work"]
  expect words_of("売上：東京、大阪") == ["売上", "東京", "大阪"]
  expect words_of(each("", " ", " - ", "...", "\u{200b}", "\t\u{200e}\n")).is_empty()
}

test "a word keeps its own punctuation, accents and invisible characters" {
  word = each(
    "don't",
    "l’été",
    "e-mail",
    "COVID-19",
    "U.S.A.",
    "Ph.D.",
    "col·lecció",
    "C++",
    "AT&T",
    ".NET",
    ">=",
    "cafe\u{301}",
    "hy\u{ad}phen",
    "👨‍👩‍👧",
    "नमस्ते",
    "Wham!",
  )

  expect words_of("say {word} now") == ["say", word, "now"]
}

test "a number is one word, even where hyphens separate" {
  number = each(
    "3.14",
    "1,000,000",
    "1 000 000",
    "1\u{202f}500,25",
    "1_000",
    "-5",
    "–5",
    "-.5",
    ".5",
    "-$5",
    "$-5",
    "$.50",
    "+5",
    "50%",
    "1e-5",
    "12:30",
    "1/2",
    "2027-01-08",
    "10–20",
    "1.2.3",
    "٣.١٤",
  )

  cuts_at_hyphens = each(false, true)
  expect words_of(number, cuts_at_hyphens) == [number]
  expect words_of("at {number} now", cuts_at_hyphens) == ["at", number, "now"]
  expect words_of("x={number};y", cuts_at_hyphens) == ["x", number, "y"]
}

// Every way to put one text of each list together, in order.
fn combinations(lists: [List<Text>]) -> List<Text> {
  var texts: List<Text> = [""]
  for list in lists {
    texts = texts.flat_map(text => list.map(part => text + part))
  }

  texts
}

test "a number is one word, however its sign, digits, fraction and exponent are combined" {
  signs: List<Text> = ["", "-", "–", "−", "+"]
  wholes: List<Text> = ["5", "1,000", "12 500", "1\u{a0}00\u{a0}000", "1'000", "٥"]
  decimals: List<Text> = ["", ".5", ",5", "·5", "・5", ".141\u{2009}59"]
  exponents: List<Text> = ["e3", "e-3", "E+3", "e−3"]
  numbers = combinations([signs, ["", "$", "US$", "R$"], wholes, decimals])
    + combinations([signs, wholes, decimals + ["."], exponents])
    + combinations([signs, ["", "1 ", "12\u{a0}", "1-"], ["1/2", "11/16", "1\u{2044}2", "½"]])
    + combinations([signs, ["∞", "²", "Ⅳ", "R1\u{202f}000"]])

  before = each("", "at ", "x=", "x:", "x: ")
  cuts_at_hyphens = each(false, true)
  for number in numbers {
    expect words_of("{before}{number} now", cuts_at_hyphens).last_items(2) == [number, "now"]
  }
}

test "after a comparison or a sign, a decimal comma is cut just as a decimal point is" {
  comparisons: List<Text> = ["=", "<", ">", "<=", ">=", "!=", "≤", "≥", "≠", "≈", "＝", "＜", "⩽"]
  signs: List<Text> = ["-", "–", "−", "+", "\u{2011}", "＋", "±"]
  starts = combinations([["r", "r ", "2", "(a)"], comparisons, signs + [""]])
    + combinations([["", "r ", "r:", "r;", "r, ", "A-/", "r “", "r :"], signs])

  digits = each("45", "٤٥")
  cuts_at_hyphens = each(false, true)
  for start in starts {
    expect words_of("{start},{digits} now", cuts_at_hyphens)
      == words_of("{start}.{digits} now", cuts_at_hyphens).map(word => word.replace(".", ","))
  }
}

test "a comma is no decimal mark after a word, even one that ends with a sign" {
  word = each("a", "5%", "A+", "C++", "A-", "100–", "A−", "100.-", "Wham!-", "(a)-", "“a”+")
  expect words_of("{word},45", each(false, true)) == [word, "45"]
  expect words_of("r=,a r:,5 r=,,5 r=,½") == ["r", "a", "r", "5", "r", "5", "r", "½"]
}

const currencies: List<Text> = ["R", "zł", "CHF", "руб", "円", "€", "R$", "CAD$", "$US"]

test "a sign, a currency and a number are one word, however they're written" {
  signs: List<Text> = ["-", "–", "−", "+", "\u{2011}", "＋", "±"]
  spaces: List<Text> = [" ", "\u{a0}", "\u{202f}", "\u{3000}", "\t", ". ", ".\u{a0}"]
  numbers: List<Text> = ["5", "50.00", "1 000,50", "٥", "½", "1 1/2"]
  amounts = combinations([signs, currencies, spaces + ["", "."], numbers])
    + combinations([signs, currencies, spaces, [".50", ",50", "$50", "-50"]])

  before = each("", "at ", "x=", "x:", "x：", "x,", "x|", "A-;")
  cuts_at_hyphens = each(false, true)
  for amount in amounts {
    expect words_of("{before}{amount} now", cuts_at_hyphens).last_items(2) == [amount, "now"]
  }
}

test "an amount keeps its sign after a comparison, an opening quotation mark or a bullet" {
  before = each("x<", "x >", "x<=", "x≈", "say “", `x="`, "x :", "•")
  cuts_at_hyphens = each(false, true)
  for amount in combinations([["-", "–", "+"], currencies, [" 50", ".50"]]) {
    expect stays_whole(before, amount, "", cuts_at_hyphens)
  }
}

test "a number isn't joined to what's only nearly a signed currency" {
  start = each("CHF ", "- CHF ", "-EURO ", "-$$ ", "-A$B ", "-CHF  ", "-CHF, ", "-CHF: ", "-CHF.. ")
  expect words_of("at {start}50", each(false, true)).last() == "50"
  expect words_of("-CHF five -CHF $ -CHF /5").size == 6
}

test "a dash or a plus that doesn't begin a word is no sign of the currency after it" {
  start = each("non-", "2020–", "U.S.-", "Why?-", "“a”-", "“a?”-", "a—", "a--", "--", "—", "a+")
  expect words_of("at {start}EU 27", each(false, true)).last() == "27"
  expect words_of("Sales--Q1") == ["Sales", "Q1"]
}

test "a currency sign takes a dash that a currency's letters alone wouldn't" {
  expect words_of("x,-US$ x,-CHF") == ["x", "-US$", "x", "CHF"]
  expect words_of("a--US$5 a--CAD$5 a--us$5") == ["a", "-US$5", "a", "CAD$5", "a", "us$5"]
}

test "a long dash is a sign of a number or a value, but not before a currency or a comma" {
  expect words_of("x,—5 x=—inf 1e—5 1.e—5") == ["x", "—5", "x", "—inf", "1e—5", "1.e—5"]
  expect words_of("x,—EU 27 r=—,45") == ["x", "EU", "27", "r", "45"]
}

test "a plus-minus is no sign of an exponent" {
  expect words_of("1.e+5 1.e±5") == ["1.e+5", "1", "e±5"]
}

test "a comparison doesn't lose its number's sign or point" {
  expect words_of("p<.05 r<-.3", each(false, true)) == ["p<.05", "r<-.3"]
  expect words_of("x=-inf y=-π", each(false, true)) == ["x", "-inf", "y", "-π"]
}

test "numbers that are only neighbors are separate words" {
  expect words_of("2020 100, 7 12; Q1 100 or 1 2000").size == 9
  expect words_of("2020 1/2, Q1 1/2, 1 12/03/2020, 1.east, 1.e").size == 10
  expect words_of("Fig.5") == ["Fig", "5"]
  expect words_of("10..20") == ["10", "20"]
}

test "a mark is only inside a number if it's one of a number's, with a digit on each side" {
  expect words_of("2020/Q1 a,5 1;2 1e:5") == ["2020", "Q1", "a", "5", "1", "2", "1e", "5"]
  expect words_of("2x-5 e-5", cuts_at_hyphens: true) == ["2x", "5", "e", "5"]
}

test "a period joins two initials, but neither it nor a middle dot joins just any two words" {
  expect words_of("U.S Node.js cpu.x 1.a a·1")
    == ["U.S", "Node", "js", "cpu", "x", "1", "a", "a", "1"]
}

test "hyphens separate words if the caller asks" {
  expect words_of("prod-eu-1", cuts_at_hyphens: true) == ["prod", "eu", "1"]
}

test "every script's hyphen is inside a word, and a dash isn't" {
  hyphen = each(
    "-\u{58a}\u{5be}\u{1400}\u{1806}\u{2010}\u{2011}\u{2e17}".char_list()
      + "\u{2e1a}\u{2e40}\u{2e5d}\u{30a0}\u{fe63}\u{ff0d}\u{10d6e}\u{10ead}".char_list()
  )

  expect words_of("Non{hyphen}smoker") == ["Non{hyphen}smoker"]
  expect words_of("Non{hyphen}smoker", cuts_at_hyphens: true) == ["Non", "smoker"]
  for dash in "‒–—―⸺⸻〜〰︱︲﹘".chars { expect words_of("Rome{dash}Oslo") == ["Rome", "Oslo"] }
}

test "each mark separates words, and some are inside a number" {
  for mark in "_/\\|:;,.!?=•…、。，：；！？・｜\u{ff0f}،؛؟।".chars {
    expect words_of("ab{mark}cd") == ["ab", "cd"]
  }

  (left, right) = each(("12", "30"), ("１２", "３０"), ("١٢", "٣٠"))
  cuts_at_hyphens = each(false, true)
  for mark in ".,:/·，：\u{ff0f}،-–—〜".chars {
    expect words_of("{left}{mark}{right}", cuts_at_hyphens) == ["{left}{mark}{right}"]
  }
}

test "marks before a separator stay with their word" {
  expect words_of("Why? - Site") == ["Why?", "Site"]
  expect words_of("Index of /pub/ - Site") == ["Index", "of", "/pub/", "Site"]
  expect words_of("Change: -5") == ["Change", "-5"]
}

test "a label's closing question mark is a separator, and its period isn't" {
  expect words_of("Like it?") == ["Like", "it"]
  expect words_of("Acme Inc.") == ["Acme", "Inc."]
}

test "a word keeps its period when another mark follows it" {
  separator = each(", ", ": ", "; ", "/", "_", "—", "|")
  expect words_of("U.S.A.{separator}Canada") == ["U.S.A.", "Canada"]
  expect words_of("U.S.A.-Canada", cuts_at_hyphens: true) == ["U.S.A.", "Canada"]
  expect words_of("Born in the U.S.A.?") == ["Born", "in", "the", "U.S.A."]
  expect words_of("Acme Inc., 2020") == ["Acme", "Inc.", "2020"]
}

// Whether no word of the three texts together starts or ends inside the middle one.
fn stays_whole(before: Str, whole: Str, after: Str, cuts_at_hyphens: Bool) -> Bool {
  find(before + whole + after, cuts_at_hyphens).any(word => {
    word.start <= before.size and before.size + whole.size <= word.end
  })
}

// What may touch a word: nothing, any ASCII character but a letter or a digit, and some others.
fn neighbors() -> List<Text> {
  ascii = List.filled_by(95, at => u8(32 + at))
  others =
    ascii.filter(byte => not byte.is_letter() and not byte.is_digit()).map(byte => Char(byte))
  (others + "’”»®°…–—·、【（\u{a0}".char_list()).map(char => "{char}") + [""]
}

test "an abbreviation stays whole, whatever punctuation is around it" {
  word =
    each("U.S.A.", "e.g.", "Inc.", "Ph.D.", "M.Sc.", "B.Tech", "Dr.rer.nat.", "к.т.н.", "एम.एस.")
  cuts_at_hyphens = each(false, true)
  for mark in neighbors() {
    // A second period makes an ellipsis or a range.
    if mark == "." { continue }
    expect stays_whole("x{mark} ", word, mark, cuts_at_hyphens)
    if mark.is_empty() { continue }
    for next in [" x", "s", "5", "-5", ".5", "[1]", ", x"] {
      expect stays_whole(" {mark}", word, mark + next, cuts_at_hyphens)
    }
  }
}

test "a hyphen after an abbreviation or a name is like any other" {
  (first, second) = (each("U.S.", "M.Sc.", "Dipl.", "Yahoo!"), each("based", "Ing.", "2020"))
  hyphen = each("-", "\u{2011}")
  expect words_of(first + hyphen + second) == [first + hyphen + second]
  expect stays_whole("", first, hyphen + second, cuts_at_hyphens: true)
}

test "a minus that ends a word is cut just as a plus is, whatever punctuation follows" {
  word = each("AA", "100", "5%", "(a b)", "U.S.", "100.", "p<=", "A-.")
  minus = each("-", "–", "\u{2011}", "\u{ff0d}")
  cuts_at_hyphens = each(false, true)
  marks: List<Text> = ["", " ", "\t", ".", ",", ":", "/", "_", "?", "!", "…", "、", " - "]
  for after in combinations([marks, marks, ["", " x", ", -5"]]) {
    expect words_of(word + minus + after, cuts_at_hyphens)
      == words_of("A+{after}", cuts_at_hyphens).map(found => found.replace("A+", word + minus))
  }
}

test "a dash doesn't end a word if another word or dash follows, or if it's a long one" {
  expect words_of("a–b a–.5 a-- b a–— b a— b")
    == ["a", "b", "a", ".5", "a", "b", "a", "b", "a", "b"]
  expect words_of("a-b a-(b) a -", cuts_at_hyphens: true) == ["a", "b", "a", "(b)", "a"]
}

test "no hyphen that touches a word's end passes for the minus of a number after it" {
  word = each("Sales", "1990", "5%", "(a b)", "“a”", "U.S.", "3.", "Wham!", "Why?", "東京")
  hyphens: List<Text> = ["-", "\u{2011}", "\u{ff0d}"]
  for rest in combinations([hyphens, hyphens + [""], ["5", "19th", "٥", "1.5"]]) {
    expect words_of("a {word}{rest} z") == ["a", word + rest, "z"]
  }
}

test "other runs of dashes still separate words" {
  expect words_of("a--b a---5 a–-5 x=--5") == ["a", "b", "a", "-5", "a", "-5", "x", "-5"]
  expect words_of("a--5 1--5", cuts_at_hyphens: true) == ["a", "-5", "1", "-5"]
}

test "a dotted name is still cut at its periods" {
  name = each("accel.x", "Accel.X", "host.cpu.0", "Q1.Ab.food", "Q1A.food", "Q.1", "x.mean")
  expect words_of(name) == name.split('.').map(part => "{part}")
  expect words_of("How.was.the.food.") == ["How", "was", "the", "food."]
}

test "a quotation mark is part of the word that it touches, whatever marks come between" {
  (open, close) = each(
    (`"`, `"`),
    ("'", "'"),
    ("“", "”"),
    ("„", "“"),
    ("‘", "’"),
    ("«", "»"),
    ("»", "«"),
    ("‹", "›"),
    ("“‘", "’”"),
  )

  marks: List<Text> = ["", ".", ",", "?", "!", "…", ":", ";", "/", "-", "—", "？", "。"]
  for quoted in combinations([["why", "2020", "(a b)"], marks, marks]) {
    for after in ["", " now", ", now", " - now"] {
      expect words_of("say {open}{quoted}{close}{after}")
        .all(word => { word.chars.any(char => is_letter(char) or is_digit(char)) })
    }
  }
}

test "a mark before an opening quotation mark still separates words" {
  expect words_of(`code="200",unit="$",who:“me”`) == ["code", `"200"`, "unit", `"$"`, "who", "“me”"]
}

test "a bracketed phrase is one word" {
  expect words_of("Sales (net, in USD) by [a - b]") == ["Sales", "(net, in USD)", "by", "[a - b]"]
  expect words_of("Sad :( song") == ["Sad", ":(", "song"]
}

test "a phrase may be part of the word that it touches" {
  word = each("student(s)", "colo(u)r", "List<a, b>", "[T]he", "1.23(4)", "-(5)", `"[a b]"`)
  expect words_of("the {word} here") == ["the", word, "here"]
}

test "a phrase that qualifies a word can be cut from it" {
  expect words_of(`requests{code="200"}`) == ["requests", `{code="200"}`]
  expect words_of("Q1[food][2]") == ["Q1", "[food]", "[2]"]
  expect words_of("【公式】予告（短）") == ["【公式】", "予告", "（短）"]
}

test "words are in order, and between them hold every letter and digit" (text: Text, cuts: Bool) {
  var from = 0
  for word in find(text, cuts) {
    expect from <= word.start < word.end
    expect not text[from..word.start].bytes.any(byte => byte.is_letter() or byte.is_digit())
    from = word.end
  }

  expect not text[from..].bytes.any(byte => byte.is_letter() or byte.is_digit())
}

test "no formatting character hides the digit or the bracket after it" {
  for code in 0..=0x10ffff {
    char = Char.of(u32(code)) else continue
    if unicode.category(char) is not :format { continue }
    for whole in ["1,5", "1 500", "(a b)"] { expect words_of("{char}{whole}").size == 1 }
  }
}

test "a name is one word, with the spaces and separators in it and at its ends" {
  name = each("New York", "AC/DC", "Bonaire, Saba", "Yahoo!", " York ", "a … b")
  expect words_of(name, names: [name]) == [name]
  expect words_of("in, {name}, then {name}", names: [name]) == ["in", name, "then", name]
}

test "a name doesn't change which marks the word beside it keeps" {
  expect words_of("in, - Other -") == ["in,", "Other"]
  expect words_of("in, - Other -, then - Other -", names: ["- Other -"])
    == ["in,", "- Other -", "then", "- Other -"]
}

test "a name takes in any word, number or phrase that it overlaps" {
  word =
    each("New York's", "ex-New York", "New Yorker", "Gate 1 500", "(to New) York", "(New York a)")
  expect words_of("a {word} z", names: ["New York", "Gate 1", ") York"]) == ["a", word, "z"]
}

test "names that overlap are one word, and those that only touch aren't" {
  expect words_of("New York Times sales", names: ["New York", "York Times"])
    == ["New York Times", "sales"]
  expect words_of("a - b", names: ["a -", "- b"]) == ["a - b"]
  expect words_of("a - b", names: ["a -", " b"]) == ["a -", " b"]
  expect words_of("Yahoo!Mail", names: ["Yahoo!"]) == ["Yahoo!", "Mail"]
}

test "a name takes all of each visible character that it has a part of" {
  expect words_of("a\r\nb", names: ["a\r"]) == ["a\r\n", "b"]
  expect words_of("a \u{301}b", names: ["\u{301}b"]) == ["a", " \u{301}b"]
  expect words_of("\u{200e}a b c", names: ["\u{200e}a b"]) == ["\u{200e}a b", "c"]
}

test "a name with no word in it isn't one, but can be part of one" {
  expect words_of("!!! - Wikipedia", names: ["!!!", " ", "-"]) == ["Wikipedia"]
  expect words_of("Wham! - live", names: ["! -"]) == ["Wham! -", "live"]
}

// Examples of signs and decimal marks that stay with their words, using only what a caller can see.

import titletrim { Heading, Options, trim }
import ./helpers { outline, rule_of, shown, title_of }

test "a rating keeps the minus that ends it" {
  ratings: List<Text> = ["AAA", "AA+", "AA-", "A+", "A-", "BBB+", "BBB-"]
  labels = ratings.map(rating => "Yield of {rating} corporate bonds")
  expect outline(labels) == ["Yield of … corporate bonds"] + ratings.map(rating => "  {rating}")
  list = trim(labels).flat()
  expect shown(list) == ratings and title_of(list) == "Yield of … corporate bonds"
}

test "a last minus stays with its word before a space, a mark or the label's end" {
  options = Options { cuts_at_hyphens: each(false, true) }
  expect outline(["Closing balance 100-", "Closing balance 250-"], options)
    == ["Closing balance …", "  100-", "  250-"]
  expect outline(["AA-: yield", "A-: yield"], options) == ["…: yield", "  AA-", "  A-"]
  expect outline(["Q1- Sales", "Q2- Sales"], options) == ["… Sales", "  Q1-", "  Q2-"]
}

test "an en dash between two words still separates them" {
  expect outline(["Sales–2020", "Sales–2021"]) == ["Sales–…", "  2020", "  2021"]
}

test "a caption that drops words keeps the minus of its last one" {
  expect shown(trim(["HIV- women", "HIV+ men"]).flat(5)) == ["HIV-…", "HIV+…"]
}

test "a saved rule can't cut off a last minus" {
  expect rule_of(Heading { start: "Grade ", end: "-" }).apply("Grade A-").short == "Grade A-"
}

test "a debt keeps its sign when a space follows its currency" {
  space = each(" ", "\u{a0}")
  amounts =
    ["-CHF 50.00", "-CHF 120.00", "-CHF 300.00", "CHF 75.00"].map(text => text.replace(" ", space))
  labels = amounts.map(amount => "Balance {amount}")
  list = trim(labels).flat()
  expect shown(list) == amounts and title_of(list) == "Balance …"
}

test "a currency may have a currency sign or a period" {
  expect outline(["Saldo -R$ 50,00", "Saldo -R$ 120,00"])
    == ["Saldo …", "  -R$ 50,00", "  -R$ 120,00"]
  expect outline(["Balance -Rs.500", "Balance -Rs.750"]) == ["Balance …", "  -Rs.500", "  -Rs.750"]
}

test "a currency with no sign before it is still lifted" {
  expect outline(["Balance CHF 50.00", "Balance CHF 120.00"])
    == ["Balance CHF …", "  50.00", "  120.00"]
}

test "a caption shows or drops a signed amount whole" {
  expect shown(trim(["Rent -CHF 50.00", "+CHF 9.00 back"]).flat(10)) == ["Rent…", "+CHF 9.00…"]
}

test "a saved rule can't cut an amount after its currency" {
  expect rule_of(Heading { start: "Balance -CHF " }).apply("Balance -CHF 50.00").short
    == "Balance -CHF 50.00"
}

test "a number keeps the decimal comma that it starts with" {
  numbers: List<Text> = ["-,45", "-,30", "-,12", "-,08", ",20"]
  labels = numbers.map(number => "Korrelation r={number}")
  list = trim(labels).flat()
  expect shown(list) == numbers and title_of(list) == "Korrelation r=…"
  expect outline(["Signifikant bei p<,05", "Signifikant bei p<,01"])
    == ["Signifikant bei …", "  p<,05", "  p<,01"]
}

test "a comma after any other symbol, or after a sign that ends a word, still separates" {
  word = each("5%", "A+", "A-")
  expect outline(["Share {word},2020", "Share {word},2021"])
    == ["Share {word},…", "  2020", "  2021"]
}

test "a saved rule can't cut after a decimal comma" {
  expect rule_of(Heading { start: "r=-," }).apply("r=-,45").short == "r=-,45"
}

test "two hyphens before a digit make no minus" {
  expect outline(["United States--History--19th century", "United States--History--20th century"])
    == ["United States--… century", "  History--19th", "  History--20th"]
  expect outline(["Years 1990--2000", "Years 1990--2010"])
    == ["Years …", "  1990--2000", "  1990--2010"]
  expect shown(trim(["Sales--2020", "Sales--2021"]).flat()) == ["Sales--2020", "Sales--2021"]
}

test "with cuts at hyphens, the second of two is still a minus" {
  expect outline(["lr--5", "lr--3"], Options { cuts_at_hyphens: true }) == ["lr-…", "  -5", "  -3"]
}

test "a saved rule can't cut between two hyphens" {
  expect rule_of(Heading { start: "Sales-" }).apply("Sales--2020").short == "Sales--2020"
}

test "any short word between a sign and a number passes for a currency" {
  expect outline(["Sales,-Q1", "Sales,-Q2"]) == ["Sales,…", "  -Q1", "  -Q2"]
  expect outline(["head -n 5 log.txt", "head -n 10 log.txt"])
    == ["head … log.txt", "  -n 5", "  -n 10"]
}

test "digits are grouped after a currency's letter only if it has a sign" {
  expect outline(["Fee -R1 000", "Fee -R1 500"]) == ["Fee …", "  -R1 000", "  -R1 500"]
  expect outline(["Fee R1 000", "Fee R1 500"]) == ["Fee R1 …", "  000", "  500"]
}

test "a comma after a closing angle bracket passes for a decimal comma" {
  expect outline(["List<T>,2020", "List<T>,2021"]) == ["List<T>,2020", "List<T>,2021"]
}

test "the second of two hyphens before a currency sign passes for a minus" {
  expect outline(["Sales--$5", "Sales--$7"]) == ["Sales-…", "  -$5", "  -$7"]
}

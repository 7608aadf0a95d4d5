fn Heading.short_text(self, label: Str) -> Text? { @shorten(Wording(label))?.text }

test "a beginning, middles and an ending are taken out and put back" {
  heading = Heading { start: "Sales in ", middles: [" for region ", " by "], end: " (net)" }
  label = "Sales in 2020 for region Far North by month (net)"
  expect heading.short_text(label) == "2020 … Far North … month"
  expect heading.restore("2020 … Far North … month") == label
  expect heading.restore("2020 … Far North") is none
  expect "{heading}" == "Sales in … for region … by … (net)"
}

test "a label without the wording doesn't fit" {
  heading = Heading { start: "a ", middles: [" m ", " n "], end: " z" }
  expect heading.short_text("a 1 m 2 n 3 z") == "1 … 2 … 3"
  label = each("b 1 m 2 n 3 z", "a 1 m 2 n 3 y", "a 1 n 2 m 3 z", "a 1 m n 3 z", "a 1 m 2 n z", "")
  expect heading.short_text(label) is none
}

test "a label isn't left without a word" {
  heading = Heading { start: "Report ", end: " final" }
  expect heading.short_text(each("Report final", "Report  final", "Report - final")) is none
  expect Heading { start: "Q1", end: "[food]" }.short_text("Q1[food]") is none
}

test "no cut splits a word, a number or a phrase" {
  expect Heading { start: "Pre" }.short_text("Preview") is none
  expect Heading { end: ".5" }.short_text("3.5") is none
  expect Heading { start: "Sales (net " }.short_text("Sales (net 2020)") is none
  expect Heading { middles: [" or "] }.short_text("(a or b) or c") == "(a or b) … c"
}

test "a label's own ellipsis is never mistaken for a gap" {
  heading = Heading { middles: [" versus "] }
  expect heading.short_text("a … b versus c") is none
  expect heading.short_text("a… versus b … c") == "a… … b … c"
  expect heading.restore("a… … b … c") == "a… versus b … c"
}

test "a second heading can take a part next to the first one's gap" {
  short = Heading { middles: [" versus "] }.shorten(Wording("Red team versus Blue team")) else {
    panic("it fits")
  }

  first = Heading { start: "Red team … " }
  last = Heading { end: " … Blue team" }
  expect first.shorten(short)?.text == "Blue team" and "{first}" == "Red team …"
  expect last.shorten(short)?.text == "Red team" and "{last}" == "… Blue team"
}

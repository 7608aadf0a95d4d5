// Trims some browser tabs, a chart's legend and a survey's columns.

import json
import titletrim { Rule }

fn show_tabs() {
  var tabs = titletrim.trim([
    "Otters - Wikipedia",
    "Reading list for March - Google Docs",
    "Wham! - Wikipedia",
    "Recipes - Google Docs",
    "Reading list for April - Google Docs",
    "Settings",
  ])

  // A tab that's opened later joins its group, and the others stay as they are.
  tabs.add("Herons - Wikipedia")
  Console.print(tabs.outline())
}

// A legend is flat, so it has one title, and captions that fit its width.
fn show_legend() {
  series = [
    "Mean temperature in Oslo measured at 06:00 (°C)",
    "Mean temperature in Oslo measured at 18:00 (°C)",
    "Mean temperature in New York measured at 06:00 (°C)",
  ]

  legend = titletrim.trim(series).flat(width: 16)
  if legend.title is some(title) { Console.print("Title: {title}") }
  for at, caption in legend.captions { Console.print("Line {at}: {caption.text}") }
}

// The rule is saved, so that next year's columns get the same names.
fn show_survey() {
  columns = [
    "Age",
    "How happy are you with the food?",
    "How happy are you with the staff (front desk)?",
  ]
  saved = json.encode_deep(titletrim.trim(columns).rule)

  column = json.decode<Rule>(saved).apply("How happy are you with the pool?")
  original = column.rebuild() else panic("a label from a rule can always be rebuilt")
  Console.print("\n{column.short} is short for {original}")
}

fn main() {
  show_tabs()
  show_legend()
  show_survey()
}

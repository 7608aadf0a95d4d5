// Trims some browser tabs, a chart's legend and a survey's columns.

import json
import titletrim { Options, Rule }

fn show_tabs() {
  var tabs = titletrim.trim([
    "Otters - Wikipedia",
    "Reading list for March - Google Docs",
    "Wham! - Wikipedia",
    "Recipes - Google Docs",
    "Reading list for April - Google Docs",
    "Settings",
  ])

  // A tab that's opened later joins its group, and the others stay as they are.
  tabs.add("Herons - Wikipedia")
  Console.print(tabs.outline())
}

// A legend has one title, so it asks for no subgroups.
fn show_legend() {
  series = [
    "Mean temperature in Oslo measured at 06:00 (°C)",
    "Mean temperature in Oslo measured at 18:00 (°C)",
    "Mean temperature in New York measured at 06:00 (°C)",
  ]

  legend = titletrim.trim(series, Options { subgroup_levels: 0 })
  for group in legend.groups() {
    for heading in group.headings { Console.print("Title: {heading}") }
    for at in group.positions { Console.print("Line {at}: {legend.labels[at].short}") }
  }
}

// The rule is saved, so that next year's columns get the same names.
fn show_survey() {
  columns = [
    "Age",
    "How happy are you with the food?",
    "How happy are you with the staff (front desk)?",
  ]
  saved = json.encode_deep(titletrim.trim(columns).rule)

  column = json.decode<Rule>(saved).apply("How happy are you with the pool?")
  original = column.rebuild() else panic("a label from a rule can always be rebuilt")
  Console.print("\n{column.short} is short for {original}")
}

fn main() {
  show_tabs()
  show_legend()
  show_survey()
}

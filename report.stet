// Writes a plan as text for people, or as JSON for programs.

pub module

import json { Json }
import printf
import unicode
import ./src/terms
import ./stacking {
  Addition, Loss, NoPackage, Package, Payment, Plan, Reason, Shortfall, Student, Usd,
}

data JsonPlan {
  total: Usd,
  payments: List<Payment>,
  shortfalls: List<Shortfall>,
  additions: List<Addition>,
}

JsonPlan is Json

pub fn json_text(plan: Plan) -> Text {
  written = JsonPlan {
    total: plan.package.total(),
    payments: plan.package.payments,
    shortfalls: plan.shortfalls,
    additions: plan.additions,
  }

  json.pretty(json.encode(written)) + "\n"
}

pub fn text(student: Student, plan: Plan) -> Text {
  package = plan.package
  var sections: List<Text> = [
    "Total aid: {dollars(package.total())} toward a need of {dollars(student.need)}\n",
  ]
  if not package.payments.is_empty() { sections.push(payment_table(package)) }
  if not student.costs.is_empty() { sections.push(cost_table(student, package)) }
  if not plan.shortfalls.is_empty() {
    sections.push(section("Not paid in full", plan.shortfalls.map(shortfall_line)))
  }

  for addition in plan.additions {
    sections.push(section("Adding {addition.award}", addition_lines(addition)))
  }

  sections.join("\n")
}

// Writes an amount for people, as in $1,250.00 or -$3.10.
pub fn dollars(amount: Usd) -> Text { terms.dollars(amount) }

pub fn no_package(failure: NoPackage) -> Text {
  "no package is permitted: {failure.award} is mandatory, but {explain(failure.reason)}"
}

fn payment_table(package: Package) -> Text {
  var rows: List<List<Text>> = [["Award", "Pays for", "Amount"]]
  for payment in package.payments {
    rows.push([payment.award, payment.category, dollars(payment.amount)])
  }

  unicode.format_table(rows, [:left, :left, :right])
}

fn cost_table(student: Student, package: Package) -> Text {
  var rows: List<List<Text>> = [["Cost", "Amount", "Covered", "Left to pay"]]
  for cost in student.costs {
    covered = package.paid_toward(cost.category)
    rows.push([
      cost.category,
      dollars(cost.amount),
      dollars(covered),
      dollars(cost.amount - covered),
    ])
  }

  unicode.format_table(rows, [:left, :right, :right, :right])
}

// Names come from the student's file, so they aren't allowed to add lines or control the terminal.
fn section(title: Str, lines: [Text]) -> Text {
  var output = "{printf.replace_control_chars(title)}\n"
  for line in lines { output.add("  {printf.replace_control_chars(line)}\n") }
  output
}

fn shortfall_line(short: Shortfall) -> Text {
  "{short.award} pays {paid_text(short.paid)} of its {dollars(short.amount)}, because {explain(short.reason)}."
}

fn addition_lines(addition: Addition) -> List<Text> {
  because = addition.reason.map(reason => ", because {explain(reason)}") else ""
  var lines: List<Text> = ["{addition.award} pays {paid_text(addition.paid)}{because}."]
  if addition.losses.is_empty() { lines.push("Nothing is displaced.") }
  for loss in addition.losses { lines.push(loss_line(loss)) }
  for gain in addition.gains {
    lines.push("{gain.award} rises from {dollars(gain.before)} to {dollars(gain.after)}.")
  }

  sign = if addition.net_change > 0 { "+" } else { "" }
  totals = "from {dollars(addition.total_before)} to {dollars(addition.total_after)}"
  lines.push("Net change: {sign}{dollars(addition.net_change)}, {totals}.")
  if addition.warning is some(warning) { lines.push("WARNING: {warning}") }
  lines
}

fn loss_line(loss: Loss) -> Text {
  change = if loss.after == 0 { "is pushed out" } else { "shrinks to {dollars(loss.after)}" }
  "{loss.award} {change} and loses {dollars(loss.lost)}, because {explain(loss.reason)}."
}

fn paid_text(paid: Usd) -> Text {
  if paid == 0 { "nothing" } else { dollars(paid) }
}

fn explain(reason: Reason) -> Text {
  match reason {
    :excluded(exclusion) => "it can't be combined with {listed(exclusion.by, "or")}"
    :need(limit) => too_little(left_of("the need", limit.room), limit.room, limit.least)
    :costs(limit) => {
      if limit.categories.is_empty() { return "the student has no costs" }
      payers = if limit.paid_by.is_empty() { "" } else { " after {listed(limit.paid_by, "and")}" }
      var left = left_of("{listed(limit.categories, "and")}{payers}", limit.unpaid)
      if limit.room > limit.unpaid {
        left.add(", or {dollars(limit.room)} if awards were moved to other costs")
      }

      too_little(left, limit.room, limit.least)
    }
  }
}

fn left_of(limit: Str, amount: Usd) -> Text {
  if amount == 0 {
    "nothing is left of {limit}"
  } else {
    "only {dollars(amount)} is left of {limit}"
  }
}

// The award's least only matters if there's some room.
fn too_little(left: Str, room: Usd, least: Usd) -> Text {
  if room == 0 { left } else { "it can't pay less than {dollars(least)}, and {left}" }
}

// Joins one or more names, as in "A, B and C".
fn listed(names: [Text], conjunction: Str) -> Text {
  last = names.size - 1
  if last == 0 { names[0] } else { "{names[..last].join(", ")} {conjunction} {names[last]}" }
}

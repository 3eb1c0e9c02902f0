const tuition = Cost { category: "tuition", amount: 9000 }
const merit = Award { name: "Merit", amount: 500 }

fn validate_awards(awards: List<Award>, added: List<Award> = []) {
  Student { need: 9000, costs: [tuition], awards, added }.validate()
}

fn validate_costs(costs: List<Cost>) { Student { need: 9000, costs, awards: [] }.validate() }

test "an award may exclude one that's added later" {
  validate_awards([Award { ..merit, excludes: ["Elks"] }], [Award { name: "Elks", amount: 1 }])
}

test "a name can't be blank or repeated, however it's capitalized" {
  expect validate_awards([Award { ..merit, name: " " }]) fails :blank_name
  expect validate_costs([Cost { ..tuition, category: "" }]) fails :blank_name
  expect validate_awards([merit], [merit]) fails :repeated_award("Merit")
  expect validate_costs([tuition, Cost { ..tuition, category: "Tuition " }]) fails :repeated_cost(
    "Tuition "
  )
}

test "that goes for spaces and letters beyond ASCII too" {
  expect validate_awards([Award { ..merit, name: "\u{a0}" }]) fails :blank_name
  expect validate_costs([
    Cost { ..tuition, category: "études" },
    Cost { ..tuition, category: "ÉTUDES" },
  ]) fails :repeated_cost("ÉTUDES")
}

test "terms can only name the student's costs and other awards" {
  expect validate_awards([Award { ..merit, pays_for: ["tution"] }]) fails :unknown_cost(
    "Merit",
    "tution",
  )
  expect validate_awards([Award { ..merit, pays_for: [] }]) fails :pays_for_nothing("Merit")
  expect validate_awards([], [Award { ..merit, excludes: ["Elks"] }]) fails :unknown_award(
    "Merit",
    "Elks",
  )
  expect validate_awards([Award { ..merit, excludes: ["Merit"] }]) fails :excludes_itself("Merit")
}

test "a misspelled name is found after one that's right" {
  elks = Award { name: "Elks", amount: 1 }
  expect validate_awards([Award { ..merit, pays_for: ["tuition", "boks"] }]) fails :unknown_cost(
    "Merit",
    "boks",
  )
  expect validate_awards([
    Award { ..merit, excludes: ["Elks", "elks"] },
    elks,
  ]) fails :unknown_award("Merit", "elks")
}

test "a minimum belongs to a reducible award, and is within its amount" {
  validate_awards([Award { ..merit, reducible: true, minimum: 500 }])
  expect validate_awards([
    Award { ..merit, reducible: true, minimum: 500.01 },
  ]) fails :minimum_above_amount("Merit")
  expect validate_awards([Award { ..merit, minimum: 100 }]) fails :minimum_of_whole_award("Merit")
  expect validate_awards([Award { ..merit, minimum: 0.01 }]) fails :minimum_of_whole_award("Merit")
}

test "each mistake says what's wrong, and with which name" {
  expect "{Mistake.blank_name}" == "an award or a cost has a blank name"
  expect "{Mistake.repeated_cost("A")}" == `the cost "A" is listed twice`
  expect "{Mistake.repeated_award("A")}" == `the award "A" is listed twice`
  expect "{Mistake.unknown_cost("A", "B")}"
    == `"A" pays for "B", which isn't one of the student's costs`
  expect "{Mistake.excludes_itself("A")}" == `"A" excludes itself`
  expect "{Mistake.pays_for_nothing("A")}"
    == `"A" has an empty pays_for; leave that out if it may pay any cost`
  expect "{Mistake.minimum_above_amount("A")}" == `"A" has a minimum that's more than its amount`
  expect "{Mistake.minimum_of_whole_award("A")}" == `"A" has a minimum, but isn't reducible`
}

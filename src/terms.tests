const tuition = Cost { category: "tuition", amount: 9000 }
const merit = Award { name: "Merit", amount: 500 }

fn validate_awards(awards: List<Award>, added: List<Award> = []) {
  Student { need: 9000, costs: [tuition], awards, added }.validate()
}

fn validate_costs(costs: List<Cost>) { Student { need: 9000, costs, awards: [] }.validate() }

test "an award may exclude one that's added later" {
  validate_awards([Award { ..merit, excludes: ["Elks"] }], [Award { name: "Elks", amount: 1 }])
}

test "a name can't be blank or repeated, however it's capitalized" {
  expect validate_awards([Award { ..merit, name: " " }]) fails :blank_name
  expect validate_costs([Cost { ..tuition, category: "" }]) fails :blank_name
  expect validate_awards([merit], [merit]) fails :repeated_award("Merit")
  expect validate_costs([tuition, Cost { ..tuition, category: "Tuition " }]) fails :repeated_cost(
    "Tuition "
  )
}

test "terms can only name the student's costs and other awards" {
  expect validate_awards([Award { ..merit, pays_for: ["tution"] }]) fails :unknown_cost(
    "Merit",
    "tution",
  )
  expect validate_awards([Award { ..merit, pays_for: [] }]) fails :pays_for_nothing("Merit")
  expect validate_awards([], [Award { ..merit, excludes: ["Elks"] }]) fails :unknown_award(
    "Merit",
    "Elks",
  )
  expect validate_awards([Award { ..merit, excludes: ["Merit"] }]) fails :excludes_itself("Merit")
}

test "a minimum belongs to a reducible award, and is within its amount" {
  validate_awards([Award { ..merit, reducible: true, minimum: 500 }])
  expect validate_awards([
    Award { ..merit, reducible: true, minimum: 500.01 },
  ]) fails :minimum_above_amount("Merit")
  expect validate_awards([Award { ..merit, minimum: 100 }]) fails :minimum_of_whole_award("Merit")
}

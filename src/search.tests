import random
import ./model
import ./terms { Award, Cost }

fn best_for(need: Usd, awards: List<Award>, held: List<Usd> = []) -> List<Usd>? {
  offer = Offer { need, costs: [Cost { category: "tuition", amount: 10_000 }], awards }
  best_amounts(offer, held)
}

const big = Award { name: "Big", amount: 6000 }
const small = Award { name: "Small", amount: 4000 }
const other = Award { name: "Other", amount: 3500 }

test "two smaller whole awards beat the largest one" {
  expect best_for(8000, [big, small, other]) == [0, 4000, 3500]
  expect best_for(10_000, [Award { ..big, excludes: ["Small", "Other"] }, small, other])
    == [0, 4000, 3500]
}

test "a reducible award fills what's left, unless that's below its minimum" {
  expect best_for(7000, [big, Award { ..small, reducible: true }]) == [6000, 1000]
  expect best_for(7000, [big, Award { ..small, reducible: true, minimum: 1000.01 }]) == [6000, 0]
}

test "a mandatory award is taken even if that gives less, and is reduced last" {
  expect best_for(8000, [big, Award { ..small, mandatory: true }]) == [0, 4000]
  expect best_for(8000, [
    Award { ..big, reducible: true },
    Award { ..small, reducible: true, mandatory: true },
  ]) == [4000, 4000]
}

test "a tie goes to what the student already holds" {
  twins = [small, Award { ..small, name: "Twin" }]
  expect best_for(5000, twins, held: [4000, 0]) == [4000, 0]
  expect best_for(5000, twins, held: [0, 4000]) == [0, 4000]
}

test "an award is shrunk before another is pushed out" {
  awards = [
    Award { ..big, reducible: true },
    small,
    Award { ..other, amount: 4000, mandatory: true },
  ]
  expect best_for(10_000, awards, held: [6000, 4000]) == [2000, 4000, 4000]
}

test "a mandatory award displaces others when it's new, and later only takes room that's free" {
  awards = [Award { ..big, reducible: true }, Award { ..small, reducible: true, mandatory: true }]
  expect best_for(7000, awards, held: [6000]) == [3000, 4000]
  expect best_for(7000, awards, held: [6000, 1000]) == [6000, 1000]
  expect best_for(7000, awards, held: [5000, 1000]) == [5000, 2000]
  expect best_for(5000, awards, held: [6000, 1000]) == [4000, 1000]
}

test "there's no package if the mandatory awards clash or don't fit" {
  state = Award { ..small, mandatory: true }
  expect best_for(3999.99, [state]) is none
  expect best_for(10_000, [state, Award { ..big, mandatory: true, excludes: ["Small"] }]) is none
}

test "no awards, or no need, gives an empty package" {
  expect best_for(1000, []) == []
  expect best_for(0, [big, Award { ..small, reducible: true }]) == [0, 0]
}

fn expect_best(offer: Offer, edit rng: random.Rng) {
  ways = model.permitted_amounts(offer)
  earlier = offer.awards[..offer.awards.size - min(offer.awards.size, rng.below(3))]
  held = earlier.map(award => rng.below(2) * rng.below(award.amount.units + 1))
  held_amounts = held.map(cents => Usd.units(cents))
  found = best_amounts(offer, held_amounts)

  // Forgetting states, however often, doesn't change the answer.
  for max_remembered in [0, 1, 3, 10] {
    expect best_amounts(offer, held_amounts, max_remembered) == found
  }

  amounts = found else {
    expect ways.is_empty()
    return
  }

  cents = amounts.map(amount => amount.units)
  expect ways.has(cents)
  expect ways.map(way => model.score(offer, held, way)).max() == model.score(offer, held, cents)
}

test "the amounts are the best of all that are permitted" (seed: u64) {
  var rng = random.new(seed)
  for award_count in 0..=6 {
    offer = model.random_offer(edit rng, award_count, steps: 4)
    expect_best(offer, edit rng)
  }
}

test "the amounts are the best when there are many costs" (seed: u64) {
  var rng = random.new(seed)
  offer = model.offer_with_many_costs(edit rng, 7)
  expect_best(offer, edit rng)
}

// Round whole awards seldom fit exactly, so the search runs long and meets the same states again.
test "the amounts are the best when most awards are whole and round" (seed: u64) {
  var rng = random.new(seed)
  var offer = model.random_offer(edit rng, 10, steps: 3, step: 4)
  for edit award in offer.awards[1..] {
    award = Award { ..award, reducible: false, minimum: 0, mandatory: false }
  }

  expect_best(offer, edit rng)
}

test "a hundred round awards that can't fill the need exactly" {
  awards =
    List.filled_by(100, at => Award { name: "{at}", amount: Usd.units(25_000 * (1 + at % 9)) })
  expect best_for(9999.99, awards)?.sum() == 9750
}

test "a reducible award still counts toward the odd part of the need" {
  topping = Award { name: "Topping", amount: 30, reducible: true }
  expect best_for(7600, [big, small, other, topping]) == [0, 4000, 3500, 30]
  expect best_for(7520, [big, small, other, topping]) == [0, 4000, 3500, 20]
}

test "the checks on the ledger pass only what its full costs show" {
  costs = [Cost { category: "tuition", amount: 10_000 }, Cost { category: "books", amount: 7000 }]
  awards = [Award { ..big, pays_for: ["books"] }, Award { ..small, pays_for: ["books"] }, other]
  offer = Offer { need: 20_000, costs, awards }
  held: List<Usd> = [0, 0, 0]
  search = Search(offer, held)
  expect search.highest_total([:open, :open, :dropped], [false, true]) == 7000
  expect search.highest_total([:open, :open, :dropped], [false, false]) == 10_000
  expect search.rules_out([:taken, :taken, :open], [false, true])
  expect not search.rules_out([:taken, :taken, :open], [false, false])
  expect not search.rules_out([:taken, :open, :taken], [false, true])
}

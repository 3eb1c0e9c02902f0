import random
import ./model
import ./terms { Cost }

const offer = Offer {
  need: 1000,
  costs: [
    Cost { category: "tuition", amount: 100 },
    Cost { category: "housing", amount: 100 },
    Cost { category: "books", amount: 60 },
  ],
  awards: [
    Award { name: "A", amount: 100, pays_for: ["housing", "books"], reducible: true },
    Award { name: "B", amount: 100, pays_for: ["tuition", "housing"] },
    Award { name: "C", amount: 100, pays_for: ["tuition"], reducible: true },
  ],
}

test "earlier awards move along a chain of costs to make room for a later one" {
  expect allocate(offer, [100, 100, 60]).payments == [
    Payment { award: "A", category: "housing", amount: 40 },
    Payment { award: "A", category: "books", amount: 60 },
    Payment { award: "B", category: "tuition", amount: 40 },
    Payment { award: "B", category: "housing", amount: 60 },
    Payment { award: "C", category: "tuition", amount: 60 },
  ]
}

test "a payer gets only the room that's left in its costs" {
  eligible = offer.awards.map(award => eligible_costs(offer, award))
  var ledger = Ledger(offer, offer.need, eligible)
  expect ledger.pay(0, 100) == 100
  expect ledger.pay(1, 100) == 100
  expect ledger.pay(2, 100) == 60
  expect ledger.pay(0, 1) == 0
}

test "the room for an award counts what others can be moved out of" {
  expect room_for(offer, [100, 100, 0], 2, 100) == 60
  expect room_for(offer, [100, 100, 50], 2, 50) == 10
  expect room_for(offer, [100, 100, 0], 2, 25) == 25
}

test "payments stop at the need" {
  eligible = offer.awards.map(award => eligible_costs(offer, award))
  var ledger = Ledger(offer, 120.5, eligible)
  expect ledger.pay(0, 100) == 100
  expect ledger.pay(1, 100) == 20.5
  expect ledger.pay(2, 100) == 0
}

test "each payer gets all the room that the model finds, and nobody's total falls" (seed: u64) {
  var rng = random.new(seed)
  drawn = model.offer_with_many_costs(edit rng, 10)
  eligible = drawn.awards.map(award => eligible_costs(drawn, award))
  var ledger = Ledger(drawn, drawn.need, eligible), cents = List.filled(10, 0)
  for _ in 0..20 {
    payer = rng.below(10)
    wanted = rng.below(4)
    var raised = copy cents
    raised[payer] += wanted
    room = model.most_payable(drawn, raised) - cents.sum()
    expect ledger.pay(payer, Usd.units(wanted)).units == room
    cents[payer] += room

    limits: List<Amount> = raised.map(limit => Usd.units(limit))
    expect ceiling(drawn, eligible, limits, ledger.is_full, drawn.need).units == cents.sum()
  }

  amounts = cents.map(paid => Usd.units(paid))
  package = allocate(drawn, amounts)
  expect package.amounts(drawn) == amounts
  expect drawn.costs.all(cost => package.paid_toward(cost.category) <= cost.amount)
}

import ./terms { Cost }

const offer = Offer {
  need: 1000,
  costs: [
    Cost { category: "tuition", amount: 100 },
    Cost { category: "housing", amount: 100 },
    Cost { category: "books", amount: 60 },
  ],
  awards: [
    Award { name: "A", amount: 100, pays_for: ["housing", "books"], reducible: true },
    Award { name: "B", amount: 100, pays_for: ["tuition", "housing"] },
    Award { name: "C", amount: 100, pays_for: ["tuition"], reducible: true },
  ],
}

test "earlier awards move along a chain of costs to make room for a later one" {
  expect allocate(offer, [100, 100, 60]).payments == [
    Payment { award: "A", category: "housing", amount: 40 },
    Payment { award: "A", category: "books", amount: 60 },
    Payment { award: "B", category: "tuition", amount: 40 },
    Payment { award: "B", category: "housing", amount: 60 },
    Payment { award: "C", category: "tuition", amount: 60 },
  ]
}

test "a payer gets only the room that's left in its costs" {
  eligible = offer.awards.map(award => eligible_costs(offer, award))
  var ledger = Ledger(offer, offer.need, eligible)
  expect ledger.pay(0, 100) == 100
  expect ledger.pay(1, 100) == 100
  expect ledger.pay(2, 100) == 60
  expect ledger.pay(0, 1) == 0
}

test "payments stop at the need" {
  eligible = offer.awards.map(award => eligible_costs(offer, award))
  var ledger = Ledger(offer, 120.5, eligible)
  expect ledger.pay(0, 100) == 100
  expect ledger.pay(1, 100) == 20.5
  expect ledger.pay(2, 100) == 0
}

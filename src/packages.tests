import ./terms { Cost }

const offer = Offer {
  need: 1000,
  costs: [Cost { category: "tuition", amount: 800 }, Cost { category: "books", amount: 400 }],
  awards: [
    Award { name: "Whole", amount: 500, pays_for: ["tuition"], excludes: ["Rival"] },
    Award { name: "Grant", amount: 900, reducible: true, minimum: 100 },
    Award { name: "Rival", amount: 50 },
  ],
}

fn package_of(payments: List<(Text, Text, Amount)>) -> Package {
  Package {
    payments: payments.map(((award, category, amount)) => Payment { award, category, amount }),
  }
}

fn permits(payments: List<(Text, Text, Amount)>) -> Bool {
  package_of(payments).is_permitted(offer)
}

test "a package may reach the need and a cost exactly, or be empty" {
  expect permits([("Whole", "tuition", 500), ("Grant", "tuition", 300), ("Grant", "books", 200)])
  expect permits([])
}

test "a cent over the need or a cost is refused" {
  expect not permits([
    ("Whole", "tuition", 500),
    ("Grant", "tuition", 300),
    ("Grant", "books", 200.01),
  ])
  expect not permits([("Whole", "tuition", 500), ("Grant", "tuition", 300.01)])
}

test "each way of breaking an award's terms is refused" {
  expect not permits([("Whole", "tuition", 499.99)])
  expect not permits([("Whole", "tuition", 400), ("Whole", "books", 100)])
  expect not permits([("Grant", "tuition", 800), ("Grant", "books", 100.01)])
  expect not permits([("Grant", "books", 99.99)])
  expect not permits([("Rival", "books", 50), ("Whole", "tuition", 500)])
}

test "a payment has to come from an award and go to a cost" {
  expect not permits([("Nobody", "books", 1)])
  expect not permits([("Grant", "travel", 100)])
}

test "a mandatory award can't be left out, and excludes others even when it pays nothing" {
  whole = Award { name: "State", amount: 10, mandatory: true, excludes: ["Rival"] }
  expect not package_of([]).is_permitted(Offer { ..offer, awards: [whole] })

  reducible = Offer { ..offer, awards: offer.awards + [Award { ..whole, reducible: true }] }
  expect package_of([]).is_permitted(reducible)
  expect not package_of([("Rival", "books", 50)]).is_permitted(reducible)
}

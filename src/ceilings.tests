import random
import ./ledger { eligible_costs }
import ./model
import ./terms { Award }

fn ceiling_of(offer: Offer, is_full: [Bool]) -> Usd {
  eligible = offer.awards.map(award => eligible_costs(offer, award))
  ceiling(offer, eligible, offer.awards.map(award => award.amount), is_full, offer.need)
}

const sample = Offer {
  need: 1000,
  costs: [Cost { category: "tuition", amount: 300 }, Cost { category: "housing", amount: 900 }],
  awards: [
    Award { name: "Waiver", amount: 500, pays_for: ["tuition"] },
    Award { name: "Grant", amount: 200 },
  ],
}

test "a ceiling is the full costs and the awards that aren't confined to them, up to the need" {
  expect ceiling_of(sample, [false, false]) == 700
  expect ceiling_of(sample, [true, false]) == 500
  expect ceiling_of(sample, [true, true]) == 1000
}

test "the lowest ceiling is the most that the model can pay" (seed: u64) {
  var rng = random.new(seed)
  offer = model.offer_with_many_costs(edit rng, 6)
  size = offer.costs.size
  ceilings = List.filled_by(1 << size, set => {
    ceiling_of(offer, List.filled_by(size, at => (set >> at) % 2 == 1)).units
  })

  expect ceilings.min() == model.most_payable(offer, offer.awards.map(award => award.amount.units))
}

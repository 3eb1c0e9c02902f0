// Random offers, and a slow model that's written from the spec and calls none of the library's
// code.
import random
import ./terms { Award, Cost, Offer, Usd }

// Amounts are small multiples of `step` cents, so that ties and exact fits are common.
pub fn random_offer(edit rng: random.Rng, award_count: Int, steps: Int, step: Int = 1) -> Offer {
  var costs = List<Cost>(), awards = List<Award>()
  for at in 0..1 + rng.below(3) {
    costs.push(Cost { category: "cost {at}", amount: Usd.units(rng.below(2 * steps * step)) })
  }

  for at in 0..award_count {
    var award = Award { name: "award {at}", amount: Usd.units(rng.below(steps + 1) * step) }
    award.mandatory = rng.below(7) == 0
    award.reducible = rng.below(3) == 0
    if award.reducible and rng.below(2) == 0 {
      award.minimum = Usd.units(rng.below(award.amount.units + 1))
    }

    categories = costs.map(cost => cost.category).filter(_ => rng.below(2) == 0)
    if not categories.is_empty() { award.pays_for = categories }
    for other in 0..award_count {
      if other != at and rng.below(2 * award_count) == 0 { award.excludes.push("award {other}") }
    }

    awards.push(award)
  }

  Offer { need: Usd.units(rng.below(4 * steps * step)), costs, awards }
}

// An offer with many small costs. Each award may pay only one to three of them, so making room for
// it often takes a long chain of moves.
pub fn offer_with_many_costs(edit rng: random.Rng, award_count: Int) -> Offer {
  var offer = random_offer(edit rng, award_count, steps: 3)
  offer.need = Usd.units(rng.below(4 * award_count + 1))
  offer.costs = List.filled_by(4 + rng.below(4), at => Cost { category: "cost {at}", amount: 0 })
  for edit cost in offer.costs { cost.amount = Usd.units(rng.below(4)) }
  for edit award in offer.awards {
    var categories = offer.costs.map(cost => cost.category)
    rng.shuffle(edit categories)
    categories.truncate(1 + rng.below(3))
    award.pays_for = categories
  }

  offer
}

// Every permitted way to give each award an amount, in cents.
pub fn permitted_amounts(offer: Offer) -> List<List<Int>> {
  var ways: List<List<Int>> = [[]]
  for award in offer.awards {
    var longer = List<List<Int>>()
    for way in ways {
      for cents in 0..=award.amount.units {
        if may_be_paid(award, cents) { longer.push(way + [cents]) }
      }
    }

    ways = longer
  }

  ways.filter(way => fits(offer, way) and not has_conflict(offer, way))
}

pub fn least(award: Award) -> Usd {
  if award.reducible { award.minimum } else { award.amount }
}

pub fn may_pay(award: Award, category: Str) -> Bool {
  award.pays_for.map(names => names.has(category)) else true
}

pub fn are_rivals(award: Award, other: Award) -> Bool {
  award.excludes.has(other.name) or other.excludes.has(award.name)
}

fn may_be_paid(award: Award, cents: Int) -> Bool {
  if cents == 0 and not award.mandatory { return true }
  if award.reducible { cents >= award.minimum.units } else { cents == award.amount.units }
}

pub fn has_conflict(offer: Offer, cents: [Int]) -> Bool {
  var taken = List<Award>()
  for at, award in offer.awards {
    if award.mandatory or cents[at] > 0 { taken.push(award) }
  }

  taken.any(award => taken.any(other => award.excludes.has(other.name)))
}

pub fn fits(offer: Offer, cents: [Int]) -> Bool { most_payable(offer, cents) == cents.sum() }

// The most that awards of these sizes can pay. For any set of costs, that's at most those costs
// plus the awards that may pay some other cost, and the lowest such limit can be reached.
pub fn most_payable(offer: Offer, cents: [Int]) -> Int {
  var most = offer.need.units
  for set in 0..1 << offer.costs.size {
    var limit = 0, others = List<Str>()
    for at, cost in offer.costs {
      if (set >> at) % 2 == 1 { limit += cost.amount.units } else { others.push(cost.category) }
    }

    for at, award in offer.awards {
      if others.any(other => may_pay(award, other)) { limit += cents[at] }
    }

    most = min(most, limit)
  }

  most
}

// The total, and then the tie-breaks that README.md gives. The awards past `held` are new.
pub fn score(offer: Offer, held: [Int], cents: [Int]) -> (Int, Int, Int, Int, Int) {
  var due = 0, kept = 0, kept_whole = 0, mandatory = 0
  for at, award in offer.awards {
    still_paid = min(held.get(at) else 0, cents[at])
    kept += still_paid
    if not award.reducible { kept_whole += still_paid }
    if award.mandatory {
      due += if at < held.size { still_paid } else { cents[at] }
      mandatory += cents[at]
    }
  }

  (cents.sum(), due, kept, kept_whole, mandatory)
}

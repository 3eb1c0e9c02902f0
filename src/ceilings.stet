// Limits what a set of awards can pay, however it's shared among the costs. Pick any costs, and
// call them full: the awards that may pay nothing else can't pay more than those costs, and the
// other awards can't pay more than their own limits. So a ceiling is right whichever costs are
// picked, and a total that reaches one is the most that there can be.
import ./packages {
  Package, Payment, fits, is_eligible, may_go_toward, share_of, shares_add_up, total_of,
}
import ./terms { Amount, Cost, Offer, Usd, have_distinct_names }

part proofs/ceilings

// An amount for each of an offer's awards, in their order.
pub spec data Shares { amounts: List<Usd> }

pub spec fn shares_of(package: Package, offer: Offer) -> Shares {
  Shares { amounts: offer.awards.map(award => share_of(package, award.name)) }
}

// `eligible` has the position of every cost that each award may pay.
pub spec fn lists_costs(eligible: [List<Size>], offer: Offer) -> Bool {
  eligible.size == offer.awards.size and every at, award in offer.awards {
    every position, cost in offer.costs {
      if may_go_toward(award, cost.category) { eligible[at].has(position) }
    }
  }
}

// Whether an award that may pay these costs can only pay full ones.
pub spec fn is_confined(costs: [Size], is_full: [Bool]) -> Bool {
  every cost in costs { is_full.get(cost) == true }
}

pub spec fn confined_total(amounts: [Usd], eligible: [List<Size>], is_full: [Bool]) -> Usd {
  require amounts.size == eligible.size

  range_list(0, amounts.size)
    .sum(at => if is_confined(eligible[at], is_full) { amounts[at] } else { 0 })
}

pub spec fn full_total(costs: [Cost], is_full: [Bool]) -> Usd {
  range_list(0, costs.size).sum(at => if is_full.get(at) == true { costs[at].amount } else { 0 })
}

// No set of costs is overpaid by the awards that have nowhere else to go.
pub spec fn is_payable(amounts: [Usd], offer: Offer, eligible: [List<Size>]) -> Bool {
  amounts.size == eligible.size
    and (every amount in amounts { amount >= 0 })
    and every is_full: List<Bool> {
      confined_total(amounts, eligible, is_full) <= full_total(offer.costs, is_full)
    }
}

// What the amounts add up to, if each is cut down to its limit.
pub spec fn total_within(amounts: [Usd], limits: [Amount]) -> Usd {
  require amounts.size == limits.size

  range_list(0, amounts.size).sum(at => min(amounts[at], limits[at]))
}

// The most that awards with these limits could pay, going by the full costs, up to `max_total`.
pub fn ceiling(
  offer: Offer,
  eligible: [List<Size>],
  limits: [Amount],
  is_full: [Bool],
  max_total: Amount,
) -> Amount {
  proved require limits.size == eligible.size
  claim result <= max_total
  claim every shares: Shares {
    if is_payable(shares.amounts, offer, eligible) and shares.amounts.sum() <= max_total {
      total_within(shares.amounts, limits) <= result
    }
  }

  // This counts down, since a sum could overflow.
  var left = max_total
  for at, cost in offer.costs {
    invariant max_total - left == min(max_total, full_total(offer.costs[..at], is_full))

    if is_full[at] { left -= min(cost.amount, left) }
  }

  for at, costs in eligible {
    invariant max_total - left == min(
      max_total,
      full_total(offer.costs, is_full) + free_total(limits, eligible, is_full, at),
    )

    if not costs.all(cost => is_full[cost]) { left -= min(limits[at], left) }
  }

  prove every shares: Shares {
    if is_payable(shares.amounts, offer, eligible) {
      total_within(shares.amounts, limits) <= min(
        shares.amounts.sum(),
        full_total(offer.costs, is_full) + free_total(limits, eligible, is_full, limits.size),
      )
    }
  } by {
    stays_under_ceiling(shares.amounts, offer, eligible, limits, is_full)
  }

  max_total - left
}

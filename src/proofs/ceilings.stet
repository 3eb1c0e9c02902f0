// Why a ceiling holds, and why every package is under it.
part of ceilings

// The limits of those of the first `count` awards that may pay a cost that isn't full.
spec fn free_total(limits: [Amount], eligible: [List<Size>], is_full: [Bool], count: Int) -> Usd {
  require 0 <= count <= limits.size, limits.size == eligible.size

  range_list(0, count).sum(at => if is_confined(eligible[at], is_full) { 0 } else { limits[at] })
}

proof fn stays_under_ceiling(
  amounts: [Usd],
  offer: Offer,
  eligible: [List<Size>],
  limits: [Amount],
  is_full: [Bool],
) {
  require limits.size == eligible.size,
    is_payable(amounts, offer, eligible),
    is_full.size <= Size.max_items()
  claim total_within(amounts, limits) <= amounts.sum()
  claim total_within(amounts, limits)
    <= full_total(offer.costs, is_full) + free_total(limits, eligible, is_full, limits.size)
}

// This is what ties ceilings to the rules.
pub proof fn package_is_payable(package: Package, offer: Offer, eligible: [List<Size>]) {
  require fits(package, offer), have_distinct_names(offer.awards), lists_costs(eligible, offer)

  spec amounts = shares_of(package, offer).amounts
  claim is_payable(amounts, offer, eligible) and amounts.sum() == total_of(package)

  shares_add_up(package, offer.awards)
  prove every is_full: List<Bool> {
    confined_total(amounts, eligible, is_full) <= full_total(offer.costs, is_full)
  } by {
    confined_awards_pay_full_costs(package.payments, offer, eligible, is_full)
    prove confined_total(amounts, eligible, is_full)
      == from_confined(package.payments, offer, eligible, is_full)
  }
}

// Each payment from a confined award goes toward a full cost, so this goes a payment at a time.
proof fn confined_awards_pay_full_costs(
  payments: [Payment],
  offer: Offer,
  eligible: [List<Size>],
  is_full: [Bool],
) {
  require have_distinct_names(offer.awards), lists_costs(eligible, offer)
  require every payment in payments { is_eligible(payment, offer) }
  claim from_confined(payments, offer, eligible, is_full) <= toward_full(payments, offer, is_full)

  if payments.last() is some(last) {
    earlier = payments[..payments.size - 1]
    confined_awards_pay_full_costs(earlier, offer, eligible, is_full)
    if offer.awards.find_where(award => award.name == last.award) is some(payer)
        and offer.costs.find_where(cost => cost.category == last.category) is some(cost) {
      prove eligible[payer].has(cost)
      prove from_confined(payments, offer, eligible, is_full)
        == from_confined(earlier, offer, eligible, is_full)
          + if is_confined(eligible[payer], is_full) { last.amount } else { 0 }
    }
  }
}

spec fn from_confined(
  payments: [Payment],
  offer: Offer,
  eligible: [List<Size>],
  is_full: [Bool],
) -> Usd {
  require eligible.size == offer.awards.size

  range_list(0, eligible.size).sum(at => if is_confined(eligible[at], is_full) {
    payments.sum(payment => if payment.award == offer.awards[at].name { payment.amount } else { 0 })
  } else {
    0
  })
}

spec fn toward_full(payments: [Payment], offer: Offer, is_full: [Bool]) -> Usd {
  range_list(0, offer.costs.size).sum(at => if is_full.get(at) == true {
    payments.sum(payment => if payment.category == offer.costs[at].category {
      payment.amount
    } else {
      0
    })
  } else {
    0
  })
}

// Why the search misses no package.
part of search

// What the rules imply of a package's amounts.
spec fn is_permitted(amounts: [Usd], offer: Offer, eligible: [List<Size>]) -> Bool {
  amounts.size == offer.awards.size
    and is_payable(amounts, offer, eligible)
    and amounts.sum() <= offer.need
    and every at, award in offer.awards {
      amounts[at] <= award.amount
        and if award.mandatory or amounts[at] > 0 {
          amounts[at] >= least_of(award) and every other_at, other in offer.awards {
            if are_rivals(award, other) { not other.mandatory and amounts[other_at] == 0 }
          }
        }
    }
}

// The amounts fit, and go along with the choices that have been made.
spec fn Search.allows(self, choices: [Choice], amounts: [Usd]) -> Bool {
  choices.size == @offer.awards.size
    and is_payable(amounts, @offer, @eligible)
    and amounts.sum() <= @max_total
    and every at, award in @offer.awards {
      amounts[at] <= (if choices[at] == :dropped { 0 } else { award.amount })
        and if choices[at] == :taken { amounts[at] >= least_of(award) }
    }
}

spec fn reducible_total(awards: [Award]) -> Usd {
  awards.sum(award => if award.reducible { award.amount } else { 0 })
}

// Each whole award is a multiple of `step` cents.
spec fn are_round(awards: [Award], step: Int) -> Bool {
  step >= 0 and every award in awards {
    award.reducible or if step == 0 { award.amount == 0 } else { award.amount.units % step == 0 }
  }
}

proof fn divisor_keeps_round(awards: [Award], step: Int, divisor: Int) {
  require are_round(awards, step), divisor >= 0, step == 0 or (divisor > 0 and step % divisor == 0)
  claim are_round(awards, divisor)
}

// Whole awards add up to a multiple of the step, so the odd part of a total is from reducible ones.
proof fn odd_part_is_reducible(amounts: [Usd], awards: [Award], step: Int) {
  require amounts.size == awards.size, step > 0, are_round(awards, step)
  require every at, award in awards {
    0 <= amounts[at] <= award.amount
      and (award.reducible or amounts[at] == 0 or amounts[at] == award.amount)
  }

  claim amounts.sum().units % step <= reducible_total(awards).units

  if awards.size > 0 {
    last = awards.size - 1
    odd_part_is_reducible(amounts[..last], awards[..last], step)
  }
}

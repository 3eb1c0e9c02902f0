// A package of aid, and the rules that it has to follow. Nothing here depends on how one is found.
import ./terms { Amount, Award, Offer, Usd, have_distinct_names }

part proofs/packages

pub data Payment { award: Text, category: Text, amount: Amount }
pub data Package { payments: List<Payment> }

pub fn Package.total(self) -> Usd { @payments.sum(payment => payment.amount) }

pub fn Package.paid_by(self, award: Str) -> Usd {
  @payments.sum(payment => if payment.award == award { payment.amount } else { 0 })
}

// What each of the offer's awards pays, in their order.
pub fn Package.amounts(self, offer: Offer) -> List<Usd> {
  offer.awards.map(award => @paid_by(award.name))
}

pub fn Package.paid_toward(self, category: Str) -> Usd {
  @payments.sum(payment => if payment.category == category { payment.amount } else { 0 })
}

// A mandatory award is taken even if it's reduced to nothing, so its exclusions still apply.
pub fn Package.takes(self, award: Award) -> Bool { award.mandatory or @paid_by(award.name) > 0 }

// The rules in the spec's words, for claims. They use none of the helpers that the search does.
pub spec fn follows_rules(package: Package, offer: Offer) -> Bool {
  fits(package, offer) and keeps_to_amounts(package, offer) and keeps_to_exclusions(package, offer)
}

// The package is permitted, and no permitted package gives more.
pub spec fn is_best(package: Package, offer: Offer) -> Bool {
  follows_rules(package, offer) and every other: Package {
    if follows_rules(other, offer) { total_of(other) <= total_of(package) }
  }
}

pub spec fn permits_nothing(offer: Offer) -> Bool {
  every package: Package { not follows_rules(package, offer) }
}

// The rules about the need and the costs.
pub spec fn fits(package: Package, offer: Offer) -> Bool {
  total_of(package) <= offer.need
    and pays_no_cost_twice(package, offer)
    and every payment in package.payments { is_eligible(payment, offer) }
}

pub spec fn total_of(package: Package) -> Usd { package.payments.sum(payment => payment.amount) }

pub spec fn share_of(package: Package, award: Str) -> Usd {
  package.payments.sum(payment => if payment.award == award { payment.amount } else { 0 })
}

pub spec fn total_toward(package: Package, category: Str) -> Usd {
  package.payments.sum(payment => if payment.category == category { payment.amount } else { 0 })
}

pub spec fn is_taken(package: Package, award: Award) -> Bool {
  award.mandatory or share_of(package, award.name) > 0
}

spec fn pays_no_cost_twice(package: Package, offer: Offer) -> Bool {
  every cost in offer.costs { total_toward(package, cost.category) <= cost.amount }
}

pub spec fn is_eligible(payment: Payment, offer: Offer) -> Bool {
  (any cost in offer.costs { cost.category == payment.category }) and any award in offer.awards {
    award.name == payment.award and may_go_toward(award, payment.category)
  }
}

pub spec fn least_of(award: Award) -> Usd {
  if award.reducible { award.minimum } else { award.amount }
}

pub spec fn are_rivals(award: Award, other: Award) -> Bool {
  award.excludes.has(other.name) or other.excludes.has(award.name)
}

pub spec fn may_go_toward(award: Award, category: Str) -> Bool {
  if award.pays_for is some(categories) { categories.has(category) }
}

spec fn keeps_to_amounts(package: Package, offer: Offer) -> Bool {
  every award in offer.awards {
    paid = share_of(package, award.name)
    paid <= award.amount
      and if is_taken(package, award) {
        if award.reducible { paid >= award.minimum } else { paid == award.amount }
      }
  }
}

spec fn keeps_to_exclusions(package: Package, offer: Offer) -> Bool {
  every award in offer.awards {
    every other in offer.awards {
      if award.excludes.has(other.name) {
        not (is_taken(package, award) and is_taken(package, other))
      }
    }
  }
}

// Checks a package against every rule, however it was made.
pub fn Package.is_permitted(self, offer: Offer) -> Bool {
  claim result == follows_rules(self, offer)

  @total() <= offer.need
    and offer.costs.all(cost => @paid_toward(cost.category) <= cost.amount)
    and @payments.all(payment => payment.is_eligible(offer))
    and offer.awards.all(award => @keeps_terms_of(award, offer))
}

fn Payment.is_eligible(self, offer: Offer) -> Bool {
  offer.costs.any(cost => cost.category == @category)
    and offer.awards.any(award => award.name == @award and award.may_pay(@category))
}

fn Package.keeps_terms_of(self, award: Award, offer: Offer) -> Bool {
  if not @takes(award) { return true }
  award.least() <= @paid_by(award.name) <= award.amount
    and not offer.awards.any(other => award.excludes.has(other.name) and @takes(other))
}

pub spec fn is_paid_by(package: Package, awards: [Award]) -> Bool {
  every payment in package.payments {
    any award in awards { award.name == payment.award }
  }
}

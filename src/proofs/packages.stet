// Facts about the rules that other proofs use.
part of packages

pub proof fn shares_add_up(package: Package, awards: [Award]) {
  require have_distinct_names(awards), is_paid_by(package, awards)
  claim awards.sum(award => share_of(package, award.name)) == total_of(package)

  sum_by_rows_or_columns(
    awards,
    package.payments,
    (award, payment) => if payment.award == award.name { payment.amount.units } else { 0 },
    award => share_of(package, award.name).units,
    payment => payment.amount.units,
  )
}

// If some awards permit no package, adding more doesn't help.
pub proof fn more_awards_permit_nothing(offer: Offer, larger: Offer) {
  require larger.need == offer.need,
    larger.costs == offer.costs,
    offer.awards.is_prefix_of(larger.awards)
  require have_distinct_names(larger.awards), permits_nothing(offer)
  claim every package: Package { not follows_rules(package, larger) } by {
    part_is_permitted(package, offer, larger)
  }
}

// Leaving out the later awards' payments gives a package for the earlier ones.
proof fn part_is_permitted(package: Package, offer: Offer, larger: Offer) {
  require larger.need == offer.need,
    larger.costs == offer.costs,
    offer.awards.is_prefix_of(larger.awards)
  require have_distinct_names(larger.awards), follows_rules(package, larger)

  spec kept = Package {
    payments: package.payments.filter(
      payment => offer.awards.any(award => award.name == payment.award)
    ),
  }

  claim follows_rules(kept, offer)

  prove every award in offer.awards { share_of(kept, award.name) == share_of(package, award.name) }
  prove total_of(kept) <= total_of(package)
}

// `fewer` is the awards without the one at `at`. The others' terms are the same, except that they
// may leave out their exclusions of it, as a file without it has to.
pub spec fn lacks_only(fewer: [Award], awards: [Award], at: Int) -> Bool {
  0 <= at < awards.size and fewer.size == awards.size - 1 and every position, award in fewer {
    same = awards[if position < at { position } else { position + 1 }]
    award == Award { ..same, excludes: award.excludes }
      and every name in same.excludes { name == awards[at].name or award.excludes.has(name) }
  }
}

pub proof fn optional_award_can_be_declined(
  package: Package,
  offer: Offer,
  larger: Offer,
  at: Int,
) {
  require larger.need == offer.need, larger.costs == offer.costs, 0 <= at < larger.awards.size
  require not larger.awards[at].mandatory, lacks_only(offer.awards, larger.awards, at)
  require have_distinct_names(larger.awards), follows_rules(package, offer)
  claim follows_rules(package, larger)

  prove share_of(package, larger.awards[at].name) == 0
  prove every position, award in larger.awards {
    if position != at {
      same = offer.awards[if position < at { position } else { position - 1 }]
      same == Award { ..award, excludes: same.excludes }
        and is_taken(package, same) == is_taken(package, award)
        and every name in award.excludes {
          name == larger.awards[at].name or same.excludes.has(name)
        }
    }
  }
}

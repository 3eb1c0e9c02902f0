// Picks the best permitted combination of a student's scholarships. This is the library's front
// door: build a Student, and pass it to `optimize`.

pub module

import ./src/displacement { adds_up, is_true_addition }
import ./src/ledger
import ./src/packages {
  follows_rules, is_best, lacks_only, more_awards_permit_nothing, optional_award_can_be_declined,
  permits_nothing, shares_add_up, total_of,
}
import ./src/reasons { are_the_shortfalls, is_true_refusal }
import ./src/search
import ./src/terms { have_distinct_names, is_well_formed }

// What a caller supplies.
pub type Student = terms.Student
pub type Award = terms.Award
pub type Cost = terms.Cost
pub type Offer = terms.Offer
pub type Amount = terms.Amount
pub type Usd = terms.Usd

// The parts of a Plan.
pub type Package = packages.Package
pub type Payment = packages.Payment
pub type Addition = displacement.Addition
pub type Loss = displacement.Loss
pub type Gain = displacement.Gain
pub type Shortfall = reasons.Shortfall
pub type Reason = reasons.Reason
pub type Exclusion = reasons.Exclusion
pub type NeedLimit = reasons.NeedLimit
pub type CostLimit = reasons.CostLimit

// What `optimize` can fail with.
pub type Mistake = terms.Mistake
pub type NoPackage = reasons.NoPackage

pub data Plan {
  package: Package,             // The best package, once every award has been added.
  shortfalls: List<Shortfall>,  // The awards that it reduces or leaves out.
  additions: List<Addition>,    // What each added award changed, in order.
}

// Fails with a Mistake in the student's file, or with NoPackage if a mandatory award can't be paid.
pub fn optimize(student: Student) -> Plan fails Mistake | NoPackage {
  spec whole_offer = Offer {
    need: student.need,
    costs: student.costs,
    awards: student.awards + student.added,
  }

  claim if not is_well_formed(student) { fails Mistake }
  claim if succeeds { is_best(result.package, whole_offer) }
  claim if fails NoPackage(refusal) {
    permits_nothing(whole_offer) and is_true_refusal(refusal, whole_offer)
  }

  claim if succeeds {
    are_the_shortfalls(result.shortfalls, whole_offer, result.package)
  }

  claim if succeeds {
    accounts_for(result.additions, student.added, result.package)
  }

  // The additions tell what really happened, starting from the package with nothing added.
  claim if succeeds {
    any history: History {
      history.stages.size == student.added.size + 1
        and tells(result.additions, history, student)
        and history.stages[0].package == first_package(student)
        and history.stages[student.added.size].package == result.package
    }
  }

  student.validate()
  var offer = Offer { need: student.need, costs: student.costs, awards: student.awards }
  proof refusal_stands(offer, whole_offer)
  var package = first_package(student), additions = List<Addition>()
  spec first = package
  spec var history = History { stages: [Stage { offer, package }] }
  for at, award in student.added {
    // The package is the best for the awards so far, and the additions so far lead up to it.
    invariant is_best(package, offer) and accounts_for(additions, student.added[..at], package)

    invariant tells(additions, history, student)
    invariant history.stages[0].package == first and history.stages[at].package == package

    offer.awards.push(award)
    proof refusal_stands(offer, whole_offer)
    after = package_after(offer, award, package)
    additions.push(displacement.compare(offer, award, package, after))
    package = after
    spec history = History { stages: history.stages + [Stage { offer, package }] }
  }

  Plan { shortfalls: reasons.shortfalls(offer, package), package, additions }
}

// Two files differ by one optional award, wherever it's listed. If the one without it gets a
// package, the one with it isn't told that there's none, and gets at least as much.
pub proof fn one_more_award_never_lowers_the_total(fewer: Student, more: Student, at: Int) {
  spec awards = more.awards + more.added

  require more.need == fewer.need,
    more.costs == fewer.costs,
    0 <= at < awards.size <= Size.max_items()
  require not awards[at].mandatory, lacks_only(fewer.awards + fewer.added, awards, at)

  claim if optimize(fewer) returns plan {
    (if optimize(more) returns other { total_of(other.package) >= total_of(plan.package) })
      and not (optimize(more) fails NoPackage(_))
  }

  if optimize(fewer) returns plan and have_distinct_names(awards) {
    optional_award_can_be_declined(
      plan.package,
      Offer { need: fewer.need, costs: fewer.costs, awards: fewer.awards + fewer.added },
      Offer { need: more.need, costs: more.costs, awards },
      at,
    )
  }
}

// Each added award has an entry, and their totals lead from one to the next and then to the
// package. Aid never falls without a warning, and an optional award never makes it fall.
spec fn accounts_for(additions: [Addition], added: [Award], package: Package) -> Bool {
  additions.size == added.size
    and (every at in 1..additions.size {
      additions[at].total_before == additions[at - 1].total_after
    })
    and (if additions.last() is some(last) { last.total_after == total_of(package) })
    and every at, addition in additions {
      addition.net_change == addition.total_after - addition.total_before
        and adds_up(addition)
        and (addition.warning is not none) == (addition.net_change < 0)
        and (added[at].mandatory or addition.net_change >= 0)
    }
}

// The stage before any award was added, and then the one after each.
spec data History { stages: List<Stage> }
spec data Stage { offer: Offer, package: Package }

// Each stage offers one more of the added awards, and has a best package. Each addition is a
// true account of the step from one stage to the next, and an optional award changes nothing unless
// it raises the total.
spec fn tells(additions: [Addition], history: History, student: Student) -> Bool {
  stages = history.stages
  stages.size == additions.size + 1
    and additions.size <= student.added.size
    and (every count, stage in stages {
      stage.offer.need == student.need
        and stage.offer.costs == student.costs
        and stage.offer.awards == student.awards + student.added[..count]
        and is_best(stage.package, stage.offer)
    })
    and every at, addition in additions {
      next = stages[at + 1]
      is_true_addition(addition, next.offer, student.added[at], stages[at].package, next.package)
        and (student.added[at].mandatory
          or addition.net_change > 0
          or next.package == stages[at].package)
    }
}

// If there's no package at one stage, there's none once the rest of the awards are added.
proof fn refusal_stands(offer: Offer, larger: Offer) {
  require larger.need == offer.need,
    larger.costs == offer.costs,
    offer.awards.is_prefix_of(larger.awards)
  require have_distinct_names(larger.awards)
  claim if permits_nothing(offer) { permits_nothing(larger) } by {
    more_awards_permit_nothing(offer, larger)
  }

  claim every refusal: NoPackage {
    if is_true_refusal(refusal, offer) { is_true_refusal(refusal, larger) }
  }
}

fn first_package(student: Student) -> Package {
  proved require have_distinct_names(student.awards)

  offer = Offer { need: student.need, costs: student.costs, awards: student.awards }
  best_package(offer, [])
}

// An optional award that doesn't raise the total changes nothing.
fn package_after(offer: Offer, added: Award, before: Package) -> Package {
  proved require have_distinct_names(offer.awards), offer.awards.last() == added
  claim if succeeds { is_best(result, offer) }
  claim if fails NoPackage(refusal) { permits_nothing(offer) and is_true_refusal(refusal, offer) }
  claim if succeeds and not added.mandatory {
    result == before or total_of(result) > total_of(before)
  }

  earlier = offer.awards[..offer.awards.size - 1]
  best = best_package(offer, earlier.map(award => before.paid_by(award.name)))
  if added.mandatory or best.total() > before.total() { best } else { checked(before, offer) }
}

fn best_package(offer: Offer, held: [Usd]) -> Package {
  proved require have_distinct_names(offer.awards)
  claim if succeeds { is_best(result, offer) }
  claim if fails NoPackage(refusal) { permits_nothing(offer) and is_true_refusal(refusal, offer) }

  amounts = search.best_amounts(offer, held) else fail reasons.why_no_package(offer)
  package = ledger.allocate(offer, amounts)
  proof shares_add_up(package, offer.awards)
  checked(package, offer)
}

// The search isn't proved to keep the rules, so each package is checked before it's used.
fn checked(take package: Package, offer: Offer) -> Package {
  claim result == old package and follows_rules(result, offer)

  if not package.is_permitted(offer) { panic("the package breaks a rule") }
  package
}

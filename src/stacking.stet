// Picks the best permitted combination of a student's scholarships. This is the library's front
// door: build a Student, and pass it to `optimize`.
import ./displacement { Addition }
import ./ledger
import ./packages { Package, follows_rules }
import ./reasons { Shortfall }
import ./search
import ./terms { Award, Offer, Student }

pub data Plan {
  package: Package,             // The best package, once every award has been added.
  shortfalls: List<Shortfall>,  // The awards that it reduces or leaves out.
  additions: List<Addition>,    // What each added award changed, in order.
}

// Fails with a Mistake in the student's file, or with NoPackage if a mandatory award can't be paid.
pub fn optimize(student: Student) -> Plan {
  claim if succeeds {
    follows_rules(result.package, Offer {
      need: student.need,
      costs: student.costs,
      awards: student.awards + student.added,
    })
  }

  claim if succeeds {
    accounts_for(result.additions, student.added, result.package)
  }

  student.validate()
  var offer = Offer { need: student.need, costs: student.costs, awards: student.awards }
  var package = best_package(offer, Package { payments: [] }), additions = List<Addition>()
  for at, award in student.added {
    invariant offer.awards == student.awards + student.added[..at]
    invariant follows_rules(package, offer)

    // The additions so far lead up to the current package.
    invariant accounts_for(additions, student.added[..at], package)

    offer.awards.push(award)
    after = package_after(offer, award, package)
    additions.push(displacement.compare(offer, award, package, after))
    package = after
  }

  Plan { shortfalls: reasons.shortfalls(offer, package), package, additions }
}

// Each added award has an entry, and their totals lead from one to the next and then to the
// package. Aid never falls without a warning, and an optional award never makes it fall.
spec fn accounts_for(additions: [Addition], added: [Award], package: Package) -> Bool {
  additions.size == added.size
    and (every at in 1..additions.size {
      additions[at].total_before == additions[at - 1].total_after
    })
    and (if additions.last() is some(last) { last.total_after == package.total() })
    and every at, addition in additions {
      addition.net_change == addition.total_after - addition.total_before
        and (addition.warning is not none) == (addition.net_change < 0)
        and (added[at].mandatory or addition.net_change >= 0)
    }
}

// An optional award that doesn't raise the total changes nothing.
fn package_after(offer: Offer, added: Award, before: Package) -> Package {
  claim if succeeds { follows_rules(result, offer) }
  claim if succeeds and not added.mandatory { result == before or result.total() > before.total() }

  best = best_package(offer, before)
  if added.mandatory or best.total() > before.total() { best } else { checked(before, offer) }
}

fn best_package(offer: Offer, held: Package) -> Package {
  amounts = search.best_amounts(offer, held.amounts(offer)) else fail reasons.why_no_package(offer)
  checked(ledger.allocate(offer, amounts), offer)
}

// The search isn't proved, so each package is checked before it's used.
fn checked(take package: Package, offer: Offer) -> Package {
  claim result == old package and follows_rules(result, offer)

  if not package.is_permitted(offer) { panic("the package breaks a rule") }
  package
}

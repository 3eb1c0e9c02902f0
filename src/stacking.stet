// Picks the best permitted combination of a student's scholarships. This is the library's front
// door: build a Student, and pass it to `optimize`.
import ./ledger
import ./packages { Package, follows_rules }
import ./reasons { Shortfall }
import ./search
import ./terms { Offer, Student }

pub data Plan {
  package: Package,
  shortfalls: List<Shortfall>,  // The awards that the package reduces or leaves out.
}

// Fails with a Mistake in the student's file, or with NoPackage if a mandatory award can't be paid.
pub fn optimize(student: Student) -> Plan {
  student.validate()
  offer = Offer { need: student.need, costs: student.costs, awards: student.awards + student.added }
  package = best_package(offer, Package { payments: [] })
  Plan { shortfalls: reasons.shortfalls(offer, package), package }
}

// The search isn't proved, so its answer is checked here.
fn best_package(offer: Offer, held: Package) -> Package {
  claim if succeeds { follows_rules(result, offer) }

  amounts = search.best_amounts(offer, held.amounts(offer)) else fail reasons.why_no_package(offer)
  package = ledger.allocate(offer, amounts)
  if not package.is_permitted(offer) { panic("the search's package breaks a rule") }
  package
}

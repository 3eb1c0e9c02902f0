// Says why an award pays less than its full amount, or why there's no package at all.
import json { Json }
import ./ledger
import ./packages { Package }
import ./terms { Award, Offer, Usd, have_distinct_names }

// What stops an award from paying more while the others keep their amounts. If several things do,
// this is an exclusion, or else the tighter limit, which is the need if they're equal.
pub type Reason = excluded(Exclusion) | need(NeedLimit) | costs(CostLimit)

pub Reason is Json { tag = :member("type") }

// The awards in the package that it can't be combined with.
pub data Exclusion { by: List<Text> }

// Only `room` of the need is unmet. That's nothing, or less than the `least` that the award can
// pay.
pub data NeedLimit { room: Usd, least: Usd }

// The same for the `categories` that the award may pay, which the `paid_by` awards are paying.
pub data CostLimit { room: Usd, least: Usd, categories: List<Text>, paid_by: List<Text> }

// An award that's reduced or left out.
pub data Shortfall { award: Text, amount: Usd, paid: Usd, reason: Reason }

// This mandatory award can't be paid beside the mandatory awards before it.
pub data NoPackage { award: Text, reason: Reason }

const cent: Usd = 0.01

// The package has to have the best total, or an award might be short for no reason.
pub fn shortfalls(offer: Offer, package: Package) -> List<Shortfall> {
  proved require have_distinct_names(offer.awards)

  amounts = package.amounts(offer)
  var found = List<Shortfall>()
  for at, award in offer.awards {
    paid = amounts[at]
    if paid == award.amount { continue }
    smallest_raise = max(award.least() - paid, cent)
    reason = obstacle(offer, package, amounts, at, smallest_raise)
      else panic("no award can be raised in a best package")
    found.push(Shortfall { award: award.name, amount: award.amount, paid, reason })
  }

  found
}

// Finds the mandatory award to blame, for an offer that has no permitted package.
pub fn why_no_package(offer: Offer) -> NoPackage {
  proved require have_distinct_names(offer.awards)

  var so_far = Offer { ..offer, awards: [] }, amounts = List<Usd>()
  for award in offer.awards {
    if not award.mandatory { continue }
    at = amounts.size
    so_far.awards.push(award)
    amounts.push(0)
    package = ledger.allocate(so_far, amounts)
    if obstacle(so_far, package, amounts, at, award.least()) is some(reason) {
      return NoPackage { award: award.name, reason }
    }

    amounts[at] = award.least()
  }

  panic("the mandatory awards fit together, so there's a package")
}

// What stops the award at `at` from paying `raise` more. `amounts` are the package's, by award.
fn obstacle(offer: Offer, package: Package, amounts: [Usd], at: Size, raise: Usd) -> Reason? {
  proved require have_distinct_names(offer.awards),
    amounts.size == offer.awards.size,
    at < amounts.size

  award = offer.awards[at]
  rivals = offer.awards.filter(other => award.conflicts_with(other) and package.takes(other))
  if not rivals.is_empty() {
    return :excluded(Exclusion { by: rivals.map(rival => rival.name) })
  }

  room = ledger.room_for(offer, amounts, at, raise)
  if room >= raise { return none }
  if room == offer.need - package.total() { return :need(NeedLimit { room, least: award.least() }) }

  categories = offer.costs.map(cost => cost.category).filter(category => award.may_pay(category))
  var paid_by = Set<Text>()
  for payment in package.payments {
    if award.may_pay(payment.category) { paid_by.add(payment.award) }
  }

  :costs(CostLimit { room, least: award.least(), categories, paid_by: paid_by.keys() })
}

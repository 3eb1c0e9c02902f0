// Says why an award pays less than its full amount, or why there's no package at all.
import json { Json }
import ./ceilings { shares_of }
import ./ledger { has_no_more_room }
import ./packages {
  Package, Payment, are_rivals, is_paid_by, is_taken, least_of, may_go_toward, share_of,
  shares_add_up, total_of, total_toward,
}
import ./terms { Award, Offer, Usd, have_distinct_names }

// What stops an award from paying more while the others keep their amounts. If several things do,
// this is an exclusion, or else the tighter limit, which is the need if they're equal. For a
// loss, it's an exclusion only if that's by the new award, or it would fit without its rivals.
pub type Reason = excluded(Exclusion) | need(NeedLimit) | costs(CostLimit)

pub Reason is Json { tag = :member("type") }

// The awards in the package that it can't be combined with.
pub data Exclusion { by: List<Text> }

// Only `room` of the need is unmet. That's nothing, or less than the `least` that the award can
// pay.
pub data NeedLimit { room: Usd, least: Usd }

// The same for the `categories` that the award may pay, which the `paid_by` awards are paying.
pub data CostLimit {
  room: Usd,    // This counts what would be freed by moving other awards to other costs.
  unpaid: Usd,  // What's left of the categories as the payments stand.
  least: Usd,
  categories: List<Text>,
  paid_by: List<Text>,
}

// An award that's reduced or left out.
pub data Shortfall { award: Text, amount: Usd, paid: Usd, reason: Reason }

// This mandatory award can't be paid beside the mandatory awards before it.
pub data NoPackage { award: Text, reason: Reason }

const cent: Usd = 0.01

// All that the reason says of the award at `at` is so, and it does stop that award from paying
// more.
pub spec fn is_true_reason(reason: Reason, offer: Offer, package: Package, at: Int) -> Bool {
  require 0 <= at < offer.awards.size

  award = offer.awards[at]
  rivals = offer.awards.filter(other => are_rivals(award, other) and is_taken(package, other))
  match reason {
    :excluded(exclusion) =>
      not rivals.is_empty() and exclusion.by == rivals.map(rival => rival.name)
    else => rivals.is_empty() and is_true_limit(reason, offer, package, at)
  }
}

// The same for an award that shrank when `added` came. Unless `added` is one of its rivals, a limit
// may be given even though it has some.
pub spec fn is_true_cause(
  reason: Reason,
  offer: Offer,
  package: Package,
  at: Int,
  added: Award,
) -> Bool {
  require 0 <= at < offer.awards.size

  is_true_reason(reason, offer, package, at)
    or (not are_rivals(offer.awards[at], added) and is_true_limit(reason, offer, package, at))
}

spec fn is_true_limit(reason: Reason, offer: Offer, package: Package, at: Int) -> Bool {
  require 0 <= at < offer.awards.size

  award = offer.awards[at]
  need_left = offer.need - total_of(package)
  match reason {
    :excluded(_) => false
    :need(limit) =>
      is_too_little(limit.room, limit.least, award, package) and limit.room == need_left
    :costs(limit) => is_too_little(limit.room, limit.least, award, package)
      and limit.room < need_left
      and has_no_more_room(offer, shares_of(package, offer).amounts, at, limit.room)
      and limit.unpaid == offer.costs
        .filter(cost => may_go_toward(award, cost.category))
        .sum(cost => cost.amount - total_toward(package, cost.category))
      and limit.categories
        == offer.costs.map(cost => cost.category).filter(category => may_go_toward(award, category))
      and are_the_payers(limit.paid_by, package.payments, award)
  }
}

spec fn is_too_little(room: Usd, least: Usd, award: Award, package: Package) -> Bool {
  least == least_of(award)
    and (room == 0 or (room > 0 and share_of(package, award.name) + room < least))
}

spec fn are_the_payers(names: [Text], payments: [Payment], award: Award) -> Bool {
  relevant = payments.filter(payment => may_go_toward(award, payment.category))
  (every payment in relevant { names.has(payment.award) }) and every name in names {
    any payment in relevant { payment.award == name }
  }
}

// Each award that isn't paid in full is listed once, with a true reason, and no other is.
pub spec fn are_the_shortfalls(found: [Shortfall], offer: Offer, package: Package) -> Bool {
  found.map(short => short.award)
      == offer.awards
        .filter(award => share_of(package, award.name) != award.amount)
        .map(award => award.name)
    and every short in found { is_true_shortfall(short, offer, package) }
}

spec fn is_true_shortfall(short: Shortfall, offer: Offer, package: Package) -> Bool {
  short.paid == share_of(package, short.award) and every at, award in offer.awards {
    if award.name == short.award {
      short.amount == award.amount and is_true_reason(short.reason, offer, package, at)
    }
  }
}

// The package has to have the best total, or an award might be short for no reason.
pub fn shortfalls(offer: Offer, package: Package) -> List<Shortfall> {
  proved require have_distinct_names(offer.awards), is_paid_by(package, offer.awards)
  claim are_the_shortfalls(result, offer, package)

  amounts = package.amounts(offer)
  var found = List<Shortfall>()
  for at, award in offer.awards {
    invariant found.map(short => short.award)
      == offer.awards[..at]
        .filter(done => share_of(package, done.name) != done.amount)
        .map(done => done.name)

    paid = amounts[at]
    if paid == award.amount { continue }
    reason = obstacle(offer, package, amounts, at, smallest_raise(award, paid))
      else panic("no award can be raised in a best package")
    found.push(Shortfall { award: award.name, amount: award.amount, paid, reason })
  }

  found
}

// Why the award at `at` shrank when `added` came. Its other rivals aren't blamed if it wouldn't fit
// without them either, since they only came in to fill the gap that it left.
pub fn cause_of_loss(offer: Offer, package: Package, at: Size, added: Award) -> Reason {
  proved require have_distinct_names(offer.awards), is_paid_by(package, offer.awards)
  proved require at < offer.awards.size
  claim is_true_cause(result, offer, package, at, added)

  award = offer.awards[at]
  amounts = package.amounts(offer)
  raise = smallest_raise(award, amounts[at])
  without_rivals = offer.awards.map(other => if award.conflicts_with(other) {
    0
  } else {
    package.paid_by(other.name)
  })

  is_crowded_out =
    not award.conflicts_with(added) and ledger.room_for(offer, without_rivals, at, raise) < raise
  reason = if is_crowded_out {
    tighter_limit(offer, package, amounts, at, raise)
  } else {
    obstacle(offer, package, amounts, at, raise)
  }

  reason else panic("no award can be raised in a best package")
}

fn smallest_raise(award: Award, paid: Usd) -> Usd { max(award.least() - paid, cent) }

// The award is mandatory, and the reason is true when it's offered beside the mandatory awards
// before it, and each of those pays its least.
pub spec fn is_true_refusal(refusal: NoPackage, offer: Offer) -> Bool {
  any so_far: Offer {
    at = so_far.awards.size - 1
    so_far.need == offer.need
      and so_far.costs == offer.costs
      and so_far.awards.is_prefix_of(offer.awards.filter(award => award.mandatory))
      and at >= 0
      and so_far.awards[at].name == refusal.award
      and any package: Package {
        shares_of(package, so_far).amounts
            == so_far.awards[..at].map(award => least_of(award)) + [0]
          and is_true_reason(refusal.reason, so_far, package, at)
      }
  }
}

// Finds the mandatory award to blame, for an offer that has no permitted package.
pub fn why_no_package(offer: Offer) -> NoPackage {
  proved require have_distinct_names(offer.awards)
  claim is_true_refusal(result, offer)

  var so_far = Offer { ..offer, awards: [] }, amounts = List<Usd>()
  for done, award in offer.awards {
    invariant so_far.awards == offer.awards[..done].filter(earlier => earlier.mandatory)
    invariant amounts == so_far.awards.map(earlier => least_of(earlier))

    if not award.mandatory { continue }
    at = amounts.size
    so_far.awards.push(award)
    amounts.push(0)
    package = ledger.allocate(so_far, amounts)
    if obstacle(so_far, package, amounts, at, award.least()) is some(reason) {
      return NoPackage { award: award.name, reason }
    }

    amounts[at] = award.least()
  }

  panic("the mandatory awards fit together, so there's a package")
}

// What stops the award at `at` from paying `raise` more. `amounts` are the package's, by award.
fn obstacle(offer: Offer, package: Package, amounts: [Usd], at: Size, raise: Usd) -> Reason? {
  proved require have_distinct_names(offer.awards), is_paid_by(package, offer.awards)
  proved require amounts == shares_of(package, offer).amounts, at < amounts.size
  proved require raise <= max(least_of(offer.awards[at]) - amounts[at], cent)
  claim if result is some(reason) { is_true_reason(reason, offer, package, at) }

  award = offer.awards[at]
  rivals = offer.awards.filter(other => award.conflicts_with(other) and package.takes(other))
  if not rivals.is_empty() {
    return :excluded(Exclusion { by: rivals.map(rival => rival.name) })
  }

  tighter_limit(offer, package, amounts, at, raise)
}

// The same, going only by the need and the award's costs.
fn tighter_limit(offer: Offer, package: Package, amounts: [Usd], at: Size, raise: Usd) -> Reason? {
  proved require have_distinct_names(offer.awards), is_paid_by(package, offer.awards)
  proved require amounts == shares_of(package, offer).amounts, at < amounts.size
  proved require raise <= max(least_of(offer.awards[at]) - amounts[at], cent)
  claim if result is some(reason) { is_true_limit(reason, offer, package, at) }

  proof shares_add_up(package, offer.awards)
  award = offer.awards[at]
  room = ledger.room_for(offer, amounts, at, raise)
  if room >= raise { return none }
  if room == offer.need - package.total() { return :need(NeedLimit { room, least: award.least() }) }

  categories = offer.costs.map(cost => cost.category).filter(category => award.may_pay(category))
  unpaid = offer.costs
    .filter(cost => award.may_pay(cost.category))
    .sum(cost => cost.amount - package.paid_toward(cost.category))
  paid_by = payers_for(award, package)
  :costs(CostLimit { room, unpaid, least: award.least(), categories, paid_by })
}

// The awards that pay any of the costs that this one may.
fn payers_for(award: Award, package: Package) -> List<Text> {
  claim are_the_payers(result, package.payments, award)

  var payers = List<Text>()
  for payment in package.payments {
    if award.may_pay(payment.category) { payers.push_unique(payment.award) }
  }

  payers
}

// Compares the packages before and after an award is added.
import ./packages { Package, is_paid_by, share_of, shares_add_up, total_of }
import ./reasons { Reason, is_true_cause, is_true_reason }
import ./terms { Award, Offer, Usd, dollars, have_distinct_names }

// What came of adding one award. `net_change` is `paid`, plus the gains, less the losses.
pub data Addition {
  award: Text,
  paid: Usd,
  reason: Reason?,     // Why it pays less than its amount, if it does.
  losses: List<Loss>,  // The earlier awards that it shrank or pushed out.
  gains: List<Gain>,   // The earlier awards that now pay more, as when their rival was pushed out.
  total_before: Usd,
  total_after: Usd,
  net_change: Usd,
  warning: Text?,
}

pub data Loss { award: Text, before: Usd, after: Usd, lost: Usd, reason: Reason }
pub data Gain { award: Text, before: Usd, after: Usd, gained: Usd }

// The addition is a true account of going from `before` to `after`. The offer includes `added`.
pub spec fn is_true_addition(
  addition: Addition,
  offer: Offer,
  added: Award,
  before: Package,
  after: Package,
) -> Bool {
  addition.award == added.name
    and addition.paid == share_of(after, added.name)
    and addition.total_before == total_of(before)
    and addition.total_after == total_of(after)
    and addition.net_change == total_of(after) - total_of(before)
    and (addition.warning is not none) == (added.mandatory and total_of(after) < total_of(before))
    and are_the_losses(addition.losses, offer.awards, before, after)
    and are_the_gains(addition.gains, offer.awards, added, before, after)
    and (every loss in addition.losses { explains_loss(loss, offer, added, after) })
    and match addition.reason {
      some(reason) => addition.paid != added.amount and explains(reason, added.name, offer, after)
      none => addition.paid == added.amount
    }
}

spec fn explains(reason: Reason, name: Str, offer: Offer, package: Package) -> Bool {
  every at, award in offer.awards {
    if award.name == name { is_true_reason(reason, offer, package, at) }
  }
}

spec fn explains_loss(loss: Loss, offer: Offer, added: Award, package: Package) -> Bool {
  every at, award in offer.awards {
    if award.name == loss.award { is_true_cause(loss.reason, offer, package, at, added) }
  }
}

// Each award that pays less than it did is listed once, with what it lost, and no other is.
spec fn are_the_losses(losses: [Loss], awards: [Award], before: Package, after: Package) -> Bool {
  shrunk = awards.filter(award => share_of(after, award.name) < share_of(before, award.name))
  losses.size == shrunk.size and every at, loss in losses {
    loss.award == shrunk[at].name
      and loss.before == share_of(before, loss.award)
      and loss.after == share_of(after, loss.award)
      and loss.lost == loss.before - loss.after
  }
}

// The same for each earlier award that pays more.
spec fn are_the_gains(
  gains: [Gain],
  awards: [Award],
  added: Award,
  before: Package,
  after: Package,
) -> Bool {
  grown = awards.filter(
    award => award.name != added.name and share_of(after, award.name) > share_of(before, award.name)
  )
  gains.size == grown.size and every at, gain in gains {
    gain.award == grown[at].name
      and gain.before == share_of(before, gain.award)
      and gain.after == share_of(after, gain.award)
      and gain.gained == gain.after - gain.before
  }
}

// No cent is left unexplained.
pub spec fn adds_up(addition: Addition) -> Bool {
  addition.net_change
    == addition.paid
      + addition.gains.sum(gain => gain.gained)
      - addition.losses.sum(loss => loss.lost)
}

// `offer` includes the added award, and `after` is its best package.
pub fn compare(offer: Offer, added: Award, before: Package, after: Package) -> Addition {
  proved require have_distinct_names(offer.awards), offer.awards.last() == added
  proved require is_paid_by(before, offer.awards[..offer.awards.size - 1]),
    is_paid_by(after, offer.awards)
  claim is_true_addition(result, offer, added, before, after) and adds_up(result)

  prove share_of(before, added.name) == 0
  proof shares_add_up(before, offer.awards)
  proof shares_add_up(after, offer.awards)
  var losses = List<Loss>(), gains = List<Gain>()
  for at, award in offer.awards {
    invariant are_the_losses(losses, offer.awards[..at], before, after)
    invariant every loss in losses { explains_loss(loss, offer, added, after) }
    invariant are_the_gains(gains, offer.awards[..at], added, before, after)
    invariant gains.sum(gain => gain.gained)
        - losses.sum(loss => loss.lost)
        + (if at == offer.awards.size { share_of(after, added.name) } else { 0 })
      == offer.awards[..at].sum(done => share_of(after, done.name))
        - offer.awards[..at].sum(done => share_of(before, done.name))

    was = before.paid_by(award.name)
    now = after.paid_by(award.name)
    if now < was {
      reason = reasons.cause_of_loss(offer, after, at, added)
      losses.push(Loss { award: award.name, before: was, after: now, lost: was - now, reason })
    } else if now > was and award.name != added.name {
      gains.push(Gain { award: award.name, before: was, after: now, gained: now - was })
    }
  }

  net_change = after.total() - before.total()
  Addition {
    award: added.name,
    paid: after.paid_by(added.name),
    reason: reason_for(added, reasons.shortfalls(offer, after)),
    losses,
    gains,
    total_before: before.total(),
    total_after: after.total(),
    net_change,
    warning: warning(added, net_change),
  }
}

fn reason_for(award: Award, shortfalls: [reasons.Shortfall]) -> Reason? {
  shortfalls.first_where(short => short.award == award.name)?.reason
}

fn warning(added: Award, net_change: Usd) -> Text? {
  if not added.mandatory or net_change >= 0 { return none }
  "{added.name} is mandatory, and it leaves the student {dollars(-net_change)} worse off."
}

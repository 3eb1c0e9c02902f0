// Compares the packages before and after an award is added.
import ./packages { Package, share_of }
import ./reasons { Reason }
import ./terms { Award, Offer, Usd, dollars }

// What came of adding one award. `net_change` is `paid`, plus the gains, less the losses.
pub data Addition {
  award: Text,
  paid: Usd,
  reason: Reason?,     // Why it pays less than its amount, if it does.
  losses: List<Loss>,  // The earlier awards that it shrank or pushed out.
  gains: List<Gain>,   // The earlier awards that now pay more, as when their rival was pushed out.
  total_before: Usd,
  total_after: Usd,
  net_change: Usd,
  warning: Text?,
}

pub data Loss { award: Text, before: Usd, after: Usd, lost: Usd, reason: Reason }
pub data Gain { award: Text, before: Usd, after: Usd, gained: Usd }

// `offer` includes the added award, and `after` is its best package.
pub fn compare(offer: Offer, added: Award, before: Package, after: Package) -> Addition {
  claim result.total_before == before.total() and result.total_after == after.total()
  claim result.net_change == after.total() - before.total()
  claim (result.warning is not none) == (added.mandatory and after.total() < before.total())

  // Every award that pays less than it did is listed with what it lost, and no other is.
  claim every award in offer.awards {
    if share_of(after, award.name) < share_of(before, award.name) {
      any loss in result.losses { loss.award == award.name }
    }
  }

  claim every loss in result.losses { is_true_loss(loss, before, after) }

  shortfalls = reasons.shortfalls(offer, after)
  var losses = List<Loss>(), gains = List<Gain>()
  for award in offer.awards {
    was = before.paid_by(award.name)
    now = after.paid_by(award.name)
    if now < was {
      reason = reason_for(award, shortfalls) else panic("an award that shrank isn't paid in full")
      losses.push(Loss { award: award.name, before: was, after: now, lost: was - now, reason })
    } else if now > was and award.name != added.name {
      gains.push(Gain { award: award.name, before: was, after: now, gained: now - was })
    }
  }

  net_change = after.total() - before.total()
  Addition {
    award: added.name,
    paid: after.paid_by(added.name),
    reason: reason_for(added, shortfalls),
    losses,
    gains,
    total_before: before.total(),
    total_after: after.total(),
    net_change,
    warning: warning(added, net_change),
  }
}

spec fn is_true_loss(loss: Loss, before: Package, after: Package) -> Bool {
  loss.before == share_of(before, loss.award)
    and loss.after == share_of(after, loss.award)
    and loss.lost == loss.before - loss.after
    and loss.lost > 0
}

fn reason_for(award: Award, shortfalls: [reasons.Shortfall]) -> Reason? {
  shortfalls.first_where(short => short.award == award.name)?.reason
}

fn warning(added: Award, net_change: Usd) -> Text? {
  if not added.mandatory or net_change >= 0 { return none }
  "{added.name} is mandatory, and it leaves the student {dollars(-net_change)} worse off."
}

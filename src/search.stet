// Chooses an amount for each award, by branch and bound. The search is exact, since an approximate
// one could do worse when it's offered one more award.
import ./ceilings {
  Shares, ceiling, confined_total, is_confined, is_payable, lists_costs, package_is_payable,
  shares_of, total_within,
}
import ./ledger { Ledger, eligible_costs }
import ./packages { Package, are_rivals, follows_rules, least_of, total_of }
import ./terms { Amount, Award, Offer, Usd, have_distinct_names }

part proofs/search

// Packages are compared by these fields, in order.
data Score {
  total: Usd,
  due: Usd,  // What mandatory awards pay of what's due from them.
  kept: Usd,  // How much is left of what the student held, so nothing is displaced needlessly.
  kept_whole: Usd,  // The part of that in whole awards: it's better to shrink one than to lose one.
  mandatory: Usd,  // All that mandatory awards pay.
}

Score is Ordered

data Candidate { amounts: List<Usd>, score: Score }
type Choice = open | taken | dropped

// All that decides how a search can go on. It doesn't matter which whole awards were taken, but
// only what they add up to in each group, so they're shown as dropped. Real awards are mostly round
// amounts, so a great many sets of choices lead to the same state.
data State { choices: List<Choice>, whole_paid: List<Usd> }

// This limits memory. Forgetting states can only cost time.
const default_max_remembered = 500_000

// Awards are known by their positions in the offer.
type Search {
  offer: read Offer,
  max_total: Amount,           // No package can pay more. It's never above the need.
  held: List<Usd>,             // What each award paid before the latest one was added.
  due: List<Usd>,              // How much of each is worth displacing other awards for.
  eligible: List<List<Size>>,  // The costs that each award may pay.
  rivals: List<List<Size>>,    // The awards that each can't be combined with.
  group_of: List<Size>,        // Awards are in the same group if they may pay the same costs.
  group_count: Size,
  order: List<Size>,  // The order of deciding: a group at a time, which keeps the states few.
}
  claim lists_costs(@eligible, @offer), @rivals.size == @group_of.size == @offer.awards.size
  claim every at, award in @offer.awards {
    every other_at, other in @offer.awards {
      @rivals[at].has(other_at) == are_rivals(award, other)
        and if @group_of[at] == @group_of[other_at] { @eligible[at] == @eligible[other_at] }
    }
  }
  claim every group in @group_of { group < @group_count }
  claim every shares: Shares {
    if is_permitted(shares.amounts, @offer, @eligible) { shares.amounts.sum() <= @max_total }
  }

// Returns the amounts of the best permitted package, or none if the mandatory awards allow none.
// `held` is what each of the earlier awards paid, and the awards that come after those are new.
pub fn best_amounts(
  offer: Offer,
  held: [Usd],
  max_remembered: Size = default_max_remembered,
) -> List<Usd>? {
  proved require have_distinct_names(offer.awards)
  claim every other: Package {
    if follows_rules(other, offer) { result is some(amounts) and total_of(other) <= amounts.sum() }
  }

  search = Search(offer, held)
  prove every other: Package {
    if follows_rules(other, offer) {
      is_permitted_for(search, shares_of(other, offer).amounts)
        and shares_of(other, offer).amounts.sum() == total_of(other)
    }
  } by {
    package_is_permitted(other, offer, search.eligible)
  }

  search.best(max_remembered)?.amounts
}

fn Search.best(self, max_remembered: Size) -> Candidate? {
  claim if result is some(found) { found.amounts.sum() == found.score.total }
  claim every shares: Shares {
    if is_permitted_for(self, shares.amounts) { is_matched(shares.amounts, result) }
  }

  var best: Candidate? = none, pending: List<List<Choice>> = [try @first_choices()]
  var visited = Map<State, Usd>()
  while pending.pop() is some(choices) {
    invariant every waiting in pending { waiting.size == @offer.awards.size }

    // Whatever beats the best so far is still to come.
    invariant every shares: Shares {
      if is_permitted_for(self, shares.amounts) and not is_matched(shares.amounts, best) {
        @will_reach(pending, visited, shares.amounts)
      }
    }

    relaxed = @relax(choices) else continue
    if best is some(found) and relaxed.score <= found.score { continue }
    if @keeps_terms(relaxed.amounts) {
      best = relaxed
      continue
    }

    spec before = visited
    if not @is_worth_visiting(choices, edit visited) {
      proof skipping_loses_nothing(self, choices, visited)
      continue
    }

    if visited.size > max_remembered { visited.clear() }
    award = @order.first_where(at => choices[at] == :open)
      else panic("only an open award can break its terms")
    taken = @taking(choices, award)
    proof branching_loses_nothing(self, pending, choices, award, taken, before, visited)
    pending.push(without(choices, award))
    pending.push(taken)
  }

  best
}

fn Search.new(offer: Offer, held: [Usd]) -> Search {
  awards = offer.awards
  eligible = awards.map(award => eligible_costs(offer, award))
  kinds = Set.of(eligible).keys()
  group_of: List<Size> =
    eligible.map(costs => kinds.find(costs) else panic("each list of costs is a kind"))
  Search {
    offer,
    max_total: max_total(offer, eligible),
    held: List.filled_by(awards.size, at => held.get(at) else 0),
    due: List.filled_by(awards.size, at => due(awards[at], held.get(at))),
    rivals: awards.map(award => positions(awards, other => award.conflicts_with(other))),
    order: positions(awards, _ => true)
      .sorted_by(at => (eligible[at].size, group_of[at], -awards[at].amount.units)),
    group_count: kinds.size,
    group_of,
    eligible,
  }
}

// All of a new mandatory award is due, but of an earlier one only what it paid. To displace others
// so that it could pay more would blame the new award for a loss that it didn't cause.
fn due(award: Award, held: Usd?) -> Usd {
  if award.mandatory { held else award.amount } else { 0 }
}

// If whole awards are all multiples of $250, they can't fill a need of $10,100. Knowing that lets
// the search stop at $10,000, where it would otherwise go on trying for the rest.
fn max_total(offer: Offer, eligible: [List<Size>]) -> Amount {
  proved require eligible.size == offer.awards.size
  claim every shares: Shares {
    if is_permitted(shares.amounts, offer, eligible) { shares.amounts.sum() <= result }
  }

  var ledger = Ledger(offer, offer.need, eligible), step = 0, reducible: Usd = 0
  for at, award in offer.awards {
    invariant are_round(offer.awards[..at], step)
    invariant reducible == min(offer.need, reducible_total(offer.awards[..at]))

    _ = ledger.pay(at, award.amount)
    if award.reducible {
      reducible += min(award.amount, offer.need - reducible)
    } else {
      step = step.gcd(award.amount.units)
    }
  }

  limits = offer.awards.map(award => award.amount)
  payable = ceiling(offer, eligible, limits, ledger.is_full, offer.need)
  prove every shares: Shares {
    if is_permitted(shares.amounts, offer, eligible) { shares.amounts.sum() <= payable }
  } by {
    prove total_within(shares.amounts, limits) == shares.amounts.sum()
  }

  if step == 0 { return payable }
  remainder = Usd.units(payable.units % step)
  prove every shares: Shares {
    if is_permitted(shares.amounts, offer, eligible) {
      shares.amounts.sum() <= payable - remainder + reducible
    }
  } by {
    odd_part_is_reducible(shares.amounts, offer.awards, step)
  }

  payable - remainder + min(remainder, reducible)
}

// Returns false if the search has been in the same state before, and had kept at least as much.
fn Search.is_worth_visiting(self, choices: [Choice], edit visited: Map<State, Usd>) -> Bool {
  proved require choices.size == @offer.awards.size
  claim every state, _ in visited { (old visited).has(state) or @is_state_of(state, choices) }
  claim if not result {
    identical(visited, old visited) and any state, _ in visited { @is_state_of(state, choices) }
  }

  var state = State { choices, whole_paid: List.filled(@group_count, Usd.units(0)) }
  var kept: Usd = 0
  for at, award in @offer.awards {
    invariant every group, paid in state.whole_paid { paid == @whole_total(choices, group, at) }

    if choices[at] != :taken or award.reducible { continue }
    state.choices[at] = :dropped
    state.whole_paid[@group_of[at]] += award.amount
    kept += min(award.amount, @held[at])
  }

  if visited.get(state) is some(kept_before) and kept_before >= kept { return false }
  visited[state] = kept
  true
}

fn positions<T>(items: [T], is_wanted: fn(T) -> Bool) -> List<Size> {
  claim every at, item in items { result.has(at) == is_wanted(item) }

  var found = List<Size>()
  for at, item in items {
    if is_wanted(item) { found.push(at) }
  }

  found
}

// Takes the mandatory awards, and those that can't be in the way because they can shrink to nothing
// and exclude nothing. Returns none if one mandatory award excludes another.
fn Search.first_choices(self) -> List<Choice>? {
  claim if result is some(choices) { choices.size == @offer.awards.size }
  claim every shares: Shares {
    if is_permitted_for(self, shares.amounts) {
      result is some(choices) and @leads_to(choices, shares.amounts)
    }
  }

  var choices = List.filled(@offer.awards.size, Choice.open)
  for at, award in @offer.awards {
    invariant every shares: Shares {
      if is_permitted_for(self, shares.amounts) { @agrees(choices, shares.amounts) }
    }

    if award.mandatory or (award.least() == 0 and @rivals[at].is_empty()) {
      if choices[at] == :dropped { return none }
      choices = @taking(choices, at)
    }
  }

  prove every shares: Shares {
    if is_permitted_for(self, shares.amounts) { @leads_to(choices, shares.amounts) }
  } by {
    agreeing_choices_lead_on(self, choices, shares.amounts)
  }

  choices
}

fn Search.taking(self, take choices: List<Choice>, award: Size) -> List<Choice> {
  claim @takes(old choices, award, result)

  choices[award] = :taken
  for rival in @rivals[award] {
    if choices[rival] == :open { choices[rival] = :dropped }
  }

  choices
}

fn without(take choices: List<Choice>, award: Size) -> List<Choice> {
  choices[award] = :dropped
  choices
}

// The order of preference that a Score implies. Each round goes through the awards in order, so
// what's due from earlier ones comes before what's due from a new one.
type Round = due | whole_held | held | mandatory | rest

// The amount that the round tries to raise an award to.
fn Round.goal(self, award: Award, held: Usd, due: Usd) -> Usd {
  match self {
    :due => due
    :whole_held => if award.reducible { 0 } else { held }
    :held => held
    :mandatory => if award.mandatory { award.amount } else { 0 }
    :rest => award.amount
  }
}

// Finds the best amounts as if every open award could be reduced freely and excluded nothing, so no
// package with these choices scores higher. Returns none if the taken awards don't fit.
//
// A ledger never takes back what it has given, and reaches the same total in any order. So paying
// in order of preference gives the best score. The ledger isn't proved, so both kinds of answer are
// checked against the ceiling of its full costs.
fn Search.relax(self, choices: [Choice]) -> Candidate? {
  claim if result is some(relaxed) { relaxed.amounts.sum() == relaxed.score.total }
  claim every shares: Shares {
    if is_permitted_for(self, shares.amounts) and @leads_to(choices, shares.amounts) {
      result is some(relaxed) and shares.amounts.sum() <= relaxed.score.total
    }
  }

  prove every shares: Shares {
    if is_permitted_for(self, shares.amounts) and @leads_to(choices, shares.amounts) {
      any alike: Shares {
        @allows(choices, alike.amounts) and alike.amounts.sum() == shares.amounts.sum()
      }
    }
  } by {
    settled_is_allowed(self, choices, shares.amounts)
  }

  var ledger = Ledger(@offer, @max_total, @eligible)
  var amounts = List.filled(@offer.awards.size, Usd.units(0))
  for at, award in @offer.awards {
    if choices[at] != :taken { continue }
    amounts[at] = ledger.pay(at, award.least())
    if amounts[at] < award.least() {
      if not @rules_out(choices, ledger.is_full) { panic("the taken awards may fit after all") }
      return none
    }
  }

  for round in Round.all {
    for at, award in @offer.awards {
      if choices[at] == :dropped { continue }
      goal = round.goal(award, @held[at], @due[at])
      if goal > amounts[at] { amounts[at] += ledger.pay(at, goal - amounts[at]) }
    }
  }

  score = @score(amounts)
  if score.total != @highest_total(choices, ledger.is_full) {
    panic("the total doesn't match its ceiling")
  }

  Candidate { score, amounts }
}

// Whether the full costs show that the taken awards can't all pay their least.
fn Search.rules_out(self, choices: [Choice], is_full: [Bool]) -> Bool {
  claim every shares: Shares {
    if result { not @allows(choices, shares.amounts) }
  }

  floors: List<Amount> = List.filled_by(@eligible.size, at => if choices[at] == :taken {
    @offer.awards[at].least()
  } else {
    0
  })

  floors.sum(floor => i128(floor.units))
    > ceiling(@offer, @eligible, floors, is_full, @max_total).units
}

// No package with these choices pays more than this.
fn Search.highest_total(self, choices: [Choice], is_full: [Bool]) -> Usd {
  claim every shares: Shares {
    if @allows(choices, shares.amounts) { shares.amounts.sum() <= result }
  }

  limits: List<Amount> = List.filled_by(@eligible.size, at => if choices[at] == :dropped {
    0
  } else {
    @offer.awards[at].amount
  })

  ceiling(@offer, @eligible, limits, is_full, @max_total)
}

fn Search.score(self, amounts: [Usd]) -> Score {
  claim if amounts.size == @offer.awards.size { result.total == amounts.sum() }

  var score = Score { total: 0, due: 0, kept: 0, kept_whole: 0, mandatory: 0 }
  for at, award in @offer.awards {
    kept = min(amounts[at], @held[at])
    score.total += amounts[at]
    score.due += min(amounts[at], @due[at])
    score.kept += kept
    if award.mandatory { score.mandatory += amounts[at] }
    if not award.reducible { score.kept_whole += kept }
  }

  score
}

// Whether relaxed amounts happen to keep the terms that were relaxed.
fn Search.keeps_terms(self, amounts: [Usd]) -> Bool {
  for at, amount in amounts {
    if amount == 0 { continue }
    if amount < @offer.awards[at].least() { return false }
    if @rivals[at].any(rival => amounts[rival] > 0) { return false }
  }

  true
}

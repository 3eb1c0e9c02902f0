// Why the search misses no package.
part of search

// What the rules imply of a package's amounts.
spec fn is_permitted(amounts: [Usd], offer: Offer, eligible: [List<Size>]) -> Bool {
  amounts.size == offer.awards.size
    and is_payable(amounts, offer, eligible)
    and amounts.sum() <= offer.need
    and every at, award in offer.awards {
      amounts[at] <= award.amount
        and if award.mandatory or amounts[at] > 0 {
          amounts[at] >= least_of(award) and every other_at, other in offer.awards {
            if are_rivals(award, other) { not other.mandatory and amounts[other_at] == 0 }
          }
        }
    }
}

// The amounts fit, and go along with the choices that have been made.
spec fn Search.allows(self, choices: [Choice], amounts: [Usd]) -> Bool {
  choices.size == @offer.awards.size
    and is_payable(amounts, @offer, @eligible)
    and amounts.sum() <= @max_total
    and every at, award in @offer.awards {
      amounts[at] <= (if choices[at] == :dropped { 0 } else { award.amount })
        and if choices[at] == :taken { amounts[at] >= least_of(award) }
    }
}

spec fn reducible_total(awards: [Award]) -> Usd {
  awards.sum(award => if award.reducible { award.amount } else { 0 })
}

// Each whole award is a multiple of `step` cents.
spec fn are_round(awards: [Award], step: Int) -> Bool {
  step >= 0 and every award in awards {
    award.reducible or if step == 0 { award.amount == 0 } else { award.amount.units % step == 0 }
  }
}

// Whole awards add up to a multiple of the step, so the odd part of a total is from reducible ones.
proof fn odd_part_is_reducible(amounts: [Usd], awards: [Award], step: Int) {
  require amounts.size == awards.size, step > 0, are_round(awards, step)
  require every at, award in awards {
    0 <= amounts[at] <= award.amount
      and (award.reducible or amounts[at] == 0 or amounts[at] == award.amount)
  }

  claim amounts.sum().units % step <= reducible_total(awards).units

  if awards.size > 0 {
    last = awards.size - 1
    odd_part_is_reducible(amounts[..last], awards[..last], step)
  }
}

spec fn is_permitted_for(search: Search, amounts: [Usd]) -> Bool {
  is_permitted(amounts, search.offer, search.eligible)
}

spec fn is_taken_whole(choice: Choice, award: Award) -> Bool {
  choice == :taken and not award.reducible
}

// The amounts, with each award that's dropped or taken whole set to what that choice pays.
spec fn Search.settled(self, choices: [Choice], amounts: [Usd]) -> [Usd] {
  require choices.size == amounts.size == @offer.awards.size
  claim result.size == amounts.size

  range_list(0, amounts.size).map(at => if choices[at] == :dropped {
    0
  } else if is_taken_whole(choices[at], @offer.awards[at]) {
    @offer.awards[at].amount
  } else {
    amounts[at]
  })
}

spec fn Search.group_total(self, amounts: [Usd], group: Int) -> Usd {
  require amounts.size == @group_of.size

  range_list(0, amounts.size).sum(at => if @group_of[at] == group { amounts[at] } else { 0 })
}

// What the whole awards that are taken pay in a group, of the first `count` awards.
spec fn Search.whole_total(self, choices: [Choice], group: Int, count: Int) -> Usd {
  require 0 <= count <= choices.size, choices.size == @offer.awards.size

  range_list(0, count)
    .sum(at => if @group_of[at] == group and is_taken_whole(choices[at], @offer.awards[at]) {
      @offer.awards[at].amount
    } else {
      0
    })
}

spec fn Search.is_state_of(self, state: State, choices: [Choice]) -> Bool {
  state.choices.size == choices.size == @offer.awards.size
    and state.whole_paid.size == @group_count
    and (every at, award in @offer.awards {
      state.choices[at] == if is_taken_whole(choices[at], award) { :dropped } else { choices[at] }
    })
    and every group, paid in state.whole_paid { paid == @whole_total(choices, group, choices.size) }
}

// Going on from these choices can reach the amounts, or others that only swap whole awards within a
// group.
spec fn Search.leads_to(self, choices: [Choice], amounts: [Usd]) -> Bool {
  opaque
  choices.size == amounts.size == @offer.awards.size
    and (every at, award in @offer.awards {
      if choices[at] == :taken and award.reducible { amounts[at] >= award.minimum }
    })
    and every group in 0..@group_count {
      @group_total(@settled(choices, amounts), group) == @group_total(amounts, group)
    }
}

// The same, told from a state alone.
spec fn Search.state_leads_to(self, state: State, amounts: [Usd]) -> Bool {
  opaque
  state.choices.size == amounts.size == @offer.awards.size
    and state.whole_paid.size == @group_count
    and (every at, award in @offer.awards {
      if state.choices[at] == :taken and award.reducible { amounts[at] >= award.minimum }
    })
    and every group in 0..@group_count {
      state.whole_paid[group] + @group_total(@settled(state.choices, amounts), group)
        == @group_total(amounts, group)
    }
}

spec fn open_count(choices: [Choice]) -> Int { choices.count(choice => choice == :open) }

proof fn state_tells_all(search: Search, state: State, choices: [Choice], amounts: [Usd]) {
  require search.is_state_of(state, choices)
  claim search.state_leads_to(state, amounts) == search.leads_to(choices, amounts)
  claim open_count(state.choices) == open_count(choices)

  if amounts.size == choices.size {
    prove every group in 0..search.group_count {
      search.group_total(search.settled(choices, amounts), group)
        == search.whole_total(choices, group, choices.size)
          + search.group_total(search.settled(state.choices, amounts), group)
    }
  }
}

// Awards in a group may pay the same costs, so amounts with the same totals by group fit alike.
proof fn groups_fit_alike(search: Search, a: [Usd], b: [Usd], is_counted: [Bool], count: Int) {
  require a.size == b.size == is_counted.size == search.group_of.size,
    0 <= count <= search.group_count
  require every group in 0..search.group_count {
    search.group_total(a, group) == search.group_total(b, group)
  }

  require every at in 0..a.size {
    every other in 0..a.size {
      if search.group_of[at] == search.group_of[other] { is_counted[at] == is_counted[other] }
    }
  }

  claim search.counted_total(a, is_counted, count) == search.counted_total(b, is_counted, count)

  if count > 0 {
    group = count - 1
    groups_fit_alike(search, a, b, is_counted, group)
    if range_list(0, a.size).any(at => search.group_of[at] == group and is_counted[at]) {
      prove search.counted_total(a, is_counted, count)
        == search.counted_total(a, is_counted, group) + search.group_total(a, group)
      prove search.counted_total(b, is_counted, count)
        == search.counted_total(b, is_counted, group) + search.group_total(b, group)
    }
  }
}

// What the counted awards pay, in the first `count` groups.
spec fn Search.counted_total(self, amounts: [Usd], is_counted: [Bool], count: Int) -> Usd {
  require amounts.size == is_counted.size == @group_of.size

  range_list(0, amounts.size)
    .sum(at => if is_counted[at] and @group_of[at] < count { amounts[at] } else { 0 })
}

// So the bound for any choices that lead to permitted amounts is at least their total.
proof fn settled_is_allowed(search: Search, choices: [Choice], amounts: [Usd]) {
  require is_permitted_for(search, amounts),
    amounts.sum() <= search.max_total,
    search.leads_to(choices, amounts)
  claim search.allows(choices, search.settled(choices, amounts))
  claim search.settled(choices, amounts).sum() == amounts.sum()

  settled = search.settled(choices, amounts)
  count = search.group_count
  all_awards = search.eligible.map(_ => true)
  groups_fit_alike(search, settled, amounts, all_awards, count)
  prove search.counted_total(settled, all_awards, count) == settled.sum()
  prove search.counted_total(amounts, all_awards, count) == amounts.sum()
  prove every is_full: List<Bool> {
    confined_total(settled, search.eligible, is_full)
      == confined_total(amounts, search.eligible, is_full)
  } by {
    confined = search.eligible.map(costs => is_confined(costs, is_full))
    groups_fit_alike(search, settled, amounts, confined, count)
    prove search.counted_total(settled, confined, count)
      == confined_total(settled, search.eligible, is_full)
  }
}

// `after` is `before` with the award taken, and its open rivals dropped.
spec fn Search.takes(self, before: [Choice], award: Int, after: [Choice]) -> Bool {
  after.size == before.size and 0 <= award < @rivals.size and every at, choice in before {
    after[at]
      == if at == award {
        :taken
      } else if choice == :open and @rivals[award].has(at) {
        :dropped
      } else {
        choice
      }
  }
}

// Whatever the amounts give an open award, one of its two branches still leads to them.
proof fn one_branch_leads_on(
  search: Search,
  choices: [Choice],
  award: Int,
  taken: [Choice],
  amounts: [Usd],
) {
  require is_permitted_for(search, amounts), search.leads_to(choices, amounts)
  require 0 <= award < choices.size, choices[award] == :open, search.takes(choices, award, taken)
  claim search.leads_to(
    if amounts[award] > 0 { taken } else { choices.with_item_at(award, :dropped) },
    amounts,
  )
  claim open_count(taken) < open_count(choices)

  if amounts[award] > 0 {
    prove search.settled(taken, amounts) == search.settled(choices, amounts)
  } else {
    prove search.settled(choices.with_item_at(award, :dropped), amounts)
      == search.settled(choices, amounts)
  }
}

// The choices so far are all ones that the amounts make too.
spec fn Search.agrees(self, choices: [Choice], amounts: [Usd]) -> Bool {
  choices.size == amounts.size == @offer.awards.size and every at, award in @offer.awards {
    match choices[at] {
      :open => true
      :taken => amounts[at] >= least_of(award)
      :dropped => amounts[at] == 0 and not award.mandatory and not @rivals[at].is_empty()
    }
  }
}

proof fn agreeing_choices_lead_on(search: Search, choices: [Choice], amounts: [Usd]) {
  require is_permitted_for(search, amounts), search.agrees(choices, amounts)
  claim search.leads_to(choices, amounts)

  prove search.settled(choices, amounts) == amounts
}

// The choices lead to the amounts, and are further along than any remembered state that does, so
// they won't be skipped.
spec fn Search.is_fresh_path(
  self,
  choices: [Choice],
  visited: Map<State, Usd>,
  amounts: [Usd],
) -> Bool {
  @leads_to(choices, amounts) and every state, _ in visited {
    if @state_leads_to(state, amounts) { open_count(choices) < open_count(state.choices) }
  }
}

spec fn Search.will_reach(
  self,
  pending: [List<Choice>],
  visited: Map<State, Usd>,
  amounts: [Usd],
) -> Bool {
  any choices in pending { @is_fresh_path(choices, visited, amounts) }
}

spec fn is_matched(amounts: [Usd], best: Candidate?) -> Bool {
  best is some(found) and amounts.sum() <= found.score.total
}

// Choices whose state is remembered are never the ones that the search is relying on.
proof fn skipping_loses_nothing(search: Search, choices: [Choice], visited: Map<State, Usd>) {
  require any state, _ in visited { search.is_state_of(state, choices) }
  claim every shares: Shares { not search.is_fresh_path(choices, visited, shares.amounts) } by {
    prove every state, _ in visited {
      if search.is_state_of(state, choices) {
        not search.is_fresh_path(choices, visited, shares.amounts)
      }
    } by {
      state_tells_all(search, state, choices, shares.amounts)
    }
  }
}

// The state that's now remembered is only in the way of choices that are no further along, and one
// of its branches can stand in for those.
proof fn branching_keeps_a_path(
  search: Search,
  rest: List<List<Choice>>,
  choices: List<Choice>,
  award: Int,
  taken: List<Choice>,
  before: Map<State, Usd>,
  after: Map<State, Usd>,
  amounts: [Usd],
) {
  require is_permitted_for(search, amounts), search.will_reach(rest + [choices], before, amounts)
  require 0 <= award < choices.size, choices[award] == :open, search.takes(choices, award, taken)
  require every state, _ in after { before.has(state) or search.is_state_of(state, choices) }

  spec dropped = choices.with_item_at(award, :dropped)
  claim search.will_reach(rest + [dropped, taken], after, amounts)

  prove every state, _ in after {
    if search.is_state_of(state, choices) {
      search.state_leads_to(state, amounts) == search.leads_to(choices, amounts)
        and open_count(state.choices) == open_count(choices)
    }
  } by {
    state_tells_all(search, state, choices, amounts)
  }

  if search.is_fresh_path(choices, before, amounts) {
    one_branch_leads_on(search, choices, award, taken, amounts)
    prove search.is_fresh_path(dropped, after, amounts)
      or search.is_fresh_path(taken, after, amounts)
  } else if rest.first_where(path => search.is_fresh_path(path, before, amounts)) is some(path) {
    // These choices weren't fresh, so if they lead to the amounts, the path is further along.
    prove search.is_fresh_path(path, after, amounts)
  }
}

proof fn branching_loses_nothing(
  search: Search,
  rest: List<List<Choice>>,
  choices: List<Choice>,
  award: Int,
  taken: List<Choice>,
  before: Map<State, Usd>,
  after: Map<State, Usd>,
) {
  require 0 <= award < choices.size, choices[award] == :open, search.takes(choices, award, taken)
  require every state, _ in after { before.has(state) or search.is_state_of(state, choices) }
  claim every shares: Shares {
    if is_permitted_for(search, shares.amounts)
        and search.will_reach(rest + [choices], before, shares.amounts) {
      search.will_reach(
        rest + [choices.with_item_at(award, :dropped), taken],
        after,
        shares.amounts,
      )
    }
  } by {
    branching_keeps_a_path(search, rest, choices, award, taken, before, after, shares.amounts)
  }
}

proof fn package_is_permitted(package: Package, offer: Offer, eligible: [List<Size>]) {
  require follows_rules(package, offer),
    have_distinct_names(offer.awards),
    lists_costs(eligible, offer)
  claim is_permitted(shares_of(package, offer).amounts, offer, eligible)
  claim shares_of(package, offer).amounts.sum() == total_of(package)

  package_is_payable(package, offer, eligible)
}

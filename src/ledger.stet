// Decides which payer pays which cost. It's a maximum flow that's built up one payer at a time: to
// make room for a payer, others are moved to different costs, but their totals never go down.
import ./ceilings { Shares, ceiling, package_is_payable, shares_of, total_within }
import ./packages { Package, Payment, fits, is_paid_by, may_go_toward }
import ./terms { Amount, Award, Offer, Usd, have_distinct_names }

// Payers and costs are known by their positions.
pub type Ledger {
  eligible: [List<Size>],  // The costs that each payer may pay.
  need_left: Usd,
  unpaid: List<Usd>,  // What's left of each cost.
  paid: List<Usd>,    // What each payer pays toward each cost, with a row for each payer.

  // The costs where a search found no room. No later move can make any, so they're not searched
  // again. They also give the ceiling that shows that the ledger has paid all that can be paid.
  pub readonly is_full: List<Bool>,
}

// One link of a chain of moves: `payer` pays more of `cost`. Unless it's the first link, the payer
// pays that much less of the cost in the link at `previous`.
data Move { payer: Size, cost: Size, previous: Size? }

pub fn eligible_costs(offer: Offer, award: Award) -> List<Size> {
  claim every at, cost in offer.costs {
    if may_go_toward(award, cost.category) { result.has(at) }
  }

  var eligible = List<Size>()
  for at, cost in offer.costs {
    if award.may_pay(cost.category) { eligible.push(at) }
  }

  eligible
}

pub fn Ledger.new(offer: Offer, need: Amount, eligible: [List<Size>]) -> Ledger {
  Ledger {
    eligible,
    need_left: need,
    unpaid: offer.costs.map(cost => cost.amount),
    paid: List.filled(eligible.size * offer.costs.size, Usd.units(0)),
    is_full: List.filled(offer.costs.size, false),
  }
}

// Has the payer pay as much more as there's room for, up to `wanted`, and returns how much that is.
pub fn Ledger.pay(edit self, payer: Size, wanted: Usd) -> Usd {
  limit = min(wanted, @need_left)
  var left = limit
  while left > 0 {
    if @eligible[payer].first_where(cost => @unpaid[cost] > 0) is some(cost) {
      left -= @make_moves([Move { payer, cost, previous: none }], left)
      continue
    }

    moves = @find_room(payer) else break
    left -= @make_moves(moves, left)
  }

  @need_left -= limit - left
  limit - left
}

fn Ledger.cell(self, payer: Size, cost: Size) -> Int { payer * @unpaid.size + cost }

// For a payer whose own costs are all paid, searches breadth first for a cost that isn't. The last
// move is the one that reaches it. If there's none, all the costs that it reached are full.
fn Ledger.find_room(edit self, payer: Size) -> List<Move>? {
  var moves = List<Move>(), is_reached = copy @is_full
  for cost in @eligible[payer] {
    if is_reached[cost] { continue }
    is_reached[cost] = true
    moves.push(Move { payer, cost, previous: none })
  }

  var next: Size = 0
  while next < moves.size {
    full_cost = moves[next].cost
    for other, costs in @eligible {
      if @paid[@cell(other, full_cost)] == 0 { continue }
      for cost in costs {
        if is_reached[cost] { continue }
        is_reached[cost] = true
        moves.push(Move { payer: other, cost, previous: next })
        if @unpaid[cost] > 0 { return moves }
      }
    }

    next += 1
  }

  @is_full = is_reached
  none
}

// Shifts as much as possible, up to `limit`, along the chain that ends with the last move.
fn Ledger.make_moves(edit self, moves: [Move], limit: Usd) -> Usd {
  last = moves[moves.size - 1]
  var amount = min(limit, @unpaid[last.cost]), move = last
  while move.previous is some(previous) {
    amount = min(amount, @paid[@cell(move.payer, moves[previous].cost)])
    move = moves[previous]
  }

  @unpaid[last.cost] -= amount
  move = last
  loop {
    @paid[@cell(move.payer, move.cost)] += amount
    previous = move.previous else return amount
    @paid[@cell(move.payer, moves[previous].cost)] -= amount
    move = moves[previous]
  }
}

fn Ledger.paying(offer: Offer, eligible: [List<Size>], amounts: [Usd]) -> Ledger {
  var ledger = Ledger(offer, offer.need, eligible)
  for payer, amount in amounts {
    if ledger.pay(payer, amount) < amount { panic("the amounts don't fit the costs and the need") }
  }

  ledger
}

// However the payments are moved among costs, the award at `payer` can't pay more than `room` on
// top of its amount, unless another award pays less than its own.
pub spec fn has_no_more_room(offer: Offer, amounts: [Usd], payer: Int, room: Usd) -> Bool {
  require amounts.size == offer.awards.size, 0 <= payer < amounts.size

  every other: Package {
    shares = shares_of(other, offer).amounts
    if fits(other, offer) and every at, amount in amounts { at == payer or shares[at] >= amount } {
      shares[payer] <= amounts[payer] + room
    }
  }
}

// How much more the award at `payer` could pay, up to `wanted`, if the amounts are moved among
// costs to suit it.
pub fn room_for(offer: Offer, amounts: [Usd], payer: Size, wanted: Usd) -> Amount {
  proved require have_distinct_names(offer.awards),
    amounts.size == offer.awards.size,
    payer < amounts.size
  claim amounts.sum() + result <= offer.need
  claim if result < wanted { has_no_more_room(offer, amounts, payer, result) }

  eligible = offer.awards.map(award => eligible_costs(offer, award))
  var ledger = Ledger.paying(offer, eligible, amounts)
  room = ledger.pay(payer, wanted)

  var limits: List<Amount> = amounts.map(amount => amount)
  limits[payer] += wanted
  if ceiling(offer, eligible, limits, ledger.is_full, offer.need) != amounts.sum() + room {
    panic("the room doesn't match its ceiling")
  }

  prove every other: Package {
    shares = shares_of(other, offer).amounts
    if fits(other, offer) and every at, amount in amounts { at == payer or shares[at] >= amount } {
      min(shares[payer], amounts[payer] + wanted) <= amounts[payer] + room
    }
  } by {
    package_is_payable(other, offer, eligible)
    shares = shares_of(other, offer).amounts
    prove total_within(shares, limits) <= amounts.sum() + room
    prove total_within(shares, limits)
      == amounts.sum() - amounts[payer] + min(shares[payer], limits[payer])
  }

  room
}

// Shows which costs the awards pay, given an amount for each. The amounts have to fit together.
pub fn allocate(offer: Offer, amounts: [Usd]) -> Package {
  claim shares_of(result, offer).amounts == amounts and is_paid_by(result, offer.awards)

  eligible = offer.awards.map(award => eligible_costs(offer, award))
  ledger = Ledger.paying(offer, eligible, amounts)
  var payments = List<Payment>()
  for payer, award in offer.awards {
    for at, cost in offer.costs {
      amount = ledger.paid[ledger.cell(payer, at)]
      if amount > 0 {
        payments.push(Payment { award: award.name, category: cost.category, amount })
      }
    }
  }

  package = Package { payments }
  if package.amounts(offer) != amounts { panic("the payments don't add up to the amounts") }
  package
}

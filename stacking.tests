import random
import ./src/model

fn student_with(awards: List<Award>, added: List<Award> = []) -> Student {
  costs = [Cost { category: "tuition", amount: 8000 }, Cost { category: "housing", amount: 5000 }]
  Student { need: 10_000, costs, awards, added }
}

fn reasons_for(awards: List<Award>) -> List<(Text, Reason)> {
  optimize(student_with(awards)).shortfalls.map(short => (short.award, short.reason))
}

const waiver = Award { name: "Waiver", amount: 7000, pays_for: ["tuition"] }
const grant = Award { name: "Grant", amount: 6000, reducible: true }
const elks = Award { name: "Elks", amount: 2000, pays_for: ["tuition"] }

test "the plan shows which award pays which cost, and what was reduced" {
  plan = optimize(student_with([waiver, Award { ..grant, pays_for: ["housing"] }]))
  expect plan.package.payments == [
    Payment { award: "Waiver", category: "tuition", amount: 7000 },
    Payment { award: "Grant", category: "housing", amount: 3000 },
  ]
  expect plan.shortfalls.map(short => (short.award, short.amount, short.paid))
    == [("Grant", 6000, 3000)]
}

test "each kind of reason" {
  expect reasons_for([waiver, Award { ..grant, excludes: ["Waiver"] }])
    == [("Grant", :excluded(Exclusion { by: ["Waiver"] }))]
  expect reasons_for([waiver, Award { ..grant, minimum: 4000 }])
    == [("Grant", :need(NeedLimit { room: 3000, least: 4000 }))]

  limit = CostLimit {
    room: 1000,
    unpaid: 1000,
    least: 2000,
    categories: ["tuition"],
    paid_by: ["Waiver"],
  }

  expect reasons_for([waiver, elks]) == [("Elks", :costs(limit))]
}

test "a cost limit names only those that pay its costs, and a reducible award's minimum" {
  room_and_board = Award { name: "Dorm", amount: 500, pays_for: ["housing"] }
  limit = CostLimit {
    room: 1000,
    unpaid: 1000,
    least: 1500,
    categories: ["tuition"],
    paid_by: ["Waiver"],
  }

  expect reasons_for([room_and_board, waiver, Award { ..elks, reducible: true, minimum: 1500 }])
    == [("Elks", :costs(limit))]
}

test "a mandatory award that can't be paid is named, with the reason" {
  state = Award { name: "State", amount: 4000, mandatory: true }
  expect optimize(student_with([Award { ..waiver, mandatory: true }, state])) fails NoPackage {
    award: "State",
    reason: :need(NeedLimit { room: 3000, least: 4000 }),
  }

  expect optimize(student_with([
    state,
    Award { ..grant, mandatory: true, excludes: ["State"] },
  ])) fails NoPackage { award: "Grant", reason: :excluded(Exclusion { by: ["State"] }) }
  expect optimize(student_with([
    Award { ..waiver, amount: 9000, mandatory: true },
  ])) fails NoPackage { award: "Waiver", reason: :costs(CostLimit { room: 8000, .. }) }
}

test "a mandatory award isn't blamed if those before it can shrink to make room" {
  flexible = Award { ..grant, amount: 9000, minimum: 1000, mandatory: true }
  state = Award { name: "State", amount: 4000, mandatory: true }
  expect optimize(student_with([
    flexible,
    state,
    Award { ..waiver, mandatory: true },
  ])) fails NoPackage { award: "Waiver", reason: :need(NeedLimit { room: 5000, least: 7000 }) }
}

test "a mistake in the file is refused" {
  expect optimize(student_with([elks, elks])) fails terms.Mistake.repeated_award("Elks")
}

fn cents_of(offer: Offer, package: Package) -> List<Int> {
  offer.awards.map(
    award => package.payments
      .filter(payment => payment.award == award.name)
      .sum(payment => payment.amount.units)
  )
}

// Has the model confirm that the reason is what stops the award at `at` from paying more.
fn expect_true_reason(
  offer: Offer,
  cents: List<Int>,
  at: Int,
  reason: Reason,
  blames_rivals: Bool = true,
) {
  award = offer.awards[at]
  least = model.least(award)
  var raised = copy cents
  raised[at] = max(least.units, cents[at] + 1)
  expect (blames_rivals and model.has_conflict(offer, raised)) == (reason is :excluded(_))
  match reason {
    :excluded(exclusion) => {
      var rivals = List<Text>()
      for other_at, other in offer.awards {
        is_rival = model.are_rivals(award, other)
        if is_rival and (other.mandatory or cents[other_at] > 0) { rivals.push(other.name) }
      }

      expect exclusion.by == rivals
    }
    :need(limit) => {
      expect raised.sum() > offer.need.units
      expect model.most_payable(offer, raised) == offer.need.units
      expect limit == NeedLimit { room: offer.need - Usd.units(cents.sum()), least }
    }
    :costs(limit) => {
      expect model.most_payable(offer, raised) < offer.need.units and not model.fits(offer, raised)
      expect limit.room.units == model.most_payable(offer, raised) - cents.sum()
      expect limit.least == least
      expect limit.categories
        == offer.costs.map(cost => cost.category).filter(name => model.may_pay(award, name))
    }
  }
}

// The same for an award in a package, which also shows who pays the award's costs.
fn expect_true_reason_in(
  offer: Offer,
  package: Package,
  at: Int,
  reason: Reason,
  blames_rivals: Bool = true,
) {
  expect_true_reason(offer, cents_of(offer, package), at, reason, blames_rivals)
  :costs(limit) = reason else return
  payments = package.payments.filter(payment => limit.categories.has(payment.category))
  costs = offer.costs.filter(cost => limit.categories.has(cost.category))
  expect limit.unpaid == costs.sum(cost => cost.amount) - payments.sum(payment => payment.amount)
  expect limit.unpaid <= limit.room
  expect limit.paid_by == offer.awards
    .map(award => award.name)
    .filter(name => payments.any(payment => payment.award == name))
}

// The award to blame is the first mandatory one that has no package with those before it, and its
// reason has to hold when they pay their least.
fn expect_true_refusal(offer: Offer, refusal: NoPackage) {
  mandatory = offer.awards.filter(award => award.mandatory)
  at = mandatory.find_where(award => award.name == refusal.award)
    else panic("only a mandatory award can be blamed")
  with_award = Offer { ..offer, awards: mandatory[..at + 1] }
  expect model.permitted_amounts(with_award).is_empty()
  expect not model.permitted_amounts(Offer { ..offer, awards: mandatory[..at] }).is_empty()

  cents = mandatory[..at].map(award => model.least(award).units)
  expect_true_reason(with_award, cents + [0], at, refusal.reason)
}

fn expect_true_shortfalls(offer: Offer) {
  student = Student { need: offer.need, costs: offer.costs, awards: offer.awards }
  plan = optimize(student) catch NoPackage(refusal) {
    expect model.permitted_amounts(offer).is_empty()
    expect_true_refusal(offer, refusal)
    return
  }

  cents = cents_of(offer, plan.package)
  for at, award in offer.awards {
    short = plan.shortfalls.first_where(short => short.award == award.name)
    expect (short is none) == (cents[at] == award.amount.units)
    some(found) = short else continue
    expect found.amount == award.amount and found.paid.units == cents[at]
    expect_true_reason_in(offer, plan.package, at, found.reason)
  }
}

test "every award that's short has a true reason" (seed: u64) {
  var rng = random.new(seed)
  for award_count in 0..=6 {
    expect_true_shortfalls(model.random_offer(edit rng, award_count, steps: 4))
    expect_true_shortfalls(model.offer_with_many_costs(edit rng, award_count))
  }
}

test "when most awards are mandatory, a refusal blames the right one" (seed: u64) {
  var rng = random.new(seed)
  for award_count in 1..=5 {
    var offer = model.random_offer(edit rng, award_count, steps: 4)
    for edit award in offer.awards { award.mandatory = rng.below(5) > 0 }
    student = Student { need: offer.need, costs: offer.costs, awards: offer.awards }
    _ = optimize(student) catch NoPackage(refusal) { expect_true_refusal(offer, refusal) }
  }
}

test "a new mandatory award shrinks a grant, for no net change" {
  plan =
    optimize(student_with([waiver, grant], [Award { ..elks, pays_for: none, mandatory: true }]))
  reason = Reason.need(NeedLimit { room: 0, least: 0 })
  expect plan.additions == [
    Addition {
      award: "Elks",
      paid: 2000,
      reason: none,
      losses: [Loss { award: "Grant", before: 3000, after: 1000, lost: 2000, reason }],
      gains: [],
      total_before: 10_000,
      total_after: 10_000,
      net_change: 0,
      warning: none,
    },
  ]
}

test "a mandatory award that leaves the student worse off gets a warning" {
  rival = Award { name: "Rival", amount: 1500, excludes: ["Waiver"] }
  addition =
    optimize(student_with([waiver, rival], [Award { ..elks, mandatory: true }])).additions[0]
  expect addition.losses.map(loss => (loss.award, loss.lost)) == [("Waiver", 7000)]
  expect addition.gains == [Gain { award: "Rival", before: 0, after: 1500, gained: 1500 }]
  expect addition.net_change == -3500
  expect addition.warning == "Elks is mandatory, and it leaves the student $3,500.00 worse off."
}

test "a loss isn't blamed on a rival that only came in to fill the gap" {
  rival = Award { name: "Rival", amount: 1500, pays_for: ["housing"], excludes: ["Waiver"] }
  addition =
    optimize(student_with([waiver, rival], [Award { ..elks, mandatory: true }])).additions[0]
  limit = CostLimit {
    room: 6000,
    unpaid: 6000,
    least: 7000,
    categories: ["tuition"],
    paid_by: ["Elks"],
  }

  expect addition.losses.map(loss => (loss.award, loss.reason)) == [("Waiver", :costs(limit))]
}

test "a gain that stops short of the award's amount says what it now pays" {
  team = Award { name: "Team", amount: 5000, excludes: ["Waiver"], mandatory: true }
  addition = optimize(student_with([waiver, grant], [team])).additions[0]
  expect addition.gains == [Gain { award: "Grant", before: 3000, after: 5000, gained: 2000 }]
}

test "an optional award displaces another only to raise the total" {
  equal = optimize(student_with([waiver], [Award { ..elks, amount: 7000 }])).additions[0]
  expect equal.paid == 0 and equal.losses.is_empty() and equal.reason is some(:costs(_))

  better = optimize(student_with([waiver], [Award { ..elks, amount: 7000.01 }])).additions[0]
  expect better.losses.map(loss => loss.award) == ["Waiver"]
  expect better.net_change == 0.01 and better.warning is none
}

test "an award for books doesn't push out one for tuition" {
  state = Award { ..waiver, name: "State", amount: 4000, reducible: true, mandatory: true }
  plan = optimize(Student {
    need: 20_000,
    costs: [Cost { category: "tuition", amount: 8000 }, Cost { category: "books", amount: 50 }],
    awards: [state, waiver],
    added: [
      Award { ..elks, amount: 4000 },
      Award { name: "Book", amount: 50, pays_for: ["books"] },
    ],
  })

  addition = plan.additions[1]
  expect addition.paid == 50 and addition.losses == [] and addition.gains == []
}

fn plan_adding(offer: Offer, first: Int, end: Int) -> Plan? {
  // Exclusions are kept only for the awards that are in the file.
  var awards = copy offer.awards[..end]
  names = awards.map(award => award.name)
  for edit award in awards { award.excludes.retain(name => names.has(name)) }
  student = Student {
    need: offer.need,
    costs: offer.costs,
    awards: awards[..first],
    added: awards[first..],
  }

  optimize(student) catch NoPackage(_) { return none }
}

// Whether the award at `at` could pay more if its rivals were turned down.
fn fits_without_rivals(offer: Offer, cents: [Int], at: Int) -> Bool {
  award = offer.awards[at]
  var raised = copy cents
  for other_at, other in offer.awards {
    if model.are_rivals(award, other) { raised[other_at] = 0 }
  }

  raised[at] = max(model.least(award).units, cents[at] + 1)
  model.fits(offer, raised)
}

// The added award is the offer's last.
fn expect_true_changes(offer: Offer, before: Package, after: Package, addition: Addition) {
  last = offer.awards.size - 1
  cents = cents_of(offer, after)
  expect addition.award == offer.awards[last].name
  expect (addition.reason is none) == (cents[last] == offer.awards[last].amount.units)
  if addition.reason is some(reason) { expect_true_reason_in(offer, after, last, reason) }

  var losses = List<Loss>(), gains = List<Gain>()
  for at, cents_before in cents_of(offer, before)[..last] {
    award = offer.awards[at].name
    was = Usd.units(cents_before)
    now = Usd.units(cents[at])
    if now > was {
      gains.push(Gain { award, before: was, after: now, gained: now - was })
    }

    if now >= was { continue }
    reason = addition.losses.get(losses.size)?.reason else panic("a loss is missing")
    blames_rivals = model.are_rivals(offer.awards[at], offer.awards[last])
      or fits_without_rivals(offer, cents, at)
    expect_true_reason_in(offer, after, at, reason, blames_rivals)
    losses.push(Loss { award, before: was, after: now, lost: was - now, reason })
  }

  expect addition.losses == losses and addition.gains == gains
}

test "each addition gives the best total, and accounts for every cent" (seed: u64) {
  var rng = random.new(seed)
  whole_offer = model.random_offer(edit rng, 6, steps: 4)
  first = rng.below(4)
  for at in first..6 {
    offer = Offer { ..whole_offer, awards: whole_offer.awards[..at + 1] }
    best_total = model.permitted_amounts(offer).map(way => way.sum()).max()
    plan = plan_adding(offer, first, at + 1)
    expect plan.map(found => found.package.total().units) == best_total
    some(after) = plan else return
    before = plan_adding(offer, first, at) else panic("fewer awards have a package too")

    addition = after.additions[at - first]
    cents = cents_of(offer, after.package)
    expect addition.total_before == before.package.total() and addition.paid.units == cents[at]
    expect addition.net_change
      == addition.paid
        + addition.gains.sum(gain => gain.gained)
        - addition.losses.sum(loss => loss.lost)
    expect_true_changes(offer, before.package, after.package, addition)

    // A later award doesn't rewrite what was said about an earlier one.
    expect after.additions[..at - first] == before.additions
  }
}

// This doesn't use the rules for ties. Whatever they are, a loss is only the new award's doing if
// no other package pays it as much, gives the same total and spares the student part of the losses.
fn expect_no_needless_loss(offer: Offer, before: Package, after: Package) {
  held = cents_of(offer, before)
  cents = cents_of(offer, after)
  last = cents.size - 1
  for way in model.permitted_amounts(offer) {
    if way.sum() != cents.sum() or way[last] < cents[last] { continue }
    spared = List.filled_by(last, at => min(way[at], held[at]) - min(cents[at], held[at]))
    expect spared.any(amount => amount < 0) or spared.sum() == 0
  }
}

test "an added award displaces only what it has to" (seed: u64) {
  var rng = random.new(seed)
  for _ in 0..10 {
    var whole_offer = model.random_offer(edit rng, 5, steps: 4)

    // An award that can shrink to nothing leaves many ways to reach the same total.
    edit flexible = whole_offer.awards[0]
    flexible = Award { ..flexible, reducible: true, minimum: 0, mandatory: rng.below(4) > 0 }
    for at in 1..5 {
      after = plan_adding(whole_offer, 1, at + 1) else break
      before = plan_adding(whole_offer, 1, at) else panic("fewer awards have a package too")
      offer = Offer { ..whole_offer, awards: whole_offer.awards[..at + 1] }
      expect_no_needless_loss(offer, before.package, after.package)
    }
  }
}

test "ties go as README.md says, at the start and at each addition" (seed: u64) {
  var rng = random.new(seed)
  for _ in 0..10 {
    var whole_offer = model.random_offer(edit rng, 5, steps: 3)
    for edit award in whole_offer.awards {
      award.mandatory = award.reducible and rng.below(3) > 0
      if award.mandatory { award.minimum = 0 }
    }

    first = rng.below(5)
    var held = List<Int>()
    for count in first..=5 {
      plan = plan_adding(whole_offer, first, count) else break
      offer = Offer { ..whole_offer, awards: whole_offer.awards[..count] }
      cents = cents_of(offer, plan.package)
      best = model.permitted_amounts(offer).map(way => model.score(offer, held, way)).max()
      expect best == model.score(offer, held, cents)
      held = cents
    }
  }
}

test "a loss is blamed on a rival that's in its way, but not if it has no room anyway" {
  rival = Award { name: "Rival", amount: 7000, excludes: ["Waiver"] }
  dorm = Award { name: "Dorm", amount: 4000, pays_for: ["housing"] }
  team = Award { name: "Team", amount: 3000, mandatory: true }
  beaten = optimize(student_with([Award { ..waiver, amount: 5000 }, dorm, rival], [team]))
  expect beaten.additions[0].losses.map(loss => (loss.award, loss.reason)) == [
    ("Waiver", :excluded(Exclusion { by: ["Rival"] })),
    ("Dorm", :need(NeedLimit { room: 0, least: 4000 })),
  ]

  flexible = Award { ..waiver, reducible: true }
  state = Award { name: "State", amount: 8000, pays_for: ["tuition"], mandatory: true }
  filler = Award { ..dorm, amount: 1000, excludes: ["Waiver"] }
  crowded = optimize(student_with([flexible, filler], [state]))
  expect crowded.additions[0].losses.map(loss => loss.reason) is [:costs(CostLimit { room: 0, .. })]
}

// Of an award that the new one doesn't exclude, an office that's told "it can't be combined with X"
// will expect to get it back by turning X down.
test "a loss is blamed on earlier rivals only if it would fit without them" (seed: u64) {
  var rng = random.new(seed)
  for _ in 0..30 {
    var offer = model.random_offer(edit rng, 6, steps: 4)
    for at, edit award in offer.awards { award.mandatory = at == 5 and rng.below(2) == 0 }
    plan = plan_adding(offer, 5, 6) else continue
    for loss in plan.additions[0].losses {
      at = offer.awards.find_where(award => award.name == loss.award) else panic("it's an award")
      if loss.reason is :excluded(exclusion) and not exclusion.by.has(plan.additions[0].award) {
        expect fits_without_rivals(offer, cents_of(offer, plan.package), at)
      }
    }
  }
}

test "a file with one more optional award never has a lower total" (seed: u64) {
  var rng = random.new(seed)
  offer = model.random_offer(edit rng, 12, steps: 5000)
  for count in 0..12 {
    fewer = plan_adding(offer, count, count) else return
    if offer.awards[count].mandatory { continue }
    more = plan_adding(offer, count + 1, count + 1) else panic("an optional award can be declined")
    expect more.package.total() >= fewer.package.total()
  }
}

test "the largest amounts don't overflow" {
  most = Usd.units(Int.max_value())
  huge = Award { name: "Huge", amount: most }
  plan = optimize(Student {
    need: most,
    costs: [Cost { category: "tuition", amount: most }, Cost { category: "housing", amount: most }],
    awards: [huge, Award { ..huge, name: "Twin" }, Award { ..grant, amount: most, minimum: most }],
    added: [Award { ..elks, mandatory: true }],
  })

  expect plan.package.total() == 2000 and plan.additions[0].net_change == 2000 - most
}

// The proofs are about calls that return, so this looks for a check that stops a fair file. These
// files are too large for the model, and the largest amounts add up to more than an Int can hold.
test "a valid file gets a plan, or is told that there's no package" (seed: u64) {
  var rng = random.new(seed)
  for offer in [
    model.offer_with_many_costs(edit rng, 16),
    model.random_offer(edit rng, 12, steps: 100_000),
    model.random_offer(edit rng, 12, steps: 7, step: Int.max_value() / 28),
  ] {
    first = rng.below(offer.awards.size + 1)
    student = Student {
      need: offer.need,
      costs: offer.costs,
      awards: offer.awards[..first],
      added: offer.awards[first..],
    }

    plan = optimize(student) catch NoPackage(_) { continue }
    expect plan.additions.size == student.added.size
  }
}

test "any file gets a plan or a refusal" (student: Student) {
  _ = optimize(student) catch _ { return }
}

test "the law about one more award applies when an earlier award excludes it" {
  picky = Award { ..waiver, excludes: ["Elks", "Grant"] }
  claim lacks_only([Award { ..waiver, excludes: ["Grant"] }, grant], [picky, elks, grant], 1)
  claim lacks_only([waiver, grant], [waiver, grant, elks], 2)
  claim not lacks_only([waiver, grant], [picky, elks, grant], 1)
}

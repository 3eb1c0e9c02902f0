import random
import ./src/model
import ./stacking { Award, Cost, CostLimit, Exclusion, NeedLimit }

fn report_on(student: Student) -> Text { text(student, stacking.optimize(student)) }

const sample = Student {
  need: 9000,
  costs: [Cost { category: "tuition", amount: 8000 }, Cost { category: "books", amount: 1200.5 }],
  awards: [
    Award { name: "Waiver", amount: 7000, pays_for: ["tuition"] },
    Award { name: "Grant", amount: 3000, reducible: true },
  ],
  added: [
    Award { name: "Elks", amount: 500, pays_for: ["books"], mandatory: true },
    Award { name: "Team", amount: 4000, excludes: ["Waiver"], mandatory: true },
    Award { name: "Essay", amount: 250 },
    Award { name: "Band", amount: 2000 },
  ],
}

test "a whole report" {
  expect report_on(sample) == """
    Total aid: $9,000.00 toward a need of $9,000.00

    Award  Pays for     Amount
    Grant  tuition   $2,250.00
    Elks   books       $500.00
    Team   tuition   $4,000.00
    Essay  tuition     $250.00
    Band   tuition   $1,500.00
    Band   books       $500.00

    Cost        Amount    Covered  Left to pay
    tuition  $8,000.00  $8,000.00        $0.00
    books    $1,200.50  $1,000.00      $200.50

    Not paid in full
      Waiver pays nothing of its $7,000.00, because it can't be combined with Team.
      Grant pays $2,250.00 of its $3,000.00, because nothing is left of the need.

    Adding Elks
      Elks pays $500.00.
      Grant shrinks to $1,500.00 and loses $500.00, because nothing is left of the need.
      Net change: $0.00, from $9,000.00 to $9,000.00.

    Adding Team
      Team pays $4,000.00.
      Waiver is pushed out and loses $7,000.00, because it can't be combined with Team.
      Grant rises from $1,500.00 to $3,000.00.
      Net change: -$1,500.00, from $9,000.00 to $7,500.00.
      WARNING: Team is mandatory, and it leaves the student $1,500.00 worse off.

    Adding Essay
      Essay pays $250.00.
      Nothing is displaced.
      Net change: +$250.00, from $7,500.00 to $7,750.00.

    Adding Band
      Band pays $2,000.00.
      Grant shrinks to $2,250.00 and loses $750.00, because nothing is left of the need.
      Net change: +$1,250.00, from $7,750.00 to $9,000.00.

    """
}

test "an addition with several losses and gains, all under a dollar" {
  student = Student {
    need: 2.5,
    costs: [Cost { category: "fees", amount: 10 }],
    awards: [
      Award { name: "A", amount: 1.2, excludes: ["C", "D"] },
      Award { name: "B", amount: 1.3, excludes: ["C", "D"] },
      Award { name: "C", amount: 0.9 },
      Award { name: "D", amount: 0.85 },
    ],
    added: [
      Award { name: "E", amount: 0, excludes: ["A", "B"], mandatory: true },
      Award { name: "F", amount: 3, reducible: true },
      Award { name: "G", amount: 0.5, mandatory: true },
    ],
  }

  expect report_on(student).cut_text("Adding E\n").1 == """
      E pays nothing.
      A is pushed out and loses $1.20, because it can't be combined with C, D or E.
      B is pushed out and loses $1.30, because it can't be combined with C, D or E.
      C rises from $0.00 to $0.90.
      D rises from $0.00 to $0.85.
      Net change: -$0.75, from $2.50 to $1.75.
      WARNING: E is mandatory, and it leaves the student $0.75 worse off.

    Adding F
      F pays $0.75, because nothing is left of the need.
      Nothing is displaced.
      Net change: +$0.75, from $1.75 to $2.50.

    Adding G
      G pays $0.50.
      F shrinks to $0.25 and loses $0.50, because nothing is left of the need.
      Net change: $0.00, from $2.50 to $2.50.

    """
}

test "each reason reads as part of a sentence" {
  expect explain(:excluded(Exclusion { by: ["A", "B", "C"] }))
    == "it can't be combined with A, B or C"
  expect explain(:need(NeedLimit { room: 5, least: 20 }))
    == "it can't pay less than $20.00, and only $5.00 is left of the need"

  limit = CostLimit { room: 0, unpaid: 0, least: 20, categories: ["fees", "books"], paid_by: ["A"] }
  expect explain(:costs(limit)) == "nothing is left of fees and books after A"
  expect explain(:costs(CostLimit { ..limit, paid_by: [] })) == "nothing is left of fees and books"
  expect explain(:costs(CostLimit { ..limit, categories: [] })) == "the student has no costs"
  expect explain(:costs(CostLimit { ..limit, room: 0.01, unpaid: 0.01, paid_by: ["A", "B"] }))
    == "it can't pay less than $20.00, and only $0.01 is left of fees and books after A and B"
  expect explain(:costs(CostLimit { ..limit, room: 15, unpaid: 5 }))
    == "it can't pay less than $20.00, and only $5.00 is left of fees and books after A, "
      + "or $15.00 if awards were moved to other costs"
}

test "a reason doesn't say that money is left of a cost that's paid" {
  student = Student {
    need: 5000,
    costs: [Cost { category: "tuition", amount: 1000 }, Cost { category: "books", amount: 500 }],
    awards: [
      Award { name: "Grant", amount: 500 },
      Award { name: "State", amount: 500, pays_for: ["tuition"], mandatory: true },
      Award { name: "Elks", amount: 600, pays_for: ["tuition"] },
    ],
  }

  written = report_on(student)
  expect written.contains("tuition  $1,000.00  $1,000.00        $0.00\n")
  expect written.contains("nothing is left of tuition after Grant and State")
}

test "a student with nothing gets one line" {
  expect report_on(Student { need: 0, costs: [], awards: [] })
    == "Total aid: $0.00 toward a need of $0.00\n"
}

test "a name can't forge a line of the report" {
  forged = Award { name: "A\nWARNING: B", amount: 1 }
  lines = report_on(Student { ..sample, awards: [], added: [forged] }).lines().map(line => "{line}")
  expect not lines.any(line => line.starts_with("WARNING"))
}

fn random_student(seed: u64) -> Student {
  var rng = random.new(seed)
  offer = model.random_offer(edit rng, 9, steps: 300)
  Student {
    need: offer.need,
    costs: offer.costs,
    awards: offer.awards[..4],
    added: offer.awards[4..],
  }
}

test "the JSON reads back as the whole plan" (seed: u64) {
  plan = stacking.optimize(random_student(seed)) catch NoPackage(_) { return }
  decoded = json.decode_strict<JsonPlan>(json_text(plan))
  expect decoded.total == plan.package.payments.sum(payment => payment.amount)
  expect Plan {
    package: Package { payments: decoded.payments },
    shortfalls: decoded.shortfalls,
    additions: decoded.additions,
  } == plan
}

test "the report leaves out no shortfall, loss, gain or warning" (seed: u64) {
  student = random_student(seed)
  plan = stacking.optimize(student) catch NoPackage(_) { return }
  written = text(student, plan)
  sections = written.split_text("\nAdding ").list()
  expect sections.size == 1 + plan.additions.size
  for short in plan.shortfalls {
    expect sections[0].contains(
      "of its {dollars(short.amount)}, because {explain(short.reason)}.\n"
    )
  }

  for at, addition in plan.additions {
    lines = sections[at + 1]
    expect lines.starts_with("{addition.award}\n")
    expect lines.contains("WARNING") == (addition.net_change < 0)
    expect lines.count(" and loses ") == addition.losses.size
    expect lines.count(" rises from ") == addition.gains.size
    for loss in addition.losses {
      expect lines.contains("loses {dollars(loss.lost)}, because {explain(loss.reason)}.\n")
    }
  }
}

test "what a reason says is left is what the payments leave" (seed: u64) {
  var rng = random.new(seed)
  for offer in [
    model.random_offer(edit rng, 6, steps: 300),
    model.offer_with_many_costs(edit rng, 8),
  ] {
    plan = stacking.optimize(Student {
      need: offer.need,
      costs: offer.costs,
      awards: offer.awards,
    }) catch NoPackage(_) {
      continue
    }

    for short in plan.shortfalls {
      left = match short.reason {
        :excluded(_) => continue
        :need(_) => offer.need - plan.package.total()
        :costs(limit) => offer.costs
          .filter(cost => limit.categories.has(cost.category))
          .sum(cost => cost.amount - plan.package.paid_toward(cost.category))
      }

      amount = if left == 0 { "nothing" } else { "only {dollars(left)}" }
      expect shortfall_line(short).contains("{amount} is left of ")
    }
  }
}

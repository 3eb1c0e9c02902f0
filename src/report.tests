import ./reasons { CostLimit, Exclusion, NeedLimit }
import ./terms { Award, Cost }

fn report_on(student: Student) -> Text { text(student, stacking.optimize(student)) }

const sample = Student {
  need: 9000,
  costs: [Cost { category: "tuition", amount: 8000 }, Cost { category: "books", amount: 1200.5 }],
  awards: [
    Award { name: "Waiver", amount: 7000, pays_for: ["tuition"] },
    Award { name: "Grant", amount: 3000, reducible: true },
  ],
  added: [
    Award { name: "Elks", amount: 500, pays_for: ["books"], mandatory: true },
    Award { name: "Team", amount: 4000, excludes: ["Waiver"], mandatory: true },
    Award { name: "Essay", amount: 250 },
    Award { name: "Band", amount: 2000 },
  ],
}

test "a whole report" {
  expect report_on(sample) == """
    Total aid: $9,000.00 toward a need of $9,000.00

    Award  Pays for     Amount
    Grant  tuition   $2,250.00
    Elks   books       $500.00
    Team   tuition   $4,000.00
    Essay  tuition     $250.00
    Band   tuition   $1,500.00
    Band   books       $500.00

    Cost        Amount    Covered  Left to pay
    tuition  $8,000.00  $8,000.00        $0.00
    books    $1,200.50  $1,000.00      $200.50

    Not paid in full
      Waiver pays nothing of its $7,000.00, because it can't be combined with Team.
      Grant pays $2,250.00 of its $3,000.00, because nothing is left of the need.

    Adding Elks
      Elks pays $500.00.
      Grant shrinks to $1,500.00 and loses $500.00, because nothing is left of the need.
      Net change: $0.00, from $9,000.00 to $9,000.00.

    Adding Team
      Team pays $4,000.00.
      Waiver is pushed out and loses $7,000.00, because it can't be combined with Team.
      Grant rises from $1,500.00 to $3,000.00.
      Net change: -$1,500.00, from $9,000.00 to $7,500.00.
      WARNING: Team is mandatory, and it leaves the student $1,500.00 worse off.

    Adding Essay
      Essay pays $250.00.
      Nothing is displaced.
      Net change: +$250.00, from $7,500.00 to $7,750.00.

    Adding Band
      Band pays $2,000.00.
      Grant shrinks to $2,250.00 and loses $750.00, because nothing is left of the need.
      Net change: +$1,250.00, from $7,750.00 to $9,000.00.

    """
}

test "each reason reads as part of a sentence" {
  expect explain(:excluded(Exclusion { by: ["A", "B", "C"] }))
    == "it can't be combined with A, B or C"
  expect explain(:need(NeedLimit { room: 5, least: 20 }))
    == "it can't pay less than $20.00, and only $5.00 is left of the need"

  limit = CostLimit { room: 0, least: 20, categories: ["fees", "books"], paid_by: ["A"] }
  expect explain(:costs(limit)) == "nothing is left of fees and books after A"
  expect explain(:costs(CostLimit { ..limit, paid_by: [] })) == "nothing is left of fees and books"
  expect explain(:costs(CostLimit { ..limit, categories: [] })) == "the student has no costs"
}

test "a student with nothing gets one line" {
  expect report_on(Student { need: 0, costs: [], awards: [] })
    == "Total aid: $0.00 toward a need of $0.00\n"
}

test "a name can't forge a line of the report" {
  forged = Award { name: "A\nWARNING: B", amount: 1 }
  lines = report_on(Student { ..sample, awards: [], added: [forged] }).lines().map(line => "{line}")
  expect not lines.any(line => line.starts_with("WARNING"))
}

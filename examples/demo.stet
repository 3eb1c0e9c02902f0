// Calls the library directly, with no file.
import stacking { Award, Cost, Student }
import stacking/report { dollars }

fn main() {
  plan = stacking.optimize(Student {
    need: 5000,
    costs: [Cost { category: "tuition", amount: 6000 }],
    awards: [Award { name: "Merit", amount: 4000 }],
    added: [Award { name: "Team", amount: 1500, mandatory: true }],
  })

  for payment in plan.package.payments {
    Console.print("{payment.award} pays {dollars(payment.amount)} of {payment.category}")
  }

  for addition in plan.additions {
    for loss in addition.losses { Console.print("{loss.award} loses {dollars(loss.lost)}") }
    if addition.warning is some(warning) { Console.print(warning) }
  }
}

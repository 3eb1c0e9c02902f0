#!/bin/sh
# Adds the library to an empty program, as an office would, and calls it from there.
set -eu

library=$(cd "$(dirname "$0")/.." && pwd)
folder=$(mktemp -d)
trap 'rm -rf "$folder"' EXIT
cd "$folder"

stet new office tool empty > /dev/null
cd office
stet add "$library" aid/stacking
cat > src/main.stet <<'END'
import aid/stacking { Award, Cost, NoPackage, Student }
import aid/stacking/report

fn report_with(team: stacking.Amount) -> Text {
  student = Student {
    need: 5000,
    costs: [Cost { category: "tuition", amount: 6000 }],
    awards: [Award { name: "Merit", amount: 4000 }],
    added: [Award { name: "Team", amount: team, mandatory: true }],
  }

  plan = stacking.optimize(student) catch NoPackage(refusal) { return report.no_package(refusal) }
  report.text(student, plan)
}

fn main() {
  Console.print(report_with(1500))
  Console.print(report_with(5500))
}
END
stet run src/main.stet > printed
grep -qF 'WARNING: Team is mandatory, and it leaves the student $2,500.00 worse off.' printed
grep -qF 'no package is permitted: Team is mandatory' printed

# Stacking award package optimizer

A library, with a small command, that picks the permitted combination of a student's scholarships that gives the most aid. It shows which award pays which cost, and what each added award shrinks or pushes out, why, and the net change.

## The command

    stet release
    out/stack-awards examples/maya.json          # a report
    out/stack-awards --json examples/maya.json   # the same result, for programs

With no file, it reads standard input. It exits with 0 for a package (even with a warning), 1 if the mandatory awards permit none, 2 for bad input and 3 if output was lost. The report for [examples/maya.json](examples/maya.json) ends with:

    Adding Athletic
      Athletic pays $6,000.00.
      Merit is pushed out and loses $10,000.00, because it can't be combined with Athletic.
      Campus Grant rises from $5,500.00 to $7,000.00.
      Net change: -$2,500.00, from $18,000.00 to $15,500.00.
      WARNING: Athletic is mandatory, and it leaves the student $2,500.00 worse off.

## A student's file

It's JSON, with the student's `need`, their `costs` (each a `category` and an `amount`), the `awards` that they already have on offer, and optionally new ones in `added`. Those are added one at a time, in order. Amounts are dollars, with at most two decimal places.

| An award's field | Meaning | If it's left out |
|-|-|-|
| `name`, `amount` | Its name, and the most that it pays | It's required |
| `pays_for` | The categories that it may pay | Any category |
| `excludes` | The awards that it can't be combined with, whichever of the two says so | None |
| `reducible` | Whether it may pay less than its amount | It's taken whole or not at all |
| `minimum` | The least that a reducible award pays if it's taken | 0 |
| `mandatory` | Whether the student has to take it | It's optional |

## The library

Add it to a Stet program with `stet add DIR aid/stacking`, where DIR is this folder, and write `import aid/stacking`. Pass a `Student` to `optimize` ([stacking.stet](stacking.stet)), as [examples/demo.stet](examples/demo.stet) does. It returns a `Plan`, with the `package` of payments, the `shortfalls` of awards that aren't paid in full, and the `additions`. It fails with a `Mistake` in the input, or with `NoPackage`. `aid/stacking/report` writes a plan as the command does.

An optional added award changes nothing unless it raises the total. Otherwise, of the packages with the best total, it prefers the one that pays the most from mandatory awards, counting an earlier one only up to what it already paid. Next it prefers the one that displaces the least, then one that shrinks a reducible award over one that pushes out a whole award, and last the one that pays the most from mandatory awards in all.

The search is exact, so its worst case is exponential. Random files of 25 awards took at most about a second, and most kinds were as quick with 100. But it's slow when many alike awards compete for a need that they can't quite fill. Files that were made to be hard took about a second with 20 awards, and up to 30 seconds with 25, and each further award can double that. There's no time limit.

## How sure it is

The search, and the ledger that assigns payments to costs, have some of their answers checked as they run. If a check ever failed, the call would panic and give no result. Every proof below is about the calls that get past those checks.

**Checked on every call:**
- The package stays within the need, pays no cost twice and keeps every award's terms. It's proved that the check is exactly those rules, and that no package is returned without passing it.
- No permitted package gives more, and `NoPackage` means that there's none. Whenever the ledger says that no more can be paid, that's checked against a ceiling (src/ceilings.stet). It's proved that no package exceeds a ceiling, and that with those checks the search misses nothing, even when it skips or forgets states.
- When a reason blames an award's costs, no way of moving the payments would leave it more `room` than the reason says. That's checked against a ceiling too.

**Proved,** of what `optimize` returns, given those checks:
- One more optional award never lowers the total, whether it's listed in `awards` or in `added`. In `added`, it changes nothing unless it raises the total.
- Each addition is a true account of the step between two best packages, without the award and with it. They lead from the package with nothing added to the one in the plan. Every loss and gain is listed once with the right amounts, and with what the new award pays they add up to the net change.
- There's a warning exactly when a mandatory award lowers the total.
- Every award that isn't paid in full is listed with a reason. In each reason, the awards and costs that it names are the right ones, `least` is the award's least, `unpaid` is what the payments leave of its costs, and `room` is too little for it to pay more. For the need, `room` is the unmet need.
- `NoPackage` names a mandatory award, with a reason that holds when the mandatory awards before it pay their least.
- A file is refused if it repeats a name exactly, or if a term names a cost or an award that isn't in it.

**Only tested,** mostly against a model that tries every combination, with up to 10 awards and 7 costs:
- A valid file gets an answer: it isn't refused as a `Mistake`, no check fails and the search ends.
- Ties go as described, and an added award displaces only what it has to.
- An award's costs really have as much `room` as its reason says, so that the reason names the tighter of the two limits.
- A loss is blamed on earlier awards that it can't be combined with only if it would fit without them.
- The award that `NoPackage` names is the first that doesn't fit.
- A name is refused if it's blank, or differs from another only in case or spaces.
- Reading the file, the words of the warning, and writing the report and the JSON.

# Stacking award package optimizer

A library, with a small command, that picks the permitted combination of a student's scholarships that gives the most aid. It shows which award pays which cost, and what each added award shrinks or pushes out, why, and the net change.

## The command

    stet release -o out/stack-awards
    out/stack-awards examples/maya.json          # a report
    out/stack-awards --json examples/maya.json   # the same result, for programs

With no file, it reads standard input. It exits with 0 for a package (even with a warning), 1 if the mandatory awards permit none, 2 for bad input and 3 if output was lost. The report for [examples/maya.json](examples/maya.json) ends with:

    Adding Athletic
      Athletic pays $6,000.00.
      Merit is pushed out and loses $10,000.00, because it can't be combined with Athletic.
      Campus Grant rises from $5,500.00 to $7,000.00.
      Net change: -$2,500.00, from $18,000.00 to $15,500.00.
      WARNING: Athletic is mandatory, and it leaves the student $2,500.00 worse off.

## A student's file

It's JSON, with the student's `need`, their `costs` (each a `category` and an `amount`), the `awards` that they already have on offer, and optionally new ones in `added`. Those are added one at a time, in order. Amounts are dollars, with at most two decimal places.

| An award's field | Meaning | If it's left out |
|-|-|-|
| `name`, `amount` | Its name, and the most that it pays | It's required |
| `pays_for` | The categories that it may pay | Any category |
| `excludes` | The awards that it can't be combined with, whichever of the two says so | None |
| `reducible` | Whether it may pay less than its amount | It's taken whole or not at all |
| `minimum` | The least that a reducible award pays if it's taken | 0 |
| `mandatory` | Whether the student has to take it | It's optional |

## The library

Pass a `Student` (src/terms.stet) to `optimize` (src/stacking.stet), as [examples/demo.stet](examples/demo.stet) does. It returns a `Plan`, with the `package` of payments, the `shortfalls` of awards that aren't paid in full, and the `additions`. It fails with a `Mistake` in the input, or with `NoPackage`.

An optional added award changes nothing unless it raises the total. Otherwise, of the packages with the best total, it prefers the one that pays the most from mandatory awards, then the one that displaces the least, and then one that shrinks a reducible award over one that pushes out a whole award.

The search is exact, so its worst case is exponential. Random files of 25 awards took at most about a second, and most kinds were as quick with 100. But it can take far longer on 30 or more whole awards that have odd amounts, separate costs or dozens of exclusions.

## How sure it is

**Checked on every call:** the package stays within the need, pays no cost twice and keeps every award's terms. It's proved that the check is exactly those rules, and that no package is returned without passing it.

**Proved,** of the `Plan`:
- An optional award in `added` never lowers the total.
- Each net change is the total after less the total before, and there's a warning exactly when a mandatory award makes it negative.
- Comparing two packages lists every award that pays less, with the right amounts, and no others. That `optimize` compares the right two packages is proved for their totals, and otherwise tested.

**Only tested,** mostly against a model that tries every combination:
- The total is the best possible, ties go as described, and a package is found whenever there is one.
- Listing one more optional award in `awards` never lowers the total.
- The reasons are true, and the gains and losses add up to the net change.
- Reading the file, and writing the report and the JSON.

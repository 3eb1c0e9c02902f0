# Notes

## Open questions
- **How far may a mandatory award be reduced?** The spec doesn't say. We take "mandatory" to mean that the student can't turn the award down, so its exclusions always apply. If it's also reducible, it's paid as fully as the best total allows when it arrives, which may be nothing. After that, other awards aren't displaced just to raise it. An office that needs a floor gives it a `minimum`.
- **What if a mandatory award can't be paid at all,** say because it must be taken whole and is more than the need? Every package would break a rule, so we return none, even for the steps before it, and name the first mandatory award that doesn't fit and why.
- **Worse off than what?** We compare with the package just before the mandatory award was added. So one that's listed in `awards`, or that blocks a better award added later, gets no warning, though the blocked award's reason is shown.
- **How many awards can a student have?** The spec doesn't say, so any number is accepted, and a hard file of more than about 20 can take minutes or longer (README.md). A limit on the work would end such a run with an error, since a package that might not be the best could break rule 5 below.

## Rules that must always hold
1. A student never gets more aid than their need.
2. No cost is paid twice: what goes toward a cost never adds up to more than that cost.
3. No award's terms are broken. It pays only for the costs that it may, never more than its amount, whole if it can't be reduced, and never beside an award that it excludes. A mandatory award is always taken.
4. No permitted combination gives more aid than the one that's returned.
5. Offering one more optional award never lowers the total.
6. When a new award shrinks or pushes out another, the result says what was lost, a true reason why, and the net change.
7. A new award displaces only what it has to: no package with the same total pays it as much and spares part of the losses.
8. The student is warned exactly when a new mandatory award leaves them with less aid.

## Other rules
- A file is refused if it has an unknown field, or if a term names a cost or an award that isn't in it, since a typo could otherwise break an award's terms. Terms have to spell names exactly. A cost may be listed as 0.
- Names can't be blank. Two costs, or two awards, can't have names that differ only in case or surrounding spaces.
- An award can't exclude itself or have an empty `pays_for`. Only a reducible award can have a `minimum`, which can't be above its amount.
- A whole award may be split among several costs, but all of it has to be used.
- Each step starts from all the awards so far, so one that was left out or reduced can come back. That's reported as a gain.
- An award that's short gets one reason: an exclusion if there is one, or else the tighter of the need and its costs, and the need if they're equal. But a loss is put down to an exclusion only if that's by the new award, or if the award would fit once its rivals were turned down.
- A reason that blames an award's costs names every award that pays toward them, which includes the award itself if it pays part of its amount. It gives what's `unpaid` of those costs, and the `room` that there would be if other awards were moved to other costs.
- When there's no package, the reason counts each earlier mandatory award at the least that it can pay.
- Moving an award from one cost to another isn't displacement, and isn't reported.
- Ties that README.md doesn't settle go the same way each time for the same file.

# Notes

## Open questions
- **How far may a mandatory award be reduced?** The spec doesn't say. We take "mandatory" to mean that the student can't turn the award down, so its exclusions always apply. If it's also reducible, it's paid as fully as the best total allows, which may be nothing. An office that needs a floor gives it a `minimum`.
- **What if a mandatory award can't be paid at all,** say because it must be taken whole and is more than the need? Every package would break a rule, so we return none, and name the mandatory awards that clash.

## Rules that must always hold
1. A student never gets more aid than their need.
2. No cost is paid twice: what goes toward a cost never adds up to more than that cost.
3. No award's terms are broken. It pays only for the costs that it may, never more than its amount, whole if it can't be reduced, and never beside an award that it excludes. A mandatory award is always taken.
4. No permitted combination gives more aid than the one that's returned.
5. Offering one more optional award never lowers the total.
6. When a new award shrinks or pushes out another, the result says what was lost, a true reason why, and the net change.
7. The student is warned exactly when a new mandatory award leaves them with less aid.

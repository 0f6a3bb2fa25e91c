# Notes

## Open questions
- **Is a doubtful duplicate counted?** The spec doesn't say. Of two people who may be one, one stays on the roster and the other is a review case, so a roster can be short until its cases are settled.
- **What if one return lists the very same name and birth date twice?** They stay two people, as the spec asks, but the second is a review case and isn't counted.
- **Do return ids start again in each file?** We assume not. Rows with one id at one address are one return, whichever files they're in, so they're never merged. If rows of it in two files look alike, that's a review case.

## Rules that must always hold
1. A matching name alone never merges two people.
2. A father and son with the same name both survive.
3. Two people listed separately on one return stay separate, even when a third record resembles both.
4. Every submitted entry leads to exactly one resident, exclusion or review case, with the reason given.
5. Nobody is counted or excluded unless one of the clerk's rules says so. Doubt goes to review.
6. Somebody who is plainly the same person on several returns is counted once.

## Other rules

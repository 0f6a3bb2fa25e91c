# Household Roster Reconciler

Merges duplicate census returns into one roster of usual residents for each address, without confusing relatives who share a name. Every entry leads to a resident, an exclusion or a review case, with the reason.

    stet build -o tmp/roster
    tmp/roster --rules examples/rules.txt examples/*.csv
    tmp/roster --rules examples/rules.txt examples/*.csv --show trace > tmp/trace.csv

It prints a report like [this one](test/example-report.txt). `--show residents` and `--show reviews` print CSV with a row for each person, and `--show trace` with a row for each entry. To settle a review case, correct or complete its rows, and run it again.

It only reads the files that you name. It exits with 0 even if there are cases to review. If an option or a file is unusable, it prints no rosters and exits with 2.

## Returns
A file is UTF-8 CSV with a header, and a row for each person on each return.

| Column | Holds |
|-|-|
| `return`, `address` (required) | The return's id, and its address. Case, punctuation and short forms such as St don't matter in an address, but typos do. |
| `given_name`, `family_name` (required) | Middle names follow the given name. Either may end in Sr, Jr, II, III or IV. |
| `birth_date`, `age` | YYYY-MM-DD, and whole years. |
| `sex` | F, M, female or male. |
| `relationship` | To whoever filled in the form: self, wife, partner, son, stepdaughter, father, sister, grandson, mother-in-law, aunt, cousin and so on. |
| any other | Whatever your rules ask about. |

A row with a mistake, such as an impossible date, becomes a review case.

## Residence rules
    census day 2030-04-01
    exclude when situation is student_away or visitor: Usually lives elsewhere
    resident when situation is shared_custody and nights_a_year > 183: Sleeps here most nights
    resident when situation is blank: Lives here
    review otherwise: Not covered

A rule is `resident`, `exclude` or `review`, its conditions, a colon and its reason. The first that applies decides. [examples/rules.txt](examples/rules.txt) is a fuller set.

- A condition names a column. `is` and `is not` take words with `or` between them, where `blank` means that no return answered, and `student_away` also matches "Student away". `<`, `<=`, `=`, `>=` and `>` take a whole number or a date, and need spaces around them.
- `age` is the age on census day, worked out from the birth date if there is one.
- Rules see all of a person's entries, and one return fills in another's blanks.
- A person goes to review if no rule applies, if their returns disagree on a rule, or if it needs a number or date that's missing. To pass over a rule instead, add `COLUMN is not blank` to it.

## Matching
| Two entries on different returns have | They are |
|-|-|
| The same name, allowing for a typo or nickname, and the same birth date or age, allowing for a typo in the day or month | merged |
| Part of a name and the same birth date or age, or the same name and a rough age or none | merged if they have the same place in the family, and otherwise reviewed |
| The same name, but ages a generation apart, Sr and Jr, or (lacking ages) different generations of the family | two people |
| Names that twins might have, such as Mario and Maria, and the same age | reviewed, unless their sexes differ |

A place in the family is measured from another person who has been matched on both returns, so it doesn't matter who filled them in. An entry that fits two people equally well joins neither. Of two people who may be one, one is decided by the rules and the other is reviewed, and each names the other. Someone whose name and birth date would be on two addresses' rosters is reviewed at both. The full table is `weigh`, in [src/evidence.stet](src/evidence.stet).

## What's proved and what's tested
Proved, for the entries of an address as they've been read:
- Two entries with one return id never end up as one person, even by way of a third.
- Nor do two whose ages are more than three years apart, or whose suffixes differ, as a father's and son's would.
- Every entry belongs to exactly one person, who has an outcome and a reason that isn't empty.
- Two entries are never judged a match unless both have ages, within three years of each other, or their places in the family agree. Working out those places, and merging only what's judged a match, are only tested.
- The rules make someone a resident or an exclusion only by the first rule that applies, and never pass over one that's undecided. Whether a rule applies is only tested.

The rest is tested: reading files, sorting entries by address, comparing names, finding duplicates and doubtful cases, and all that's printed. The tests include generated families whose true members are known. The weights haven't been tried on real census returns, and the nicknames are English and Spanish.

A million entries take about 6 seconds and 2 GB. Time grows with the square of the entries at one address, and 10,000 there take about 5 seconds.

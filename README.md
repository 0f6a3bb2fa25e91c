# Household Roster Reconciler

One household sometimes answers a census several times: online, on paper and at the door. This command is for the clerk who has to make one list of those answers. It finds the people who are on more than one form, without confusing relatives who share a name, and then applies your rules for who usually lives there.

Each answer is a *return*, and each person's row on a return is an *entry*. The command prints a *roster* for each address, on which every entry leads to a resident, an exclusion or a case for you to review, with the reason. Some of its rules are proved and the rest are only tested, as [the last section](#whats-proved-and-whats-tested) explains, and it has [known limits](#limits).

## Running it
Build the program from the top of this project, and then go to the folder of examples. Every command on this page is run from there.

    stet build -o tmp/roster
    cd examples
    ../tmp/roster --rules rules.txt *.csv

That reads a file of [residence rules](#residence-rules) and three files of [returns](#returns). It prints [this report](test/example-report.txt), which ends with the totals:

    14 entries at 2 addresses: 5 residents, 2 excluded, 2 to review

It also prints three warnings:

    roster: warning: rules.txt: line 8: no entry's other_home is 'no'
    roster: warning: rules.txt: line 14: no entry's here_on_census_day is 'no'
    roster: warning: rules.txt: line 17: no entry's situation is 'usual'

Each says that a rule looks for an answer that nobody gave, which could mean that the word is misspelled. Here they're harmless, since the example has only a few people.

To settle a review case, [record a decision](#decisions) or correct its rows, and run the command again.

For a spreadsheet, `--show residents` and `--show reviews` print CSV with a row for each person, and `--show trace` prints a row for each entry. If you give `--show` more than once, the last one wins.

    ../tmp/roster --rules rules.txt *.csv --show trace > ../tmp/trace.csv

The command only reads the files that you name. It exits with 0 even if there are cases to review. If an option, a file or a decision is unusable, or if `--rules` or `--decisions` is given more than once, it prints no rosters and exits with 2.

## Returns
A file is UTF-8 CSV with a header, and a row for each person on each return.

| Column | Holds |
|-|-|
| `return`, `address` (required) | The return's id, and its address. In an address, case, punctuation, a ZIP code at the end and [some short forms](src/address_terms.stet) such as St don't matter. C.R. and C. R. are CR. After the street, "#2" is "Apt 2". Typos, the order of the words and any town or state do. |
| `given_name`, `family_name` (required) | Middle names follow the given name. Either may end in Sr, Jr, II, III or IV. |
| `birth_date`, `age` | YYYY-MM-DD, and whole years. |
| `sex` | F, M, female or male. Without one, it's taken from a relationship such as son or wife. |
| `relationship` | To whoever filled in the form: self, wife, partner, son, stepdaughter, father, sister, grandson, mother-in-law, aunt, cousin and so on. |
| any other | Whatever your rules ask about. |

A row with a mistake, such as an impossible date, becomes a review case.

A ZIP code is `62704` or `62704-1234`, after a space or a comma, with only spaces and punctuation after it. So `12 Oak St`, `12 Oak St 62704` and `12 Oak Street, 62704-1234` are one address, and a ZIP code alone is no address. Five digits aren't a ZIP code straight after a # or a word such as Apt, Suite or Box, or as the number of a road with no other name, as in `12 CR 33010`, unless a comma comes between. Every view shows an address in its commonest spelling, and rules see it as each row wrote it, with any ZIP code.

## Residence rules
    census day 2030-04-01
    exclude when situation is student_away or visitor: Usually lives elsewhere
    resident when situation is shared_custody and nights_a_year > 183: Sleeps here most nights
    resident when situation is blank: Lives here
    review otherwise: Not covered

A rule is `resident`, `exclude` or `review`, its conditions, a colon and its reason. The first that applies decides. [examples/rules.txt](examples/rules.txt) is a fuller set.

- A condition names a column. `is` and `is not` take words with `or` between them, and a comma there is refused. `blank` means that no return answered, and `student_away` also matches "Student away". Signs count, so `<6_months` doesn't match ">6 months", nor `9` "-9". `<`, `<=`, `=`, `>=` and `>` take a whole number or a date, and need spaces around them.
- In the `sex` column, F and female are one answer, as are M and male. Rules only see a sex that was written.
- `age` is the age on census day, worked out from the birth date if there is one.
- A word other than `blank` that matches no entry's answer in its column gets a warning on standard error, since it may be misspelled. The run goes on.
- Rules see all of a person's entries, and one return fills in another's blanks.
- A person goes to review if no rule applies, if their returns disagree on a rule, or if it needs a number or date that's missing. To pass over a rule instead, add `COLUMN is not blank` to it.

## Matching
| Two entries on different returns have | They are |
|-|-|
| The same name, allowing for a typo or nickname, and the same birth date or age, allowing for a typo in the day or month | merged |
| Part of a name and the same birth date or age, or the same name and a rough age or none | merged if they have the same place in the family, and otherwise reviewed |
| Part of a name and the same birth date or age, but different sexes | two people if both sexes were written, and otherwise reviewed, since a relationship may be given backwards |
| The same name, but ages a generation apart, Sr and Jr, or (lacking ages) different generations of the family | two people, but reviewed if the birth dates differ only by a slip in the year |
| Names that twins might have, such as Mario and Maria or two with different middle names, and the same age | reviewed, unless their sexes differ |
| Only the family name in common, or only a word of two or more letters in either column, as with `John Paul,Smith` and `Smith,John`, and the same birth date or age | reviewed, unless their sexes differ |

A place in the family is measured from another person who has been matched on both returns, so it doesn't matter who filled them in. An entry that fits two people equally well joins neither. Of two people who may be one, one is decided by the rules and the other is reviewed, and each names the other. Someone whose name and birth date would be on two addresses' rosters is reviewed at both, even if the first names differ by a nickname or a typo, and the family names by a typo or a part that's left out. The full table is `weigh`, in [src/evidence.stet](src/evidence.stet).

## Decisions
`--decisions FILE` records what a clerk has found out, without altering what was submitted. It works with every view, and the file is only read.

The example's report can't tell whether the John Smith who came to the door is the father or the son:

      To review: 1
        Person 1: John Smith
          Possible duplicate, neither merged nor counted
          - door.csv:2, return D1: John Smith, M, self
          May be person 4 (same name; no birth date or age to compare)
          May be person 3 (same name; no birth date or age to compare)

The clerk phones, and learns that it was the father, person 3. In [decisions.txt](examples/decisions.txt) they write a word, a colon and a reason, and paste an entry's line for each of the two:

    same: Phoned the house
    - door.csv:2, return D1: John Smith, M, self
    - online.csv:2, return W1: John Smith, 1968-03-12, M, self

The file also settles the other case, with a `resident` for Maria García. Then they run the command again, and it gives the same three warnings:

    ../tmp/roster --rules rules.txt --decisions decisions.txt *.csv

Both cases are gone from [the new report](test/settled-report.txt), and the father has all three entries:

        Person 1: John Smith, age 62, born 1968-03-12
          Lives here (rule on line 17)
          - door.csv:2, return D1: John Smith, M, self
          - paper.csv:3, return P1: Jhon Smith, 1968-12-03, M, husband
          - online.csv:2, return W1: John Smith, 1968-03-12, M, self
          Merged paper.csv:3 and online.csv:2 (name differs by a typo, nickname or order; birth date differs by a typo; same place in the family)
          Merged door.csv:2 and online.csv:2 (Phoned the house; decision on line 2)

| Word | Entries | Means |
|-|-|-|
| `void` | 1 | The row is a mistake. It's excluded by itself, even if it's flawed, and plays no part in matching. |
| `different` | 2 | They're two people, and are kept apart as two on one return are. Neither is reviewed because of the other, even at another address. |
| `same` | 2 | The two people whom matching found become one, whatever their names or sexes. Doubts and the rules then go by that whole person. |
| `resident`, `exclude` | 1 | This is that person's outcome, in place of the rules'. A possible duplicate is still held, and someone who'd be a resident at two addresses is still reviewed at both, with a warning on standard error. Excluding a child at one home frees them at the other. |

Blank lines, lines that begin with # and spaces around a line are ignored. The order of the decisions never changes who is merged or counted. The run is refused, with the decision's line, if:
- a decision has an unknown word, no reason, the wrong number of entries or one entry twice, or a line belongs to no decision;
- a pasted line isn't exactly an entry's line in this run. So name the files the same way each time, and paste again if rows move or change;
- a flawed or voided row has any decision but `void`;
- `same`, alone or in a chain, would give one person entries from two addresses, from one return, with ages more than three years apart, with different suffixes, or that a `different` parts;
- one person gets both `resident` and `exclude`.

## Limits
These are the known ways in which a roster can be wrong. None gets a warning of its own, and none gets a review case unless it says so. In each group, those that are likely to be commonest come first.

### Someone is counted twice
At two homes:
- **A birth date is missing or mistyped.** Ana Lee, 9, is counted at both parents' homes if either gives only her age, or swaps the day and the month.
- **The names differ by more than is allowed for.** Ana Garcia Lopez and Ana Garcia Ruiz are both counted, even with one birth date. So is a child whose names are in the wrong columns at one home.

At one home, where a `same` joins two entries from different returns:
- **One return has a nickname and another has a typo.** Peggy Lee, 60, and Margret Lee, 61, are both counted. At two homes they are even with one birth date.
- **Both the name and the birth are a little out.** James Robert Smith, 62, isn't matched with Robert Smith, 61, nor is Carl with Karl if their birth years differ. The same goes for `Smith, Mary`, all in the given name's cell, and Mary Smith, if their ages are a year apart.
- **A title isn't known.** Only Mr, Mrs, Ms, Miss and Dr are, so Rev. Mary Smith, 61, and Mary Smith, 60, are both counted.
- **A name begins with an initial.** It matches even itself only in part, so J. Robert Lee is counted twice if one return has 1968 for his birth year and another has 1969. With the very same birth date, one of the two is reviewed instead of being merged.
- **Two relationships disagree, and an age is missing or a birth year is mistyped.** Tim is counted twice if one return calls him "son" and another gives it backwards, as "mother", or if he's both a grandson and an adopted son.
- **A return repeats a row that has no age or birth date.** Both rows are counted, even if both say `self`, until one is voided.
- **Two people each resemble a third, who is reviewed.** Of Mary Smith, M. Smith and Mary Jones, with one birth date, the first is reviewed and both of the others are counted. Voiding her row closes the case, but leaves two residents.

### Someone isn't counted
- **A visitor's `other_home` is blank.** [The example rules](examples/rules.txt) count a visitor only if it's `no`, so they exclude one who left it blank, or wrote `N` or `None`.
- **A child is excluded at both homes.** Each address is decided by itself, so the example rules count a child nowhere if the parents answer 170 and 175 nights.
- **Two relatives' names are a typo apart, and no return lists both.** Twins Jean and Joan, or Alexander and Alexandra, can be merged if nothing gives them different sexes. So can brothers a year apart, such as Jayden, 5, and Jaylen, 6, if both returns list their mother. A `different` parts them.
- **A sex isn't recognized.** Boy and Girl, or 1 and 2, are ignored, and neither Mr, Mrs nor "Biological son" implies a sex. So twins John, Boy, and Joan, Girl, can be merged.
- **A rule says `is not` of a column that a file lacks.** The column is blank there, so `exclude when situation is not usual` excludes everyone who is only in that file.
- **An `exclude` covers the whole person.** If one was written to undo a double count, as between an address with a ZIP code and without, and the two entries are now merged, that person isn't counted at all. Remove it.
- **A real name looks like a blank.** Someone whose given name is Na is reviewed if it's written in capitals, since `NA` is taken for a blank, as `N/A` and `NULL` are.

### One home is split
It gets two rosters, and whoever is on both is counted twice, unless both give the birth date.
- **The address has a typo, another order of words, or a town on only one return.** `12 Oak St Apt 2` isn't `Apt 2, 12 Oak St`, and `12 Oak St` isn't `12 Oak St, Salem`.
- **A number is written in two ways.** `Apt 02` and `Apt No. 2` aren't `Apt 2`, and `12½` isn't `12 1/2`.
- **A flat isn't recognized, or is seen where there's none.** `12 Oak St Trlr #5` isn't `12 Oak St Trlr 5`, and `12 Broadway 2` isn't `12 Broadway #2`. `12 Flat Creek #2` isn't `12 Flat Creek Apt 2`, and the same goes for Old State Road.
- **A ZIP code isn't recognized.** It's kept as a part of the address in `62704 1234` and `62704 - 1234`, and taken for a flat in `12 Oak St Rear Apt 62704` and `12 Oak St N.O. 70112`, unless a comma comes before it. Only the last of two is ignored, so `12 Oak St 62704, 62704` isn't `12 Oak St`.
- **Letters that stand alone are joined wrongly.** `12 E K #2`, with no St, isn't `12 East K #2`. Two short forms in a row can be taken for one if every letter has a period and a space, so `N. Y. U. S. A.` needs a comma to be `NY USA`. `N.Y. U.S.A.` doesn't, and common pairs such as `N. C. R.` are told apart.

### Neighbors are joined
They get one roster, on which two people with one name and age are merged.
- **The addresses differ only in their ZIP codes.** `12 Oak St 62704` is `12 Oak St 62740`, since ZIP codes get mistyped. So a run should cover one district.
- **Five digits at the end are taken for a ZIP code.** `POB 12345` is `POB 12346`, though `PO Box` keeps its number. The same goes for `12 Oak St 10001`, `12 Oak St Apt B 10001` and `12 County Road 33010`. A real ZIP code after the number settles it.
- **A street's name is a letter that also stands for a direction.** `100 S St` is `100 South St`.
- **Only a sign tells two flats apart.** `Apt -1` is `Apt 1`.
- **Many strangers share an address.** Dormitories, shelters and prisons are out of scope. Strangers there with one age, and one family name (or none) or a word of their names in common, are held as possible duplicates. Many returns for one name, such as John Doe, are mostly merged, which is slow and makes a very large trace.

### An answer is missed
- **A column has no name.** Its answers, such as `visitor`, are ignored without the warning that other unused columns get.
- **A row changes after a decision.** An entry's line doesn't show its address, or the columns that aren't standard, so a `resident` still applies after its row's situation becomes `visitor`.
- **A file is cut short in its last cell.** It's accepted, so 220 nights can be read as 22.
- **A cell holds control characters.** The report replaces them, but the CSV views print them as they are, so an escape sequence in a name can clear the terminal and hide the rows above it. Send those views to a file.

## How long it takes
These times were measured on made-up returns, on a machine with four cores.
- A million entries take about 10 seconds and 2 GB of memory, and 50,000 decisions add less than a tenth to that.
- Time grows with the square of the entries at one address, and 10,000 there take 7 to 10 seconds.
- It grows much faster if they share a name. A thousand returns for one name, with ages from 0 to 89, take 2 seconds, and 2,000 take half a minute. If those 2,000 all give one age, they take nearly a minute, and their trace is over 200 MB.
- It also grows with the square of the residents who have one birth date and aren't namesakes, but whose family names are alike or share a word. Ten thousand of those take about 6 seconds.

## What's proved and what's tested
A rule that's proved has been shown to hold for every input, while one that's tested has only been tried on examples. Once your files have been read, it's proved that:
- No entry is lost or repeated. Each belongs to one person, who is a resident, is excluded or is reviewed.
- A name alone never merges two entries, and two entries on one return are never merged.
- A father and son are never merged if their ages are more than three years apart, or if one is Sr and the other Jr.
- Nobody is counted or excluded unless your rules or decisions say so.
- Two people with one name and the same full birth date are never on the rosters of two addresses, unless you've decided that they're different.
- A decision lands only on the rows whose lines you pasted.

Each run also checks that your decisions were obeyed, and refuses or warns you if one wasn't.

Reading the files and printing the results are only tested. So is deciding which spellings are one address, one name or one answer, and so is that plain duplicates really are merged. A mistake in any of those can miscount people with no warning, and most of the [limits](#limits) come from them.

### In detail
The proofs cover what happens between reading the files and printing the results, in any run that finishes. They're in [`reconcile`](src/census.stet), [`unmatched_words`](src/unmatched_words.stet) and [`check_obedience`](src/obedience.stet), and the modules that those use.

The rules below rely on these jobs, which are only tested. A mistake in one can miscount people with no warning.
- Reading the options, returns, rules and decisions, and printing the results and warnings. Reading includes finding a name's parts and suffix, working out an age and a sex, and recognizing a placeholder such as "N/A".
- Deciding which spellings are one address, which includes ignoring ZIP codes and periods, and keeping flats apart.
- Deciding which spellings are one answer to a rule, beyond F being female and M male.
- Deciding which names are alike, as by a typo, a nickname, a part that's left out or their order.

| Proved | Where the proof stops |
|-|-|
| **No entry is lost or repeated.** Each is in the one household for its address, and belongs to exactly one person, who has one outcome. | What the outcome's reason says is only tested. That it isn't empty is checked at run time, where it isn't proved. |
| **A name alone never merges.** Two entries are one person only if a chain of matches and `same` decisions joins them. Each match needs ages within three years, or the same place in the family, measured from a relative on both returns. | Recognizing that relative is only tested, except that their two ages are within three years. So is telling places apart within a generation, such as a wife from a sister. |
| **Two entries with one return id are never one person,** even by way of a third, or by a decision. | |
| **A father and son are never merged if their ages or suffixes tell them apart.** No person has ages more than three years apart, or two different suffixes, whatever the decisions say. | Both men need an age, or both a suffix, so Jr on just one isn't enough. Otherwise it's left to their places in the family, which is only tested. |
| **Neither is held for review because of the other,** if their ages are 12 or more years apart or their suffixes differ. | It leaves out ages that come from birth dates with the same day and month, and suffixes with the very same birth date. Either man can still be held for a third person who resembles him. |
| **Nobody is counted or excluded unless the rules or a decision say so.** Without a `void`, `resident` or `exclude`, the first rule that might apply decides. If it isn't sure to apply, as when returns disagree, the person is reviewed. [src/rule_meaning.stet](src/rule_meaning.stet) has the exact terms. | Each address is decided by itself, so a child can be excluded at both homes. |
| **A word in a rule gets a warning just when it's no entry's answer** in its column. | |
| **Everyone gets the outcome that their decisions give, or else the rules,** or is reviewed for one of three causes: a flawed row, a possible duplicate who was kept in their place, or a namesake who would be counted at another address. | Which of two possible duplicates is kept is only tested. So is that plain duplicates are merged, and don't merely go to review. |
| **A flawed row is never merged or counted, and is only excluded if it's voided.** A row is flawed just when it has the wrong number of cells, an impossible birth date or age, or no return id, address or given name. | |
| **Of two people at one address whose names are alike, at least one is reviewed,** unless something tells them apart: a `different`, a return that lists both, or their ages, suffixes, sexes or generations. Ages need to be 12 years apart for that, or two if both come from birth dates. Voided rows are left out. [src/telling_apart.stet](src/telling_apart.stet) has the exact terms. | If only part of the name matches, it's proved just for the same birth date or age, and not where two written sexes differ. A name that begins with an initial matches even itself only in part, so J. Robert Lee can be counted twice if his birth year is mistyped. Names that share a word are proved never to be taken as wholly different, but that one of the two is then reviewed is only tested. |
| **If a return lists someone twice, at least one of the two is reviewed.** That's the same name and birth date, or the same name and age where either row has no birth date. Different sexes, other returns or a decision can still tell them apart. | A repeated row with no age or birth date is counted twice. |
| **No name and birth date is on the rosters of two addresses,** unless a `different` parts the two. The names may differ by any nickname, typo or shortened family name that one address would allow for. | Both need the same full birth date, so a typo there gets past it, as do names in the wrong columns. That Mario and Maria, or Garcia Lopez and Garcia Ruiz, are both counted is only tested. |
| **A decision lands only on rows that read just as the lines pasted,** and each pasted line gets a row, or the run is refused. | That the report prints those same lines is only tested. |
| **A voided row is excluded by itself,** and nobody is held for it. Nobody who has an `exclude` is on a roster. | That the others are matched as if the row weren't there is only tested. |
| **Two whom a `different` parts are never one person,** and neither is the cause of the other's review. | That a third entry is matched as if the two were on one return is only tested. |

The other decisions are checked on every run, by a check that's proved to miss none. If a `same` wasn't obeyed, the run is refused. If a `resident` or an `exclude` wasn't, it gets a warning. Three things are only tested, on generated decisions: that a run is refused for just the causes listed, that each decision is shown, and that their order doesn't matter.

The tests include generated families whose true members are known, and generated files on which the report, the sheets and the trace have to agree. The weights haven't been tried on real census returns, and the nicknames are English and Spanish.

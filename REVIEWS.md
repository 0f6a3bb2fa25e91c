# Reviews

## 2027-01-06, at be7a00e
I ran the built program on about 150 hand-made cases: addresses, ZIP codes, names in several scripts, placeholders, the edges of dates and rules, damaged files, a file's copy, and the trace piped back in. On 22,000 small random files with random decisions, there was no panic or lost entry, every printed line could be pasted, and reversing the decisions changed nobody's fate. A million entries took 13 s and 1.7 GB, and 200,000 with blank addresses took 3 s.

### Bugs, worst first
Each input is a CSV file with this header:

    return,address,given_name,family_name,birth_date,age,sex,relationship

The rules are `census day 2030-04-01` and `resident otherwise: Lives here`. Every run exits with 0, with no warning and no review case.

**1. A man whose name begins with an initial is counted twice, though it's spelled the same on both returns.**

    A,12 Oak St,J. Robert,Lee,1968-03-12,,M,self
    B,12 Oak St,J. Robert,Lee,1969-03-12,,M,self

- Right: 1 resident and 1 to review, as for `Robert`. README.md says that the same name is "reviewed if the birth dates differ only by a slip in the year", and it said that "a name is proved to be like itself".
- Got: 2 residents. So does `T.J.` Lee aged 60 and 65, where `TJ` is reviewed.
- With the very same birth date, the two rows should merge, by the first row of README.md's table. One is reviewed instead, because only "part of the name matches".

**2. `NA`, `NULL` and other placeholders are taken for real answers.**

    A,12 Oak St,Ann,Lee,,30,F,self
    B,NA,Ann,Lee,,30,F,self

- Right: 1 resident, and B reviewed for having no address, as with `N/A`. NOTES.md says that "N/A", "Unknown" "and the like" are no address, return id or given name.
- Got: 2 residents, one on a roster headed `NA`. So do `NULL`, `Not applicable`, `No address` and `Address unknown`. Exports from statistics programs and databases often write NA or NULL for a blank.
- Strangers there are matched as one household: two John Smiths aged 40 and 41 were merged. 30,000 such rows took 126 s.
- A given name of `NULL`, `No name` or `Name unknown` is counted as a resident. Two returns whose id is `NA` are one return, so Ann Lee aged 30 on one and 31 on the other is counted twice.

**3. Swapped given and family names count someone twice, if one form also has a middle name, a nickname or a second family name.**

    A,12 Oak St,John Paul,Smith,1968-03-12,,M,self
    B,12 Oak St,Smith,John,1968-03-12,,M,self

- Right: merged, or at least one reviewed, by rules 5 and 6 in NOTES.md. They have one address, birth date, sex and relationship, and the program merges them if the swap or the middle name is the only difference.
- Got: 2 residents, even when both returns list the same wife. So do `Robert,Smith` with `Smith,Bob`, and `Maria,Garcia Lopez` with `Garcia,Maria`.

**4. A lettered street is merged with a street that's named for a direction.**

    A,100 S St,Maria,Garcia,,40,F,self
    B,100 South St,Maria,Garcia,,41,F,self

- Right: 2 addresses and 2 residents, since SPEC.md asks for a roster for each address. S is the street's whole name here, and not a short form.
- Got: 1 address and 1 resident. So do `100 E St` and `100 East St`.

**5. `#2` isn't `Apt 2` on a street such as Flat Creek.**

    A,12 Flat Creek #2,Ann,Lee,,40,,
    B,12 Flat Creek Apt 2,Ann,Lee,,40,,

- Right: 1 address and 1 resident, as on `Mill Creek`. README.md says that after the street, "#2" is "Apt 2".
- Got: 2 addresses and 2 residents. So does `12 Oak Flat Loop`.

**6. A file of decisions is ignored if it begins with a comment and its lines end in a bare CR.**

    A,12 Oak St,Ann,Lee,,40,F,self

That's a.csv, and `--decisions` names the output of `printf '# Monday\rexclude: Moved\r- a.csv:2, return A: Ann Lee, 40, F, self\r'`.

- Right: she's excluded, or the run is refused, as it is for returns with such lines. By rule 10, every decision is obeyed or the clerk is told why not.
- Got: 1 resident, and no word of the decision.

### For the owner to decide
These are known gaps, or may be deliberate. I saw each one, and none gets a warning or a review case.

Someone is counted twice:
- At two homes, if one gives only an age, swaps the day and month, or writes Garcia for Garcia Lopez. This is the spec's child in shared custody.
- At one home that's spelled in two ways: `Rear Apt` and `Rear Apt 62704`, `Upper Unit` and `Upper Unit 62704-1234`, or `12 Oak St` and `12 Oak St 62704, 62704`. Those go against rule 13. So is a home split by `62704 1234`, `Apt 02` for `Apt 2`, `12½` for `12 1/2`, or `12 Broadway 2` for `12 Broadway #2`.
- If a return repeats a row that has no age or birth date, even when both say `self`.
- If a relationship is given backwards. README.md gives this limit for someone with no age, but it also splits Tim Lee, son, 2020-05-06 from Tim Lee, "mother", 2021-05-06.
- If both the name and the birth are a little out: James Robert Smith, 62, and Robert Smith, 61, or Carl and Karl Smith, born 1968-03-12 and 1969-03-12.

Someone isn't counted:
- A child in shared custody is excluded at both homes by examples/rules.txt, if the parents answer 170 and 175 nights.
- Relatives whose names are a typo apart are merged if no return lists both. That isn't only twins, such as Jean and Joan: brothers Jayden, 5, and Jaylen, 6, are merged too.
- Mr and Mrs give no sex, so Mr John Smith and Mrs Joan Smith, both 70 and both `self`, are merged if no sex is written.
- Neighbors become one household, and their namesakes are merged, if a number is taken for a ZIP code: `12 Oak St 10001` and `10002`, or `12 County Road 33010` and `33020`.
- An old `exclude` that undid a double count between ZIP codes now excludes the whole person.

An answer is missed:
- A `resident` applies to its row whatever that row's address and situation now are.
- A file that's cut short in its last cell is accepted, so 220 nights can be read as 22.
- Answers in a column with a blank name are ignored, without the warning that other unused columns get.

## 2027-01-06, a second review, at 5c1e9da
I looked where the review above didn't, and don't repeat its findings. I ran the built program on about 150 hand-made cases: repeated options, middle and married names, three returns for one person, punctuation in addresses, odd answers to rules, control characters, encodings, links, pipes and a full disk. In 40,000 generated households whose true members are known, each with a father and son of one name, no two people were merged, and shuffling the rows changed no roster's size. 20,000 files of one row each took under a second. Nothing panicked.

### Bugs, worst first
The header and rules are those of the review above. Every run exits with 0, with no warning and no review case.

**1. If `--decisions` is given twice, the first file is ignored.**

    A,12 Oak St,Ann,Lee,,40,F,self
    A,12 Oak St,Tom,Lee,,9,M,son

That's a.csv. Then:

    printf 'exclude: Moved\n- a.csv:2, return A: Ann Lee, 40, F, self\n' > mon.txt
    printf 'exclude: Moved\n- a.csv:3, return A: Tom Lee, 9, M, son\n' > tue.txt
    roster --rules rules.txt --decisions mon.txt --decisions tue.txt a.csv

- Right: both are excluded, or the run is refused. By rule 10 in NOTES.md, every decision is obeyed or the clerk is told why not.
- Got: Ann is a resident, and there's no word of mon.txt.
- The first of two `--rules` is ignored too. With either option, the run succeeds even if the first file doesn't exist.

**2. A woman is counted twice if her maiden name has become her middle name.**

    A,12 Oak St,Mary Ann,Jones,1968-03-12,,F,self
    B,12 Oak St,Mary Jones,Smith,1968-03-12,,F,self

- Right: 1 resident and 1 to review. They have one address, first name, birth date, sex and relationship. README.md's table reviews part of a name with the same birth date, and also "two with different middle names, and the same age". The program does review them if only the middle name or only the family name differs.
- Got: 2 residents, even when both returns list the same husband. So do `Mary Elizabeth,Jones` with `Mary Beth,Smith`, and `Mary Ann,Smith` with a given name of `Mary Smith` and a blank family name.

**3. Periods in a short form such as C.R. merge neighbors, and split a household.**

    A,12 C.R. 33010,Ann,Lee,,40,F,self
    B,"12 C.R. 33010, 62704",Ann,Lee,,40,F,self

- Right: 1 address and 1 resident, as with `CR`, by rule 13. README.md says that punctuation in an address doesn't matter, and that the number in `12 CR 33010` isn't a ZIP code.
- Got: 2 addresses and 2 residents. So do `12 C.R. 33010` with `12 CR 33010`, and `12 Old S.R. #37` with `12 Old SR #37`.
- `12 C.R. 33010` and `12 C.R. 33020` should be two addresses, as they are with `CR`. They're one, and the two Ann Lees are merged. So are `12 Oak St P.M.B. 10001` and `10002`.

### For the owner to decide
These are known gaps, or may be deliberate. I saw each one, and none gets a warning, or a review case unless one is mentioned.

Someone is counted twice:
- A roster with an open case can be too long, though NOTES.md only says that it can be short. Of Mary Smith, M. Smith and Mary Jones, on three returns with one birth date, the first is reviewed and both of the others are counted. If the clerk voids the reviewed row as a duplicate, two residents remain, and no case.
- If one return has a nickname and another a typo: Peggy Lee, 60 or with no age, and Margret Lee, 61. At two homes, both are counted even with the same birth date.
- If a title isn't one that's known: Rev. Mary Smith, 61, and Mary Smith, 60. With Dr. they're merged.
- If `Smith, Mary` is all in the given name's cell, even beside Mary Smith with the same birth date.
- If two true relationships are of different generations: Ann Lee's grandson Tim, 9, is her "adopted son" Tim, with no age, on her other return.
- At one home that's spelled in two ways: `12 Old State Road #2` and `Apt 2`, `12 Oak St Trlr #5` and `Trlr 5`, `Apt No. 2` and `Apt 2`, or `12 Oak St 62704 - 1234` and `12 Oak St`.

Someone isn't counted:
- `exclude when situation is not usual` excludes everyone who is only in a file that lacks that column, if another file has it.
- examples/rules.txt excludes a visitor whose `other_home` is `N`, `None` or blank, as "counted at their own home". There's no warning if anyone else answered `no`.
- A sex that's written as 1 and 2, or Boy and Girl, is ignored, and "Biological son" implies none. So twins John, Boy, and Joan, Girl, each a "child" of 9, are merged if no return lists both.
- Neighbors become one household, and their namesakes are merged: `Apt -1` and `Apt 1`, `Apt B 10001` and `Apt B 10002`, or `POB 12345` and `POB 12346`.

Other things:
- The CSV views print a form's control characters as they are, such as an escape sequence that clears the terminal.
- 2,000 identical returns for one person took 84 s and made a trace of 238 MB. README.md gives the slowness as a limit, but not the size.

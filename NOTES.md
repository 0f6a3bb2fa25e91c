# Notes

## Rules that must always hold
1. A matching name alone never merges two people.
2. A father and son with the same name both survive.
3. Two people listed separately on one return stay separate, even when a third record resembles both.
4. Every submitted entry leads to exactly one resident, exclusion or review case, with the reason given.
5. Nobody is counted or excluded unless one of the clerk's rules or decisions says so. Doubt goes to review.
6. Somebody who is plainly the same person on several returns is counted once, unless the clerk decides that they're different. Its known limits are under [Someone is counted twice](README.md#someone-is-counted-twice) and [One home is split](README.md#one-home-is-split).
7. People at different flats are never merged, nor are those at a flat and at the house with no flat. Its known limits are under [Neighbors are joined](README.md#neighbors-are-joined).
8. A rule's word that matches nobody never passes in silence.
9. Nobody with one birth date is on two rosters just because of a nickname, typo or shortened family name that one address would allow for.
10. Every decision is obeyed and shown, or the clerk is told why not. It never lands on a row that reads differently from the one pasted.
11. No decision merges two people on one return, or a father and son whose ages or suffixes differ.
12. The order of decisions never changes who is merged or counted.
13. A household is never split, and nobody is counted twice, just because its returns differ in a ZIP code. Its known limits are the ZIP codes that aren't recognized, under [One home is split](README.md#one-home-is-split).
14. No file that the clerk names, and no decision in one, is passed over in silence.
15. Periods in a short form never decide whether two returns are at one address. Its known limits are the letters that are joined wrongly, under [One home is split](README.md#one-home-is-split).

## Other rules

### Files and rows
- The run is refused if a file's quotes are broken or swallow a row, a file has a second header, or a file is named twice (under any name). A cell with a line break is taken to have swallowed a row if its row has the wrong number of cells, it has as many commas as a row, or it begins and ends with a comma or a line break.
- The run is refused if a rule asks about a column that isn't standard and that no file has. A column that only some files have is blank in the others. One that isn't standard and that no rule uses gets a warning.
- The run is refused if a line of rules or decisions has another kind of line break inside it, such as a bare CR, even in a comment. A non-breaking space can indent a comment in decisions but not in rules, and a line with only a zero-width space is blank in rules but not in decisions.
- Case doesn't matter in a return id, a column's name or a decision's word.
- A row whose cells are all blank isn't an entry.
- "?", "N/A", "NA", "NULL", "Unknown", "Not applicable", "No address", "Name unknown" and the like are no return id, address or given name, and "Baby", "Infant" and the like aren't given names. Case doesn't matter, except that Na is a given name unless it's in capitals.
- An age is impossible if it's over 125 or more than a year from the birth date's. So is a birth date a year or more after census day.

### Addresses
- There's no official list of addresses, so an unknown one gets its own roster.
- A letter may be joined to a number or not, so 12N Oak St is 12 N Oak St. Longer words aren't joined, so Oak-wood isn't Oakwood.
- Up to three letters that stand alone are read as one word, whatever is between them but a #, so 12 C R 33010 is 12 CR 33010. NCR is N CR, since N.C.R. may be either. Where every letter has a period and a space, a direction, a house's letter, C. R., R. R., S. R., F. M., P. O. and P. M. B. are picked out, and the letters that are left are one word. So N. M. L. K. is N MLK, and N. A. S. H. is Nash.
- A # isn't a flat's before the street, or after a word that has a number of its own, as in PO Box #7, Suite #200, Highway #9 and Apt 2 #B. A number straight after St, Rd or the like needs no #, so 12 Oak St 2 is 12 Oak St Apt 2. A letter does need one, since it may be a direction or an initial.
- Any dash will do for a ZIP code's hyphen, and any white space for the space before it. What comes before the ZIP code is read as the whole address, so 12 Oak St 10001, 62704 is at flat 10001, even if both numbers are the same, and "Unknown, 62704" is no address.

### Matching
- Return ids don't start again in each file, so rows with one id at one address are one return, and are never merged. One of two such rows is reviewed if they look alike and are in two files, or if they have the same name and birth date, or the same name and age on census day where either has no birth date. Both are counted if their sexes or suffixes differ or other returns tell them apart, and within one file, if the names differ by a typo or a nickname.
- A sex or a relationship that isn't recognized is no evidence either way.
- Different sexes keep two entries from being merged, even if a relationship only implies them.
- Birth dates that differ by a slip in the year are never merged, since a father and son can share a birthday. One of the two is reviewed, unless a return lists both or a suffix, sex or relationship tells them apart. A slip is one of the last two digits, as in 1968 and 1998, those two swapped, the century, or anything under 12 years.
- Two entries are two people, with no review, if their full birth dates differ in both day and year and the ages by two years, if they have names like Marie and Maria and ages two years apart, or if they're Sr and Jr of one age without the very same birth date.
- Names that share a word are treated as if only the family name matched. "The names share a word" is said only of names that would otherwise be wholly different, so Mario Rossi and Luca Rosi get "only the family name matches". A number isn't a word, and nor is a placeholder for a given name. A title or a suffix is one only where it isn't set aside, as with Junior alone in its cell.
- Residents of two addresses are compared by first name, family name and birth date alone, and not by middle names, suffixes or sexes. So true namesakes are reviewed too, until a `different` parts them. Mary Ann is Maryann there, but R isn't Robert.

### Review cases
- A roster can be too short or too long until its cases are settled. It leaves out a possible duplicate, who may be another person, and it counts two who each resemble a reviewed third, though all three may be one.
- Nobody is held as a possible duplicate of a flawed row.
- A father or son survives even as a review case. He can be held for a third person who may be him, such as a namesake with no age on another return, or Joan of his age if he's John.
- Of several namesakes at other addresses, the reason names one with the very same family name if it can, and of those, one with the very same first name. Someone who was merged from several entries gets the reason of one of them: one whose namesake has the very same family name, if there is one.

### Residence rules
- A word that's twice in one rule, for one column, gets one warning. A flawed or voided row's answer counts as a match.
- F is female, and M male, only in the column named `sex`.

### Decisions
- A pasted line is refused if two entries have it, as they can in files whose names print alike.
- Only one faulty decision is named in a run. In a chain of `same`s, it's one that can't be added to those above it.
- A `same` or a `different` gets its note even if it changes nothing, or repeats another.
- A `same` is applied after matching, so it leads to no other merges. The people whom it joins have their entries listed in the order of those people's first entries.
- A `resident` or an `exclude` has no say in which of two possible duplicates is held. Each one on a person who is still reviewed gets its own warning.

### What's shown
- A merged person is shown with the name and birth date from a form that they filled in themselves, or else the commonest. A birth date is preferred to an age.
- The order in which files are named doesn't change the output. People's numbers start again at each address, and may change when the returns or decisions do.

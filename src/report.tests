import ./samples { entries_under, household_of }

// The rows have to be merged into one person.
fn title(rows: [Text]) -> Text {
  household = household_of(rows)
  expect household.people.size == 1
  full_report([household]).lines()[2].trim()
}

test "a person is shown as they described themselves" {
  expect title(["A,Robert,Lee,1980-01-02", "B,Robert,Lee,1980-01-02", "C,Bob,Lee,1980-02-01,,self"])
    == "Person 1: Bob Lee, age 50, born 1980-02-01"
}

test "a person who filled in no form is shown as most returns describe them" {
  expect title(["A,Robert,Lee,1980-01-02", "B,Bob,Lee,1980-02-01", "C,Bob,Lee,1980-02-01"])
    == "Person 1: Bob Lee, age 50, born 1980-02-01"
}

test "a birth date is preferred to an age, even their own" {
  expect title(["A,Al,Lee,,51,self", "B,Al,Lee,,51", "C,Al,Lee,1980-01-02"])
    == "Person 1: Al Lee, age 50, born 1980-01-02"
}

test "a doubt says what speaks against it" {
  expect matching_notes(
    household_of(["A,Al,Lee Sr,1980-01-02,,,m", "B,Al,Lee Jr,1980-01-02,,,f"]),
    0,
  ) == ["May be person 2 (same name; same birth date; different sexes; different suffixes)"]
  expect matching_notes(household_of(["A,Al,Lee,1980-01-02", "A,Al,Lee,1980-01-02"]), 1)
    == ["May be person 1 (same name; same birth date; same return id)"]
  expect matching_notes(
    household_of([
      "A,Al,Lee,,30,son", "B,Al,Lee,,30,husband", "A,Bo,Day,,55,self", "B,Bo,Day,,55,self",
    ]),
    0,
  ) == ["May be person 2 (same name; same age; different generations of the family)"]
}

test "rows that give no address are never shown under one" {
  address = each("", "-", "Unknown")
  entries = entries_under("return,address,given_name,family_name", ["A,{address},Al,Lee"])
  expect address_of(Household(entries, [])) == "(no address)"
}

test "notes of decisions are in the file's order, between matching's, even if they change nothing" {
  rows: List<Text> = ["A,Al,Lee,,40", "B,Al,Lee,,40", "C,Bo,Day", "D,Cy,Fox", "E,Al,Lee"]
  decisions: List<Text> = ["same 2 1", "different 3 2", "same 0 1", "same 0 1", "different 0 3"]
  household = household_of(rows, decisions)
  expect matching_notes(household, 0) == [
    "Merged in:2 and in:3 (same name; same age)",
    "Merged in:4 and in:3 (Why; decision on line 1)",
    "Not in:5 (Why; decision on line 11)",
    "Merged in:2 and in:3 (Why; decision on line 21)",
    "Merged in:2 and in:3 (Why; decision on line 31)",
    "Not in:5 (Why; decision on line 41)",
    "May be person 3 (same name; no birth date or age to compare)",
  ]
  expect matching_notes(household, 1)
    == ["Not in:4 (Why; decision on line 11)", "Not in:2 (Why; decision on line 41)"]
}

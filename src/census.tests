import ./samples { households_under }

// The outcome and reason of each person. Each row is a return id, an address, a name, a birth date
// and the nights spent there.
fn fates(rows: [Text], decisions: [Text] = []) -> List<Text> {
  header = "return,address,given_name,family_name,birth_date,nights"
  rules = "resident when nights > 182: In\nexclude otherwise: Out"
  households_under(header, rows, rules, decisions)
    .flat_map(household => household.people)
    .map(person => "{person.fate.outcome.name}: {person.fate.reason}")
}

const counted = "resident: In (rule on line 2)"

test "a child in shared custody is counted at one home" {
  expect fates(["A,1 Oak St,Al,Lee,2020-01-02,200", "B,2 Elm St,Al,Lee,2020-01-02,165"])
    == [counted, "excluded: Out (rule on line 3)"]
}

test "a child whom both homes claim is reviewed at both" {
  prefix = "review: Someone with this name and birth date would also be a resident at"
  expect fates(["A,1 Oak St,Al,Lee,2020-01-02,200", "B,2 Elm St,AL J.,Lee,2020-01-02,200"])
    == ["{prefix} 2 Elm St (in:3)", "{prefix} 1 Oak St (in:2)"]
}

test "namesakes at two addresses are both counted" {
  (born, other) = each(("", ""), ("2020-01-02", "2020-01-03"))
  expect fates(["A,1 Oak St,Al,Lee,{born},365", "B,2 Elm St,Al,Lee,{other},365"])
    == [counted, counted]
}

test "two spellings of an address are one home" {
  expect fates(["A,1 Oak St,Al,Lee,2020-01-02,365", "B,1 OAK STREET,Al,Lee,2020-01-02,365"])
    == [counted]
}

test "only those who would be residents are reviewed, at however many homes" {
  rows =
    List.filled_by(4, at => "R{at},{at} Oak St,Al,Lee,2020-01-02,{if at == 1 { 9 } else { 200 }}")
  expect fates(rows + ["R0,0 Oak St,Bo,Lee,2020-01-02,200"]).map(line => "{line.cut(':').0}")
    == ["review", "resident", "excluded", "review", "review"]
}

test "any of a merged person's entries can clash with another home's" {
  expect fates([
    "A,1 Oak St,Robert,Lee,2020-01-02,200",
    "B,1 Oak St,Bob,Lee,2020-01-02,200",
    "C,2 Elm St,Bob,Lee,2020-01-02,200",
  ]).map(line => "{line.cut('(').1 else ""}") == ["in:4)", "in:3)"]
}

test "punctuation doesn't make two homes of one" {
  (address, other) = each(
    ("1 Oak St Apt 2-B", "1 Oak St Apt 2B"),
    ("1 Oak St N.W.", "1 Oak St NW"),
    ("1 St Mary´s Rd", "1 St Mary's Rd"),
  )
  expect fates(["A,{address},Al,Lee,2020-01-02,365", "B,{other},Al,Lee,2020-01-02,365"])
    == [counted]
}

test "nobody is counted or merged on an answer that says there's none" {
  (row, other) = each(
    ("N/A,1 Oak St,Al,Lee,,365", "N/A,1 Oak St,Al,Lee,,365"),
    ("A,Unknown,Al,Lee,2020-01-02,365", "B,Unknown,Al,Lee,2020-01-02,365"),
    ("A,1 Oak St,Not known,Lee,2020-01-02,365", "B,1 Oak St,Not known,Lee,2020-01-02,365"),
    ("A,1 Oak St,Infant,Lee,2030-01-02,365", "B,1 Oak St,Infant,Lee,2030-01-02,365"),
  )
  expect fates([row, other]).count(line => line.contains("needs correcting")) == 2
}

const first_names: List<Text> = [
  "Robert", "Bob", "Rob", "Robret", "Roberta", "Alice", "Mario", "Maria", "Tim", "Tom", "Sam",
  "Samuel", "Samantha", "Mary Ann", "Maryann", "Jean", "Joan", "Margaret", "Mragret",
]

test "two homes are reviewed for just the names that one home would merge" {
  (name, other) = (each(first_names), each(first_names + ["R"]))
  row = "A,1 Oak St,{name},Lee,2020-01-02,200"
  is_one_child = fates([row, "B,1 Oak St,{other},Lee,2020-01-02,200"]).size == 1
  at_two_homes = fates([row, "B,2 Elm St,{other},Lee,2020-01-02,200"])
  expect at_two_homes.count(line => line.starts_with("review: Someone with this name"))
    == if is_one_child { 2 } else { 0 }
  expect at_two_homes.count(line => line == counted) == if is_one_child { 0 } else { 2 }
}

const family_names: List<Text> = [
  "Garcia", "García-López", "Lopez Garcia", "Lopez", "Garcia Ruiz", "Gracia", "Novak", "Novack",
  "Ovak", "Lee", "Lea", "Leee", "De Luca", "Deluca", "Luca", "Kowalczyk", "Cowalczik", "Okwalczyks",
  "",
]

test "two homes are reviewed for just the family names that one home would merge" {
  (family, other) = (each(family_names), each(family_names))
  row = "A,1 Oak St,Tom,{family},2020-01-02,200"
  child = "{each("Tom", "Thomas", "Tim")},{other},2020-01-02,200"
  is_one_child = fates([row, "B,1 Oak St,{child}"]).size == 1
  rows: List<Text> = [row, "B,2 Elm St,{child}"]
  prefix = "review: Someone with this name and birth date would also be a resident at"
  expected: List<Text> = if is_one_child {
    ["{prefix} 2 Elm St (in:3)", "{prefix} 1 Oak St (in:2)"]
  } else {
    [counted, counted]
  }

  expect fates(rows) == expected
  expect fates(rows, ["different 0 1"]) == [counted, counted]
  expect fates(rows, ["exclude 1"])[0] == counted
}

test "a nickname is caught whatever the middle names are" {
  (name, other) = each(("Bob J.", "Robert"), ("Bob James", "Robert Paul"), ("J", "J"))
  expect fates(["A,1 Oak St,{name},Lee,2020-01-02,200", "B,2 Elm St,{other},Lee,2020-01-02,200"])
    .all(line => line.starts_with("review"))
}

test "a nickname isn't enough without the family name, the birth date and a second claim" {
  other = each("Robert,Lea,2020-01-02,200", "Robert,Lee,2020-01-03,200", "Robert,Lee,2020-01-02,9")
  expect fates(["A,1 Oak St,Bob,Lee,2020-01-02,200", "B,2 Elm St,{other}"])[0] == counted
}

test "a review at two homes names a namesake with the very same name, if there is one" {
  names: List<Text> = ["Sam", "Samuel", "Samantha", "Samuel", "Alice"]
  rows = List.filled_by(5, at => "R,{at} Oak St,{names[at]},Lee,2020-01-02,200")
  expect fates(rows).map(line => "{line.cut('(').1 else ""}")
    == ["in:3)", "in:5)", "in:2)", "in:3)", "rule on line 2)"]
}

test "a review at two homes prefers the very same family name, from any of a person's entries" {
  expect fates([
    "A,1 Oak St,Tom,Novak,2020-01-02,200",
    "B,1 Oak St,Tom,Novack,2020-01-02,200",
    "C,2 Oak St,Tom,Novacks,2020-01-02,200",
    "D,3 Oak St,Thomas,Novak,2020-01-02,200",
  ])[0].ends_with("at 3 Oak St (in:5)")
}

test "of namesakes with other family names, a review names the one at the first address" {
  expect fates([
    "A,1 Oak St,Al,Novack,2020-01-02,200",
    "B,2 Oak St,Tom,Ovak,2020-01-02,200",
    "C,3 Oak St,Tom,Novack,2020-01-02,200",
    "D,4 Oak St,Tom,Novak,2020-01-02,200",
  ])[3].ends_with("at 2 Oak St (in:3)")
}

test "if two of a person's entries have equally close namesakes, the later spelling's is named" {
  rows: List<Text> = [
    "A,1 Oak St,Robert,Lee,2020-01-02,200",
    "B,1 Oak St,Bob,Lee,2020-01-02,200",
    "C,2 Oak St,Robert,Lee,2020-01-02,200",
    "D,3 Oak St,Bob,Lee,2020-01-02,200",
  ]
  expect fates(rows)[0].ends_with("at 3 Oak St (in:5)")

  // Now Bob is seen before Robert.
  expect fates(rows + ["E,0 Oak St,Bob,Lee,2020-01-02,200"])[1].ends_with("at 2 Oak St (in:4)")
}

test "a short family name is reviewed with each of two longer ones" {
  rows: List<Text> = [
    "A,1 Oak St,Ana,Garcia Lopez,2020-01-02,200",
    "B,2 Oak St,Ana,Garcia Ruiz,2020-01-02,200",
    "C,3 Oak St,Ana,Garcia,2020-01-02,200",
  ]
  expect fates(rows).map(line => "{line.cut('(').1 else ""}") == ["in:4)", "in:4)", "in:2)"]
  expect fates(rows, ["different 0 2"]).map(line => "{line.cut(':').0}")
    == ["resident", "review", "review"]
}

test "namesakes who are called different are both counted, whichever entries were named" {
  rows: List<Text> = [
    "A,1 Oak St,Robert,Lee,2020-01-02,200",
    "B,1 Oak St,Bob,Lee,2020-01-02,200",
    "C,2 Elm St,Bob,Lee,2020-01-02,200",
  ]
  expect fates(rows, [each("different 0 2", "different 2 1")]) == [counted, counted]
}

test "two who are called different are still reviewed for a third namesake" {
  rows = List.filled_by(3, at => "R,{at} Oak St,Al,Lee,2020-01-02,200")
  expect fates(rows, ["different 0 1"]).map(line => "{line.cut('(').1 else ""}")
    == ["in:4)", "in:4)", "in:2)"]
  expect fates(rows, ["different 0 1", "different 0 2"]).map(line => "{line.cut(':').0}")
    == ["resident", "review", "review"]
}

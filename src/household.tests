import ./samples { entries_of, household_of, with_decisions }

fn outcomes(rows: [Text], decisions: [Text] = []) -> Text {
  household_of(rows, decisions).people.map(person => person.fate.outcome.name).join(" ")
}

test "the rules are applied after merging" {
  expect outcomes(["A,Al,Lee,,40", "A,Bo,Day,,70", "B,Bo,Day,,70,,,visitor"]) == "resident excluded"
}

test "of two who may be one, the better known is counted" {
  expect outcomes(["A,Al,Lee", "B,Al,Lee,,40"]) == "review resident"
}

test "an entry that resembles two people is the one that's reviewed" {
  expect outcomes(["A,Al,Lee,1970-01-02", "B,Al,Lee", "B,Al,Lee"]) == "review resident resident"
}

test "a father and son are both counted, from twelve years apart" {
  son = each("A", "B")
  expect outcomes(["A,Al,Lee,,42", "{son},Al,Lee,,30"]) == "resident resident"
  expect outcomes(["A,Al,Lee Sr", "{son},Al,Lee Jr", "C,Al,Lee"]) == "resident resident review"
  expect outcomes(["A,Al,Lee,,41", "B,Al,Lee,,30"]) == "resident review"
}

test "a shared birthday may be a slip in the year, unless a return lists them both" {
  expect outcomes(["A,Al,Lee,1968-03-12", "B,Al,Lee,1998-03-12"]) == "resident review"
  expect outcomes(["A,Al,Lee,1968-03-12", "A,Al,Lee,1998-03-12"]) == "resident resident"
  expect outcomes(["A,Al,Lee,1968-03-12", "B,Al,Lee,1997-03-12"]) == "resident resident"
}

test "a father can still be held for a third person who may be him" {
  family: List<Text> = ["A,John,Smith,,54,,m", "A,John,Smith,,27,,m"]
  expect outcomes(family + ["B,Joan,Smith,1975-11-02,,,f"]) == "review resident resident"
  expect outcomes([
    "A,John,Smith,,54,,m", "B,John,Smith,,27,,m", "B,John,Smith,,,,m", "B,Joan,Smith,,,,f",
  ]) == "review resident resident resident"
}

test "a flawed entry is reviewed, and keeps nobody else off the roster" {
  expect outcomes(["A,Al,Lee,,old", "B,Al,Lee"]) == "review resident"
}

test "flawed entries don't cost a father and son their places to an entry that resembles both" {
  expect outcomes([
    "A,John,Smith,,60", "A,John,Smith,,30", "B,John,Smith",
    "C,Unknown,Smith,,60", "C,Unknown,Smith,,30", "D,,Smith,,60", "D,,Smith,,30",
  ]) == "resident resident review review review review review"
}

test "a flawed entry is reviewed even if a rule would exclude it" {
  expect outcomes(["A,Al,Lee,,old,,,visitor"]) == "review"
}

test "nobody is held for someone who is held too" {
  expect outcomes(["A,Al,Lee,,20", "B,Al,Lee,,28", "C,Al,Lee,,36", "D,Al,Lee,,44", "E,Al,Lee,,52"])
    == "resident review resident review resident"
}

// A family that's as easy to confuse as can be. Each relationship is to the respondent that the
// column names.
table Member | given: Str | typo: Str | born: Str | age: Int | by_father: Str | by_mother: Str
    | by_son: Str {
  grandfather | "John"  | "Jhon"   | "1945-07-19" | 84 | "father"   | "father-in-law" | "grandfather"
  father      | "John"  | "Jon"    | "1975-07-19" | 54 | "self"     | "husband"       | "father"
  mother      | "Joan"  | "Joann"  | "1975-11-02" | 54 | "wife"     | "self"          | "mother"
  son         | "John"  | "Johnny" | "2003-02-27" | 27 | "son"      | "son"           | "self"
  twin_boy    | "Mario" | "Marrio" | "2015-09-08" | 14 | "son"      | "son"           | "brother"
  twin_girl   | "Maria" | "Marria" | "2015-09-08" | 14 | "daughter" | "daughter"      | "sister"
}

type Respondent = father | mother | son
type Known = date | age | nothing
data Mention { by: Respondent, who: Member, known: Known, has_typo: Bool, has_relationship: Bool }

fn Mention.row(self) -> Text {
  name = if @has_typo { @who.typo } else { @who.given }
  birth = match @known {
    :date => "{@who.born},"
    :age => ",{@who.age}"
    :nothing => ","
  }

  relationship = match @by {
    :father => @who.by_father
    :mother => @who.by_mother
    :son => @who.by_son
  }

  sex = if @who is :mother | :twin_girl { "f" } else { "m" }
  "{@by.name},{name},Smith,{birth},{if @has_relationship { relationship } else { "" }},{sex}"
}

// A truthful return lists each member at most once.
fn without_repeats(mentions: [Mention]) -> List<Mention> {
  Map.of(mentions, mention => ((mention.by, mention.who), mention)).values()
}

test "whatever the returns leave out, no two relatives are merged and none is counted twice" (
  drawn: List<Mention>,
) {
  mentions = without_repeats(drawn)
  household = household_of(mentions.map(mention => mention.row()))
  var counted = List<Member>()
  for person in household.people {
    who = mentions[person.entries[0]].who
    expect person.entries.all(at => mentions[at].who == who)
    if person.fate.outcome == :resident {
      expect not counted.has(who)
      counted.push(who)
    }
  }
}

test "given their birth dates, each relative is counted once, with nothing to review" (
  drawn: List<Mention>,
) {
  // The grandfather shares the father's birthday, which is left to a clerk.
  mentions = without_repeats(drawn).filter(mention => mention.who != :grandfather)
  household = household_of(mentions.map(mention => Mention { ..mention, known: :date }.row()))
  expect household.people.size == Set.of(mentions.map(mention => mention.who)).size
  expect household.people.all(person => person.fate.outcome == :resident)
}

test "a father or son who gives his age is counted, or held for someone counted who may be him" (
  drawn: List<Mention>,
  father: Mention,
  son: Mention,
) {
  aged: List<Mention> = [
    Mention { ..father, who: :father, known: :age },
    Mention { ..son, who: :son, known: :age },
  ]
  mentions = without_repeats(drawn + aged)
  household = household_of(mentions.map(mention => mention.row()))
  who = household.people.map(person => mentions[person.entries[0]].who)
  is_counted = household.people.map(person => person.fate.outcome == :resident)
  for at, person in household.people {
    has_age = person.entries.any(entry => mentions[entry].known != :nothing)
    if who[at] is not :father | :son or not has_age or is_counted[at] { continue }

    // That's another entry of his own or one with no age. For the father it may also be Joan, who
    // is 54 too, or the grandfather, who shares his birthday.
    expect household.doubts[at].any(doubt => {
      other = household.people[doubt.person]
      is_counted[doubt.person]
        and (who[doubt.person] == who[at]
          or other.entries.all(entry => mentions[entry].known == :nothing)
          or (who[at] == :father and who[doubt.person] is :mother | :grandfather))
    })
  }
}

test "without any birth dates or ages, nobody is merged" (drawn: List<Mention>) {
  rows = drawn.map(mention => Mention { ..mention, known: :nothing }.row())
  expect household_of(rows).people.size == rows.size
}

test "a return's word for a relative tells as much as their sex would" (drawn: List<Mention>) {
  rows = without_repeats(drawn).map(mention => Mention { ..mention, has_relationship: true }.row())
  without_sexes: List<Text> =
    rows.map(row => if row.contains(",self,") { row } else { row.cut_last(',').0 })
  expect household_of(without_sexes).people == household_of(rows).people
}

test "someone who's listed twice is counted once, even if their name begins with an initial" {
  row = "A,{each("J. Robert", "J")},Lee,1980-01-02"
  expect outcomes([row, row]) == "resident review"
}

test "a slip in the year is reviewed, even if it changes two digits" {
  (born, slip) = each(("2025-01-02", "1925-01-02"), ("1979-01-02", "1981-01-02"))
  expect outcomes(["A,Al,Lee,{born}", "B,Al,Lee,{slip}"]) == "resident review"
}

test "a repeated row is reviewed if either copy has only an age" {
  name = each("Tom", "J. Robert")
  (birth, other) = each((",9", ",9"), ("2020-05-05", ",9"), (",9", "2020-05-05"), (",0", ",0"))
  expect outcomes(["A,{name},Lee,{birth}", "A,{name},Lee,{other}"]).words().list().sorted()
    == ["resident", "review"]
}

test "two of one age on a return are both counted if anything else differs" {
  other = each(
    "Thomas,Lee Jr,,9,son",
    "Tom,Lee Jr,,10,son",
    "Tom,Lee Jr,2020-06-06,,son",
    "Tom,Lee III,,9,son",
    "Tom,Lee Jr,,9,daughter",
    "Tom,Lee Jr,,9,son,f",
  )
  expect outcomes(["A,Tom,Lee Jr,2020-05-05,,son", "A,{other}"]) == "resident resident"
}

test "a voided row is excluded by itself, even if it's flawed, for the first reason given" {
  rows: List<Text> = ["A,Al,Lee,,40", "{each("A", "B")},Al,Lee,,{each("40", "", "old")}"]
  household = household_of(rows, ["void 1", "void 1"])
  expect household.people.map(person => person.fate) == [
    Fate { outcome: :resident, reason: "Lives here (rule on line 3)" },
    Fate { outcome: :excluded, reason: "Why (decision on line 1)" },
  ]
  expect household.doubts.all(doubts => doubts.is_empty())
}

// Each person's entries by their lines, with their fate and the number of doubts.
fn Household.summary(self) -> List<(List<Int>, Fate, Int)> {
  List.filled_by(@people.size, at => {
    (@people[at].entries.map(entry => @entries[entry].line), @people[at].fate, @doubts[at].size)
  })
}

test "voiding a row does to everyone else what deleting it would" (drawn: List<Mention>, pick: u8) {
  mentions = without_repeats(drawn)
  if mentions.is_empty() { return }
  rows = mentions.map(mention => mention.row())
  at = pick % rows.size
  var kept = entries_of(rows)
  voided = kept.remove(at)
  others = Household(with_decisions(entries_of(rows), ["void {at}"]), [])
    .summary()
    .filter(person => person.0 != [voided.line])
  expect others == Household(kept, []).summary()
}

test "a decision replaces the rules for the whole person, with the first reason in the file" {
  rows: List<Text> = ["A,Al,Lee,,40,,,visitor", "B,Al,Lee,,40,,,{each("", "visitor", "usual")}"]
  (word, outcome) = each(("resident", Outcome.resident), ("exclude", Outcome.excluded))
  expect household_of(rows, ["{word} 1", "{word} 0"]).people.map(person => person.fate)
    == [Fate { outcome, reason: "Why (decision on line 1)" }]
}

test "a decision on an outcome doesn't settle who is who" {
  rows: List<Text> = ["A,Al,Lee", "B,Al,Lee,,40"]
  expect outcomes(rows, [each("resident 0", "exclude 0")]) == "review resident"
  expect outcomes(rows, ["exclude 1", "resident 0"]) == "review excluded"
}

test "two of one birth are both counted just if their names share no word, in whichever columns" {
  var words: List<Text> = ["Xavier", "Quentin", "Okafor", "Bridget", "Hilda", "Murphy"]
  (word, spelling, is_shared) = each(
    ("Núñez", "NUNEZ", true),
    ("Li", "Li", true),
    ("Иван", "ИВАН", true),
    ("Z.", "Z", false),
    ("77", "77", false),
  )
  (at, other_at) = (each(0..3), each(3..6))
  if not is_shared and other_at == at + 3 { return }  // In one place, even these are a likeness.
  words[at] = word
  words[other_at] = spelling
  birth = each("1968-03-12", ",62")
  found = outcomes([
    "A,{words[0]} {words[1]},{words[2]},1968-03-12",
    "B,{words[3]} {words[4]},{words[5]},{birth}",
  ])
  expect found == if is_shared { "resident review" } else { "resident resident" }
}

test "a title or a suffix isn't a shared word" {
  expect outcomes(["A,Dr John Jr,Smith,,40", "B,Dr Raj,Patel Jr,,40"]) == "resident resident"
}

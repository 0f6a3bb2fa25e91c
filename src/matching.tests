import ./samples { entries_of, with_decisions }

// Shows who was merged, as 0+2, and then each doubtful pair, as 1?3.
fn outcome(rows: [Text], decisions: [Text] = []) -> Text {
  matches = match_entries(with_decisions(entries_of(rows), decisions))
  groups = matches.groups.map(group => group.sorted().map(at => "{at}").join("+"))
  (groups + matches.doubts.map(link => "{link.first}?{link.second}")).join(" ")
}

test "three returns of one person are merged, despite typos" {
  expect outcome(["A,Robert,Hill,1980-01-02", "B,Robret,Hill,1980-02-01", "C,Robert,Hil,,50"])
    == "0+1+2"
  expect outcome(["A,Ann,Lee,,44", "B,Ann,Lee,,45", "C,Ann,Lee,,46"]) == "0+1+2"
}

test "names alone merge nobody, even a whole family of them" {
  expect outcome(["A,John,Smith", "B,John,Smith"]) == "0 1 0?1"
  expect outcome([
    "A,John,Smith,,,self", "A,Ruth,Smith,,,wife", "B,John,Smith,,,self", "B,Ruth,Smith,,,wife",
  ]) == "0 1 2 3 0?2 1?3"
}

test "a father and son with one name both survive" {
  expect outcome(["A,John,Smith,,60", "B,John,Smith,,30"]) == "0 1"
  expect outcome(["A,John,Smith,,60", "A,John,Smith,,30", "B,John,Smith,,30", "B,Jon,Smith,,60"])
    == "0+3 1+2"
}

test "with no ages, a father and son are told apart through the mother" {
  by_father: List<Text> = ["A,John,Smith,,,self", "A,Ruth,Smith,,58,wife"]
  by_son: List<Text> = ["B,John,Smith,,,self", "B,Ruth,Smith,,58,mother"]
  expect outcome(by_father + by_son) == "0 1+3 2"
  expect outcome(by_father + by_son + ["A,John,Smith,,,son", "B,John,Smith,,,father"])
    == "0+5 1+3 2+4"
}

test "a third entry that resembles two people equally joins neither" {
  expect outcome(["A,John,Smith,,60", "A,John,Smith,,30", "B,John,Smith"]) == "0 1 2 0?2 1?2"
  expect outcome(["A,Jean,Roy,,9", "A,Joan,Roy,,9", "B,Jan,Roy,,9"]) == "0 1 2 0?2 1?2"
}

test "a third entry with one person's name and another's birth date joins neither" {
  expect outcome(["A,Jean,Roy,2020-01-02", "A,Joan,Roy", "B,Joan,Roy,2020-01-02"])
    == "0 1 2 0?2 1?2"
}

test "twins each find their own entry" {
  expect outcome(["A,Jean,Roy,,9", "A,Joan,Roy,,9", "B,Joan,Roy,,9"]) == "0 1+2"
  expect outcome(["A,Jean,Roy,,9", "A,Joan,Roy,,9", "B,Jan,Roy,,9", "B,Joan,Roy,,9"]) == "0+2 1+3"
}

test "a nickname doesn't chain two people together" {
  expect outcome(["A,Samuel,Roy,,9", "B,Sam,Roy,,9", "C,Samantha,Roy,,9"]) == "0 1 2 0?1 0?2 1?2"
}

test "one bad entry doesn't stop the others from merging" {
  bad = each("C,Ann,Lee,,old", "C,Ann,Lee,,40,,m")
  expect outcome(["A,Ann,Lee,,40,,f", "B,Ann,Lee,,40,,f", bad]) == "0+1 2 0?2 1?2"
}

test "someone who's listed twice on a return stays two people, in doubt" {
  expect outcome(["A,Ann,Lee,1980-01-02", "A,Ann,Lee,1980-01-02"]) == "0 1 0?1"
  expect outcome(["A,Ann,Lee", "A,Ann,Lee"]) == "0 1"
  expect outcome(["A1,Ann,Lee,,40", "a1,Ann,Lee,,40"]) == "0 1 0?1"
}

test "a return id that's in two files is one return, in doubt" {
  var entries = entries_of(["A,Ann,Lee,,40", "A,Anne,Lee,,40"])
  entries[1].file = "other"
  matches = match_entries(entries)
  expect matches.groups.size == 2 and matches.doubts.size == 1
}

test "a father and son whose ages are known aren't in doubt when a return is split between files" {
  var entries = entries_of([
    "A,John,Smith,,60,self", "A,John,Smith,,30,son", "A,Ruth,Smith,,58,wife",
    "B,John,Smith,,,self", "B,John,Smith,,,son", "B,Ruth,Smith,,58,wife",
  ])
  entries[4].file = "other"
  matches = match_entries(entries)
  expect matches.groups == [[0, 3], [1, 4], [2, 5]] and matches.doubts.is_empty()
}

test "siblings whose names differ only after the first are never merged" {
  (name, other) = each(("María del Carmen", "María del Pilar"), ("Ji-hoon", "Ji-yoon"))
  expect outcome(["A,{name},Ruiz,,10", "B,{other},Ruiz,,11"]) == "0 1 0?1"
  expect outcome(["A,{name},Ruiz,,10", "A,{other},Ruiz,,10", "B,{other},Ruiz,,10"]) == "0 1+2"
}

test "a son and a daughter, or a father and a mother, aren't merged for want of a sex column" {
  (man, woman) = each(
    ("Francis,Lee,,9,son", "Frances,Lee,,10,daughter"),
    ("John,Lee,,64,father", "Joan,Lee,,64,mother"),
  )
  expect outcome(["A,Ann,Lee,,40,self", "A,{man}", "B,Ann,Lee,,40,self", "B,{woman}"])
    == "0+2 1 3 1?3"
}

test "two who are called different are parted, and a third joins just the one that it fits better" {
  twins: List<Text> = ["A,Jean,Roy,,9", "B,Joan,Roy,,9"]
  decision = each("different 0 1", "different 1 0")
  expect outcome(twins) == "0+1"
  expect outcome(twins, [decision]) == "0 1"
  expect outcome(twins + ["C,Jan,Roy,,9"], [decision]) == "0 1 2 0?2 1?2"
  expect outcome(twins + ["C,Joan,Roy,,9"], [decision]) == "0 1+2"
}

test "two who are called different aren't in doubt, whichever of their entries were named" {
  expect outcome(["A,Al,Lee,,40", "B,Al,Lee,,40", "C,Al,Lee"], ["different 1 2"]) == "0+1 2"
  expect outcome(["A,Al,Lee,,40", "A,Al,Lee,,40"], ["different 0 1"]) == "0 1"

  repeated: List<Text> = ["A,Al,Lee,1990-01-02", "A,Al,Lee,,40", "B,Al,Lee,1990-01-02"]
  expect outcome(repeated) == "0+2 1 0?1"
  expect outcome(repeated, ["different 1 2"]) == "0+2 1"
}

const namesakes: List<Text> = [
  "Jean,Roy,,9", "Joan,Roy,,9", "Jan,Roy,,10", "Jean,Roy", "Joan,Roy,,40",
]

test "two who are called different are matched just as two on one return are" {
  (a, b, c, d) = (each(namesakes), each(namesakes), each(namesakes), each(namesakes))
  others: List<Text> = ["C,{c}", "{each("C", "D")},{d}"]
  parted = outcome(others + ["A,{a}", "B,{b}"], ["different 2 3"])
  on_one_return = outcome(others + ["A,{a}", "A,{b}"])
  expect parted == on_one_return.replace(" 2?3", "")
}

test "a 'same' merges whatever the names, sexes and birth dates, up to three years apart" {
  other = each("B,Al,Lee", "B,Bo,Day,,43,,f", "B,Al,Lee,1992-07-09", "B,Al,Lee,1990-01-02")
  expect outcome(["A,Al,Lee,1990-01-02,,,m", other], [each("same 0 1", "same 1 0")]) == "0+1"
}

test "after a 'same', doubts go by the whole person" {
  rows: List<Text> = ["A,John,Smith", "B,John,Smith,,60", "C,John,Smith,,30", "D,John,Smith"]
  expect outcome(rows, ["same 0 1"]) == "0+1 2 3 0?3 1?3 2?3"
  expect outcome(["A,Al,Lee", "B,Bo,Day", "B,Al,Lee"], ["same 0 1"]) == "0+1 2"
  expect outcome(["A,Al,Lee", "B,Bo,Day", "C,Al,Lee"], ["same 0 1", "different 1 2"]) == "0+1 2"
}

test "the order of a person's entries doesn't depend on that of the decisions" {
  entries = entries_of(["A,Al,Lee,,40", "B,Bo,Day", "C,Cy,Fox", "D,Al,Lee,,40"])
  decisions: List<Text> = ["same 2 3", each("same 1 2", "same 1 0")]
  for listed in [decisions, decisions.reversed()] {
    expect match_entries(with_decisions(entries, listed)).groups == [[0, 3, 1, 2]]
  }
}

test "a name that only shares a word is matched just as one that only shares the family name" {
  man = "John Paul,Smith,{each("1968-03-12,", ",62")},self,m"
  others: List<Text> = ["A,{man}", "B,{man}", "A,Ruth,Day,,58,wife", "C,Ruth,Day,,58,wife"]
  id = each("A", "C")
  birth = each("1968-03-12,", "1968-12-03,", ",62", ",61", ",")
  rest = "{birth},{each("self,m", "self,f", "son,", "sister,")}"
  expect outcome(others + ["{id},Smith,Bob,{rest}"]) == outcome(others + ["{id},Bob,Smith,{rest}"])
}

import ./evidence { Evidence }
import ./kinship { Kinship }
import ./samples { entries_of }

fn Grouping.propose(edit self, first: Size, second: Size, kinship: Kinship = :unknown) -> Bool {
  evidence = Evidence { ..Evidence.of(@entries[first], @entries[second]), kinship }
  @try_match(Link { first, second, evidence })
}

test "merged entries form one group" {
  entries = entries_of(["A,Ann,Lee,,40", "A,Bo,Lee,,40", "B,Ann,Lee,,40", "C,Ann,Lee,,40"])
  var grouping = Grouping(entries)
  expect grouping.propose(2, 3)
  expect grouping.propose(0, 3)
  expect not grouping.propose(0, 2)
  expect grouping.group_with(2) == [0, 2, 3] and grouping.group_with(1) == [1]
  expect grouping.merges.map(merge => merge.ends()) == [(2, 3), (0, 3)]
}

test "a name alone is refused, and so is an age alone" {
  entries = entries_of(["A,Ann,Lee,,{each("", "40")}", each("B,Ann,Lee", "B,Bo,Day,,40")])
  var grouping = Grouping(entries)
  expect not grouping.propose(0, 1)
  expect not grouping.are_merged(0, 1) and grouping.merges.is_empty()
}

test "a third entry can't bridge two that must stay apart" {
  other = each("A,Al,Lee,,50", "C,Al,Lee,,20", "C,Al,Lee Jr", "C,Al,Lee,,old")
  entries = entries_of([
    "A,Al,Lee Sr,,50,son",
    "B,Al,Lee,,,son",
    other,
    "A,Ann,Lee,,75,self",
    "B,Ann,Lee,,75,self",
  ])
  var grouping = Grouping(entries)
  expect grouping.propose(0, 1, :agrees)
  expect not grouping.propose(1, 2, :agrees)
  expect not grouping.are_merged(0, 2)
}

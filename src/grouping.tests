import ./samples { entries_of }

test "merged entries form one group" {
  entries = entries_of(["A,Ann,Lee", "A,Bo,Lee", "B,Ann,Lee", "C,Ann,Lee"])
  var grouping = Grouping(entries)
  expect grouping.try_merge(2, 3)
  expect grouping.try_merge(3, 0)
  expect not grouping.try_merge(0, 2)
  expect grouping.group_with(2) == [0, 2, 3] and grouping.group_with(1) == [1]
}

test "a third entry can't bridge two that must stay apart" {
  other = each("A,Al,Lee,,50", "C,Al,Lee,,20", "C,Al,Lee Jr", "C,Al,Lee,,old")
  entries = entries_of(["A,Al,Lee Sr,,50", "B,Al,Lee", other])
  var grouping = Grouping(entries)
  expect grouping.try_merge(0, 1)
  expect not grouping.try_merge(1, 2)
  expect not grouping.are_merged(0, 2)
}

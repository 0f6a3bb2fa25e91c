import ./rulebook { read_rulebook }
import ./samples { entries_of, with_decisions }

// The refusal, or else the lines of the decisions that get a warning.
fn response(rows: [Text], decisions: [Text]) -> Text {
  book = read_rulebook("census day 2030-04-01\nresident otherwise: Lives here")
  household = Household(with_decisions(entries_of(rows), decisions), book.rules)
  unheeded = check_obedience([household]) catch e { return "{e.line}: {e.why}" }
  "{unheeded.map(decision => decision.line)}"
}

test "a flawed or voided row takes no other decision" {
  decision =
    each("resident 0", "exclude 0", "different 0 1", "different 1 0", "same 0 1", "same 1 0")
  rows: List<Text> = ["A,Al,Lee,,40", "B,Al,Lee,,40"]
  expect response(rows, ["void 0", decision]) == "11: in:2 is voided on line 1"
  expect response(rows, [decision, "void 0"]) == "1: in:2 is voided on line 11"
  expect response(["A,,Lee", "B,Al,Lee"], [decision])
    == "1: in:2 can only be voided, since there's no given name"
}

test "one person can't get both outcomes, even by two entries or while held" {
  rows: List<Text> = ["A,Al,Lee,,40", "B,Al,Lee,,40", "C,Al,Lee"]
  (at, other) = each((0, 0), (0, 1), (2, 2))
  expect response(rows, ["exclude {at}", "resident {other}"])
    == "11: one person gets 'resident' on line 11 and 'exclude' on line 1"
}

test "each decision on a possible duplicate who's held gets a warning, and no other does" {
  (word, other) = (each("resident", "exclude"), each("resident", "exclude"))
  rows: List<Text> = ["A,Al,Lee", "B,Al,Lee,,40", "C,Al,Lee"]
  expect response(rows, ["{word} 2", "{other} 1", "{word} 0", "{word} 2"]) == "[1, 21, 31]"
}

test "a 'same' can't join two who must stay apart, alone or in a chain" {
  (row, why) = each(
    ("A,Bo,Day,,40", "are on one return"),
    ("C,Bo,Day,,44", "have ages more than three years apart"),
    ("C,Bo,Day,1993-06-01", "have ages more than three years apart"),
    ("C,Bo,Day Jr,,40", "have different suffixes"),
  )
  rows: List<Text> = ["A,Al,Lee Sr,,40", "B,Cy,Fox", row]
  refusal = "one person would have in:2 and in:4, which {why}"
  expect response(rows, ["same 2 0"]) == "1: {refusal}"
  expect response(rows, ["same 0 1", "same 1 2"]) == "11: {refusal}"
  expect response(rows, ["same 1 2", "same 0 1"]) == "11: {refusal}"
}

test "a 'same' can't join two whom a 'different' parts, wherever that is in the file" {
  rows: List<Text> = ["A,Al,Lee,,40", "B,Cy,Fox", "C,Bo,Day"]
  refusal = "one person would have in:2 and in:4, which are parted by a 'different'"
  expect response(rows, ["same 0 2", "different 0 2"]) == "1: {refusal}"
  expect response(rows, ["different 2 0", "same 0 1", "same 1 2"]) == "21: {refusal}"
}

test "a 'same' can't give one person both outcomes" {
  expect response(["A,Al,Lee", "B,Cy,Fox"], ["resident 0", "exclude 1", "same 0 1"])
    == "11: one person gets 'resident' on line 1 and 'exclude' on line 11"
}

import ./rulebook { read_rulebook }
import ./samples { entries_of, with_decisions }

// The refusal, or else the lines of the decisions that get a warning.
fn response(rows: [Text], decisions: [Text]) -> Text {
  book = read_rulebook("census day 2030-04-01\nresident otherwise: Lives here")
  household = Household(with_decisions(entries_of(rows), decisions), book.rules)
  unheeded = check_obedience([household]) catch e { return "{e.line}: {e.why}" }
  "{unheeded.map(decision => decision.line)}"
}

test "a flawed or voided row takes no other decision" {
  decision = each("resident 0", "exclude 0", "different 0 1", "different 1 0")
  rows: List<Text> = ["A,Al,Lee,,40", "B,Al,Lee,,40"]
  expect response(rows, ["void 0", decision]) == "11: in:2 is voided on line 1"
  expect response(rows, [decision, "void 0"]) == "1: in:2 is voided on line 11"
  expect response(["A,,Lee", "B,Al,Lee"], [decision])
    == "1: in:2 can only be voided, since there's no given name"
}

test "one person can't get both outcomes, even by two entries or while held" {
  rows: List<Text> = ["A,Al,Lee,,40", "B,Al,Lee,,40", "C,Al,Lee"]
  (at, other) = each((0, 0), (0, 1), (2, 2))
  expect response(rows, ["exclude {at}", "resident {other}"])
    == "11: one person gets 'resident' on line 11 and 'exclude' on line 1"
}

test "each decision on a possible duplicate who's held gets a warning, and no other does" {
  (word, other) = (each("resident", "exclude"), each("resident", "exclude"))
  rows: List<Text> = ["A,Al,Lee", "B,Al,Lee,,40", "C,Al,Lee"]
  expect response(rows, ["{word} 2", "{other} 1", "{word} 0", "{word} 2"]) == "[1, 21, 31]"
}

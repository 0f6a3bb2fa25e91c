import ./samples { entries_of, with_any_endings }

fn refusal(text: Str) -> Text {
  _ = read_decisions(text) catch e { return "{e.line}: {e.why}" }
  "accepted"
}

test "blank lines, comments, spaces and case are ignored" {
  text = "\u{feff}# Monday\r\n\r\n  Void : At 10:30, #2 \r\n\t# - no\r\n\r\n      - in:2, x\t\r\n"
  expect read_decisions(text)
    == [WrittenDecision { line: 3, kind: :void, reason: "At 10:30, #2", pasted: ["- in:2, x"] }]
  expect read_decisions(each("", "\n", "# Nothing yet")).is_empty()
}

test "a badly formed decision is refused, with its line" {
  expect refusal("\n- a\nvoid: Why\n- b") == "2: this line belongs to no decision"
  expect refusal("void: Why\n- a\n{each("viod: Why", "Lives here", ": Why", "void it: Why")}\n- b")
    .starts_with("3: a decision starts with one of 'void'")
  expect refusal("\n{each("void", "void:", "void: \u{a0}")}\n- a")
    == "2: a decision's word is followed by a colon and its reason"
  expect refusal("void: Why\nvoid: Why\n- a") == "1: 'void' takes 1 entry, but has 0"
  expect refusal("void: Why\n- a\n\n- b") == "1: 'void' takes 1 entry, but has 2"
  expect refusal("different: Why\n- a") == "1: 'different' takes 2 entries, but has 1"
  expect refusal("different: Why\n- a\n  - a") == "1: it has one entry twice"
  expect refusal("void: Why\nin:2, return A: Al Lee")
    == "1: expected an entry's line, starting with '- ', on line 2"
}

test "a decision is recorded on just the entry that was pasted" {
  var entries = entries_of(["A,Al,Lee,,40", "A,Al,Lee,,40"])
  attach(edit entries, read_decisions("\nvoid: Why\n- in:3, return A: Al Lee, 40"))
  expect entries.map(entry => entry.decisions.keys()) == [[], [2]]
}

test "a line that differs at all is refused" {
  pasted = each(
    "- in:3, return A: Al Lee, 40",
    "- ./in:2, return A: Al Lee, 40",
    "- in:2, return a: Al Lee, 40",
    "- in:2, return A: Al  Lee, 40",
    "- in:2, return A: Al Lee, 4",
    "- in:2, return A: Al Lee, 40, M",
    "-in:2, return A: Al Lee, 40",
    "- in:2",
  )
  var entries = entries_of(["A,Al,Lee,,40", "A,Bo,Lee,,40"])
  why = "no entry in this run has the line '{pasted}'"
  expect attach(edit entries, read_decisions("void: Why\n{pasted}")) fails InvalidDecision {
    line: 1,
    why,
  }
}

test "a line is pasted as it's printed, and refused if two entries print that way" {
  var entries = entries_of(["A,\"Al\nJo\",Lee\u{1b}", "A,Al Jo,Lee\u{7}"])
  decisions = read_decisions("void: Why\n- in:2, return A: Al Jo Lee\u{fffd}")
  attach(edit entries, decisions)
  expect entries.map(entry => entry.decisions.size) == [1, 0]

  entries[1].line = 2
  expect attach(edit entries, decisions) fails InvalidDecision { line: 1, .. }
}

test "however its lines end, every decision is read or the file is refused" {
  var lines: List<Text> = ["void: Why", "- a", "exclude: Why", "- b"]
  lines.insert(each(0..=4), "# Monday")
  for text in with_any_endings(lines) {
    if text.count("\n") < lines.size and refusal(text) != "accepted" { continue }
    expect (text, read_decisions(text).map(decision => decision.kind)) == (text, [:void, :exclude])
  }
}

test "a non-breaking space can indent any line of decisions, even a comment" {
  expect refusal("\u{a0}\n\u{a0}# Monday\n\u{a0}void: Why\n\u{a0}- a") == "accepted"
}

test "a line with only a zero-width space isn't blank in decisions" {
  expect refusal("\n{each("\u{200b}", "\u{feff}")}").starts_with("2: a decision starts with one of")
}

test "of a stray line and a hidden line break, the earlier is named" {
  expect refusal("- a\n# a\rb") == "1: this line belongs to no decision"
  expect refusal("# a\rb\n- a") == "1: lines have to end in LF or CR LF"
}

import ./samples { with_any_endings }

fn refusal(text: Str) -> Text {
  _ = read_rulebook(text) catch e { return e.message }
  "accepted"
}

test "rules are read with their lines and reasons" {
  book = read_rulebook("""
    # A comment
    Census day 2030-04-01

    Exclude when Situation is Student-Away or blank and nights <= 182: Away: at college
    resident otherwise: Lives here
    """)
  expect "{book.census_day}" == "2030-04-01"
  expect book.rules == [
    Rule {
      line: 4,
      outcome: :excluded,
      conditions: [
        Condition {
          column: "situation",
          test: :one_of([:answer("student_away", "student-away"), :blank]),
        },
        Condition { column: "nights", test: :number(:at_most, 182) },
      ],
      reason: "Away: at college",
    },
    Rule { line: 5, outcome: :resident, conditions: [], reason: "Lives here" },
  ]
}

test "census day is given once" {
  expect refusal("") == "there's no line 'census day YYYY-MM-DD'"
  expect refusal("census day 1 April") == "line 1: expected a date as YYYY-MM-DD"
  expect refusal("census day 2030-04-01\n".repeat(2)) == "line 2: census day is given twice"
}

test "a rule that can't be understood is refused" {
  expect refusal("count otherwise: x")
    == "line 1: a rule starts with 'resident', 'exclude' or 'review'"
  expect refusal("exclude when age < 1") == "line 1: a rule ends with a colon and its reason"
  expect refusal("exclude if age < 1: x") == "line 1: expected 'when' or 'otherwise'"
  expect refusal(each("exclude when: x", "exclude when age < 1 and: x"))
    == "line 1: a condition is missing"
  expect refusal("exclude when age < ten: x") == "line 1: ten isn't a whole number or a date"
  expect refusal("exclude when age ~ 1: x").starts_with("line 1: expected a condition")
  expect refusal(each("exclude when a is: x", "exclude when a is b or c is d: x"))
    .starts_with("line 1: after 'is'")
  expect refusal("review otherwise: x\nexclude when a is b: x")
    == "line 2: no rule can follow an 'otherwise' rule"
}

const vocabulary: List<Text> =
  "exclude when otherwise and or is not age < 5 : census day".words().map(word => "{word}")

test "no jumble of words makes it panic" (picks: List<u8>) {
  _ = refusal(
    each("", "exclude when ")
      + picks.map(pick => vocabulary[pick % vocabulary.size]).join(" ")
      + ": x"
  )
}

test "a comma is refused wherever it falls among a condition's words" {
  (words, comma) = (each("blank", "a or bc or 1000"), each(",", "，"))
  at = each(0..=words.size)
  start = "exclude when {each("", "age < 9 and ")}a {each("is", "is not")}"
  expect refusal("census day 2030-04-01\n{start} {words}: Yes, away") == "accepted"
  expect refusal("census day 2030-04-01\n{start} {words[..at]}{comma}{words[at..]}: Yes, away")
    == "line 2: after 'is', put single words with 'or' between them"
}

test "however its lines end, every rule is read or the file is refused" {
  var lines: List<Text> = [
    "census day 2030-04-01",
    "exclude when age < 1: Why",
    "resident otherwise: Why",
  ]
  lines.insert(each(0..=3), "# Monday")
  for text in with_any_endings(lines) {
    if text.count("\n") < lines.size and refusal(text) != "accepted" { continue }
    expect (text, read_rulebook(text).rules.map(rule => rule.outcome))
      == (text, [:excluded, :resident])
  }
}

test "a line of non-breaking spaces is blank in rules, but one can't indent a comment" {
  expect refusal("census day 2030-04-01\n \u{a0}\n\t # Monday\n\u{a0}review otherwise: x")
    == "accepted"
  expect refusal("\u{a0}# Monday") == "line 1: a rule starts with 'resident', 'exclude' or 'review'"
}

test "a line with only a zero-width space is blank in rules" {
  expect refusal("census day 2030-04-01\n{each("\u{200b}", "\u{feff}")}") == "accepted"
}

test "of a faulty rule and a hidden line break, the earlier is named" {
  expect refusal("census day\n# a\rb") == "line 1: expected a date as YYYY-MM-DD"
  expect refusal("# a\rb\ncensus day") == "line 1: lines have to end in LF or CR LF"
}

import ./rulebook { read_rulebook }
import ./samples { entries_of }

const custody = """
  exclude when situation is visitor or student_away: Lives elsewhere
  resident when situation is custody and nights > 182: Mostly here
  exclude when situation is custody: Mostly elsewhere
  resident when situation is blank: Lives here
  """

// Each answer is one return's situation and nights, for a child of ten.
fn decided(rule_lines: Str, answers: [Text]) -> Text {
  book = read_rulebook("{rule_lines}\ncensus day 2030-04-01")
  fate =
    fate_by_rules(book.rules, entries_of(answers.map(cells => "A,Al,Lee,2020-01-02,,,,{cells}")))
  "{fate.outcome.name}: {fate.reason}"
}

fn applies(condition: Str, answer: Str = "") -> Bool {
  text = decided("exclude when {condition}: x\nresident otherwise: y", [answer])
  expect not text.starts_with("review")
  text.starts_with("excluded")
}

test "the first rule that applies decides" {
  expect decided(custody, ["Student away"]) == "excluded: Lives elsewhere (rule on line 1)"
  expect decided(custody, ["custody,183"]) == "resident: Mostly here (rule on line 2)"
  expect decided(custody, ["custody,182"]) == "excluded: Mostly elsewhere (rule on line 3)"
  expect decided(custody, [""]) == "resident: Lives here (rule on line 4)"
  expect decided(custody, ["vistor"]) == "review: No residence rule applies"
}

test "returns fill in each other's blanks, and may differ where it doesn't matter" {
  expect decided(custody, ["", "visitor", "student_away"]).starts_with("excluded")
  expect decided(custody, ["custody", ",200", ",250"]).starts_with("resident: Mostly")
}

test "a missing, unreadable or disputed answer goes to review" {
  prefix = "review: The rule on line 2 can't be decided:"
  expect decided(custody, ["custody"]) == "{prefix} no return gives nights"
  expect decided(custody, ["custody,half"]) == "{prefix} nights isn't a whole number (half)"
  expect decided(custody, ["custody,100", "custody,250"])
    == "{prefix} the returns disagree on nights (100, 250)"
}

test "each comparison, at and around its limit" {
  limit = each(9, 10, 11)
  expect applies("age < {limit}") == (limit == 11)
  expect applies("age <= {limit}") == (limit != 9)
  expect applies("age = {limit}") == (limit == 10)
  expect applies("age >= {limit}") == (limit != 11)
  expect applies("age > {limit}") == (limit == 9)
}

test "dates, blanks and 'is not'" {
  expect applies("birth_date > 2020-01-01") and not applies("birth_date > 2020-01-02")
  expect applies("situation is not blank", "visitor") and not applies("situation is not blank")
  expect applies("situation is not visitor")
    and not applies("situation is not a or visitor", "visitor")
}

// Reads the condition from its text, which no claim covers.
fn finding(condition: Str, rows: [Text]) -> Finding {
  book = read_rulebook("census day 2030-04-01\nexclude when {condition}: x")
  check_rule(book.rules[0], entries_of(rows.map(cells => "A,Al,Lee,{cells}")))
}

test "each comparison of dates, at and around the turn of a year" {
  born = each("2019-12-31", "2020-01-01", "2020-01-02")
  expect finding("birth_date < 2020-01-01", [born]) == settled(born == "2019-12-31")
  expect finding("birth_date <= 2020-01-01", [born]) == settled(born != "2020-01-02")
  expect finding("birth_date = 2020-01-01", [born]) == settled(born == "2020-01-01")
  expect finding("birth_date >= 2020-01-01", [born]) == settled(born != "2019-12-31")
  expect finding("birth_date > 2020-01-01", [born]) == settled(born == "2020-01-02")
}

test "a rule goes by the age on census day, and not the one that was written" {
  expect finding("age < 18", ["2012-04-02,18"]) == :met
  expect finding("age < 18", ["2012-04-01,17"]) == :unmet
  expect finding("age is 17 or 18", ["2012-04-02"]) == :met
  expect finding("age < 18", ["2012-04-02", ",18"]) == :open("the returns disagree on age (17, 18)")
}

test "an unreadable answer is never taken for a blank, nor outvoted" {
  answer = each("-1", "1.5", "2 nights", "?", "99999999999999999999")
  expect finding("nights < 182", [",,,,,{answer}"]) is :open(_)
  expect finding("nights < 182", [",,,,,5", ",,,,,{answer}", ",,,,,5"]) is :open(_)
  expect finding("nights is blank", [",,,,,{answer}", ""]) == :unmet
  expect finding("nights > 2020-01-01", [",,,,,{answer}"])
    == :open("nights isn't a date ({answer})")
}

test "a condition that fails settles a rule, even after one that's open" {
  expect finding("nights > 1 and situation is visitor", [",,,,usual"]) == :unmet
  expect finding("nights > 1 and situation is visitor", [",,,,visitor"]) is :open(_)
}

test "answers are compared as whole words, whatever their case and punctuation" {
  expect applies("situation is student_away", each("STUDENT  AWAY", "Student-away."))
  expect not applies("situation is student_away", each("student", "not student away", "blank"))
}

test "a rule for one answer doesn't take its opposite" {
  (word, answer, opposite) =
    each(("<6_months", "< 6 months", ">6 months"), ("9", "9", "-9"), ("✓", "✓", "✗"))
  expect applies("situation is {word}", answer)
  expect not applies("situation is {word}", opposite)
}

const signs: List<Text> = ["", "<", ">", "<=", "≤", "≥", "=", "≠", "+", "-", "£", "✓", "✗"]

test "answers that differ in a sign are different answers" {
  (sign, other) = (each(signs), each(signs))
  rest = each("6", "6_months")
  expect applies("situation is {sign}{rest}", "{other}{rest.replace("_", " ")}") == (sign == other)
}

test "answers that are nothing but marks are told apart by their marks" {
  marks: List<Text> = ["✓", "✗", "?", "-", "+", "*", "..."]
  (mark, other) = (each(marks), each(marks))
  expect applies("situation is {mark}", other) == (mark == other)
}

test "a sex may be spelled either way, in a rule and on each return" {
  sexes: List<Text> = ["F", "female", "m", "Male"]
  (word, first, second) = (each(0..4), each(0..4), each(0..4))
  rows: List<Text> = [",,,{sexes[first]}", ",,,{sexes[second]}"]
  if first / 2 != second / 2 {
    expect finding("sex is {sexes[word]}", rows) is :open(_)
  } else {
    expect finding("sex is {sexes[word]}", rows) == settled(word / 2 == first / 2)
    expect finding("sex is not {sexes[word]}", rows) == settled(word / 2 != first / 2)
  }
}

test "rules don't see a sex that a relationship implies" {
  expect finding("sex is {each("f", "female")}", [",,daughter"]) == :unmet
  expect finding("sex is blank", [",,daughter"]) == :met
}

test "M isn't male in another column" {
  expect not applies("situation is male", "M") and not applies("situation is f", "female")
}

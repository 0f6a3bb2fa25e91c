// Applies the clerk's rules to one person, using the answers from all of their entries.
import time { Date }
import ./returns { Entry }
import ./rule_meaning {
  answer_passes, has_answer, is_ruled_out, is_settled_as, outcome_by_rules, rule_applies,
}
import ./rulebook { Choice, Comparison, Condition, Outcome, Rule, plain_answer }

pub type Reason = Text where it.size > 0

// What becomes of a person, and why.
pub data Fate { outcome: Outcome, reason: Reason }

// An open finding says what keeps it from being settled.
type Finding = met | unmet | open(Text)

fn holds(comparison: Comparison, value: Int, limit: Int) -> Bool {
  match comparison {
    :less => value < limit
    :at_most => value <= limit
    :equal => value == limit
    :at_least => value >= limit
    :more => value > limit
  }
}

fn settled(is_met: Bool) -> Finding {
  if is_met { :met } else { :unmet }
}

pub fn answer_of(entry: Entry, column: Str) -> Text? {
  claim (result is not none) == has_answer(entry, column)

  if column == "age" { entry.birth.map(birth => "{birth.age}") } else { entry.cells.get(column) }
}

pub table in_full(column: Str, plain: Str) -> Str {
  "sex" | "f" => "female"
  "sex" | "m" => "male"
  _     | _   => plain
}

fn is_among(column: Str, answer: Str?, choices: [Choice]) -> Bool {
  text = answer else return choices.has(:blank)
  plain = plain_answer(text)
  choices.any(
    choice => choice is :answer(word, _) and in_full(column, word) == in_full(column, plain)
  )
}

// An answer of none means that every return left the column blank.
fn check_answer(condition: Condition, answer: Str?) -> Finding {
  spec passes = answer_passes(condition, answer)
  claim (result == :met) == (passes == true)
  claim (result == :unmet) == (passes == false)

  column = condition.column
  match (condition.test, answer) {
    (:one_of(choices), _) => settled(is_among(column, answer, choices))
    (:none_of(choices), _) => settled(not is_among(column, answer, choices))
    (_, none) => :open("no return gives {column}")
    (:number(comparison, limit), some(text)) => {
      number = text.parse_digits(10) else return :open("{column} isn't a whole number ({text})")
      settled(holds(comparison, number, limit))
    }
    (:date(comparison, limit), some(text)) => {
      date = Date.parse(text) else return :open("{column} isn't a date ({text})")
      settled(holds(comparison, date.day_number(), limit.day_number()))
    }
  }
}

// A blank on one return doesn't contradict an answer on another.
fn check_condition(condition: Condition, entries: [Entry]) -> Finding {
  claim (result == :met) == is_settled_as(true, condition, entries)
  claim (result == :unmet) == is_settled_as(false, condition, entries)

  answers = entries.filter_map(entry => answer_of(entry, condition.column))
  if answers.is_empty() { return check_answer(condition, none) }

  findings = answers.map(answer => check_answer(condition, answer))
  if findings.all(finding => finding == findings[0]) { return findings[0] }
  prove any answer in answers { answer_passes(condition, answer) != true }
  prove any answer in answers { answer_passes(condition, answer) != false }
  :open("the returns disagree on {condition.column} ({answers.join(", ")})")
}

fn check_rule(rule: Rule, entries: [Entry]) -> Finding {
  claim (result == :met) == rule_applies(rule, entries)
  claim (result == :unmet) == is_ruled_out(rule, entries)

  findings = rule.conditions.map(condition => check_condition(condition, entries))
  prove every at, condition in rule.conditions {
    (findings[at] == :unmet) == is_settled_as(false, condition, entries)
  }

  if findings.has(:unmet) {
    :unmet
  } else {
    findings.first_where(finding => finding is :open(_)) else :met
  }
}

// A rule that might apply is never passed over for a later one.
pub fn fate_by_rules(rules: [Rule], entries: [Entry]) -> Fate {
  claim result.outcome == outcome_by_rules(rules, entries)

  // Nobody is counted or excluded unless a rule says so, and no earlier rule could apply.
  claim result.outcome == :review or any at in 0..rules.size {
    rules[at].outcome == result.outcome
      and check_rule(rules[at], entries) == :met
      and every earlier in 0..at { check_rule(rules[earlier], entries) == :unmet }
  }

  // And such a rule is always followed.
  claim every at in 0..rules.size {
    if check_rule(rules[at], entries) == :met
        and (every earlier in 0..at { check_rule(rules[earlier], entries) == :unmet }) {
      result.outcome == rules[at].outcome
    }
  }

  for rule in rules {
    match check_rule(rule, entries) {
      :unmet => {}
      :met => return Fate {
        outcome: rule.outcome,
        reason: "{rule.reason} (rule on line {rule.line})",
      }
      :open(why) => return Fate {
        outcome: :review,
        reason: "The rule on line {rule.line} can't be decided: {why}",
      }
    }
  }

  Fate { outcome: :review, reason: "No residence rule applies" }
}

// What the clerk's rules mean, as README.md gives it. Only claims use this. It mustn't share code
// with residence.stet, or one slip would change both.
import time { Date }
import ./returns { Entry }
import ./rulebook { Choice, Comparison, Condition, Outcome, Rule, plain_answer }

spec fn compares(value: Int, comparison: Comparison, limit: Int) -> Bool {
  if value < limit { return comparison is :less | :at_most }
  if value > limit { return comparison is :more | :at_least }
  comparison is :at_most | :equal | :at_least
}

// An answer of none is a blank. The result is none if the test needs a number or a date, and the
// answer isn't one.
pub spec fn answer_passes(condition: Condition, answer: Str?) -> Bool? {
  match condition.test {
    :one_of(choices) => is_listed(condition.column, answer, choices)
    :none_of(choices) => not is_listed(condition.column, answer, choices)
    :number(comparison, limit) => compares(try (try answer).parse_digits(10), comparison, limit)
    :date(comparison, limit) =>
      compares((try Date.parse(try answer)).day_number(), comparison, limit.day_number())
  }
}

// Both are in their plain form.
spec fn are_one_answer(column: Str, a: Str, b: Str) -> Bool {
  a == b
    or (column == "sex"
      and ((a is "f" | "female" and b is "f" | "female")
        or (a is "m" | "male" and b is "m" | "male")))
}

spec fn is_listed(column: Str, answer: Str?, choices: [Choice]) -> Bool {
  text = answer else return choices.has(:blank)
  any choice in choices {
    choice is :answer(word, _) and are_one_answer(column, word, plain_answer(text))
  }
}

pub spec fn has_answer(entry: Entry, column: Str) -> Bool {
  if column == "age" { entry.birth is not none } else { entry.cells.has(column) }
}

// `age` is the age on census day, and not what was written in that column.
spec fn entry_passes(condition: Condition, entry: Entry) -> Bool? {
  if condition.column != "age" {
    return answer_passes(condition, try entry.cells.get(condition.column))
  }

  age = (try entry.birth).age
  if condition.test is :number(comparison, limit) { return compares(age, comparison, limit) }
  answer_passes(condition, "{age}")
}

// Whether some entry gives this word, in its plain form, as its answer.
pub spec fn is_given(word: Str, column: Str, entries: [Entry]) -> Bool {
  opaque

  any entry in entries {
    if column == "age" {
      entry.birth is some(birth) and word == plain_answer("{birth.age}")
    } else {
      entry.cells.get(column) is some(text) and are_one_answer(column, word, plain_answer(text))
    }
  }
}

// A column is only blank if no return answers it. Otherwise all that do answer have to agree.
pub spec fn is_settled_as(is_met: Bool, condition: Condition, entries: [Entry]) -> Bool {
  if any entry in entries { has_answer(entry, condition.column) } {
    every entry in entries {
      if has_answer(entry, condition.column) { entry_passes(condition, entry) == is_met }
    }
  } else {
    answer_passes(condition, none) == is_met
  }
}

pub spec fn rule_applies(rule: Rule, entries: [Entry]) -> Bool {
  opaque

  every condition in rule.conditions { is_settled_as(true, condition, entries) }
}

pub spec fn is_ruled_out(rule: Rule, entries: [Entry]) -> Bool {
  opaque

  any condition in rule.conditions { is_settled_as(false, condition, entries) }
}

// The first rule that isn't ruled out decides, but only if it's sure to apply.
pub spec fn outcome_by_rules(rules: [Rule], entries: [Entry]) -> Outcome {
  opaque

  rule = rules.first_where(rule => not is_ruled_out(rule, entries)) else return :review
  if rule_applies(rule, entries) { rule.outcome } else { :review }
}

// Reads the clerk's file of residence rules. README.md describes how they're written.
import text_search
import time { Date }
import unicode
import ./clerk_lines { InvalidLine, for_each_line }
import ./words { plain_words }

pub type Outcome = resident | excluded | review

pub table Comparison | symbol: Str {
  less               | "<"
  at_most            | "<="
  equal              | "="
  at_least           | ">="
  more               | ">"
}

pub type Choice = blank | answer(plain: Text, written: Text)

pub type Test =
  | one_of(List<Choice>)
  | none_of(List<Choice>)
  | number(Comparison, Int)
  | date(Comparison, Date)

pub fn Test.choices(self) -> [Choice] {
  match self {
    :one_of(choices) | :none_of(choices) => choices
    :number(_, _) | :date(_, _) => []
  }
}

pub data Condition { column: Text, test: Test }

// A rule applies if all of its conditions hold. An `otherwise` rule has none.
pub data Rule { line: Int, outcome: Outcome, conditions: List<Condition>, reason: Text }
pub data Rulebook { census_day: Date, rules: List<Rule> }
pub data InvalidRules { message: Text }

fn is_sign(c: Char) -> Bool {
  unicode.category(c) is :math_symbol | :currency_symbol | :other_symbol
}

fn is_negative(text: Str) -> Bool {
  text.strip_prefix("-") is some(rest) and rest.get(0) is some('0'..='9')
}

// A sign isn't mere punctuation, since it's all that tells "<6 months" from ">6 months".
fn words_and_signs(text: Str) -> List<Text> {
  folded = text_search.fold(text)
  var words = List<Text>(), since_sign = ""
  if is_negative(folded) { words.push("-") }
  for c in folded.chars {
    if is_sign(c) {
      words.append(plain_words(replace(edit since_sign, "")))
      words.push("{c}")
    } else {
      since_sign.push_char(c)
    }
  }

  words.append(plain_words(since_sign))
  if words.is_empty() { [folded] } else { words }
}

// The form in which answers are compared, so that "Student away" is student_away.
pub fn plain_answer(text: Str) -> Text { words_and_signs(text).join("_") }

fn mistake(line: Int, message: Str) -> InvalidRules {
  InvalidRules { message: "line {line}: {message}" }
}

table outcome_named(word: Str) -> Outcome? {
  "resident" => :resident
  "exclude"  => :excluded
  "review"   => :review
  else       => none
}

fn read_choices(line: Int, words: [Str]) -> List<Choice> {
  var choices = List<Choice>()
  for part in words.split_where(word => word == "or") {
    if part.size != 1 or text_search.fold(part[0]).has(',') {
      fail mistake(line, "after 'is', put single words with 'or' between them")
    }

    word = part[0]
    choices.push(if word == "blank" { :blank } else { :answer(plain_answer(word), word) })
  }

  choices
}

fn read_test(line: Int, words: [Str]) -> Test {
  if words is ["is", "not", ..] { return :none_of(read_choices(line, words[2..])) }
  if words is ["is", ..] { return :one_of(read_choices(line, words[1..])) }
  if words is [symbol, limit]
      and Comparison.all.first_where(c => c.symbol == symbol) is some(comparison) {
    if Date.parse(limit) is some(date) { return :date(comparison, date) }
    number =
      limit.parse_digits(10) else fail mistake(line, "{limit} isn't a whole number or a date")
    return :number(comparison, number)
  }

  fail mistake(line, "expected a condition such as 'situation is visitor' or 'age < 18'")
}

fn read_conditions(line: Int, words: [Str]) -> List<Condition> {
  if words is ["otherwise"] { return [] }
  if words is not ["when", ..] { fail mistake(line, "expected 'when' or 'otherwise'") }

  var conditions = List<Condition>()
  for part in words[1..].split_where(word => word == "and") {
    [column, ..] = part else fail mistake(line, "a condition is missing")
    conditions.push(Condition { column, test: read_test(line, part[1..]) })
  }

  conditions
}

fn read_rule(line: Int, words: [Str], reason: Str) -> Rule {
  outcome = outcome_named(words.first() else "")
    else fail mistake(line, "a rule starts with 'resident', 'exclude' or 'review'")
  if reason.is_empty() {
    fail mistake(line, "a rule ends with a colon and its reason")
  }

  Rule { line, outcome, conditions: read_conditions(line, words[1..]), reason }
}

pub fn read_rulebook(text: Str) -> Rulebook {
  var census_day: Date? = none, rules = List<Rule>()
  for_each_line(text, :rules, (line, written) => {
    (head, reason) = written.cut(':')
    lowered = unicode.lower(head)
    words = unicode.words(lowered)
    if words is ["census", "day", ..] {
      if census_day is not none { fail mistake(line, "census day is given twice") }
      day = Date.parse(words[2..].join(" "))
        else fail mistake(line, "expected a date as YYYY-MM-DD")
      census_day = day
    } else if rules.last() is some(previous) and previous.conditions.is_empty() {
      fail mistake(line, "no rule can follow an 'otherwise' rule")
    } else {
      rules.push(read_rule(line, words, unicode.trim(reason else "")))
    }
  }) catch InvalidLine(e) {
    fail mistake(e.line, e.why)
  }

  Rulebook {
    census_day: census_day
      else fail InvalidRules { message: "there's no line 'census day YYYY-MM-DD'" },
    rules,
  }
}

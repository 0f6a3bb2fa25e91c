// A word in a rule that's no entry's answer may be misspelled, so the clerk is told of it.
import ./residence { answer_of, in_full }
import ./returns { Entry }
import ./rule_meaning { is_given }
import ./rulebook { Rule, plain_answer }

pub data RuleWord { line: Int, column: Text, plain: Text, written: Text }

spec fn is_in_rules(word: RuleWord, rules: [Rule]) -> Bool {
  any rule in rules {
    rule.line == word.line and any condition in rule.conditions {
      condition.column == word.column
        and condition.test.choices().has(:answer(word.plain, word.written))
    }
  }
}

fn words_in(rules: [Rule]) -> List<RuleWord> {
  claim every word: RuleWord { result.has(word) == is_in_rules(word, rules) }

  rules.flat_map(rule => rule.conditions.flat_map(condition => {
    condition.test.choices().filter_map(choice => {
      :answer(plain, written) = choice else return none
      RuleWord { line: rule.line, column: condition.column, plain, written }
    })
  }))
}

spec fn are_answers_in(answers: Set<Text>, column: Str, entries: [Entry]) -> Bool {
  every word: Text {
    answers.has(in_full(column, word)) == is_given(word, column, entries)
  }
}

fn answers_in(column: Str, entries: [Entry]) -> Set<Text> {
  claim are_answers_in(result, column, entries)

  var seen = Set<Text>(), answers = Set<Text>()
  for done, entry in entries {
    invariant are_answers_in(answers, column, entries[..done])
    invariant every text in seen { answers.has(in_full(column, plain_answer(text))) }

    text = answer_of(entry, column) else continue
    if seen.has(text) { continue }
    answers.add(in_full(column, plain_answer(text)))
    seen.add(text)
  }

  answers
}

// They're in the order of the rules.
pub fn unmatched_words(rules: [Rule], entries: [Entry]) -> Set<RuleWord> {
  claim every word: RuleWord {
    result.has(word)
      == (is_in_rules(word, rules) and not is_given(word.plain, word.column, entries))
  }

  var unmatched = Set<RuleWord>(), by_column = Map<Text, Set<Text>>()
  words = words_in(rules)
  for done, word in words {
    invariant every column, answers in by_column { are_answers_in(answers, column, entries) }
    invariant every sought: RuleWord {
      unmatched.has(sought)
        == (words[..done].has(sought) and not is_given(sought.plain, sought.column, entries))
    }

    answers = by_column.get_or_insert_by(word.column, () => answers_in(word.column, entries))
    if not answers.has(in_full(word.column, word.plain)) { unmatched.add(word) }
  }

  unmatched
}

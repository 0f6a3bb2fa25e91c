// Helpers that several modules' tests share.
import time { Date }
import ./census { reconcile }
import ./decisions_file { attach, read_decisions }
import ./household { Household }
import ./report { entry_line }
import ./returns { Entry, read_sheet }
import ./rulebook { Rule, read_rulebook }

pub const census_day = Date { year: 2030, month: 4, day: 1 }

pub const count_everyone = "resident otherwise: Lives here"
pub const exclude_visitors = "exclude when situation is visitor: Visitor\n{count_everyone}"

// A file of these rules, which start on line 2.
pub fn rules_file(rules: Str) -> Text { "census day {census_day}\n{rules}\n" }

fn read_rules(rules: Str) -> List<Rule> { read_rulebook(rules_file(rules)).rules }

// The entries of a file named "in", whose rows start on line 2.
pub fn entries_under(header: Str, rows: [Text]) -> List<Entry> {
  read_sheet("in", "{header}\n{rows.join("\n")}", census_day).entries
}

// Entries at one address. A row has the header's cells from `return` on, and may stop early.
pub fn entries_of(rows: [Text]) -> List<Entry> {
  entries_under(
    "address,return,given_name,family_name,birth_date,age,relationship,sex,situation,nights",
    rows.map(row => "1 Oak St,{row}{",".repeat(8 - row.count(","))}"),
  )
}

// The rows are as for `entries_of`, and the decisions as for `with_decisions`.
pub fn household_of(rows: [Text], decisions: [Text] = []) -> Household {
  Household(with_decisions(entries_of(rows), decisions), read_rules(exclude_visitors))
}

// The rows may be at several addresses.
pub fn households_under(
  header: Str,
  rows: [Text],
  rules: Str,
  decisions: [Text],
) -> List<Household> {
  reconcile(with_decisions(entries_under(header, rows), decisions), read_rules(rules))
}

// Each decision is a word and the positions of its entries, as in "void 2". Its reason is "Why",
// and it's on line 1, 11, 21 and so on.
pub fn with_decisions(take entries: List<Entry>, decisions: [Text]) -> List<Entry> {
  var text = ""
  for decision in decisions {
    words = decision.words().list()
    text.add("{words[0]}: Why\n")
    for word in words[1..] {
      text.add("{entry_line(entries[word.to_int() else panic("it's a position")])}\n")
    }

    text.add("\n".repeat(10 - words.size))
  }

  attach(edit entries, read_decisions(text))
  entries
}

// The lines with each mixture of the endings that an editor may show as a new line.
pub fn with_any_endings(lines: [Text]) -> List<Text> {
  endings: List<Text> = [
    "\n",
    "\r\n",
    "\r\r\n",
    "\r",
    "\u{b}",
    "\u{c}",
    "\u{85}",
    "\u{2028}",
    "\u{2029}",
  ]
  var texts: List<Text> = [""]
  for line in lines {
    texts = texts.flat_map(text => endings.map(end => "{text}{line}{end}"))
  }

  texts
}

// Helpers that several modules' tests share.
import time { Date }
import ./decisions_file { attach, read_decisions }
import ./report { entry_line }
import ./returns { Entry, read_sheet }

pub const census_day = Date { year: 2030, month: 4, day: 1 }

const header =
  "address,return,given_name,family_name,birth_date,age,relationship,sex,situation,nights"

// Entries at one address. A row has the header's cells from `return` on, and may stop early.
pub fn entries_of(rows: [Text]) -> List<Entry> {
  lines = rows.map(row => "1 Oak St,{row}{",".repeat(8 - row.count(","))}")
  read_sheet("in", "{header}\n{lines.join("\n")}", census_day).entries
}

// Each decision is a word and the positions of its entries, as in "void 2". Its reason is "Why",
// and it's on line 1, 11, 21 and so on.
pub fn with_decisions(take entries: List<Entry>, decisions: [Text]) -> List<Entry> {
  var text = ""
  for decision in decisions {
    words = decision.words().list()
    text.add("{words[0]}: Why\n")
    for word in words[1..] {
      text.add("{entry_line(entries[word.to_int() else panic("it's a position")])}\n")
    }

    text.add("\n".repeat(10 - words.size))
  }

  attach(edit entries, read_decisions(text))
  entries
}

// The lines with each mixture of the endings that an editor may show as a new line.
pub fn with_any_endings(lines: [Text]) -> List<Text> {
  endings: List<Text> = [
    "\n",
    "\r\n",
    "\r\r\n",
    "\r",
    "\u{b}",
    "\u{c}",
    "\u{85}",
    "\u{2028}",
    "\u{2029}",
  ]
  var texts: List<Text> = [""]
  for line in lines {
    texts = texts.flat_map(text => endings.map(end => "{text}{line}{end}"))
  }

  texts
}

// A ruling is one of the clerk's decisions, as it's recorded on each entry that it names.
import ./residence { Decision }
import ./returns { Entry }
import ./rulebook { Outcome }

pub table Word | entry_count: Int | outcome: Outcome? {
  void         | 1                | :excluded
  resident     | 1                | :resident
  exclude      | 1                | :excluded
}

// The decision's line identifies it.
pub data Ruling { line: Int, word: Word, reason: Text }

pub fn has_ruling(entry: Entry, word: Word) -> Bool {
  entry.rulings.any((_, ruling) => ruling.word == word)
}

// Whether the clerk has left it open that these two are one person.
pub fn may_compare(a: Entry, b: Entry) -> Bool {
  not has_ruling(a, :void) and not has_ruling(b, :void)
}

// It has a mistake, and the clerk hasn't voided it.
pub fn needs_correcting(entry: Entry) -> Bool {
  entry.flaw is not none and not has_ruling(entry, :void)
}

// Of the rulings on any of these entries, the first in the file that has this word.
pub fn first_ruling(entries: [Entry], word: Word) -> Ruling? {
  claim (result is not none) == is_ruled(entries, word)

  entries
    .flat_map(entry => entry.rulings.values())
    .filter(ruling => ruling.word == word)
    .min_by(ruling => ruling.line)
}

pub spec fn is_ruled(entries: [Entry], word: Word) -> Bool {
  any entry in entries { has_ruling(entry, word) }
}

// The outcome that the clerk gave the person who has these entries, if any.
pub spec fn outcome_by_rulings(entries: [Entry]) -> Outcome? {
  if is_ruled(entries, :void) { return :excluded }
  match (is_ruled(entries, :resident), is_ruled(entries, :exclude)) {
    (false, false) => none
    (true, false) => :resident
    (false, true) => :excluded
    (true, true) => :review
  }
}

fn Ruling.giving(self, outcome: Outcome) -> Decision {
  Decision { outcome, reason: "{@reason} (decision on line {@line})" }
}

pub fn decide_by_rulings(entries: [Entry]) -> Decision? {
  claim result?.outcome == outcome_by_rulings(entries)

  if first_ruling(entries, :void) is some(ruling) { return ruling.giving(:excluded) }
  match (first_ruling(entries, :resident), first_ruling(entries, :exclude)) {
    (none, none) => none
    (some(ruling), none) => ruling.giving(:resident)
    (none, some(ruling)) => ruling.giving(:excluded)
    // Nobody sees this, since `check_obedience` refuses the run.
    (some(_), some(_)) => Decision { outcome: :review, reason: "The decisions disagree" }
  }
}

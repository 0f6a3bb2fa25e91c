// A ruling is one of the clerk's decisions, as it's recorded on each entry that it names.
import ./residence { Fate }
import ./returns { Entry }
import ./rulebook { Outcome }

pub table Word | entry_count: Int | outcome: Outcome? {
  void         | 1                | :excluded
  different    | 2                | none
  same         | 2                | none
  resident     | 1                | :resident
  exclude      | 1                | :excluded
}

// The decision's line identifies it.
pub data Ruling {
  line: Int,
  word: Word,
  reason: Text,
  partner: Text?,  // The source of the decision's other entry, if it has two.
  is_pasted_first: Bool,
}

pub fn has_ruling(entry: Entry, word: Word) -> Bool {
  entry.rulings.any((_, ruling) => ruling.word == word)
}

// One decision with this word names both entries.
pub spec fn are_named_by(word: Word, a: Entry, b: Entry) -> Bool {
  any line, ruling in a.rulings {
    ruling.word == word and b.rulings.get(line) is some(other) and other.word == word
  }
}

pub fn are_parted(a: Entry, b: Entry) -> Bool {
  claim result == are_named_by(:different, a, b) and result == are_named_by(:different, b, a)

  // One entry may have been parted from thousands of others.
  fewer = if a.rulings.size <= b.rulings.size { a.rulings } else { b.rulings }
  fewer.any((line, _) => {
    a.rulings.get(line)?.word == :different and b.rulings.get(line)?.word == :different
  })
}

// A `different` names an entry of each of two people, who may be at two addresses.
pub spec fn are_called_different(
  entries: [Entry],
  group: [Size],
  other_entries: [Entry],
  other: [Size],
) -> Bool {
  any a in group {
    any b in other {
      a < entries.size
        and b < other_entries.size
        and are_named_by(:different, entries[a], other_entries[b])
    }
  }
}

pub fn are_people_parted(
  entries: [Entry],
  group: [Size],
  other_entries: [Entry],
  other: [Size],
) -> Bool {
  claim result == are_called_different(entries, group, other_entries, other)

  group.any(a => {
    not entries[a].rulings.is_empty() and other.any(b => are_parted(entries[a], other_entries[b]))
  })
}

// Whether the clerk has left it open that these two are one person.
pub fn may_compare(a: Entry, b: Entry) -> Bool {
  not has_ruling(a, :void) and not has_ruling(b, :void) and not are_parted(a, b)
}

// It has a mistake, and the clerk hasn't voided it.
pub fn needs_correcting(entry: Entry) -> Bool {
  entry.flaw is not none and not has_ruling(entry, :void)
}

// Of the rulings on any of these entries, the first in the file that has this word.
pub fn first_ruling(entries: [Entry], word: Word) -> Ruling? {
  claim (result is not none) == is_ruled(entries, word)

  entries
    .flat_map(entry => entry.rulings.values())
    .filter(ruling => ruling.word == word)
    .min_by(ruling => ruling.line)
}

pub spec fn is_ruled(entries: [Entry], word: Word) -> Bool {
  any entry in entries { has_ruling(entry, word) }
}

// The outcome that the clerk gave the person who has these entries, if any.
pub spec fn outcome_by_rulings(entries: [Entry]) -> Outcome? {
  if is_ruled(entries, :void) { return :excluded }
  match (is_ruled(entries, :resident), is_ruled(entries, :exclude)) {
    (false, false) => none
    (true, false) => :resident
    (false, true) => :excluded
    (true, true) => :review
  }
}

fn Ruling.giving(self, outcome: Outcome) -> Fate {
  Fate { outcome, reason: "{@reason} (decision on line {@line})" }
}

pub fn fate_by_rulings(entries: [Entry]) -> Fate? {
  claim result?.outcome == outcome_by_rulings(entries)

  if first_ruling(entries, :void) is some(ruling) { return ruling.giving(:excluded) }
  match (first_ruling(entries, :resident), first_ruling(entries, :exclude)) {
    (none, none) => none
    (some(ruling), none) => ruling.giving(:resident)
    (none, some(ruling)) => ruling.giving(:excluded)
    // Nobody sees this, since `check_obedience` refuses the run.
    (some(_), some(_)) => Fate { outcome: :review, reason: "The decisions disagree" }
  }
}

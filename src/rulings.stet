// A ruling is one of the clerk's decisions, as it's recorded on each entry that it names.
import ./returns { Entry }

pub table Word | entry_count: Int {
  void         | 1
}

// The decision's line identifies it.
pub data Ruling { line: Int, word: Word, reason: Text }

pub fn has_ruling(entry: Entry, word: Word) -> Bool {
  entry.rulings.any((_, ruling) => ruling.word == word)
}

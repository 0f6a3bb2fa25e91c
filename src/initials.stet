// Splits an address into words, so that C.R., C. R. and CR are all the one word "cr". Short forms
// may stand side by side, as in 12 N. C. R. 5, so not every run of letters is one word.
import unicode
import ./address_terms { directions, initialisms, keywords }
import ./words { is_separator, is_silent }

// No more letters than this are taken for one short form, unless there's some other sign of it.
pub const max_initials = 3

pub fn has_vowel(word: Str) -> Bool { word.chars.any(c => c is 'a' | 'e' | 'i' | 'o' | 'u' | 'y') }

// A word, and the spaces and punctuation after it.
data Part {
  word: Text,
  gap: Text = "",
  is_letter_by_letter: Bool,  // It was written as C or C.R. is, and not as CR.
}

fn Part.is_lone_letter(self) -> Bool { @is_letter_by_letter and @word.char_count() == 1 }
fn spelled(parts: [Part]) -> Text { parts.map(part => part.word[..]).join("") }
fn joined(parts: [Part]) -> Part { Part { ..parts[parts.size - 1], word: spelled(parts) } }

fn parts_of(folded: Str) -> List<Part> {
  var parts = List<Part>()
  for c in folded.chars {
    if is_silent(c) { continue }
    if is_separator(c) {
      if edit parts.last() is some(last) { last.gap.push_char(c) }
    } else if edit parts.last() is some(last) and last.gap.is_empty() {
      last.word.push_char(c)
      last.is_letter_by_letter = false
    } else {
      parts.push(Part { word: "{c}", is_letter_by_letter: unicode.is_lower(c) })
    }
  }

  parts
}

// Letters with only a period between them are always one word.
fn join_unspaced(take parts: List<Part>) -> List<Part> {
  var done = List<Part>()
  for part in take parts {
    if edit done.last() is some(last)
        and last.is_letter_by_letter
        and last.gap == "."
        and part.is_letter_by_letter {
      last.word.add(part.word)
      last.gap = part.gap
    } else {
      done.push(part)
    }
  }

  done
}

// NCR is N CR, since N.C.R. may be either.
fn leading_direction(word: Str) -> Str? {
  for initialism in initialisms {
    if word.strip_suffix(initialism) is some(start) and directions.has(start) { return start }
  }

  none
}

fn spell_known_word(parts: [Part]) -> Bool {
  if parts.sum(part => part.word.size) > max_initials { return false }
  word = spelled(parts)

  // St E isn't Ste, and C. R. M. doesn't end in Rm.
  is_keyword = word.size > 2 and parts.all(part => part.is_letter_by_letter) and keywords.has(word)
  is_keyword or initialisms.has(word) or directions.has(word) or leading_direction(word) is not none
}

// This works backward, since what matters most is the word before a number: S. R. R. 2 is S RR 2.
fn join_known(take parts: List<Part>) -> List<Part> {
  var rest = parts, done = List<Part>()
  while not rest.is_empty() {
    size = [3, 2].first_where(n => n <= rest.size and spell_known_word(rest.last_items(n)))
    done.push(
      if size is some(n) {
        joined(rest.split_off(rest.size - n))
      } else {
        rest.remove(rest.size - 1)
      }
    )
  }

  done.reverse()
  done
}

// Whether the first letter is a direction or a house's, as in E. M. L. K. and N. U. S. F. S., but
// not in N. A. S. A.
fn is_first_apart(letters: [Part]) -> Bool {
  (letters[0].word == "a" or directions.has(letters[0].word))
    and (letters[1..].size > max_initials or not has_vowel(spelled(letters[1..])))
}

// Many letters are one word only if each has its period, as in U. S. F. S.
fn start_of_last_word(letters: [Part]) -> Size {
  if letters.size <= max_initials { return 0 }
  var start = letters.size - 1
  while start > 0 and unicode.trim(letters[start - 1].gap) == "." { start -= 1 }
  while letters[start..].size > max_initials and is_first_apart(letters[start..]) { start += 1 }
  min(start, letters.size - max_initials)
}

// Of each run of letters that are still alone, joins those that make its last word.
fn join_remaining(parts: [Part]) -> List<Text> {
  var words = List<Text>()
  for run in parts.chunks_by(part => part.is_lone_letter()) {
    start = if run[0].is_lone_letter() { start_of_last_word(run) } else { run.size }
    for part in run[..start] { words.push(part.word) }
    if start < run.size { words.push(spelled(run[start..])) }
  }

  words
}

fn split_off_directions(take words: List<Text>) -> List<Text> {
  var done = List<Text>()
  for word in take words {
    if leading_direction(word) is some(direction) {
      done.push(direction)
      done.push(word[direction.size..])
    } else {
      done.push(word)
    }
  }

  done
}

// The surest joins are made first, so that a less sure one can't take their letters.
pub fn words_with_initials_joined(folded: Str) -> List<Text> {
  var parts = parts_of(folded)
  parts = join_unspaced(parts)   // J.F.K. is JFK.
  parts = join_known(parts)      // C. R. M. is CR M.
  words = join_remaining(parts)  // J. F. K. is JFK.
  split_off_directions(words)    // NCR is N CR.
}

expect words_with_initials_joined("12 n. c. r. 5, p.o.box 7")
  == ["12", "n", "cr", "5", "po", "box", "7"]

expect words_with_initials_joined("j.f.k. m. l. k.") == ["jfk", "mlk"]
expect words_with_initials_joined("c. r. m.") == ["cr", "m"]
expect words_with_initials_joined("ncr") == ["n", "cr"]

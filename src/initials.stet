// Splits an address into words, so that C.R., C. R. and CR are all the one word "cr". Short forms
// may stand side by side, as in 12 N. C. R. 5, so not every run of letters is one word.
import unicode
import ./address_terms { directions, initialisms, keywords }
import ./words { is_separator, is_silent }

const max_initials = 3

fn has_vowel(word: Str) -> Bool { word.chars.any(c => c is 'a' | 'e' | 'i' | 'o' | 'u' | 'y') }

// An address's key spells out such a word, so that it doesn't matter how its letters were grouped.
// Rosters are sorted by their keys, so Blvd stays a word, and Oak Blvd comes after Oak Bend.
pub fn may_be_initials(word: Str) -> Bool {
  (word.char_count() <= max_initials
      or (word.bytes.is_ascii() and not has_vowel(word) and word != "blvd"))
    and word.chars.all(c => unicode.is_lower(c))
}

// A word, and the spaces and punctuation after it.
data Part { word: Text, gap: Text = "", is_initials: Bool }

fn Part.is_lone_letter(self) -> Bool { @is_initials and @word.char_count() == 1 }
fn spelled(parts: [Part]) -> Text { parts.map(part => part.word[..]).join("") }
fn joined(parts: [Part]) -> Part { Part { ..parts[parts.size - 1], word: spelled(parts) } }

fn parts_of(folded: Str) -> List<Part> {
  var parts = List<Part>()
  for c in folded.chars {
    if is_silent(c) { continue }
    if is_separator(c) {
      if edit parts.last() is some(last) { last.gap.push_char(c) }
    } else if edit parts.last() is some(last) and last.gap.is_empty() {
      last.word.push_char(c)
      last.is_initials = false
    } else {
      parts.push(Part { word: "{c}", is_initials: unicode.is_lower(c) })
    }
  }

  parts
}

// Letters with only a period between them are always one word.
fn join_unspaced(take parts: List<Part>) -> List<Part> {
  var done = List<Part>()
  for part in take parts {
    if edit done.last() is some(last)
        and last.is_initials
        and last.gap == "."
        and part.is_initials {
      last.word.add(part.word)
      last.gap = part.gap
    } else {
      done.push(part)
    }
  }

  done
}

// NCR is N CR, since N.C.R. may be either.
fn leading_direction(word: Str) -> Str? {
  for initialism in initialisms {
    if word.strip_suffix(initialism) is some(start) and directions.has(start) { return start }
  }

  none
}

fn spell_known_word(parts: [Part]) -> Bool {
  if parts.sum(part => part.word.size) > max_initials { return false }
  word = spelled(parts)

  // St E isn't Ste, and C. R. M. doesn't end in Rm.
  is_keyword = word.size > 2 and parts.all(part => part.is_initials) and keywords.has(word)
  is_keyword or initialisms.has(word) or directions.has(word) or leading_direction(word) is not none
}

// This works backward, since what matters most is the word before a number: S. R. R. 2 is S RR 2.
fn join_known(take parts: List<Part>) -> List<Part> {
  var rest = parts, done = List<Part>()
  while not rest.is_empty() {
    size = [3, 2].first_where(n => n <= rest.size and spell_known_word(rest.last_items(n)))
    done.push(
      if size is some(n) {
        joined(rest.split_off(rest.size - n))
      } else {
        rest.remove(rest.size - 1)
      }
    )
  }

  done.reverse()
  done
}

// Whether the first letter is a direction or a house's, as in E. M. L. K. and N. U. S. F. S., but
// not in N. A. S. A.
fn is_first_apart(letters: [Part]) -> Bool {
  (letters[0].word == "a" or directions.has(letters[0].word))
    and (letters[1..].size > max_initials or not has_vowel(spelled(letters[1..])))
}

// Many letters are one word only if each has its period, as in U. S. F. S.
fn start_of_last_word(letters: [Part]) -> Size {
  if letters.size <= max_initials { return 0 }
  var start = letters.size - 1
  while start > 0 and unicode.trim(letters[start - 1].gap) == "." { start -= 1 }
  while letters[start..].size > max_initials and is_first_apart(letters[start..]) { start += 1 }
  min(start, letters.size - max_initials)
}

pub fn words_with_initials_joined(folded: Str) -> List<Text> {
  parts = join_known(join_unspaced(parts_of(folded)))
  var words = List<Text>()
  for run in parts.chunks_by(part => part.is_lone_letter()) {
    start = if run[0].is_lone_letter() { start_of_last_word(run) } else { run.size }
    for part in run[..start] {
      direction = leading_direction(part.word) else ""
      if not direction.is_empty() { words.push(direction) }
      words.push(part.word[direction.size..])
    }

    if start < run.size { words.push(spelled(run[start..])) }
  }

  words
}

expect words_with_initials_joined("12 n. c. r. 5, p.o.box 7")
  == ["12", "n", "cr", "5", "po", "box", "7"]

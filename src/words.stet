// Text as people write it, reduced to what's worth comparing.
import text_search
import unicode

// An apostrophe, or something that can't be seen, such as a zero-width space.
pub fn is_silent(c: Char) -> Bool {
  c is '\'' | '’' | '`' | '´' or (c > '~' and unicode.category(c) == :format)
}

pub fn is_separator(c: Char) -> Bool { c.is_space() or unicode.is_punctuation_or_symbol(c) }

// Splits text into lower-case words with no accents or punctuation. O'Brien is one word.
pub fn plain_words(text: Str) -> List<Text> {
  var folded = ""
  for c in text_search.fold(text).chars {
    if not is_silent(c) { folded.push_char(c) }
  }

  var words = List<Text>()
  for word in unicode.split_where(folded, is_separator) {
    if not word.is_empty() { words.push(word) }
  }

  words
}

const non_answers: List<Text> = [
  "", "n a", "none", "unknown", "not known", "dont know", "not given", "not stated", "refused",
  "na", "null", "not applicable", "no address", "address unknown", "no name", "name unknown",
]

// Whether the text is blank, or only says that there's no answer.
pub fn is_non_answer(text: Str) -> Bool {
  text.is_empty() or non_answers.has(plain_words(text).join(" "))
}

// An edit adds, drops or changes one letter, or swaps two that are next to each other.
pub spec fn are_within_edits(a: [Char], b: [Char], edits: Int) -> Bool {
  decreases a.size + b.size
  claim if a == b and edits >= 0 { result }

  if edits < 0 { return false }
  if a.is_empty() or b.is_empty() { return a.size + b.size <= edits }
  (a[0] == b[0] and are_within_edits(a[1..], b[1..], edits))
    or are_within_edits(a[1..], b[1..], edits - 1)
    or are_within_edits(a[1..], b, edits - 1)
    or are_within_edits(a, b[1..], edits - 1)
    or (a.get(1) == b[0] and b.get(1) == a[0] and are_within_edits(a[2..], b[2..], edits - 1))
}

pub fn is_within_edits(a: [Char], b: [Char], edits: Int) -> Bool {
  claim if a == b and edits >= 0 { result }
  claim if result { are_within_edits(a, b, edits) }

  if (a.size - b.size).abs() > edits { return false }
  var at = 0
  while at < a.size and at < b.size and a[at] == b[at] {
    invariant if are_within_edits(a[at..], b[at..], edits) { are_within_edits(a, b, edits) }

    at += 1
  }

  if at == a.size or at == b.size { return true }
  if edits == 0 { return false }

  is_swap = a.get(at + 1) == b[at] and b.get(at + 1) == a[at]
  is_within_edits(a[at + 1..], b[at + 1..], edits - 1)
    or is_within_edits(a[at + 1..], b[at..], edits - 1)
    or is_within_edits(a[at..], b[at + 1..], edits - 1)
    or (is_swap and is_within_edits(a[at + 2..], b[at + 2..], edits - 1))
}

expect plain_words(" José  O’Brien-Smith, Jr. ") == ["jose", "obrien", "smith", "jr"]

test "each kind of edit counts as one" {
  typed = each("jon", "johnn", "jahn", "jhon", "ojhn", "jonh").char_list()
  expect is_within_edits("john".char_list(), typed, 1)
  expect not is_within_edits("john".char_list(), typed, 0)
}

test "edits add up" {
  expect is_within_edits("margaret".char_list(), "mragret".char_list(), 2)
  expect not is_within_edits("margaret".char_list(), "mragret".char_list(), 1)
}

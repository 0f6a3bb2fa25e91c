// Decides which spellings are one address. Typos aren't allowed for, because a neighbor's address
// looks just like a typo.
//
// Two spellings are one address if they have one key. `address_key` makes it in these steps:
//   As it was written                       12 North C. R. 5 #2B, 62704
//   1. Fold case and accents                12 north c. r. 5 #2b, 62704
//   2. Drop a ZIP code                      12 north c. r. 5 #2b,
//   3. Split into words, joining initials   12 north cr 5 2 b
//   4. Shorten the words                    12 n cr 5 2 b
//   5. Put "apt" before a flat's number     12 n cr 5 apt 2 b
//   6. Spell out what may be initials       12 n c r 5 a p t 2 b
//
// Step 3, in initials.stet, joins letters so that steps 2, 4 and 5 can recognize a word such as CR.
// But it has to guess where one short form ends and the next begins, so step 6 parts them again.
// A wrong guess then only matters if it changed one of those steps.
import text_search
import unicode
import ./address_terms { abbreviation, numbered_homes, numbered_roads, street_kinds }
import ./initials { has_vowel, max_initials, words_with_initials_joined }
import ./words { is_non_answer, is_separator, is_silent }

// 2B is 2 and B, as 2-B is.
fn with_numbers_apart(text: Str) -> Text {
  var spaced = "", was_digit = false
  for c in text.chars {
    if c.is_digit() != was_digit { spaced.push(' ') }
    spaced.push_char(c)
    was_digit = c.is_digit()
  }

  spaced
}

fn is_number(word: Str) -> Bool { word.bytes.all(byte => byte.is_digit()) }
fn has_street_kind(words: [Text]) -> Bool { words.any(word => street_kinds.has(word)) }

// Whether the next word belongs to these, as in County Road #5, Highway #9 and Apt 2 #B.
fn awaits_number(words: [Text]) -> Bool {
  match words {
    [.., "county" | "state" | "township" | "parish", "rd" | "hwy"] => true
    [.., "apt", flat] => not street_kinds.has(flat)  // Oak Flat Road is a street.
    ["hwy"] => true
    [house, "hwy"] => is_number(house)
    [.., last] => numbered_roads.has(last) or numbered_homes.has(last)
    [] => false
  }
}

// It may have no kind, as with Broadway and M-22. But Rose Cottage isn't the street if Oak St
// follows, and nor are a house's number and letter.
fn is_street_among(before: [Text], after: [Text]) -> Bool {
  if has_street_kind(before) { return true }
  is_named = before.any(word => word.size > 1 and not is_number(word))
    or (before.size > 2 and is_number(before[before.size - 1]))
  is_named and (is_number(before[0]) or not has_street_kind(after))
}

// Whether a flat starts at this word, though Apt wasn't written. A number needs no # after St or
// the like, so Forest Road #7 is still Forest Road 7, whether that's a flat or the road.
fn is_apt_implied(words: [Text], at: Size, has_hash: Bool) -> Bool {
  before = words[..at]
  previous = before.last() else return false
  is_marked = has_hash
    or (is_number(words[at]) and (street_kinds.has(previous) or previous is "floor" | "fl"))
  is_marked
    and words[at] != "apt"
    and not awaits_number(before)
    and is_street_among(before, words[at..])
}

// Steps 3 to 5. Step 2 uses them too, to read what comes before five digits.
fn address_words(folded: Str) -> List<Text> {
  var words = List<Text>(), after_hashes = List<Size>()
  for piece in with_numbers_apart(folded).split('#') {
    after_hashes.push(words.size)
    for written in words_with_initials_joined(piece) {
      words.push(abbreviation(written) else written)
    }
  }

  for at in reverse 0..words.size {
    if is_apt_implied(words, at, after_hashes.has(at)) { words.insert(at, "apt") }
  }

  words
}

fn trim_end_where(text: Str, is_trimmed: fn(Char) -> Bool) -> Str {
  var rest = text
  loop {
    kept = rest
    last = rest.next_back() else return kept
    if not is_trimmed(last) { return kept }
  }
}

// What's left of a text that ends in a number of just this length.
fn strip_digits(text: Str, count: Size) -> Str? {
  rest = trim_end_where(text, c => c.is_digit())
  if text.size - rest.size == count { rest } else { none }
}

// Whether a number that comes next says which home this is, as in Apt 10001, PO Box 12345 and
// 12 CR 33010. It never does after a comma, as in Rear Apt, 62704.
fn lacks_its_number(before: Str) -> Bool {
  phrase = before.cut_last(',').1 else before
  gap = phrase[trim_end_where(phrase, c => is_separator(c) or is_silent(c)).size..]
  if gap.has('#') or gap.contains("№") { return true }
  words = address_words(phrase)
  last = words.last() else return false
  is_unnamed_road = awaits_number(words) and words[..words.size - 1].all(word => is_number(word))
  numbered_homes.has(last) or is_unnamed_road
}

// What comes before the ZIP code, if the address ends in one.
fn strip_zip_code(folded: Str) -> Str? {
  var rest = trim_end_where(folded, c => is_separator(c) or is_silent(c))
  if strip_digits(rest, 4) is some(through_hyphen) {
    rest = through_hyphen
    if unicode.category(try rest.next_back()) != :dash_punctuation { return none }
  }

  before = trim_end_where(try strip_digits(rest, 5), is_silent)
  is_apart = before.is_empty() or trim_end_where(before, c => c.is_space() or c == ',') != before
  if is_apart and not lacks_its_number(before) { before } else { none }
}

// A longer word may be initials if it has no vowel, as with USFS. A long kind of street isn't,
// and as rosters are sorted by their keys, spelling it out would put Oak Blvd before Oak Bend.
fn may_be_initials(word: Str) -> Bool {
  (word.char_count() <= max_initials
      or (word.bytes.is_ascii() and not has_vowel(word) and not street_kinds.has(word)))
    and word.chars.all(c => unicode.is_lower(c))
}

fn with_initials_spelled_out(words: [Text]) -> Text {
  var key = ""
  for word in words {
    if may_be_initials(word) {
      for letter in word.chars { key.add("{letter} ") }
    } else {
      key.add("{word} ")
    }
  }

  _ = key.pop()
  key
}

// The key is empty if the text holds no address.
pub fn address_key(written: Str) -> Text {
  folded = text_search.fold(written)
  address = strip_zip_code(folded) else folded
  if is_non_answer(address) { return "" }
  with_initials_spelled_out(address_words(address))
}

expect address_key("12 North C. R. 5 #2B, 62704") == "12 n c r 5 a p t 2 b"
expect address_key("12 North Oak Street, Flat 2") == address_key(" 12 n. OAK st apt #2")
expect address_key("1/23 Oak St") != address_key("12/3 Oak St")
expect address_key("12 Oak St") != address_key("12A Oak St")
expect address_key(" - ") == ""

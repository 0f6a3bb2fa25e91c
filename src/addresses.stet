// Decides which spellings are one address. Typos aren't allowed for, because a neighbor's address
// looks just like a typo.
import text_search
import ./words { is_non_answer, plain_words }

table abbreviation(word: Str) -> Str? {
  "street"                        => "st"
  "road"                          => "rd"
  "avenue"                        => "ave"
  "lane"                          => "ln"
  "drive"                         => "dr"
  "court"                         => "ct"
  "place"                         => "pl"
  "boulevard"                     => "blvd"
  "north"                         => "n"
  "south"                         => "s"
  "east"                          => "e"
  "west"                          => "w"
  "northeast"                     => "ne"
  "northwest"                     => "nw"
  "southeast"                     => "se"
  "southwest"                     => "sw"
  "apartment" or "flat" or "unit" => "apt"
  else                            => none
}

// 2B is 2 and B, as 2-B is.
fn with_numbers_apart(text: Str) -> Text {
  var spaced = "", was_digit = false
  for c in text.chars {
    if c.is_digit() != was_digit { spaced.push(' ') }
    spaced.push_char(c)
    was_digit = c.is_digit()
  }

  spaced
}

// A word this short may be initials, so it's spelled out to make JFK the same as J.F.K.
const max_initials = 3

// The key is empty if the text holds no address.
pub fn address_key(address: Str) -> Text {
  if is_non_answer(address) { return "" }
  var parts = List<Text>()
  for written in plain_words(with_numbers_apart(text_search.fold(address))) {
    word = abbreviation(written) else written
    if word.size > max_initials or not word.bytes.all(byte => byte.is_letter()) {
      parts.push(word)
    } else {
      for letter in word.chars { parts.push("{letter}") }
    }
  }

  parts.join(" ")
}

expect address_key("12 North Oak Street, Flat 2") == address_key(" 12 n. OAK st apt #2")
expect address_key("1/23 Oak St") != address_key("12/3 Oak St")
expect address_key("12 Oak St") != address_key("12A Oak St")
expect address_key(" - ") == ""

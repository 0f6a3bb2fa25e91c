// Decides which spellings are one address. Typos aren't allowed for, because a neighbor's address
// looks just like a typo.
import ./words { plain_words }

table abbreviation(word: Str) -> Str? {
  "street"                        => "st"
  "road"                          => "rd"
  "avenue"                        => "ave"
  "lane"                          => "ln"
  "drive"                         => "dr"
  "court"                         => "ct"
  "place"                         => "pl"
  "boulevard"                     => "blvd"
  "north"                         => "n"
  "south"                         => "s"
  "east"                          => "e"
  "west"                          => "w"
  "apartment" or "flat" or "unit" => "apt"
  else                            => none
}

// The key is empty if the text holds no address.
pub fn address_key(address: Str) -> Text {
  var words = List<Text>()
  for word in plain_words(address) { words.push(abbreviation(word) else word) }
  words.join(" ")
}

expect address_key("12 North Oak Street, Flat 2") == address_key(" 12 n. OAK st apt #2")
expect address_key("1/23 Oak St") != address_key("12/3 Oak St")
expect address_key("12 Oak St") != address_key("12A Oak St")
expect address_key(" - ") == ""

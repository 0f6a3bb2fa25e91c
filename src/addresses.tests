test "a number and the letters beside it may be joined in any way" {
  gap = each("-", " ", "/", ".", " - ", " #")
  expect address_key("12{gap}A Oak St") == address_key("12A Oak St")
  expect address_key("1 Oak St Apt{gap}2{gap}B") == address_key("1 Oak St Apt 2B")
  expect address_key("1 Oak St Apt B{gap}2") == address_key("1 Oak St Apt B2")
}

test "initials may be joined in any way" {
  gap = each(".", ". ", " ", "-")
  expect address_key("P{gap}O{gap}Box 7") == address_key("PO Box 7")
  expect address_key("12A J{gap}F{gap}K Blvd N{gap}W") == address_key("12A JFK Blvd NW")
  expect address_key("1 Oak St North{gap}west") == address_key("1 Oak St Northwest")
}

test "an apostrophe of any shape is ignored, as is what can't be seen" {
  mark = each("'", "’", "‘", "ʼ", "´", "`", "\u{200b}", "\u{200e}", "\u{feff}")
  expect address_key("1 St Mary{mark}s Rd") == address_key("1 St Marys Rd")
}

data Home { house: u8, letter: u8, flat: u8 }

fn Home.parts(self) -> (u8, Str, u8) { (@house, ["", "A", "B"][@letter % 3], @flat) }

test "neighbors are never one address" (a: Home, b: Home) {
  gap = each("/", "-", " ")
  keys = [a.parts(), b.parts()].map(
    ((house, letter, flat)) => address_key("{flat}{gap}{house}{letter} Oak St")
  )
  expect (keys[0] == keys[1]) == (a.parts() == b.parts())
}

test "a direction isn't run into a street's name" {
  expect address_key("1 S Park St") != address_key("1 Spark St")
  expect address_key("1 N Ash St") != address_key("1 Nash St")
}

// Each row is the spellings of one thing, with | between them.
const streets: List<Text> = [
  "Oak Street|Oak St.",
  "Oak Terrace|Oak Ter",
  "Oak Circle|Oak Cir",
  "Oak Highway|Oak Hwy",
  "Oak Parkway|Oak Pkwy",
  "Oak Square|Oak Sq",
  "Oak Trail|Oak Trl",
  "Oak Crescent|Oak Cres",
  "Oak Avenue|Oak Ave|Oak Av",
  "Oak Road|Oak Rd",
  "Oak Street East|Oak St E",
  "Oak St Northwest|Oak St N.W.",
  "Oak St Extension",
  "Oak Way",
  "Oak Flat Road",
  "Oak",
  "Broadway",
  "The Crescent",
  "West 5th Street|W 5th St",
  "St Marys Road",
  "State Street",
  "North Road",
  "Avenue B",
  "M-22",
  "County Road",
  "County Road 5|County Rd #5",
  "County Road 2|County Road # 2",
  "Route 9|Route #9",
  "Route 9B",
  "Highway 9|Hwy #9",
  "State Highway 9|State Hwy #9",
  "U.S. Highway 9|US Hwy #9",
  "Forest Road 7|Forest Road #7",
  "C.R. 5|CR #5|C.R. #5",
  "Oak St 2nd Floor",
  "Oak St Floor 3|Oak St Floor #3",
  "Oak St Building 1|Oak St Building #1",
]

const flats: List<Text> = [
  "",
  " Apt 2| #2|, # 2|#2| Apt #2| Flat 2| ＃2",
  " Apt 3| #3",
  " Apt 23| #23",
  " Apt B| #B| Unit #b",
  " Apt E| #E",
  " Apt NW| #N.W.",
  " Apt 2B| #2-B| Apt 2 #B",
  " Apt E2| #E2",
]

fn spellings(row: Str) -> List<Text> { row.split('|').map(spelling => "{spelling}") }

test "two addresses are one just when their streets and flats are" {
  var homes = Map<Text, Text>()
  for street in streets {
    for flat in flats {
      home = "12 {street.cut('|').0}{flat.cut('|').0}"
      homes[address_key(home)] = homes.get(address_key(home)) else home
      for written in spellings(street).flat_map(name => spellings(flat).map(end => name + end)) {
        // Here a # gives the road's own number.
        if street == "County Road" and not written.contains("Apt") { continue }
        expect (written, homes.get(address_key("12 {written}"))) == (written, home)
      }
    }
  }
}

test "a # that isn't a flat's is only punctuation" {
  address = each(
    "#12 Oak St",
    "#2, 12 Oak St",
    "12 #A Broadway",
    "Apt 2, #12 Oak St",
    "Rose Cottage, #12 Oak St",
    "County Road #5",
    "12 County Road #B",
    "P.O. Box #7",
    "R.R. #2 Box #7",
    "12 Oak St Suite #200",
    "12 Oak St Lot #B",
    "12 Oak St #Apt 2",
    "12 Oak St #",
  )
  expect address_key(address) == address_key(address.replace("#", " "))
}

test "a number straight after the street is a flat's, with or without a #" {
  expect address_key("12 Oak St {each("2", "#2")}") == address_key("12 Oak St Apt 2")
}

test "a town after the flat isn't taken for the street" {
  (street, town) = (each("12 Broadway", "Rose House, 12 Oak St"), each("St Paul", "Hartford CT"))
  expect address_key("{street} #B, {town}") == address_key("{street} Apt B, {town}")
}

test "a ZIP code at the end of any address is ignored" {
  zip_code = each(" 62704", ", 62740", ",00501", " 62704-1234", ", 62704-0000.")
  town = each("", ", Springfield, IL", " Miami FL", ", Hartford CT")
  for street in streets.flat_map(spellings) {
    for flat in flats.flat_map(spellings) {
      address = "12 {street}{flat}{town}"
      expect (address, address_key(address + zip_code)) == (address, address_key(address))
    }
  }
}

test "a ZIP code is ignored however it was typed, and whatever punctuation is after it" {
  before = each(" ", ",", " , ", ". ", " - ", "\t", "\r\n", "\u{a0}", "，", " \u{200e}")
  zip_code = each("62704", "62704-1234", "62704–1234", "６２７０４")
  after = each("", " ", ".", ",", " - ", "-", ").", " #", "’", "\u{200b}")
  expect address_key("12 Oak St{before}{zip_code}{after}") == address_key("12 Oak St")
}

test "after a comma, a ZIP code never changes an address" (text: Text) {
  address = text + each("x", " Apt", " Box", " 2", "x #")
  expect address_key("12 {address}, 62704") == address_key("12 {address}")
}

test "only the last of two ZIP codes is ignored" {
  expect address_key("12 62704 #, 62704") == "12 62704"
  expect address_key("12 62704 #") == "12"
}

test "a number at the end that isn't shaped like a ZIP code tells addresses apart" {
  end = each(
    " 6270",
    " 627041",
    " 627041234",
    " 62704-123",
    " 62704-12345",
    " 162704-1234",
    " 6270-1234",
    " 1234-62704",
    " 62704 1234",
    " 62704/1234",
    " 62704A",
    " 62704 USA",
    " IL62704",
    "-62704",
    " (62704)",
  )
  address = "12 Oak St, Salem{end}"
  expect address_key(address) != address_key(address.replace("6", "7"))
}

test "five digits that aren't at the end tell addresses apart, and so does a town" {
  expect address_key("10250 Oak St 62704") != address_key("10252 Oak St 62704")
  expect address_key("12 Oak St 10001, 62704") == address_key("12 Oak St Apt 10001")
  expect address_key("12 Oak St, Salem 62704") != address_key("12 Oak St 62704")
}

test "a flat's or a box's number isn't a ZIP code, though one may follow it" {
  home = each(
    "12 Oak St Apt ",
    "12 Oak St, Apartment ",
    "12 Oak St Apt. ",
    "12 Oak St Apt No. ",
    "12 Oak St Apt B-",
    "12 Broadway Flat ",
    "12 Oak St UNIT: ",
    "12 Oak St #",
    "12 Oak St, # ",
    "12 Oak St № ",
    "12 Oak St Suite ",
    "12 Oak St Room ",
    "12 Oak St Lot ",
    "P.O. Box ",
    "RR 2, Box ",
    "12 CR ",
    "12 Highway ",
    "Route ",
  )
  key = address_key("{home}10001")
  expect key != address_key("{home}10002") and key != address_key(home)
  expect key == address_key("{home}10001{each(" 62704", ", 62704-1234")}")
}

test "a five-digit flat is one flat, however it's marked" {
  expect address_key("12 Oak St {each("#", "# ", "Unit ")}10001")
    == address_key("12 Oak St Apt 10001")
}

test "a word that could have a number doesn't always take the ZIP code" {
  (address, gap) = each(("12 Oak St Rear Apt", ", "), ("12 Oak Cr", " "), ("12 Star Route", " "))
  expect address_key("{address}{gap}62704") == address_key(address)
}

test "a ZIP code is no address, alone or with a placeholder" {
  expect address_key(each("", " ", ", ", "? ", "N/A ", "Unknown, ") + each("62704", "62704-1234."))
    == ""
}

test "R.R. is RR" {
  expect address_key("12 Oak Rd, R.R. #2") == address_key("12 Oak Rd, RR #2")
}

// Each bit of `spaces` puts a space after one period.
fn with_periods(letters: Str, spaces: Int) -> Text {
  var written = ""
  for at, letter in letters.char_list() {
    written.add(if ((spaces >> at) & 1) == 1 { "{letter}. " } else { "{letter}." })
  }

  written
}

// A short form with and without its periods. One of over three letters is spaced evenly, since
// U.S. F.S. is two short forms, as N.Y. N.Y. is.
fn punctuations(letters: Str) -> List<Text> {
  var written: List<Text> = [letters]
  for spaces in 0..8 {
    if letters.char_count() > 3 and spaces is not 0 | 7 { continue }
    dotted = with_periods(letters, spaces)
    written.push_unique(dotted.trim())
    written.push_unique(dotted.trim().trim_suffix("."))
  }

  written
}

// The words in capitals are short forms.
const with_short_forms: List<Text> = [
  "12 CR",
  "RR",
  "12 SR",
  "12 FM",
  "12 RT",
  "12 Old SR",
  "12 Oak Rd, RR",
  "12a CR",
  "12 N CR",
  "12 S RR",
  "12 SW CR",
  "12 NCR",
  "12 CR M",
  "12 CR NW",
  "12 US",
  "12 US Hwy",
  "12 SR T",
  "12 Oak St PMB",
  "12 Oak St NW PMB",
  "12 Oak St Apt B PMB",
  "12 Oak St Apt NW",
  "12 Oak St STE",
  "12 Oak St APT",
  "12 Oak ST",
  "12 Oak AV",
  "12 Oak BLVD",
  "PO Box",
  "POB",
  "12 Oak St NW PO Box",
  "12 JFK",
  "12a JFK Blvd",
  "12 N MLK Blvd",
  "12 NE MLK Blvd",
  "12 MLK NE",
  "12 MLK S",
  "12 E MLK Blvd",
  "12 A JFK Blvd",
  "12 NASA Pkwy",
  "12 N B",
  "12 USFS Rd",
  "12a USFS Rd",
  "12 N USMC Rd",
  "12 Oak St NW, DC",
  "12 Oak St, NY, NY",
  "12 Oak St, NY, USA",
  "12 Oak St, Hartford CT",
  "12 Oak St, США",
]

test "periods in its short forms never change an address, whatever comes after them" {
  address = each(with_short_forms)
  var written: List<Text> = [""]
  for word in address.replace(",", " ,").words() {
    is_short_form = word.char_list().all(c => unicode.is_upper(c))
    ways: List<Text> = if is_short_form { punctuations(word) } else { [word] }
    written = written.flat_map(start => ways.map(way => "{start} {way}"))
  }

  for end in ["", " 5", " #2", " #B", " Apt 2", " 33010", " #33010", ", 62704", " 33010, 62704"] {
    for start in written {
      expect (start + end, address_key(start + end)) == (start + end, address_key(address + end))
    }
  }
}

type Initials = List<u8> where 1 <= it.size <= 5

test "any two short forms read just as they do without their periods" (
  first: Initials,
  second: Initials,
) {
  forms =
    [first, second].map(picks => picks.map(pick => "{Char("CRSPMBNWOA"[pick % 10])}").join(""))
  gap = if forms.join("") == "SPC" { "" } else { " " }  // S. P.C. is one short form, for Space.
  (start, end) = (each("12", "12 Oak St"), each(" Rd", " #2", " 33010"))
  expect address_key("{start} {with_periods(forms[0], 0)} {with_periods(forms[1], 0)}{end}")
    == address_key("{start} {forms[0]}{gap}{forms[1]}{end}")
}

test "periods don't matter between initials that are spaced" {
  address =
    each("12 C. R. 33010", "12 Oak Rd, R. R. #2", "12 J. F. K. #2", "1 Oak St P. M. B. 10001")
  expect address_key(address) == address_key(address.replace(".", ""))
}

// The words that mean something in an address.

pub table abbreviation(word: Str) -> Str? {
  "street"                        => "st"
  "road"                          => "rd"
  "avenue" or "av"                => "ave"
  "lane"                          => "ln"
  "drive"                         => "dr"
  "court"                         => "ct"
  "place"                         => "pl"
  "boulevard"                     => "blvd"
  "terrace"                       => "ter"
  "circle"                        => "cir"
  "highway"                       => "hwy"
  "parkway"                       => "pkwy"
  "square"                        => "sq"
  "trail"                         => "trl"
  "crescent"                      => "cres"
  "north"                         => "n"
  "south"                         => "s"
  "east"                          => "e"
  "west"                          => "w"
  "northeast"                     => "ne"
  "northwest"                     => "nw"
  "southeast"                     => "se"
  "southwest"                     => "sw"
  "apartment" or "flat" or "unit" => "apt"
  else                            => none
}

pub const directions: List<Text> = ["n", "s", "e", "w", "ne", "nw", "se", "sw"]

pub const street_kinds: List<Text> = [
  "st", "rd", "ave", "ln", "dr", "ct", "pl", "blvd", "ter", "cir", "hwy", "pkwy", "sq", "trl",
  "cres", "way",
]

// These are often written with periods, as C.R. is for a county road.
const road_initialisms: List<Text> = ["cr", "rr", "sr", "fm"]
const home_initialisms: List<Text> = ["pmb"]
pub const initialisms = road_initialisms + home_initialisms + ["po"]

// A # after one of these gives its number, as in Route #9.
pub const numbered_roads = road_initialisms + ["route", "rte", "rt", "interstate"]

// So does one after these, as in PO Box #7. Five digits there aren't a ZIP code.
pub const numbered_homes = home_initialisms + [
  "apt", "box", "suite", "ste", "room", "rm", "building", "bldg", "block", "lot", "space", "spc",
  "trailer", "no", "number",
]

pub const keywords = street_kinds + numbered_roads + numbered_homes

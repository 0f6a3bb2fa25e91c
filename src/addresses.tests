test "a number and the letters beside it may be joined in any way" {
  gap = each("-", " ", "/", ".", " - ", " #")
  expect address_key("12{gap}A Oak St") == address_key("12A Oak St")
  expect address_key("1 Oak St Apt{gap}2{gap}B") == address_key("1 Oak St Apt 2B")
  expect address_key("1 Oak St Apt B{gap}2") == address_key("1 Oak St Apt B2")
}

test "so may initials" {
  gap = each(".", ". ", " ", "-")
  expect address_key("P{gap}O{gap}Box 7") == address_key("PO Box 7")
  expect address_key("12A J{gap}F{gap}K Blvd N{gap}W") == address_key("12A JFK Blvd NW")
  expect address_key("1 Oak St North{gap}west") == address_key("1 Oak St Northwest")
}

test "an apostrophe of any shape is ignored, as is what can't be seen" {
  mark = each("'", "’", "‘", "ʼ", "´", "`", "\u{200b}", "\u{200e}", "\u{feff}")
  expect address_key("1 St Mary{mark}s Rd") == address_key("1 St Marys Rd")
}

data Home { house: u8, letter: u8, flat: u8 }

fn Home.parts(self) -> (u8, Str, u8) { (@house, ["", "A", "B"][@letter % 3], @flat) }

test "neighbors are never one address" (a: Home, b: Home) {
  gap = each("/", "-", " ")
  keys = [a.parts(), b.parts()].map(
    ((house, letter, flat)) => address_key("{flat}{gap}{house}{letter} Oak St")
  )
  expect (keys[0] == keys[1]) == (a.parts() == b.parts())
}

test "a direction isn't run into a street's name" {
  expect address_key("1 S Park St") != address_key("1 Spark St")
  expect address_key("1 N Ash St") != address_key("1 Nash St")
}

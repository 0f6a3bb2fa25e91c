fn placing(anchor: Str, person: Str) -> Placing {
  Placing { anchor: read_relationship(anchor), person: read_relationship(person) }
}

test "relationships are read as people write them" {
  expect read_relationship(each("Son", "step-daughter", "adopted child")) == :child
  expect read_relationship("Mother-in-law") == :parent_in_law
  expect read_relationship(each("", "lodger", "step")) is none
}

test "a father is found whoever filled in the form" {
  // The mother is the anchor.
  by_father = placing("wife", "self")
  expect compare(by_father, placing("self", "husband")) == :agrees
  expect compare(by_father, placing("mother", "father")) == :agrees
}

test "a father and son who each filled in a form conflict" {
  expect compare(placing("wife", "self"), placing("mother", "self")) == :conflicts
}

test "being of one generation isn't agreement" {
  expect compare(placing("self", "son"), placing("self", "nephew")) == :unknown
  expect compare(placing("self", "lodger"), placing("self", "lodger")) == :unknown
}

test "the table of relatives keeps to the generations" {
  anchor = each(Relationship.all)
  person = each(Relationship.all)
  if relative_to(anchor, person) is some(role) {
    expect role.generation == person.generation - anchor.generation
  }
}

test "anchors that disagree cancel out" {
  expect majority([]) == :unknown
  expect majority([:agrees, :conflicts]) == :unknown
  expect majority([:agrees, :conflicts, :agrees]) == :agrees
  expect majority([:unknown, :conflicts]) == :conflicts
}

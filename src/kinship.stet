// A return gives each person's relationship to whoever filled it in, so one woman can be "wife" on
// one return and "mother" on the next. They're compared through an anchor, which is some other
// person who has been found on both returns.
import ./words { plain_words }

pub table Relationship | generation: Int {
  respondent           | 0
  spouse               | 0
  sibling              | 0
  sibling_in_law       | 0
  cousin               | 0
  parent               | 1
  parent_in_law        | 1
  aunt_or_uncle        | 1
  grandparent          | 2
  child                | -1
  child_in_law         | -1
  niece_or_nephew      | -1
  grandchild           | -2
}

table relationship_named(word: Str) -> Relationship? {
  "self" or "respondent" or "householder" or "head" => :respondent
  "spouse" or "wife" or "husband" or "partner" => :spouse
  "sibling" or "sister" or "brother"           => :sibling
  "siblinginlaw" or "sisterinlaw" or "brotherinlaw" => :sibling_in_law
  "cousin"                                     => :cousin
  "parent" or "mother" or "father"             => :parent
  "parentinlaw" or "motherinlaw" or "fatherinlaw" => :parent_in_law
  "aunt" or "uncle"                            => :aunt_or_uncle
  "grandparent" or "grandmother" or "grandfather" => :grandparent
  "child" or "daughter" or "son"               => :child
  "childinlaw" or "daughterinlaw" or "soninlaw" => :child_in_law
  "niece" or "nephew"                          => :niece_or_nephew
  "grandchild" or "granddaughter" or "grandson" => :grandchild
  else                                         => none
}

// "Step-daughter" is daughter, and "Son in law" is soninlaw.
pub fn relationship_word(text: Str) -> Text {
  word = plain_words(text).join("")
  word.trim_prefix("step").trim_prefix("adopted").trim_prefix("foster").trim_prefix("half")
}

// Returns none for an answer that doesn't place someone in the family, such as "lodger".
pub fn read_relationship(text: Str) -> Relationship? { relationship_named(relationship_word(text)) }

// What `person` most likely is to `anchor`, given what each is to the respondent.
table relative_to(anchor: Relationship, person: Relationship) -> Relationship? {
  :respondent                | :respondent                         => none
  :respondent                | _                                   => person
  :spouse                    | :respondent                         => :spouse
  :spouse                    | :child or :grandchild or :child_in_law or :niece_or_nephew => person
  :spouse                    | :parent                             => :parent_in_law
  :spouse                    | :parent_in_law                      => :parent
  :spouse                    | :sibling                            => :sibling_in_law
  :child                     | :respondent or :spouse              => :parent
  :child                     | :child                              => :sibling
  :child                     | :parent or :parent_in_law           => :grandparent
  :child                     | :sibling or :sibling_in_law         => :aunt_or_uncle
  :parent                    | :respondent or :sibling             => :child
  :parent                    | :parent                             => :spouse
  :parent                    | :spouse                             => :child_in_law
  :parent or :parent_in_law  | :child                              => :grandchild
  :parent_in_law             | :respondent                         => :child_in_law
  :parent_in_law             | :spouse                             => :child
  :sibling                   | :respondent                         => :sibling
  :sibling                   | :sibling or :parent or :grandparent => person
  :sibling                   | :spouse                             => :sibling_in_law
  :sibling                   | :child                              => :niece_or_nephew
  :grandparent               | :respondent or :sibling             => :grandchild
  :grandchild                | :respondent or :spouse              => :grandparent
  :child_in_law              | :respondent or :spouse              => :parent_in_law
  :aunt_or_uncle             | :respondent or :sibling             => :niece_or_nephew
  :niece_or_nephew           | :respondent or :spouse              => :aunt_or_uncle
  :sibling_in_law or :cousin | :respondent                         => anchor
  _                          | _                                   => none
}

// From the strongest to the weakest.
pub type Kinship = agrees | unknown | conflicts

// The relationships that one return gives to the anchor and to the person in question.
pub data Placing { anchor: Relationship?, person: Relationship? }

// Only a difference of generation is a conflict, since families are more varied than `relative_to`.
pub fn compare(first: Placing, second: Placing) -> Kinship {
  // Two people of different generations never agree, and nothing is made of a blank.
  claim if result != :unknown {
    (first.anchor, first.person) is (some(anchor), some(person))
      and (second.anchor, second.person) is (some(other_anchor), some(other))
      and (result == :agrees)
        == (person.generation - other.generation == anchor.generation - other_anchor.generation)
  }

  (some(anchor), some(person)) = (first.anchor, first.person) else return :unknown
  (some(other_anchor), some(other)) = (second.anchor, second.person) else return :unknown
  if person.generation - anchor.generation != other.generation - other_anchor.generation {
    return :conflicts
  }

  role = relative_to(anchor, person)
  if role is not none and role == relative_to(other_anchor, other) { :agrees } else { :unknown }
}

// Each anchor has a vote, as an anchor's own relationship may be the wrong one.
pub fn majority(votes: [Kinship]) -> Kinship {
  claim result == :unknown or votes.has(result)

  lead = votes.count(vote => vote == :agrees) - votes.count(vote => vote == :conflicts)
  if lead > 0 { :agrees } else if lead < 0 { :conflicts } else { :unknown }
}

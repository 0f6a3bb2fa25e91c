// Common English and Spanish short forms of given names.

// Each line is a full name and its other forms. A short form may belong to several lines.
const families: List<Text> = [
  "abigail abby",
  "alejandro alex",
  "alexander alex",
  "alexandra alex sandra sandy",
  "andrew andy drew",
  "anthony tony",
  "antonio tony",
  "barbara barb",
  "benjamin ben",
  "catherine katherine kathryn cathy kathy kate katie",
  "charles charlie chuck",
  "christina chris tina",
  "christine chris",
  "christopher chris",
  "daniel dan danny",
  "david dave",
  "deborah deb debbie",
  "donald don",
  "dorothy dot",
  "edward ed eddie ted",
  "elizabeth beth betsy betty liz lizzie",
  "francisco paco pancho",
  "frederick fred",
  "gregory greg",
  "guadalupe lupe",
  "henry hank harry",
  "jacob jake",
  "james jamie jim jimmy",
  "jeffrey geoffrey jeff",
  "jennifer jen jenny",
  "jessica jess",
  "john jack johnny",
  "jonathan jon",
  "jose pepe",
  "joseph joe joey",
  "joshua josh",
  "kenneth ken",
  "kimberly kim",
  "lawrence larry",
  "margaret maggie meg peggy",
  "matthew matt",
  "michael mick mike",
  "nicholas nick",
  "patricia pat patty trish",
  "patrick pat",
  "peter pete",
  "rebecca becky",
  "richard dick rich rick",
  "robert bob bobby rob robbie",
  "ronald ron",
  "samantha sam",
  "samuel sam",
  "stephen steven steve",
  "susan sue susie",
  "theodore ted theo",
  "thomas tom tommy",
  "timothy tim",
  "victoria vicky",
  "william bill billy will",
]

const families_by_name = index_families()

fn index_families() -> Map<Text, List<Int>> {
  var index = Map<Text, List<Int>>()
  for number, family in families {
    for name in family.words() { index.get_or_insert(name, []).push(number) }
  }

  index
}

// Two lower-case names are forms of one name if their lists share a number.
pub fn families_of(name: Str) -> List<Int> { families_by_name.get(name) else [] }

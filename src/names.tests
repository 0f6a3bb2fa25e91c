// Reads a name that's written as "given names/family name".
fn name(text: Str) -> Name {
  (given, family) = text.cut('/')
  Name(given, family else "")
}

fn likeness(a: Str, b: Str) -> NameLikeness {
  expect compare(name(a), name(b)) == compare(name(b), name(a))
  compare(name(a), name(b))
}

test "case, accents, spacing, titles and a left-out middle name make no difference" {
  expect likeness("JOSÉ/O'Brien", "jose/OBrien") == :same
  expect likeness("Mary Ann/De Luca", "Maryann/Deluca") == :same
  expect likeness("Dr. John/Smith", "John Paul/Smith") == :same
  expect likeness("John P./Smith", "John Paul/Smith") == :same
  expect likeness("Sukarno/", "Sukarno/") == :same
  expect likeness("伟/王", "伟/王") == :same
}

test "typos, nicknames, half a family name and swapped boxes are close" {
  expect likeness("John/Smith", each("Jhon/Smith", "Jon/Smyth", "Smith/John", "Smyth/Jon"))
    == :close
  expect likeness("Margaret/Smith", "Peggy/Smith") == :close
  expect likeness("Ana/Garcia", "Ana/García-López") == :close
}

test "an initial or another family name is a partial match" {
  expect likeness("Mary/Smith", each("M./Smith", "Mary/Jones", "Mary/")) == :partial
  expect likeness("J/Smith", "J/Smith") == :partial
}

test "names that siblings could have aren't taken for typos" {
  expect likeness("Mario/Rossi", "Maria/Rossi") == :confusable
  expect likeness("Daniel/Rossi", "Daniela/Rossi") == :confusable
  expect likeness("Jayden/Lee", "Kayden/Lee") == :confusable
  expect likeness("Tim/Lee", "Tom/Lee") == :confusable
  expect likeness("Min-jun/Kim", "Min-jae/Kim") == :confusable
}

test "a short name that's mistyped on both returns is still alike" {
  expect likeness("Mayr/Rossi", "Mray/Rossi") == :confusable
  expect likeness("Rtuh/Patel", "Ruht/Patel") == :confusable
}

test "other given names share only the family name" {
  expect likeness("John/Smith", each("Mary/Smith", "K/Smith", "/Smith")) == :family_only
  expect likeness("Samuel/Smith", "Samantha/Smith") == :family_only
  expect likeness("John/Smith", "Mary/Jones") == :different
}

test "a placeholder isn't a name" {
  expect not Name(each("", "?", "Unknown", "N/A", "Mr", "Child 2"), "Smith").has_given_name()
}

test "a suffix is found in either box" {
  expect name(each("John Jr./Smith", "John/Smith, Jr", "John/Smith II")).suffix == :junior
  expect name("Junior/Senior").suffix is none
  expect likeness("John/Smith Sr", "John/Smith") == :same
}

test "any two names compare the same way round" (a: Text, b: Text) { _ = likeness(a, b) }

// Few letters, so that two words are often a letter apart.
type Letters = List<u8> where 2 <= it.size <= 5

fn spelled(letters: Letters) -> Text { letters.map(letter => ["a", "o", "n"][letter % 3]).join("") }

test "words that tell two first names apart do so anywhere in a given name" (
  first: Letters,
  second: Letters,
) {
  (word, other) = (spelled(first), spelled(second))
  if likeness("{word}/Ruiz", "{other}/Ruiz") is :same | :close { return }
  before = each("Maria", "Maria del", "Maria de los")
  after = each("", "Luz")
  expect likeness("{before} {word} {after}/Ruiz", "{before} {other} {after}/Ruiz") == :confusable
}

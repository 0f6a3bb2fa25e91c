import ./samples { entries_of }

fn verdict(a: Str, b: Str, kinship: Kinship = :unknown) -> Verdict {
  entries = entries_of(["A,{a}", "B,{b}"])
  Evidence { ..Evidence.of(entries[0], entries[1]), kinship }.verdict()
}

test "a name needs a birth date, an age or a relationship beside it" {
  expect verdict("John,Smith", each("John,Smith", "John,Smith,1970-05-06")) == :doubtful
  expect verdict(
    "John,Smith,1970-05-06",
    each("Jhon,Smith,1970-05-06", "John,Smith,1970-06-05", "Jon,Smith,,59", "John,Smith,,60"),
  ) == :one_person
  expect verdict("John,Smith", "John,Smith", :agrees) == :one_person
  expect verdict("John,Smith", "Jon,Smith", :agrees) == :doubtful
}

test "weaker likenesses need the relationship to agree" {
  other = each("Mary,Jones,1970-05-06", "M,Smith,,59", "Mary,Smith,,62", "Marry,Smith,,60")
  expect verdict("Mary,Smith,1970-05-06", other) == :doubtful
  expect verdict("Mary,Smith,1970-05-06", other, :agrees) == :one_person
}

test "a father and son are told apart by age, suffix or generation" {
  expect verdict("John,Smith,,59", "John,Smith,,30", each(Kinship.all)) == :two_people
  expect verdict("John,Smith Sr", "John,Smith Jr", each(Kinship.all)) == :two_people
  expect verdict("John,Smith", "John,Smith", :conflicts) == :two_people
}

test "twins aren't merged" {
  expect verdict(
    "Mario,Rossi,2020-01-02",
    each("Maria,Rossi,2020-01-02", "Luca,Rossi,,10"),
    :agrees,
  ) == :doubtful
  expect verdict("Mario,Rossi,2020-01-02,,,m", "Maria,Rossi,2020-01-02,,,f") == :two_people
}

test "a husband and wife with like names and ages are two people" {
  expect verdict("John,Smith,1975-07-19,,,m", "Joan,Smith,1975-11-02,,,f") == :two_people
}

test "evidence that points both ways is doubtful" {
  expect verdict("Sam,Lee,,20,,m", "Sam,Lee,,20,,f") == :doubtful
  expect verdict("Sam,Lee,,20", "Sam,Lee,,20", :conflicts) == :doubtful
  expect verdict("Sam,Lee Sr,1970-05-06", "Sam,Lee Jr,1970-05-06") == :doubtful
}

test "a better name and a better birth date don't beat each other" {
  by_name = Evidence { name: :same, birth: :same_age }
  by_birth = Evidence { name: :close, birth: :same_date }
  expect not by_name.beats(by_birth) and not by_birth.beats(by_name) and not by_name.beats(by_name)
  expect Evidence { ..by_name, kinship: :agrees }.beats(by_name)
}

test "part of a name and one birth are reviewed, unless two written sexes differ" {
  (name, birth) = (each("Tom,Novak", "T,Lee"), each("2020-05-05,", ",9"))
  (sex, other) = (each("", "M"), each("", "F", "x"))
  expect verdict(
    "Tom,Lee,2020-05-05,,son,{sex}",
    "{name},{birth},mother,{other}",
    each(Kinship.all),
  ) == if sex == "M" and other == "F" { :two_people } else { :doubtful }
}

test "implied sexes still tell apart those who have less in common" {
  other = each(
    "Maria,Lee,2020-05-05,",
    "Alice,Lee,2020-05-05,",
    "Mario,Novak,,10",
    "Mario,Novak,,",
    "Mario,Novak Sr,,9",
  )
  expect verdict("Mario,Lee Jr,2020-05-05,,son", "{other},daughter") == :two_people
}

// Weighs whether two entries are one person.
import ./births { BirthLikeness }
import ./kinship { Kinship }
import ./names { NameLikeness }
import ./returns { Entry, Sex }

pub data Evidence {
  name: NameLikeness,
  birth: BirthLikeness,
  kinship: Kinship = :unknown,
  sexes_differ: Bool = false,  // Whether they were written, or implied by a relationship.
  written_sexes_differ: Bool = false,
  suffixes_differ: Bool = false,
}

pub type Verdict = one_person | doubtful | two_people

// Leaves the kinship unknown, since that depends on who else the two returns have in common.
pub fn Evidence.of(a: Entry, b: Entry) -> Evidence {
  // A birth only counts as support if both entries give an age, and the two are close.
  claim if result.birth.is_support {
    a.birth is some(first) and b.birth is some(second) and -3 <= first.age - second.age <= 3
  }

  claim result.kinship == :unknown

  Evidence {
    name: names.compare(a.name, b.name),
    birth: births.compare(a.birth, b.birth),
    sexes_differ: are_opposite(a.sex(), b.sex()),
    written_sexes_differ: are_opposite(a.written_sex, b.written_sex),
    suffixes_differ: suffixes_differ(a, b),
  }
}

fn are_opposite(a: Sex?, b: Sex?) -> Bool { a is not none and b is not none and a != b }

pub fn suffixes_differ(a: Entry, b: Entry) -> Bool {
  a.name.suffix is some(suffix) and b.name.suffix is some(other) and suffix != other
}

table weigh(name: NameLikeness, birth: BirthLikeness, kinship: Kinship) -> Verdict {
  :different                   | _                           | _          => :two_people
  _                            | :different                  | _          => :two_people
  // These are twins, or one person who goes by two names.
  :family_only or :shared_word | :same_date or :same_age     | _          => :doubtful
  :family_only or :shared_word | _                           | _          => :two_people
  :confusable                  | :rough_age or :unclear      | _          => :two_people
  :partial                     | :unclear                    | _          => :two_people
  // Relationships are often given backwards, so a conflict doesn't outweigh a full birth date.
  :same or :close              | :same_date                  | _          => :one_person
  _                            | :unknown or :unclear        | :conflicts => :two_people
  _                            | _                           | :conflicts => :doubtful
  :same or :close              | :mistyped_date or :same_age | _          => :one_person
  :same                        | :next_age                   | _          => :one_person
  :same                        | :rough_age or :unknown      | :agrees    => :one_person
  :close                       | :next_age                   | :agrees    => :one_person
  :partial                     | :same_date or :same_age     | :agrees    => :one_person
  _                            | _                           | _          => :doubtful
}

// Whether different sexes show two people, and aren't just cause for doubt.
fn Evidence.do_sexes_settle_it(self) -> Bool {
  match (@name, @birth) {
    (:same | :close, _) => @birth == :unclear
    // A relationship that's given backwards, as "mother" for her son, implies the wrong sex.
    (:partial, :same_date | :same_age) => @written_sexes_differ
    else => true
  }
}

pub fn Evidence.verdict(self) -> Verdict {
  // A matching name alone never merges two people.
  claim if result == :one_person {
    @birth.is_support or (@birth == :unknown and @kinship == :agrees)
  }

  // Nor does anything else, if the names don't match.
  claim if result == :one_person { @name is :same | :close | :partial }

  // Nor are a man and a woman merged, even if only their relationships say so.
  claim if @sexes_differ { result != :one_person }

  // Nor is a name ignored.
  claim if self == Evidence { name: :same, birth: :unknown } { result == :doubtful }

  // A plain duplicate is always recognized.
  claim if @name == :same and @birth == :same_date and not @sexes_differ and not @suffixes_differ {
    result == :one_person
  }

  verdict = weigh(@name, @birth, @kinship)
  if verdict == :two_people { return verdict }
  if @suffixes_differ and @birth != :same_date { return :two_people }
  if @sexes_differ and @do_sexes_settle_it() { return :two_people }
  if @suffixes_differ or @sexes_differ { :doubtful } else { verdict }
}

// Matching relies on this to drop most pairs before it looks at relationships.
claim every evidence: Evidence {
  if Evidence { ..evidence, kinship: :unknown }.verdict() == :two_people {
    evidence.verdict() == :two_people
  }
}

// Whether something other than their names shows that these are two people.
pub fn Evidence.tells_apart(self) -> Bool {
  claim result
    == (@birth == :different
      or (@suffixes_differ and @birth != :same_date)
      or (@sexes_differ and @birth == :unclear)
      or (@kinship == :conflicts and @birth is :unknown | :unclear))

  Evidence { ..self, name: :same }.verdict() == :two_people
}

// Whether nothing speaks against one person, though there may be too little that speaks for it.
pub fn Evidence.is_consistent(self) -> Bool {
  match @verdict() {
    :one_person => true
    :two_people => false
    :doubtful => @name is :same | :close | :partial
      and @birth != :unclear
      and @kinship != :conflicts
      and not @sexes_differ
      and not @suffixes_differ
  }
}

// A lower rank is stronger evidence.
pub fn Evidence.rank(self) -> (Int, Int, Bool, Int) {
  (Int(@name), Int(@birth), @sexes_differ or @suffixes_differ, Int(@kinship))
}

// A better name doesn't make up for a worse birth date, or the other way round.
pub fn Evidence.beats(self, other: Evidence) -> Bool {
  @rank() < other.rank() and Int(@birth) <= Int(other.birth)
}

pub fn Evidence.describe(self) -> Text {
  var text = "{@name.phrase}; {@birth.phrase}"
  match @kinship {
    :agrees => text.add("; same place in the family")
    :conflicts => text.add("; different generations of the family")
    :unknown => {}
  }

  if @sexes_differ { text.add("; different sexes") }
  if @suffixes_differ { text.add("; different suffixes") }
  text
}

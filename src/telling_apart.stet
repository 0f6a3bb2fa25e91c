// When two people at an address must be taken for two, and when they may be. Only claims use this.
// A group holds one person's positions in `entries`.
import ./births
import ./decisions { are_called_different, has_decision }
import ./evidence { Evidence }
import ./links { relative_shows }
import ./returns { Entry }

spec fn have_different_suffixes(a: Entry, b: Entry) -> Bool {
  a.name.suffix is not none and b.name.suffix is not none and a.name.suffix != b.name.suffix
}

// A father and son. A shared birthday is left out, since it may be one person and a slip in the
// year, and so is Sr and Jr with the very same birth date.
pub spec fn are_a_generation_apart(a: Entry, b: Entry) -> Bool {
  dates = (a.birth?.date, b.birth?.date)
  if have_different_suffixes(a, b) and (dates.0 is none or dates.0 != dates.1) { return true }
  if dates is (some(date), some(other)) and date.month == other.month and date.day == other.day {
    return false
  }

  a.birth is some(first) and b.birth is some(second) and not -12 < first.age - second.age < 12
}

// All that can show two entries with one name, on different returns, to be two people.
pub spec fn are_shown_apart(entries: [Entry], first: Int, second: Int) -> Bool {
  a = entries.get(first) else return false
  b = entries.get(second) else return false
  birth = births.compare(a.birth, b.birth)
  birth == :different
    or (have_different_suffixes(a, b) and birth != :same_date)
    or (birth == :unclear and a.sex() is not none and b.sex() is not none and a.sex() != b.sex())
    or (birth is :unknown | :unclear
      and (relative_shows(:conflicts, entries, first, second)
        or relative_shows(:conflicts, entries, second, first)))
}

pub spec fn are_on_one_return(entries: [Entry], group: [Size], other: [Size]) -> Bool {
  any a in group {
    any b in other {
      a < entries.size and b < entries.size and entries[a].return_id == entries[b].return_id
    }
  }
}

pub spec fn are_two_generations(entries: [Entry], group: [Size], other: [Size]) -> Bool {
  any a in group {
    any b in other {
      a < entries.size and b < entries.size and are_a_generation_apart(entries[a], entries[b])
    }
  }
}

// The same birth date, or the same age where either has no birth date.
spec fn have_one_birth(a: Entry, b: Entry) -> Bool {
  (some(first), some(second)) = (a.birth, b.birth) else return false
  if first.date is none or second.date is none { return first.age == second.age }
  first.date == second.date
}

// A return seems to list one person twice, or to be in two files.
pub spec fn may_be_repeated(a: Entry, b: Entry) -> Bool {
  a.return_id == b.return_id and (a.file != b.file or have_one_birth(a, b))
}

// The only people who can be held for each other.
pub spec fn may_be_confused(entries: [Entry], group: [Size], other: [Size]) -> Bool {
  opaque

  if are_called_different(entries, group, entries, other) { return false }
  not are_two_generations(entries, group, other) and any a in group {
    any b in other {
      a < entries.size
        and b < entries.size
        and resemble(entries[min(a, b)], entries[max(a, b)])
        and not has_decision(entries[a], :void)
        and not has_decision(entries[b], :void)
        and (may_be_repeated(entries[a], entries[b])
          or not are_on_one_return(entries, group, other))
    }
  }
}

pub spec fn resemble(a: Entry, b: Entry) -> Bool {
  Evidence.of(a, b) returns _ and Evidence.of(a, b).verdict() != :two_people
}

pub proof fn confusion_is_mutual(entries: [Entry], group: [Size], other: [Size]) {
  about may_be_confused
  claim may_be_confused(entries, group, other) == may_be_confused(entries, other, group)
}

// A sex that's only implied may come from a relationship that was given backwards.
spec fn are_partly_alike(a: Entry, b: Entry) -> Bool {
  Evidence.of(a, b) returns _
    and Evidence.of(a, b).name == :partial
    and Evidence.of(a, b).birth is :same_date | :same_age
    and (a.written_sex is none or b.written_sex is none or a.written_sex == b.written_sex)
}

// A like name is enough, however evidence is weighed, and so is part of one with the same birth
// date or age. Entries with no address aren't compared.
pub spec fn look_alike(a: Entry, b: Entry) -> Bool {
  not b.address_key.is_empty()
    and Evidence.of(a, b) returns _
    and (Evidence.of(a, b).name is :same | :close or are_partly_alike(a, b) or resemble(a, b))
}

// This doesn't depend on how names or births are compared.
spec fn are_written_alike(a: Entry, b: Entry) -> Bool {
  a.name == b.name
    and a.name.has_given_name()
    and have_one_birth(a, b)
    and a.birth?.age == b.birth?.age
    and (a.sex() is none or b.sex() is none or a.sex() == b.sex())
}

pub spec fn is_listed_twice(a: Entry, b: Entry) -> Bool {
  a.return_id == b.return_id
    and Evidence.of(a, b) returns _
    and (are_written_alike(a, b)
      or Evidence.of(a, b) == Evidence { name: :same, birth: :same_date }
      or Evidence.of(a, b) == Evidence { name: :same, birth: :same_age })
}

// So a return that repeats someone word for word can't slip past `may_be_one`.
pub proof fn repeats_look_alike(a: Entry, b: Entry) {
  require is_listed_twice(a, b) and not b.address_key.is_empty()
  claim look_alike(a, b)
}

// Entry `first` of one person and the later entry `second` of another may be the same person, for
// all that their returns show.
pub spec fn may_be_one(
  entries: [Entry],
  first: Int,
  second: Int,
  group: [Size],
  other: [Size],
) -> Bool {
  opaque

  0 <= first < second < entries.size
    and look_alike(entries[first], entries[second])
    and not has_decision(entries[first], :void)
    and not has_decision(entries[second], :void)
    and not are_called_different(entries, group, entries, other)
    and not (any a in group {
      any b in other { are_shown_apart(entries, a, b) }
    })
    and (is_listed_twice(entries[first], entries[second])
      or not are_on_one_return(entries, group, other))
}

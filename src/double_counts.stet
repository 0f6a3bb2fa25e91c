// A person has one usual residence, but both parents may claim a child in shared custody. It may
// also be two people, so they're reviewed and not merged, until the clerk calls them different.
// namesake_search.stet finds them quickly, and namesake_choice.stet picks whom a reason names.
import ./decisions { are_called_different, are_people_parted }
import ./household { Household, Person }
import ./names { Name, have_one_family_name, have_one_first_name }
import ./namesake_choice { choose_for_people }
import ./namesake_search { find_clashes }
import ./returns { Entry }

// The same birth date, and the same name but for a nickname, a typo or a shortened family name.
pub spec fn is_same_identity(a: Entry, b: Entry) -> Bool {
  a.birth?.date is not none
    and a.birth?.date == b.birth?.date
    and have_one_family_name(a.name, b.name) returns _
    and have_one_family_name(a.name, b.name)
    and have_one_first_name(a.name, b.name)
}

pub spec fn are_namesakes(
  household: Household,
  person: Person,
  other_household: Household,
  other: Person,
) -> Bool {
  not are_called_different(
    household.entries, person.entries, other_household.entries, other.entries,
  )
    and any a in person.entries {
      any b in other.entries {
        household.entries.get(a) is some(first)
          and other_household.entries.get(b) is some(second)
          and is_same_identity(first, second)
      }
    }
}

// This person is a resident, and so is a namesake at another address.
pub spec fn is_counted_twice(households: [Household], at: Int, person: Person) -> Bool {
  0 <= at < households.size
    and person.fate.outcome == :resident
    and any other_at, there in households {
      other_at != at and any other in there.people {
        other.fate.outcome == :resident and are_namesakes(households[at], person, there, other)
      }
    }
}

// One entry of one person, by position.
pub data Sighting { household: Size, person: Size, entry: Size }

// A resident, and someone with their identity who is a resident at another address.
pub data Clash { here: Sighting, there: Sighting }

pub spec fn is_among(clashes: [Clash], at: Int, number: Int) -> Bool {
  any clash in clashes { clash.here.household == at and clash.here.person == number }
}

pub fn Sighting.name(self, households: [Household]) -> read Name {
  households[@household].entries[@entry].name
}

fn Sighting.is_parted_from(self, other: Sighting, households: [Household]) -> Bool {
  here = households[@household]
  there = households[other.household]
  are_people_parted(
    here.entries,
    here.people[@person].entries,
    there.entries,
    there.people[other.person].entries,
  )
}

// They're at two addresses and have one name, and the clerk doesn't call them different.
pub spec fn do_clash(households: [Household], here: Sighting, there: Sighting) -> Bool {
  here.household != there.household
    and households.get(here.household) is some(home)
    and households.get(there.household) is some(other_home)
    and home.entries.get(here.entry) is some(a)
    and other_home.entries.get(there.entry) is some(b)
    and have_one_family_name(a.name, b.name) returns _
    and have_one_family_name(a.name, b.name)
    and have_one_first_name(a.name, b.name)
    and home.people.get(here.person) is some(person)
    and other_home.people.get(there.person) is some(other)
    and not are_called_different(home.entries, person.entries, other_home.entries, other.entries)
}

pub fn first_clash(households: [Household], here: Sighting, others: [Sighting]) -> Sighting? {
  claim if result is some(there) { others.has(there) and do_clash(households, here, there) }
  claim if result is none {
    every there in others { not do_clash(households, here, there) }
  }

  name = here.name(households)
  others.first_where(there => {
    there.household != here.household
      and have_one_first_name(name, there.name(households))
      and have_one_family_name(name, there.name(households))
      and not here.is_parted_from(there, households)
  })
}

// Each of `these` who clashes with one of `others` is listed.
pub spec fn cover(
  clashes: [Clash],
  households: [Household],
  these: [Sighting],
  others: [Sighting],
) -> Bool {
  every here in these {
    every there in others {
      if do_clash(households, here, there) { is_among(clashes, here.household, here.person) }
    }
  }
}

// The same entries, sorted into the same people.
pub spec fn has_same_people(household: Household, other: Household) -> Bool {
  identical(household.entries, other.entries)
    and household.people.size == other.people.size
    and every number, person in household.people { person.entries == other.people[number].entries }
}

pub fn review_double_counts(edit households: [Household]) {
  claim every at, before in old households {
    has_same_people(households[at], before) and every number, person in before.people {
      households[at].people[number].fate.outcome
        == if is_counted_twice(old households, at, person) { :review } else { person.fate.outcome }
    }
  }

  clashes = choose_for_people(households, find_clashes(households))
  prove every at, household in households {
    every number, person in household.people {
      is_among(clashes, at, number) == is_counted_twice(households, at, person)
    }
  }

  for done, clash in clashes {
    invariant every at, before in old households {
      has_same_people(households[at], before) and every number, person in before.people {
        households[at].people[number].fate.outcome
          == if is_among(clashes[..done], at, number) { :review } else { person.fate.outcome }
      }
    }

    entry = households[clash.there.household].entries[clash.there.entry]
    reason = "Someone with this name and birth date would also be a resident at {entry.cell("address")} ({entry.source()})"
    households[clash.here.household].send_to_review(clash.here.person, reason)
  }
}

// Whatever one address would allow for in a given or a family name, two addresses do too.
pub proof fn spelling_hides_no_namesake(a: Entry, b: Entry) {
  require a.name.family_key() == b.name.family_key() or not names.are_swapped(a.name, b.name)
  require a.birth?.date is not none and a.birth?.date == b.birth?.date

  claim if names.compare(a.name, b.name) is :same | :close { is_same_identity(a, b) }
}

// A person has one usual residence, but both parents may claim a child in shared custody. It may
// also be two people, so they're reviewed and not merged, until the clerk calls them different.
import time { Date }
import ./decisions { are_called_different, are_people_parted }
import ./household { Household, Person }
import ./names { Name, have_one_family_name, have_one_first_name, one_family_name_shares_a_stem }
import ./returns { Entry }
import ./stems { StemIndex }

data Sighting { household: Size, person: Size, entry: Size }

// Those who have one birth date.
type Cohort = Date

// The same birth date, and the same name but for a nickname, a typo or a shortened family name.
spec fn is_same_identity(a: Entry, b: Entry) -> Bool {
  a.birth?.date is not none
    and a.birth?.date == b.birth?.date
    and have_one_family_name(a.name, b.name) returns _
    and have_one_family_name(a.name, b.name)
    and have_one_first_name(a.name, b.name)
}

pub spec fn are_namesakes(
  household: Household,
  person: Person,
  other_household: Household,
  other: Person,
) -> Bool {
  not are_called_different(
    household.entries, person.entries, other_household.entries, other.entries,
  )
    and any a in person.entries {
      any b in other.entries {
        household.entries.get(a) is some(first)
          and other_household.entries.get(b) is some(second)
          and is_same_identity(first, second)
      }
    }
}

// This person is a resident, and so is a namesake at another address.
pub spec fn is_counted_twice(households: [Household], at: Int, person: Person) -> Bool {
  0 <= at < households.size
    and person.fate.outcome == :resident
    and any other_at, there in households {
      other_at != at and any other in there.people {
        other.fate.outcome == :resident and are_namesakes(households[at], person, there, other)
      }
    }
}

spec fn is_sighting_of(cohort: Cohort, households: [Household], sighting: Sighting) -> Bool {
  households.get(sighting.household) is some(household)
    and household.people.get(sighting.person) is some(person)
    and person.fate.outcome == :resident
    and person.entries.has(sighting.entry)
    and household.entries.get(sighting.entry) is some(entry)
    and entry.birth?.date == cohort
}

// `found` has the sightings of everyone before person `number` of household `at`, and those of that
// person's entries that are `done`.
spec fn are_found_up_to(
  found: Map<Cohort, List<Sighting>>,
  households: [Household],
  at: Int,
  number: Int,
  done: [Size],
) -> Bool {
  every cohort: Cohort {
    every sighting: Sighting {
      is_done = sighting.household < at
        or (sighting.household == at and sighting.person < number)
        or (sighting.household == at and sighting.person == number and done.has(sighting.entry))
      (found.get(cohort) is some(listed) and listed.has(sighting))
        == (is_done and is_sighting_of(cohort, households, sighting))
    }
  }
}

fn residents_by_cohort(households: [Household]) -> Map<Cohort, List<Sighting>> {
  claim every cohort: Cohort {
    every sighting: Sighting {
      (result.get(cohort) is some(listed) and listed.has(sighting))
        == is_sighting_of(cohort, households, sighting)
    }
  }

  var sightings = Map<Cohort, List<Sighting>>()
  for at, household in households {
    for number, person in household.people {
      invariant are_found_up_to(sightings, households, at, number, [])

      if person.fate.outcome != :resident { continue }
      for done, position in person.entries {
        invariant are_found_up_to(sightings, households, at, number, person.entries[..done])

        cohort = household.entries[position].birth?.date else continue
        sighting = Sighting { household: at, person: number, entry: position }
        sightings.get_or_insert(cohort, []).push(sighting)
      }
    }
  }

  sightings
}

// A resident, and someone with their identity who is a resident at another address.
data Clash { here: Sighting, there: Sighting }

spec fn is_among(clashes: [Clash], at: Int, number: Int) -> Bool {
  any clash in clashes { clash.here.household == at and clash.here.person == number }
}

fn Sighting.name(self, households: [Household]) -> read Name {
  households[@household].entries[@entry].name
}

fn Sighting.is_parted_from(self, other: Sighting, households: [Household]) -> Bool {
  here = households[@household]
  there = households[other.household]
  are_people_parted(
    here.entries,
    here.people[@person].entries,
    there.entries,
    there.people[other.person].entries,
  )
}

// They're at two addresses and have one name, and the clerk doesn't call them different.
spec fn do_clash(households: [Household], here: Sighting, there: Sighting) -> Bool {
  here.household != there.household
    and households.get(here.household) is some(home)
    and households.get(there.household) is some(other_home)
    and home.entries.get(here.entry) is some(a)
    and other_home.entries.get(there.entry) is some(b)
    and have_one_family_name(a.name, b.name) returns _
    and have_one_family_name(a.name, b.name)
    and have_one_first_name(a.name, b.name)
    and home.people.get(here.person) is some(person)
    and other_home.people.get(there.person) is some(other)
    and not are_called_different(home.entries, person.entries, other_home.entries, other.entries)
}

fn first_clash(households: [Household], here: Sighting, others: [Sighting]) -> Sighting? {
  claim if result is some(there) { others.has(there) and do_clash(households, here, there) }
  claim if result is none {
    every there in others { not do_clash(households, here, there) }
  }

  name = here.name(households)
  others.first_where(there => {
    there.household != here.household
      and have_one_first_name(name, there.name(households))
      and have_one_family_name(name, there.name(households))
      and not here.is_parted_from(there, households)
  })
}

// Each clash is between two of these sightings.
spec fn are_between(clashes: [Clash], households: [Household], sightings: [Sighting]) -> Bool {
  every clash in clashes {
    sightings.has(clash.here)
      and sightings.has(clash.there)
      and do_clash(households, clash.here, clash.there)
  }
}

// Each of `these` who clashes with one of `others` is listed.
spec fn cover(
  clashes: [Clash],
  households: [Household],
  these: [Sighting],
  others: [Sighting],
) -> Bool {
  every here in these {
    every there in others {
      if do_clash(households, here, there) { is_among(clashes, here.household, here.person) }
    }
  }
}

// `family` has those of a cohort who spell their family name in one way.
fn clashes_of_family(
  households: [Household],
  family: [Sighting],
  others: [Sighting],
) -> List<Clash> {
  claim every clash in result {
    family.has(clash.here)
      and (family.has(clash.there) or others.has(clash.there))
      and do_clash(households, clash.here, clash.there)
  }

  claim cover(result, households, family, family) and cover(result, households, family, others)

  // The very same name makes the best reason, and saves a search of the others.
  spellings = family.group_by(sighting => copy sighting.name(households).first_key()).values()
  prove every here in family {
    any spelled_alike in spellings { spelled_alike.has(here) }
  }

  var clashes = List<Clash>()
  for done, spelled_alike in spellings {
    invariant every earlier in spellings[..done] {
      cover(clashes, households, earlier, family) and cover(clashes, households, earlier, others)
    }

    clashes.append(spelled_alike.filter_map(here => {
      there = first_clash(households, here, spelled_alike)
        else first_clash(households, here, family)
        else first_clash(households, here, others)
      Clash { here, there: try there }
    }))
  }

  clashes
}

spec fn Sighting.has_stem(self, households: [Household], stem: Int, length: Int) -> Bool {
  households.get(@household) is some(household)
    and household.entries.get(@entry) is some(entry)
    and entry.name.has_family_stem(stem, length)
}

fn stems_of(households: [Household], family: [Sighting], length: Size) -> List<Int> {
  claim every here in family {
    every stem: Int {
      if here.has_stem(households, stem, length) { result.has(stem) }
    }
  }

  var found = family.flat_map(here => here.name(households).family_stems(length)).sorted()
  found.dedup()
  found
}

// Thousands may have one birth date, such as an export's default, so not every pair is compared.
fn index_families(households: [Household], families: [List<Sighting>]) -> StemIndex {
  claim result.lists.size == families.size
  claim every at, family in families {
    every other_at, other in families {
      every here in family {
        every there in other {
          if at != other_at and do_clash(households, here, there) {
            result.are_neighbors(at, other_at)
          }
        }
      }
    }
  } by {
    one_family_name_shares_a_stem(
      here.name(households),
      there.name(households),
      stem_length(families.size),
    )
  }

  length = stem_length(families.size)
  var lists = List<List<Int>>()
  for done, family in families {
    invariant lists.size == done and every at, list in lists {
      every here in families[at] {
        every stem: Int {
          if here.has_stem(households, stem, length) { list.has(stem) }
        }
      }
    }

    lists.push(stems_of(households, family, length))
  }

  StemIndex(lists)
}

// Longer stems take longer to list, but fewer names share one by chance.
fn stem_length(family_count: Size) -> Size {
  if family_count < 1000 { 3 } else { 12 }
}

// Those whose family name may be another spelling of family `at`'s, in order of address.
fn near_family(families: [List<Sighting>], index: StemIndex, at: Size) -> List<Sighting> {
  claim every there in result {
    any family in families { family.has(there) }
  }

  claim every other_at, family in families {
    if index.are_neighbors(at, other_at) {
      every there in family { result.has(there) }
    }
  }

  index.neighbors_of(at)
    .flat_map(other_at => families[other_at])
    .sorted_by(there => (there.household, there.person, there.entry))
}

// The sightings are of one cohort.
fn clashes_among(households: [Household], sightings: [Sighting]) -> List<Clash> {
  claim are_between(result, households, sightings)
  claim cover(result, households, sightings, sightings)

  if sightings.all(other => other.household == sightings[0].household) { return [] }

  families = sightings.group_by(sighting => copy sighting.name(households).family_key()).values()
  prove every here in sightings {
    any family in families { family.has(here) }
  }

  prove every family in families {
    every here in family { sightings.has(here) }
  }

  index = index_families(households, families)
  var clashes = List<Clash>()
  for done, family in families {
    invariant are_between(clashes, households, sightings)
    invariant every earlier in families[..done] { cover(clashes, households, earlier, sightings) }

    others = near_family(families, index, done)
    prove every here in family {
      every other_at, other in families {
        every there in other {
          if other_at != done and do_clash(households, here, there) { others.has(there) }
        }
      }
    } by {
      prove index.are_neighbors(done, other_at)
    }

    prove every here in family {
      every there in sightings {
        if do_clash(households, here, there) { family.has(there) or others.has(there) }
      }
    }

    clashes.append(clashes_of_family(households, family, others))
  }

  clashes
}

spec fn is_real(clash: Clash, households: [Household]) -> Bool {
  households.get(clash.here.household) is some(household)
    and household.people.get(clash.here.person) is some(person)
    and is_counted_twice(households, clash.here.household, person)
}

fn find_clashes(households: [Household]) -> List<Clash> {
  claim every clash in result { is_real(clash, households) }
  claim every at, household in households {
    every number, person in household.people {
      if is_counted_twice(households, at, person) { is_among(result, at, number) }
    }
  }

  residents = residents_by_cohort(households)
  var clashes = List<Clash>()
  for cohort, sightings in residents {
    invariant every clash in clashes { is_real(clash, households) }
    invariant every key, listed in residents {
      _rest.has(key) or every here in listed {
        every there in listed {
          if do_clash(households, here, there) { is_among(clashes, here.household, here.person) }
        }
      }
    }

    prove every sighting in sightings { is_sighting_of(cohort, households, sighting) }
    clashes.append(clashes_among(households, sightings))
  }

  prove every at, household in households {
    every number, person in household.people {
      every other_at, there in households {
        every other_number, other in there.people {
          every a in person.entries {
            every b in other.entries {
              if at != other_at
                  and person.fate.outcome == :resident
                  and other.fate.outcome == :resident
                  and is_same_identity(household.entries[a], there.entries[b])
                  and not are_called_different(
                    household.entries, person.entries, there.entries, other.entries,
                  ) {
                is_among(clashes, at, number)
              }
            }
          }
        }
      }
    }
  } by {
    if household.entries[a].birth?.date is some(cohort) {
      prove is_sighting_of(cohort, households, Sighting { household: at, person: number, entry: a })

      prove is_sighting_of(cohort, households, Sighting {
        household: other_at,
        person: other_number,
        entry: b,
      })
    }
  }

  clashes
}

// The same entries, sorted into the same people.
pub spec fn has_same_people(household: Household, other: Household) -> Bool {
  identical(household.entries, other.entries)
    and household.people.size == other.people.size
    and every number, person in household.people { person.entries == other.people[number].entries }
}

pub fn review_double_counts(edit households: [Household]) {
  claim every at, before in old households {
    has_same_people(households[at], before) and every number, person in before.people {
      households[at].people[number].fate.outcome
        == if is_counted_twice(old households, at, person) { :review } else { person.fate.outcome }
    }
  }

  // A person's last clash gives the reason, so those with the very same family name come last.
  clashes = find_clashes(households).sorted_by(clash => {
    clash.here.name(households).family_key() == clash.there.name(households).family_key()
  })

  for done, clash in clashes {
    invariant every at, before in old households {
      has_same_people(households[at], before) and every number, person in before.people {
        households[at].people[number].fate.outcome
          == if is_among(clashes[..done], at, number) { :review } else { person.fate.outcome }
      }
    }

    entry = households[clash.there.household].entries[clash.there.entry]
    reason = "Someone with this name and birth date would also be a resident at {entry.cell("address")} ({entry.source()})"
    households[clash.here.household].send_to_review(clash.here.person, reason)
  }
}

// Whatever one address would allow for in a given or a family name, two addresses do too.
pub proof fn spelling_hides_no_namesake(a: Entry, b: Entry) {
  require a.name.family_key() == b.name.family_key() or not names.are_swapped(a.name, b.name)
  require a.birth?.date is not none and a.birth?.date == b.birth?.date

  claim if names.compare(a.name, b.name) is :same | :close { is_same_identity(a, b) }
}

// Finds every resident who has a namesake at another address, without comparing every pair. The
// residents of one birth date are put in groups, by how they spell their family name. Each is then
// compared only with their own group, and with those that an index finds to be spelled much alike.
import time { Date }
import ./decisions { are_called_different }
import ./double_counts {
  Clash, Sighting, cover, do_clash, is_among, is_counted_twice, is_same_identity,
}
import ./household { Household }
import ./names { one_family_name_shares_a_stem }
import ./namesake_choice { choose_for_entries }
import ./stems { StemIndex }

spec fn is_sighting_of(born: Date, households: [Household], sighting: Sighting) -> Bool {
  households.get(sighting.household) is some(household)
    and household.people.get(sighting.person) is some(person)
    and person.fate.outcome == :resident
    and person.entries.has(sighting.entry)
    and household.entries.get(sighting.entry) is some(entry)
    and entry.birth?.date == born
}

// `found` has the sightings of everyone before person `number` of household `at`, and those of that
// person's entries that are `done`.
spec fn are_found_up_to(
  found: Map<Date, List<Sighting>>,
  households: [Household],
  at: Int,
  number: Int,
  done: [Size],
) -> Bool {
  every born: Date {
    every sighting: Sighting {
      is_done = sighting.household < at
        or (sighting.household == at and sighting.person < number)
        or (sighting.household == at and sighting.person == number and done.has(sighting.entry))
      (found.get(born) is some(listed) and listed.has(sighting))
        == (is_done and is_sighting_of(born, households, sighting))
    }
  }
}

fn residents_by_birth_date(households: [Household]) -> Map<Date, List<Sighting>> {
  claim every born: Date {
    every sighting: Sighting {
      (result.get(born) is some(listed) and listed.has(sighting))
        == is_sighting_of(born, households, sighting)
    }
  }

  var sightings = Map<Date, List<Sighting>>()
  for at, household in households {
    for number, person in household.people {
      invariant are_found_up_to(sightings, households, at, number, [])

      if person.fate.outcome != :resident { continue }
      for done, position in person.entries {
        invariant are_found_up_to(sightings, households, at, number, person.entries[..done])

        born = household.entries[position].birth?.date else continue
        sighting = Sighting { household: at, person: number, entry: position }
        sightings.get_or_insert(born, []).push(sighting)
      }
    }
  }

  sightings
}

// Each clash is between two of these sightings.
spec fn are_between(clashes: [Clash], households: [Household], sightings: [Sighting]) -> Bool {
  every clash in clashes {
    sightings.has(clash.here)
      and sightings.has(clash.there)
      and do_clash(households, clash.here, clash.there)
  }
}

spec fn has_stem(sighting: Sighting, households: [Household], stem: Int, length: Int) -> Bool {
  households.get(sighting.household) is some(household)
    and household.entries.get(sighting.entry) is some(entry)
    and entry.name.has_family_stem(stem, length)
}

fn stems_of(households: [Household], group: [Sighting], length: Size) -> List<Int> {
  claim every here in group {
    every stem: Int {
      if has_stem(here, households, stem, length) { result.has(stem) }
    }
  }

  var found = group.flat_map(here => here.name(households).family_stems(length)).sorted()
  found.dedup()
  found
}

// Thousands may have one birth date, such as an export's default, so not every pair is compared.
fn index_groups(households: [Household], groups: [List<Sighting>]) -> StemIndex {
  claim result.lists.size == groups.size
  claim every at, group in groups {
    every other_at, other in groups {
      every here in group {
        every there in other {
          if at != other_at and do_clash(households, here, there) {
            result.are_neighbors(at, other_at)
          }
        }
      }
    }
  } by {
    one_family_name_shares_a_stem(
      here.name(households),
      there.name(households),
      stem_length(groups.size),
    )
  }

  length = stem_length(groups.size)
  var lists = List<List<Int>>()
  for done, group in groups {
    invariant lists.size == done and every at, list in lists {
      every here in groups[at] {
        every stem: Int {
          if has_stem(here, households, stem, length) { list.has(stem) }
        }
      }
    }

    lists.push(stems_of(households, group, length))
  }

  StemIndex(lists)
}

// Longer stems take longer to list, but fewer names share one by chance.
fn stem_length(group_count: Size) -> Size {
  if group_count < 1000 { 3 } else { 12 }
}

// Those whose family name may be another spelling of group `at`'s.
fn near_group(groups: [List<Sighting>], index: StemIndex, at: Size) -> List<Sighting> {
  claim every there in result {
    any group in groups { group.has(there) }
  }

  claim every other_at, group in groups {
    if index.are_neighbors(at, other_at) {
      every there in group { result.has(there) }
    }
  }

  index.neighbors_of(at).flat_map(other_at => groups[other_at])
}

// The sightings are of one birth date.
fn clashes_among(households: [Household], sightings: [Sighting]) -> List<Clash> {
  claim are_between(result, households, sightings)
  claim cover(result, households, sightings, sightings)

  if sightings.all(other => other.household == sightings[0].household) { return [] }

  groups = sightings.group_by(sighting => copy sighting.name(households).family_key()).values()
  prove every here in sightings {
    any group in groups { group.has(here) }
  }

  prove every group in groups {
    every here in group { sightings.has(here) }
  }

  index = index_groups(households, groups)
  var clashes = List<Clash>()
  for done, group in groups {
    invariant are_between(clashes, households, sightings)
    invariant every earlier in groups[..done] { cover(clashes, households, earlier, sightings) }

    others = near_group(groups, index, done)
    prove every here in group {
      every other_at, other in groups {
        every there in other {
          if other_at != done and do_clash(households, here, there) { others.has(there) }
        }
      }
    } by {
      prove index.are_neighbors(done, other_at)
    }

    prove every here in group {
      every there in sightings {
        if do_clash(households, here, there) { group.has(there) or others.has(there) }
      }
    }

    clashes.append(choose_for_entries(households, group, others))
  }

  clashes
}

spec fn is_real(clash: Clash, households: [Household]) -> Bool {
  households.get(clash.here.household) is some(household)
    and household.people.get(clash.here.person) is some(person)
    and is_counted_twice(households, clash.here.household, person)
}

pub fn find_clashes(households: [Household]) -> List<Clash> {
  claim every clash in result { is_real(clash, households) }
  claim every at, household in households {
    every number, person in household.people {
      if is_counted_twice(households, at, person) { is_among(result, at, number) }
    }
  }

  residents = residents_by_birth_date(households)
  var clashes = List<Clash>()
  for born, sightings in residents {
    invariant every clash in clashes { is_real(clash, households) }
    invariant every key, listed in residents {
      _rest.has(key) or every here in listed {
        every there in listed {
          if do_clash(households, here, there) { is_among(clashes, here.household, here.person) }
        }
      }
    }

    prove every sighting in sightings { is_sighting_of(born, households, sighting) }
    clashes.append(clashes_among(households, sightings))
  }

  prove every at, household in households {
    every number, person in household.people {
      every other_at, there in households {
        every other_number, other in there.people {
          every a in person.entries {
            every b in other.entries {
              if at != other_at
                  and person.fate.outcome == :resident
                  and other.fate.outcome == :resident
                  and is_same_identity(household.entries[a], there.entries[b])
                  and not are_called_different(
                    household.entries, person.entries, there.entries, other.entries,
                  ) {
                is_among(clashes, at, number)
              }
            }
          }
        }
      }
    }
  } by {
    if household.entries[a].birth?.date is some(born) {
      prove is_sighting_of(born, households, Sighting { household: at, person: number, entry: a })

      prove is_sighting_of(born, households, Sighting {
        household: other_at,
        person: other_number,
        entry: b,
      })
    }
  }

  clashes
}

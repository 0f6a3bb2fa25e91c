// A person has one usual residence, but both parents may claim a child in shared custody. It may
// also be two people, so they're reviewed and not merged.
import time { Date }
import ./household { Household, Person }
import ./names
import ./returns { Entry }

data Sighting { household: Size, person: Size, entry: Size }
type Identity = (List<Char>, Date)

fn identity_of(entry: Entry) -> Identity? {
  claim (result is none) == (entry.birth?.date is none)
  claim if result is some(identity) {
    identity.0 == entry.name.key() and identity.1 == entry.birth?.date
  }

  date = try entry.birth?.date
  (entry.name.key(), date)
}

// The same first name, family name and birth date.
spec fn is_same_identity(a: Entry, b: Entry) -> Bool {
  identity_of(a) is not none and identity_of(a) == identity_of(b)
}

pub spec fn are_namesakes(
  household: Household,
  person: Person,
  other_household: Household,
  other: Person,
) -> Bool {
  any a in person.entries {
    any b in other.entries {
      household.entries.get(a) is some(first)
        and other_household.entries.get(b) is some(second)
        and is_same_identity(first, second)
    }
  }
}

// This person is a resident, and so is a namesake at another address.
pub spec fn is_counted_twice(households: [Household], at: Int, person: Person) -> Bool {
  0 <= at < households.size
    and person.decision.outcome == :resident
    and any other_at, there in households {
      other_at != at and any other in there.people {
        other.decision.outcome == :resident and are_namesakes(households[at], person, there, other)
      }
    }
}

spec fn is_sighting_of(identity: Identity, households: [Household], sighting: Sighting) -> Bool {
  households.get(sighting.household) is some(household)
    and household.people.get(sighting.person) is some(person)
    and person.decision.outcome == :resident
    and person.entries.has(sighting.entry)
    and household.entries.get(sighting.entry) is some(entry)
    and identity_of(entry) == identity
}

// `found` has the sightings of everyone before person `number` of household `at`, and those of that
// person's entries that are `done`.
spec fn are_found_up_to(
  found: Map<Identity, List<Sighting>>,
  households: [Household],
  at: Int,
  number: Int,
  done: [Size],
) -> Bool {
  every identity: Identity {
    every sighting: Sighting {
      is_done = sighting.household < at
        or (sighting.household == at and sighting.person < number)
        or (sighting.household == at and sighting.person == number and done.has(sighting.entry))
      (found.get(identity) is some(listed) and listed.has(sighting))
        == (is_done and is_sighting_of(identity, households, sighting))
    }
  }
}

fn residents_by_identity(households: [Household]) -> Map<Identity, List<Sighting>> {
  claim every identity: Identity {
    every sighting: Sighting {
      (result.get(identity) is some(listed) and listed.has(sighting))
        == is_sighting_of(identity, households, sighting)
    }
  }

  var sightings = Map<Identity, List<Sighting>>()
  for at, household in households {
    for number, person in household.people {
      invariant are_found_up_to(sightings, households, at, number, [])

      if person.decision.outcome != :resident { continue }
      for done, position in person.entries {
        invariant are_found_up_to(sightings, households, at, number, person.entries[..done])

        identity = identity_of(household.entries[position]) else continue
        sighting = Sighting { household: at, person: number, entry: position }
        sightings.get_or_insert(identity, []).push(sighting)
      }
    }
  }

  sightings
}

// A resident, and someone with their identity who is a resident at another address.
data Clash { here: Sighting, there: Sighting }

spec fn is_among(clashes: [Clash], at: Int, number: Int) -> Bool {
  any clash in clashes { clash.here.household == at and clash.here.person == number }
}

fn clashes_among(sightings: [Sighting]) -> List<Clash> {
  claim every clash in result {
    sightings.has(clash.here)
      and sightings.has(clash.there)
      and clash.here.household != clash.there.household
  }

  claim every here in sightings {
    every there in sightings {
      if here.household != there.household { is_among(result, here.household, here.person) }
    }
  }

  sightings.filter_map(here => {
    Clash { here, there: try sightings.first_where(other => other.household != here.household) }
  })
}

spec fn is_real(clash: Clash, households: [Household]) -> Bool {
  households.get(clash.here.household) is some(household)
    and household.people.get(clash.here.person) is some(person)
    and is_counted_twice(households, clash.here.household, person)
}

fn find_clashes(households: [Household]) -> List<Clash> {
  claim every clash in result { is_real(clash, households) }
  claim every at, household in households {
    every number, person in household.people {
      if is_counted_twice(households, at, person) { is_among(result, at, number) }
    }
  }

  residents = residents_by_identity(households)
  var clashes = List<Clash>()
  for identity, sightings in residents {
    invariant every clash in clashes { is_real(clash, households) }
    invariant every key, listed in residents {
      _rest.has(key) or every here in listed {
        every there in listed {
          if here.household != there.household { is_among(clashes, here.household, here.person) }
        }
      }
    }

    prove every sighting in sightings { is_sighting_of(identity, households, sighting) }
    clashes.append(clashes_among(sightings))
  }

  prove every at, household in households {
    every number, person in household.people {
      every other_at, there in households {
        every other_number, other in there.people {
          every a in person.entries {
            every b in other.entries {
              if at != other_at
                  and person.decision.outcome == :resident
                  and other.decision.outcome == :resident
                  and is_same_identity(household.entries[a], there.entries[b]) {
                is_among(clashes, at, number)
              }
            }
          }
        }
      }
    }
  } by {
    if identity_of(household.entries[a]) is some(identity) {
      prove is_sighting_of(identity, households, Sighting {
        household: at,
        person: number,
        entry: a,
      })

      prove is_sighting_of(identity, households, Sighting {
        household: other_at,
        person: other_number,
        entry: b,
      })
    }
  }

  clashes
}

// The same entries, sorted into the same people.
pub spec fn has_same_people(household: Household, other: Household) -> Bool {
  identical(household.entries, other.entries)
    and household.people.size == other.people.size
    and every number, person in household.people { person.entries == other.people[number].entries }
}

pub fn review_double_counts(edit households: [Household]) {
  claim every at, before in old households {
    has_same_people(households[at], before) and every number, person in before.people {
      households[at].people[number].decision.outcome
        == if is_counted_twice(old households, at, person) {
          :review
        } else {
          person.decision.outcome
        }
    }
  }

  clashes = find_clashes(households)
  for done, clash in clashes {
    invariant every at, before in old households {
      has_same_people(households[at], before) and every number, person in before.people {
        households[at].people[number].decision.outcome
          == if is_among(clashes[..done], at, number) { :review } else { person.decision.outcome }
      }
    }

    entry = households[clash.there.household].entries[clash.there.entry]
    reason = "Someone with this name and birth date would also be a resident at {entry.cell("address")} ({entry.source()})"
    households[clash.here.household].send_to_review(clash.here.person, reason)
  }
}

// Whatever one address would allow for in a given name, two addresses do too.
pub proof fn spelling_hides_no_namesake(a: Entry, b: Entry) {
  require a.name.has_given_name() and b.name.has_given_name()
  require a.name.family_key() == b.name.family_key()
  require a.birth?.date is not none and a.birth?.date == b.birth?.date

  claim if names.compare(a.name, b.name) is :same | :close { is_same_identity(a, b) }
}

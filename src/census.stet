// Reconciles every address.
import time { Date }
import ./household { Household }
import ./returns { Entry }
import ./rulebook { Rule }

data Sighting { household: Size, person: Size, entry: Size }

fn residents_by_name_and_birth(households: [Household]) -> Map<(List<Char>, Date), List<Sighting>> {
  var sightings = Map<(List<Char>, Date), List<Sighting>>()
  for at, household in households {
    for number, person in household.people {
      if person.decision.outcome != :resident { continue }
      for position in person.entries {
        entry = household.entries[position]
        date = entry.birth?.date else continue
        sighting = Sighting { household: at, person: number, entry: position }
        sightings.get_or_insert((entry.name.key(), date), []).push(sighting)
      }
    }
  }

  sightings
}

// A person has one usual residence, but both parents may claim a child in shared custody. It may
// also be two people, so they're reviewed and not merged.
fn review_double_counts(edit households: [Household]) {
  for _, sightings in residents_by_name_and_birth(households) {
    for here in sightings {
      there = sightings.first_where(other => other.household != here.household) else continue
      entry = households[there.household].entries[there.entry]
      reason = "Someone with this name and birth date would also be a resident at {entry.cell("address")} ({entry.source()})"
      households[here.household].send_to_review(here.person, reason)
    }
  }
}

// Everything is sorted first, so that the order of the files never settles a tie.
pub fn reconcile(take entries: List<Entry>, rules: [Rule]) -> List<Household> {
  var by_address = Map<Text, List<Entry>>()
  for entry in take entries {
    address = copy entry.address_key
    by_address.get_or_insert(address, []).push(entry)
  }

  var households = List<Household>()
  for address in by_address.keys().sorted() {
    var listed = by_address.swap_remove(address) else panic("it's one of the keys")
    listed.sort_by(entry => (entry.return_id[..], entry.file[..], entry.line))
    households.push(Household(listed, rules))
  }

  review_double_counts(edit households)
  households
}

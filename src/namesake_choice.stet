// Settles which namesake a reason names, when there are several. It never changes who is reviewed.
// 1. Each entry takes a namesake with the very same family name and first name, or else with the
//    very same family name, or else any. Of those, it takes the first in order of address.
// 2. A person takes the choice of one of their entries, with the very same family name if any has
//    that. Of those, it's the last that the search came to. The search takes birth dates, then
//    family names and then first names, each in the order in which it first sees them.
import ./double_counts { Clash, Sighting, cover, do_clash, first_clash, is_among }
import ./household { Household }

// `group` has those of one birth date who spell their family name in one way, in order of address.
// `others` has anyone else who may be a namesake of theirs.
pub fn choose_for_entries(
  households: [Household],
  group: [Sighting],
  others: [Sighting],
) -> List<Clash> {
  claim every clash in result {
    group.has(clash.here)
      and (group.has(clash.there) or others.has(clash.there))
      and do_clash(households, clash.here, clash.there)
  }

  claim cover(result, households, group, group) and cover(result, households, group, others)

  others_by_address = others.sorted_by(there => (there.household, there.person, there.entry))
  prove every there: Sighting { others_by_address.has(there) == others.has(there) }
  by_first_name = group.group_by(here => copy here.name(households).first_key()).values()
  prove every here in group {
    any same_name in by_first_name { same_name.has(here) }
  }

  prove every same_name in by_first_name {
    every here in same_name { group.has(here) }
  }

  var clashes = List<Clash>()
  for done, same_name in by_first_name {
    invariant every clash in clashes {
      group.has(clash.here)
        and (group.has(clash.there) or others.has(clash.there))
        and do_clash(households, clash.here, clash.there)
    }

    invariant every earlier in by_first_name[..done] {
      cover(clashes, households, earlier, group) and cover(clashes, households, earlier, others)
    }

    clashes.append(same_name.filter_map(here => {
      there = first_clash(households, here, same_name)
        else first_clash(households, here, group)
        else first_clash(households, here, others_by_address)
      Clash { here, there: try there }
    }))
  }

  clashes
}

fn has_same_family_name(households: [Household], clash: Clash) -> Bool {
  clash.here.name(households).family_key() == clash.there.name(households).family_key()
}

// Keeps one clash for each person. `clashes` is in the order of the search.
pub fn choose_for_people(households: [Household], clashes: [Clash]) -> List<Clash> {
  claim every clash in result { clashes.has(clash) }
  claim every clash in clashes { is_among(result, clash.here.household, clash.here.person) }

  clashes.group_by(clash => (clash.here.household, clash.here.person)).values().map(own => {
    own.last_where(clash => has_same_family_name(households, clash)) else own[own.size - 1]
  })
}

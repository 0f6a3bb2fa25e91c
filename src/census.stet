// Reconciles every address.
import ./decisions { DecisionKind }
import ./double_counts { are_namesakes, is_counted_twice, review_double_counts }
import ./household { Household, Person, follows_clerk, is_flawed, outcome_for }
import ./returns { Entry }
import ./rulebook { Rule }
import ./telling_apart { may_be_confused }

fn by_address(take entries: List<Entry>) -> Map<Text, List<Entry>> {
  claim every address, listed in result {
    not listed.is_empty() and every entry in listed { entry.address_key == address }
  }

  claim every entry: Entry {
    result.values().sum(listed => listed.count_of(entry)) == (old entries).count_of(entry)
  }

  var addresses = Map<Text, List<Entry>>()
  for at, entry in take entries {
    invariant every sought: Entry {
      addresses.values().sum(listed => listed.count_of(sought))
        == (old entries)[..at].count_of(sought)
    }

    address = copy entry.address_key
    addresses.get_or_insert(address, []).push(entry)
  }

  addresses
}

// Each household has all of one address's entries, and no others.
spec fn are_one_per_address(households: [Household]) -> Bool {
  every at, household in households {
    not household.entries.is_empty() and every other_at, other in households {
      every a in household.entries {
        every b in other.entries { (a.address_key == b.address_key) == (at == other_at) }
      }
    }
  }
}

spec fn times_listed(households: [Household], entry: Entry) -> Int {
  households.sum(household => household.entries.count_of(entry))
}

// Everything is sorted first, so that the order of the files never settles a tie.
fn households_of(take entries: List<Entry>, rules: [Rule]) -> List<Household> {
  claim every entry: Entry { times_listed(result, entry) == (old entries).count_of(entry) }
  claim are_one_per_address(result)
  claim every household in result { household.is_decided_by(rules) }

  var remaining = by_address(entries), households = List<Household>()
  addresses = remaining.keys().sorted()
  for done, address in addresses {
    invariant every entry: Entry {
      times_listed(households, entry) + remaining.values().sum(listed => listed.count_of(entry))
        == (old entries).count_of(entry)
    }

    invariant every key, listed in remaining {
      addresses[done..].has(key)
        and not listed.is_empty()
        and every entry in listed { entry.address_key == key }
    }

    invariant households.size == done
    invariant every household in households { household.is_decided_by(rules) }
    invariant every at, household in households {
      not household.entries.is_empty()
        and not remaining.has(addresses[at])
        and every entry in household.entries { entry.address_key == addresses[at] }
    }

    invariant every j in 0..done {
      every i in 0..j { addresses[i] != addresses[j] }
    }

    var listed = remaining.swap_remove(address) else panic("it's one of the keys")
    listed.sort_by(entry => (entry.return_id[..], entry.file[..], entry.line))
    households.push(Household(listed, rules))
  }

  households
}

spec fn would_be_resident(household: Household, person: Person, rules: [Rule]) -> Bool {
  outcome_for(household.entries, person.entries, rules) == :resident
}

// The clerk would count this person, and also a namesake at another address.
spec fn is_claimed_elsewhere(
  households: [Household],
  at: Int,
  person: Person,
  rules: [Rule],
) -> Bool {
  0 <= at < households.size
    and would_be_resident(households[at], person, rules)
    and any other_at, there in households {
      other_at != at and any other in there.people {
        would_be_resident(there, other, rules)
          and are_namesakes(households[at], person, there, other)
      }
    }
}

// No flaw or possible duplicate kept the rules from deciding this person.
spec fn was_put_to_rules(households: [Household], at: Int, person: Person, rules: [Rule]) -> Bool {
  0 <= at < households.size
    and (follows_clerk(households[at].entries, person, rules)
      or is_claimed_elsewhere(households, at, person, rules))
}

// Whether this person's fate goes against a decision about their entry at `at`.
spec fn is_defied(kind: DecisionKind, person: Person, at: Size) -> Bool {
  outcome = person.fate.outcome
  match kind {
    :void => outcome != :excluded or any other in person.entries { other != at }
    :exclude => outcome == :resident
    :resident | :same | :different => false
  }
}

pub fn reconcile(take entries: List<Entry>, rules: [Rule]) -> List<Household> {
  // No entry is lost, repeated or changed on its way to a household.
  claim every entry: Entry { times_listed(result, entry) == (old entries).count_of(entry) }
  claim are_one_per_address(result)

  // Nobody is counted or excluded unless the clerk's rules or decisions say so.
  claim every household in result {
    every person in household.people {
      person.fate.outcome == :review or follows_clerk(household.entries, person, rules)
    }
  }

  // A voided row is always excluded by itself, and nobody whom the clerk excludes is on a roster.
  claim every household in result {
    every person in household.people {
      every at in person.entries {
        every _, decision in household.entries[at].decisions {
          not is_defied(decision.kind, person, at)
        }
      }
    }
  }

  // Their word stands, except for a flaw, a namesake elsewhere or a possible duplicate. A father
  // and son are never that to each other.
  claim every at, household in result {
    every person in household.people {
      was_put_to_rules(result, at, person, rules)
        or is_flawed(household.entries, person.entries)
        or any other in household.people {
          other.entries != person.entries
            and was_put_to_rules(result, at, other, rules)
            and may_be_confused(household.entries, person.entries, other.entries)
        }
    }
  }

  // No name and birth date is on the rosters of two addresses, even with a nickname, a typo or a
  // shortened family name, unless the clerk calls the two different.
  claim every at, household in result {
    every person in household.people { not is_counted_twice(result, at, person) }
  }

  var households = households_of(entries, rules)
  spec before = households
  prove every household in before {
    every person in household.people {
      every at in person.entries {
        every _, decision in household.entries[at].decisions {
          not is_defied(decision.kind, person, at)
        }
      }
    }
  }

  review_double_counts(edit households)
  prove every at, household in before {
    every number, person in household.people {
      if follows_clerk(household.entries, person, rules) {
        was_put_to_rules(households, at, households[at].people[number], rules)
      }
    }
  }

  households
}

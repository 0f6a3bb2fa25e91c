// Reconciles every address.
import ./double_counts { review_double_counts }
import ./household { Household }
import ./returns { Entry }
import ./rulebook { Rule }

fn by_address(take entries: List<Entry>) -> Map<Text, List<Entry>> {
  claim every address, listed in result {
    not listed.is_empty() and every entry in listed { entry.address_key == address }
  }

  claim every entry: Entry {
    result.values().sum(listed => listed.count_of(entry)) == (old entries).count_of(entry)
  }

  var addresses = Map<Text, List<Entry>>()
  for at, entry in take entries {
    invariant every sought: Entry {
      addresses.values().sum(listed => listed.count_of(sought))
        == (old entries)[..at].count_of(sought)
    }

    address = copy entry.address_key
    addresses.get_or_insert(address, []).push(entry)
  }

  addresses
}

// Each household has all of one address's entries, and no others.
spec fn are_one_per_address(households: [Household]) -> Bool {
  every at, household in households {
    not household.entries.is_empty() and every other_at, other in households {
      every a in household.entries {
        every b in other.entries { (a.address_key == b.address_key) == (at == other_at) }
      }
    }
  }
}

spec fn times_listed(households: [Household], entry: Entry) -> Int {
  households.sum(household => household.entries.count_of(entry))
}

// Everything is sorted first, so that the order of the files never settles a tie.
fn households_of(take entries: List<Entry>, rules: [Rule]) -> List<Household> {
  claim every entry: Entry { times_listed(result, entry) == (old entries).count_of(entry) }
  claim are_one_per_address(result)

  var remaining = by_address(entries), households = List<Household>()
  addresses = remaining.keys().sorted()
  for done, address in addresses {
    invariant every entry: Entry {
      times_listed(households, entry) + remaining.values().sum(listed => listed.count_of(entry))
        == (old entries).count_of(entry)
    }

    invariant every key, listed in remaining {
      addresses[done..].has(key)
        and not listed.is_empty()
        and every entry in listed { entry.address_key == key }
    }

    invariant households.size == done
    invariant every at, household in households {
      not household.entries.is_empty()
        and not remaining.has(addresses[at])
        and every entry in household.entries { entry.address_key == addresses[at] }
    }

    invariant every j in 0..done {
      every i in 0..j { addresses[i] != addresses[j] }
    }

    var listed = remaining.swap_remove(address) else panic("it's one of the keys")
    listed.sort_by(entry => (entry.return_id[..], entry.file[..], entry.line))
    households.push(Household(listed, rules))
  }

  households
}

pub fn reconcile(take entries: List<Entry>, rules: [Rule]) -> List<Household> {
  // No entry is lost, repeated or changed on its way to a household.
  claim every entry: Entry { times_listed(result, entry) == (old entries).count_of(entry) }
  claim are_one_per_address(result)

  var households = households_of(entries, rules)
  review_double_counts(edit households)
  households
}

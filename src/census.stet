// Reconciles every address.
import ./household { Household }
import ./returns { Entry }
import ./rulebook { Rule }

// Everything is sorted first, so that the order of the files never settles a tie.
pub fn reconcile(take entries: List<Entry>, rules: [Rule]) -> List<Household> {
  var by_address = Map<Text, List<Entry>>()
  for entry in take entries {
    address = copy entry.address_key
    by_address.get_or_insert(address, []).push(entry)
  }

  var households = List<Household>()
  for address in by_address.keys().sorted() {
    var listed = by_address.swap_remove(address) else panic("it's one of the keys")
    listed.sort_by(entry => (entry.return_id[..], entry.file[..], entry.line))
    households.push(Household(listed, rules))
  }

  households
}

// A link records how two entries resemble each other. The spec functions say when it may be
// believed, and when it's enough to merge them.
import ./decisions { may_compare }
import ./evidence { Evidence }
import ./kinship { Kinship, Placing }
import ./returns { Entry }

// Two entries, by position, and how they resemble each other.
pub data Link { first: Size, second: Size, evidence: Evidence }

pub fn Link.is_within_return(self, entries: [Entry]) -> Bool {
  entries[@first].return_id == entries[@second].return_id
}

pub spec fn have_close_ages(a: Entry, b: Entry) -> Bool {
  a.birth is some(first) and b.birth is some(second) and -3 <= first.age - second.age <= 3
}

// The returns of `first` and `second` each list someone else, whom they give about the same age.
// Measured from that person, the places of the two in the family compare as `found` says.
pub spec fn relative_shows(found: Kinship, entries: [Entry], first: Int, second: Int) -> Bool {
  opaque

  0 <= first < entries.size and 0 <= second < entries.size and any at, anchor in entries {
    any other_at, counterpart in entries {
      at != first
        and other_at != second
        and anchor.return_id == entries[first].return_id
        and counterpart.return_id == entries[second].return_id
        and have_close_ages(anchor, counterpart)
        and found == kinship.compare(
          Placing { anchor: anchor.relationship, person: entries[first].relationship },
          Placing { anchor: counterpart.relationship, person: entries[second].relationship },
        )
    }
  }
}

// The link's evidence really is that of its two entries.
pub spec fn is_true_link(entries: [Entry], link: Link) -> Bool {
  found = link.evidence.kinship
  link.first < link.second < entries.size
    and may_compare(entries[link.first], entries[link.second])
    and Evidence.of(entries[link.first], entries[link.second]) returns _
    and Evidence { ..link.evidence, kinship: :unknown }
      == Evidence.of(entries[link.first], entries[link.second])
    and (found == :unknown or relative_shows(found, entries, link.first, link.second))
}

pub spec fn has_link(links: [Link], first: Int, second: Int) -> Bool {
  any link in links { link.first == first and link.second == second }
}

pub spec fn is_match(entries: [Entry], link: Link) -> Bool {
  is_true_link(entries, link) and link.evidence.verdict() == :one_person
}

// This doesn't depend on how evidence is weighed.
pub spec fn has_more_than_a_name(entries: [Entry], link: Link) -> Bool {
  link.first < link.second < entries.size
    and (have_close_ages(entries[link.first], entries[link.second])
      or relative_shows(:agrees, entries, link.first, link.second))
}

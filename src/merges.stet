// A merge records why two entries were made one person.
import ./decisions { are_named_by }
import ./links { Link, is_match }
import ./returns { Entry }

// The entries are given by position, the earlier first.
pub type Merge = matched(Link) | called_same(first: Size, second: Size)

pub fn Merge.ends(self) -> (Size, Size) {
  match self {
    :matched(link) => (link.first, link.second)
    :called_same(first, second) => (first, second)
  }
}

// The evidence really is enough for a match, or one of the clerk's `same`s really names the two.
pub spec fn is_justified(entries: [Entry], merge: Merge) -> Bool {
  match merge {
    :matched(link) => is_match(entries, link)
    :called_same(first, second) =>
      first < second < entries.size and are_named_by(:same, entries[first], entries[second])
  }
}

// Whether a chain of these merges leads from one entry to the other.
pub spec fn are_joined(merges: [Merge], a: Int, b: Int) -> Bool {
  claim if result and a != b {
    any merge in merges { merge.ends().0 == a or merge.ends().1 == a }
  }

  claim if result and a != b {
    any merge in merges { merge.ends().0 == b or merge.ends().1 == b }
  }

  last = merges.last() else return a == b
  (first, second) = last.ends()
  earlier = merges[..merges.size - 1]
  are_joined(earlier, a, b)
    or (are_joined(earlier, a, first) and are_joined(earlier, second, b))
    or (are_joined(earlier, a, second) and are_joined(earlier, first, b))
}

// Finds words that may be a typo apart, without comparing every pair. A stem is the hash of a
// word's first letters, after a few are dropped, so Novak and Novack both have the stem of "novak".
import ./words { are_within_edits }

fn mix(hash: Int, letter: Char) -> Int { hash *% 1_000_003 +% Int(letter) }

// `start` is the hash of the letters that have been kept so far.
pub spec fn is_stem(stem: Int, word: [Char], drops: Int, length: Int, start: Int) -> Bool {
  if word.is_empty() or length <= 0 { return stem == start }
  is_stem(stem, word[1..], drops, length - 1, mix(start, word[0]))
    or (drops > 0 and is_stem(stem, word[1..], drops - 1, length, start))
}

pub fn add_stems(edit stems: List<Int>, word: [Char], drops: Size, length: Size, start: Int = 0) {
  claim every stem: Int {
    stems.has(stem) == ((old stems).has(stem) or is_stem(stem, word, drops, length, start))
  }

  if word.is_empty() or length == 0 {
    stems.push(start)
    return
  }

  add_stems(edit stems, word[1..], drops, length - 1, mix(start, word[0]))
  if drops > 0 { add_stems(edit stems, word[1..], drops - 1, length, start) }
}

pub proof fn typos_share_a_stem(
  a: [Char],
  b: [Char],
  edits: Int,
  drops: Int,
  other_drops: Int,
  length: Int,
  start: Int,
) {
  require are_within_edits(a, b, edits) and edits <= drops and edits <= other_drops
  decreases a.size + b.size
  claim any stem: Int {
    is_stem(stem, a, drops, length, start) and is_stem(stem, b, other_drops, length, start)
  }

  if length <= 0 or (a.is_empty() and b.is_empty()) {
    prove is_stem(start, a, drops, length, start) and is_stem(start, b, other_drops, length, start)
  } else if not a.is_empty() and are_within_edits(a[1..], b, edits - 1) {
    typos_share_a_stem(a[1..], b, edits - 1, drops - 1, other_drops, length, start)
  } else if not b.is_empty() and are_within_edits(a, b[1..], edits - 1) {
    typos_share_a_stem(a, b[1..], edits - 1, drops, other_drops - 1, length, start)
  } else if are_within_edits(a[1..], b[1..], edits - 1) {
    typos_share_a_stem(a[1..], b[1..], edits - 1, drops - 1, other_drops - 1, length, start)
  } else if a[0] == b[0] and are_within_edits(a[1..], b[1..], edits) {
    typos_share_a_stem(a[1..], b[1..], edits, drops, other_drops, length - 1, mix(start, a[0]))
  } else {
    // Two letters are swapped, so both words keep one of them and drop the other.
    kept = mix(start, b[0])
    typos_share_a_stem(a[2..], b[2..], edits - 1, drops - 1, other_drops - 1, length - 1, kept)
  }
}

// Some lists of stems, and for each stem, the positions of the lists that have it.
pub type StemIndex { pub readonly lists: List<List<Int>>, positions: Map<Int, List<Size>> }
  claim every at, list in @lists {
    every stem in list { @positions.get(stem) is some(found) and found.has(at) }
  }

pub fn StemIndex.new(take lists: List<List<Int>>) -> StemIndex {
  claim result.lists == old lists

  var positions = Map<Int, List<Size>>()
  for at, list in lists {
    for stem in list { positions.get_or_insert(stem, []).push(at) }
  }

  StemIndex { lists, positions }
}

// They're the positions of two lists that share a stem.
pub spec fn StemIndex.are_neighbors(self, at: Int, other_at: Int) -> Bool {
  at != other_at
    and @lists.get(at) is some(list)
    and @lists.get(other_at) is some(other)
    and any stem in list { other.has(stem) }
}

pub fn StemIndex.neighbors_of(self, at: Size) -> List<Size> {
  claim every other_at: Int {
    if @are_neighbors(at, other_at) { result.has(other_at) }
  }

  var found = Set<Size>()
  for done, stem in @lists[at] {
    invariant every other_at, other in @lists {
      every earlier in @lists[at][..done] {
        if other.has(earlier) { found.has(other_at) }
      }
    }

    found.extend(@positions.get(stem) else panic("every stem is a key"))
  }

  found.keys().filter(other_at => other_at != at)
}

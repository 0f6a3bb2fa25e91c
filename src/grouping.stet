// Keeps track of which entries have been merged. Matching proposes merges, but they're all made
// here, so however it weighs evidence it can't lose an entry or merge two that must stay apart.
import ./births
import ./evidence { suffixes_differ }
import ./returns { Entry }

// What's true of any two entries of one person.
pub spec fn is_safe_pair(a: Entry, b: Entry) -> Bool {
  a.return_id != b.return_id
    and (if a.birth is some(first) and b.birth is some(second) {
      -3 <= first.age - second.age <= 3
    })
    and (a.name.suffix is none or b.name.suffix is none or a.name.suffix == b.name.suffix)
}

pub spec fn is_safe_group(entries: [Entry], group: [Size]) -> Bool {
  (every a in group { a < entries.size }) and every a in group {
    every b in group { a == b or is_safe_pair(entries[a], entries[b]) }
  }
}

// A group holds positions in `entries`. One that has been merged into another is left empty.
pub type Grouping {
  pub readonly entries: [Entry],
  pub readonly groups: List<List<Size>>,
  pub readonly group_of: List<Size>,
}
  claim every group in @groups { is_safe_group(@entries, group) }
  claim every entry in 0..@entries.size { @groups.count(group => group.has(entry)) == 1 }

pub fn Grouping.new(entries: [Entry]) -> Grouping {
  claim identical(result.entries, entries)

  var groups = List<List<Size>>(), group_of = List<Size>()
  for entry in 0..entries.size {
    groups.push([entry])
    group_of.push(entry)
  }

  Grouping { entries, groups, group_of }
}

// The entries that have been merged with this one, including itself.
pub fn Grouping.group_with(self, entry: Size) -> [Size] { @groups[@group_of[entry]] }

pub fn Grouping.are_merged(self, a: Size, b: Size) -> Bool { @group_of[a] == @group_of[b] }

fn may_merge(a: Entry, b: Entry) -> Bool {
  claim if result { is_safe_pair(a, b) and is_safe_pair(b, a) }

  birth = births.compare(a.birth, b.birth)
  a.return_id != b.return_id
    and a.flaw is none
    and b.flaw is none
    and (birth.is_support or birth == :unknown)
    and not suffixes_differ(a, b)
}

// Merges the groups of two entries, unless any of their entries must stay apart.
pub fn Grouping.try_merge(edit self, first: Size, second: Size) -> Bool {
  claim identical(@entries, old @entries)

  into = min(@group_of[first], @group_of[second])
  from = max(@group_of[first], @group_of[second])
  if into == from { return false }
  if not @groups[into].all(a => @groups[from].all(b => may_merge(@entries[a], @entries[b]))) {
    return false
  }

  moved = replace(edit @groups[from], [])
  for entry in moved { @group_of[entry] = into }
  @groups[into].extend(moved)
  true
}

// Keeps track of which entries have been merged. Matching proposes merges, but they're all made
// here, so however it weighs evidence it can't lose an entry, merge two that must stay apart or
// merge two without a match or the clerk's word.
import ./births
import ./decisions { are_named_by, are_parted, has_decision }
import ./evidence { suffixes_differ }
import ./links { Link, are_joined, is_called_same, is_match, is_true_link }
import ./returns { Entry }

// What's true of any two entries of one person.
pub spec fn is_safe_pair(a: Entry, b: Entry) -> Bool {
  a.return_id != b.return_id
    and a.flaw is none
    and b.flaw is none
    and not has_decision(a, :void)
    and not has_decision(b, :void)
    and not are_named_by(:different, a, b)
    and (if a.birth is some(first) and b.birth is some(second) {
      -3 <= first.age - second.age <= 3
    })
    and (a.name.suffix is none or b.name.suffix is none or a.name.suffix == b.name.suffix)
}

pub spec fn is_safe_group(entries: [Entry], group: [Size]) -> Bool {
  (every a in group { a < entries.size and group.count_of(a) == 1 }) and every a in group {
    every b in group { a == b or is_safe_pair(entries[a], entries[b]) }
  }
}

// A group holds positions in `entries`. One that has been merged into another is left empty.
pub type Grouping {
  pub readonly entries: [Entry],
  pub readonly groups: List<List<Size>>,
  pub readonly group_of: List<Size>,
  pub readonly merges: List<Link>,
}
  claim every group in @groups { is_safe_group(@entries, group) }
  claim every entry in 0..@entries.size { @groups.count(group => group.has(entry)) == 1 }
  claim @group_of.size == @entries.size and @groups.size == @entries.size
  claim every entry, at in @group_of { at < @groups.size and @groups[at].has(entry) }
  claim every at, group in @groups {
    every entry in group { @group_of[entry] == at }
  }
  // Matches and the clerk, and nothing else, put entries together.
  claim every link in @merges { is_match(@entries, link) or is_called_same(@entries, link) }
  claim every a in 0..@group_of.size {
    every b in 0..@group_of.size { (@group_of[a] == @group_of[b]) == are_joined(@merges, a, b) }
  }

pub fn Grouping.new(entries: [Entry]) -> Grouping {
  claim identical(result.entries, entries) and result.merges.is_empty()

  var groups = List<List<Size>>(), group_of = List<Size>()
  for entry in 0..entries.size {
    groups.push([entry])
    group_of.push(entry)
  }

  Grouping { entries, groups, group_of, merges: [] }
}

// The entries that have been merged with this one, including itself.
pub fn Grouping.group_with(self, entry: Size) -> [Size] {
  require entry < @entries.size

  @groups[@group_of[entry]]
}

pub fn Grouping.are_merged(self, a: Size, b: Size) -> Bool {
  require a < @entries.size and b < @entries.size

  @group_of[a] == @group_of[b]
}

pub fn Grouping.people(self) -> List<List<Size>> {
  claim every group in result { not group.is_empty() and is_safe_group(@entries, group) }
  claim every entry in 0..@entries.size { result.count(group => group.has(entry)) == 1 }
  claim every group in result {
    every entry in group { group == @group_with(entry) }
  }

  @groups.filter(group => not group.is_empty())
}

// What keeps even the clerk from merging two entries.
pub table Obstacle | phrase: Str {
  unusable_row     | "include a flawed or voided row"
  one_return       | "are on one return"
  ages             | "have ages more than three years apart"
  suffixes         | "have different suffixes"
  parted           | "are parted by a 'different'"
}

pub fn obstacle(a: Entry, b: Entry) -> Obstacle? {
  claim (result is none) == is_safe_pair(a, b) and (result is none) == is_safe_pair(b, a)

  if a.flaw is not none or b.flaw is not none or has_decision(a, :void) or has_decision(b, :void) {
    return :unusable_row
  }

  if a.return_id == b.return_id { return :one_return }
  if a.birth is some(first)
      and b.birth is some(second)
      and (first.age - second.age).abs() > births.max_guess_error {
    return :ages
  }

  if suffixes_differ(a, b) { return :suffixes }
  if are_parted(a, b) { :parted } else { none }
}

fn may_merge(a: Entry, b: Entry, is_by_clerk: Bool) -> Bool {
  claim if result { is_safe_pair(a, b) and is_safe_pair(b, a) }

  birth = births.compare(a.birth, b.birth)
  obstacle(a, b) is none and (is_by_clerk or birth.is_support or birth == :unknown)
}

// Merges the groups of two entries that match or that the clerk calls the same, unless any of their
// entries must stay apart.
pub fn Grouping.try_merge(edit self, link: Link) -> Bool {
  proved require is_true_link(@entries, link) or is_called_same(@entries, link)
  claim identical(@entries, old @entries)
  claim @merges == if result { old @merges + [link] } else { old @merges }

  into = min(@group_of[link.first], @group_of[link.second])
  from = max(@group_of[link.first], @group_of[link.second])
  if into == from or not (link.is_by_clerk or link.evidence.verdict() == :one_person) {
    return false
  }

  if not @groups[into].all(
    a => @groups[from].all(b => may_merge(@entries[a], @entries[b], link.is_by_clerk))
  ) {
    return false
  }

  moved = replace(edit @groups[from], [])
  for entry in moved { @group_of[entry] = into }
  @groups[into].extend(moved)
  @merges.push(link)
  true
}

// Lists each group's entries by the groups that they had `earlier`.
pub fn Grouping.sort_entries(edit self, earlier: [Size]) {
  claim identical(@entries, old @entries) and @merges == old @merges

  for edit group in @groups { group.sort_by(entry => earlier[entry]) }
}

// Keeps track of which entries have been merged. Matching proposes merges, but they're all made
// here, so however it weighs evidence it can't lose an entry, merge two that must stay apart or
// merge two without a match or the clerk's word.
import ./births
import ./decisions { are_named_by, are_parted, has_decision }
import ./evidence { suffixes_differ }
import ./links { Link, is_true_link }
import ./merges { Merge, are_joined, is_justified }
import ./returns { Entry }

// What's true of any two entries of one person.
pub spec fn is_safe_pair(a: Entry, b: Entry) -> Bool {
  a.return_id != b.return_id
    and a.flaw is none
    and b.flaw is none
    and not has_decision(a, :void)
    and not has_decision(b, :void)
    and not are_named_by(:different, a, b)
    and (if a.birth is some(first) and b.birth is some(second) {
      -3 <= first.age - second.age <= 3
    })
    and (a.name.suffix is none or b.name.suffix is none or a.name.suffix == b.name.suffix)
}

pub spec fn is_safe_group(entries: [Entry], group: [Size]) -> Bool {
  (every a in group { a < entries.size and group.count_of(a) == 1 }) and every a in group {
    every b in group { a == b or is_safe_pair(entries[a], entries[b]) }
  }
}

// A group holds positions in `entries`. One that has been merged into another is left empty.
pub type Grouping {
  pub readonly entries: [Entry],
  pub readonly groups: List<List<Size>>,
  pub readonly group_of: List<Size>,
  pub readonly merges: List<Merge>,
}
  claim every group in @groups { is_safe_group(@entries, group) }
  claim every entry in 0..@entries.size { @groups.count(group => group.has(entry)) == 1 }
  claim @group_of.size == @entries.size and @groups.size == @entries.size
  claim every entry, at in @group_of { at < @groups.size and @groups[at].has(entry) }
  claim every at, group in @groups {
    every entry in group { @group_of[entry] == at }
  }
  // Matches and the clerk, and nothing else, put entries together.
  claim every merge in @merges { is_justified(@entries, merge) }
  claim every a in 0..@group_of.size {
    every b in 0..@group_of.size { (@group_of[a] == @group_of[b]) == are_joined(@merges, a, b) }
  }

pub fn Grouping.new(entries: [Entry]) -> Grouping {
  claim identical(result.entries, entries) and result.merges.is_empty()

  var groups = List<List<Size>>(), group_of = List<Size>()
  for entry in 0..entries.size {
    groups.push([entry])
    group_of.push(entry)
  }

  Grouping { entries, groups, group_of, merges: [] }
}

// The entries that have been merged with this one, including itself.
pub fn Grouping.group_with(self, entry: Size) -> [Size] {
  require entry < @entries.size

  @groups[@group_of[entry]]
}

pub fn Grouping.are_merged(self, a: Size, b: Size) -> Bool {
  require a < @entries.size and b < @entries.size

  @group_of[a] == @group_of[b]
}

pub fn Grouping.people(self) -> List<List<Size>> {
  claim every group in result { not group.is_empty() and is_safe_group(@entries, group) }
  claim every entry in 0..@entries.size { result.count(group => group.has(entry)) == 1 }
  claim every group in result {
    every entry in group { group == @group_with(entry) }
  }

  @groups.filter(group => not group.is_empty())
}

// What keeps even the clerk from merging two entries.
pub table Obstacle | phrase: Str {
  unusable_row     | "include a flawed or voided row"
  one_return       | "are on one return"
  ages             | "have ages more than three years apart"
  suffixes         | "have different suffixes"
  parted           | "are parted by a 'different'"
}

pub fn obstacle(a: Entry, b: Entry) -> Obstacle? {
  claim (result is none) == is_safe_pair(a, b) and (result is none) == is_safe_pair(b, a)

  if a.flaw is not none or b.flaw is not none or has_decision(a, :void) or has_decision(b, :void) {
    return :unusable_row
  }

  if a.return_id == b.return_id { return :one_return }
  if a.birth is some(first)
      and b.birth is some(second)
      and (first.age - second.age).abs() > births.max_guess_error {
    return :ages
  }

  if suffixes_differ(a, b) { return :suffixes }
  if are_parted(a, b) { :parted } else { none }
}

// Merges the groups of two entries, unless any of their entries must stay apart.
pub fn Grouping.try_merge(edit self, merge: Merge) -> Bool {
  proved require is_justified(@entries, merge)
  claim identical(@entries, old @entries)
  claim @merges == if result { old @merges + [merge] } else { old @merges }

  (first, second) = merge.ends()
  into = min(@group_of[first], @group_of[second])
  from = max(@group_of[first], @group_of[second])
  if into == from { return false }
  if not @groups[into].all(
    a => @groups[from].all(b => obstacle(@entries[a], @entries[b]) is none)
  ) {
    return false
  }

  // The proof takes a long search without this step.
  prove every entry, at in @group_of { @groups[from].has(entry) == (at == from) }
  moved = replace(edit @groups[from], [])
  for done, entry in moved {
    invariant every other, at in old @group_of {
      @group_of[other] == if moved[..done].has(other) { into } else { at }
    }

    @group_of[entry] = into
  }

  @groups[into].extend(moved)
  @merges.push(merge)
  true
}

fn may_be_one_birth(a: Entry, b: Entry) -> Bool {
  birth = births.compare(a.birth, b.birth)
  birth.is_support or birth == :unknown
}

// Matching has to show more than the clerk does: that the link is a match, and that no two births
// in the groups disagree.
pub fn Grouping.try_match(edit self, link: Link) -> Bool {
  proved require is_true_link(@entries, link)
  claim identical(@entries, old @entries)
  claim @merges == if result { old @merges + [Merge.matched(link)] } else { old @merges }

  if @are_merged(link.first, link.second) or link.evidence.verdict() != :one_person { return false }
  do_births_agree = @group_with(link.first)
    .all(a => @group_with(link.second).all(b => may_be_one_birth(@entries[a], @entries[b])))
  do_births_agree and @try_merge(:matched(link))
}

// Lists each group's entries by the groups that they had `earlier`.
pub fn Grouping.sort_entries(edit self, earlier: [Size]) {
  claim identical(@entries, old @entries) and @merges == old @merges

  for edit group in @groups { group.sort_by(entry => earlier[entry]) }
}

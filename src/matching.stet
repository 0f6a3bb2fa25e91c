// Sorts the entries at one address into people, and lists the pairs that it couldn't decide.
import ./decisions { are_people_parted, may_compare }
import ./evidence { Evidence }
import ./grouping { Grouping, is_safe_group }
import ./kinship { Kinship, Placing }
import ./links { Link, has_link, have_close_ages, is_true_link, relative_shows }
import ./merges { Merge, are_joined, is_justified }
import ./returns { Entry }
import ./telling_apart {
  are_a_generation_apart, are_on_one_return, are_shown_apart, are_two_generations, may_be_confused,
  may_be_one, resemble,
}

pub data Matches {
  groups: List<List<Size>>,  // Each person's entries.
  merges: List<Merge>,
  doubts: List<Link>,  // Each is between two people who may be one.
}

// For each entry, the entries on other returns that resemble it.
type Resemblances { of: List<Map<Size, Evidence>> }

// The evidence tells a father from his son, and never tells two entries apart without cause.
spec fn tells_truly(entries: [Entry], a: Int, b: Int, evidence: Evidence) -> Bool {
  0 <= a < entries.size
    and 0 <= b < entries.size
    and if evidence.tells_apart() {
      are_shown_apart(entries, a, b)
    } else {
      not are_a_generation_apart(entries[a], entries[b])
    }
}

proof fn link_tells_truly(entries: [Entry], link: Link) {
  require is_true_link(entries, link)
  claim tells_truly(entries, link.first, link.second, link.evidence)
  claim tells_truly(entries, link.second, link.first, link.evidence)
}

spec fn Resemblances.are_true_of(self, entries: [Entry]) -> Bool {
  every a, row in @of {
    every b, evidence in row { tells_truly(entries, a, b, evidence) }
  }
}

fn Resemblances.new(entries: [Entry], links: [Link]) -> Resemblances {
  proved require every link in links { is_true_link(entries, link) }
  claim result.are_true_of(entries)

  var of = List.filled(entries.size, Map<Size, Evidence>())
  for link in links {
    proof link_tells_truly(entries, link)
    of[link.first][link.second] = link.evidence
    of[link.second][link.first] = link.evidence
  }

  Resemblances { of }
}

fn Resemblances.between(self, entries: [Entry], a: Size, b: Size) -> Evidence {
  proved require @are_true_of(entries)
  claim tells_truly(entries, a, b, result)

  @of[a].get(b) else Evidence.of(entries[a], entries[b])
}

spec fn needs_link(a: Entry, b: Entry) -> Bool { resemble(a, b) and may_compare(a, b) }

// Every two of the first `count` entries are linked, if they need to be.
spec fn links_all(entries: [Entry], links: [Link], count: Int) -> Bool {
  count <= entries.size and every second in 0..count {
    entries[second].address_key.is_empty() or every first in 0..second {
      if needs_link(entries[first], entries[second]) { has_link(links, first, second) }
    }
  }
}

fn find_links(entries: [Entry]) -> List<Link> {
  claim every link in result {
    is_true_link(entries, link) and link.evidence.kinship == :unknown
  }

  claim links_all(entries, result, entries.size)

  var links = List<Link>()
  for second, entry in entries {
    if entry.address_key.is_empty() { continue }
    for first in 0..second {
      invariant links_all(entries, links, second)
      invariant every at in 0..first {
        if needs_link(entries[at], entry) { has_link(links, at, second) }
      }

      evidence = Evidence.of(entries[first], entry)
      if evidence.verdict() != :two_people and may_compare(entries[first], entry) {
        links.push(Link { first, second, evidence })
      }
    }
  }

  links
}

// No relationship helped to find these people, so each merge rests on ages.
spec fn is_merged_by_age(anchors: Grouping) -> Bool {
  every merge in anchors.merges {
    merge is :matched(link) and link.evidence.kinship == :unknown
  }
}

// Lets each of `relatives` vote, if `anchors` has found them on the link's second return too.
fn kinship_of(link: Link, relatives: [Size], anchors: Grouping) -> Kinship {
  spec listed = anchors.entries
  proved require is_merged_by_age(anchors)
  proved require link.first < link.second < listed.size and not link.is_within_return(listed)
  proved require every at in relatives {
    at < listed.size and listed[at].return_id == listed[link.first].return_id
  }

  claim result == :unknown or relative_shows(result, listed, link.first, link.second)

  entries = anchors.entries
  first = entries[link.first]
  second = entries[link.second]
  var votes = List<Kinship>()
  for anchor in relatives {
    invariant every vote in votes { relative_shows(vote, entries, link.first, link.second) }

    counterpart = anchors.group_with(anchor)
        .first_where(at => entries[at].return_id == second.return_id)
      else continue
    if anchor == link.first or counterpart == link.second { continue }
    prove are_joined(anchors.merges, anchor, counterpart)
    prove every merge in anchors.merges {
      have_close_ages(entries[merge.ends().0], entries[merge.ends().1])
    }

    prove have_close_ages(entries[anchor], entries[counterpart])
    votes.push(
      kinship.compare(
        Placing { anchor: entries[anchor].relationship, person: first.relationship },
        Placing { anchor: entries[counterpart].relationship, person: second.relationship },
      )
    )
  }

  kinship.majority(votes)
}

// The entries that give a relationship, by return.
fn relatives_by_return(entries: [Entry]) -> Map<Text, List<Size>> {
  claim every id, listed in result {
    every at in listed { at < entries.size and entries[at].return_id == id }
  }

  var relatives = Map<Text, List<Size>>()
  for at, entry in entries {
    if entry.relationship is not none { relatives.get_or_insert(entry.return_id, []).push(at) }
  }

  relatives
}

// Judges each link by the other people whom `anchors` has found on both of its returns.
fn add_kinship(edit links: [Link], anchors: Grouping) {
  proved require is_merged_by_age(anchors)
  proved require every link in links {
    is_true_link(anchors.entries, link) and not link.is_within_return(anchors.entries)
  }

  claim every link in links {
    is_true_link(anchors.entries, link) and not link.is_within_return(anchors.entries)
  }

  claim every at, link in old links {
    links[at].first == link.first and links[at].second == link.second
  }

  relatives = relatives_by_return(anchors.entries)
  for edit link in links {
    on_first_return = relatives.get(anchors.entries[link.first].return_id) else continue
    link.evidence.kinship = kinship_of(link, on_first_return, anchors)
  }
}

// Whether every entry of one person could be every entry of the other.
fn are_consistent(
  grouping: Grouping,
  resemblances: Resemblances,
  first: Size,
  second: Size,
) -> Bool {
  grouping.group_with(first).all(a => grouping.group_with(second).all(b => {
    resemblances.of[a].get(b) is some(evidence) and evidence.is_consistent()
  }))
}

fn share_a_return(grouping: Grouping, first: Size, second: Size) -> Bool {
  require first < grouping.entries.size and second < grouping.entries.size
  claim result
    == are_on_one_return(grouping.entries, grouping.group_with(first), grouping.group_with(second))

  entries = grouping.entries
  grouping.group_with(first)
    .any(a => grouping.group_with(second).any(b => entries[a].return_id == entries[b].return_id))
}

fn are_parted_by_clerk(grouping: Grouping, first: Size, second: Size) -> Bool {
  entries = grouping.entries
  are_people_parted(entries, grouping.group_with(first), entries, grouping.group_with(second))
}

fn are_told_apart(
  grouping: Grouping,
  resemblances: Resemblances,
  first: Size,
  second: Size,
) -> Bool {
  require first < grouping.entries.size and second < grouping.entries.size
  proved require resemblances.are_true_of(grouping.entries)
  claim result
    or not are_two_generations(
      grouping.entries,
      grouping.group_with(first),
      grouping.group_with(second),
    )
  claim if result {
    any a in grouping.group_with(first) {
      any b in grouping.group_with(second) { are_shown_apart(grouping.entries, a, b) }
    }
  }

  for a in grouping.group_with(first) {
    for b in grouping.group_with(second) {
      if resemblances.between(grouping.entries, a, b).tells_apart() { return true }
    }
  }

  false
}

// Whether something other than their names shows that these are two people.
fn are_known_apart(
  grouping: Grouping,
  resemblances: Resemblances,
  first: Size,
  second: Size,
) -> Bool {
  proved require resemblances.are_true_of(grouping.entries)

  share_a_return(grouping, first, second)
    or are_parted_by_clerk(grouping, first, second)
    or are_told_apart(grouping, resemblances, first, second)
}

// Whether `entry` might just as well be someone whom `partner` can't be, such as their twin.
fn has_rival(grouping: Grouping, resemblances: Resemblances, entry: Size, partner: Size) -> Bool {
  proved require resemblances.are_true_of(grouping.entries)

  proposed = resemblances.of[entry].get(partner) else panic("only linked entries are merged")
  resemblances.of[entry].any((rival, evidence) => {
    evidence.name is not :family_only | :shared_word
      and evidence.verdict() != :two_people
      and not proposed.beats(evidence)
      and not grouping.are_merged(rival, entry)
      and not grouping.are_merged(rival, partner)
      and not are_consistent(grouping, resemblances, rival, partner)
      and not are_known_apart(grouping, resemblances, rival, entry)
  })
}

// Merges the best matches first. A merge can rule out another match's rival, so it goes round
// again until nothing changes.
fn merge_matches(entries: [Entry], links: [Link]) -> Grouping {
  from entries
  proved require every link in links { is_true_link(entries, link) }
  claim identical(result.entries, entries)
  claim every merge in result.merges { merge is :matched(link) and links.has(link) }

  resemblances = Resemblances(entries, links)
  var grouping = Grouping(entries)
  var matches = links.filter(link => link.evidence.verdict() == :one_person)
  matches.sort_by(link => link.evidence.rank())
  loop {
    merged_before = grouping.merges.size
    for link in matches {
      is_clear = are_consistent(grouping, resemblances, link.first, link.second)
        and not has_rival(grouping, resemblances, link.first, link.second)
        and not has_rival(grouping, resemblances, link.second, link.first)
      if is_clear { _ = grouping.try_match(link) }
    }

    if grouping.merges.size == merged_before { return grouping }
  }
}

// A merge for each `same` that has both of its entries here, in the file's order.
fn merges_by_clerk(entries: [Entry]) -> List<Merge> {
  claim every merge in result { merge is :called_same(_, _) and is_justified(entries, merge) }

  var first_by_line = Map<Int, Size>(), merges = List<(Int, Merge)>()
  for second, entry in entries {
    for line, decision in entry.decisions {
      invariant every pair in merges {
        pair.1 is :called_same(_, _) and is_justified(entries, pair.1)
      }

      invariant every key, at in first_by_line {
        at <= second and entries[at].decisions.get(key)?.kind == :same
      }

      if decision.kind != :same { continue }
      first = first_by_line.get_or_insert(line, second)
      if first != second { merges.push((line, :called_same(first, second))) }
    }
  }

  merges.sorted_by(((line, _)) => line).map(((_, merge)) => merge)
}

// A `same` that can't be obeyed is passed over here, and `check_obedience` then refuses the run.
fn merge_by_clerk(edit grouping: Grouping) {
  claim identical(grouping.entries, old grouping.entries)

  merges = merges_by_clerk(grouping.entries)
  if merges.is_empty() { return }
  matched = copy grouping.group_of
  for merge in merges { _ = grouping.try_merge(merge) }

  // The entries' order settles ties, such as which name is shown. The decisions' order mustn't.
  grouping.sort_entries(matched)
}

// Whether a return seems to list one person twice. It may also be in two files, or two returns may
// have been given one id.
fn is_repeat(entries: [Entry], link: Link) -> Bool {
  first = entries[link.first]
  second = entries[link.second]

  // A name that begins with an initial is only a partial match even for itself.
  name = if first.name == second.name { link.evidence.name } else { :same }
  birth = link.evidence.birth
  first.file != second.file
    or (birth is :same_date | :same_age and link.evidence == Evidence { name, birth })
}

spec fn is_fair_doubt(grouping: Grouping, link: Link) -> Bool {
  link.first < link.second < grouping.entries.size
    and not grouping.are_merged(link.first, link.second)
    and may_be_confused(
      grouping.entries,
      grouping.group_with(link.first),
      grouping.group_with(link.second),
    )
}

spec fn needs_doubt(grouping: Grouping, first: Int, second: Int) -> Bool {
  0 <= first < second < grouping.entries.size
    and not grouping.are_merged(first, second)
    and may_be_one(
      grouping.entries,
      first,
      second,
      grouping.group_with(first),
      grouping.group_with(second),
    )
}

// Only what shows two entries apart can keep those that look alike from being linked.
proof fn doubt_needs_resemblance(grouping: Grouping, first: Size, second: Size) {
  require needs_doubt(grouping, first, second)
  claim needs_link(grouping.entries[first], grouping.entries[second])
  claim not grouping.entries[second].address_key.is_empty()
}

// Whether the link is between two people who may be one.
fn is_doubt(grouping: Grouping, resemblances: Resemblances, link: Link) -> Bool {
  proved require resemblances.are_true_of(grouping.entries) and is_true_link(grouping.entries, link)
  proved require link.evidence.kinship == :unknown or not link.is_within_return(grouping.entries)
  claim if result { is_fair_doubt(grouping, link) }
  claim if needs_doubt(grouping, link.first, link.second) { result }

  if link.evidence.verdict() == :two_people { return false }
  if link.is_within_return(grouping.entries) {
    return is_repeat(grouping.entries, link)
      and not are_parted_by_clerk(grouping, link.first, link.second)
      and not are_told_apart(grouping, resemblances, link.first, link.second)
  }

  not grouping.are_merged(link.first, link.second)
    and not are_known_apart(grouping, resemblances, link.first, link.second)
}

fn find_doubts(grouping: Grouping, within_returns: [Link], across_returns: [Link]) -> List<Link> {
  proved require every link in within_returns {
    is_true_link(grouping.entries, link) and link.evidence.kinship == :unknown
  }

  proved require every link in across_returns {
    is_true_link(grouping.entries, link) and not link.is_within_return(grouping.entries)
  }

  claim every link in result { is_fair_doubt(grouping, link) }
  claim every link in within_returns {
    if needs_doubt(grouping, link.first, link.second) { result.has(link) }
  }

  claim every link in across_returns {
    if needs_doubt(grouping, link.first, link.second) { result.has(link) }
  }

  resemblances = Resemblances(grouping.entries, across_returns)
  repeats = within_returns.filter(link => is_doubt(grouping, resemblances, link))
  prove every link in within_returns {
    if needs_doubt(grouping, link.first, link.second) { repeats.has(link) }
  }

  repeats + across_returns.filter(link => is_doubt(grouping, resemblances, link))
}

pub fn match_entries(entries: [Entry]) -> Matches {
  claim every group in result.groups { not group.is_empty() and is_safe_group(entries, group) }
  claim every entry in 0..entries.size { result.groups.count(group => group.has(entry)) == 1 }
  claim every merge in result.merges { is_justified(entries, merge) }
  claim every group in result.groups {
    every a in group {
      every b in 0..entries.size { group.has(b) == are_joined(result.merges, a, b) }
    }
  }

  claim every link in result.doubts {
    every group in result.groups { not (group.has(link.first) and group.has(link.second)) }
  }

  claim every link in result.doubts {
    every group in result.groups {
      every other in result.groups {
        if group.has(link.first) and other.has(link.second) {
          may_be_confused(entries, group, other)
        }
      }
    }
  }

  claim every group in result.groups {
    every other in result.groups {
      every first in group {
        every second in other {
          if not group.has(second) and may_be_one(entries, first, second, group, other) {
            has_link(result.doubts, first, second)
          }
        }
      }
    }
  }

  all_links = find_links(entries)
  var links = all_links.filter(link => not link.is_within_return(entries))

  // A first pass, by names and births alone, finds the people whom relationships are compared by.
  anchors = merge_matches(entries, links)
  add_kinship(edit links, anchors)

  var grouping = merge_matches(entries, links)
  merge_by_clerk(edit grouping)
  within_returns = all_links.filter(link => link.is_within_return(entries))
  doubts = find_doubts(grouping, within_returns, links)
  prove every second in 0..entries.size {
    every first in 0..second {
      if needs_doubt(grouping, first, second) { has_link(doubts, first, second) }
    }
  } by {
    doubt_needs_resemblance(grouping, first, second)
    prove has_link(all_links, first, second)
    prove has_link(within_returns, first, second) or has_link(links, first, second)
  }

  Matches { groups: grouping.people(), merges: grouping.merges, doubts }
}

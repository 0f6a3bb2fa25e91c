// Sorts the entries at one address into people, and lists the pairs that it couldn't decide.
import ./evidence { Evidence }
import ./grouping { Grouping, is_safe_group }
import ./kinship { Kinship, Placing }
import ./returns { Entry }

// Two entries, by position, and how they resemble each other.
pub data Link { first: Size, second: Size, evidence: Evidence }

pub data Matches {
  groups: List<List<Size>>,  // Each person's entries.
  merges: List<Link>,
  doubts: List<Link>,  // Each is between two people who may be one.
}

// For each entry, the entries on other returns that resemble it.
type Resemblances { of: List<Map<Size, Evidence>> }

fn Resemblances.new(entry_count: Size, links: [Link]) -> Resemblances {
  var of = List.filled(entry_count, Map<Size, Evidence>())
  for link in links {
    of[link.first][link.second] = link.evidence
    of[link.second][link.first] = link.evidence
  }

  Resemblances { of }
}

pub fn Link.is_within_return(self, entries: [Entry]) -> Bool {
  entries[@first].return_id == entries[@second].return_id
}

fn find_links(entries: [Entry]) -> List<Link> {
  var links = List<Link>()
  for second, entry in entries {
    if entry.address_key.is_empty() { continue }
    for first in 0..second {
      evidence = Evidence.of(entries[first], entry)
      if evidence.verdict() != :two_people { links.push(Link { first, second, evidence }) }
    }
  }

  links
}

// Judges each link by the other people whom `anchors` has found on both of its returns.
fn add_kinship(edit links: [Link], anchors: Grouping) {
  entries = anchors.entries
  var relatives = Map<Text, List<Size>>()
  for at, entry in entries {
    if entry.relationship is not none { relatives.get_or_insert(entry.return_id, []).push(at) }
  }

  for edit link in links {
    first = entries[link.first]
    second = entries[link.second]
    on_first_return = relatives.get(first.return_id) else continue
    var votes = List<Kinship>()
    for anchor in on_first_return {
      counterpart = anchors.group_with(anchor)
          .first_where(at => entries[at].return_id == second.return_id)
        else continue
      if anchor == link.first or counterpart == link.second { continue }
      votes.push(
        kinship.compare(
          Placing { anchor: entries[anchor].relationship, person: first.relationship },
          Placing { anchor: entries[counterpart].relationship, person: second.relationship },
        )
      )
    }

    link.evidence.kinship = kinship.majority(votes)
  }
}

// Whether every entry of one person could be every entry of the other.
fn are_consistent(
  grouping: Grouping,
  resemblances: Resemblances,
  first: Size,
  second: Size,
) -> Bool {
  grouping.group_with(first).all(a => grouping.group_with(second).all(b => {
    resemblances.of[a].get(b) is some(evidence) and evidence.is_consistent()
  }))
}

// Whether something other than their names shows that these are two people.
fn are_known_apart(
  grouping: Grouping,
  resemblances: Resemblances,
  first: Size,
  second: Size,
) -> Bool {
  entries = grouping.entries
  grouping.group_with(first).any(a => grouping.group_with(second).any(b => {
    if entries[a].return_id == entries[b].return_id { return true }
    evidence = resemblances.of[a].get(b) else Evidence.of(entries[a], entries[b])
    Evidence { ..evidence, name: :same }.verdict() == :two_people
  }))
}

// Whether `entry` might just as well be someone whom `partner` can't be, such as their twin.
fn has_rival(grouping: Grouping, resemblances: Resemblances, entry: Size, partner: Size) -> Bool {
  proposed = resemblances.of[entry].get(partner) else panic("only linked entries are merged")
  resemblances.of[entry].any((rival, evidence) => {
    evidence.name != :family_only
      and evidence.verdict() != :two_people
      and not proposed.beats(evidence)
      and not grouping.are_merged(rival, entry)
      and not grouping.are_merged(rival, partner)
      and not are_consistent(grouping, resemblances, rival, partner)
      and not are_known_apart(grouping, resemblances, rival, entry)
  })
}

// Merges the best matches first. A merge can rule out another match's rival, so it goes round
// again until nothing changes. Returns the links that it followed.
fn merge_matches(edit grouping: Grouping, links: [Link]) -> List<Link> {
  claim identical(grouping.entries, old grouping.entries)

  resemblances = Resemblances(grouping.entries.size, links)
  var matches = links.filter(link => link.evidence.verdict() == :one_person), merges = List<Link>()
  matches.sort_by(link => link.evidence.rank())
  loop {
    merged_before = merges.size
    for link in matches {
      is_clear = are_consistent(grouping, resemblances, link.first, link.second)
        and not has_rival(grouping, resemblances, link.first, link.second)
        and not has_rival(grouping, resemblances, link.second, link.first)
      if is_clear and grouping.try_merge(link.first, link.second) { merges.push(link) }
    }

    if merges.size == merged_before { return merges }
  }
}

// Whether a return seems to list one person twice. It may also be in two files, or two returns may
// have been given one id.
fn is_repeat(entries: [Entry], link: Link) -> Bool {
  entries[link.first].file != entries[link.second].file
    or link.evidence == Evidence { name: :same, birth: :same_date }
}

pub fn match_entries(entries: [Entry]) -> Matches {
  claim every group in result.groups { is_safe_group(entries, group) }
  claim every entry in 0..entries.size { result.groups.count(group => group.has(entry)) == 1 }

  all_links = find_links(entries)
  var links = all_links.filter(link => not link.is_within_return(entries))

  // A first pass, by names and births alone, finds the people whom relationships are compared by.
  var anchors = Grouping(entries)
  _ = merge_matches(edit anchors, links)
  add_kinship(edit links, anchors)

  var grouping = Grouping(entries)
  merges = merge_matches(edit grouping, links)
  resemblances = Resemblances(entries.size, links)
  doubts = all_links.filter(link => link.is_within_return(entries) and is_repeat(entries, link))
    + links.filter(link => {
      link.evidence.verdict() != :two_people
        and not grouping.are_merged(link.first, link.second)
        and not are_known_apart(grouping, resemblances, link.first, link.second)
    })

  Matches { groups: grouping.groups.filter(group => not group.is_empty()), merges, doubts }
}

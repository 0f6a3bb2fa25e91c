// How alike two names are. A likeness is only evidence, and decides nothing by itself.
import unicode
import ./nicknames
import ./stems { add_stems, is_stem, typos_share_a_stem }
import ./words { is_non_answer, is_within_edits, plain_words }

type Word = List<Char>

pub type Suffix = senior | junior | third | fourth

pub type Name {
  given: List<Word>,  // The first name, and then any middle names.
  family: List<Word>,
  // The same words run together, so that Mary Ann De Luca is Maryann Deluca.
  whole_given: Word,
  whole_family: Word,
  nickname_families: List<Int>,
  pub readonly suffix: Suffix?,
}

// From the strongest to the weakest.
pub table NameLikeness | phrase: Str {
  same                 | "same name"
  close                | "name differs by a typo, nickname or order"
  partial              | "part of the name matches"
  confusable           | "names are alike, as relatives' can be"
  family_only          | "only the family name matches"
  shared_word          | "the names share a word"
  different            | "different names"
}

type GivenLikeness = same | variant | initial | confusable | different
type FamilyLikeness = same | variant | different

table suffix_of(word: Str) -> Suffix? {
  "sr" or "snr" or "senior"         => :senior
  "jr" or "jnr" or "junior" or "ii" => :junior
  "iii"                             => :third
  "iv"                              => :fourth
  else                              => none
}

// A lone word is never a suffix, since Junior and Senior are names too.
fn remove_suffix(edit words: List<Text>) -> Suffix? {
  if words.size < 2 { return none }
  suffix = try suffix_of(words[words.size - 1])
  words.truncate(words.size - 1)
  suffix
}

fn is_placeholder(given: [Text], written: Str) -> Bool {
  if given is ["na"] { return written.contains("NA") }  // Na is a real name.
  is_non_answer(given.join(" "))
    or given is ["unknown" | "refused" | "anonymous" | "person" | "occupant", ..]
    or given is ["child" | "baby" | "infant" | "newborn", ..]
}

pub fn Name.new(given_names: Str, family_name: Str) -> Name {
  var given = plain_words(given_names), family = plain_words(family_name)
  if given is ["mr" | "mrs" | "ms" | "miss" | "dr", ..] { _ = given.remove(0) }
  if is_placeholder(given, given_names) { given.clear() }
  given_suffix = remove_suffix(edit given)
  family_suffix = remove_suffix(edit family)
  Name {
    given: given.map(word => word.char_list()),
    family: family.map(word => word.char_list()),
    whole_given: given.join("").char_list(),
    whole_family: family.join("").char_list(),
    nickname_families: if given is [first, ..] { nicknames.families_of(first) } else { [] },
    suffix: family_suffix else given_suffix,
  }
}

pub fn Name.has_given_name(self) -> Bool { not @given.is_empty() }

// These are for looking someone up with no allowance for typos.
pub fn Name.first_key(self) -> [Char] { @given.first() else [] }
pub fn Name.family_key(self) -> [Char] { @whole_family }

const long_name_size = 8

// How many edits may lie between two names of these sizes. In a short name one letter makes another
// name, as with Tim and Tom, so that's no typo.
fn typo_allowance(size: Size, other_size: Size) -> Size {
  if min(size, other_size) >= long_name_size { return 2 }
  if max(size, other_size) >= 4 { 1 } else { 0 }
}

fn is_typo(a: [Char], b: [Char]) -> Bool { is_within_edits(a, b, typo_allowance(a.size, b.size)) }

// A name's stems are listed before the other name is known, so they have to allow for any. Lee is
// allowed no edit against Lea, but one against Leee.
fn widest_allowance(word: [Char]) -> Size {
  claim every other_size: Size { typo_allowance(word.size, other_size) <= result }

  typo_allowance(word.size, long_name_size)
}

// In a script without capitals, such as Chinese, one character can be a whole name.
fn is_initial(a: [Char], b: [Char]) -> Bool {
  min(a.size, b.size) == 1 and a[0] == b[0] and unicode.is_lower(a[0])
}

// Maria and Mario, Julia and Julie, or Daniela and Daniel.
fn is_a_form_of(name: [Char], other: [Char]) -> Bool {
  if name.last() != 'a' { return false }
  stem = name[..name.size - 1]
  other == stem or (other.last() is some('o' | 'e') and other[..other.size - 1] == stem)
}

// Twins are often given names that are one letter apart in these ways.
fn are_sibling_names(a: [Char], b: [Char]) -> Bool {
  a[1..] == b[1..] or is_a_form_of(a, b) or is_a_form_of(b, a)
}

fn is_nickname_or_typo(a: Name, b: Name) -> Bool {
  first = a.first_key()
  other = b.first_key()
  a.nickname_families.any(family => b.nickname_families.has(family))
    or (min(first.size, other.size) > 1
      and is_typo(first, other)
      and not are_sibling_names(first, other))
}

fn compare_first_names(a: Name, b: Name) -> GivenLikeness {
  first = a.given.first() else return :different
  other = b.given.first() else return :different
  if is_initial(first, other) { return :initial }
  if first == other { return :same }
  if is_nickname_or_typo(a, b) { return :variant }
  if min(first.size, other.size) == 1 { return :different }
  if are_sibling_names(first, other) { return :confusable }

  // One name may be cut short, or each may have a typo of its own.
  shorter = min(first.size, other.size)
  edits = if shorter >= 5 or (shorter == 4 and first[0] == other[0]) { 2 } else { 1 }
  is_alike = first[..shorter] == other[..shorter] or is_within_edits(first, other, edits)
  if is_alike { :confusable } else { :different }
}

fn may_be_one_middle_name(a: [Char], b: [Char]) -> Bool {
  a == b or is_initial(a, b) or (is_typo(a, b) and not are_sibling_names(a, b))
}

// Siblings may share all but the last word, as María del Carmen and María del Pilar do.
fn middle_names_conflict(a: Name, b: Name) -> Bool {
  for at in 1..min(a.given.size, b.given.size) {
    if not may_be_one_middle_name(a.given[at], b.given[at]) { return true }
  }

  false
}

// Mary Ann and Maryann.
fn differ_by_spaces(a: Name, b: Name) -> Bool {
  a.given.size != b.given.size and a.whole_given == b.whole_given
}

// The first names are the same, but for a nickname or a typo. Middle names aren't compared.
pub fn have_one_first_name(a: Name, b: Name) -> Bool {
  claim if a.first_key() == b.first_key() { result }

  a.first_key() == b.first_key() or differ_by_spaces(a, b) or is_nickname_or_typo(a, b)
}

fn compare_given_names(a: Name, b: Name) -> GivenLikeness {
  if differ_by_spaces(a, b) { return :same }
  likeness = compare_first_names(a, b)
  if likeness != :different and middle_names_conflict(a, b) { :confusable } else { likeness }
}

// Garcia is a part of Garcia Lopez.
fn is_part_of(family: [Word], whole: [Word]) -> Bool {
  not family.is_empty() and family.all(word => whole.has(word))
}

fn compare_family_names(a: Name, b: Name) -> FamilyLikeness {
  if a.whole_family == b.whole_family { return :same }
  is_variant = is_typo(a.whole_family, b.whole_family)
    or is_part_of(a.family, b.family)
    or is_part_of(b.family, a.family)
  if is_variant { :variant } else { :different }
}

// The family names are the same, but for a typo or a part that's left out.
pub fn have_one_family_name(a: Name, b: Name) -> Bool {
  claim if a.family_key() == b.family_key() { result }

  compare_family_names(a, b) != :different
}

pub spec fn Name.has_family_stem(self, stem: Int, length: Int) -> Bool {
  is_stem(stem, @whole_family, widest_allowance(@whole_family), length, 0)
    or any word in @family { is_stem(stem, word, 0, length, 0) }
}

pub fn Name.family_stems(self, length: Size) -> List<Int> {
  claim every stem: Int { result.has(stem) == @has_family_stem(stem, length) }

  var found = List<Int>()
  add_stems(edit found, @whole_family, widest_allowance(@whole_family), length)
  for word in @family { add_stems(edit found, word, 0, length) }
  found
}

pub proof fn one_family_name_shares_a_stem(a: Name, b: Name, length: Int) {
  claim if have_one_family_name(a, b) {
    any stem: Int {
      a.has_family_stem(stem, length) and b.has_family_stem(stem, length)
    }
  }

  (family, other) = (a.whole_family, b.whole_family)
  (drops, other_drops) = (widest_allowance(family), widest_allowance(other))
  prove every edits in 0..=min(drops, other_drops) {
    if words.are_within_edits(family, other, edits) {
      any stem: Int {
        a.has_family_stem(stem, length) and b.has_family_stem(stem, length)
      }
    }
  } by {
    typos_share_a_stem(family, other, edits, drops, other_drops, length, 0)
  }

  prove every word in a.family {
    any stem: Int { is_stem(stem, word, 0, length, 0) }
  } by {
    typos_share_a_stem(word, word, 0, 0, 0, length, 0)
  }
}

pub fn are_swapped(a: Name, b: Name) -> Bool {
  a.has_given_name()
    and b.has_given_name()
    and is_typo(a.whole_given, b.whole_family)
    and is_typo(a.whole_family, b.whole_given)
}

// It's more than an initial or a number.
fn is_whole_word(word: [Char]) -> Bool { word.count(c => unicode.is_letter(c)) >= 2 }

fn share_a_word(a: Name, b: Name) -> Bool {
  a.given.any(word => b.has_whole_word(word)) or a.family.any(word => b.has_whole_word(word))
}

fn Name.has_whole_word(self, word: Word) -> Bool {
  (@given.has(word) or @family.has(word)) and is_whole_word(word)
}

table combine(given: GivenLikeness, family: FamilyLikeness) -> NameLikeness {
  :same             | :same      => :same
  :same or :variant | :different => :partial
  :same or :variant | _          => :close
  _                 | :different => :different
  :initial          | _          => :partial
  :confusable       | _          => :confusable
  :different        | _          => :family_only
}

pub fn compare(a: Name, b: Name) -> NameLikeness {
  // A name always matches itself, though only in part if it begins with a bare initial.
  claim if a == b and a.given.first() is some(first) and first.size > 1 { result == :same }
  claim if a == b and a.has_given_name() { result is :same | :partial }

  // Names that have a word in common are never wholly different, whichever columns it's in.
  claim every word in a.given + a.family {
    if is_whole_word(word) and (b.given + b.family).has(word) { result != :different }
  }

  likeness = combine(compare_given_names(a, b), compare_family_names(a, b))
  if likeness != :different { return likeness }
  if are_swapped(a, b) { :close } else if share_a_word(a, b) { :shared_word } else { :different }
}

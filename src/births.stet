// When someone was born, from a birth date or an age, and how well two such answers agree.
import time { Date }

// Nobody is known to have lived longer, so a greater age is a mistake on the form.
const max_age = 125

// A relative's guess at an age may be out by this many years.
pub const max_guess_error = 3

// A parent is at least this many years older than their child.
const min_generation_gap = 12

pub type Age = Int where 0 <= it <= max_age

// The age is on census day. It's 0 for a baby who was born just after it.
pub data Birth { age: Age, date: Date? = none }

pub table Mistake      | message: Str {
  bad_date             | "the birth date isn't a real date in the form YYYY-MM-DD"
  unlikely_date        | "the birth date is too far from census day"
  bad_age              | "the age isn't a whole number from 0 to 125"
  age_contradicts_date | "the age doesn't fit the birth date"
}

// From the strongest to the weakest.
pub table BirthLikeness | phrase: Str                                      | is_support: Bool {
  same_date             | "same birth date"                                | true
  mistyped_date         | "birth date differs by a typo"                   | true
  same_age              | "same age"                                       | true
  next_age              | "ages a year apart"                              | true
  rough_age             | "ages a few years apart"                         | true
  unknown               | "no birth date or age to compare"                | false
  unclear               | "birth dates or ages differ, perhaps by mistake" | false
  different             | "different birth dates or ages"                  | false
}

fn read_age(text: Str) -> Age {
  number = text.parse_digits(10) else fail Mistake.bad_age
  Age.of(number) else fail Mistake.bad_age
}

// Returns none if both answers are blank.
pub fn read_birth(date_text: Str, age_text: Str, census_day: Date) -> Birth? {
  if date_text.is_empty() {
    return if age_text.is_empty() { none } else { Birth { age: read_age(age_text) } }
  }

  date = Date.parse(date_text) else fail Mistake.bad_date
  age = Age.of(date.months_until(census_day) / 12) else fail Mistake.unlikely_date

  // People give their age on the day that they answer, which may be past a birthday.
  if not age_text.is_empty() and (read_age(age_text) - age).abs() > 1 {
    fail Mistake.age_contradicts_date
  }

  Birth { age, date }
}

// One of the last two digits is wrong, or they're swapped.
fn is_digit_slip(a: Int, b: Int) -> Bool {
  a / 100 == b / 100
    and (a / 10 == b / 10 or a % 10 == b % 10 or (a % 10 == b / 10 % 10 and b % 10 == a / 10 % 10))
}

fn is_mistyped(a: Date, b: Date) -> Bool {
  if a.year != b.year { return false }
  (a.month == b.month and is_digit_slip(a.day, b.day))
    or (a.day == b.day and is_digit_slip(a.month, b.month))
    or (a.month == b.day and a.day == b.month)
}

// This is never taken for a typo, because it may be a father and son who share a birthday.
fn differs_by_slip_in_year(a: Date, b: Date) -> Bool {
  years = (a.year - b.year).abs()
  a.month == b.month
    and a.day == b.day
    and (is_digit_slip(a.year, b.year) or years < min_generation_gap or years == 100)
}

pub fn compare(first: Birth?, second: Birth?) -> BirthLikeness {
  claim if result == :same_date { first?.date is not none and first?.date == second?.date }
  claim if first == second and first is some(birth) {
    result == if birth.date is none { :same_age } else { :same_date }
  }

  // Only a generation, or two birth dates that are over a year apart, shows two people.
  claim if result == :different and first is some(a) and second is some(b) {
    (a.age - b.age).abs() >= if a.date is none or b.date is none { 12 } else { 2 }
  }

  // One birthday is only two people's if they could be of two generations, and never if it's the
  // same date with a two-digit year.
  claim if result == :different and first?.date is some(date) and second?.date is some(other) {
    (date.month, date.day) != (other.month, other.day)
      or ((date.year - other.year).abs() >= 12 and (date.year - other.year).abs() != 100)
  }

  claim (result == :unknown) == (first is none or second is none)
  claim if result.is_support {
    first is some(a) and second is some(b) and -3 <= a.age - b.age <= 3
  }

  a = first else return :unknown
  b = second else return :unknown
  gap = (a.age - b.age).abs()
  if a.date is some(date) and b.date is some(other) {
    if gap > 1 {
      return if differs_by_slip_in_year(date, other) { :unclear } else { :different }
    }

    if date == other { return :same_date }
    return if is_mistyped(date, other) { :mistyped_date } else { :unclear }
  }

  if gap == 0 { return :same_age }
  if gap == 1 { return :next_age }
  if gap <= max_guess_error { return :rough_age }
  if gap < min_generation_gap { :unclear } else { :different }
}

pub proof fn order_is_ignored(first: Birth?, second: Birth?) {
  claim compare(first, second) == compare(second, first)
}

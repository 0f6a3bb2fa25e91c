const census_day = Date { year: 2030, month: 4, day: 1 }

// Reads a date, an age or a blank.
fn birth(text: Str) -> Birth? {
  if text.has('-') { read_birth(text, "", census_day) } else { read_birth("", text, census_day) }
}

fn likeness(a: Str, b: Str) -> BirthLikeness { compare(birth(a), birth(b)) }

test "an age is worked out for census day" {
  expect birth("2000-04-01")?.age == 30
  expect birth("2000-04-02")?.age == 29
  expect birth("2030-05-01")?.age == 0
  expect birth("") is none
  expect read_birth("2000-04-02", "30", census_day)?.age == 29
}

test "impossible answers are mistakes" {
  expect birth(each("2001-02-29", "1-2-2001")) fails :bad_date
  expect birth(each("2085-01-01", "1885-01-01", "9999-12-31")) fails :unlikely_date
  expect read_birth("", each("-1", "126", "4.5", "99999999999999999999"), census_day) fails :bad_age
  expect read_birth("2000-04-02", "60", census_day) fails :age_contradicts_date
}

test "dates may have a typo in the day or month" {
  expect likeness("1980-03-12", "1980-03-12") == :same_date
  expect likeness("1980-03-12", each("1980-03-21", "1980-03-13", "1980-08-12", "1980-12-03"))
    == :mistyped_date
  expect likeness("1980-03-12", "1980-07-30") == :unclear
  expect likeness("1980-03-12", "1984-07-30") == :different
}

test "a slip in the year is never support" {
  expect likeness("1968-03-12", each("1969-03-12", "1998-03-12", "1986-03-12")) == :unclear
}

test "an age is compared with an age or a date" {
  fifty = each("50", "1980-03-12")
  expect likeness(fifty, "50") == :same_age
  expect likeness(fifty, "49") == :next_age
  expect likeness(fifty, each("48", "53")) == :rough_age
  expect likeness(fifty, each("54", "61")) == :unclear
  expect likeness(fifty, "62") == :different
  expect likeness(fifty, "") == :unknown
}

test "any two births compare the same way round" (a: Birth?, b: Birth?) {
  expect compare(a, b) == compare(b, a)
}

test "the edges of what's possible" {
  expect read_birth("2000-04-01", each("29", "31"), census_day)?.age == 30
  expect read_birth("2000-04-01", each("28", "32"), census_day) fails :age_contradicts_date
  expect birth(each("125", "1904-04-02"))?.age == 125
  expect birth(each("0", "2031-03-31"))?.age == 0
  expect birth(each("1904-04-01", "2031-04-01")) fails :unlikely_date
}

// March 5, 2035 is a Monday.
fn march(day: Int) -> time.Date {
  time.Date.of(2035, 3, day) else panic("a test has a bad date")
}

test "each name allows just its own day of the week" {
  for i, name in ["mon", "tue", "wed", "thu", "fri", "sat", "sun"] {
    days = parse(name) else panic("{name} is a weekday")
    expect march(5).through(march(18)).filter(it => days.include(it))
      == [march(5 + i), march(12 + i)]
  }
}

test "weekdays can be named in any order" {
  expect parse("fri,mon,wed") == parse("mon,wed,fri")
  expect parse("sun,sat,fri,thu,wed,tue,mon") == all
}

test "malformed or repeated weekdays are refused" {
  expect parse(each("", ",", "mon,", "Mon", "monday", "mon-fri", "1", "mon,tue,mon")) is none
}

test "the count agrees with a calendar" (days: Weekdays, first: time.Date, size: u8) {
  last = first.plus_days(size) else first
  expect days.count(first.day_number(), last.day_number() + 1)
    == first.through(last).count(it => days.include(it))
}

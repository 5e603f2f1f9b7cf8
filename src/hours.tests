test "a window stops short of its closing time" {
  expect parse("06:00-09:00")?.windows == [Window { first: 360, last: 539 }]
  expect parse("00:00-24:00")?.windows == [Window { first: 0, last: 1439 }]
  expect parse("23:00-00:00") == parse("23:00-24:00")
}

test "malformed hours are refused" {
  text = each(
    "",
    "6-9",
    "06:00",
    "06:00-09:00,",
    "09:00-09:00",
    "24:00-01:00",
    "06:00-24:01",
    "06:00:30-09:00",
  )
  expect parse(text) is none
}

test "a minute in several windows counts once" {
  (text, minutes) = each(
    ("00:00-24:00", 1_440),
    ("19:00-22:00,20:00-23:00", 240),
    ("06:00-12:00,07:00-08:00,06:00-12:00", 360),
    ("01:00-03:00,22:00-02:00,23:59-00:01", 300),
    ("12:00-11:59", 1_439),
  )
  expect parse(text)?.minutes_a_day() == minutes
}

test "the minutes a day are just those that the hours include" (hours: Hours) {
  var included = 0
  for minute in 0..minutes_per_day {
    if hours.include(minute) { included += 1 }
  }

  expect hours.minutes_a_day() == included
}

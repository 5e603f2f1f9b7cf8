test "a window stops short of its closing time" {
  expect parse("06:00-09:00")?.windows == [Window { first: 360, last: 539 }]
  expect parse("00:00-24:00")?.windows == [Window { first: 0, last: 1439 }]
  expect parse("23:00-00:00") == parse("23:00-24:00")
}

test "malformed hours are refused" {
  text = each(
    "",
    "6-9",
    "06:00",
    "06:00-09:00,",
    "09:00-09:00",
    "24:00-01:00",
    "06:00-24:01",
    "06:00:30-09:00",
  )
  expect parse(text) is none
}

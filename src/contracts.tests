import zone { Zone }
import ./desk { moment }

// A campaign from March 2 to March 3, with an hour's spacing.
fn terms(windows: Str) -> Terms {
  first_day = time.Date { year: 2027, month: 3, day: 2 }
  Terms {
    advertiser: "ford",
    category: "cars",
    length: 30,
    spot_count: 1,
    campaign: Campaign { first_day, last_day: first_day.with_day(3) },
    hours: hours.parse(windows) else panic("a test has bad hours"),
    spacing: 1h,
  }
}

fn span(start: Str, length: Length = 60) -> Span {
  Span { start: moment("2027-03-{start}Z"), length }
}

fn permits(windows: Str, start: Str, length: Length = 60) -> Bool {
  local = span(start, length).in_zone(Zone.new_utc())
  terms(windows).permit_days(local) and terms(windows).permit_hours(local)
}

test "the whole break has to be within the hours" {
  expect permits("06:00-09:00", each("02T06:00:00", "02T08:59:00"))
  expect not permits("06:00-09:00", each("02T05:59:59", "02T08:59:01"))
}

test "a break may cross from one window to the next, but not over a gap" {
  expect permits("09:00-10:00,06:00-09:00", "02T08:59:00", 180)
  expect not permits("06:00-09:00,09:01-10:00", "02T08:59:00", 180)
}

test "a window may run over midnight, but not out of the campaign" {
  expect permits("22:00-02:00", each("02T00:00:00", "02T23:59:30", "03T23:59:00"))
  expect not permits("22:00-02:00", each("01T23:59:30", "02T12:00:00", "03T23:59:30"))
}

test "spacing is kept from earlier breaks and from later ones" {
  others = [span("02T18:00:00"), span("02T12:00:00")]
  all_day = terms("00:00-24:00")
  expect all_day.keep_spacing(span(each("02T10:59:00", "02T13:01:00")), others)
  expect not all_day.keep_spacing(span(each("02T10:59:01", "02T12:00:00", "02T13:00:59")), others)
}

test "a paced spot is released on its due day" (days: Weekdays, count: SpotNumber, later: u8) {
  plain = terms("00:00-24:00")
  first_day = plain.campaign.first_day
  last_day = first_day.plus_days(later) else panic("it's within a year")
  paced = Terms {
    ..plain,
    spot_count: count,
    campaign: Campaign { first_day, last_day },
    weekdays: days,
    is_paced: true,
  }

  permitted = first_day.through(last_day).filter(it => days.include(it))
  expect paced.can_fit() == not permitted.is_empty()
  if permitted.is_empty() { return }

  due_days = List.filled_by(count, i => permitted[i * permitted.size / count])
  for day in first_day.with_day(1).through(last_day) {
    expect paced.last_released(day) == due_days.partition_point(it => it <= day)
  }
}

// The days of the week on which a contract lets its spots air.
import time

type Weekday = mon | tue | wed | thu | fri | sat | sun

// Monday is the first. The order in which they were named isn't kept, since it isn't a term.
pub data Weekdays { is_allowed: [Bool; 7] }

pub const all: Weekdays = Weekdays { is_allowed: [true; 7] }

pub fn Weekdays.include(self, day: time.Date) -> Bool {
  claim result == @include_number(day.day_number())

  @is_allowed[day.weekday() - 1]
}

// Day 0 was a Thursday.
pub spec fn Weekdays.include_number(self, day: Int) -> Bool { @is_allowed[(day + 3).floor_mod(7)] }

// How many of the days with these numbers are allowed, counted one by one. `end` is left out.
pub spec fn Weekdays.tally(self, start: Int, end: Int) -> Int {
  claim result >= 0
  decreases max(end - start, 0)

  if end <= start { return 0 }
  @tally(start, end - 1) + if @include_number(end - 1) { 1 } else { 0 }
}

// How many of the days with these numbers are allowed. It takes no longer for centuries of them.
pub fn Weekdays.count(self, start: time.DayNumber, end: Int) -> Int {
  claim result == @tally(start, end)

  if end <= start { return 0 }
  proof counts_differ_by_tally(self, start, end)
  @count_before(end) - @count_before(start)
}

// It counts from the Monday before day 0, so it's negative for an earlier day.
fn Weekdays.count_before(self, day: Int) -> Int {
  claim result == @running_count(day)

  (weeks, rest) = ((day + 3).floor_div(7), (day + 3).floor_mod(7))
  weeks * @is_allowed.count(it => it) + @is_allowed[..rest].count(it => it)
}

spec fn Weekdays.running_count(self, day: Int) -> Int {
  (weeks, rest) = ((day + 3).floor_div(7), (day + 3).floor_mod(7))
  weeks * @is_allowed.count(it => it) + @is_allowed[..rest].count(it => it)
}

proof fn counts_differ_by_tally(days: Weekdays, start: Int, end: Int) {
  require start <= end
  claim days.running_count(end) - days.running_count(start) == days.tally(start, end)
  decreases end - start

  if start < end {
    counts_differ_by_tally(days, start, end - 1)
    each_day_adds_itself(days, end - 1)
  }
}

proof fn each_day_adds_itself(days: Weekdays, day: Int) {
  claim days.running_count(day + 1)
    == days.running_count(day) + if days.include_number(day) { 1 } else { 0 }
}

// Reads weekdays such as "mon,wed,fri".
pub fn parse(text: Str) -> Weekdays? {
  var is_allowed = [false; 7]
  for name in text.split(',') {
    index = Int(try Weekday.from_name(name))
    if is_allowed[index] { return none }
    is_allowed[index] = true
  }

  Weekdays { is_allowed }
}

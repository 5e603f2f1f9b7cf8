// The hours of the day in which a contract lets its spots air.
import time

const minutes_per_day = 24 * 60

// Minutes since midnight, on the channel's clock.
pub type Minute = Int where 0 <= it < minutes_per_day

// A window includes both of these minutes. If `last` is the earlier, it runs over midnight.
pub data Window { first: Minute, last: Minute }

pub type Windows = List<Window> where 1 <= it.size <= 24

pub data Hours { windows: Windows }

pub fn Hours.include(self, minute: Minute) -> Bool {
  // Going round the clock from a window's first minute, this one comes no later than its last.
  claim result == any window in @windows {
    (minute - window.first).floor_mod(1_440) <= (window.last - window.first).floor_mod(1_440)
  }

  @windows.any(window => window.includes(minute))
}

fn Window.includes(self, minute: Minute) -> Bool {
  if @first <= @last { @first <= minute <= @last } else { minute >= @first or minute <= @last }
}

// How many of a day's minutes are in some window.
pub fn Hours.minutes_a_day(self) -> Int {
  var stretches = List<Window>()
  stretches.reserve(2 * @windows.size)
  for window in @windows {
    if window.first <= window.last {
      stretches.push(window)
    } else {
      stretches.push(Window { ..window, first: 0 })
      stretches.push(Window { ..window, last: minutes_per_day - 1 })
    }
  }

  stretches.sort_by(it => it.first)
  var total = 0, first_uncounted = 0
  for stretch in stretches {
    if stretch.last < first_uncounted { continue }
    total += stretch.last + 1 - max(stretch.first, first_uncounted)
    first_uncounted = stretch.last + 1
  }

  total
}

// Reads hours such as "06:00-09:00,22:00-02:00". A whole day is "00:00-24:00".
pub fn parse(text: Str) -> Hours? {
  var windows = List<Window>()
  for part in text.split(',') { windows.push(try parse_window(part)) }

  Hours { windows: try Windows.of(windows) }
}

fn parse_window(text: Str) -> Window? {
  [opens, closes] = text.split('-').list() else return none

  // "09:00-09:00" could mean no time or all day.
  if opens == closes { return none }
  end = if closes == "24:00" { 0 } else { try parse_minute(closes) }
  Window { first: try parse_minute(opens), last: (end - 1).floor_mod(minutes_per_day) }
}

fn parse_minute(text: Str) -> Minute? {
  if text.size != "HH:MM".size { return none }
  minute_of(try time.TimeOfDay.parse(text))
}

pub fn minute_of(clock: time.TimeOfDay) -> Minute { clock.hour * 60 + clock.minute }

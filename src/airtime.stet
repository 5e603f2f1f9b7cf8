// A stretch of airtime, and how it reads on the channel's clock.
import time
import zone { Zone }
import ./hours { Minute }
import ./names { Length }

pub const longest_break = Duration.from_seconds(names.max_length)

pub data Span { start: Moment, length: Length }

pub data LocalMinute { day: time.Date, minute: Minute }

// A date on the channel's clock. It lasts until `end`, which isn't always 24 hours from `start`.
pub data Day { date: time.Date, start: Moment, end: Moment }

// A span as it reads on the channel's clock. It's worked out once, for all contracts to be checked
// against.
pub type LocalSpan {
  pub readonly span: Span,
  pub readonly day: Day,  // the one on which it starts
  pub readonly minutes: List<LocalMinute>,
  pub readonly dates: List<time.Date>,  // the days of those minutes, each once
}
  claim every at in @minutes { @dates.has(at.day) }
  claim every date in @dates { @minutes.any(at => at.day == date) }

// The first moment after the span.
pub fn Span.end(self) -> Moment {
  claim result == @start + 1s * @length

  @start + Duration.from_seconds(@length)
}

pub fn Span.in_zone(self, channel_zone: Zone) -> LocalSpan {
  claim result.span == self
    and result.day == @day(channel_zone)
    and result.minutes == @local_minutes(channel_zone)

  minutes = @local_minutes(channel_zone)
  dates = Set.of(minutes.map(at => at.day)).keys()
  LocalSpan { span: self, day: @day(channel_zone), minutes, dates }
}

// The day on which the span starts.
fn Span.day(self, channel_zone: Zone) -> Day {
  claim result.date == channel_zone.to_local(@start).date
  claim result.start == channel_zone.start_of_day(result.date)
  claim if result.date.plus_days(1) is some(next) { result.end == channel_zone.start_of_day(next) }

  date = channel_zone.to_local(@start).date
  start = channel_zone.start_of_day(date)

  // The zone gives every later moment the calendar's last date, so that day never ends.
  end = date.plus_days(1).map(next => channel_zone.start_of_day(next)) else start + forever
  Day { date, start, end }
}

// Every minute that the channel's clock shows during the span. Its two ends wouldn't do, since
// the clocks may change between them.
fn Span.local_minutes(self, channel_zone: Zone) -> List<LocalMinute> {
  // No moment of the span is left out.
  claim every at: Moment {
    if @start <= at < @end() {
      result.any(it => is_shown(channel_zone, at.round_down(1m), it))
    }
  }

  // It has no minute that begins after the span, or ends before it.
  claim every i, minute in result {
    @start.round_down(1m) + 1m * i < @end()
      and is_shown(channel_zone, @start.round_down(1m) + 1m * i, minute)
  }

  var minutes = List<LocalMinute>(), at = @start.round_down(1m)
  while at < @end() {
    invariant at == @start.round_down(1m) + 1m * minutes.size
    invariant every i, minute in minutes {
      @start.round_down(1m) + 1m * i < @end()
        and is_shown(channel_zone, @start.round_down(1m) + 1m * i, minute)
    }

    local = channel_zone.to_local(at)
    minutes.push(LocalMinute { day: local.date, minute: hours.minute_of(local.time) })
    at += 1m
  }

  prove every at_: Moment {
    if @start <= at_ < @end() {
      minutes.any(it => is_shown(channel_zone, at_.round_down(1m), it))
    }
  } by {
    spec i = (at_.round_down(1m) - @start.round_down(1m)) / 1m
    prove 0 <= i < minutes.size and at_.round_down(1m) == @start.round_down(1m) + 1m * i
    prove is_shown(channel_zone, at_.round_down(1m), minutes[i])
  }

  minutes
}

spec fn is_shown(channel_zone: Zone, at: Moment, shown: LocalMinute) -> Bool {
  local = channel_zone.to_local(at)
  shown.day == local.date and shown.minute == 60 * local.time.hour + local.time.minute
}

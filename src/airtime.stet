// A stretch of airtime, and how it reads on the channel's clock.
import time
import zone { Zone }
import ./hours { Minute }
import ./names { Length }

pub data Span { start: Moment, length: Length }

pub data LocalMinute { day: time.Date, minute: Minute }

// The first moment after the span.
pub fn Span.end(self) -> Moment {
  claim result == @start + 1s * @length

  @start + Duration.from_seconds(@length)
}

// Every minute that the channel's clock shows during the span. Its two ends wouldn't do, since
// the clocks may change between them.
pub fn Span.local_minutes(self, channel_zone: Zone) -> List<LocalMinute> {
  // No moment of the span is left out.
  claim every at: Moment {
    if @start <= at < @end() {
      result.any(it => is_shown(channel_zone, at.round_down(1m), it))
    }
  }

  // It has no minute that begins after the span, or ends before it.
  claim every i, minute in result {
    @start.round_down(1m) + 1m * i < @end()
      and is_shown(channel_zone, @start.round_down(1m) + 1m * i, minute)
  }

  var minutes = List<LocalMinute>(), at = @start.round_down(1m)
  while at < @end() {
    invariant at == @start.round_down(1m) + 1m * minutes.size
    invariant every i, minute in minutes {
      @start.round_down(1m) + 1m * i < @end()
        and is_shown(channel_zone, @start.round_down(1m) + 1m * i, minute)
    }

    local = channel_zone.to_local(at)
    minutes.push(LocalMinute { day: local.date, minute: hours.minute_of(local.time) })
    at += 1m
  }

  prove every at_: Moment {
    if @start <= at_ < @end() {
      minutes.any(it => is_shown(channel_zone, at_.round_down(1m), it))
    }
  } by {
    spec i = (at_.round_down(1m) - @start.round_down(1m)) / 1m
    prove 0 <= i < minutes.size and at_.round_down(1m) == @start.round_down(1m) + 1m * i
    prove is_shown(channel_zone, at_.round_down(1m), minutes[i])
  }

  minutes
}

spec fn is_shown(channel_zone: Zone, at: Moment, shown: LocalMinute) -> Bool {
  local = channel_zone.to_local(at)
  shown.day == local.date and shown.minute == 60 * local.time.hour + local.time.minute
}

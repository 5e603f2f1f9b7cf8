// A stretch of airtime, and how it reads on the channel's clock.
import time
import zone { Zone }
import ./hours { Minute }
import ./names { Length }

pub data Span { start: Moment, length: Length }

pub data LocalMinute { day: time.Date, minute: Minute }

// The first moment after the span.
pub fn Span.end(self) -> Moment { @start + Duration.from_seconds(@length) }

// Every minute that the channel's clock shows during the span. Its two ends wouldn't do, since
// the clocks may change between them.
pub fn Span.local_minutes(self, channel_zone: Zone) -> List<LocalMinute> {
  var minutes = List<LocalMinute>(), at = @start.round_down(1m)
  while at < @end() {
    local = channel_zone.to_local(at)
    minutes.push(LocalMinute { day: local.date, minute: hours.minute_of(local.time) })
    at += 1m
  }

  minutes
}

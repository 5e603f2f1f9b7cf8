// What an advertiser has bought.
import time
import ./airtime { LocalSpan, Span }
import ./hours { Hours }
import ./names { Length, Name, SpotNumber }
import ./weekdays { Weekdays }

// Both days are included, and are dates on the channel's clock.
pub data Campaign { first_day: time.Date, last_day: time.Date } where first_day <= last_day

pub type Spacing = Duration where it >= 0s

pub type DailyLimit = Int where 1 <= it <= 10_000

pub data Terms {
  advertiser: Name,
  category: Name,
  length: Length,
  spot_count: SpotNumber,
  campaign: Campaign,
  hours: Hours,
  spacing: Spacing,  // the least time between two breaks that carry these spots
  weekdays: Weekdays = weekdays.all,
  daily_limit: DailyLimit? = none,  // the most attempts in breaks that start on one day
  is_paced: Bool = false,           // whether each spot waits for its due day
}

pub fn Campaign.has_ended(self, today: time.Date) -> Bool { today > @last_day }

fn Campaign.includes(self, day: time.Date) -> Bool { day >= @first_day and not @has_ended(day) }

// How many of the campaign's dates are on the contract's weekdays.
fn Terms.permitted_days(self) -> Int { @permitted_days_through(@campaign.last_day) }

fn Terms.permitted_days_through(self, day: time.Date) -> Int {
  claim result == @tally_through(day.day_number())

  end = min(day.day_number(), @campaign.last_day.day_number()) + 1
  @weekdays.count(@campaign.first_day.day_number(), end)
}

// The permitted days up to the day with this number, counted one by one.
spec fn Terms.tally_through(self, day: Int) -> Int {
  @weekdays.tally(@campaign.first_day.day_number(), min(day, @campaign.last_day.day_number()) + 1)
}

// With C spots and D permitted days, spot n is due on permitted day number 1 + (n - 1) * D / C.
pub spec fn Terms.is_due(self, number: Int, day: time.Date) -> Bool {
  opaque
  days = @tally_through(@campaign.last_day.day_number())
  1 + (number - 1) * days / @spot_count <= @tally_through(day.day_number())
}

// The highest number of a spot whose due day is this day or an earlier one.
fn Terms.last_due(self, day: time.Date) -> Int {
  claim every number: SpotNumber { (number <= result) == @is_due(number, day) }

  days_so_far = @permitted_days_through(day)
  if days_so_far == 0 { return 0 }
  (days_so_far * @spot_count).ceil_div(@permitted_days())
}

// The highest number of a spot whose due day is before this day, whether or not it's paced.
pub fn Terms.last_due_before(self, day: time.Date) -> Int {
  yesterday = day.plus_days(-1) else return 0
  @last_due(yesterday)
}

// The highest number of a spot that may go in a break that starts on this day.
pub fn Terms.last_released(self, day: time.Date) -> Int {
  claim every number: SpotNumber {
    (number <= result) == (not @is_paced or @is_due(number, day))
  }

  // Pacing never strands a spot. Once no later day is permitted, all of them have been released.
  claim if @can_fit() and @permitted_days_through(day) == @permitted_days() {
    result >= @spot_count
  }

  if @is_paced { @last_due(day) } else { names.max_spots }
}

// The minutes in which spots may air, from the start of one of the campaign's days to its end.
pub fn Terms.time_left(self, day: time.Date) -> Int {
  @weekdays.count(day.day_number(), @campaign.last_day.day_number() + 1) * @hours.minutes_a_day()
}

// Whether the permitted days have room for all of the spots.
pub fn Terms.can_fit(self) -> Bool {
  days = @permitted_days()
  if @daily_limit is some(limit) { @spot_count <= limit * days } else { days > 0 }
}

// Whether a break is on permitted days. The whole of it has to be, and within the hours too, since
// a spot moves up when one before it is dropped.
pub fn Terms.permit_days(self, local: LocalSpan) -> Bool {
  claim result == every at in local.minutes {
    @campaign.first_day <= at.day <= @campaign.last_day and @weekdays.include(at.day)
  }

  local.dates.all(date => @campaign.includes(date) and @weekdays.include(date))
}

// Whether a break is within the hours, whatever the day.
pub fn Terms.permit_hours(self, local: LocalSpan) -> Bool {
  claim result == every at in local.minutes { @hours.include(at.minute) }

  local.minutes.all(at => @hours.include(at.minute))
}

// Whether a break is far enough from the others that carry this contract's spots.
pub fn Terms.keep_spacing(self, span: Span, others: [Span]) -> Bool {
  claim result == every other in others {
    span.start - other.end() >= @spacing or other.start - span.end() >= @spacing
  }

  // Wherever two spots fall in their breaks, a viewer doesn't see them too close together.
  claim if result {
    every other in others {
      every here: Moment, there: Moment {
        if span.start <= here <= span.end() and other.start <= there <= other.end() {
          here - there >= @spacing or there - here >= @spacing
        }
      }
    }
  }

  others.all(other => span.start - other.end() >= @spacing or other.start - span.end() >= @spacing)
}

// What an advertiser has bought.
import time
import ./hours { Hours }
import ./names { Length, Name, SpotNumber }

// Both days are included, and are dates on the channel's clock.
pub data Campaign { first_day: time.Date, last_day: time.Date } where first_day <= last_day

pub type Spacing = Duration where it >= 0s

pub data Terms {
  advertiser: Name,
  category: Name,
  length: Length,
  spot_count: SpotNumber,
  campaign: Campaign,
  hours: Hours,
  spacing: Spacing,  // the least time between two breaks that carry these spots
}

pub fn Campaign.has_ended(self, today: time.Date) -> Bool { today > @last_day }

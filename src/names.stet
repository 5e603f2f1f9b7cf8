// The names and lengths that the other modules share.
import server/store

// A name has no capitals, so "Cars" and "cars" can't pass for two categories.
pub type Name = Text
  where 1 <= it.size <= 64 and it.bytes.all(c => c is 'a'..='z' | '0'..='9' | '-' | '_' | '.')

pub const max_length = 3_600

// The length of a spot or a break, in seconds.
pub type Length = Int where 1 <= it <= max_length

pub const max_spots = 10_000

// A contract's spots are numbered from 1.
pub type SpotNumber = Int where 1 <= it <= max_spots

pub data SpotId { contract: Name, number: SpotNumber }

pub SpotId is Ordered, store.Row

pub SpotId is Shown {
  fn text(self) -> Text { "{@contract}/{@number}" }
}

// A break's list, and how it's filled. No other module can change a Lineup.
import server/store
import ./names { Length, Name, SpotId }

// Far more than a real break has. It bounds the work of filling one.
pub const max_entries = 100

pub data Entry { spot: SpotId, advertiser: Name, category: Name, length: Length }

pub type Lineup { pub readonly break_length: Length, pub readonly entries: List<Entry> = [] }
  where entries.size <= max_entries
  // A break never runs over its length.
  claim @entries.sum(entry => entry.length) <= @break_length
  // Competing advertisers are never side by side.
  claim every i in 1..@entries.size {
    @entries[i - 1].category != @entries[i].category
      or @entries[i - 1].advertiser == @entries[i].advertiser
  }

pub Lineup is store.Row

// Fills a break from the candidates, which have the most urgent first.
pub fn fill(break_length: Length, candidates: [Entry]) -> Lineup {
  claim result.break_length == break_length

  // Nothing is made up or played twice.
  claim every entry in result.entries { candidates.has(entry) }
  claim every entry in result.entries {
    result.entries.count(each => each == entry) <= candidates.count(each => each == entry)
  }

  claim if candidates.all_distinct(it => it.spot.contract) {
    result.entries.all_distinct(it => it.spot.contract)
  }

  // A candidate is only left out if the finished list has no place for it.
  claim every entry in candidates { result.entries.has(entry) or result.has_no_place_for(entry) }

  var lineup = Lineup { break_length }, left_out = copy candidates

  // Each search starts from the top, since a new entry may separate two that compete.
  while left_out.find_where(entry => lineup.place_for(entry) is not none) is some(index) {
    invariant is_permutation(lineup.entries + left_out, candidates)

    entry = left_out.remove(index)
    place = lineup.place_for(entry) else panic("the search has just found it a place")
    lineup.entries.insert(place, entry)
  }

  lineup
}

pub fn has_rivals_side_by_side(entries: [Entry]) -> Bool {
  claim result == any i in 1..entries.size { is_rival(entries[i - 1], entries[i]) }

  any i in 1..entries.size { compete(entries[i - 1], entries[i]) }
}

pub fn has_rival_of(entries: [Entry], entry: Entry) -> Bool {
  claim result == any other in entries { is_rival(other, entry) }

  entries.any(other => compete(other, entry))
}

pub spec fn Lineup.has_no_place_for(self, entry: Entry) -> Bool {
  @entries.size == max_entries
    or @entries.sum(each => each.length) + entry.length > @break_length
    or every place in 0..=@entries.size {
      is_rival(@entries.get(place - 1), entry) or is_rival(@entries.get(place), entry)
    }
}

// It doesn't call `compete`, so that a slip there can't also excuse leaving a spot out.
pub spec fn is_rival(neighbor: Entry?, entry: Entry) -> Bool {
  neighbor is some(other)
    and other.category == entry.category
    and other.advertiser != entry.advertiser
}

// Prefers the end, since a break that's cut short loses its last spots, and the earlier entries
// are the more urgent.
fn Lineup.place_for(self, entry: Entry) -> Size? {
  claim (result is none) == @has_no_place_for(entry)

  if @entries.size == max_entries { return none }
  if @entries.sum(each => each.length) + entry.length > @break_length { return none }
  for place in reverse 0..@entries.size + 1 {
    if not is_beside_rival(@entries, place, entry) { return place }
  }

  none
}

fn is_beside_rival(entries: [Entry], place: Size, entry: Entry) -> Bool {
  (entries.get(place - 1) is some(before) and compete(before, entry))
    or (entries.get(place) is some(after) and compete(entry, after))
}

fn compete(a: Entry, b: Entry) -> Bool { a.category == b.category and a.advertiser != b.advertiser }

// Runs a few random days of a channel, and audits every reply against the rules in NOTES.md. The
// auditor keeps a plain log, and calls nothing of the server's but the protocol.
import random
import ./desk { Desk, moment }
import ./state { State }

const hour = 3_600
const day = 24 * hour

// Times count seconds, and days count from 0, from the start of March 2027 on the channel's clock.
data Order {
  name: Text,
  advertiser: Int,
  category: Int,
  length: Int,
  count: Int,
  first_day: Int,
  last_day: Int,
  opening_hour: Int,
  open_hours: Int,
  spacing: Int,
}

data Slot { name: Text, start: Int, end: Int }

data Play { order: Order, spot: Text, slot: Slot, aired: Int? = none }

data Audit { desk: Desk, now: Int = 0, orders: List<Order> = [], plays: List<Play> = [] }

test "random days of traffic keep every rule" (seed: u32) {
  var rng = random.new(seed)
  var audit = Audit { desk: Desk { state: State { zone_name: "Asia/Kolkata" }, now: moment_at(0) } }
  for _ in 0..8 { audit.queue(edit rng) }

  for step in 0..80 {
    match rng.below(4) {
      0 => audit.wait(pick(edit rng, [60, 900, hour, 12 * hour]))
      1 => audit.settle_some(edit rng)
      else => {
        start = audit.now + 60 * rng.below(90)
        audit.call(Slot { name: "b{step}", start, end: start + pick(edit rng, [30, 60, 120, 180]) })
      }
    }

    audit.check_held()
  }

  audit.check_unplaced()
  audit.wait(3 * day)
  audit.check_unplaced()
}

fn pick(edit rng: random.Rng, choices: [Int]) -> Int { choices[rng.below(choices.size)] }

fn moment_at(seconds: Int) -> Moment {
  moment("2027-03-01T00:00:00+05:30") + Duration.from_seconds(seconds)
}

fn spots_in(reply: Str) -> List<Text> {
  expect reply.starts_with("OK")
  reply.lines()[1..].map(line => "{line.cut(' ').0}")
}

// ## What staff and playback do

fn Audit.wait(edit self, seconds: Int) {
  @now += seconds
  @desk.now = moment_at(@now)
}

fn Audit.queue(edit self, edit rng: random.Rng) {
  first_day = pick(edit rng, [0, 0, 1])
  order = Order {
    name: "c{@orders.size}",
    advertiser: rng.below(3),
    category: rng.below(2),
    length: pick(edit rng, [15, 30, 60]),
    count: 1 + rng.below(8),
    first_day,
    last_day: first_day + rng.below(2),
    opening_hour: rng.below(24),
    open_hours: pick(edit rng, [1, 12, 20, 23]),
    spacing: pick(edit rng, [0, 600, hour, 13 * hour]),
  }

  product = "a{order.advertiser} k{order.category} {order.length} {order.count}"
  campaign = "2027-03-0{order.first_day + 1} 2027-03-0{order.last_day + 1}"
  closing_hour = (order.opening_hour + order.open_hours) % 24
  hours = "{order.opening_hour.zero_pad(2)}:00-{closing_hour.zero_pad(2)}:00"
  expect @desk.send("QUEUE {order.name} {product} {campaign} {hours} {order.spacing}s") == "OK"
  @orders.push(order)
}

fn Audit.call(edit self, slot: Slot) {
  reply = @desk.send("BREAK {slot.name} {moment_at(slot.start)} {slot.end - slot.start}")
  touched = @plays.filter(play => play.slot.start <= slot.end and slot.start <= play.slot.end)
  if reply == "ERR overlap" {
    expect touched.any(play => play.aired != 0)
    return
  }

  expect touched.all(play => play.aired is not none)
  var sent = List<Play>()
  for spot in spots_in(reply) {
    order = @orders.first_where(it => it.spots().has(spot)) else panic("nobody ordered {spot}")
    expect @may_send(order, spot, slot)
    expect sent.all(play => play.order != order)
    sent.push(Play { order, spot, slot })
  }

  list = sent.map(play => play.order)
  expect is_playable(list, slot)
  @check_nothing_more_fits(list, slot)
  @plays.append(sent)
}

fn Audit.settle_some(edit self, edit rng: random.Rng) {
  for edit play in @plays {
    if play.aired is not none or rng.below(3) == 0 { continue }
    seconds = pick(edit rng, [0, play.order.length - 1, play.order.length])
    verb = if rng.below(3) == 0 { "REVIEW" } else { "REPORT" }
    reply = @desk.send("{verb} {play.slot.name} {play.spot} {seconds}")
    if verb == "REVIEW" and not play.is_overdue(@now) {
      expect reply == "ERR not_held"
    } else if seconds > 0 and @now < play.slot.start {
      expect reply == "ERR early"
    } else {
      expect reply.starts_with("OK")
      play.aired = seconds
    }
  }
}

// ## The rules

fn Order.spots(self) -> List<Text> { List.filled_by(@count, i => "{@name}/{i + 1}") }

fn Order.permits(self, second: Int) -> Bool {
  @first_day <= second / day <= @last_day
    and (second / hour - @opening_hour).floor_mod(24) < @open_hours
}

fn Play.is_overdue(self, now: Int) -> Bool { @aired is none and now >= @slot.end + 900 }

fn is_playable(list: [Order], slot: Slot) -> Bool {
  for i in 1..list.size {
    if list[i - 1].category == list[i].category and list[i - 1].advertiser != list[i].advertiser {
      return false
    }
  }

  slot.start + list.sum(order => order.length) <= slot.end
}

fn Audit.is_owed(self, spot: Str) -> Bool {
  @plays.all(
    play => play.spot != spot or (play.aired is some(seconds) and seconds < play.order.length)
  )
}

// A break here is shorter than any gap in the hours, so it's enough to test its ends.
fn Audit.may_send(self, order: Order, spot: Str, slot: Slot) -> Bool {
  for play in @plays {
    if play.order.name != order.name { continue }
    if play.spot == spot and play.slot.start >= slot.start { return false }
    gap = max(slot.start - play.slot.end, play.slot.start - slot.end)
    if play.aired != 0 and gap < order.spacing { return false }
  }

  @is_owed(spot) and order.permits(slot.start) and order.permits(slot.end - 1)
}

fn Audit.check_nothing_more_fits(self, list: [Order], slot: Slot) {
  for order in @orders {
    if list.has(order) or not order.spots().any(spot => @may_send(order, spot, slot)) { continue }
    for place in 0..=list.size {
      var longer = copy list
      longer.insert(place, order)
      expect not is_playable(longer, slot)
    }
  }
}

fn Audit.check_held(edit self) {
  overdue = @plays.filter(play => play.is_overdue(@now)).map(play => play.spot)
  expect spots_in(@desk.send("HELD")) == overdue.sorted()
}

fn Audit.check_unplaced(edit self) {
  ended = @orders.filter(order => order.last_day < @now / day).sorted_by(order => order.last_day)
  owed = ended.flat_map(order => order.spots()).filter(spot => @is_owed(spot))
  expect spots_in(@desk.send("UNPLACED")) == owed
}

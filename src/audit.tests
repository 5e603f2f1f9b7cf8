// Runs a few random days of a channel, and audits every reply against the rules in NOTES.md. The
// auditor keeps a plain log, and calls nothing of the server's but the protocol.
import random
import ./desk { Desk, moment }
import ./state { State }

const hour = 3_600
const day = 24 * hour
const weekday_names: [Str] = ["mon", "tue", "wed", "thu", "fri", "sat", "sun"]

// Times count seconds, and days count from 0, from the start of March 2027 on the channel's clock.
// Day 0 is a Monday.
data Order {
  name: Text,
  advertiser: Int,
  category: Int,
  length: Int,
  count: Int,
  first_day: Int,
  last_day: Int,
  opening_hour: Int,
  open_hours: Int,
  spacing: Int,
  weekdays: List<Int>? = none,
  daily: Int? = none,
  is_paced: Bool = false,
}

data Slot { name: Text, start: Int, end: Int }

// `cue` is when the spot starts, if those before it air in full.
data Play { order: Order, spot: Text, slot: Slot, cue: Int, aired: Int? = none }

// A break that was accepted, the reply that it got, and where it has been moved from.
data Call { slot: Slot, reply: Text, left: List<Slot> = [] }

data Audit {
  desk: Desk,
  now: Int = 0,
  orders: List<Order> = [],
  canceled: List<Text> = [],
  calls: List<Call> = [],
  plays: List<Play> = [],
  confirmed: List<Text> = [],  // the commands that got an OK
}

test "random days of traffic keep every rule" (seed: u32) { run_days(seed, has_options: false) }

test "random days of campaigns with options keep every rule" (seed: u32) {
  run_days(seed, has_options: true)
}

test "random days in which few spots air in full keep every rule" (seed: u32) {
  var rng = random.new(seed)
  var audit = with_orders(edit rng, has_options: rng.below(2) == 0)
  for step in 0..24 {
    audit.call(audit.pick_slot(edit rng, "b{step}"))
    audit.wait(2 * hour)
    audit.settle_some(edit rng, is_mostly_short: true)
    audit.check_behind()
  }

  audit.check_the_end()
}

fn run_days(seed: u32, has_options: Bool) {
  var rng = random.new(seed)
  var audit = with_orders(edit rng, has_options)
  for step in 0..120 {
    match rng.below(12) {
      0 | 1 => audit.wait(pick(edit rng, [60, 900, hour, 12 * hour]))
      2 | 3 | 4 => audit.settle_some(edit rng)
      5 => audit.call_again(edit rng)
      6 if rng.below(4) == 0 => audit.cancel(edit rng)
      7 | 8 if has_options =>
        audit.call(audit.pick_slot(edit rng, "b{step}").later_by(day * rng.below(4)))
      else => audit.call(audit.pick_slot(edit rng, "b{step}"))
    }

    if rng.below(3) == 0 { audit.move(edit rng) }
    audit.resend(edit rng)
    audit.check_held()
    if step % 8 == 0 { audit.check_behind() }
  }

  audit.check_the_end()
}

fn with_orders(edit rng: random.Rng, has_options: Bool) -> Audit {
  var audit = Audit { desk: Desk { state: State { zone_name: "Asia/Kolkata" }, now: moment_at(0) } }
  while audit.orders.size < 8 { audit.queue(edit rng, has_options) }
  audit
}

fn pick(edit rng: random.Rng, choices: [Int]) -> Int { choices[rng.below(choices.size)] }

fn moment_at(seconds: Int) -> Moment {
  moment("2027-03-01T00:00:00+05:30") + Duration.from_seconds(seconds)
}

fn spots_in(reply: Str) -> List<Text> {
  expect reply.starts_with("OK")
  reply.lines()[1..].map(line => "{line.cut(' ').0}")
}

// ## What staff and playback do

fn Audit.wait(edit self, seconds: Int) {
  @now += seconds
  @desk.now = moment_at(@now)
}

fn Audit.command(edit self, line: Str) -> Text {
  reply = @desk.send(line)
  if reply.starts_with("OK") { @confirmed.push(line) }
  reply
}

// However late a retry comes, and whatever it's told, it changes nothing.
fn Audit.resend(edit self, edit rng: random.Rng) {
  line = rng.choice(@confirmed.last_items(pick(edit rng, [4, @confirmed.size]))) else return
  before = copy @desk.state
  _ = @desk.send(line)
  after = @desk.state
  expect after.contracts.all_changes(before.contracts, (_, earlier, later) => earlier == later)
  expect after.breaks.all_changes(before.breaks, (_, earlier, later) => earlier == later)
  expect after.spots.all_changes(before.spots, (_, earlier, later) => earlier == later)
}

fn Audit.queue(edit self, edit rng: random.Rng, has_options: Bool) {
  first_day = pick(edit rng, [0, 0, 1])
  var order = Order {
    name: "c{@orders.size}",
    advertiser: rng.below(3),
    category: rng.below(2),
    length: pick(edit rng, [15, 30, 60]),
    count: 1 + rng.below(8),
    first_day,
    last_day: first_day + rng.below(2),
    opening_hour: rng.below(24),
    open_hours: pick(edit rng, [1, 12, 20, 23]),
    spacing: pick(edit rng, [0, 600, hour, 13 * hour]),
  }

  options = if has_options { order.add_options(edit rng) } else { "" }
  product = "a{order.advertiser} k{order.category} {order.length} {order.count}"
  campaign = "2027-03-0{order.first_day + 1} 2027-03-0{order.last_day + 1}"
  closing_hour = (order.opening_hour + order.open_hours) % 24
  hours = "{order.opening_hour.zero_pad(2)}:00-{closing_hour.zero_pad(2)}:00"
  reply = @command("QUEUE {order.name} {product} {campaign} {hours} {order.spacing}s {options}")
  days = order.permitted_days().size
  if days == 0 or (order.daily is some(limit) and order.count > limit * days) {
    expect reply == "ERR cannot_fit"
    return
  }

  expect reply == "OK"
  @orders.push(order)
}

// Returns the words that ask for them. The campaign may get longer, so that they have more effect.
fn Order.add_options(edit self, edit rng: random.Rng) -> Text {
  @last_day += pick(edit rng, [0, 1, 2, 6])
  var words = List<Text>()
  if rng.below(2) == 0 {
    var weekdays: List<Int> = [0, 1, 2, 3, 4, 5, 6]
    rng.shuffle(edit weekdays)
    weekdays.truncate(1 + rng.below(7))
    words.push("days={weekdays.map(it => weekday_names[it]).join(",")}")
    @weekdays = weekdays
  }

  if rng.below(2) == 0 {
    limit = 1 + rng.below(3)
    words.push("daily={limit}")
    @daily = limit
  }

  @is_paced = rng.below(2) == 0
  if @is_paced { words.push("pace=even") }
  rng.shuffle(edit words)
  words.join(" ")
}

fn Audit.cancel(edit self, edit rng: random.Rng) {
  order = @orders[rng.below(@orders.size)]
  is_too_late = @has_ended(order) and not @canceled.has(order.name)
  expect @command("CANCEL {order.name}") == if is_too_late { "ERR ended" } else { "OK" }
  if not is_too_late { @canceled.push(order.name) }
}

// Half of the breaks are within a second of a time at which some rule's answer changes.
fn Audit.pick_slot(self, edit rng: random.Rng, name: Str, given_length: Int? = none) -> Slot {
  length = given_length else pick(edit rng, [30, 60, 120, 180, 900, hour])
  var edges: List<Int> = [@now, (@now / hour + 1) * hour - length, (@now / day + 1) * day - length]
  for play in @plays.last_items(3) {
    edges += [
      play.slot.start,
      play.cue + (play.aired else 0),
      play.cue + (play.aired else 0) + 30,
      play.slot.end,
      play.slot.end + 30,
      play.slot.start - length - 30,
      play.slot.end + play.order.spacing,
      play.slot.start - length - play.order.spacing,
    ]
  }

  start = if rng.below(2) == 0 {
    @now + 60 * rng.below(90)
  } else {
    max(pick(edit rng, edges) + pick(edit rng, [-1, 0, 1]), 0)
  }

  Slot { name, start, end: start + length }
}

fn Slot.later_by(self, seconds: Int) -> Slot {
  Slot { ..self, start: @start + seconds, end: @end + seconds }
}

fn Audit.ask_for(edit self, slot: Slot) -> Text {
  @command("BREAK {slot.name} {moment_at(slot.start)} {slot.end - slot.start}")
}

fn Audit.call(edit self, slot: Slot) {
  reply = @ask_for(slot)
  if slot.start < @now {
    expect reply == "ERR started"
    return
  }

  if @plays.any(play => play.comes_within(1, slot)) {
    expect reply == "ERR overlap"
    return
  }

  var sent = List<Play>()
  for spot in spots_in(reply) {
    order = @orders.first_where(it => it.spots().has(spot)) else panic("nobody ordered {spot}")
    expect spot == @next_spot(order, slot)
    expect reply.lines().has("{spot} {order.length} a{order.advertiser} k{order.category}")
    expect sent.all(play => play.order != order)
    sent.push(Play { order, spot, slot, cue: slot.start + sent.sum(play => play.order.length) })
  }

  list = sent.map(play => play.order)
  expect is_playable(list, slot)
  @check_nothing_more_fits(list, slot)
  @check_most_urgent_is_in(list, slot)
  @plays.append(sent)
  @calls.push(Call { slot, reply })
}

fn Audit.call_again(edit self, edit rng: random.Rng) {
  call = copy (rng.choice(@calls.last_items(4)) else return)
  expect @ask_for(call.slot) == if @is_reported(call.slot) { "ERR reported" } else { call.reply }
}

fn Audit.move(edit self, edit rng: random.Rng) {
  if @calls.is_empty() { return }
  index = @calls.size - 1 - rng.below(min(@calls.size, 3))
  call = copy @calls[index]
  from = call.slot
  to = match rng.below(6) {
    0 => from
    1 => from.later_by(pick(edit rng, [1, 60, hour, day]))
    2 if not call.left.is_empty() => call.left[rng.below(call.left.size)]
    else => @pick_slot(edit rng, from.name, from.end - from.start)
  }

  refusal = @refusal_to_move(from, to)
  expect @command("MOVE {from.name} {moment_at(to.start)}") == (refusal else call.reply)
  if refusal is not none { return }

  if to != from { @calls[index].left.push(from) }
  @calls[index].slot = to
  for edit play in @plays {
    if play.slot != from { continue }
    play.cue += to.start - from.start
    play.slot = to
  }

  for spot in spots_in(call.reply) {
    expect @desk.send("SPOT {spot}").starts_with("OK {@plays.count(it => it.spot == spot)}\n")
  }
}

fn Audit.settle_some(edit self, edit rng: random.Rng, is_mostly_short: Bool = false) {
  for i, play in copy @plays {
    if play.aired is not none or rng.below(3) == 0 { continue }
    var seconds = pick(edit rng, [0, play.order.length - 1, play.order.length])
    if is_mostly_short and seconds == play.order.length and rng.below(4) > 0 { seconds = 1 }
    verb = if rng.below(3) == 0 { "REVIEW" } else { "REPORT" }
    reply = @command("{verb} {play.slot.name} {play.spot} {seconds}")
    if verb == "REVIEW" and not play.is_overdue(@now) {
      expect reply == "ERR not_held"
    } else if seconds > 0 and @now < play.slot.start {
      expect reply == "ERR early"
    } else if @now < play.slot.start and @is_between_rivals(play) {
      expect reply == "ERR between_rivals"
    } else {
      expect reply.starts_with("OK")
      @plays[i].aired = seconds
    }
  }
}

// ## The rules

fn Order.spots(self) -> List<Text> { List.filled_by(@count, i => "{@name}/{i + 1}") }

fn Order.competes_with(self, other: Order) -> Bool {
  @category == other.category and @advertiser != other.advertiser
}

fn Order.permitted_days(self) -> List<Int> {
  dates = List.filled_by(@last_day - @first_day + 1, i => @first_day + i)
  dates.filter(date => @weekdays is not some(named) or named.has(date % 7))
}

fn Order.due_day(self, spot: Str) -> Int {
  number = spot.cut('/').1?.to_int() else panic("a spot has a number")
  days = @permitted_days()
  days[(number - 1) * days.size / @count]
}

fn Order.is_in_hours(self, second: Int) -> Bool {
  (second / hour - @opening_hour).floor_mod(24) < @open_hours
}

fn Play.is_clipped(self) -> Bool { @aired is some(seconds) and 0 < seconds < @order.length }

fn Play.is_overdue(self, now: Int) -> Bool { @aired is none and now >= @slot.end + 900 }

fn Play.comes_within(self, gap: Int, slot: Slot) -> Bool {
  until = if @aired is some(seconds) { @cue + seconds } else { @slot.end }
  @aired != 0 and @slot.start - slot.end < gap and slot.start - until < gap
}

fn Audit.has_close_rival(self, order: Order, slot: Slot) -> Bool {
  @plays.any(near => {
    near.slot.name != slot.name
      and near.comes_within(30, slot)
      and @plays.any(it => it.slot == near.slot and it.aired != 0 and it.order.competes_with(order))
  })
}

fn Audit.has_ended(self, order: Order) -> Bool { order.last_day < @now / day }

fn is_playable(list: [Order], slot: Slot) -> Bool {
  for i in 1..list.size {
    if list[i - 1].competes_with(list[i]) { return false }
  }

  slot.start + list.sum(order => order.length) <= slot.end
}

fn Audit.is_between_rivals(self, play: Play) -> Bool {
  rest = @plays.filter(it => it.slot == play.slot and it.spot != play.spot and it.aired is none)
  not is_playable(rest.map(it => it.order), play.slot)
}

fn Audit.is_owed(self, spot: Str) -> Bool {
  @plays.all(
    play => play.spot != spot or (play.aired is some(seconds) and seconds < play.order.length)
  )
}

fn Audit.is_reported(self, slot: Slot) -> Bool {
  @plays.any(play => play.slot == slot and play.aired is not none)
}

fn Audit.refusal_to_move(self, from: Slot, to: Slot) -> Text? {
  if @is_reported(from) { return "ERR reported" }
  if to == from { return none }
  if @calls.any(call => call.left.has(to)) { return "ERR superseded" }
  if min(from.start, to.start) < @now { return "ERR started" }
  if @plays.any(play => play.slot != from and play.comes_within(1, to)) { return "ERR overlap" }
  if @plays.any(it => it.slot == from and @has_close_rival(it.order, to)) { return "ERR overlap" }
  for play in @plays {
    if play.slot == from and @broken_term(play.order, play.spot, to) is some(term) {
      return "ERR outside_terms {play.spot} {term}"
    }
  }

  none
}

fn Audit.may_send(self, order: Order, spot: Str, slot: Slot) -> Bool {
  @broken_term(order, spot, slot) is none
    and not @canceled.has(order.name)
    and @is_owed(spot)
    and @plays.count(play => play.spot == spot and play.is_clipped()) < 3
}

// A break here is no longer than any gap in the hours, so it's enough to test its ends.
fn Audit.broken_term(self, order: Order, spot: Str, slot: Slot) -> Text? {
  ends = [slot.start, slot.end - 1]
  if not ends.all(second => order.permitted_days().has(second / day)) { return "days" }
  if not ends.all(second => order.is_in_hours(second)) { return "hours" }

  var that_day = 0
  for play in @plays {
    if play.order.name != order.name or play.slot.name == slot.name { continue }
    if play.aired != 0 and play.slot.start / day == slot.start / day { that_day += 1 }
    gap = max(slot.start - play.slot.end, play.slot.start - slot.end)
    if play.aired != 0 and gap < order.spacing { return "spacing" }
  }

  if order.daily is some(limit) and that_day >= limit { return "daily" }
  if order.is_paced and order.due_day(spot) > slot.start / day { return "pace" }
  none
}

fn Audit.last_play(self, spot: Str) -> read Play? { @plays.last_where(play => play.spot == spot) }

// The make-good that has waited longest, or else the first spot that's never been sent.
fn Audit.next_spot(self, order: Order, slot: Slot) -> Text? {
  if @has_close_rival(order, slot) { return none }
  allowed = order.spots().filter(spot => @may_send(order, spot, slot))
  allowed.min_by(spot => @last_play(spot)?.slot.start else Int.max_value())
}

fn Audit.check_most_urgent_is_in(self, list: [Order], slot: Slot) {
  ranked = @orders.filter_map(order => {
    spot = try @next_spot(order, slot)
    if is_playable([order], slot) {
      days_left = order.permitted_days().count(date => date >= slot.start / day)
      (days_left * order.open_hours, @last_play(spot) is none, order.name)
    } else {
      none
    }
  })

  if ranked.min() is some((_, _, name)) { expect list.any(order => order.name == name) }
}

fn Audit.check_nothing_more_fits(self, list: [Order], slot: Slot) {
  for order in @orders {
    if list.has(order) or @next_spot(order, slot) is none { continue }
    for place in 0..=list.size {
      var longer = copy list
      longer.insert(place, order)
      expect not is_playable(longer, slot)
    }
  }
}

fn Audit.check_held(edit self) {
  overdue = @plays.filter(play => play.is_overdue(@now)).map(play => play.spot)
  expect spots_in(@desk.send("HELD")) == overdue.sorted()
}

fn Audit.check_unplaced(edit self) {
  ended = @orders
    .filter(order => @has_ended(order) and not @canceled.has(order.name))
    .sorted_by(order => order.last_day)
  owed = ended.flat_map(order => order.spots()).filter(spot => @is_owed(spot))
  expect spots_in(@desk.send("UNPLACED")) == owed
}

fn Audit.check_behind(edit self) {
  lines = @orders.sorted_by(order => order.last_day).filter_map(order => {
    if @has_ended(order) or @canceled.has(order.name) { return none }
    owed = order.spots().filter(spot => @is_owed(spot))
    make_goods = owed.count(spot => @last_play(spot) is not none)
    overdue = owed.count(spot => @last_play(spot) is none and order.due_day(spot) < @now / day)
    if make_goods + overdue == 0 { return none }
    "{order.name} a{order.advertiser} 2027-03-0{order.last_day + 1} {make_goods} {overdue}"
  })

  expect @desk.send("BEHIND") == (["OK {lines.size}"] + lines).join("\n")
}

fn Audit.status(self, order: Order, spot: Str) -> Str {
  if @last_play(spot) is some(play) and not @is_owed(spot) {
    return if play.aired is not none {
      "aired"
    } else if play.is_overdue(@now) {
      "held"
    } else {
      "sent"
    }
  }

  if @canceled.has(order.name) {
    "canceled"
  } else if @has_ended(order) {
    "unplaced"
  } else {
    "waiting"
  }
}

fn Audit.check_tallies(edit self) {
  for order in copy @orders {
    counts = ["waiting", "sent", "held", "aired", "unplaced", "canceled"].map(status => {
      "{status}={order.spots().count(spot => @status(order, spot) == status)}"
    })

    expect @desk.send("CONTRACT {order.name}") == "OK {counts.join(" ")}"
  }
}

// Every spot is accounted for, both now and once all of the campaigns are over.
fn Audit.check_the_end(edit self) {
  @check_unplaced()
  @check_tallies()
  @wait(9 * day)
  @check_unplaced()
  @check_tallies()
}

// Parses a line into a request. README.md describes the protocol.
import time
import ./airtime { Span }
import ./contracts { Campaign, DailyLimit, Spacing, Terms }
import ./hours
import ./names { Length, Name, SpotId, SpotNumber }
import ./refusal { Refusal }
import ./spots { AiredSeconds }
import ./weekdays

// How long a spot aired in a break.
pub data Airing { break_name: Name, spot: SpotId, seconds: AiredSeconds }

pub type Request = command(Command) | query(Query)

pub type Query =
  | held(after: SpotId?)
  | unplaced(after: SpotId?)
  | behind(after: Name?)
  | contract(Name)
  | spot(SpotId)

pub type Command =
  | queue(contract: Name, terms: Terms)
  | cancel(contract: Name)
  | call_break(name: Name, span: Span)
  | move_break(name: Name, start: Moment)
  | report(Airing)
  | review(Airing)

// A reply of several lines begins with their number.
pub fn listing(lines: [Text]) -> Text { (["OK {lines.size}"] + lines).join("\n") }

pub fn parse(line: [u8]) -> Request {
  words = (line.utf8() else fail Refusal.unknown).words().list()
  verb = words.first() else fail Refusal.unknown
  arguments = words[1..]
  match verb {
    "QUEUE" => :command(parse_queue(arguments))
    "CANCEL" => :command(:cancel(parse_name(only_word(arguments))))
    "BREAK" => :command(parse_break(arguments))
    "MOVE" => :command(parse_move(arguments))
    "REPORT" => :command(:report(parse_airing(arguments)))
    "REVIEW" => :command(:review(parse_airing(arguments)))
    "HELD" => :query(:held(parse_cursor(arguments, parse_spot)))
    "UNPLACED" => :query(:unplaced(parse_cursor(arguments, parse_spot)))
    "BEHIND" => :query(:behind(parse_cursor(arguments, parse_name)))
    "CONTRACT" => :query(:contract(parse_name(only_word(arguments))))
    "SPOT" => :query(:spot(parse_spot(only_word(arguments))))
    else => fail Refusal.unknown
  }
}

fn parse_queue(arguments: [Str]) -> Command {
  [contract, advertiser, category, length, count, first_day, last_day, windows, spacing, ..] =
    arguments else fail Refusal.arguments
  name = parse_name(contract)
  var terms = Terms {
    advertiser: parse_name(advertiser),
    category: parse_name(category),
    length: parse_length(length),
    spot_count: parse_spot_number(count) else fail Refusal.bad_count,
    campaign: parse_campaign(first_day, last_day),
    hours: hours.parse(windows) else fail Refusal.bad_hours,
    spacing: parse_spacing(spacing),
  }

  read_options(edit terms, arguments[9..])
  :queue(name, terms)
}

fn read_options(edit terms: Terms, words: [Str]) {
  var seen = List<Str>()
  for word in words {
    [option, value] = word.split('=').list() else fail Refusal.bad_option
    if seen.has(option) { fail Refusal.bad_option }
    seen.push(option)
    match option {
      "days" => terms.weekdays = weekdays.parse(value) else fail Refusal.bad_option
      "daily" => terms.daily_limit = parse_daily_limit(value)
      "pace" if value == "even" => terms.is_paced = true
      else => fail Refusal.bad_option
    }
  }
}

fn parse_daily_limit(word: Str) -> DailyLimit {
  attempts = word.parse_digits(10) else fail Refusal.bad_option
  DailyLimit.of(attempts) else fail Refusal.bad_option
}

fn parse_break(arguments: [Str]) -> Command {
  [name, start, length] = arguments else fail Refusal.arguments
  :call_break(parse_name(name), Span { start: parse_start(start), length: parse_length(length) })
}

fn parse_move(arguments: [Str]) -> Command {
  [name, start] = arguments else fail Refusal.arguments
  :move_break(parse_name(name), parse_start(start))
}

fn parse_airing(arguments: [Str]) -> Airing {
  [name, spot, seconds] = arguments else fail Refusal.arguments
  Airing { break_name: parse_name(name), spot: parse_spot(spot), seconds: parse_aired(seconds) }
}

// A listing's first page has no cursor.
fn parse_cursor<T>(arguments: [Str], parse_word: fn(Str) -> T fails Refusal) -> T? {
  if arguments.is_empty() { none } else { parse_word(only_word(arguments)) }
}

fn only_word(arguments: [Str]) -> Str {
  [word] = arguments else fail Refusal.arguments
  word
}

fn parse_name(word: Str) -> Name { Name.of(word) else fail Refusal.bad_name }

fn parse_start(word: Str) -> Moment { time.parse(word) else fail Refusal.bad_time }

fn parse_length(word: Str) -> Length {
  seconds = word.parse_digits(10) else fail Refusal.bad_length
  Length.of(seconds) else fail Refusal.bad_length
}

fn parse_aired(word: Str) -> AiredSeconds {
  seconds = word.parse_digits(10) else fail Refusal.bad_seconds
  AiredSeconds.of(seconds) else fail Refusal.bad_seconds
}

fn parse_spot(word: Str) -> SpotId {
  [contract, number] = word.split('/').list() else fail Refusal.bad_spot
  SpotId {
    contract: parse_name(contract),
    number: parse_spot_number(number) else fail Refusal.bad_spot,
  }
}

fn parse_spot_number(word: Str) -> SpotNumber? { SpotNumber.of(try word.parse_digits(10)) }

fn parse_campaign(first: Str, last: Str) -> Campaign {
  first_day = time.Date.parse(first) else fail Refusal.bad_dates
  last_day = time.Date.parse(last) else fail Refusal.bad_dates
  if first_day > last_day { fail Refusal.bad_dates }
  Campaign { first_day, last_day }
}

fn parse_spacing(word: Str) -> Spacing {
  duration = time.parse_duration(word) else fail Refusal.bad_spacing
  Spacing.of(duration) else fail Refusal.bad_spacing
}

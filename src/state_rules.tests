// These tests break each rule in `State.rules` on purpose, which the commands never do.
import ./airtime { Span }
import ./desk { Desk, march, moment }
import ./lineups
import ./spots { AiredSeconds, Outcome }
import ./state { Break, Contract }

const ford = SpotId { contract: "ford", number: 1 }

// ford's spot was sent to the break "a" an hour ago, and is held unless it has been reported on.
fn desk_after_break(reported: AiredSeconds? = none) -> Desk {
  var desk = Desk {}
  desk.queue("ford")
  expect desk.call("a", "01T12:00") == "ford/1"
  desk.set_time("01T13:00")
  if reported is some(seconds) {
    expect desk.send("REPORT a ford/1 {seconds}").starts_with("OK")
  }

  desk
}

fn Desk.broken_rule(self, make_edit: fn(edit State)) -> Text {
  var after = copy @state, tx = saved_state.fake_tx("", @now)
  make_edit(edit after)
  saved_state.run_rules(@state, after, edit tx)
  "{tx.broken_rule?.text() else "none"}"
}

fn is_allowed(make_edit: fn(edit State)) -> Bool {
  desk_after_break().broken_rule(make_edit) == "none"
}

test "a contract can be canceled, but its terms and its clock can't change" {
  expect is_allowed(state => {
    _ = state.contracts.update("ford", it => { it.is_canceled = true })
  })

  expect not is_allowed(state => {
    _ = state.contracts.update("ford", it => { it.terms.spacing = 1m })
  })

  expect not is_allowed(state => { state.zone_name = "Europe/Paris" })
}

test "no contract, spot or break can be removed" {
  expect not is_allowed(state => state.contracts.remove("ford"))
  expect not is_allowed(state => state.spots.remove(ford))
  expect not is_allowed(state => state.breaks.remove("a"))
}

const history_rule = "a spot and its history are never lost"

test "a fresh spot can't be put over one that's held, aired, clipped or missed" {
  desk = desk_after_break(each(none, 30, 10, 0))
  expect desk.broken_rule(state => state.spots.put(ford, Spot(30))) == history_rule
}

test "a spot that aired can't be saved as unreported, missed or too short" {
  held = desk_after_break().state.spot(ford)
  missed = desk_after_break(0).state.spot(ford)
  aired = desk_after_break(30)

  var longer = Spot(60)
  longer.send("a", held.attempts[0].span)
  longer.settle("a", Outcome { seconds: 30, witness: :playback }, aired.now)
  for spot in [held, missed, longer] {
    expect aired.broken_rule(state => state.spots.put(ford, spot)) == history_rule
  }
}

test "a held spot's attempt can't be moved to another break or time" {
  desk = desk_after_break()
  span = desk.state.attempt("a", ford).span
  (name, delay) = each(("b", 0s), ("a", 1h))
  var moved = Spot(30)
  moved.send(name, Span { ..span, start: span.start + delay })
  expect desk.broken_rule(state => state.spots.put(ford, moved)) == history_rule
}

const send_rule = "a spot is only sent in a new list, and only if it's owed"
const list_rule = "each spot in a new list is recorded as sent"
const later_span = Span { start: moment(march("01T14:00")), length: 60 }

fn send_ford(edit state: State) {
  _ = state.spots.update(ford, spot => spot.send("b", later_span))
}

fn save_list(edit state: State, listed: [SpotId], span: Span = later_span) {
  entries =
    listed.map(spot => lineups.Entry { spot, advertiser: "ford", category: "ford", length: 30 })
  state.breaks.insert("b", Break { span, lineup: lineups.fill(span.length, entries) })
}

test "a spot's new attempt and the list that has it are only saved together" {
  desk = desk_after_break(0)
  expect desk.broken_rule(state => {
    send_ford(edit state)
    save_list(edit state, [ford])
  }) == "none"

  expect desk.broken_rule(state => send_ford(edit state)) == send_rule
  expect desk.broken_rule(state => {
    send_ford(edit state)
    save_list(edit state, [])
  }) == send_rule

  expect desk.broken_rule(state => save_list(edit state, [ford])) == list_rule
  expect desk.broken_rule(state => {
    send_ford(edit state)
    save_list(edit state, [ford], Span { ..later_span, length: 90 })
  }) == list_rule
}

test "one change can't make two lists" {
  desk = desk_after_break()
  expect desk.broken_rule(state => {
    save_list(edit state, [])
    state.breaks.insert("c", Break { span: later_span, lineup: lineups.fill(60, []) })
  }) == "lists are made one at a time"
}

test "a make-good can't be saved in a break that has started" {
  var desk = desk_after_break(0)
  desk.now = later_span.start + 1s
  expect desk.broken_rule(state => {
    send_ford(edit state)
    save_list(edit state, [ford])
  }) == "a list is only made before its break starts"
}

test "one change can't write off a held spot and replace it" {
  desk = desk_after_break()
  expect desk.broken_rule(state => {
    _ = state.spots.put(ford, desk_after_break(0).state.spot(ford))
    send_ford(edit state)
    save_list(edit state, [ford])
  }) == send_rule
}

test "no change can send a spot that's been clipped three times or more" {
  var desk = desk_after_break(0)
  clips = each(2, 3, 4)
  _ = desk.state.spots.update(ford, spot => {
    for i in 0..clips {
      spot.send("clip{i}", later_span)
      spot.settle("clip{i}", Outcome { seconds: 29, witness: :playback }, later_span.end())
    }
  })

  expect desk.broken_rule(state => {
    send_ford(edit state)
    save_list(edit state, [ford])
  }) == if clips == 2 { "none" } else { "a spot that's been clipped three times isn't sent" }
}

test "no change can take back just the spot between two rivals" {
  var desk = Desk {}
  for name in ["ford", "fiat"] { desk.queue("{name} {name} cars") }
  desk.queue("coke")
  expect desk.call("a", "01T12:00") == "ford/1 coke/1 fiat/1"

  coke = SpotId { contract: "coke", number: 1 }
  var taken_back = desk.state.spot(coke)
  taken_back.settle("a", Outcome { seconds: 0, witness: :playback }, desk.now)
  expect desk.broken_rule(state => state.spots.put(coke, taken_back))
    == "no spot is taken back from between rivals"
}

const spots_rule = "a new contract has all of its spots"
const cancel_rule = "a cancellation is final, and can't hide unplaced spots"

test "a contract can't be saved without each of its spots, at its length" {
  desk = desk_after_break()
  contract = desk.state.contract("ford")
  (length, count, broken) = each((30, 2, "none"), (30, 1, spots_rule), (29, 2, spots_rule))
  expect desk.broken_rule(state => {
    state.contracts.insert("fiat", Contract {
      ..contract,
      terms: Terms { ..contract.terms, spot_count: 2 },
    })

    for number in 1..=count {
      state.spots.insert(SpotId { contract: "fiat", number }, Spot(length))
    }
  }) == broken
}

test "a spot can't be added to an old contract, or without one, or beyond a new one's count" {
  desk = desk_after_break()
  extra = SpotId { contract: each("ford", "opel", "fiat"), number: 2 }
  expect desk.broken_rule(state => {
    state.contracts.insert("fiat", desk.state.contract("ford"))
    state.spots.insert(SpotId { contract: "fiat", number: 1 }, Spot(30))
    state.spots.insert(extra, Spot(30))
  }) == "a new spot is one that a new contract has bought"
}

fn set_canceled(edit state: State, is_canceled: Bool) {
  _ = state.contracts.update("ford", it => { it.is_canceled = is_canceled })
}

test "a contract can't be canceled after its campaign, or brought back" {
  var ended = desk_after_break(0), canceled = desk_after_break(0)
  ended.set_time("08T00:00")
  expect ended.broken_rule(state => set_canceled(edit state, true)) == cancel_rule

  expect canceled.send("CANCEL ford") == "OK"
  expect canceled.broken_rule(state => set_canceled(edit state, false)) == cancel_rule
}

// ## Moves

const moved_span = Span { ..later_span, length: 120 }

// ford's spot is in the break "a" at noon, which is still to come. The break "empty" has none.
fn desk_before_break() -> Desk {
  var desk = Desk {}
  desk.queue("ford")
  expect desk.call("a", "01T12:00") == "ford/1"
  expect desk.call("empty", "01T13:00") == ""
  desk
}

fn move_list(edit state: State, name: Name, span: Span = moved_span) {
  sent = state.breaks.get(name) else panic("it has been called for")
  state.breaks.put(name, Break { span, lineup: sent.lineup })
  state.left_starts.put((name, sent.span.start), ())
}

fn move_ford(edit state: State, span: Span = moved_span) {
  _ = state.spots.update(ford, spot => spot.move_to(span, Moment.epoch()))
}

test "a break and its spots only move together" {
  desk = desk_before_break()
  expect desk.broken_rule(state => {
    move_list(edit state, "a")
    move_ford(edit state)
  }) == "none"

  expect desk.broken_rule(state => move_list(edit state, "a")) == list_rule
  expect desk.broken_rule(state => move_ford(edit state)) == history_rule
  expect desk.broken_rule(state => {
    move_list(edit state, "a")
    move_ford(edit state, Span { ..moved_span, start: moved_span.start + 1s })
  }) == history_rule
}

test "a break can't be saved with other spots or another length" {
  desk = desk_before_break()
  (length, entries) = each((120, 0), (90, 1))
  expect desk.broken_rule(state => {
    sent = state.breaks.get("a") else panic("it has been called for")
    lineup = lineups.fill(length, sent.lineup.entries[..entries])
    state.breaks.put("a", Break { span: Span { ..moved_span, length }, lineup })
  }) == "a list that's been sent never changes"
}

test "a break can't be moved from the past, or into it" {
  var desk = desk_before_break()
  desk.set_time("01T13:01")
  expect desk.broken_rule(state => move_list(edit state, "empty"))
    == "a break only moves before it starts"

  desk.set_time("01T12:59")
  past = Span { ..moved_span, start: desk.now - 1s }
  expect desk.broken_rule(state => move_list(edit state, "empty", past))
    == "a list is only made before its break starts"
}

test "a break can't go back to a start, and the record of those that it has left is exact" {
  var desk = desk_before_break()
  expect desk.move("empty", "01T13:30") == "OK 0"
  first = Span { ..moved_span, start: moment(march("01T13:00")) }
  leave_rule = "a break leaves a start for good"
  expect desk.broken_rule(state => move_list(edit state, "empty", first)) == leave_rule
  expect desk.broken_rule(state => {
    move_list(edit state, "empty")
    state.left_starts.remove(("empty", first.start + 30m))
  }) == leave_rule

  record_rule = "only a move changes the starts that are left"
  expect desk.broken_rule(state => state.left_starts.remove(("empty", first.start))) == record_rule
  expect desk.broken_rule(state => state.left_starts.put(("a", first.start), ())) == record_rule
}

test "a break can't be moved once a spot has been taken back" {
  var desk = desk_before_break()
  expect desk.send("REPORT a ford/1 0") == "OK missed"
  expect desk.broken_rule(state => move_list(edit state, "a")) == list_rule
}

test "one change can't move a break, and move or make another" {
  desk = desk_before_break()
  makes_a_list = each(true, false)
  expect desk.broken_rule(state => {
    move_list(edit state, "a")
    move_ford(edit state)
    if makes_a_list { save_list(edit state, []) } else { move_list(edit state, "empty") }
  }) == "lists are made one at a time"
}

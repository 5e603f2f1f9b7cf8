const noon = Moment.epoch() + 12h

fn minute_from(start: Moment) -> Span { Span { start, length: 60 } }

fn sent_at_noon() -> Spot {
  var spot = Spot(30)
  spot.send("noon", minute_from(noon))
  spot
}

fn report(seconds: AiredSeconds) -> Outcome { Outcome { seconds, witness: :playback } }

test "a missed or clipped spot is owed again" {
  var spot = sent_at_noon()
  spot.settle("noon", report(each(0, 1, 29)), noon + 1m)
  expect spot.is_owed()
}

test "a spot that aired in full is done" {
  var spot = sent_at_noon()
  spot.settle("noon", report(30), noon + 1m)
  expect spot.stage() == :aired
  expect not spot.is_owed()
  expect not spot.is_held(noon + 24h)
}

test "a spot with no report is held 15 minutes after its break, until it's reviewed" {
  var spot = sent_at_noon()
  missed = Outcome { seconds: 0, witness: :reviewer("ann") }
  expect spot.settle("noon", missed, noon + 16m - 1s) fails :not_held
  expect spot.is_held(noon + 16m)
  expect not spot.is_owed()

  spot.settle("noon", missed, noon + 16m)
  expect spot.is_owed()
}

test "a report that can't be true is refused" {
  var spot = sent_at_noon()
  expect spot.settle("dawn", report(30), noon) fails :not_in_break
  expect spot.settle("noon", report(31), noon) fails :bad_seconds
  expect spot.settle("noon", report(1), noon - 1s) fails :early
}

test "a repeated report doesn't settle the make-good" {
  var spot = sent_at_noon()
  spot.settle("noon", report(0), noon)
  spot.send("one", minute_from(noon + 1h))
  spot.settle("noon", report(0), noon + 2h)
  expect spot.settle("noon", report(30), noon + 2h) fails :settled
  expect spot.stage() == :unreported(minute_from(noon + 1h))
}

test "moving a make-good leaves the earlier attempt as it was, and its report falls due later" {
  var spot = sent_at_noon()
  spot.settle("noon", report(10), noon)
  clipped = copy spot.attempts[0]
  spot.send("one", minute_from(noon + 1h))
  spot.move_to(minute_from(noon + 2h), noon)
  expect spot.attempts == [clipped, Attempt { break_name: "one", span: minute_from(noon + 2h) }]
  expect not spot.is_held(noon + 2h + 16m - 1s) and spot.is_held(noon + 2h + 16m)
}

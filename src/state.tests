// These tests break each rule in `State.rules` on purpose, which the commands never do.
import ./desk { Desk }

fn is_allowed(make_edit: fn(edit State)) -> Bool {
  var desk = Desk {}
  desk.queue("ford")
  expect desk.call("a", "01T12:00") == "ford/1"

  var after = copy desk.state, tx = saved_state.fake_tx("", desk.now)
  make_edit(edit after)
  saved_state.run_rules(desk.state, after, edit tx)
  tx.broken_rule is none
}

test "a contract can be canceled, but its terms and its clock can't change" {
  expect is_allowed(state => {
    _ = state.contracts.update("ford", it => { it.is_canceled = true })
  })

  expect not is_allowed(state => {
    _ = state.contracts.update("ford", it => { it.terms.spacing = 1m })
  })

  expect not is_allowed(state => { state.zone_name = "Europe/Paris" })
}

test "no contract, spot or break can be removed" {
  expect not is_allowed(state => state.contracts.remove("ford"))
  expect not is_allowed(state => state.spots.remove(SpotId { contract: "ford", number: 1 }))
  expect not is_allowed(state => state.breaks.remove("a"))
}

import ./helpers { at, change, fields, fresh, start }

test "a restart reverts an unconfirmed trial, which isn't tried again" {
  var state = fresh()
  kept = start(edit state, change("a", 1))
  lost = start(edit state, change("b", 1))
  expect state.confirm(kept, "operator", at(1)) == :accepted
  state.restart(at(2))
  expect state.settings() == fields([("a", 1), ("b", 0)])
  expect state.confirm(lost, "operator", at(3)) == :too_late(:restarted)
  expect state.begin(change("b", 1), at(3)) == :refused(:failed_before(lost))
}

test "a trial survives just as many restarts as it allows" {
  var state = fresh()
  id = start(edit state, change("a", 1).allowing_restarts(2))
  for _ in 0..2 { state.restart(at(1)) }
  expect state.status(id) == :awaiting(["operator"])
  state.restart(at(1))
  expect state.status(id) == :reverted(:restarted)
}

test "the time that the program was down counts toward a deadline" {
  var state = fresh()
  id = start(edit state, change("a", 1).allowing_restarts(1))
  state.restart(at(60))
  expect state.status(id) == :reverted(:expired)
}

test "a confirmed trial lasts as long as the one under it" {
  var state = fresh()
  base = start(edit state, change("a", 1).allowing_restarts(1))
  child = start(edit state, change("a", 2))
  expect state.confirm(child, "operator", at(1)) == :accepted
  state.restart(at(2))
  expect state.status(child) == :confirmed
  state.restart(at(3))
  expect state.status(child) == :reverted(:built_on(base))
}

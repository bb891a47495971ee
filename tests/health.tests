import probation { Health, Proposal }
import ./helpers { at, change, fields, fresh, start }

fn pinged(field: Str, value: Int) -> Proposal<Int> {
  Proposal<Int>.new(["ping"], 60s).set(field, value)
}

test "a healthy report confirms each trial that names the check" {
  var state = fresh()
  _ = start(edit state, pinged("a", 1))
  _ = start(edit state, pinged("b", 2))
  other = start(edit state, change("c", 3))
  state.report(state.start_probe("ping"), :healthy, at(1))
  expect state.known_good == fields([("a", 1), ("b", 2)])
  expect state.status(other) == :awaiting(["operator"])
}

test "an unhealthy report reverts those trials, and they're remembered" {
  var state = fresh()
  id = start(edit state, Proposal<Int>.new(["ping", "operator"], 60s).set("a", 1))
  child = start(edit state, change("a", 2))
  _ = start(edit state, change("b", 3))
  state.report(state.start_probe("ping"), :healthy, at(1))
  state.report(state.start_probe("ping"), :unhealthy, at(2))
  expect state.status(id) == :reverted(:unhealthy("ping"))
  expect state.status(child) == :reverted(:built_on(id))
  expect state.settings() == fields([("a", 0), ("b", 3)])
  expect state.failures.map(failure => failure.trial) == [id]
}

test "a check that began before a trial says nothing about it" {
  var state = fresh()
  probe = state.start_probe("ping")
  id = start(edit state, pinged("a", 1))
  state.report(probe, each(Health.all), at(1))
  expect state.status(id) == :awaiting(["ping"])
}

test "a healthy report after the deadline revives nothing" {
  var state = fresh()
  id = start(edit state, pinged("a", 1))
  state.report(state.start_probe("ping"), :healthy, at(60))
  expect state.status(id) == :reverted(:expired)
}

test "a healthy report doesn't vouch for values that were overridden" {
  var state = fresh()
  base = start(edit state, pinged("a", 1))
  cover = start(edit state, change("a", 2))
  probe = state.start_probe("ping")
  _ = state.cancel(cover, at(1))
  state.report(probe, :healthy, at(2))
  expect state.status(base) == :awaiting(["ping"])

  state.report(state.start_probe("ping"), :healthy, at(3))
  expect state.status(base) == :promoted
}

test "nor for values that were overridden just while the check ran" {
  var state = fresh()
  base = start(edit state, pinged("a", 1))
  probe = state.start_probe("ping")
  _ = state.cancel(start(edit state, change("a", 2)), at(1))
  state.report(probe, :healthy, at(2))
  expect state.status(base) == :awaiting(["ping"])
}

test "a later trial that repeats a value doesn't override it" {
  var state = fresh()
  _ = start(edit state, pinged("a", 1))
  _ = start(edit state, pinged("a", 1).set("b", 2))
  state.report(state.start_probe("ping"), :healthy, at(1))
  expect state.known_good == fields([("a", 1), ("b", 2)])
}

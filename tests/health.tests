import probation { Health, Probation }
import ./helpers { at, change, failed, fields, fresh, ping, pinged, start }

test "a healthy report confirms each trial that names the check" {
  var state = fresh()
  _ = start(edit state, pinged("a", 1))
  _ = start(edit state, pinged("b", 2))
  other = start(edit state, change("c", 3))
  ping(edit state, :healthy, [1])
  expect state.known_good == fields([("a", 1), ("b", 2)])
  expect state.status(other) == :awaiting(["operator"])
}

test "an unhealthy report reverts those trials, and what was running is remembered" {
  var state = fresh()
  id = start(edit state, pinged("a", 1, ["ping", "operator"]))
  child = start(edit state, change("a", 2))
  _ = start(edit state, change("b", 3))
  ping(edit state, :healthy, [1])
  ping(edit state, :unhealthy, [2])
  expect state.status(id) == :reverted(:unhealthy("ping"))
  expect state.status(child) == :reverted(:unhealthy("ping"))
  expect state.settings() == fields([("a", 0), ("b", 3)])
  expect state.failures.map(failure => failure.trial) == [child]
}

test "a failed check bars the change that was running, and not the one that it overrode" {
  var state = Probation<Int>.new(fields([("mtu", 1500)]))
  sound = start(edit state, pinged("mtu", 1400, ["ping", "operator"]))
  ping(edit state, :healthy, [5])
  bad = start(edit state, change("mtu", 9000), at(10))
  ping(edit state, :unhealthy, [15])
  expect failed(state) == [(bad, change("mtu", 9000).changes)]
  for id in [sound, bad] { expect state.status(id) == :reverted(:unhealthy("ping")) }
  expect state.begin(change("mtu", 9000), at(20)) == :refused(:failed_before(bad))
  expect state.begin(change("mtu", 1400), at(20)) is :started(_)
}

test "the blame follows overrides up to the last trial that began before the check" {
  var state = fresh()
  first = start(edit state, pinged("a", 1))
  second = start(edit state, change("a", 2).set("b", 1))
  third = start(edit state, change("b", 2))
  probe = state.start_probe("ping")
  fourth = start(edit state, change("b", 3))
  state.report(probe, :unhealthy, at(5))
  for id in [first, second, third] { expect state.status(id) == :reverted(:unhealthy("ping")) }
  expect state.status(fourth) == :reverted(:built_on(second))
  expect failed(state) == [(third, change("a", 2).set("b", 2).changes)]
}

test "an overridden trial isn't remembered, though the override is gone by the report" {
  var state = fresh()
  base = start(edit state, pinged("a", 1))
  override = start(edit state, change("a", 2))
  probe = state.start_probe("ping")
  _ = state.cancel(override, at(1))
  state.report(probe, :unhealthy, at(5))
  expect state.status(base) == :reverted(:unhealthy("ping"))
  expect state.failures.is_empty()
}

test "a trial that was only overridden after the check began is remembered" {
  var state = fresh()
  base = start(edit state, pinged("a", 1))
  probe = state.start_probe("ping")
  override = start(edit state, change("a", 2))
  state.report(probe, :unhealthy, at(5))
  expect state.status(base) == :reverted(:unhealthy("ping"))
  expect state.status(override) == :reverted(:built_on(base))
  expect failed(state) == [(base, change("a", 1).changes)]
}

test "a check that began before a trial says nothing about it" {
  var state = fresh()
  probe = state.start_probe("ping")
  id = start(edit state, pinged("a", 1))
  state.report(probe, each(Health.all), at(1))
  expect state.status(id) == :awaiting(["ping"])
}

test "a healthy report after the deadline revives nothing" {
  var state = fresh()
  id = start(edit state, pinged("a", 1))
  ping(edit state, :healthy, [600])
  expect state.status(id) == :reverted(:expired)
}

test "a healthy report doesn't vouch for values that were overridden" {
  var state = fresh()
  base = start(edit state, pinged("a", 1))
  override = start(edit state, change("a", 2))
  probe = state.start_probe("ping")
  _ = state.cancel(override, at(1))
  state.report(probe, :healthy, at(2))
  expect state.status(base) == :awaiting(["ping"])

  ping(edit state, :healthy, [3])
  expect state.status(base) == :promoted
}

test "nor for values that were overridden just while the check ran" {
  var state = fresh()
  base = start(edit state, pinged("a", 1))
  probe = state.start_probe("ping")
  _ = state.cancel(start(edit state, change("a", 2)), at(1))
  state.report(probe, :healthy, at(2))
  expect state.status(base) == :awaiting(["ping"])
}

test "an overridden trial that expires is remembered, and takes the later one with it" {
  var state = fresh()
  base = start(edit state, pinged("a", 1))
  override = start(edit state, pinged("a", 2))
  ping(edit state, :healthy, [1])
  state.advance(at(600))
  expect state.status(override) == :reverted(:built_on(base))
  expect failed(state) == [(base, change("a", 1).changes)]
}

test "a later trial that repeats a value doesn't override it" {
  var state = fresh()
  _ = start(edit state, pinged("a", 1))
  _ = start(edit state, pinged("a", 1).set("b", 2))
  ping(edit state, :healthy, [1])
  expect state.known_good == fields([("a", 1), ("b", 2)])
}

test "a pass counts while the trial underneath is overridden" {
  var state = fresh()
  base = start(edit state, change("a", 1))
  child = start(edit state, pinged("b", 1).building_on(base))
  override = start(edit state, change("a", 2))
  ping(edit state, :healthy, [5])
  expect state.status(child) == :confirmed
  expect state.cancel(override, at(6)) == :reverted(:canceled)
  expect state.confirm(base, "operator", at(7)) == :accepted
  for id in [base, child] { expect state.status(id) == :promoted }
  expect state.known_good == fields([("a", 1), ("b", 1)])
}

test "a fix that begins during a failing check is barred together with the failed change" {
  var state = fresh()
  base = start(edit state, change("a", 1))
  child = start(edit state, pinged("b", 1).building_on(base))
  probe = state.start_probe("ping")
  fix = start(edit state, change("a", 2), at(1))
  state.report(probe, :unhealthy, at(2))
  expect state.status(child) == :reverted(:unhealthy("ping"))
  expect state.trials.map(trial => trial.id) == [base, fix]
  expect failed(state)
    == [(child, change("a", 1).set("b", 1).changes), (child, change("a", 2).set("b", 1).changes)]

  for id in [base, fix] { expect state.confirm(id, "operator", at(3)) == :accepted }
  expect state.begin(change("b", 1), at(4)) == :refused(:failed_before(child))
  expect state.begin(change("a", 3).set("b", 1), at(4)) is :started(_)
}

import probation { Failure }
import ./helpers { at, change, fields, fresh, ping, pinged, start }

test "a failed change is refused, alone or with other changes" {
  var state = fresh()
  id = start(edit state, change("a", 1))
  expect state.begin(change("a", 1), at(60)) == :refused(:failed_before(id))
  expect state.begin(change("a", 1).set("c", 5), at(60)) == :refused(:failed_before(id))
  expect state.begin(change("a", 2), at(60)) is :started(_)
  expect state.failures
    == [Failure { combination: change("a", 1).changes, trial: id, cause: :expired, at: at(60) }]
}

test "a failed combination can't be put together piece by piece" {
  var state = fresh()
  id = start(edit state, change("a", 1).unset("b"))
  _ = state.reject(id, at(0))
  half = start(edit state, change("a", 1))
  if each(true, false) { _ = state.confirm(half, "operator", at(0)) }
  expect state.begin(change("c", 1).unset("b"), at(0)) == :refused(:failed_before(id))
}

test "a change that failed on top of another may be tried without it" {
  var state = fresh()
  base = start(edit state, change("a", 1))
  child = start(edit state, change("b", 1).building_on(base))
  _ = state.reject(child, at(0))
  expect state.begin(change("b", 1), at(0)) == :refused(:failed_before(child))
  _ = state.cancel(base, at(0))
  expect state.begin(change("b", 1), at(0)) is :started(_)
}

test "a failed change is refused though a field under it changed while it was on trial" {
  var state = fresh()
  base = start(edit state, change("a", 1))
  proposal = change("b", 1).building_on(base)
  id = start(edit state, proposal)
  override = start(edit state, change("a", 2))
  _ = state.reject(id, at(1))
  expect state.begin(proposal, at(1)) == :refused(:failed_before(id))

  // It ran with the earlier value too.
  _ = state.cancel(override, at(2))
  expect state.begin(proposal, at(2)) == :refused(:failed_before(id))
}

test "a failed change is refused though a revert uncovered a field under it" {
  var state = fresh()
  base = start(edit state, change("a", 1))
  _ = start(edit state, change("a", 2, 5s))
  proposal = change("b", 1, 10s).building_on(base)
  id = start(edit state, proposal)
  state.advance(at(5))
  expect state.begin(proposal, at(10)) == :refused(:failed_before(id))
}

test "a trial that was canceled, or only fell with another, isn't held to have failed" {
  var state = fresh()
  base = start(edit state, change("a", 1))
  _ = start(edit state, change("a", 2))
  _ = state.cancel(start(edit state, change("b", 1)), at(0))
  _ = state.reject(base, at(0))
  expect state.failures.map(failure => failure.trial) == [base]
}

test "a retry that's confirmed clears the failure, and doesn't block others meanwhile" {
  var state = fresh()
  _ = start(edit state, change("a", 1))
  retry = start(edit state, change("a", 1).as_retry(), at(60))
  expect state.begin(change("b", 1), at(60)) is :started(_)
  expect state.confirm(retry, "operator", at(61)) == :accepted
  expect state.failures.is_empty()
}

test "a confirmed retry clears its failure, though a later trial is promoted along with it" {
  var state = fresh()
  _ = state.reject(start(edit state, change("a", 1)), at(0))
  retry = start(edit state, change("a", 1).as_retry())
  later = start(edit state, change("a", 2))
  for id in each([retry, later], [later, retry]) { _ = state.confirm(id, "operator", at(1)) }
  expect state.status(retry) == :promoted and state.known_good["a"] == 2
  expect state.begin(change("a", 1), at(2)) is :started(_)
}

test "a retry that only worked with a change to another of the failure's fields doesn't clear it" {
  var state = fresh()
  id = start(edit state, change("a", 1).set("b", 0))
  _ = state.reject(id, at(0))
  _ = start(edit state, pinged("a", 1).as_retry())
  _ = start(edit state, pinged("b", 1))
  ping(edit state, :healthy, [1])
  expect state.known_good == fields([("a", 1), ("b", 1)])
  expect state.begin(change("b", 0), at(2)) == :refused(:failed_before(id))
}

test "a retry that fails is remembered once" {
  var state = fresh()
  _ = start(edit state, change("a", 1))
  retry = start(edit state, change("a", 1).as_retry(), at(60))
  state.advance(at(120))
  expect state.failures.map(failure => failure.trial) == [retry]
}

test "the way back to the known good settings stays open" {
  var state = fresh()
  _ = start(edit state, change("a", 0))
  _ = start(edit state, change("a", 1), at(60))
  expect state.begin(change("a", 0), at(60)) is :started(_)
}

test "failures can be forgotten" {
  var state = fresh()
  _ = state.reject(start(edit state, change("a", 1)), at(0))
  _ = state.reject(start(edit state, change("a", 2)), at(10))
  state.forget_failures(failure => failure.at < at(10))
  expect state.begin(change("a", 2), at(10)) is :refused(_)
  expect state.begin(change("a", 1), at(10)) is :started(_)
}

test "a revert doesn't uncover a failed combination" {
  var state = fresh()
  _ = state.reject(start(edit state, change("a", 0).set("b", 1)), at(0))
  shield = start(edit state, change("a", 2))
  id = start(edit state, change("b", 1))
  expect state.confirm(id, "operator", at(1)) == :accepted
  state.advance(at(60))
  expect state.status(id) == :reverted(:built_on(shield))
  expect state.settings() == fields([("a", 0), ("b", 0)])
}

test "a failure that no revert could uncover doesn't tie trials together" {
  var state = fresh()
  _ = state.reject(start(edit state, change("a", 1).set("b", 1)), at(0))
  _ = start(edit state, change("a", 2))
  id = start(edit state, change("b", 1))
  expect state.confirm(id, "operator", at(1)) == :accepted
  expect state.status(id) == :promoted
}

test "a failure doesn't tie together trials that were already open, but `building_on` does" {
  var state = fresh()
  is_tied = each(false, true)
  first = start(edit state, change("a", 1))
  proposal = change("b", 1)
  second = start(edit state, if is_tied { proposal.building_on(first) } else { proposal })
  _ = state.reject(start(edit state, change("a", 0).building_on(second)), at(1))
  expect state.confirm(second, "operator", at(2)) == :accepted
  state.advance(at(60))
  expect state.known_good == fields([("a", 0), ("b", if is_tied { 0 } else { 1 })])
}

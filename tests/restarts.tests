import probation { Event, Probation, TrialId }
import ./helpers { at, change, failed, fields, fresh, reload, start }

test "a restart reverts an unconfirmed trial, which isn't tried again" {
  var state = fresh()
  kept = start(edit state, change("a", 1))
  lost = start(edit state, change("b", 1))
  expect state.confirm(kept, "operator", at(1)) == :accepted
  state.restart(at(2))
  expect state.settings() == fields([("a", 1), ("b", 0)])
  expect state.confirm(lost, "operator", at(3)) == :too_late(:restarted)
  expect state.begin(change("b", 1), at(3)) == :refused(:failed_before(lost))
}

test "a trial survives just as many restarts as it allows" {
  var state = fresh()
  id = start(edit state, change("a", 1).allowing_restarts(2))
  for _ in 0..2 { state.restart(at(1)) }
  expect state.status(id) == :awaiting(["operator"])
  state.restart(at(1))
  expect state.status(id) == :reverted(:restarted)
}

test "the time that the program was down counts toward a deadline" {
  var state = fresh()
  id = start(edit state, change("a", 1).allowing_restarts(1))
  state.restart(at(60))
  expect state.status(id) == :reverted(:expired)
}

test "a confirmed trial lasts as long as the one under it" {
  var state = fresh()
  base = start(edit state, change("a", 1).allowing_restarts(1))
  child = start(edit state, change("a", 2))
  expect state.confirm(child, "operator", at(1)) == :accepted
  state.restart(at(2))
  expect state.status(child) == :confirmed
  state.restart(at(3))
  expect state.status(child) == :reverted(:built_on(base))
}

// Tries mtu = 1400 for a minute and then mtu = 9000 for ten, and saves and loads the state.
fn after_crash(restarts_allowed: Size = 0) -> Probation<Int> {
  var state = Probation<Int>.new(fields([("mtu", 1500)]))
  _ = start(edit state, change("mtu", 1400))
  _ = start(edit state, change("mtu", 9000, 600s).allowing_restarts(restarts_allowed), at(10))
  reload(edit state)
  state
}

test "a change that crashed the program is remembered, though the one under it ran out meanwhile" {
  var state = after_crash()
  state.restart(at(90))
  expect state.begin(change("mtu", 9000), at(90)) == :refused(:failed_before(TrialId(2)))
  expect state.begin(change("mtu", 1400), at(90)) == :refused(:failed_before(TrialId(1)))
  expect state.status(TrialId(1)) == :reverted(:expired)
  expect state.status(TrialId(2)) == :reverted(:restarted)
}

test "it only falls with the overdue one if it has a restart to spare, or if it's rejected" {
  is_restart = each(true, false)
  var state = after_crash(restarts_allowed: if is_restart { 1 } else { 0 })
  if is_restart { state.restart(at(90)) } else { _ = state.reject(TrialId(2), at(90)) }
  expect state.status(TrialId(2)) == :reverted(:built_on(TrialId(1)))
  expect state.begin(change("mtu", 1400), at(90)) == :refused(:failed_before(TrialId(1)))
  expect state.begin(change("mtu", 9000), at(90)) is :started(_)
}

test "a restart's events come oldest first, whatever their causes" {
  var state = fresh()
  first = start(edit state, change("a", 1, 600s))
  second = start(edit state, change("b", 1))
  state.restart(at(90))
  expect state.take_events() == [
    Event { trial: first, verdict: :reverted(:restarted) },
    Event { trial: second, verdict: :reverted(:expired) },
  ]
}

test "a restart remembers the values that were running, even those of an overdue trial" {
  var state = fresh()
  base = start(edit state, change("a", 1, 600s).allowing_restarts(1))
  id = start(edit state, change("b", 1, 600s).building_on(base))
  override = start(edit state, change("a", 2))
  state.restart(at(each(30, 90)))
  expect failed(state) == [
    (id, change("a", 1).set("b", 1).changes),
    (id, change("a", 2).set("b", 1).changes),
    (override, change("a", 2).changes),
  ]
}

test "a restart blames the unconfirmed trial, and not a confirmed one that overrides it" {
  var state = fresh()
  base = start(edit state, change("a", 1))
  child = start(edit state, change("a", 2))
  expect state.confirm(child, "operator", at(1)) == :accepted
  reload(edit state)
  state.restart(at(5))
  expect state.status(base) == :reverted(:restarted)
  expect state.status(child) == :reverted(:built_on(base))
  expect state.begin(change("a", 1), at(6)) == :refused(:failed_before(base))
  expect state.begin(change("a", 2), at(6)) == :started(TrialId(3))
}

// The misses that a trial forgives.
import probation { Proposal }
import ./helpers { at, change, failed, fresh, ping, pinged, progress, reload, start }

// Takes two passes, and forgives this many misses.
fn forgiving(field: Str, value: Int, misses: Size, needs: [Str] = ["ping"]) -> Proposal<Int> {
  pinged(field, value, needs).with_terms("ping", 2, 0s, misses)
}

test "each trial forgives its own number of misses in a row" {
  var state = fresh()
  patient = start(edit state, forgiving("a", 1, misses: 2))
  plain = start(edit state, pinged("b", 1))
  ping(edit state, :unhealthy, [5])
  expect state.status(plain) == :reverted(:unhealthy("ping"))
  expect failed(state) == [(plain, change("b", 1).changes)]
  expect state.progress(patient, "ping") == progress(0, 0s, 1)
  ping(edit state, :unhealthy, [10])
  expect state.progress(patient, "ping") == progress(0, 0s, 2)
  ping(edit state, :healthy, [15])
  expect state.progress(patient, "ping") == progress(1, 0s, 0)
  ping(edit state, :unhealthy, [20, 25])
  expect state.status(patient) == :awaiting(["ping"])
  ping(edit state, :unhealthy, [30])
  expect state.status(patient) == :reverted(:unhealthy("ping"))
  expect failed(state) == [(plain, change("b", 1).changes), (patient, change("a", 1).changes)]
}

test "repeated reports and overlapping probes count once" {
  var state = fresh()
  id = start(edit state, forgiving("a", 1, misses: 1))
  early = List.filled_by(2, _ => state.start_probe("ping"))
  state.report(early[0], :healthy, at(5))
  state.report(early[0], :healthy, at(6))
  state.report(early[1], :healthy, at(7))
  expect state.progress(id, "ping") == progress(1, 0s, 0)

  late = List.filled_by(3, _ => state.start_probe("ping"))
  state.report(late[0], :unhealthy, at(10))
  state.report(late[1], :unhealthy, at(11))
  state.report(late[2], :healthy, at(12))
  expect state.progress(id, "ping") == progress(0, 0s, 1)
  ping(edit state, :healthy, [15])
  expect state.status(id) == :awaiting(["ping"])
  ping(edit state, :healthy, [20])
  expect state.status(id) == :promoted
}

test "an unhealthy report that isn't a miss still ends the run" {
  var state = fresh()
  id = start(edit state, forgiving("a", 1, misses: 1))
  slow = state.start_probe("ping")
  ping(edit state, :unhealthy, [5])
  ping(edit state, :healthy, [10])
  state.report(slow, :unhealthy, at(11))
  expect state.progress(id, "ping") == progress(0, 0s, 0)
}

test "a trial that was overridden for one of its misses isn't remembered" {
  var state = fresh()
  base = start(edit state, forgiving("a", 1, misses: 1))
  override = start(edit state, pinged("a", 2))
  ping(edit state, :unhealthy, [5])
  expect state.status(override) == :reverted(:unhealthy("ping"))
  expect state.status(base) == :awaiting(["ping"])
  if each(true, false) { reload(edit state) }
  ping(edit state, :unhealthy, [10])
  expect state.status(base) == :reverted(:unhealthy("ping"))
  expect failed(state) == [(override, change("a", 2).changes)]
}

test "a healthy report clears the misses and their excuse, even while the trial is overridden" {
  var state = fresh()
  base = start(edit state, forgiving("a", 1, misses: 1))
  override = start(edit state, change("a", 2))
  ping(edit state, :unhealthy, [5])
  expect state.progress(base, "ping") == progress(0, 0s, 1)
  ping(edit state, :healthy, [10])
  expect state.progress(base, "ping") == progress(0, 0s, 0)
  expect state.cancel(override, at(11)) == :reverted(:canceled)
  ping(edit state, :unhealthy, [15, 20])
  expect failed(state) == [(base, change("a", 1).changes)]
}

test "an override that forgives the report only falls with what it's built on" {
  var state = fresh()
  base = start(edit state, pinged("a", 1))
  override = start(edit state, forgiving("a", 2, misses: 1))
  ping(edit state, :unhealthy, [5])
  expect state.status(base) == :reverted(:unhealthy("ping"))
  expect state.status(override) == :reverted(:built_on(base))
  expect state.failures.is_empty()
}

test "nor does it pass the cause on to a trial that overrides only it" {
  var state = fresh()
  _ = start(edit state, pinged("a", 1))
  override = start(edit state, forgiving("a", 2, misses: 1).set("b", 1))
  top = start(edit state, change("b", 2))
  ping(edit state, :unhealthy, [5])
  expect state.status(top) == :reverted(:built_on(override)) and state.failures.is_empty()
}

test "an override isn't remembered for misses that began under another" {
  var state = fresh()
  base = start(edit state, forgiving("a", 1, misses: 1))
  override = start(edit state, forgiving("a", 2, misses: 1))
  top = start(edit state, pinged("a", 3))
  ping(edit state, :unhealthy, [5, 10])
  for id in [base, override] { expect state.status(id) == :reverted(:unhealthy("ping")) }
  expect failed(state) == [(top, change("a", 3).changes)]
}

test "a miss takes no confirmation away, but one too many still reverts the trial" {
  var state = fresh()
  id = start(edit state, forgiving("a", 1, misses: 1, needs: ["ping", "operator"]))
  ping(edit state, :healthy, [5, 10])
  ping(edit state, :unhealthy, [15])
  expect state.status(id) == :awaiting(["operator"])
  expect state.confirm(id, "ping", at(16)) == :accepted
  expect state.status(id) == :awaiting(["operator"])
  expect state.progress(id, "ping") == progress(0, 0s, 1)
  if each(true, false) {
    expect state.confirm(id, "operator", at(20)) == :accepted and state.status(id) == :promoted
  } else {
    ping(edit state, :unhealthy, [20])
    expect state.status(id) == :reverted(:unhealthy("ping"))
    expect failed(state) == [(id, change("a", 1).changes)]
  }
}

test "a restart keeps the misses" {
  var state = fresh()
  id = start(edit state, forgiving("a", 1, misses: 1).allowing_restarts(1))
  ping(edit state, :unhealthy, [5])
  reload(edit state)
  state.restart(at(10))
  expect state.progress(id, "ping") == progress(0, 0s, 1)
  ping(edit state, :unhealthy, [15])
  expect state.status(id) == :reverted(:unhealthy("ping"))
}

test "terms that only forgive misses leave a confirmation to be given by hand" {
  var state = fresh()
  id = start(edit state, pinged("a", 1).with_terms("ping", misses: 1))
  ping(edit state, :unhealthy, [5])
  expect state.confirm(id, "ping", at(6)) == :accepted and state.status(id) == :promoted
}

// Giving a trial a new time left.
import probation { Cause, Probation, Proposal, TrialId }
import ./helpers { at, change, failed, fields, fresh, ping, pinged, progress, reload, start }

// Sets a = 1, if it has these confirmations within 60 s.
fn needing(needs: [Str]) -> Proposal<Int> { Proposal<Int>.new(needs, 60s).set("a", 1) }

fn answer(edit state: Probation<Int>, id: TrialId, time_left: Duration, seconds: Int) -> Text {
  "{state.set_time_left(id, time_left, at(seconds))}"
}

test "a later deadline works as the first one did, and isn't an event" {
  var state = fresh()
  id = start(edit state, change("a", 1))
  expect answer(edit state, id, 120s, 50) == "accepted"
  expect state.take_events() == [] and state.next_deadline() == at(170)
  if each(true, false) {
    expect state.confirm(id, "operator", at(169)) == :accepted and state.status(id) == :promoted
  } else {
    expect state.confirm(id, "operator", at(170)) == :too_late(:expired)
    expect failed(state) == [(id, change("a", 1).changes)]
  }
}

test "a deadline can be brought forward, and moved again" {
  var state = fresh(), end = 15
  id = start(edit state, change("a", 1))
  expect state.set_time_left(id, 5s, at(10)) == :accepted and state.next_deadline() == at(15)
  if each(true, false) {
    expect state.set_time_left(id, 100s, at(12)) == :accepted
    end = 112
  }

  state.advance(at(end - 1))
  expect state.status(id) == :awaiting(["operator"])
  state.advance(at(end))
  expect state.status(id) == :reverted(:expired)
  expect failed(state) == [(id, change("a", 1).changes)]
}

test "more time for a trial gives none to the one under it" {
  var state = fresh()
  base = start(edit state, change("a", 1))
  child = start(edit state, change("a", 2))
  expect state.set_time_left(child, 300s, at(30)) == :accepted and state.next_deadline() == at(60)
  state.advance(at(60))
  expect state.status(base) == :reverted(:expired)
  expect state.status(child) == :reverted(:built_on(base))
  expect failed(state) == [(base, change("a", 1).changes)]
}

test "more time for a trial gives none to one that's built on it" {
  var state = fresh()
  base = start(edit state, change("a", 1))
  child = start(edit state, change("a", 2))
  expect state.set_time_left(base, 300s, at(30)) == :accepted
  state.advance(at(60))
  expect state.status(base) == :awaiting(["operator"])
  expect state.status(child) == :reverted(:expired)
  expect state.settings() == fields([("a", 1), ("b", 0)])
  expect failed(state) == [(child, change("a", 2).changes)]
  expect state.next_deadline() == at(330)
}

test "a new deadline lasts through a restart, with the confirmations" {
  var state = fresh()
  id = start(edit state, needing(["operator", "ping"]).allowing_restarts(1))
  expect state.confirm(id, "operator", at(5)) == :accepted
  expect state.set_time_left(id, 100s, at(50)) == :accepted
  reload(edit state)
  state.restart(at(70))
  expect state.status(id) == :awaiting(["ping"]) and state.next_deadline() == at(150)
  ping(edit state, :healthy, [149])
  expect state.status(id) == :promoted
}

test "a trial keeps its misses, and can use the new time for another run" {
  var state = fresh()
  id = start(edit state, needing(["ping"]).with_terms("ping", passes: 2, soak: 40s, misses: 1))
  ping(edit state, :healthy, [5])
  ping(edit state, :unhealthy, [30])
  expect state.set_time_left(id, 60s, at(31)) == :accepted and state.next_deadline() == at(91)
  expect state.progress(id, "ping") == progress(0, 0s, 1)
  ping(edit state, :healthy, [35])
  expect state.status(id) == :awaiting(["ping"])
  ping(edit state, :healthy, [75])
  expect state.status(id) == :promoted
}

test "the answer is the first that applies" {
  var state = fresh()
  base = start(edit state, change("a", 1))
  for time_left in [30s, 0s] {
    expect answer(edit state, TrialId(9), time_left, 1) == "there's no such trial"
  }

  for time_left in [0s, -5s] {
    expect answer(edit state, base, time_left, 1) == "it allows no time"
    expect state.next_deadline() == at(60)
  }

  child = start(edit state, change("a", 2), at(2))
  expect state.confirm(child, "operator", at(5)) == :accepted
  for time_left in [30s, 0s] {
    expect answer(edit state, child, time_left, 6) == "the trial has no deadline"
  }

  expected = if each(true, false) {
    _ = state.reject(base, at(10))
    "too late: the trial was reverted because it was rejected"
  } else {
    _ = state.confirm(base, "operator", at(10))
    "the trial has no deadline"
  }

  for time_left in [30s, 0s] { expect answer(edit state, base, time_left, 11) == expected }
  state.forget_verdicts(before: child)
  expect answer(edit state, base, 30s, 12) == "there's no such trial"
}

test "more time never brings back an overdue trial, or one that's built on it" {
  var state = fresh()
  base = start(edit state, change("a", 1))
  child = start(edit state, change("a", 2, 90s))
  (id, cause) = each((base, Cause.expired), (child, Cause.built_on(base)))
  expect state.set_time_left(id, 30s, at(60)) == :too_late(cause)
  expect state.settings() == fields([("a", 0), ("b", 0)])
  expect failed(state) == [(base, change("a", 1).changes)]
}

test "a new time left counts from the call, even if the clock is set back then or later" {
  var state = fresh()
  id = start(edit state, change("a", 1), at(1000))
  other = start(edit state, change("b", 1), at(1010))
  expect state.set_time_left(id, 100s, at(500)) == :accepted
  expect state.trials.map(trial => trial.deadline) == [at(600), at(560)]
  expect state.confirm(other, "operator", at(530)) == :accepted
  state.advance(at(0))
  expect state.next_deadline() == at(70)
}

test "a new time left neither adds to a soak nor takes from it" {
  var state = fresh()
  proposal = pinged("a", 1, ["ping", "dns"]).with_terms("ping", 2, 60s)
  id = start(edit state, proposal)
  for seconds in [5, 8] {
    state.report(state.start_probe("dns"), :healthy, at(seconds))
  }

  ping(edit state, :healthy, [10, 20])
  expect state.set_time_left(id, each(41s, 570s, 1h, Duration.from_ms(Int.max_value())), at(30))
    == :accepted

  if each(true, false) { reload(edit state) }
  expect state.progress(id, "ping") == progress(2, 10s)
  expect state.progress(id, "dns") == progress(2, 3s)
  ping(edit state, :healthy, [69])
  expect state.progress(id, "ping") == progress(3, 59s)
  ping(edit state, :healthy, [70])
  expect state.status(id) == :promoted
}

test "a probe that's running when the deadline moves still counts" {
  var state = fresh()
  id = start(edit state, pinged("a", 1))
  probe = state.start_probe("ping")
  expect state.set_time_left(id, 10s, at(5)) == :accepted
  state.report(probe, :healthy, at(6))
  expect state.status(id) == :promoted
}

test "a time that's too short for the soak is accepted, and doesn't shorten the soak" {
  var state = fresh()
  id = start(edit state, pinged("a", 1).with_terms("ping", 2, 60s))
  ping(edit state, :healthy, [5])
  expect state.set_time_left(id, 1us, at(10)) == :accepted
  ping(edit state, :healthy, [10])
  expect state.status(id) == :awaiting(["ping"])
  state.advance(at(10) + 1us)
  expect failed(state) == [(id, change("a", 1).changes)]
}

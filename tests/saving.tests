import json
import probation { Probation, Proposal, TrialId }
import ./helpers { at, change, fields, fresh, ping, progress, start }

// Has a promoted trial, a failed one, and two open ones that overlap.
fn busy() -> Probation<Int> {
  var state = fresh()
  _ = state.confirm(start(edit state, change("a", 1)), "operator", at(0))
  _ = state.reject(start(edit state, change("a", 2)), at(0))
  base = start(edit state, Proposal<Int>.new(["ann", "bo"], 60s).unset("b").allowing_restarts(1))
  _ = state.confirm(base, "ann", at(1))
  _ = start(edit state, change("b", 3), at(2))
  state
}

test "a loaded state carries on where the saved one left off" {
  var state = busy()
  var loaded = json.decode<Probation<Int>>(json.encode(state))
  expect loaded.settings() == state.settings() and loaded.failures == state.failures
  expect loaded.take_events() == state.take_events()
  expect loaded.begin(change("c", 1), at(3)) == state.begin(change("c", 1), at(3))

  loaded.restart(at(4))
  expect loaded.confirm(state.trials[0].id, "bo", at(5)) == :accepted
  expect loaded.known_good.keys() == ["a"]
}

test "a file that's cut short is rejected" {
  saved = json.encode(busy())
  for size in 0..saved.size {
    expect json.try_decode<Probation<Int>>(saved[..size]) is none
  }

  expect json.try_decode<Probation<Int>>(`{"known_good":{}}`) is none
}

test "a file that breaks the rules is rejected" {
  saved = json.encode(busy())
  (sound, damaged) = each(
    (`"next_id":5`, `"next_id":4`),
    (`"builds_on":[3]`, `"builds_on":[2]`),
    (`"builds_on":[3]`, `"builds_on":[4]`),
    (`"id":4`, `"id":3`),
    (`"deadline":"1970-01-01T00:01:00.000Z"`, `"deadline":"1970-01-01T00:00:00.000Z"`),
  )

  expect saved.contains(sound)
  expect json.try_decode<Probation<Int>>(saved.replace(sound, damaged)) is none
}

test "any time and any time limit can be saved" (now: Moment, time_limit: Duration, later: Moment) {
  var state = fresh()
  _ = state.begin(change("a", 1, time_limit), now)
  state.advance(later)
  loaded = json.decode<Probation<Int>>(json.encode(state))
  expect loaded.trials == state.trials and loaded.failures == state.failures
}

test "any soak and any run can be saved" (now: Moment, soak: Duration, times: List<Moment>) {
  var state = fresh()
  proposal = change("a", 1, soak.abs() + 1s).with_terms("operator", 9, soak.abs())
  _ = state.begin(proposal, now)
  for time in times {
    state.report(state.start_probe("operator"), :healthy, time)
    expect json.decode<Probation<Int>>(json.encode(state)).trials == state.trials
  }
}

test "any new time left can be saved, and so can the run that it moves" (
  changes: List<(Duration, Moment)>,
  now: Moment,
) {
  var state = fresh()
  _ = state.begin(change("a", 1).with_terms("operator", 9), now)
  state.report(state.start_probe("operator"), :healthy, now)
  for (time_left, time) in changes {
    _ = state.set_time_left(TrialId(1), time_left, time)
    expect json.decode<Probation<Int>>(json.encode(state)).trials == state.trials
  }
}

test "a field that's set to none isn't read back as unset" {
  var state = Probation<Int?>.new(Map())
  expect state.begin(Proposal<Int?>.new(["operator"], 60s).set("a", none), at(0)) is :started(_)
  expect json.decode<Probation<Int?>>(json.encode(state)).settings().has("a")
}

test "any float that can be tried can be saved, and is still known to have failed" {
  var state = Probation<F64>.new(Map())
  gain = each(F64.infinity(), F64.max_value(), 0.1 + 0.2)
  proposal = Proposal<F64>.new(["operator"], 60s).set("gain", gain)
  expect state.begin(proposal, at(0)) is :started(_)
  state.advance(at(60))

  var loaded = json.decode<Probation<F64>>(json.encode(state))
  expect loaded.begin(proposal, at(60)) is :refused(:failed_before(_))
}

// Saved before NaNs were refused. It has one that's known good, one that failed, and a retry of
// that.
const saved_with_nans = `{"known_good":{"x":"NaN"},"trials":[{"id":2,`
  + `"changes":{"gain":{"set":"NaN"}},"deadline":"1970-01-01T00:02:00.000Z","restarts_left":0,`
  + `"needs":["operator"],"confirmed":[],"builds_on":[],"combination":{"gain":{"set":"NaN"}}}],`
  + `"failures":[{"combination":{"gain":{"set":"NaN"}},"trial":1,"cause":"expired",`
  + `"at":"1970-01-01T00:01:00.000Z"}],"record":{"verdicts":[[1,{"reverted":"expired"}]],`
  + `"unreported":[]},"next_id":3,"last_time":"1970-01-01T00:01:00.000Z"}`

test "a saved state that holds a NaN still loads, and its failed NaN is remembered once" {
  var state = json.decode<Probation<F64>>(saved_with_nans)
  expect json.encode(state) == saved_with_nans
  expect state.settings()["gain"].is_nan()
  state.advance(at(120))
  expect state.settings().keys() == ["x"] and state.known_good["x"].is_nan()
  expect state.failures.map(failure => failure.trial) == [TrialId(2)]
}

// Saved before there were terms. Trial 1 has had its ping and awaits the operator, and trial 2
// awaits a ping.
const saved_without_terms = `{"known_good":{"a":0,"b":0},"trials":[{"id":1,`
  + `"changes":{"a":{"set":1}},"deadline":"1970-01-01T00:10:00.000Z","restarts_left":0,`
  + `"needs":["ping","operator"],"confirmed":["ping"],"builds_on":[],`
  + `"combination":{"a":{"set":1}}},{"id":2,"changes":{"b":{"set":1}},`
  + `"deadline":"1970-01-01T00:10:10.000Z","restarts_left":0,"needs":["ping"],"confirmed":[],`
  + `"builds_on":[],"combination":{"b":{"set":1}}}],"failures":[],`
  + `"record":{"verdicts":[],"unreported":[]},"next_id":3,"last_time":"1970-01-01T00:00:10.000Z"}`

test "a state that was saved before there were terms has the default ones" {
  var state = json.decode<Probation<Int>>(saved_without_terms)
  expect state.status(TrialId(1)) == :awaiting(["operator"])
  expect state.progress(TrialId(1), "ping") == progress(0, 0s, 0)

  is_healthy = each(true, false)
  ping(edit state, if is_healthy { :healthy } else { :unhealthy }, [20])
  expect state.known_good == fields([("a", 0), ("b", if is_healthy { 1 } else { 0 })])
  expect state.failures.size == if is_healthy { 0 } else { 2 }
}

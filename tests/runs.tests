// Runs of passes. Each trial has 600 s.
import json
import probation { Health, Probation, Progress, Proposal, TrialId }
import ./helpers { at, fresh, start }

fn pinged(field: Str, value: Int, needs: [Str] = ["ping"]) -> Proposal<Int> {
  Proposal<Int>.new(needs, 600s).set(field, value)
}

// Reports at each of these times, with a probe that began just before.
fn ping(edit state: Probation<Int>, health: Health, times: [Int]) {
  for seconds in times { state.report(state.start_probe("ping"), health, at(seconds)) }
}

fn progress(passes: Size, span: Duration) -> Progress { Progress { passes, span } }

test "a trial counts its passes for each check, even once it has that confirmation" {
  var state = fresh()
  id = start(edit state, pinged("a", 1, ["ping", "dns"]))
  ping(edit state, :healthy, [5])
  later = start(edit state, pinged("b", 1, ["ping", "dns"]), at(6))
  ping(edit state, :healthy, [10, 15])
  expect state.status(id) == :awaiting(["dns"])
  expect state.progress(id, "ping") == progress(3, 10s)
  expect state.progress(id, "dns") == progress(0, 0s)
  expect state.progress(later, "ping") == progress(2, 5s)
}

test "there's only progress for an open trial and a check that it needs" {
  var state = fresh()
  id = start(edit state, pinged("a", 1))
  expect state.progress(id, "dns") is none and state.progress(TrialId(9), "ping") is none
  ping(edit state, each(Health.all), [5])
  expect state.progress(id, "ping") is none
}

test "an override ends the runs of every check, and a trial that repeats a value doesn't" {
  var state = fresh()
  id = start(edit state, pinged("a", 1, ["ping", "dns", "operator"]))
  for check in ["ping", "dns"] { state.report(state.start_probe(check), :healthy, at(5)) }
  _ = start(edit state, pinged("a", 1), at(6))
  for check in ["ping", "dns"] { expect state.progress(id, check) == progress(1, 0s) }

  _ = start(edit state, pinged("a", 2), at(7))
  for check in ["ping", "dns"] { expect state.progress(id, check) == progress(0, 0s) }
  expect state.status(id) == :awaiting(["operator"])
}

test "a report that's repeated after a load still counts once" {
  var state = fresh()
  id = start(edit state, pinged("a", 1, ["ping", "operator"]))
  probe = state.start_probe("ping")
  state.report(probe, :healthy, at(5))
  state = json.decode<Probation<Int>>(json.encode(state))
  state.report(probe, :healthy, at(6))
  expect state.progress(id, "ping") == progress(1, 0s)
  ping(edit state, :healthy, [7])
  expect state.progress(id, "ping") == progress(2, 2s)
}

import probation { Proposal, TrialId }
import ./helpers { at, change, fresh, ping, refusal, start }

test "answers and events can be shown to a person" {
  var state = fresh()
  base = start(edit state, change("a", 1))
  child = start(edit state, change("a", 2, 90s))
  expect "{state.status(base)}" == "waiting for operator"
  expect "{state.confirm(child, "operator", at(60))}"
    == "too late: the trial was reverted because it was built on trial 1"
  expect "{state.take_events()[0]}" == "trial 1 was reverted because it wasn't confirmed in time"
  expect refusal(edit state, change("a", 1), at(60)) == "it repeats what failed in trial 1"
}

test "each refusal of an incomplete proposal says what's missing" {
  var state = fresh()
  expect refusal(edit state, Proposal<Int>.new(["operator"], 60s)) == "it changes nothing"
  expect refusal(edit state, Proposal<Int>.new([], 60s).set("a", 1)) == "it names no confirmations"
  expect refusal(edit state, change("a", 1).building_on(TrialId(9)))
    == "it builds on trial 9, which was reverted or is unknown"
}

test "statuses and events say what a trial is waiting for, or why it ended" {
  var state = fresh()
  base = start(edit state, Proposal<Int>.new(["operator", "ping"], 60s).set("a", 1))
  child = start(edit state, change("a", 2))
  expect "{state.confirm(child, "ping", at(1))}" == "the trial has no confirmation of that name"
  expect state.confirm(child, "operator", at(1)) == :accepted
  expect "{state.status(base)}" == "waiting for operator, ping"
  expect "{state.status(child)}" == "confirmed, and waiting for an earlier trial"
  expect "{state.status(TrialId(9))}" == "unknown"

  _ = state.cancel(child, at(2))
  ping(edit state, :unhealthy, [3])
  expect state.take_events().map(event => "{event}") == [
    "trial 2 was reverted because it was canceled",
    "trial 1 was reverted because the check ping failed",
  ]
}

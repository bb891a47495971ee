import probation { Event, Proposal, TrialId }
import ./helpers { at, change, fields, fresh, start }

test "a trial is promoted when it has every confirmation" {
  var state = fresh()
  id = start(edit state, Proposal<Int>.new(["ann", "bo"], 60s).set("a", 1).unset("b"))
  for _ in 0..2 { expect state.confirm(id, "ann", at(1)) == :accepted }
  expect state.confirm(id, "cy", at(2)) == :not_asked
  expect state.confirm(TrialId(99), "bo", at(2)) == :unknown_trial
  expect state.status(id) == :awaiting(["bo"]) and state.known_good["a"] == 0

  for _ in 0..2 { expect state.confirm(id, "bo", at(60) - 1us) == :accepted }
  state.advance(at(1000))
  expect state.take_events() == [Event { trial: id, verdict: :promoted }]
  expect state.known_good == fields([("a", 1)]) and state.settings() == state.known_good
}

test "a late confirmation revives nothing, even if no call saw the deadline pass" {
  var state = fresh()
  id = start(edit state, change("a", 1))
  expect state.confirm(id, "operator", at(each(60, 61, 1_000_000_000))) == :too_late(:expired)
  expect state.confirm(id, "operator", at(59)) == :too_late(:expired)
  expect state.settings()["a"] == 0 and state.known_good["a"] == 0
}

test "a late confirmation doesn't count for the next change to the field" {
  var state = fresh()
  first = start(edit state, change("a", 1))
  second = start(edit state, change("a", 2), at(60))
  expect state.confirm(first, "operator", at(61)) == :too_late(:expired)
  expect state.status(second) == :awaiting(["operator"])
}

test "an independent trial is promoted ahead of an earlier one" {
  var state = fresh()
  _ = start(edit state, change("a", 1))
  later = start(edit state, change("b", 2))
  expect state.confirm(later, "operator", at(1)) == :accepted
  expect state.known_good == fields([("a", 0), ("b", 2)])
}

test "a confirmed trial waits for the one under it, even past its own deadline" {
  var state = fresh()
  base = start(edit state, change("a", 1))
  child = start(edit state, change("a", 2, 10s))
  expect state.confirm(child, "operator", at(1)) == :accepted
  state.advance(at(30))
  expect state.status(child) == :confirmed and state.known_good["a"] == 0
  expect state.next_deadline() == at(60)

  expect state.confirm(base, "operator", at(31)) == :accepted
  expect state.take_events().map(event => event.trial) == [base, child]
  expect state.known_good["a"] == 2
}

test "a confirmed trial still falls with the one under it" {
  var state = fresh()
  base = start(edit state, change("a", 1))
  child = start(edit state, change("a", 2))
  expect state.confirm(child, "operator", at(1)) == :accepted
  state.advance(at(60))
  expect state.status(child) == :reverted(:built_on(base)) and state.settings()["a"] == 0
}

test "a promoted trial is what the one above it falls back on" {
  var state = fresh()
  base = start(edit state, change("a", 1))
  _ = start(edit state, change("a", 2))
  expect state.confirm(base, "operator", at(1)) == :accepted
  expect state.settings()["a"] == 2
  state.advance(at(60))
  expect state.settings()["a"] == 1
}

import probation { Event, TrialId }
import ./helpers { at, change, fields, fresh, start }

test "an unconfirmed trial is reverted at its deadline, and no sooner" {
  var state = fresh()
  id = start(edit state, change("a", 1).set("c", 3).unset("b"))
  expect state.next_deadline() == at(60)

  state.advance(at(60) - 1us)
  expect state.status(id) == :awaiting(["operator"])

  state.advance(at(60))
  expect state.status(id) == :reverted(:expired)
  expect state.settings() == fields([("a", 0), ("b", 0)])
  expect state.next_deadline() is none
}

test "a revert takes what's built on the trial, and leaves the rest" {
  var state = fresh()
  base = start(edit state, change("a", 1, 10s))
  child = start(edit state, change("a", 2).set("c", 2))
  apart = start(edit state, change("b", 3))
  grandchild = start(edit state, change("c", 4))
  state.advance(at(10))
  expect state.take_events() == [
    Event { trial: base, verdict: :reverted(:expired) },
    Event { trial: child, verdict: :reverted(:built_on(base)) },
    Event { trial: grandchild, verdict: :reverted(:built_on(child)) },
  ]

  expect state.take_events() == []
  expect state.status(apart) == :awaiting(["operator"])
  expect state.settings() == fields([("a", 0), ("b", 3)])
}

test "reverting a later trial uncovers the one under it" {
  var state = fresh()
  _ = start(edit state, change("a", 1))
  _ = start(edit state, change("a", 2, 10s))
  expect state.next_deadline() == at(10)
  state.advance(at(10))
  expect state.settings()["a"] == 1 and state.next_deadline() == at(60)
}

test "a new trial doesn't build on one that's overdue" {
  var state = fresh()
  _ = start(edit state, change("a", 1))
  id = start(edit state, change("a", 2), at(60))
  state.advance(at(61))
  expect state.status(id) == :awaiting(["operator"])
}

test "old verdicts can be forgotten" {
  var state = fresh()
  first = start(edit state, change("a", 1, 10s))
  open = start(edit state, change("b", 1))
  last = start(edit state, change("c", 1, 10s))
  state.advance(at(10))
  state.forget_verdicts(before: last)
  expect state.status(first) == :unknown and state.status(TrialId(99)) == :unknown
  expect state.status(open) is :awaiting(_) and state.status(last) == :reverted(:expired)
}

test "setting the clock back gives a trial no more time" {
  var state = fresh()
  id = start(edit state, change("a", 1), at(1_000_000))
  state.advance(at(1_000_045))
  state.advance(at(0))
  expect state.next_deadline() == at(15)
  expect state.confirm(id, "operator", at(15)) == :too_late(:expired)
}

test "a visit to the far future doesn't spoil later trials" {
  var state = fresh()
  state.advance(at(500_000_000_000))
  id = start(edit state, change("a", 1), at(0))
  state.advance(at(59))
  expect state.status(id) is :awaiting(_) and state.next_deadline() == at(60)
}

import probation { TrialId }
import ./helpers { at, change, fields, fresh, start }

test "a rejected trial is reverted, with what's built on it" {
  var state = fresh()
  base = start(edit state, change("a", 1))
  child = start(edit state, change("a", 2))
  _ = start(edit state, change("b", 3))
  expect state.reject(base, at(1)) == :reverted(:rejected)
  expect state.status(child) == :reverted(:built_on(base))
  expect state.settings() == fields([("a", 0), ("b", 3)])
}

test "a confirmed trial can be canceled while it waits" {
  var state = fresh()
  base = start(edit state, change("a", 1))
  child = start(edit state, change("a", 2))
  expect state.confirm(child, "operator", at(1)) == :accepted
  expect state.cancel(child, at(2)) == :reverted(:canceled)
  expect state.confirm(base, "operator", at(3)) == :accepted
  expect state.known_good["a"] == 1
}

test "a trial that has ended keeps its verdict" {
  var state = fresh()
  kept = start(edit state, change("a", 1))
  lost = start(edit state, change("b", 1))
  expect state.confirm(kept, "operator", at(1)) == :accepted
  expect state.reject(kept, at(2)) == :promoted
  expect state.cancel(lost, at(60)) == :reverted(:expired)
  expect state.cancel(TrialId(99), at(60)) == :unknown
  expect state.settings() == fields([("a", 1), ("b", 0)])
}

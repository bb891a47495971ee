import ./helpers { at, change, fresh, start }

test "answers and events can be shown to a person" {
  var state = fresh()
  base = start(edit state, change("a", 1))
  child = start(edit state, change("a", 2, 90s))
  expect "{state.status(base)}" == "waiting for operator"
  expect "{state.confirm(child, "operator", at(60))}"
    == "too late: the trial was reverted because it was built on trial 1"
  expect "{state.take_events()[0]}" == "trial 1 was reverted because it wasn't confirmed in time"

  :refused(reason) = state.begin(change("a", 1), at(60)) else panic("it should be refused")
  expect "{reason}" == "it repeats what failed in trial 1"
}

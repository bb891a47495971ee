import probation { Probation, Proposal, TrialId }
import ./helpers { at, change, fields, fresh, start }

test "a trial is in effect at once, but isn't known to be good" {
  var state = fresh()
  _ = start(edit state, change("a", 1).set("c", 3).unset("b"))
  expect state.settings() == fields([("a", 1), ("c", 3)])
  expect state.known_good == fields([("a", 0), ("b", 0)])
}

test "a trial builds on the open trials that touch one of its fields" {
  var state = fresh()
  first = start(edit state, change("a", 1))
  _ = start(edit state, change("b", 1))
  _ = start(edit state, change("c", 1).unset("a"))
  expect state.trials.map(trial => trial.builds_on) == [[], [], [first]]
  expect state.settings() == fields([("b", 1), ("c", 1)])
}

test "a proposal needs a change, a confirmation and some time" {
  var state = fresh()
  expect state.begin(Proposal.new(["operator"], 60s), at(0)) == :refused(:no_changes)
  expect state.begin(Proposal<Int>.new([], 60s).set("a", 1), at(0)) == :refused(:no_confirmations)
  expect state.begin(change("a", 1, each(0s, -1s)), at(0)) == :refused(:no_time)
  expect state.trials.is_empty()
}

type Option = port(u16) | hosts(List<Text>)

test "values can be of the caller's own type" {
  var state = Probation<Option>.new(Map.of_pairs([("listen", Option.port(80))]))
  proposal = Proposal<Option>.new(["operator"], 60s).set("allow", :hosts(["gate"]))
  expect state.begin(proposal, at(0)) is :started(_)
  expect state.settings()
    == Map.of_pairs([("listen", Option.port(80)), ("allow", :hosts(["gate"]))])
}

test "a trial can build on one that has other fields" {
  var state = fresh()
  base = start(edit state, change("a", 1, 10s))
  child = start(edit state, change("b", 1).building_on(base))
  expect state.confirm(child, "operator", at(1)) == :accepted
  expect state.status(child) == :confirmed
  state.advance(at(10))
  expect state.status(child) == :reverted(:built_on(base))
}

test "a trial can build on a promoted one, but not on a reverted or unknown one" {
  var state = fresh()
  kept = start(edit state, change("a", 1))
  lost = start(edit state, change("b", 1, 10s))
  expect state.confirm(kept, "operator", at(1)) == :accepted

  missing = each(lost, TrialId(3))
  expect state.begin(change("c", 1).building_on(missing), at(10))
    == :refused(:missing_base(missing))

  child = start(edit state, change("c", 1).building_on(kept), at(10))
  expect state.confirm(child, "operator", at(11)) == :accepted
  expect state.status(child) == :promoted
}

// Runs of passes. Each trial has 600 s.
import probation { Health, Proposal, TrialId }
import ./helpers { at, failed, fields, fresh, ping, pinged, progress, refusal, reload, start }

test "a trial counts its passes for each check, even once it has that confirmation" {
  var state = fresh()
  id = start(edit state, pinged("a", 1, ["ping", "dns"]))
  ping(edit state, :healthy, [5])
  later = start(edit state, pinged("b", 1, ["ping", "dns"]), at(6))
  ping(edit state, :healthy, [10, 15])
  expect state.status(id) == :awaiting(["dns"])
  expect state.progress(id, "ping") == progress(3, 10s)
  expect state.progress(id, "dns") == progress(0, 0s)
  expect state.progress(later, "ping") == progress(2, 5s)
}

test "there's only progress for an open trial and a check that it needs" {
  var state = fresh()
  id = start(edit state, pinged("a", 1))
  expect state.progress(id, "dns") is none and state.progress(TrialId(9), "ping") is none
  ping(edit state, each(Health.all), [5])
  expect state.progress(id, "ping") is none
}

test "an override ends the runs of every check, and a trial that repeats a value doesn't" {
  var state = fresh()
  id = start(edit state, pinged("a", 1, ["ping", "dns", "operator"]))
  for check in ["ping", "dns"] { state.report(state.start_probe(check), :healthy, at(5)) }
  _ = start(edit state, pinged("a", 1), at(6))
  for check in ["ping", "dns"] { expect state.progress(id, check) == progress(1, 0s) }

  _ = start(edit state, pinged("a", 2), at(7))
  for check in ["ping", "dns"] { expect state.progress(id, check) == progress(0, 0s) }
  expect state.status(id) == :awaiting(["operator"])
}

test "a report that's repeated after a load still counts once" {
  var state = fresh()
  id = start(edit state, pinged("a", 1, ["ping", "operator"]))
  probe = state.start_probe("ping")
  state.report(probe, :healthy, at(5))
  reload(edit state)
  state.report(probe, :healthy, at(6))
  expect state.progress(id, "ping") == progress(1, 0s)
  ping(edit state, :healthy, [7])
  expect state.progress(id, "ping") == progress(2, 2s)
}

test "enough passes don't confirm before the soak, and nor does time alone or a person" {
  var state = fresh()
  id = start(edit state, pinged("a", 1).with_terms("ping", passes: 3, soak: 60s))
  ping(edit state, :healthy, [5, 10, 15])
  expect state.progress(id, "ping") == progress(3, 10s)
  state.advance(at(100))
  expect state.status(id) == :awaiting(["ping"])
  expect "{state.confirm(id, "ping", at(100))}" == "only health reports can give that confirmation"
  ping(edit state, :healthy, [101])
  expect state.status(id) == :promoted
}

test "the soak doesn't confirm before there are enough passes" {
  var state = fresh()
  id = start(edit state, pinged("a", 1).with_terms("ping", passes: 3, soak: 60s))
  ping(edit state, :healthy, [5, 65])
  expect state.status(id) == :awaiting(["ping"])
  ping(edit state, :healthy, [66])
  expect state.status(id) == :promoted
}

test "a soak needs no reports between its first pass and its last" {
  var state = fresh()
  id = start(edit state, pinged("a", 1).with_terms("ping", passes: 2, soak: 300s))
  if each(true, false) {
    ping(edit state, :healthy, [1, 301])
    expect state.status(id) == :promoted
  } else {
    ping(edit state, :healthy, [1, 300])
    expect state.status(id) == :awaiting(["ping"])
    expect state.progress(id, "ping") == progress(2, 299s)
  }
}

test "a run that's only complete at the deadline is too late" {
  var state = fresh()
  id = start(edit state, pinged("a", 1).with_terms("ping", passes: 3, soak: 60s))
  ping(edit state, :healthy, [540, 570, 600])
  expect state.status(id) == :reverted(:expired)
  expect failed(state) == [(id, pinged("a", 1).changes)]
}

test "a run starts again after an override or a restart" {
  var state = fresh()
  id = start(edit state, pinged("a", 1).with_terms("ping", 2, 30s).allowing_restarts(1))
  ping(edit state, :healthy, [5])
  if each(true, false) {
    _ = state.cancel(start(edit state, pinged("a", 2), at(10)), at(11))
  } else {
    reload(edit state)
    state.restart(at(10))
  }

  ping(edit state, :healthy, [40])
  expect state.progress(id, "ping") == progress(1, 0s)
  ping(edit state, :healthy, [70])
  expect state.status(id) == :promoted
}

test "a run carries on after a save and a load" {
  var state = fresh()
  id = start(edit state, pinged("a", 1).with_terms("ping", 2, 30s))
  ping(edit state, :healthy, [5])
  reload(edit state)
  ping(edit state, :healthy, [40])
  expect state.status(id) == :promoted
}

test "setting the clock back neither adds to a soak nor takes from it" {
  var state = fresh()
  id = start(edit state, pinged("a", 1).with_terms("ping", 2, 60s), at(1000))
  ping(edit state, :healthy, [1010])
  state.advance(at(1030))
  state.advance(at(0))
  ping(edit state, :healthy, [39])
  expect state.progress(id, "ping") == progress(2, 59s)
  ping(edit state, :healthy, [40])
  expect state.status(id) == :promoted and state.progress(id, "ping") is none
}

test "a trial that's waiting for an earlier one goes on counting past its deadline" {
  var state = fresh()
  base = start(edit state, Proposal<Int>.new(["operator"], 1h).set("b", 1))
  id = start(edit state, pinged("a", 1).with_terms("ping", 2).building_on(base))
  ping(edit state, :healthy, [5, 10, 700, 0, 5])
  expect state.status(id) == :confirmed and state.progress(id, "ping") == progress(5, 700s)
}

test "only a missing confirmation that takes several passes or a soak can't be given by hand" {
  var state = fresh()
  proposal = pinged("a", 1, ["one", "two", "soak"]).with_terms("one").with_terms("two", passes: 2)
  id = start(edit state, proposal.with_terms("soak", soak: 1us))
  for name in ["two", "soak"] { expect state.confirm(id, name, at(1)) == :needs_reports }
  expect state.confirm(id, "dns", at(1)) == :not_asked
  expect state.confirm(id, "one", at(1)) == :accepted
  expect state.status(id) == :awaiting(["two", "soak"])
  expect state.confirm(id, "two", at(600)) == :too_late(:expired)
}

test "terms that can't be met are refused, after a lack of time and before a missing base" {
  var state = fresh()
  plain = pinged("a", 1)
  for proposal in [
    plain.with_terms("ping", 0),
    plain.with_terms("ping", 1, -1us),
    plain.with_terms("ping", 1, 600s),
    plain.with_terms("ping", 1, 600s).building_on(TrialId(9)),
  ] {
    expect refusal(edit state, proposal) == "the terms for ping can't be met"
  }

  expect refusal(edit state, plain.with_terms("dns")) == "the terms for dns can't be met"
  expect refusal(edit state, Proposal { ..plain.with_terms("ping", 0), time_limit: 0s })
    == "it allows no time"

  expect state.settings() == fields([("a", 0), ("b", 0)])
  expect state.begin(plain.with_terms("ping", 1, 599s), at(0)) == :started(TrialId(1))
}

test "the refusal names the first check given, and later terms for a check replace the first" {
  var state = fresh()
  proposal = pinged("a", 1, ["ping", "dns"]).with_terms("dns", 0).with_terms("ping", 0)
  expect refusal(edit state, proposal) == "the terms for dns can't be met"
  expect refusal(edit state, proposal.with_terms("dns", 1, -1s)) == "the terms for dns can't be met"
  expect refusal(edit state, proposal.with_terms("dns", 2)) == "the terms for ping can't be met"

  id = start(edit state, pinged("a", 1).with_terms("ping", 0, 60s).with_terms("ping", 2))
  ping(edit state, :healthy, [5, 5])
  expect state.status(id) == :promoted
}

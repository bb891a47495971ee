// Values that don't equal themselves.
import probation { Probation, Proposal, TrialId }
import ./helpers { at, refusal }

data Radio { gain: F64, port: Int }

fn untuned(port: Int) -> Radio { Radio { gain: F64.nan(), port } }

fn with_radio<Value: Owned + Copy + Equal>(radio: Value) -> Probation<Value> {
  Probation.new(Map.of_pairs([(Text("radio"), radio)]))
}

fn tune<Value: Owned + Copy>(radio: Value, time_limit: Duration = 60s) -> Proposal<Value> {
  Proposal<Value>.new(["ping"], time_limit).set("radio", radio)
}

test "a NaN doesn't let a healthy report promote a record that it never tested" {
  var state = with_radio(untuned(22))
  _ = state.begin(tune(untuned(0)), at(0))
  second = state.begin(tune(untuned(1)), at(0))
  probe = state.start_probe("ping")
  if second is :started(id) { _ = state.cancel(id, at(1)) }
  state.report(probe, :healthy, at(2))
  expect state.known_good["radio"].port == 22
}

test "such a value is refused, even in a retry, after a lack of time and before a missing base" {
  var state = with_radio(untuned(22))
  proposal = tune(untuned(0))
  for variation in [proposal, proposal.as_retry(), proposal.building_on(TrialId(9))] {
    expect state.begin(variation, at(0)) == :refused(:not_comparable("radio"))
  }

  expect state.begin(tune(untuned(0), 0s), at(0)) == :refused(:no_time)
  expect state.begin(proposal.with_terms("ping", 0), at(0)) == :refused(:impossible_terms("ping"))
  expect state.begin(tune(Radio { gain: 1.0, port: 0 }), at(0)) == :started(TrialId(1))
}

test "the refusal names the first such field, and infinity isn't one" {
  var state = Probation<F64>.new(Map())
  proposal = Proposal<F64>.new(["operator"], 60s)
  with_nans = proposal.set("x", 1.0).set("z", F64.nan()).set("y", F64.nan())
  expect refusal(edit state, with_nans) == "the value of z doesn't equal itself"
  expect state.begin(proposal.set("z", F64.infinity()), at(0)) is :started(_)
}

test "a trial may replace or unset such a starting value, which a revert brings back" {
  var state = with_radio(untuned(22))
  replacing = tune(Radio { gain: 1.0, port: 0 })
  proposal = each(replacing, replacing.unset("radio"))
  expect state.begin(proposal, at(0)) is :started(_)
  expect state.settings().get("radio")?.port != 22
  expect state.begin(proposal, at(60)) == :refused(:failed_before(TrialId(1)))
  expect state.settings()["radio"].port == 22
}

type Bitwise { radio: Radio }

Bitwise is Equal {
  fn equals(self, other: Self) -> Bool {
    @radio.gain.bits() == other.radio.gain.bits() and @radio.port == other.radio.port
  }
}

test "records that hold a NaN are told apart if their type compares its bits" {
  var state = with_radio(Bitwise { radio: untuned(22) })
  first = tune(Bitwise { radio: untuned(0) })
  second = tune(Bitwise { radio: untuned(1) })
  expect state.begin(first, at(0)) is :started(_)
  expect state.begin(second, at(30)) is :started(_)
  state.report(state.start_probe("ping"), :healthy, at(31))
  expect state.known_good["radio"].radio.port == 22
  expect state.begin(first, at(60)) is :refused(:failed_before(_))
  expect state.begin(second, at(60)) is :started(_)
}

type Number = zero | infinity | nan
type Shape = lone | record | list | optional | map | frozen

type Holder =
  | lone(F64)
  | record(Radio)
  | list(List<F64>)
  | optional(F64?)
  | map(Map<Int, F64>)
  | frozen(Frozen<Radio>)

fn holding(number: Number, shape: Shape) -> Holder {
  gain = match number {
    :zero => 0.0
    :infinity => F64.infinity()
    :nan => F64.nan()
  }

  match shape {
    :lone => :lone(gain)
    :record => :record(Radio { gain, port: 0 })
    :list => :list([1.0, gain])
    :optional => :optional(gain)
    :map => :map(Map.of_pairs([(0, gain)]))
    :frozen => :frozen(Frozen.of(Radio { gain, port: 0 }))
  }
}

test "a trial begins just if none of its values holds a NaN, wherever that is" (
  values: List<(Number, Shape)>,
  is_retry: Bool,
) {
  var state = Probation<Holder>.new(Map())
  var proposal = Proposal<Holder>.new(["operator"], 60s).unset("spare")
  proposal.is_retry = is_retry
  for i, (number, shape) in values { proposal = proposal.set("{i}", holding(number, shape)) }
  _ = state.begin(proposal, at(0))
  expect state.trials.is_empty() == values.any(((number, _)) => number == :nan)
}

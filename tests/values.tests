// Values that don't equal themselves.
import probation { Probation, Proposal }
import ./helpers { at }

data Radio { gain: F64, port: Int }

fn untuned(port: Int) -> Radio { Radio { gain: F64.nan(), port } }

fn with_radio(radio: Radio) -> Probation<Radio> {
  Probation.new(Map.of_pairs([(Text("radio"), radio)]))
}

fn tune(radio: Radio, time_limit: Duration = 60s) -> Proposal<Radio> {
  Proposal<Radio>.new(["ping"], time_limit).set("radio", radio)
}

test "a NaN doesn't let a healthy report promote a record that it never tested" {
  var state = with_radio(untuned(22))
  _ = state.begin(tune(untuned(0)), at(0))
  second = state.begin(tune(untuned(1)), at(0))
  probe = state.start_probe("ping")
  if second is :started(id) { _ = state.cancel(id, at(1)) }
  state.report(probe, :healthy, at(2))
  expect state.known_good["radio"].port == 22
}

type Number = zero | infinity | nan
type Shape = lone | record | list | optional | map | frozen

type Holder =
  | lone(F64)
  | record(Radio)
  | list(List<F64>)
  | optional(F64?)
  | map(Map<Int, F64>)
  | frozen(Frozen<Radio>)

fn holding(number: Number, shape: Shape) -> Holder {
  gain = match number {
    :zero => 0.0
    :infinity => F64.infinity()
    :nan => F64.nan()
  }

  match shape {
    :lone => :lone(gain)
    :record => :record(Radio { gain, port: 0 })
    :list => :list([1.0, gain])
    :optional => :optional(gain)
    :map => :map(Map.of_pairs([(0, gain)]))
    :frozen => :frozen(Frozen.of(Radio { gain, port: 0 }))
  }
}

test "a trial begins just if none of its values holds a NaN, wherever that is" (
  values: List<(Number, Shape)>,
  is_retry: Bool,
) {
  var state = Probation<Holder>.new(Map())
  var proposal = Proposal<Holder>.new(["operator"], 60s).unset("spare")
  proposal.is_retry = is_retry
  for i, (number, shape) in values { proposal = proposal.set("{i}", holding(number, shape)) }
  _ = state.begin(proposal, at(0))
  expect state.trials.is_empty() == values.any(((number, _)) => number == :nan)
}

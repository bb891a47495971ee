// Values that don't equal themselves.
import probation { Probation, Proposal }
import ./helpers { at }

data Radio { gain: F64, port: Int }

fn untuned(port: Int) -> Radio { Radio { gain: F64.nan(), port } }

fn with_radio(radio: Radio) -> Probation<Radio> {
  Probation.new(Map.of_pairs([(Text("radio"), radio)]))
}

fn tune(radio: Radio, time_limit: Duration = 60s) -> Proposal<Radio> {
  Proposal<Radio>.new(["ping"], time_limit).set("radio", radio)
}

test "a NaN doesn't let a healthy report promote a record that it never tested" {
  var state = with_radio(untuned(22))
  _ = state.begin(tune(untuned(0)), at(0))
  second = state.begin(tune(untuned(1)), at(0))
  probe = state.start_probe("ping")
  if second is :started(id) { _ = state.cancel(id, at(1)) }
  state.report(probe, :healthy, at(2))
  expect state.known_good["radio"].port == 22
}

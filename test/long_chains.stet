// Times each way that a long chain of trials can fail, since the bad settings stay in effect
// meanwhile. The limit goes by how long they took to begin, so it doesn't depend on the machine.
import error
import probation { Cause, Probation }
import ./helpers/chains { Shape, length, link }

const start = Moment.epoch()

fn good_settings() -> Map<Text, Int> { Map.of_pairs([("mtu", 1500), ("a", 0), ("b", 0)]) }

fn time_revert(shape: Shape, cause: Cause) {
  var state = Probation<Int>.new(good_settings())
  started = Clock.monotonic()
  for count in 0..length { _ = state.begin(link(shape, count), start) }
  begun = Clock.monotonic()
  match cause {
    :expired => state.advance(start + 60s)
    :unhealthy(check) => state.report(state.start_probe(check), :unhealthy, start)
    :restarted => state.restart(start)
    else => panic("no call gives many trials that cause")
  }

  reverted = Clock.monotonic()
  Console.print("{shape}, {cause}: {begun - started} to begin, and {reverted - begun} to revert")

  is_one_blamed = cause is :unhealthy(_) and shape is :shingle | :pile
  if state.take_events().count(event => event.verdict == :reverted(cause)) != length
      or state.failures.size != (if is_one_blamed { 1 } else { length })
      or state.settings() != good_settings() {
    fail error.other("the wrong trials were reverted or remembered")
  }

  if reverted - begun > (begun - started) * 4 { fail error.other("the revert was too slow") }
}

fn main() {
  for shape in Shape.all {
    for cause in [Cause.expired, :unhealthy("ping"), :restarted] { time_revert(shape, cause) }
  }
}

// Times each way that a long chain of trials can fail, since the bad settings stay in effect
// meanwhile. The limit goes by how long they took to begin, so it doesn't depend on the machine.
import error
import probation { Cause, Probation, Proposal, TrialId }

const length = 1_000
const start = Moment.epoch()

type Shape =
  | line     // Each has a new field, and builds on the last.
  | fan      // So does the first half, and the rest all build on its last.
  | shingle  // Each has a new field, and overrides the last one's.
  | pile     // They all set one field.

fn good_settings() -> Map<Text, Int> { Map.of_pairs([("mtu", 1500), ("a", 0), ("b", 0)]) }

// Returns the proposal that comes after this many others.
fn link(shape: Shape, count: Int) -> Proposal<Int> {
  empty = Proposal<Int>.new(["ping"], 60s)
  proposal = empty.set("field {count}", 1)
  if count == 0 { return proposal }
  match shape {
    :line => proposal.building_on(TrialId(count))
    :fan => proposal.building_on(TrialId(min(count, length / 2)))
    :shingle => proposal.set("field {count - 1}", 2)
    :pile => empty.set("field 0", count + 1)
  }
}

fn time_revert(shape: Shape, cause: Cause) {
  var state = Probation<Int>.new(good_settings())
  started = Clock.monotonic()
  for count in 0..length { _ = state.begin(link(shape, count), start) }
  begun = Clock.monotonic()
  match cause {
    :expired => state.advance(start + 60s)
    :unhealthy(check) => state.report(state.start_probe(check), :unhealthy, start)
    :restarted => state.restart(start)
    else => panic("no call gives many trials that cause")
  }

  reverted = Clock.monotonic()
  Console.print("{shape}, {cause}: {begun - started} to begin, and {reverted - begun} to revert")

  is_one_blamed = cause is :unhealthy(_) and shape is :shingle | :pile
  if state.take_events().count(event => event.verdict == :reverted(cause)) != length
      or state.failures.size != (if is_one_blamed { 1 } else { length })
      or state.settings() != good_settings() {
    fail error.other("the wrong trials were reverted or remembered")
  }

  if reverted - begun > (begun - started) * 4 { fail error.other("the revert was too slow") }
}

fn main() {
  for shape in Shape.all {
    for cause in [Cause.expired, :unhealthy("ping"), :restarted] { time_revert(shape, cause) }
  }
}

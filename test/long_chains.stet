// Times the revert of a long chain of trials, since the bad settings stay in effect meanwhile. The
// limit goes by how long they took to begin, so that it doesn't depend on the machine.
import error
import probation { Probation, Proposal, TrialId }

const length = 1_000
const start = Moment.epoch()

fn chain() -> Probation<Int> {
  var state = Probation<Int>.new(Map.of_pairs([("mtu", 1500), ("a", 0), ("b", 0)]))
  for i in 0..length {
    var proposal = Proposal<Int>.new(["ping"], 60s).set("field {i}", 1)
    if i > 0 { proposal = proposal.building_on(TrialId(i)) }
    _ = state.begin(proposal, start)
  }

  state
}

fn main() {
  started = Clock.monotonic()
  var state = chain()
  begun = Clock.monotonic()
  state.advance(start + 60s)
  reverted = Clock.monotonic()

  events = state.take_events()
  if events.count(event => event.verdict == :reverted(:expired)) != length
      or state.failures.size != length
      or state.settings() != Map.of_pairs([("mtu", 1500), ("a", 0), ("b", 0)]) {
    fail error.other("they weren't all reverted and remembered")
  }

  Console.print("{begun - started} to begin, and {reverted - begun} to revert")
  if reverted - begun > (begun - started) * 4 { fail error.other("the revert was too slow") }
}

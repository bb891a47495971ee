// Times the promotion of a long chain of trials that has failed, and is begun again with one value
// corrected. Nothing can be taken back meanwhile.
import error
import probation { Probation, Proposal, TrialId }

const length = 1_000
const start = Moment.epoch()

// How the trials get their ping.
type Way = one_report | last_to_first

// Returns the proposal that comes after this many others, in a chain that starts at this id.
fn link(first: Int, count: Int, value: Int) -> Proposal<Int> {
  proposal = Proposal<Int>.new(["ping"], 60s).set("f{count}", value)
  if count == 0 { proposal } else { proposal.building_on(TrialId(first + count - 1)) }
}

fn failed_chain() -> Probation<Int> {
  var state = Probation<Int>.new(Map())
  for count in 0..length { _ = state.begin(link(1, count, 1), start) }
  state.advance(start + 60s)
  state
}

// The trials before the corrected one are retries.
fn begin_again(take state: Probation<Int>, corrected: Int) -> Probation<Int> {
  for count in 0..length {
    proposal = link(length + 1, count, if count == corrected { 2 } else { 1 })
    _ = state.begin(if count < corrected { proposal.as_retry() } else { proposal }, start + 100s)
  }

  _ = state.take_events()
  state
}

fn time_promotion(take state: Probation<Int>, corrected: Int, way: Way) {
  ids = state.trials.map(trial => trial.id)
  now = start + 101s
  started = Clock.monotonic()
  match way {
    :one_report => state.report(state.start_probe("ping"), :healthy, now)
    :last_to_first => for id in reverse ids { _ = state.confirm(id, "ping", now) }
  }

  time = Clock.monotonic() - started
  Console.print("f{corrected} corrected, {way}: {time}")

  // Only the failures that have the old value remain.
  remaining = List.filled_by(length - corrected, i => TrialId(corrected + 1 + i))
  if state.take_events().count(event => event.verdict == :promoted) != length
      or state.failures.map(failure => failure.trial) != remaining {
    fail error.other("the wrong trials were promoted or remembered")
  }

  if time >= 1s { fail error.other("the promotion was too slow") }
}

fn main() {
  failed = failed_chain()
  for corrected in [0, length / 2] {
    state = begin_again(copy failed, corrected)
    for way in Way.all { time_promotion(copy state, corrected, way) }
  }
}

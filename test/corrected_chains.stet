// Times the promotion of a long chain of trials that has failed, and is begun again with one value
// corrected. Nothing can be taken back meanwhile.
import error
import probation { Probation, Proposal, TrialId }

const length = 1_000
const start = Moment.epoch()

type Shape =
  | line     // Each has a new field, and builds on the last.
  | shingle  // Each has a new field, and overrides the last one's.
  | pile     // They all set one field.

// How the trials get their ping.
type Way = one_report | last_to_first | first_to_last

// Returns the proposal that comes after this many others, in a chain that starts at this id.
fn link(shape: Shape, first: Int, count: Int, value: Int) -> Proposal<Int> {
  empty = Proposal<Int>.new(["ping"], 60s)
  proposal = empty.set("f{count}", value)
  match shape {
    :pile => empty.set("f0", value * length + count)
    :line | :shingle if count == 0 => proposal
    :line => proposal.building_on(TrialId(first + count - 1))
    :shingle => proposal.set("f{count - 1}", 0)
  }
}

fn failed_chain(shape: Shape) -> Probation<Int> {
  var state = Probation<Int>.new(Map())
  for count in 0..length { _ = state.begin(link(shape, 1, count, 1), start) }
  state.advance(start + 60s)
  state
}

// The trials that don't have the corrected value in effect are retries.
fn begin_again(take state: Probation<Int>, shape: Shape, corrected: Int) -> Probation<Int> {
  for count in 0..length {
    proposal = link(shape, length + 1, count, if count == corrected { 2 } else { 1 })
    is_retry = not has_value_of(shape, count, corrected)
    _ = state.begin(if is_retry { proposal.as_retry() } else { proposal }, start + 100s)
  }

  _ = state.take_events()
  state
}

// Whether the first of these links runs with the value that the second sets.
fn has_value_of(shape: Shape, count: Int, other: Int) -> Bool {
  if shape is :line { count >= other } else { count == other }
}

fn time_promotion(take state: Probation<Int>, shape: Shape, corrected: Int, way: Way) {
  ids = state.trials.map(trial => trial.id)
  remaining = state.failures
    .map(failure => failure.trial)
    .filter(id => has_value_of(shape, Int(id) - 1, corrected))

  now = start + 101s
  started = Clock.monotonic()
  match way {
    :one_report => state.report(state.start_probe("ping"), :healthy, now)
    :last_to_first => for id in reverse ids { _ = state.confirm(id, "ping", now) }
    :first_to_last => for id in ids { _ = state.confirm(id, "ping", now) }
  }

  time = Clock.monotonic() - started
  Console.print("{shape}, link {corrected} corrected, {way}: {time}")

  if state.take_events().count(event => event.verdict == :promoted) != length
      or state.failures.map(failure => failure.trial) != remaining {
    fail error.other("the wrong trials were promoted or remembered")
  }

  if time >= 1s { fail error.other("the promotion was too slow") }
}

fn main() {
  for shape in Shape.all {
    failed = failed_chain(shape)
    if failed.failures.size != length { fail error.other("the chain wasn't remembered") }
    for corrected in [0, length / 2, length - 1] {
      state = begin_again(copy failed, shape, corrected)
      for way in Way.all {
        // A report isn't a pass for a trial that's overridden.
        if shape is :line or way is not :one_report {
          time_promotion(copy state, shape, corrected, way)
        }
      }
    }
  }
}

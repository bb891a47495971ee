// Times the promotion of a long chain of trials that has failed, and is begun again with one value
// corrected. Nothing can be taken back meanwhile.
import error
import probation { Probation }
import ./helpers/chains { Shape, length, link }

const start = Moment.epoch()

// How the trials get their ping.
type Way = one_report | last_to_first | first_to_last

fn failed_chain(shape: Shape) -> Probation<Int> {
  var state = Probation<Int>.new(Map())
  for count in 0..length { _ = state.begin(link(shape, count), start) }
  state.advance(start + 60s)
  state
}

// The trials that don't have the corrected value in effect are retries.
fn begin_again(take state: Probation<Int>, shape: Shape, corrected: Int) -> Probation<Int> {
  for count in 0..length {
    proposal = link(shape, count, first: length + 1, value: if count == corrected { 2 } else { 1 })
    is_retry = not has_value_of(shape, count, corrected)
    _ = state.begin(if is_retry { proposal.as_retry() } else { proposal }, start + 100s)
  }

  _ = state.take_events()
  state
}

// Whether the first of these links runs with the value that the second sets.
fn has_value_of(shape: Shape, count: Int, other: Int) -> Bool {
  if shape is :line { count >= other } else { count == other }
}

fn time_promotion(take state: Probation<Int>, shape: Shape, corrected: Int, way: Way) {
  ids = state.trials.map(trial => trial.id)
  remaining = state.failures
    .map(failure => failure.trial)
    .filter(id => has_value_of(shape, Int(id) - 1, corrected))

  now = start + 101s
  started = Clock.monotonic()
  match way {
    :one_report => state.report(state.start_probe("ping"), :healthy, now)
    :last_to_first => for id in reverse ids { _ = state.confirm(id, "ping", now) }
    :first_to_last => for id in ids { _ = state.confirm(id, "ping", now) }
  }

  time = Clock.monotonic() - started
  Console.print("{shape}, link {corrected} corrected, {way}: {time}")

  if state.take_events().count(event => event.verdict == :promoted) != length
      or state.failures.map(failure => failure.trial) != remaining {
    fail error.other("the wrong trials were promoted or remembered")
  }

  if time >= 1s { fail error.other("the promotion was too slow") }
}

fn main() {
  for shape in [Shape.line, :shingle, :pile] {
    failed = failed_chain(shape)
    if failed.failures.size != length { fail error.other("the chain wasn't remembered") }
    for corrected in [0, length / 2, length - 1] {
      state = begin_again(copy failed, shape, corrected)
      for way in Way.all {
        // A report isn't a pass for a trial that's overridden.
        if shape is :line or way is not :one_report {
          time_promotion(copy state, shape, corrected, way)
        }
      }
    }
  }
}

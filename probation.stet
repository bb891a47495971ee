// Applies changes to a program's settings provisionally, and takes them back unless they're
// confirmed in time.
//
// The package reads no clock and no file. The caller passes the time to each call, and afterward
// puts `settings()` into effect. Each call that takes the time reverts whatever is overdue. So even
// one that refuses may have changed the settings, which is why refusals are returned, and aren't
// failures that would skip the caller's next step.

pub module

part parts/edits
part parts/trials
part parts/starting
part parts/ending
part parts/verdicts
part parts/failures
part parts/health
part parts/runs
part parts/messages

// These have the spec functions that the claims are written in. The code doesn't call them.
part specs/trials, specs/failures, specs/health, specs/runs

part proofs/lemmas

import json { Json }
import time

must only panic explicitly

// Settings are named fields, whose values are of the caller's type.
pub type Probation<Value: Owned + Copy + Equal> {
  // The settings to fall back on, which have only confirmed changes.
  pub readonly known_good: Map<Text, Value>,

  // The trials that are neither promoted nor reverted, oldest first.
  pub readonly trials: List<Trial<Value>>,

  // The combinations that are refused unless a proposal is marked as a retry, oldest first.
  pub readonly failures: List<Failure<Value>>,

  record: Record,
  next_id: Size,

  // The time that was last passed in, which shows when the clock has been set back.
  last_time: Moment?,

  // How many health reports have been passed in. They're numbered from 1, to tell which of them
  // came before a probe.
  reports: Size = 0,
}
  // allow(slow-guard): Few trials are open at once, and the state comes from the program's own file.
  claim every j in 0..@trials.size {
    every i in 0..j { @trials[i].id < @trials[j].id }
  }
  claim every trial in @trials {
    every parent in trial.builds_on { parent < trial.id }
  }
  claim every trial in @trials {
    Int(trial.id) < @next_id and not @record.verdicts.has(trial.id)
  }
  claim every id, _ in @record.verdicts { Int(id) < @next_id }

  // Nothing that's built on a reverted trial is still in effect.
  claim every trial in @trials {
    every parent in trial.builds_on { not @record.is_reverted(parent) }
  }

  // No unconfirmed trial has outlived its deadline.
  claim every trial in @trials {
    @last_time is some(last)
      and (last < trial.deadline or every name in trial.needs { trial.confirmed.has(name) })
  }

  // Only a confirmation or a health report can change the known good settings, or confirm anything.
  claim every pub method except [confirm, report] {
    identical(@known_good, old @known_good) and confirms_nothing(old @trials, @trials)
  }

  // No trial disappears without a verdict.
  claim every pub method {
    every was in old @trials { is_open(@trials, was.id) or @record.verdicts.has(was.id) }
  }
  claim every pub method except [confirm, report] {
    every was in old @trials { not @record.is_promoted(was.id) }
  }

  claim every pub method { keeps_proposals(old self, self) }
  claim every pub method except [set_time_left] { keeps_deadlines(old self, self) }
  claim every pub method except [restart] { spends_no_restart(old @trials, @trials) }
  claim every pub method except [begin] { @next_id == old @next_id }
  claim every pub method { notes_overrides(old self, self) }
  claim every pub method except [report] { @reports == old @reports }
  claim every pub method except [report, restart, set_time_left] { keeps_tallies(old self, self) }
  claim every pub method { revives_nothing(old self, self) }
  claim every pub method except [forget_verdicts] {
    every id, verdict in old @record.verdicts { @record.verdicts.get(id) == verdict }
  }

  // A trial that fails is remembered, unless its combination is known to be good or has been
  // cleared. `report` makes this claim and the next itself, for all but the trials that it excuses.
  claim every pub method except [report] {
    every was in old @trials {
      if @record.has_failed(was.id) { @remembers(old self, was) }
    }
  }

  // So are the values that it was running with. If the call reverts overdue trials first, this only
  // speaks for those, since the settings change before it gets to any others.
  claim every pub method except [report] {
    every was in old @trials {
      if @record.has_failed_first(was.id, old @trials) {
        @accounts_for_latest(old self, was) or @has_cleared_latest(old self, was)
      }
    }
  }

  // A failure is remembered until it's forgotten or confirmed to work, and no longer.
  claim every pub method except [forget_failures] { @keeps_uncleared(old @failures, old @trials) }
  claim every pub method {
    if (old self).spares_known_good() { @spares_known_good() }
  }
  claim every pub method {
    every failure in @failures { not @has_cleared(old @trials, failure.combination) }
  }
  claim every pub method { invents_no_failure(old self, self) }

// Save the whole of it, with `json.encode`, before acting on what a call did. Its fields have no
// defaults, so that a damaged file is rejected, and isn't read as having no trials. Only those that
// earlier versions didn't save have one.
pub Probation<Value: Owned + Copy + Equal + Json> is Json {
  is_saved = true
  omits_defaults = true
}

// What came of a proposal.
pub type Start = started(TrialId) | refused(Refusal)

pub type Refusal =
  | no_changes
  | no_confirmations
  | no_time
  | impossible_terms(Text)  // Its terms for this check can't be met.
  | not_comparable(Text)    // Its value for this field doesn't equal itself, as with a NaN.
  | missing_base(TrialId)   // It builds on this trial, which was reverted or is unknown.
  | failed_before(TrialId)  // It would bring back the combination that this trial failed with.

// What came of a confirmation.
pub type Receipt =
  | accepted         // It counted, or it had been counted before.
  | too_late(Cause)  // The trial has been reverted, and stays so.
  | not_asked        // The trial has no confirmation of that name.
  | needs_reports    // It takes several passes or a soak, so only health reports can give it.
  | unknown_trial

// What came of giving a trial a new time left.
pub type TimeReceipt =
  | accepted         // Its deadline has moved.
  | too_late(Cause)  // The trial has been reverted, and stays so.
  | no_deadline      // It's promoted, or has all its confirmations.
  | no_time          // The time left is zero or negative.
  | unknown_trial

// Starts from settings that are known to work.
pub fn Probation.new(take known_good: Map<Text, Value>) -> Probation<Value> {
  claim identical(result.known_good, old known_good)
  claim result.trials.is_empty() and result.failures.is_empty()

  record = Record { verdicts: Map(), unreported: [] }
  Probation { known_good, trials: [], failures: [], record, next_id: 1, last_time: none }
}

// Returns the settings to run with: the known good ones, with each open trial applied in turn.
pub fn Probation.settings(self) -> Map<Text, Value> {
  claim is_layered(result, @known_good, @trials)
  claim every field: Text {
    is_in_effect(@known_good, @trials, field, value_of(result, field))
  }

  claim every trial in @trials {
    is_overridden(@trials, trial) or shows_all(result, trial.changes)
  }

  var settings = copy @known_good
  for at, trial in @trials {
    invariant is_layered(settings, @known_good, @trials[..at])
    invariant every field: Text {
      is_in_effect(@known_good, @trials[..at], field, value_of(settings, field))
    }

    apply(edit settings, trial.changes)
  }

  settings
}

// Puts a change on trial. It builds on the trials that it names, on each open trial that touches
// one of the same fields, and on any that keep it from completing a failed combination.
pub fn Probation.begin(edit self, proposal: Proposal<Value>, now: Moment) -> Start {
  claim @last_time == now
  claim @record.reverts_overdue(old @trials, now)
  claim @next_id == old @next_id + if result is :started(_) { 1 } else { 0 }
  claim if result is :started(id) { Int(id) == old @next_id and @has_started(id, proposal, now) }
  claim if result is :started(_) { @has_sound_bases_and_terms(proposal) }
  claim if result is :started(_) and not proposal.is_retry { @repeats_no_failure(proposal.changes) }
  claim if result is :refused(reason) {
    only_reverted(old self, self) and @is_true_refusal(reason, proposal, now)
  }

  @advance(now)
  if @refusal(proposal, now) is some(reason) { return :refused(reason) }

  parents = @parents_for(proposal)
  id = TrialId(@next_id)
  spec earlier = @trials
  @open(Trial {
    id,
    changes: proposal.changes,
    deadline: now + proposal.time_limit,
    restarts_left: proposal.restarts_allowed,
    needs: proposal.needs,
    terms: proposal.terms,
    confirmed: Set(),
    builds_on: parents.keys(),
    combination: @combination(proposal.changes, parents),
    last_overridden_by: none,
  })

  // Opening a trial leaves the values of those under it as they were.
  prove every field: Text {
    every value: Edit<Value> {
      is_in_effect(@known_good, @trials[..@trials.size - 1], field, value)
        == is_in_effect(@known_good, earlier, field, value)
    }
  }

  prove every field: Text {
    every value: Edit<Value> {
      if not proposal.changes.has(field) and is_in_effect(@known_good, @trials, field, value) {
        is_in_effect(@known_good, @trials[..@trials.size - 1], field, value)
      }
    }
  }

  :started(id)
}

// Gives a trial one of its confirmations. It's promoted once it has them all, and everything that
// it's built on has been promoted.
pub fn Probation.confirm(edit self, id: TrialId, name: Str, now: Moment) -> Receipt {
  spec is_asked = any trial in old @trials { trial.id == id and trial.needs.has(name) }
  spec is_reserved = any trial in old @trials { trial.id == id and awaits_run(trial, name) }

  claim @last_time == now
  claim gained_promoted(old @known_good, @known_good, old @trials, @record)
  claim @record.reverts_overdue(old @trials, now)
  claim every trial in @trials {
    any was in old @trials {
      is_credited(was, trial, name, was.id == id and was.needs.has(name) and not is_reserved)
    }
  }

  claim every trial in old @trials {
    if @record.is_promoted(trial.id) {
      has_all(trial, name, trial.id == id and now < trial.deadline) and @is_clear_under(trial)
    }
  }

  claim if is_asked and not is_reserved and not @record.is_reverted(id) {
    result == :accepted and every trial in old @trials {
      if has_all(trial, name, trial.id == id and now < trial.deadline) and @is_clear_under(trial) {
        @record.is_promoted(trial.id)
      }
    }
  }

  // A confirmation for a reverted trial is turned away, and does nothing.
  claim (result is :too_late(_)) == @record.is_reverted(id)
  claim match result {
    :accepted => not is_reserved and (is_asked or @record.is_promoted(id))
    :too_late(cause) => @record.cause_of(id) == cause
    :not_asked => is_open(@trials, id) and not is_asked
    :needs_reports => is_open(@trials, id) and is_asked and is_reserved
    :unknown_trial => not is_open(@trials, id) and not @record.verdicts.has(id)
  }

  claim if result is not :accepted { only_reverted(old self, self) }

  @advance(now)
  spec advanced = self
  proof advance_keeps_the_rest(old self, advanced, now)

  trial = @trials.first_where(trial => trial.id == id) else {
    return match @record.verdicts.get(id) {
      some(:promoted) => :accepted
      some(:reverted(cause)) => :too_late(cause)
      none => :unknown_trial
    }
  }

  if not trial.needs.has(name) { return :not_asked }
  if trial.terms_for(name).needs_reports() and not trial.confirmed.has(name) {
    return :needs_reports
  }

  @accept(Set.of([id]), name)
  proof promotion_after_advance(old self, advanced, self)
  :accepted
}

// Moves the deadline of a trial that's waiting for a confirmation to this long after `now`, whether
// that's later or sooner than it was. Nothing else about the trial changes.
pub fn Probation.set_time_left(
  edit self,
  id: TrialId,
  time_left: Duration,
  now: Moment,
) -> TimeReceipt {
  claim @last_time == now
  claim @record.reverts_overdue(old @trials, now)
  claim match result {
    :accepted => is_waiting(@trials, id) and time_left > 0s
    :too_late(cause) => @record.cause_of(id) == cause
    :no_deadline =>
      @record.is_promoted(id) or (is_open(@trials, id) and not is_waiting(@trials, id))
    :no_time => is_waiting(@trials, id) and time_left <= 0s
    :unknown_trial => not is_open(@trials, id) and not @record.verdicts.has(id)
  }

  // Only this trial's deadline moves, and only if that's accepted. The others just follow the
  // clock.
  claim if result is not :accepted { only_reverted(old self, self) }
  claim every trial in @trials {
    any was in old @trials {
      deadline = was.deadline - setback(old @last_time, now)
      if trial.id == id and result is :accepted {
        trial.deadline == now + time_left and is_moved(was, trial, trial.deadline - deadline)
      } else {
        identical(trial, Trial { ..was, deadline })
      }
    }
  }

  // Moving a deadline neither adds to a soak nor takes from it.
  claim every trial in @trials {
    every was in old @trials {
      if trial.id == was.id { keeps_spans(was, trial) }
    }
  }

  @advance(now)
  edit trial = @trials.first_where(trial => trial.id == id) else {
    return match @record.verdicts.get(id) {
      some(:promoted) => :no_deadline
      some(:reverted(cause)) => :too_late(cause)
      none => :unknown_trial
    }
  }

  if trial.is_confirmed() { return :no_deadline }
  if time_left <= 0s { return :no_time }
  trial.move_deadline(now + time_left)
  :accepted
}

// Reverts a trial because it turned out to be bad, and returns its status. A trial that has already
// ended stays as it is, so to undo a promoted change, begin a new trial.
pub fn Probation.reject(edit self, id: TrialId, now: Moment) -> Status {
  claim result == @status(id)
  claim only_reverted(old self, self) and @last_time == now
  claim @record.reverts_overdue_and(id, :rejected, old @trials, now)

  @advance(now)
  @revert_failed(Map.of_pairs([(id, Cause.rejected)]), now)
  @status(id)
}

// Like `reject`, for a trial that's just no longer wanted, and so isn't remembered as a failure.
pub fn Probation.cancel(edit self, id: TrialId, now: Moment) -> Status {
  claim result == @status(id)
  claim only_reverted(old self, self) and @last_time == now
  claim @record.reverts_overdue_and(id, :canceled, old @trials, now)

  @advance(now)
  @revert(Map.of_pairs([(id, Cause.canceled)]))
  @status(id)
}

// Reverts each trial whose deadline has come before its last confirmation.
pub fn Probation.advance(edit self, now: Moment) {
  claim only_reverted(old self, self) and @last_time == now
  claim @record.reverts_overdue(old @trials, now)
  claim any trial in old @trials { is_late(trial, now) }
    or every trial in old @trials { not @record.is_reverted(trial.id) }

  claim forgets_nothing(old @failures, @failures) and @accounts_for_expired(old self)
  claim @record.has_any_expired(old @trials) or runs_as_before(old self, self)

  overdue = culprits_among(@trials, trial => if trial.is_overdue(now) { :expired } else { none })
  @revert_failed(overdue, now)
  @follow_clock(now)
}

// Call this first, each time that the program starts again. A trial may be the reason, so each
// unconfirmed one is reverted and remembered, unless it has both time and a restart to spare.
// Every run of passes ends, since nothing was checked while the program was down.
//
// The overdue trials don't go first here, since they were still running when the program went down.
pub fn Probation.restart(edit self, now: Moment) {
  claim @last_time == now
  claim every trial in old @trials {
    @record.is_fair_to(
      trial,
      is_late(trial, now) or (lacks_confirmation(trial) and trial.restarts_left == 0),
    )
  }

  claim every trial in old @trials {
    if is_late(trial, now) {
      @record.cause_of(trial.id) == Cause.expired
    } else if lacks_confirmation(trial) and trial.restarts_left == 0 {
      @record.cause_of(trial.id) == Cause.restarted
    } else {
      not @record.is_reverted(trial.id) or @record.has_fallen(trial)
    }
  }

  claim every trial in @trials {
    any was in old @trials {
      was.id == trial.id and trial.restarts_left == max(was.restarts_left - 1, 0)
    }
  }

  claim every trial in @trials {
    any was in old @trials { was.id == trial.id and has_lost_runs(was, trial) }
  }

  // However long the program was down, a change with no restart to spare is remembered, both as it
  // began and as it was running.
  claim every was in old @trials {
    if lacks_confirmation(was) and was.restarts_left == 0 {
      @accounts_for(was.combination) and @accounts_for_latest(old self, was)
    }
  }

  @revert_failed(culprits_among(@trials, trial => trial.fault_at_restart(now)), now)
  @follow_clock(now)
  for edit trial in @trials {
    if trial.restarts_left > 0 { trial.restarts_left -= 1 }
    trial.end_runs()
  }
}

// Returns when `advance` next has to be called, or none if no trial is open.
pub fn Probation.next_deadline(self) -> Moment? {
  claim every trial in @trials {
    if lacks_confirmation(trial) { result is some(next) and next <= trial.deadline }
  }

  claim if result is some(next) {
    any trial in @trials { lacks_confirmation(trial) and trial.deadline == next }
  }

  @trials.filter_map(trial => if trial.is_confirmed() { none } else { trial.deadline }).min()
}

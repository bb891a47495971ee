// The steps that bring trials to an end, by a revert or a promotion.
part of probation

// If the clock has been set back, the deadlines go back with it. Otherwise a change that broke the
// clock, or a device that boots in 1970, could keep a bad trial in effect for years.
fn Probation.follow_clock(edit self, now: Moment) {
  proved require every trial in @trials { not is_late(trial, now) }
  claim identical(self, Probation { ..old self, trials: @trials, last_time: now })
  claim @trials.size == old @trials.size
  claim every i, trial in @trials { is_untouched((old @trials)[i], trial) }
  claim every i, trial in @trials {
    trial.deadline == (old @trials)[i].deadline - setback(old @last_time, now)
  }

  claim runs_as_before(old self, self)

  if @last_time is some(last) and now < last {
    for edit trial in @trials { trial.deadline -= last - now }
  }

  @last_time = now
}

// Only the culprits are remembered as failures. What's built on them may be sound.
fn Probation.revert_failed(edit self, culprits: Causes, now: Moment) {
  claim reverts_just(old self, self, culprits)
  claim forgets_nothing(old @failures, @failures)
  claim blames_only(old @failures, @failures, old @trials, culprits, now)
  claim if (old self).spares_known_good() { @spares_known_good() }
  claim every trial in old @trials {
    if culprits.has(trial.id) {
      @accounts_for(trial.combination) and @accounts_for_latest(old self, trial)
    }
  }

  @blame(culprits, now)
  @revert(culprits)
}

// Reverts the culprits, and everything that's built on them.
fn Probation.revert(edit self, culprits: Causes) {
  claim reverts_just(old self, self, culprits) and identical(@failures, old @failures)

  // Every call comes through here, and most have nothing to revert.
  if culprits.is_empty() { return }

  falling = with_dependents(@trials, culprits)
  @record.add_reverts(falling)
  @trials.retain(trial => not falling.has(trial.id))
}

// Gives these trials a confirmation, and promotes whatever that makes ready.
fn Probation.accept(edit self, ids: Set<TrialId>, name: Str) {
  claim only_promoted(old self, self) and @has_credited(old @trials, ids, name)

  @credit(ids, name)
  @promote()
}

fn Probation.credit(edit self, ids: Set<TrialId>, name: Str) {
  claim identical(self, Probation { ..old self, trials: @trials })
    and @trials.size == old @trials.size
  claim every i, trial in @trials {
    is_credited((old @trials)[i], trial, name, ids.has(trial.id))
      and trial.deadline == (old @trials)[i].deadline
  }

  for edit trial in @trials {
    if ids.has(trial.id) { trial.confirmed.add(name) }
  }
}

// Moves each trial that has nothing left to wait for into the known good settings.
fn Probation.promote(edit self) {
  claim only_promoted(old self, self) and are_among(@trials, old @trials)
  claim every trial in old @trials {
    @record.is_promoted(trial.id) == (not lacks_confirmation(trial) and @is_clear_under(trial))
  }

  waiting = still_waiting(@trials)
  for at, trial in @trials {
    invariant every id: TrialId {
      if is_open(@trials[..at], id) and not waiting.has(id) {
        @record.is_promoted(id)
      } else {
        @record.verdicts.get(id) == (old @record.verdicts).get(id)
      }
    }

    invariant gained_promoted(old @known_good, @known_good, @trials[..at], @record)

    if waiting.has(trial.id) { continue }
    apply(edit @known_good, trial.changes)
    @record.add(trial.id, :promoted)
  }

  // Usually they all go, and then they needn't be copied.
  promoted = if waiting.is_empty() {
    @trials.take()
  } else {
    @trials.filter(trial => not waiting.has(trial.id))
  }

  @trials.retain(trial => waiting.has(trial.id))
  @pardon(promoted)
  proof clears_alike(self, promoted, old @trials)
}

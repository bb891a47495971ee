// Spec functions for the claims about health reports.
//
// One whose name ends in `_spec` says what the code's function of that name has to answer. Neither
// calls the other, so that one slip can't change both.
part of probation

// Whether the first trial is the later one, and gives one of the other's fields another value.
internal spec fn overrides_spec<Value: Owned>(later: Trial<Value>, trial: Trial<Value>) -> Bool {
  later.id > trial.id and any field, change in trial.changes {
    later.changes.get(field) is some(other) and not identical(other, change)
  }
}

internal spec fn is_overridden<Value: Owned>(trials: [Trial<Value>], trial: Trial<Value>) -> Bool {
  any later in trials { overrides_spec(later, trial) }
}

// Whether a trial had begun before the probe did, and needs a confirmation of the check's name.
spec fn Probe.concerns_spec<Value: Owned>(self, trial: Trial<Value>) -> Bool {
  trial.id < @next_id and any name in trial.needs { name == @check }
}

// Whether, besides, the trial wasn't overridden when the probe began, and hasn't been since.
internal spec fn Probe.vouches_for_spec<Value: Owned>(self, trial: Trial<Value>) -> Bool {
  @concerns_spec(trial) and not @overridden.has(trial.id) and match trial.last_overridden_by {
    some(later) => later < @next_id
    none => true
  }
}

// Whether a trial had begun before the probe did, and wasn't overridden at that time.
internal spec fn Probe.saw_running(self, id: TrialId) -> Bool {
  id < @next_id and not @overridden.has(id)
}

// Whether a trial had begun before the probe did, and overrides this one, which it's built on.
spec fn Probe.saw_override<Value: Owned>(self, trial: Trial<Value>, under: Trial<Value>) -> Bool {
  trial.id < @next_id and trial.builds_on.has(under.id) and overrides_spec(trial, under)
}

// Whether the probe condemns a trial, or doesn't concern it and saw it override one of the
// suspects.
spec fn Probe.is_suspect<Value: Owned>(
  self,
  trial: Trial<Value>,
  trials: [Trial<Value>],
  suspects: Causes,
) -> Bool {
  if @concerns_spec(trial) { return @condemns(trial) }
  any under in trials { suspects.has(under.id) and @saw_override(trial, under) }
}

// Whether the probe condemns a trial, or doesn't concern it and saw it override one that's now
// reverted as unhealthy.
spec fn Probe.reaches<Value: Owned>(
  self,
  trial: Trial<Value>,
  trials: [Trial<Value>],
  record: Record,
) -> Bool {
  if @concerns_spec(trial) { return @condemns(trial) }
  any under in trials {
    record.is_unhealthy(under.id) and @saw_override(trial, under)
  }
}

spec fn Record.is_unhealthy(self, id: TrialId) -> Bool { @cause_of(id) is some(:unhealthy(_)) }

// Whether a trial was overridden when the probe began, or when that of one of its misses in a row
// did.
spec fn Probe.excuses_spec<Value: Owned>(self, trial: Trial<Value>) -> Bool {
  @overridden.has(trial.id) or tally_of(trial, @check).was_overridden
}

// Whether such a trial is now reverted as unhealthy.
internal spec fn Probation.is_excused(self, trial: Trial<Value>, probe: Probe) -> Bool {
  @record.is_unhealthy(trial.id) and probe.excuses_spec(trial)
}

// Whether each trial has noted the new trial that overrides it, if there is one, and no other.
spec fn notes_overrides<Value: Owned + Copy + Equal>(
  before: Probation<Value>,
  after: Probation<Value>,
) -> Bool {
  every trial in after.trials {
    if after.trials.last() is some(newest)
        and Int(newest.id) >= before.next_id
        and overrides_spec(newest, trial) {
      trial.last_overridden_by == newest.id
    } else if Int(trial.id) >= before.next_id {
      trial.last_overridden_by is none
    } else {
      any was in before.trials {
        was.id == trial.id and was.last_overridden_by == trial.last_overridden_by
      }
    }
  }
}

internal spec fn Probation.has_given(self, probe: Probe) -> Bool { Int(probe.next_id) <= @next_id }

// Whether just the trials that a failed check reaches, and those built on them, are reverted, and
// the others are as they were.
spec fn Probation.reverts_just_suspects(self, before: Probation<Value>, probe: Probe) -> Bool {
  only_reverted(before, self)
    and @last_time == before.last_time
    and are_among(@trials, before.trials)
    and (every trial in before.trials { @record.is_fair_to(trial, probe.condemns(trial)) })
    and every trial in before.trials {
      if probe.reaches(trial, before.trials, @record) {
        @record.cause_of(trial.id) == Cause.unhealthy(probe.check)
      } else {
        not @record.is_reverted(trial.id) or @record.has_fallen(trial)
      }
    }
}

// Whether the only change to the failures is that each unhealthy trial with no excuse is
// remembered.
spec fn Probation.blames_just_unexcused(
  self,
  before: Probation<Value>,
  probe: Probe,
  now: Moment,
) -> Bool {
  forgets_nothing(before.failures, @failures)
    and (if before.spares_known_good() { @spares_known_good() })
    and (every failure in @failures {
      (any earlier in before.failures { identical(failure, earlier) })
        or (failure.cause == Cause.unhealthy(probe.check)
          and @record.cause_of(failure.trial) == failure.cause
          and failure.at == now
          and probe.saw_running(failure.trial)
          and any trial in before.trials {
            is_failure_of(failure, trial) and not probe.excuses_spec(trial)
          })
    })
    and every trial in before.trials {
      if @record.is_unhealthy(trial.id) and not probe.excuses_spec(trial) {
        @accounts_for(trial.combination) and @accounts_for_latest(before, trial)
      }
    }
}

// The rest are what `report` promises.

// Whether just the overdue trials, those that an unhealthy report condemns, and those built on
// either are reverted, each with its true cause.
spec fn Record.reverts_overdue_and_unhealthy<Value: Owned>(
  self,
  trials: [Trial<Value>],
  probe: Probe,
  health: Health,
  now: Moment,
) -> Bool {
  is_healthy = health == :healthy
  (every trial in trials {
    @is_fair_to(trial, is_late(trial, now) or (not is_healthy and probe.condemns(trial)))
  })
    and every trial in trials {
      is_reached = not is_healthy and probe.reaches(trial, trials, self)
      @has_true_cause(trial, trials, now, if is_reached { :unhealthy(probe.check) } else { none })
    }
}

// Whether each open trial has counted the report, and has gained the confirmation just if that was
// the pass that completed its run.
spec fn Probation.credits_and_counts(
  self,
  earlier: [Trial<Value>],
  probe: Probe,
  health: Health,
  now: Moment,
) -> Bool {
  every trial in @trials {
    any was in earlier {
      is_credited(
        Trial { ..was, tallies: trial.tallies },
        trial,
        probe.check,
        health == :healthy and probe.completes(was, trial.deadline - now),
      ) and probe.is_counted(was, trial, health, @reports, now)
    }
  }
}

// Whether just those trials are promoted that a healthy report has left with every confirmation in
// time, and with nothing open or reverted under them.
spec fn Probation.promotes_just_ready(
  self,
  before: Probation<Value>,
  probe: Probe,
  health: Health,
  now: Moment,
) -> Bool {
  every trial in before.trials {
    is_earned = probe.completes(trial, before.time_left(trial, now)) and now < trial.deadline
    @record.is_promoted(trial.id)
      == (health == :healthy and has_all(trial, probe.check, is_earned) and @is_clear_under(trial))
  }
}

// Whether the check isn't held against a trial that was overridden when it began, nor against one
// that was overridden for an earlier miss in the row.
spec fn Probation.blames_only_running(self, before: Probation<Value>, probe: Probe) -> Bool {
  every failure in @failures {
    (any earlier in before.failures { identical(failure, earlier) })
      or failure.cause == Cause.expired
      or (probe.saw_running(failure.trial)
        and any was in before.trials { was.id == failure.trial and not probe.excuses_spec(was) })
  }
}

// Whether no miss that was allowed for has made a trial unhealthy, or got it barred.
spec fn Probation.forgives_allowed_misses(
  self,
  before: Probation<Value>,
  probe: Probe,
  now: Moment,
) -> Bool {
  every was in before.trials {
    if was.needs.has(probe.check)
        and tally_of(was, probe.check).misses < terms_of(was, probe.check).misses {
      not @record.is_unhealthy(was.id) and every failure in @failures {
        failure.trial != was.id
          or is_late(was, now)
          or any earlier in before.failures { identical(failure, earlier) }
      }
    }
  }
}

// Whether each trial that has failed without an excuse is remembered, just as in any other call.
spec fn Probation.remembers_all_but_excused(self, before: Probation<Value>, probe: Probe) -> Bool {
  (every was in before.trials {
    if @record.has_failed(was.id) and not @is_excused(was, probe) { @remembers(before, was) }
  })
    and every was in before.trials {
      if @record.has_failed_first(was.id, before.trials) and not @is_excused(was, probe) {
        @accounts_for_latest(before, was) or @has_cleared_latest(before, was)
      }
    }
}

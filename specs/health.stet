// Spec functions for the claims about health reports.
//
// One whose name ends in `_spec` says what the code's function of that name has to answer. Neither
// calls the other, so that one slip can't change both.
part of probation

// Whether the first trial is the later one, and gives one of the other's fields another value.
spec fn overrides_spec<Value: Owned>(later: Trial<Value>, trial: Trial<Value>) -> Bool {
  later.id > trial.id and any field, change in trial.changes {
    later.changes.get(field) is some(other) and not identical(other, change)
  }
}

internal spec fn is_overridden<Value: Owned>(trials: [Trial<Value>], trial: Trial<Value>) -> Bool {
  any later in trials { overrides_spec(later, trial) }
}

// Whether a trial had begun before the probe did, and needs a confirmation of the check's name.
spec fn Probe.concerns_spec<Value: Owned>(self, trial: Trial<Value>) -> Bool {
  trial.id < @next_id and any name in trial.needs { name == @check }
}

// Whether, besides, the trial wasn't overridden when the probe began, and hasn't been since.
internal spec fn Probe.vouches_for_spec<Value: Owned>(self, trial: Trial<Value>) -> Bool {
  @concerns_spec(trial) and not @overridden.has(trial.id) and match trial.last_overridden_by {
    some(later) => later < @next_id
    none => true
  }
}

// Whether a trial had begun before the probe did, and wasn't overridden at that time.
internal spec fn Probe.saw_running(self, id: TrialId) -> Bool {
  id < @next_id and not @overridden.has(id)
}

// Whether a trial had begun before the probe did, and overrides this one, which it's built on.
spec fn Probe.saw_override<Value: Owned>(self, trial: Trial<Value>, under: Trial<Value>) -> Bool {
  trial.id < @next_id and trial.builds_on.has(under.id) and overrides_spec(trial, under)
}

// Whether the probe condemns a trial, or doesn't concern it and saw it override one of the
// suspects.
spec fn Probe.is_suspect<Value: Owned>(
  self,
  trial: Trial<Value>,
  trials: [Trial<Value>],
  suspects: Causes,
) -> Bool {
  if @concerns_spec(trial) { return @condemns(trial) }
  any under in trials { suspects.has(under.id) and @saw_override(trial, under) }
}

// Whether the probe condemns a trial, or doesn't concern it and saw it override one that's now
// reverted as unhealthy.
spec fn Probe.reaches<Value: Owned>(
  self,
  trial: Trial<Value>,
  trials: [Trial<Value>],
  record: Record,
) -> Bool {
  if @concerns_spec(trial) { return @condemns(trial) }
  any under in trials {
    record.is_unhealthy(under.id) and @saw_override(trial, under)
  }
}

spec fn Record.is_unhealthy(self, id: TrialId) -> Bool { @cause_of(id) is some(:unhealthy(_)) }

// Whether a trial was overridden when the probe began, or when that of one of its misses in a row
// did.
spec fn Probe.excuses_spec<Value: Owned>(self, trial: Trial<Value>) -> Bool {
  @overridden.has(trial.id) or tally_of(trial, @check).was_overridden
}

// Whether such a trial is now reverted as unhealthy.
internal spec fn Probation.is_excused(self, trial: Trial<Value>, probe: Probe) -> Bool {
  @record.is_unhealthy(trial.id) and probe.excuses_spec(trial)
}

// Whether each trial has noted the new trial that overrides it, if there is one, and no other.
spec fn notes_overrides<Value: Owned + Copy + Equal>(
  before: Probation<Value>,
  after: Probation<Value>,
) -> Bool {
  every trial in after.trials {
    if after.trials.last() is some(newest)
        and Int(newest.id) >= before.next_id
        and overrides_spec(newest, trial) {
      trial.last_overridden_by == newest.id
    } else if Int(trial.id) >= before.next_id {
      trial.last_overridden_by is none
    } else {
      any was in before.trials {
        was.id == trial.id and was.last_overridden_by == trial.last_overridden_by
      }
    }
  }
}

internal spec fn Probation.has_given(self, probe: Probe) -> Bool { Int(probe.next_id) <= @next_id }

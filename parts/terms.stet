// The terms that the claims are written in. The code doesn't call them.
part of probation

spec fn is_open<Value: Owned>(trials: [Trial<Value>], id: TrialId) -> Bool {
  any trial in trials { trial.id == id }
}

spec fn is_in_order<Value: Owned>(trials: [Trial<Value>]) -> Bool {
  (every j in 0..trials.size {
    every i in 0..j { trials[i].id < trials[j].id }
  })
    and every trial in trials {
      every parent in trial.builds_on { parent < trial.id }
    }
}

spec fn lacks_confirmation<Value: Owned>(trial: Trial<Value>) -> Bool {
  any name in trial.needs { not trial.confirmed.has(name) }
}

spec fn is_late<Value: Owned>(trial: Trial<Value>, now: Moment) -> Bool {
  lacks_confirmation(trial) and now >= trial.deadline
}

spec fn Record.is_reverted(self, id: TrialId) -> Bool { @verdicts.get(id) is some(:reverted(_)) }

spec fn Record.is_promoted(self, id: TrialId) -> Bool { @verdicts.get(id) is some(:promoted) }

// Whether a trial is reverted exactly if it's at fault itself, or is built on one that's reverted.
spec fn Record.is_fair_to<Value: Owned>(self, trial: Trial<Value>, is_at_fault: Bool) -> Bool {
  @is_reverted(trial.id) == (is_at_fault or any parent in trial.builds_on { @is_reverted(parent) })
}

// Whether the only change to the open trials is that some were reverted.
spec fn only_reverted<Value: Owned + Copy + Equal>(
  before: Probation<Value>,
  after: Probation<Value>,
) -> Bool {
  identical(after.known_good, before.known_good)
    and after.next_id == before.next_id
    and (every trial in after.trials {
      any was in before.trials { is_untouched(was, trial) }
    })
    and (every was in before.trials {
      is_open(after.trials, was.id) or after.record.is_reverted(was.id)
    })
    and every id: TrialId {
      is_open(before.trials, id) or after.record.verdicts.get(id) == before.record.verdicts.get(id)
    }
}

spec fn is_untouched<Value: Owned>(before: Trial<Value>, after: Trial<Value>) -> Bool {
  identical(after, Trial { ..before, deadline: after.deadline })
    and after.deadline <= before.deadline
}

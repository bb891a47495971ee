// Spec functions for the claims about trials, their deadlines and the settings.
part of probation

internal spec fn is_open<Value: Owned>(trials: [Trial<Value>], id: TrialId) -> Bool {
  any trial in trials { trial.id == id }
}

spec fn is_in_order<Value: Owned>(trials: [Trial<Value>]) -> Bool {
  (every j in 0..trials.size {
    every i in 0..j { trials[i].id < trials[j].id }
  })
    and every trial in trials {
      every parent in trial.builds_on { parent < trial.id }
    }
}

spec fn lacks_confirmation<Value: Owned>(trial: Trial<Value>) -> Bool {
  any name in trial.needs { not trial.confirmed.has(name) }
}

spec fn is_waiting<Value: Owned>(trials: [Trial<Value>], id: TrialId) -> Bool {
  any trial in trials { trial.id == id and lacks_confirmation(trial) }
}

spec fn is_late<Value: Owned>(trial: Trial<Value>, now: Moment) -> Bool {
  lacks_confirmation(trial) and now >= trial.deadline
}

spec fn Record.is_reverted(self, id: TrialId) -> Bool { @verdicts.get(id) is some(:reverted(_)) }

spec fn Record.is_promoted(self, id: TrialId) -> Bool { @verdicts.get(id) is some(:promoted) }

// Whether a trial is reverted exactly if it's at fault itself, or is built on one that's reverted.
spec fn Record.is_fair_to<Value: Owned>(self, trial: Trial<Value>, is_at_fault: Bool) -> Bool {
  @is_reverted(trial.id) == (is_at_fault or any parent in trial.builds_on { @is_reverted(parent) })
}

spec fn Record.cause_of(self, id: TrialId) -> Cause? {
  if @verdicts.get(id) is some(:reverted(cause)) { cause } else { none }
}

// Whether a trial is recorded as having fallen with one that it's really built on.
spec fn Record.has_fallen<Value: Owned>(self, trial: Trial<Value>) -> Bool {
  @cause_of(trial.id) is some(:built_on(parent))
    and trial.builds_on.has(parent)
    and @is_reverted(parent)
}

// Whether a trial has the right cause, if it was reverted. `aim` is the cause that the call has for
// it, if any. Overdue trials go first, and may take it with them before the call gets that far.
spec fn Record.has_true_cause<Value: Owned>(
  self,
  trial: Trial<Value>,
  trials: [Trial<Value>],
  now: Moment,
  aim: Cause?,
) -> Bool {
  if is_late(trial, now) { return @cause_of(trial.id) == Cause.expired }

  @cause_of(trial.id) == aim
    or (@has_fallen(trial) and (aim is none or any other in trials { is_late(other, now) }))
}

// Whether just the overdue trials and those built on them are reverted, each with its true cause.
spec fn Record.reverts_overdue<Value: Owned>(self, trials: [Trial<Value>], now: Moment) -> Bool {
  (every trial in trials { @is_fair_to(trial, is_late(trial, now)) })
    and every trial in trials { @has_true_cause(trial, trials, now, none) }
}

// The same, for a call that also has this cause to revert one trial.
spec fn Record.reverts_overdue_and<Value: Owned>(
  self,
  id: TrialId,
  cause: Cause,
  trials: [Trial<Value>],
  now: Moment,
) -> Bool {
  (every trial in trials { @is_fair_to(trial, trial.id == id or is_late(trial, now)) })
    and every trial in trials {
      @has_true_cause(trial, trials, now, if trial.id == id { cause } else { none })
    }
}

// Whether just the culprits, each with its cause, and the trials built on them are reverted, and
// the others are as they were.
spec fn reverts_just<Value: Owned + Copy + Equal>(
  before: Probation<Value>,
  after: Probation<Value>,
  culprits: Causes,
) -> Bool {
  only_reverted(before, after)
    and after.last_time == before.last_time
    and are_among(after.trials, before.trials)
    and (if culprits.is_empty() { identical(after, before) })
    and (every trial in before.trials { after.record.is_fair_to(trial, culprits.has(trial.id)) })
    and every trial in before.trials {
      if culprits.get(trial.id) is some(cause) {
        after.record.cause_of(trial.id) == cause
      } else {
        not after.record.is_reverted(trial.id) or after.record.has_fallen(trial)
      }
    }
}

spec fn are_among<Value: Owned>(trials: [Trial<Value>], others: [Trial<Value>]) -> Bool {
  every trial in trials {
    any other in others { identical(trial, other) }
  }
}

// Whether each trial is either still open or promoted, and nothing else has changed but what
// follows from that: the known good settings have gained those changes, and cleared failures are
// forgotten.
spec fn only_promoted<Value: Owned + Copy + Equal>(
  before: Probation<Value>,
  after: Probation<Value>,
) -> Bool {
  after.next_id == before.next_id
    and after.last_time == before.last_time
    and after.reports == before.reports
    and gained_promoted(before.known_good, after.known_good, before.trials, after.record)
    and after.forgets_just_cleared(before.failures, before.trials)
    and (every trial in before.trials {
      is_open(after.trials, trial.id) != after.record.is_promoted(trial.id)
    })
    and every id: TrialId {
      is_open(before.trials, id) or after.record.verdicts.get(id) == before.record.verdicts.get(id)
    }
}

// Whether the only change to the open trials is that some were reverted.
spec fn only_reverted<Value: Owned + Copy + Equal>(
  before: Probation<Value>,
  after: Probation<Value>,
) -> Bool {
  identical(after.known_good, before.known_good)
    and after.next_id == before.next_id
    and after.reports == before.reports
    and (every trial in after.trials {
      any was in before.trials { is_untouched(was, trial) }
    })
    and (every was in before.trials {
      is_open(after.trials, was.id) or after.record.is_reverted(was.id)
    })
    and every id: TrialId {
      is_open(before.trials, id) or after.record.verdicts.get(id) == before.record.verdicts.get(id)
    }
}

spec fn is_untouched<Value: Owned>(before: Trial<Value>, after: Trial<Value>) -> Bool {
  identical(after, Trial { ..before, deadline: after.deadline })
    and after.deadline <= before.deadline
}

// Whether a field is as an edit would leave it.
internal spec fn shows<Value: Owned>(
  settings: Map<Text, Value>,
  field: Text,
  change: Edit<Value>,
) -> Bool {
  match change {
    :set(value) => settings.get(field) is some(found) and identical(found, value)
    :unset => not settings.has(field)
  }
}

internal spec fn shows_all<Value: Owned>(
  settings: Map<Text, Value>,
  changes: Map<Text, Edit<Value>>,
) -> Bool {
  every field, change in changes { shows(settings, field, change) }
}

internal spec fn value_of<Value: Owned>(settings: Map<Text, Value>, field: Text) -> Edit<Value> {
  if settings.get(field) is some(value) { :set(value) } else { :unset }
}

// Whether the known good settings have gained the changes of those trials that are now promoted,
// and nothing else. Where several of them touch a field, the latest wins.
spec fn gained_promoted<Value: Owned>(
  before: Map<Text, Value>,
  after: Map<Text, Value>,
  trials: [Trial<Value>],
  record: Record,
) -> Bool {
  (every field: Text {
    identical(after.get(field), before.get(field))
      or any trial in trials { record.is_promoted(trial.id) and trial.changes.has(field) }
  })
    and every trial in trials {
      every field, change in trial.changes {
        not record.is_promoted(trial.id) or shows(after, field, change) or any later in trials {
          later.id > trial.id and record.is_promoted(later.id) and later.changes.has(field)
        }
      }
    }
}

// Whether a trial has all its confirmations, counting this one if it's given.
spec fn has_all<Value: Owned>(trial: Trial<Value>, name: Str, is_given: Bool) -> Bool {
  every needed in trial.needs { trial.confirmed.has(needed) or (is_given and needed == name) }
}

// Whether none of the trials that this one is built on is open or reverted.
spec fn Probation.is_clear_under(self, trial: Trial<Value>) -> Bool {
  every parent in trial.builds_on {
    not is_open(@trials, parent) and not @record.is_reverted(parent)
  }
}

// Whether a trial has gained this confirmation if it's given, and no other.
spec fn is_credited<Value: Owned>(
  before: Trial<Value>,
  after: Trial<Value>,
  name: Str,
  is_given: Bool,
) -> Bool {
  identical(after, Trial { ..before, deadline: after.deadline, confirmed: after.confirmed })
    and after.deadline <= before.deadline
    and every other: Text {
      after.confirmed.has(other) == (before.confirmed.has(other) or (is_given and other == name))
    }
}

// Whether just the trials with these ids have gained a confirmation, and just those that are then
// ready have been promoted.
spec fn Probation.has_credited(
  self,
  earlier: [Trial<Value>],
  ids: Set<TrialId>,
  name: Str,
) -> Bool {
  (every trial in @trials {
    any was in earlier {
      is_credited(was, trial, name, ids.has(was.id)) and trial.deadline == was.deadline
    }
  })
    and every trial in earlier {
      @record.is_promoted(trial.id)
        == (has_all(trial, name, ids.has(trial.id)) and @is_clear_under(trial))
    }
}

spec fn confirms_nothing<Value: Owned>(before: [Trial<Value>], after: [Trial<Value>]) -> Bool {
  every trial in after {
    trial.confirmed.is_empty() or any was in before {
      was.id == trial.id and identical(was.confirmed, trial.confirmed)
    }
  }
}

// How far the clock was set back between two readings.
spec fn setback(earlier: Moment?, later: Moment?) -> Duration {
  if earlier is some(from) and later is some(to) and to < from { from - to } else { 0s }
}

// The time from `now` to a trial's deadline, once that has gone back as far as the clock has.
spec fn Probation.time_left(self, trial: Trial<Value>, now: Moment) -> Duration {
  trial.deadline - setback(@last_time, now) - now
}

// Whether each trial that's still open is as it was proposed, and has lost no confirmation.
spec fn keeps_proposals<Value: Owned + Copy + Equal>(
  before: Probation<Value>,
  after: Probation<Value>,
) -> Bool {
  every trial in after.trials {
    Int(trial.id) >= before.next_id or any was in before.trials { has_same_proposal(was, trial) }
  }
}

// Whether each one's deadline has gone back just as far as the clock has, and otherwise hasn't
// moved.
spec fn keeps_deadlines<Value: Owned + Copy + Equal>(
  before: Probation<Value>,
  after: Probation<Value>,
) -> Bool {
  every trial in after.trials {
    Int(trial.id) >= before.next_id or any was in before.trials {
      was.id == trial.id
        and trial.deadline == was.deadline - setback(before.last_time, after.last_time)
    }
  }
}

internal spec fn has_same_proposal<Value: Owned>(
  before: Trial<Value>,
  after: Trial<Value>,
) -> Bool {
  after.id == before.id
    and identical(after.changes, before.changes)
    and identical(after.needs, before.needs)
    and identical(after.terms, before.terms)
    and identical(after.builds_on, before.builds_on)
    and identical(after.combination, before.combination)
    and after.restarts_left <= before.restarts_left
    and every name in before.confirmed { after.confirmed.has(name) }
}

spec fn spends_no_restart<Value: Owned>(before: [Trial<Value>], after: [Trial<Value>]) -> Bool {
  every trial in after {
    every was in before {
      was.id != trial.id or was.restarts_left == trial.restarts_left
    }
  }
}

// Whether each trial that had ended is still over, with the same verdict unless that's forgotten.
spec fn revives_nothing<Value: Owned + Copy + Equal>(
  before: Probation<Value>,
  after: Probation<Value>,
) -> Bool {
  after.next_id >= before.next_id and every id: TrialId {
    if Int(id) < before.next_id and not is_open(before.trials, id) {
      not is_open(after.trials, id)
        and (not after.record.verdicts.has(id)
          or after.record.verdicts.get(id) == before.record.verdicts.get(id))
    }
  }
}

// Whether a new trial is what was proposed, and has at least one confirmation to wait for.
spec fn is_trial_of<Value: Owned>(
  trial: Trial<Value>,
  proposal: Proposal<Value>,
  now: Moment,
) -> Bool {
  identical(trial.changes, proposal.changes)
    and identical(trial.needs, proposal.needs)
    and identical(trial.terms, proposal.terms)
    and not trial.needs.is_empty()
    and trial.confirmed.is_empty()
    and trial.deadline == now + proposal.time_limit
    and trial.restarts_left == proposal.restarts_allowed
}

// Whether the newest trial has this id, is what was proposed, and has the right parents and
// combination.
spec fn Probation.has_started(self, id: TrialId, proposal: Proposal<Value>, now: Moment) -> Bool {
  trial = @trials.last() else return false
  earlier = @trials[..@trials.size - 1]
  trial.id == id
    and is_trial_of(trial, proposal, now)
    and @are_parents(trial.builds_on, proposal, earlier)
    and @is_combination_of(trial.combination, trial.changes, trial.builds_on, earlier)
}

// Whether each trial that a proposal names is open or promoted, and all its terms can be met.
spec fn Probation.has_sound_bases_and_terms(self, proposal: Proposal<Value>) -> Bool {
  (every base in proposal.builds_on { is_open(@trials, base) or @record.is_promoted(base) })
    and every check, _ in proposal.terms { not has_impossible_terms(proposal, check) }
}

spec fn Probation.is_true_refusal(
  self,
  reason: Refusal,
  proposal: Proposal<Value>,
  now: Moment,
) -> Bool {
  match reason {
    :no_changes => proposal.changes.is_empty()
    :no_confirmations => proposal.needs.is_empty()
    :no_time => now + proposal.time_limit <= now
    :impossible_terms(check) => has_impossible_terms(proposal, check)
    :not_comparable(field) => proposal.changes.get(field) is some(:set(value)) and value != value
    :missing_base(base) =>
      proposal.builds_on.has(base) and not is_open(@trials, base) and not @record.is_promoted(base)
    :failed_before(culprit) => not proposal.is_retry and any failure in @failures {
      failure.trial == culprit and @would_repeat(@trials, proposal.changes, failure)
    }
  }
}

// Whether the settings are the known good ones, except in fields that an open trial touches, where
// the latest such trial decides.
spec fn is_layered<Value: Owned>(
  settings: Map<Text, Value>,
  known_good: Map<Text, Value>,
  trials: [Trial<Value>],
) -> Bool {
  (every field: Text {
    identical(settings.get(field), known_good.get(field))
      or any trial in trials { trial.changes.has(field) }
  })
    and every trial in trials {
      every field, change in trial.changes {
        shows(settings, field, change)
          or any later in trials { later.id > trial.id and later.changes.has(field) }
      }
    }
}

internal spec fn shares_field<Value: Owned>(
  a: Map<Text, Edit<Value>>,
  b: Map<Text, Edit<Value>>,
) -> Bool {
  any field, _ in a { b.has(field) }
}

// Whether these are the parents that a proposal should have: the open trials that it names or
// overlaps, and, unless it's a retry, those that stand between it and a remembered failure.
internal spec fn Probation.are_parents(
  self,
  parents: [TrialId],
  proposal: Proposal<Value>,
  trials: [Trial<Value>],
) -> Bool {
  every trial in trials {
    parents.has(trial.id)
      == (proposal.builds_on.has(trial.id)
        or shares_field(proposal.changes, trial.changes)
        or (not proposal.is_retry and any failure in @failures {
          @could_repeat(trials, proposal.changes, failure.combination)
            and disagrees(trial.changes, failure.combination)
        }))
  }
}

internal spec fn disagrees<Value: Owned>(
  a: Map<Text, Edit<Value>>,
  b: Map<Text, Edit<Value>>,
) -> Bool {
  any field, change in a { b.get(field) is some(other) and not identical(change, other) }
}

// Whether a field is as an edit would leave it, with these trials in effect over these settings.
internal spec fn is_in_effect<Value: Owned>(
  known_good: Map<Text, Value>,
  trials: [Trial<Value>],
  field: Text,
  change: Edit<Value>,
) -> Bool {
  if every trial in trials { not trial.changes.has(field) } {
    return shows(known_good, field, change)
  }

  any trial in trials {
    identical(trial.changes.get(field), some(change))
      and every later in trials { later.id <= trial.id or not later.changes.has(field) }
  }
}

// These let the laws in proved.stet speak of private fields.
internal spec fn Probation.has_begun(self, id: TrialId) -> Bool { Int(id) < @next_id }

internal spec fn Probation.was_last_told(self, now: Moment) -> Bool { @last_time == now }

internal spec fn Probation.has_failed(self, id: TrialId) -> Bool { @record.has_failed(id) }

// Reasons for the prover, kept out of the code's way. They promise nothing to a caller.
//
// Most calls begin with `advance`, and their later steps claim things of the state that it leaves.
// These lemmas carry those back to the state before the call, which its own claims speak of.
part of probation

// Whether each of the first trials that's promoted is among the others, with the same change.
spec fn Record.has_promoted_among<Value: Owned>(
  self,
  trials: [Trial<Value>],
  others: [Trial<Value>],
) -> Bool {
  every trial in trials {
    not @is_promoted(trial.id) or any other in others {
      other.id == trial.id and identical(other.changes, trial.changes)
    }
  }
}

// What's cleared depends only on the trials that are promoted.
proof fn clears_alike<Value: Owned + Copy + Equal>(
  state: Probation<Value>,
  a: [Trial<Value>],
  b: [Trial<Value>],
) {
  require state.record.has_promoted_among(a, b) and state.record.has_promoted_among(b, a)

  claim every combination: Map<Text, Edit<Value>> {
    state.has_cleared(a, combination) == state.has_cleared(b, combination)
  }
}

// A trial that `advance` doesn't revert is as it was, except that its deadline follows the clock.
proof fn advance_keeps_the_rest<Value: Owned + Copy + Equal>(
  before: Probation<Value>,
  advanced: Probation<Value>,
  now: Moment,
) {
  require only_reverted(before, advanced) and keeps_deadlines(before, advanced)
  require advanced.last_time == now

  claim every was in before.trials {
    advanced.record.is_reverted(was.id) or any trial in advanced.trials { is_untouched(was, trial) }
  }

  claim every was in before.trials {
    every trial in advanced.trials {
      if was.id == trial.id {
        is_untouched(was, trial) and trial.deadline == was.deadline - setback(before.last_time, now)
      }
    }
  }
}

// A promotion reverts nothing, and only takes trials that `advance` left. So the ones that it
// reverted have no say in which failures are cleared.
proof fn promotion_after_advance<Value: Owned + Copy + Equal>(
  before: Probation<Value>,
  advanced: Probation<Value>,
  after: Probation<Value>,
) {
  require only_reverted(before, advanced) and only_promoted(advanced, after)

  claim gained_promoted(before.known_good, after.known_good, before.trials, after.record)
  claim every was in before.trials {
    after.record.cause_of(was.id) == advanced.record.cause_of(was.id)
  }

  claim every id: TrialId {
    after.record.is_reverted(id) == advanced.record.is_reverted(id)
  }

  claim every was in before.trials {
    if after.record.is_promoted(was.id) {
      any trial in advanced.trials { is_untouched(was, trial) }
    }
  }

  claim every combination: Map<Text, Edit<Value>> {
    after.has_cleared(advanced.trials, combination) == after.has_cleared(before.trials, combination)
  } by {
    clears_alike(after, advanced.trials, before.trials)
  }
}

// Whether the overdue trials have gone, and just they have been remembered, as `advance` claims.
spec fn has_advanced<Value: Owned + Copy + Equal>(
  before: Probation<Value>,
  after: Probation<Value>,
  now: Moment,
) -> Bool {
  only_reverted(before, after)
    and after.last_time == now
    and keeps_deadlines(before, after)
    and after.record.reverts_overdue(before.trials, now)
    and invents_no_failure(before, after)
    and after.accounts_for_expired(before)
    and (after.record.has_any_expired(before.trials) or runs_as_before(before, after))
    and every was in before.trials {
      if after.record.has_failed(was.id) { after.remembers(before, was) }
    }
}

// Whether a report has had every effect that it promises, apart from being counted.
spec fn Probation.has_judged(
  self,
  before: Probation<Value>,
  probe: Probe,
  health: Health,
  now: Moment,
) -> Bool {
  @record.reverts_overdue_and_unhealthy(before.trials, probe, health, now)
    and @promotes_just_ready(before, probe, health, now)
    and invents_no_failure(before, self)
    and @blames_only_running(before, probe)
    and @forgives_allowed_misses(before, probe, now)
    and @remembers_all_but_excused(before, probe)
    and every trial in @trials {
      any was in before.trials {
        is_earned = health == :healthy and probe.completes(was, trial.deadline - now)
        is_credited(was, trial, probe.check, is_earned)
      }
    }
}

// The only trials to fail in `advance` are the overdue ones, which have expired.
proof fn only_overdue_fail<Value: Owned + Copy + Equal>(
  before: Probation<Value>,
  advanced: Probation<Value>,
  now: Moment,
) {
  require has_advanced(before, advanced, now)

  claim every was in before.trials {
    if advanced.record.has_failed(was.id) {
      is_late(was, now)
        and advanced.record.cause_of(was.id) == Cause.expired
        and advanced.accounts_for(was.combination)
    }
  }

  claim every failure in advanced.failures {
    (any earlier in before.failures { identical(failure, earlier) })
      or (failure.cause == Cause.expired
        and any was in before.trials { was.id == failure.trial and is_late(was, now) })
  }
}

// A trial that `advance` left has the run that it had, so the same pass completes it. A promotion
// adds no failure, and only forgets those that it clears.
proof fn healthy_report_promotes<Value: Owned + Copy + Equal>(
  before: Probation<Value>,
  advanced: Probation<Value>,
  after: Probation<Value>,
  probe: Probe,
  earned: Set<TrialId>,
  now: Moment,
) {
  require has_advanced(before, advanced, now) and only_promoted(advanced, after)
  require after.has_credited(advanced.trials, earned, probe.check)
  require every trial in advanced.trials {
    earned.has(trial.id)
      == (probe.completes(trial, trial.deadline - now) and not trial.confirmed.has(probe.check))
  }

  claim after.has_judged(before, probe, :healthy, now)
  claim gained_promoted(before.known_good, after.known_good, before.trials, after.record)
  claim every combination: Map<Text, Edit<Value>> {
    after.has_cleared(advanced.trials, combination) == after.has_cleared(before.trials, combination)
  }

  advance_keeps_the_rest(before, advanced, now)
  only_overdue_fail(before, advanced, now)
  promotion_after_advance(before, advanced, after)
  prove every was in before.trials {
    if is_open(advanced.trials, was.id) {
      earned.has(was.id)
        == (not was.confirmed.has(probe.check) and probe.completes(was, before.time_left(was, now)))
    }
  }

  // The parts of `has_judged` are quicker to prove one at a time.
  prove after.promotes_just_ready(before, probe, :healthy, now)
  prove invents_no_failure(before, after)
  prove after.blames_only_running(before, probe)
  prove after.forgives_allowed_misses(before, probe, now)
  prove after.remembers_all_but_excused(before, probe)
}

// The verdicts that `advance` gave stay, and none of those is `:unhealthy`. So a failed check
// reaches the same trials whether or not the overdue ones are counted, and each new failure is that
// of an overdue trial or a suspect.
proof fn unhealthy_report_reverts<Value: Owned + Copy + Equal>(
  before: Probation<Value>,
  advanced: Probation<Value>,
  after: Probation<Value>,
  probe: Probe,
  now: Moment,
) {
  require has_advanced(before, advanced, now) and after.reverts_just_suspects(advanced, probe)
  require after.blames_just_unexcused(advanced, probe, now)

  claim after.has_judged(before, probe, :unhealthy, now)

  advance_keeps_the_rest(before, advanced, now)
  only_overdue_fail(before, advanced, now)
  prove every was in before.trials {
    if advanced.record.is_reverted(was.id) {
      after.record.cause_of(was.id) == advanced.record.cause_of(was.id)
    }
  }

  prove every id: TrialId {
    if advanced.record.is_reverted(id) { after.record.is_reverted(id) }
  }

  prove every was in before.trials {
    every trial in advanced.trials {
      if is_untouched(was, trial) {
        probe.reaches(was, before.trials, after.record)
          == probe.reaches(trial, advanced.trials, after.record)
      }
    }
  }

  prove after.accounts_for_expired(before)

  // The parts of `has_judged` are quicker to prove one at a time.
  prove after.record.reverts_overdue_and_unhealthy(before.trials, probe, :unhealthy, now)
  prove invents_no_failure(before, after)
  prove after.blames_only_running(before, probe)
  prove after.forgives_allowed_misses(before, probe, now)
  prove after.remembers_all_but_excused(before, probe)
}

// Counting ends no trial and touches no failure, and each trial counts on from the tallies that it
// had before the call.
proof fn counting_keeps_the_verdicts<Value: Owned + Copy + Equal>(
  before: Probation<Value>,
  judged: Probation<Value>,
  after: Probation<Value>,
  probe: Probe,
  health: Health,
  now: Moment,
) {
  require judged.has_judged(before, probe, health, now)
  require after.has_only_counted(judged, probe, health, now)

  claim every combination: Map<Text, Edit<Value>> {
    after.has_cleared(before.trials, combination) == judged.has_cleared(before.trials, combination)
  }

  claim after.credits_and_counts(before.trials, probe, health, now)
  claim after.promotes_just_ready(before, probe, health, now)
  claim after.remembers_all_but_excused(before, probe)
  claim keeps_proposals(before, after)
}

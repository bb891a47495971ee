// Health reports, which confirm or revert the trials that name their check.
part of probation

pub type Health = healthy | unhealthy

// One run of a health check. A check takes time, and trials come and go meanwhile, so this records
// which of them its result says something about. Use it only with the Probation that it came from.
pub type Probe {
  check: Text,

  // The first id that hadn't been given out when the check began.
  next_id: TrialId,

  // The trials that a later one was overriding at that time.
  overridden: Set<TrialId>,

  // How many reports had been passed in by then.
  earlier_reports: Size,
}

// Call this once `settings()` are in effect, just before running the check with this name.
pub fn Probation.start_probe(self, check: Str) -> Probe {
  claim result.check == check and Int(result.next_id) == @next_id
  claim result.earlier_reports == @reports
  claim every trial in @trials {
    result.overridden.has(trial.id) == is_overridden(@trials, trial)
  }

  overridden = ids_where(@trials, trial => @trials.any(later => later.overrides(trial)))
  Probe { check, next_id: TrialId(@next_id), overridden, earlier_reports: @reports }
}

// Passes in a check's result. It concerns the open trials that need a confirmation of the check's
// name, and began before the probe did.
//
// An unhealthy result ends their runs, and reverts all that don't forgive it, even those that were
// healthy before. The trials that had overridden those are given the same cause, unless they
// forgive it themselves. Of all these, only the ones whose values were in effect when this probe
// and those of their misses in a row began are remembered as failed.
//
// A healthy result is a pass for those whose values were in effect throughout, and gives the
// confirmation once the run of passes meets their terms. The values of an overridden trial weren't
// tested, and mustn't become what everything falls back on.
pub fn Probation.report(edit self, probe: Probe, health: Health, now: Moment) {
  spec is_healthy = health == :healthy

  claim @last_time == now and @reports == old @reports + 1
  claim gained_promoted(old @known_good, @known_good, old @trials, @record)
  claim every trial in old @trials {
    @record.is_fair_to(trial, is_late(trial, now) or (not is_healthy and probe.condemns(trial)))
  }

  claim every trial in old @trials {
    @record.has_true_cause(
      trial,
      old @trials,
      now,
      if not is_healthy and probe.reaches(trial, old @trials, @record) {
        :unhealthy(probe.check)
      } else {
        none
      },
    )
  }

  claim every trial in @trials {
    any was in old @trials {
      is_credited(
        Trial { ..was, tallies: trial.tallies },
        trial,
        probe.check,
        is_healthy and probe.completes(was, trial.deadline - now),
      ) and probe.is_counted(was, trial, health, @reports, now)
    }
  }

  claim every trial in old @trials {
    @record.is_promoted(trial.id)
      == (is_healthy
        and has_all(
          trial,
          probe.check,
          probe.completes(trial, trial.deadline - setback(old @last_time, now) - now)
            and now < trial.deadline,
        )
        and @is_clear_under(trial))
  }

  // A failed check is never held against a trial that was overridden when the check began.
  claim every failure in @failures {
    (any earlier in old @failures { identical(failure, earlier) })
      or failure.cause == Cause.expired
      or probe.saw_running(failure.trial)
  }

  // Nor is it held against one that was overridden for an earlier miss in the row.
  claim every failure in @failures {
    (any earlier in old @failures { identical(failure, earlier) })
      or failure.cause == Cause.expired
      or any was in old @trials { was.id == failure.trial and not probe.excuses_spec(was) }
  }

  // A miss that was allowed for never makes a trial unhealthy, or gets it barred.
  claim every was in old @trials {
    if was.needs.has(probe.check)
        and tally_of(was, probe.check).misses < terms_of(was, probe.check).misses {
      not @record.is_unhealthy(was.id) and every failure in @failures {
        failure.trial != was.id
          or is_late(was, now)
          or any earlier in old @failures { identical(failure, earlier) }
      }
    }
  }

  // Every other trial that fails is remembered, just as in any other call.
  claim every was in old @trials {
    if @record.has_failed(was.id) and not @is_excused(was, probe) { @remembers(old self, was) }
  }

  claim every was in old @trials {
    if @record.has_failed_first(was.id, old @trials) and not @is_excused(was, probe) {
      @accounts_for_latest(old self, was) or @has_cleared_latest(old self, was)
    }
  }

  @advance(now)
  spec advanced = self
  prove every was in old @trials {
    @record.is_reverted(was.id) or any trial in @trials { is_untouched(was, trial) }
  }

  prove every was in old @trials {
    every trial in @trials {
      if was.id == trial.id {
        is_untouched(was, trial) and trial.deadline == was.deadline - setback(old @last_time, now)
      }
    }
  }

  match health {
    :healthy => {
      earned = ids_where(@trials, trial => probe.confirms(trial, now))
      prove every was in old @trials {
        earned.has(was.id)
          == (is_open(@trials, was.id)
            and not was.confirmed.has(probe.check)
            and probe.completes(was, was.deadline - setback(old @last_time, now) - now))
      }

      @accept(earned, probe.check)
      prove every id: TrialId { @record.is_reverted(id) == advanced.record.is_reverted(id) }
      prove every was in old @trials {
        if @record.is_promoted(was.id) {
          any trial in advanced.trials { is_untouched(was, trial) }
        }
      }

      proof clears_alike(self, advanced.trials, old @trials)

      prove every was in old @trials {
        if @record.has_failed(was.id) { advanced.accounts_for_latest(old self, was) }
      }
    }
    :unhealthy => {
      @revert_unhealthy(probe, now)
      prove every was in old @trials {
        if advanced.record.is_reverted(was.id) {
          @record.cause_of(was.id) == advanced.record.cause_of(was.id)
        }
      }

      prove every id: TrialId {
        if advanced.record.is_reverted(id) { @record.is_reverted(id) }
      }

      prove every was in old @trials {
        every trial in advanced.trials {
          if is_untouched(was, trial) {
            probe.reaches(was, old @trials, @record)
              == probe.reaches(trial, advanced.trials, @record)
          }
        }
      }

      prove every was in old @trials {
        if @record.cause_of(was.id) == Cause.expired { @accounts_for_latest(old self, was) }
      }

      prove if not @record.has_any_expired(old @trials) { runs_as_before(old self, advanced) }
    }
  }

  spec judged = self

  prove every trial in old @trials {
    @record.is_promoted(trial.id)
      == (is_healthy
        and has_all(
          trial,
          probe.check,
          probe.completes(trial, trial.deadline - setback(old @last_time, now) - now)
            and now < trial.deadline,
        )
        and @is_clear_under(trial))
  }

  @count(probe, health, now)
  prove every combination: Map<Text, Edit<Value>> {
    @has_cleared(old @trials, combination) == judged.has_cleared(old @trials, combination)
  }

  prove every was in old @trials {
    every kept in judged.trials {
      every trial in @trials {
        if was.id == kept.id and kept.id == trial.id {
          probe.is_counted(was, trial, health, @reports, now)
        }
      }
    }
  }
}

// Reverts the suspects of a failed check, and remembers those that it doesn't excuse.
fn Probation.revert_unhealthy(edit self, probe: Probe, now: Moment) {
  claim only_reverted(old self, self) and @last_time == old @last_time
  claim every trial in @trials {
    any was in old @trials { identical(trial, was) }
  }

  claim every trial in old @trials { @record.is_fair_to(trial, probe.condemns(trial)) }
  claim every trial in old @trials {
    if probe.reaches(trial, old @trials, @record) {
      @record.cause_of(trial.id) == Cause.unhealthy(probe.check)
    } else {
      not @record.is_reverted(trial.id) or @record.has_fallen(trial)
    }
  }

  claim forgets_nothing(old @failures, @failures)
  claim if (old self).spares_known_good() { @spares_known_good() }
  claim every failure in @failures {
    (any earlier in old @failures { identical(failure, earlier) })
      or (failure.cause == Cause.unhealthy(probe.check)
        and @record.cause_of(failure.trial) == failure.cause
        and failure.at == now
        and probe.saw_running(failure.trial)
        and any trial in old @trials {
          is_failure_of(failure, trial) and not probe.excuses_spec(trial)
        })
  }

  claim every trial in old @trials {
    if @record.is_unhealthy(trial.id) and not probe.excuses_spec(trial) {
      @accounts_for(trial.combination) and @accounts_for_latest(old self, trial)
    }
  }

  suspects = probe.suspects(@trials)
  if suspects.is_empty() { return }

  culprits = culprits_among(@trials, trial => if probe.excuses(trial) {
    none
  } else {
    suspects.get(trial.id)
  })

  @blame(culprits, now)
  @revert(suspects)
}

fn Probe.concerns<Value: Owned>(self, trial: Trial<Value>) -> Bool {
  claim result == @concerns_spec(trial)

  trial.id < @next_id and trial.needs.has(@check)
}

// Returns the trials that don't forgive a failed check, those that overrode them before it began,
// and so on upward. A trial is built on each that it overrides, so all of these would fall anyway.
// One that needs the check goes by its own terms alone.
fn Probe.suspects<Value: Owned + Equal>(self, trials: [Trial<Value>]) -> Causes {
  proved require is_in_order(trials)
  claim every id, cause in result { is_open(trials, id) and cause == :unhealthy(@check) }
  claim every trial in trials { result.has(trial.id) == @is_suspect(trial, trials, result) }

  var suspects: Causes = Map()
  for at, trial in trials {
    invariant every id, cause in suspects {
      is_open(trials[..at], id) and cause == :unhealthy(@check)
    }

    invariant every done in trials[..at] {
      suspects.has(done.id) == @is_suspect(done, trials, suspects)
    }

    if trial.id >= @next_id { continue }
    is_suspect = if @concerns(trial) {
      @is_one_too_many(trial)
    } else {
      trials.any(
        under => suspects.has(under.id) and trial.overrides(under) and trial.builds_on.has(under.id)
      )
    }

    if is_suspect { suspects[trial.id] = :unhealthy(@check) }
  }

  suspects
}

fn Probe.vouches_for<Value: Owned>(self, trial: Trial<Value>) -> Bool {
  claim result == @vouches_for_spec(trial)

  was_overridden_since = trial.last_overridden_by is some(later) and later >= @next_id
  @concerns(trial) and not @overridden.has(trial.id) and not was_overridden_since
}

fn Trial.overrides<Value: Owned + Equal>(self, other: Trial<Value>) -> Bool {
  claim result == overrides_spec(self, other)

  @id > other.id and conflict(@changes, other.changes)
}

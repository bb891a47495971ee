// Health reports, which confirm or revert the trials that name their check.
part of probation

pub type Health = healthy | unhealthy

// One run of a health check. A check takes time, and trials come and go meanwhile, so this records
// which of them its result says something about. Use it only with the Probation that it came from.
pub type Probe {
  check: Text,

  // The first id that hadn't been given out when the check began.
  next_id: TrialId,

  // The trials that a later one was overriding at that time.
  overridden: Set<TrialId>,

  // How many reports had been passed in by then.
  earlier_reports: Size,
}

// Call this once `settings()` are in effect, just before running the check with this name.
pub fn Probation.start_probe(self, check: Str) -> Probe {
  claim result.check == check and Int(result.next_id) == @next_id
  claim result.earlier_reports == @reports
  claim every trial in @trials {
    result.overridden.has(trial.id) == is_overridden(@trials, trial)
  }

  overridden = ids_where(@trials, trial => @trials.any(later => later.overrides(trial)))
  Probe { check, next_id: TrialId(@next_id), overridden, earlier_reports: @reports }
}

// Passes in a check's result. It concerns the open trials that need a confirmation of the check's
// name, and began before the probe did.
//
// An unhealthy result ends their runs, and reverts all that don't forgive it, even those that were
// healthy before. The trials that had overridden those are given the same cause, unless they
// forgive it themselves. Of all these, only the ones whose values were in effect when this probe
// and those of their misses in a row began are remembered as failed.
//
// A healthy result is a pass for those whose values were in effect throughout, and gives the
// confirmation once the run of passes meets their terms. The values of an overridden trial weren't
// tested, and mustn't become what everything falls back on.
pub fn Probation.report(edit self, probe: Probe, health: Health, now: Moment) {
  claim @last_time == now and @reports == old @reports + 1
  claim gained_promoted(old @known_good, @known_good, old @trials, @record)
  claim @record.reverts_overdue_and_unhealthy(old @trials, probe, health, now)
  claim @credits_and_counts(old @trials, probe, health, now)
  claim @promotes_just_ready(old self, probe, health, now)
  claim @blames_only_running(old self, probe)
  claim @forgives_allowed_misses(old self, probe, now)
  claim @remembers_all_but_excused(old self, probe)

  @advance(now)
  spec advanced = self
  match health {
    :healthy => {
      earned = ids_where(@trials, trial => probe.confirms(trial, now))
      @accept(earned, probe.check)
      proof healthy_report_promotes(old self, advanced, self, probe, earned, now)
    }
    :unhealthy => {
      @revert_unhealthy(probe, now)
      proof unhealthy_report_reverts(old self, advanced, self, probe, now)
    }
  }

  spec judged = self
  @count(probe, health, now)
  proof counting_keeps_the_verdicts(old self, judged, self, probe, health, now)
}

// Reverts the suspects of a failed check, and remembers those that it doesn't excuse.
fn Probation.revert_unhealthy(edit self, probe: Probe, now: Moment) {
  claim @reverts_just_suspects(old self, probe) and @blames_just_unexcused(old self, probe, now)

  suspects = probe.suspects(@trials)
  if suspects.is_empty() { return }

  culprits = culprits_among(@trials, trial => if probe.excuses(trial) {
    none
  } else {
    suspects.get(trial.id)
  })

  @blame(culprits, now)
  @revert(suspects)
}

fn Probe.concerns<Value: Owned>(self, trial: Trial<Value>) -> Bool {
  claim result == @concerns_spec(trial)

  trial.id < @next_id and trial.needs.has(@check)
}

// Returns the trials that don't forgive a failed check, those that overrode them before it began,
// and so on upward. A trial is built on each that it overrides, so all of these would fall anyway.
// One that needs the check goes by its own terms alone.
fn Probe.suspects<Value: Owned + Equal>(self, trials: [Trial<Value>]) -> Causes {
  proved require is_in_order(trials)
  claim every id, cause in result { is_open(trials, id) and cause == :unhealthy(@check) }
  claim every trial in trials { result.has(trial.id) == @is_suspect(trial, trials, result) }

  var suspects: Causes = Map()
  for at, trial in trials {
    invariant every id, cause in suspects {
      is_open(trials[..at], id) and cause == :unhealthy(@check)
    }

    invariant every done in trials[..at] {
      suspects.has(done.id) == @is_suspect(done, trials, suspects)
    }

    if trial.id >= @next_id { continue }
    is_suspect = if @concerns(trial) {
      @is_one_too_many(trial)
    } else {
      trials.any(
        under => suspects.has(under.id) and trial.overrides(under) and trial.builds_on.has(under.id)
      )
    }

    if is_suspect { suspects[trial.id] = :unhealthy(@check) }
  }

  suspects
}

fn Probe.vouches_for<Value: Owned>(self, trial: Trial<Value>) -> Bool {
  claim result == @vouches_for_spec(trial)

  was_overridden_since = trial.last_overridden_by is some(later) and later >= @next_id
  @concerns(trial) and not @overridden.has(trial.id) and not was_overridden_since
}

fn Trial.overrides<Value: Owned + Equal>(self, other: Trial<Value>) -> Bool {
  claim result == overrides_spec(self, other)

  @id > other.id and conflict(@changes, other.changes)
}

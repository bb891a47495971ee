// Spec functions for the claims about runs of health checks.
part of probation

spec fn has_impossible_terms<Value: Owned>(proposal: Proposal<Value>, check: Text) -> Bool {
  proposal.terms.get(check) is some(terms)
    and (terms.passes == 0
      or terms.soak < 0s
      or terms.soak >= proposal.time_limit
      or not proposal.needs.has(check))
}

// Whether a trial is missing a confirmation that takes several passes, or a soak.
internal spec fn awaits_run<Value: Owned>(trial: Trial<Value>, check: Str) -> Bool {
  trial.needs.has(check)
    and not trial.confirmed.has(check)
    and trial.terms.get(check) is some(terms)
    and (terms.passes >= 2 or terms.soak > 0s)
}

internal spec fn terms_of<Value: Owned>(trial: Trial<Value>, check: Text) -> Terms {
  trial.terms.get(check) else Terms { passes: 1, soak: 0s, misses: 0 }
}

internal spec fn tally_of<Value: Owned>(trial: Trial<Value>, check: Text) -> Tally {
  trial.tallies.get(check) else Tally {}
}

// Whether an unhealthy report from this probe is a miss for a trial.
spec fn Probe.is_miss_for<Value: Owned>(self, trial: Trial<Value>) -> Bool {
  @concerns_spec(trial) and @earlier_reports >= tally_of(trial, @check).last_miss
}

// Whether that miss is beyond those that the trial forgives.
spec fn Probe.condemns<Value: Owned>(self, trial: Trial<Value>) -> Bool {
  @is_miss_for(trial) and tally_of(trial, @check).misses + 1 > terms_of(trial, @check).misses
}

// Whether a healthy report from this probe is a pass for a trial.
internal spec fn Probe.is_pass_for<Value: Owned>(self, trial: Trial<Value>) -> Bool {
  @vouches_for_spec(trial) and @earlier_reports >= tally_of(trial, @check).last_counted
}

// Whether that pass, with this long left until the deadline, leaves a run that meets its terms.
internal spec fn Probe.completes<Value: Owned>(
  self,
  trial: Trial<Value>,
  time_left: Duration,
) -> Bool {
  terms = terms_of(trial, @check)
  @is_pass_for(trial) and match tally_of(trial, @check).run {
    some(run) => run.passes + 1 >= terms.passes and run.left_at_first - time_left >= terms.soak
    none => terms.passes <= 1 and terms.soak <= 0s
  }
}

// Whether a trial has counted the report with this number as the rules say, and nothing else.
spec fn Probe.is_counted<Value: Owned>(
  self,
  before: Trial<Value>,
  after: Trial<Value>,
  health: Health,
  report: Size,
  now: Moment,
) -> Bool {
  opaque

  was = tally_of(before, @check)
  tally = tally_of(after, @check)
  is_pass = health == :healthy and @is_pass_for(before)
  is_miss = health == :unhealthy and @is_miss_for(before)
  is_clearing = health == :healthy and @concerns_spec(before) and @earlier_reports >= was.last_miss
  is_run_right = if is_pass {
    is_one_longer(was.run, tally.run, after.deadline - now)
  } else if health == :unhealthy and @concerns_spec(before) {
    tally.run is none
  } else {
    tally.run == was.run
  }

  is_run_right
    and tally.misses
      == (if is_miss { was.misses + 1 } else if is_clearing { 0 } else { was.misses })
    and tally.was_overridden
      == (if is_miss { @excuses_spec(before) } else { was.was_overridden and not is_clearing })
    and tally.last_counted == (if is_pass or is_miss { report } else { was.last_counted })
    and tally.last_miss == (if is_miss { report } else { was.last_miss })
    and every other: Text {
      other == @check or tally_of(after, other) == tally_of(before, other)
    }
}

// Whether a report has the next number, each trial has counted it, and nothing else has changed.
spec fn Probation.has_only_counted(
  self,
  before: Probation<Value>,
  probe: Probe,
  health: Health,
  now: Moment,
) -> Bool {
  identical(self, Probation { ..before, trials: @trials, reports: @reports })
    and @reports == before.reports + 1
    and (every id: TrialId { is_open(@trials, id) == is_open(before.trials, id) })
    and every trial in @trials {
      any was in before.trials {
        identical(trial, Trial { ..was, tallies: trial.tallies })
          and probe.is_counted(was, trial, health, @reports, now)
      }
    }
}

internal spec fn is_one_longer(before: Run?, after: Run?, time_left: Duration) -> Bool {
  after is some(run) and run.left_at_latest == time_left and match before {
    some(was) => run.passes == was.passes + 1 and run.left_at_first == was.left_at_first
    none => run.passes == 1 and run.left_at_first == time_left
  }
}

// Whether each of a trial's runs has ended, and it has kept the rest of what it had counted.
spec fn has_lost_runs<Value: Owned>(before: Trial<Value>, after: Trial<Value>) -> Bool {
  every check: Text {
    tally_of(after, check) == Tally { ..tally_of(before, check), run: none }
  }
}

// Whether a trial differs only in its deadline, and in having this much more left at each pass.
spec fn is_moved<Value: Owned>(before: Trial<Value>, after: Trial<Value>, added: Duration) -> Bool {
  identical(after, Trial { ..before, deadline: after.deadline, tallies: after.tallies })
    and every check: Text {
      was = tally_of(before, check)
      tally_of(after, check) == Tally { ..was, run: moved_by(was.run, added) }
    }
}

internal spec fn moved_by(run: Run?, added: Duration) -> Run? {
  was = try run
  Run {
    passes: was.passes,
    left_at_first: was.left_at_first + added,
    left_at_latest: was.left_at_latest + added,
  }
}

// Whether each run spans the time that it did, unless its times have reached the end of Duration's
// range.
spec fn keeps_spans<Value: Owned>(before: Trial<Value>, after: Trial<Value>) -> Bool {
  every check: Text {
    if tally_of(before, check).run is some(was) {
      tally_of(after, check).run is some(run)
        and (run.left_at_first - run.left_at_latest == was.left_at_first - was.left_at_latest
          or max(run.left_at_first.abs(), run.left_at_latest.abs()).micros() == 1 << 60)
    }
  }
}

// Whether a new trial has counted nothing, those that it overrides have lost their runs, and every
// other trial has just what it had counted.
spec fn keeps_tallies<Value: Owned + Copy + Equal>(
  before: Probation<Value>,
  after: Probation<Value>,
) -> Bool {
  every trial in after.trials {
    if Int(trial.id) >= before.next_id {
      trial.tallies.is_empty()
    } else {
      any was in before.trials {
        was.id == trial.id
          and if after.trials.last() is some(newest)
              and Int(newest.id) >= before.next_id
              and overrides_spec(newest, trial) {
                has_lost_runs(was, trial)
              } else {
                identical(trial.tallies, was.tallies)
              }
      }
    }
  }
}

spec fn is_progress_of(progress: Progress, tally: Tally) -> Bool {
  progress.misses == tally.misses and match tally.run {
    some(run) =>
      progress.passes == run.passes and progress.span == run.left_at_first - run.left_at_latest
    none => progress.passes == 0 and progress.span == 0s
  }
}

// These let the laws in proved.stet speak of private fields.
internal spec fn Probe.is_for(self, check: Text) -> Bool { @check == check }

internal spec fn Probe.reports_before(self) -> Int { @earlier_reports }

internal spec fn Probe.began_with(self, id: TrialId) -> Bool { id < @next_id }

internal spec fn Probation.reports_so_far(self) -> Int { @reports }

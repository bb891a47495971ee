// What each trial counts of the health reports that speak for it.
part of probation

// What a trial asks of the reports for one check.
pub data Terms {
  // The passes in a row that give the confirmation, and the time that they have to span.
  passes: Size = 1,
  soak: time.Seconds = 0s,

  // The misses in a row to forgive.
  misses: Size = 0,
}

// How far a trial has come with one check.
pub data Progress {
  passes: Size,

  // The time between the first and the latest of those passes.
  span: Duration,
  misses: Size,
}

// Passes in a row. Their times are kept as what was left until the trial's deadline, which goes
// back with the clock. So setting the clock back neither lengthens nor shortens a run.
pub data Run { passes: Size, left_at_first: time.Seconds, left_at_latest: time.Seconds }

// What a trial has counted for one check.
pub data Tally {
  run: Run? = none,

  // The misses in a row, and whether the trial was overridden when any of their probes began.
  misses: Size = 0,
  was_overridden: Bool = false,

  // The numbers of the reports that were the latest pass or miss, and the latest miss. Each is 0
  // until there has been one.
  last_counted: Size = 0,
  last_miss: Size = 0,
}

pub Tally is Json { omits_defaults = true }

// Returns how far an open trial had come with a check that it needs, at the end of the last call.
pub fn Probation.progress(self, id: TrialId, check: Str) -> Progress? {
  claim (result is not none) == any trial in @trials { trial.id == id and trial.needs.has(check) }
  claim every trial in @trials {
    if trial.id == id and result is some(found) { is_progress_of(found, tally_of(trial, check)) }
  }

  trial = try @trials.first_where(trial => trial.id == id)
  if not trial.needs.has(check) { return none }

  tally = trial.tally(check)
  Progress {
    passes: tally.run?.passes else 0,
    span: tally.run?.span() else 0s,
    misses: tally.misses,
  }
}

fn Run.span(self) -> Duration { @left_at_first - @left_at_latest }

fn Terms.can_be_met_within(self, time_limit: Duration) -> Bool {
  @passes > 0 and 0s <= @soak < time_limit
}

// Whether one more pass, with this long left, would make a run long enough.
fn Terms.are_met_by_next(self, run: Run?, time_left: Duration) -> Bool {
  span = (run?.left_at_first else time_left) - time_left
  (run?.passes else 0) + 1 >= @passes and span >= @soak
}

fn Terms.needs_reports(self) -> Bool { @passes > 1 or @soak > 0s }

fn Trial.terms_for(self, check: Str) -> Terms { @terms.get(check) else Terms {} }

fn Trial.tally(self, check: Str) -> Tally { @tallies.get(check) else Tally {} }

fn Trial.end_runs(edit self) {
  claim identical(self, Trial { ..old self, tallies: @tallies }) and has_lost_runs(old self, self)

  for _, edit tally in @tallies { tally.run = none }
}

// A run's times count back from the deadline, so they have to move with it. Otherwise a sooner
// deadline would pass for time that the trial had soaked, and a later one would take some away.
fn Trial.move_deadline(edit self, deadline: Moment) {
  claim @deadline == deadline and is_moved(old self, self, deadline - old @deadline)

  added = deadline - @deadline
  @deadline = deadline
  for _, edit tally in @tallies {
    if edit tally.run is some(run) {
      run.left_at_first += added
      run.left_at_latest += added
    }
  }
}

// Whether the probe began after the report with this number was passed in.
fn Probe.began_after(self, report: Size) -> Bool { report <= @earlier_reports }

// Whether a healthy report is the pass that gives a trial a confirmation that it's missing.
fn Probe.confirms<Value: Owned>(self, trial: Trial<Value>, now: Moment) -> Bool {
  claim result == (@completes(trial, trial.deadline - now) and not trial.confirmed.has(@check))

  if trial.confirmed.has(@check) or not @vouches_for(trial) { return false }

  tally = trial.tally(@check)
  @began_after(tally.last_counted)
    and trial.terms_for(@check).are_met_by_next(tally.run, trial.deadline - now)
}

// Whether an unhealthy report is a miss beyond those that a trial forgives.
fn Probe.is_one_too_many<Value: Owned>(self, trial: Trial<Value>) -> Bool {
  claim if @concerns_spec(trial) { result == @condemns(trial) }

  tally = trial.tally(@check)
  @began_after(tally.last_miss) and tally.misses >= trial.terms_for(@check).misses
}

// Whether a trial was overridden when this probe began, or when that of one of its misses did. If
// so, another change may be what failed.
fn Probe.excuses<Value: Owned>(self, trial: Trial<Value>) -> Bool {
  claim result == @excuses_spec(trial)

  @overridden.has(trial.id) or trial.tally(@check).was_overridden
}

// Gives a report its number, and has each trial that it speaks for count it. The trials that the
// report ends have already gone.
fn Probation.count(edit self, probe: Probe, health: Health, now: Moment) {
  claim @has_only_counted(old self, probe, health, now)

  @reports += 1
  for edit trial in @trials { trial.count(probe, health, @reports, now) }
}

fn Trial.count(edit self, probe: Probe, health: Health, report: Size, now: Moment) {
  claim identical(self, Trial { ..old self, tallies: @tallies })
  claim probe.is_counted(old self, self, health, report, now)

  if not probe.concerns(self) { return }

  is_vouched_for = probe.vouches_for(self)
  edit tally = @tallies.get_or_insert(probe.check, Tally {})
  match health {
    :healthy => tally.add_healthy(probe, report, is_vouched_for, @deadline - now)
    :unhealthy => tally.add_unhealthy(probe, report, probe.overridden.has(@id))
  }
}

fn Tally.add_healthy(
  edit self,
  probe: Probe,
  report: Size,
  is_vouched_for: Bool,
  time_left: Duration,
) {
  if probe.began_after(@last_miss) {
    @misses = 0
    @was_overridden = false
  }

  if is_vouched_for and probe.began_after(@last_counted) {
    var run = @run else Run { passes: 0, left_at_first: time_left, left_at_latest: time_left }
    run.passes += 1
    run.left_at_latest = time_left
    @run = run
    @last_counted = report
  }
}

fn Tally.add_unhealthy(edit self, probe: Probe, report: Size, was_overridden: Bool) {
  @run = none
  if probe.began_after(@last_miss) {
    @misses += 1
    @was_overridden = @was_overridden or was_overridden
    @last_counted = report
    @last_miss = report
  }
}

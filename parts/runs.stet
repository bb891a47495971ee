// What each trial counts of the health reports that speak for it.
part of probation

// What a trial asks of the reports for one check.
pub data Terms {
  // The passes in a row that give the confirmation, and the time that they have to span.
  passes: Size = 1,
  soak: time.Seconds = 0s,
}

// How far a trial has come with one check.
pub data Progress {
  passes: Size,

  // The time between the first and the latest of those passes.
  span: Duration,
}

// Passes in a row. Their times are kept as what was left until the trial's deadline, which goes
// back with the clock. So setting the clock back neither lengthens nor shortens a run.
pub data Run { passes: Size, left_at_first: time.Seconds, left_at_latest: time.Seconds }

// What a trial has counted for one check.
pub data Tally {
  run: Run? = none,

  // The number of the report that was the latest pass, or 0 if there has been none.
  last_counted: Size = 0,
}

pub Tally is Json { omits_defaults = true }

// Returns how far an open trial had come with a check that it needs, at the end of the last call.
pub fn Probation.progress(self, id: TrialId, check: Str) -> Progress? {
  trial = try @trials.first_where(trial => trial.id == id)
  if not trial.needs.has(check) { return none }

  run = trial.tally(check).run
  Progress { passes: run?.passes else 0, span: run?.span() else 0s }
}

fn Run.span(self) -> Duration { @left_at_first - @left_at_latest }

fn Terms.can_be_met_within(self, time_limit: Duration) -> Bool {
  @passes > 0 and 0s <= @soak < time_limit
}

fn Terms.are_met_by(self, run: Run) -> Bool { run.passes >= @passes and run.span() >= @soak }

fn Terms.needs_reports(self) -> Bool { @passes > 1 or @soak > 0s }

fn Trial.terms_for(self, check: Str) -> Terms { @terms.get(check) else Terms {} }

fn Trial.tally(self, check: Str) -> Tally { @tallies.get(check) else Tally {} }

fn Trial.end_runs(edit self) {
  for _, edit tally in @tallies { tally.run = none }
}

// Returns the run as one more pass would leave it.
fn Tally.longer_run(self, time_left: Duration) -> Run {
  match @run {
    some(run) => Run { ..run, passes: run.passes + 1, left_at_latest: time_left }
    none => Run { passes: 1, left_at_first: time_left, left_at_latest: time_left }
  }
}

// Whether the probe began after the report with this number was passed in.
fn Probe.began_after(self, report: Size) -> Bool { report <= @earlier_reports }

// Whether a healthy report is the pass that gives a trial a confirmation that it's missing.
fn Probe.confirms<Value: Owned>(self, trial: Trial<Value>, now: Moment) -> Bool {
  if trial.confirmed.has(@check) or not @vouches_for(trial) { return false }

  tally = trial.tally(@check)
  @began_after(tally.last_counted)
    and trial.terms_for(@check).are_met_by(tally.longer_run(trial.deadline - now))
}

// Gives a report its number, and has each trial that it speaks for count it.
fn Probation.count(edit self, probe: Probe, now: Moment) {
  @reports += 1
  for edit trial in @trials {
    if not probe.vouches_for(trial) { continue }

    time_left = trial.deadline - now
    edit tally = trial.tallies.get_or_insert(probe.check, Tally {})
    if probe.began_after(tally.last_counted) {
      tally.run = tally.longer_run(time_left)
      tally.last_counted = @reports
    }
  }
}

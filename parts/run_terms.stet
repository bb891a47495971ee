// The terms for the claims about runs of health checks. The code doesn't call them.
part of probation

spec fn has_impossible_terms<Value: Owned>(proposal: Proposal<Value>, check: Text) -> Bool {
  proposal.terms.get(check) is some(terms)
    and (terms.passes == 0
      or terms.soak < 0s
      or terms.soak >= proposal.time_limit
      or not proposal.needs.has(check))
}

// Whether a trial is missing a confirmation that takes several passes, or a soak.
spec fn awaits_run<Value: Owned>(trial: Trial<Value>, check: Str) -> Bool {
  trial.needs.has(check)
    and not trial.confirmed.has(check)
    and trial.terms.get(check) is some(terms)
    and (terms.passes >= 2 or terms.soak > 0s)
}

internal spec fn terms_of<Value: Owned>(trial: Trial<Value>, check: Text) -> Terms {
  trial.terms.get(check) else Terms { passes: 1, soak: 0s, misses: 0 }
}

internal spec fn tally_of<Value: Owned>(trial: Trial<Value>, check: Text) -> Tally {
  trial.tallies.get(check) else Tally {}
}

// Whether an unhealthy report from this probe is a miss for a trial.
spec fn Probe.is_miss_for<Value: Owned>(self, trial: Trial<Value>) -> Bool {
  @is_about(trial) and @earlier_reports >= tally_of(trial, @check).last_miss
}

// Whether that miss is beyond those that the trial forgives.
spec fn Probe.condemns<Value: Owned>(self, trial: Trial<Value>) -> Bool {
  @is_miss_for(trial) and tally_of(trial, @check).misses + 1 > terms_of(trial, @check).misses
}

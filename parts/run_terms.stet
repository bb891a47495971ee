// The terms for the claims about runs of health checks. The code doesn't call them.
part of probation

spec fn has_impossible_terms<Value: Owned>(proposal: Proposal<Value>, check: Text) -> Bool {
  proposal.terms.get(check) is some(terms)
    and (terms.passes == 0
      or terms.soak < 0s
      or terms.soak >= proposal.time_limit
      or not proposal.needs.has(check))
}

// Whether a trial is missing a confirmation that takes several passes, or a soak.
spec fn awaits_run<Value: Owned>(trial: Trial<Value>, check: Str) -> Bool {
  trial.needs.has(check)
    and not trial.confirmed.has(check)
    and trial.terms.get(check) is some(terms)
    and (terms.passes >= 2 or terms.soak > 0s)
}

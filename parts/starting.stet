// The steps that turn a proposal into a trial.
part of probation

fn Probation.refusal(self, proposal: Proposal<Value>, now: Moment) -> Refusal? {
  claim if result is none {
    every base in proposal.builds_on { is_open(@trials, base) or @record.is_promoted(base) }
  }

  if proposal.changes.is_empty() { return :no_changes }

  // With nothing to collect, a change would become known good though nobody had confirmed it.
  if proposal.needs.is_empty() { return :no_confirmations }
  if now + proposal.time_limit <= now { return :no_time }
  for check, terms in proposal.terms {
    if not proposal.needs.has(check) or not terms.can_be_met_within(proposal.time_limit) {
      return :impossible_terms(check)
    }
  }

  // Such values can't be told apart, so nothing would show that one had overridden another.
  for field, change in proposal.changes {
    if change is :set(value) and value != value { return :not_comparable(field) }
  }

  for base in proposal.builds_on {
    if @status(base) is :reverted(_) | :unknown { return :missing_base(base) }
  }

  if not proposal.is_retry and @failure_repeated_by(proposal.changes) is some(failure) {
    return :failed_before(failure.trial)
  }

  none
}

fn Probation.parents_for(self, proposal: Proposal<Value>) -> Set<TrialId> {
  claim every id in result { is_open(@trials, id) }
  claim @are_parents(result.keys(), proposal, @trials)

  near_misses = @near_misses(proposal)
  ids_where(
    @trials,
    trial => proposal.rests_on(trial)
      or near_misses.any(failure => conflict(trial.changes, failure.combination)),
  )
}

fn Probation.open(edit self, take trial: Trial<Value>) {
  proved require Int(trial.id) == @next_id
    and every parent in trial.builds_on { is_open(@trials, parent) }
  proved require @last_time is some(last) and last < trial.deadline

  claim identical(self, Probation { ..old self, trials: @trials, next_id: @next_id })
  claim @next_id == old @next_id + 1 and @trials.size == old @trials.size + 1
  claim identical(@trials[@trials.size - 1], old trial)
  claim every i, was in old @trials {
    identical(@trials[i], Trial {
      ..was,
      last_overridden_by: @trials[i].last_overridden_by,
      tallies: @trials[i].tallies,
    })
  }

  claim every i, was in old @trials {
    if overrides_spec(old trial, was) {
      has_lost_runs(was, @trials[i])
    } else {
      identical(@trials[i].tallies, was.tallies)
    }
  }

  claim every i, was in old @trials {
    @trials[i].last_overridden_by
      == if overrides_spec(old trial, was) { some((old trial).id) } else { was.last_overridden_by }
  }

  for edit earlier in @trials {
    if not trial.overrides(earlier) { continue }
    earlier.last_overridden_by = trial.id
    earlier.end_runs()
  }

  @trials.push(trial)
  @next_id += 1
}

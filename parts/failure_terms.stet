// The terms for the claims about what's remembered as failed. The code doesn't call them.
part of probation

// Whether a trial that's reverted for this cause is itself at fault.
spec fn is_fault(cause: Cause) -> Bool {
  cause is :expired | :unhealthy(_) | :rejected | :restarted
}

spec fn Record.has_failed(self, id: TrialId) -> Bool {
  @cause_of(id) is some(cause) and is_fault(cause)
}

spec fn has_same_values<Value: Owned>(
  a: Map<Text, Edit<Value>>,
  b: Map<Text, Edit<Value>>,
) -> Bool {
  every field: Text { identical(a.get(field), b.get(field)) }
}

spec fn is_remembered<Value: Owned>(
  failures: [Failure<Value>],
  combination: Map<Text, Edit<Value>>,
) -> Bool {
  opaque

  any failure in failures { has_same_values(failure.combination, combination) }
}

spec fn forgets_nothing<Value: Owned>(before: [Failure<Value>], after: [Failure<Value>]) -> Bool {
  every combination: Map<Text, Edit<Value>> {
    if is_remembered(before, combination) { is_remembered(after, combination) }
  }
}

// Whether a combination is remembered as failed, unless the known good settings have it.
spec fn Probation.accounts_for(self, combination: Map<Text, Edit<Value>>) -> Bool {
  is_remembered(@failures, combination) or shows_all(@known_good, combination)
}

spec fn Probation.accounts_for_all(self, failures: [Failure<Value>]) -> Bool {
  every combination: Map<Text, Edit<Value>> {
    if is_remembered(failures, combination) { @accounts_for(combination) }
  }
}

// Whether nothing that the known good settings have is remembered as failed.
spec fn Probation.spares_known_good(self) -> Bool {
  every failure in @failures { not shows_all(@known_good, failure.combination) }
}

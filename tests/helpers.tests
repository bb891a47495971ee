// What the tests share. They see only what a user of the package would.
import probation { Edit, Probation, Proposal, TrialId }

pub fn at(seconds: Int) -> Moment { Moment.epoch() + seconds * 1s }

pub fn fields(pairs: List<(Text, Int)>) -> Map<Text, Int> { Map.of_pairs(pairs) }

// Starts with a = 0 and b = 0.
pub fn fresh() -> Probation<Int> { Probation.new(fields([("a", 0), ("b", 0)])) }

// Sets one field, if the operator confirms it within the given time.
pub fn change(field: Str, value: Int, time_limit: Duration = 60s) -> Proposal<Int> {
  Proposal<Int>.new(["operator"], time_limit).set(field, value)
}

pub fn start(edit state: Probation<Int>, proposal: Proposal<Int>, now: Moment = at(0)) -> TrialId {
  match state.begin(proposal, now) {
    :started(id) => id
    :refused(reason) => panic("the proposal was refused: {reason}")
  }
}

// Returns each remembered failure's trial and combination.
pub fn failed(state: Probation<Int>) -> List<(TrialId, Map<Text, Edit<Int>>)> {
  state.failures.map(failure => (failure.trial, failure.combination))
}

// What the tests share. They see only what a user of the package would.
import json
import probation { Edit, Health, Probation, Progress, Proposal, TrialId }

pub fn at(seconds: Int) -> Moment { Moment.epoch() + seconds * 1s }

pub fn fields(pairs: List<(Text, Int)>) -> Map<Text, Int> { Map.of_pairs(pairs) }

// Starts with a = 0 and b = 0.
pub fn fresh() -> Probation<Int> { Probation.new(fields([("a", 0), ("b", 0)])) }

// Sets one field, if the operator confirms it within the given time.
pub fn change(field: Str, value: Int, time_limit: Duration = 60s) -> Proposal<Int> {
  Proposal<Int>.new(["operator"], time_limit).set(field, value)
}

pub fn start(edit state: Probation<Int>, proposal: Proposal<Int>, now: Moment = at(0)) -> TrialId {
  match state.begin(proposal, now) {
    :started(id) => id
    :refused(reason) => panic("the proposal was refused: {reason}")
  }
}

// Returns the words in which a proposal is refused.
pub fn refusal<Value: Owned + Copy + Equal>(
  edit state: Probation<Value>,
  proposal: Proposal<Value>,
  now: Moment = at(0),
) -> Text {
  :refused(reason) = state.begin(proposal, now) else panic("it should be refused")
  "{reason}"
}

// Returns each remembered failure's trial and combination.
pub fn failed(state: Probation<Int>) -> List<(TrialId, Map<Text, Edit<Int>>)> {
  state.failures.map(failure => (failure.trial, failure.combination))
}

// Sets one field, if it has these confirmations within 600 s.
pub fn pinged(field: Str, value: Int, needs: [Str] = ["ping"]) -> Proposal<Int> {
  Proposal<Int>.new(needs, 600s).set(field, value)
}

// Reports at each of these times, with a probe that began just before.
pub fn ping(edit state: Probation<Int>, health: Health, times: [Int]) {
  for seconds in times { state.report(state.start_probe("ping"), health, at(seconds)) }
}

pub fn reload(edit state: Probation<Int>) {
  state = json.decode<Probation<Int>>(json.encode(state))
}

pub fn progress(passes: Size, span: Duration, misses: Size = 0) -> Progress {
  Progress { passes, span, misses }
}

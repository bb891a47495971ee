// The long chains of trials that the timing scripts share.
import probation { Proposal, TrialId }

pub const length = 1_000

pub type Shape =
  | line     // Each has a new field, and builds on the last.
  | fan      // So does the first half, and the rest all build on its last.
  | shingle  // Each has a new field, and overrides the last one's.
  | pile     // They all set one field.

// Returns the proposal that comes after this many others, in a chain that starts at the id `first`.
// Each needs a ping within 60 s. Give one a different positive `value` to correct it.
pub fn link(shape: Shape, count: Int, first: Int = 1, value: Int = 1) -> Proposal<Int> {
  empty = Proposal<Int>.new(["ping"], 60s)
  proposal = empty.set("f{count}", value)
  match shape {
    :pile => empty.set("f0", value * length + count)
    :line | :fan | :shingle if count == 0 => proposal
    :line => proposal.building_on(TrialId(first + count - 1))
    :fan => proposal.building_on(TrialId(first + min(count, length / 2) - 1))
    :shingle => proposal.set("f{count - 1}", 0)
  }
}

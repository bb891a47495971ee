// How trials end, and how the caller finds out.
part of probation

// Why a trial was reverted.
pub type Cause =
  | expired            // Its deadline came before its last confirmation.
  | unhealthy(Text)    // The health check of this name failed.
  | restarted          // The program restarted more often than the trial allowed.
  | rejected           // The caller said that it was bad.
  | canceled           // The caller no longer wanted it.
  | built_on(TrialId)  // It was built on this trial, which was reverted.

// Some trials that are to be reverted, and why each is.
type Causes = Map<TrialId, Cause>

pub type Verdict = promoted | reverted(Cause)

// Says that a trial has ended.
pub data Event { trial: TrialId, verdict: Verdict }

// These are saved as their parts, and not as their messages.
pub Cause is Json
pub Verdict is Json
pub Event is Json

pub type Status =
  | awaiting(List<Text>)  // It still needs these confirmations.
  | confirmed             // It has them all, and is waiting for a trial that it's built on.
  | promoted
  | reverted(Cause)
  | unknown  // No trial had this id, or its verdict has been forgotten.

data Record { verdicts: Map<TrialId, Verdict>, unreported: List<Event> }

fn Record.add(edit self, trial: TrialId, verdict: Verdict) {
  @verdicts[trial] = verdict
  @unreported.push(Event { trial, verdict })
}

fn Record.add_reverts(edit self, causes: Causes) {
  claim every id: TrialId {
    if causes.get(id) is some(cause) {
      @verdicts.get(id) == Verdict.reverted(cause)
    } else {
      @verdicts.get(id) == (old @verdicts).get(id)
    }
  }

  for id, cause in causes { @add(id, :reverted(cause)) }
}

// Returns where a trial stood at the end of the last call.
pub fn Probation.status(self, id: TrialId) -> Status {
  claim (result is :promoted) == @record.is_promoted(id)
  claim (result is :reverted(_)) == @record.is_reverted(id)
  claim (result is :awaiting(_) | :confirmed) == is_open(@trials, id)
  claim if result is :reverted(cause) { @record.cause_of(id) == cause }
  claim (result is :awaiting(_))
    == any trial in @trials { trial.id == id and lacks_confirmation(trial) }

  if @trials.first_where(trial => trial.id == id) is some(trial) {
    return if trial.is_confirmed() { :confirmed } else { :awaiting(trial.awaiting()) }
  }

  match @record.verdicts.get(id) {
    some(:promoted) => :promoted
    some(:reverted(cause)) => :reverted(cause)
    none => :unknown
  }
}

// Returns an event for each trial that has ended since this was last called, in order.
pub fn Probation.take_events(edit self) -> List<Event> {
  claim identical(self, Probation { ..old self, record: @record })
  claim identical(@record.verdicts, old @record.verdicts)
  claim result == old @record.unreported and @record.unreported.is_empty()

  replace(edit @record.unreported, [])
}

// Frees the verdicts on trials that began before this one, which are otherwise kept for good. Their
// status becomes `:unknown`. Open trials aren't affected.
pub fn Probation.forget_verdicts(edit self, before: TrialId) {
  claim identical(self, Probation { ..old self, record: @record })
  claim @record.unreported == old @record.unreported
  claim every id: TrialId {
    @record.verdicts.get(id) == if id < before { none } else { (old @record.verdicts).get(id) }
  }

  @record.verdicts.retain((id, _) => id >= before)
}

// A law about several calls, which is only here for its proof. Users can't import this file.
import ./probation { Health, Probation, Probe, Proposal, TrialId }

pub type Call =
  | begin(Proposal<Int>)
  | confirm(TrialId, Text)
  | report(Probe, Health)
  | reject(TrialId)
  | cancel(TrialId)
  | restart
  | advance

// Once a trial's deadline has been reached with a confirmation missing, it stays reverted whatever
// is called afterward, and whatever times are passed in.
pub fn confirm_too_late(
  edit state: Probation<Int>,
  id: TrialId,
  name: Str,
  now: Moment,
  calls: [(Call, Moment)],
) {
  require state.trials.any(
    trial => trial.id == id and not trial.is_confirmed() and now >= trial.deadline
  )

  claim state.status(id) is :reverted(_)

  _ = state.confirm(id, name, now)
  for (call, time) in calls {
    invariant state.status(id) is :reverted(_)

    match call {
      :begin(proposal) => _ = state.begin(proposal, time)
      :confirm(other, other_name) => _ = state.confirm(other, other_name, time)
      :report(probe, health) => state.report(probe, health, time)
      :reject(other) => _ = state.reject(other, time)
      :cancel(other) => _ = state.cancel(other, time)
      :restart => state.restart(time)
      :advance => state.advance(time)
    }
  }
}

// Laws about several calls, which are only here for their proofs. Users can't import this file.
import ./probation {
  Edit, Failure, Health, Probation, Probe, Proposal, Terms, Trial, TrialId, are_in_effect,
  awaits_run, disagrees, has_same_proposal, has_same_values, is_in_effect, is_one_longer, is_open,
  is_overridden, is_remembered, moved_by, overrides_spec, shares_field, shows, shows_all, tally_of,
  terms_of, value_of,
}

// Each call that can change the state.
pub type Call =
  | begin(Proposal<Int>, Moment)
  | confirm(TrialId, Text, Moment)
  | report(Probe, Health, Moment)
  | set_time_left(TrialId, Duration, Moment)
  | reject(TrialId, Moment)
  | cancel(TrialId, Moment)
  | restart(Moment)
  | advance(Moment)
  | take_events
  | forget_verdicts(TrialId)
  | forget_failures(Moment)  // Forgets those from before this time.

inline fn make(edit state: Probation<Int>, call: Call) {
  match call {
    :begin(proposal, now) => _ = state.begin(proposal, now)
    :confirm(id, name, now) => _ = state.confirm(id, name, now)
    :report(probe, health, now) => state.report(probe, health, now)
    :set_time_left(id, time_left, now) => _ = state.set_time_left(id, time_left, now)
    :reject(id, now) => _ = state.reject(id, now)
    :cancel(id, now) => _ = state.cancel(id, now)
    :restart(now) => state.restart(now)
    :advance(now) => state.advance(now)
    :take_events => _ = state.take_events()
    :forget_verdicts(before) => state.forget_verdicts(before)
    :forget_failures(before) => state.forget_failures(failure => failure.at < before)
  }
}

fn Call.time(self) -> Moment? {
  match self {
    :begin(_, now) | :confirm(_, _, now) | :report(_, _, now) | :set_time_left(_, _, now) => now
    :reject(_, now) | :cancel(_, now) | :restart(now) | :advance(now) => now
    :take_events | :forget_verdicts(_) | :forget_failures(_) => none
  }
}

// Once a trial's deadline has been reached with a confirmation missing, it stays reverted whatever
// is called afterward, and whatever times are passed in. All that can happen is that the caller
// forgets its verdict.
pub fn confirm_too_late(
  edit state: Probation<Int>,
  id: TrialId,
  name: Str,
  now: Moment,
  calls: [Call],
) {
  require state.trials.any(
    trial => trial.id == id and not trial.is_confirmed() and now >= trial.deadline
  )

  claim state.status(id) is :reverted(_) | :unknown
  claim state.status(id) is :reverted(_) or calls.any(call => call is :forget_verdicts(_))

  _ = state.confirm(id, name, now)
  for at, call in calls {
    invariant state.has_begun(id) and state.status(id) is :reverted(_) | :unknown
    invariant state.status(id) is :reverted(_)
      or calls[..at].any(call => call is :forget_verdicts(_))

    make(edit state, call)
  }
}

// Adds up the steps that the clock takes forward, and ignores those that it takes back.
pub data Stopwatch { now: Moment, limit: Duration, elapsed: Duration }

// The limit is the time that's given, unless that reaches past the last Moment.
fn Stopwatch.new(now: Moment, time: Duration) -> Stopwatch {
  Stopwatch { now, limit: (now + time) - now, elapsed: 0s }
}

// However the clock jumps, however often the program restarts, and whatever time other trials are
// given, an unconfirmed trial has exactly the time that it was last given less the time that has
// gone by since, and isn't open once that's used up.
pub fn count_down(
  edit state: Probation<Int>,
  proposal: Proposal<Int>,
  start: Moment,
  calls: [Call],
) -> (TrialId, Stopwatch)? {
  claim if result is some((id, watch)) { is_counting_down(state, id, watch) }

  :started(id) = state.begin(proposal, start) else return none
  var watch = Stopwatch.new(start, proposal.time_limit)
  for call in calls {
    invariant state.has_begun(id) and state.was_last_told(watch.now) and watch.elapsed >= 0s
    invariant is_counting_down(state, id, watch)

    spec before = state
    make(edit state, call)
    if call is :set_time_left(target, time_left, now) and target == id and time_left > 0s {
      watch = Stopwatch.new(now, time_left)
      continue
    }

    // Without this step, the invariant takes a long search.
    prove every trial in state.trials {
      if trial.id == id {
        any was in before.trials {
          has_same_proposal(was, trial)
            and trial.deadline == was.deadline - max(watch.now - (call.time() else watch.now), 0s)
        }
      }
    }

    if call.time() is some(now) {
      watch = Stopwatch { ..watch, now, elapsed: watch.elapsed + max(now - watch.now, 0s) }
    }
  }

  (id, watch)
}

spec fn is_counting_down(state: Probation<Int>, id: TrialId, watch: Stopwatch) -> Bool {
  every trial in state.trials {
    if trial.id == id and any name in trial.needs { not trial.confirmed.has(name) } {
      watch.elapsed < watch.limit and trial.deadline - watch.now == watch.limit - watch.elapsed
    }
  }
}

// Once a trial has failed, no proposal for one of its fields brings back the settings that it was
// tried with, unless it's a retry or that change has become known good in the meantime. A check
// that began while the trial was overridden doesn't count as its failure, and nor do misses in a
// row that include one.
// This goes by `settings()` alone, so it would catch a slip in what counts as a combination.
pub fn try_again(
  edit state: Probation<Int>,
  first: Proposal<Int>,
  start: Moment,
  calls: [Call],
  again: Proposal<Int>,
  now: Moment,
) -> ProofOnly<Bool> {
  require not calls.any(call => call is :forget_failures(_))
  require not again.is_retry and again.changes.any((field, _) => first.changes.has(field))

  claim result

  :started(id) = state.begin(first, start) else return proof_only(true)
  tried = state.settings()
  spec combination = state.trials[state.trials.size - 1].combination

  // Without this step, the next one takes a long search.
  prove are_in_effect(state.known_good, state.trials, combination)
  prove shows_all(tried, combination)
  prove every field, change in first.changes { combination.get(field) == change }

  spec var has_failed = false
  spec var was_good = shows_all(state.known_good, first.changes)
  for call in calls {
    invariant state.has_begun(id)
    invariant every trial in state.trials {
      if trial.id == id { identical(trial.combination, combination) }
    }

    invariant if shows_all(state.known_good, combination) { was_good }
    invariant if has_failed { was_good or is_remembered(state.failures, combination) }

    spec before = state
    make(edit state, call)
    prove if is_remembered(before.failures, combination) {
      is_remembered(state.failures, combination)
        or shows_all(state.known_good, combination)
        or state.has_cleared(before.trials, combination)
    }

    spec fails_now = state.has_failed(id)
      and not before.has_failed(id)
      and not (call is :report(probe, _, _)
        and any trial in before.trials { trial.id == id and state.is_excused(trial, probe) })
    prove if fails_now {
      any trial in before.trials { trial.id == id }
    }

    prove every trial in before.trials {
      if trial.id == id and fails_now {
        is_remembered(state.failures, combination)
          or shows_all(state.known_good, combination)
          or shows_all(before.known_good, combination)
          or state.has_cleared(before.trials, combination)
      }
    }

    prove if shows_all(state.known_good, combination) { shows_all(state.known_good, first.changes) }
    prove if state.has_cleared(before.trials, combination) {
      state.has_cleared(before.trials, first.changes)
    } by {
      clears_part(state, before.trials, combination, first.changes)
    }

    spec has_failed = has_failed or fails_now
    spec was_good = was_good
      or shows_all(state.known_good, first.changes)
      or state.has_cleared(before.trials, first.changes)
  }

  if state.begin(again, now) is :refused(_) { return proof_only(true) }
  settings = state.settings()

  // Without this step, the next one takes a long search.
  prove if settings == tried { shows_all(settings, combination) }
  prove every failure in state.failures {
    if has_same_values(failure.combination, combination) and settings == tried {
      shows_all(settings, failure.combination)
    }
  }

  prove every failure in state.failures {
    if shows_all(settings, failure.combination) {
      are_in_effect(state.known_good, state.trials, failure.combination)
    }
  }

  prove every failure in state.failures {
    if has_same_values(failure.combination, combination) {
      any field, _ in again.changes { failure.combination.has(field) }
    }
  }

  prove if settings == tried { not is_remembered(state.failures, combination) }
  prove if not was_good and has_failed { is_remembered(state.failures, combination) }
  proof_only(was_good or not has_failed or settings != tried)
}

proof fn clears_part(
  state: Probation<Int>,
  trials: [Trial<Int>],
  whole: Map<Text, Edit<Int>>,
  part: Map<Text, Edit<Int>>,
) {
  require every field, value in part { whole.get(field) == value }

  claim if state.has_cleared(trials, whole) { state.has_cleared(trials, part) }
}

// Whether a call can end trials by a revert, but can't begin or promote one.
fn Call.only_reverts(self) -> Bool {
  self is :reject(_, _) | :cancel(_, _) | :restart(_) | :advance(_) | :report(_, :unhealthy, _)
    or self is :set_time_left(_, _, _)
}

// While a trial that isn't a retry stays open, no reverts leave it part of a combination that had
// failed before it began.
pub fn revert_around(
  edit state: Probation<Int>,
  proposal: Proposal<Int>,
  start: Moment,
  calls: [Call],
) -> ProofOnly<Bool> {
  require not proposal.is_retry and calls.all(call => call.only_reverts())

  claim result

  :started(id) = state.begin(proposal, start) else return proof_only(true)
  first_settings = state.settings()
  spec begun = state
  spec newest = begun.trials[begun.trials.size - 1]
  prove every failure in begun.failures {
    if shares_field(proposal.changes, failure.combination) { is_shielded(begun, newest, failure) }
  } by {
    starts_shielded(begun, first_settings, proposal, failure)
  }

  for call in calls {
    invariant state.has_begun(id) and is_left_of(begun, state, newest)

    spec before = state
    prove call.only_reverts()
    make(edit state, call)
    prove every trial in state.trials {
      any was in before.trials { has_same_proposal(was, trial) }
    }

    prove every trial in state.trials {
      every was in before.trials {
        if trial.builds_on.has(was.id) { is_open(state.trials, was.id) }
      }
    }
  }

  settings = state.settings()
  spec is_still_open = any trial in state.trials { trial.id == id }
  prove every failure in begun.failures {
    if is_still_open and shares_field(proposal.changes, failure.combination) {
      not are_in_effect(state.known_good, state.trials, failure.combination)
    }
  } by {
    stays_shielded(begun, state, newest, failure)
  }

  prove every failure in begun.failures {
    if shows_all(settings, failure.combination) {
      are_in_effect(state.known_good, state.trials, failure.combination)
    }
  }

  proof_only(
    not is_still_open or every failure in begun.failures {
      not shares_field(proposal.changes, failure.combination)
        or not shows_all(settings, failure.combination)
    }
  )
}

// Whether a field can't get this value while the top trial stands, because nothing has the value,
// or because that trial or one of its parents gives the field another.
spec fn is_ruled_out(
  state: Probation<Int>,
  top: Trial<Int>,
  field: Text,
  value: Edit<Int>,
) -> Bool {
  (not shows(state.known_good, field, value)
      and every trial in state.trials { trial.changes.get(field) != value })
    or any shield in state.trials {
      (shield.id == top.id or top.builds_on.has(shield.id))
        and shield.changes.has(field)
        and shield.changes.get(field) != value
        and every later in state.trials { later.id <= shield.id or not later.changes.has(field) }
    }
}

spec fn is_shielded(state: Probation<Int>, top: Trial<Int>, failure: Failure<Int>) -> Bool {
  any field, value in failure.combination { is_ruled_out(state, top, field, value) }
}

proof fn starts_shielded(
  state: Probation<Int>,
  settings: Map<Text, Int>,
  proposal: Proposal<Int>,
  failure: Failure<Int>,
) {
  require not state.trials.is_empty()

  spec top = state.trials[state.trials.size - 1]
  spec earlier = state.trials[..state.trials.size - 1]

  require not proposal.is_retry and identical(top.changes, proposal.changes)
  require state.are_parents(top.builds_on, proposal, earlier)
  require any known in state.failures { identical(known, failure) }
  require shares_field(proposal.changes, failure.combination)
  require every field: Text {
    is_in_effect(state.known_good, state.trials, field, value_of(settings, field))
  }

  require not are_in_effect(state.known_good, state.trials, failure.combination)

  claim is_shielded(state, top, failure)

  if state.could_repeat(earlier, proposal.changes, failure.combination) {
    prove every trial in state.trials {
      if disagrees(trial.changes, failure.combination) {
        trial.id == top.id or top.builds_on.has(trial.id)
      }
    }

    prove every field, value in failure.combination {
      every trial in state.trials {
        if trial.changes.has(field) and trial.changes.get(field) != value {
          disagrees(trial.changes, failure.combination)
        }
      }
    }

    prove every field, value in failure.combination {
      value_of(settings, field) == value or is_ruled_out(state, top, field, value)
    }
  } else {
    prove every field, value in failure.combination {
      if proposal.changes.has(field) and proposal.changes.get(field) != value {
        is_ruled_out(state, top, field, value)
      }
    }

    prove every field, value in failure.combination {
      proposal.changes.has(field)
        or shows(state.known_good, field, value)
        or (any trial in earlier { trial.changes.get(field) == value })
        or is_ruled_out(state, top, field, value)
    }
  }
}

// Whether trials have only been taken away, and this one still has its parents if it's left.
spec fn is_left_of(before: Probation<Int>, after: Probation<Int>, top: Trial<Int>) -> Bool {
  (every field: Text { after.known_good.get(field) == before.known_good.get(field) })
    and every trial in after.trials {
      (any was in before.trials { was.id == trial.id and identical(was.changes, trial.changes) })
        and if trial.id == top.id {
          identical(trial.builds_on, top.builds_on) and every was in before.trials {
            if top.builds_on.has(was.id) { is_open(after.trials, was.id) }
          }
        }
    }
}

proof fn stays_shielded(
  before: Probation<Int>,
  after: Probation<Int>,
  top: Trial<Int>,
  failure: Failure<Int>,
) {
  claim if is_shielded(before, top, failure)
      and is_left_of(before, after, top)
      and is_open(after.trials, top.id) {
    not are_in_effect(after.known_good, after.trials, failure.combination)
  }
}

// A healthy report only confirms a trial if `settings()` showed all of its change when the probe
// began, and after each call since.
pub fn check_health(
  edit state: Probation<Int>,
  id: TrialId,
  check: Str,
  calls: [Call],
  now: Moment,
) -> ProofOnly<Bool> {
  claim result

  probe = state.start_probe(check)
  first_settings = state.settings()
  spec var was_shown = shows_trial(state, first_settings, id)
  for call in calls {
    invariant state.has_given(probe)
    invariant every trial in state.trials {
      if trial.id == id and probe.vouches_for_spec(trial) {
        was_shown and not is_overridden(state.trials, trial)
      }
    }

    spec before = state
    make(edit state, call)
    prove every trial in state.trials {
      if probe.vouches_for_spec(trial) {
        any was in before.trials { was.id == trial.id and probe.vouches_for_spec(was) }
      }
    }

    prove every trial in state.trials {
      if trial.id == id and probe.vouches_for_spec(trial) { not is_overridden(state.trials, trial) }
    }

    settings = state.settings()
    spec was_shown = was_shown and shows_trial(state, settings, id)
  }

  spec is_waiting = any trial in state.trials {
    trial.id == id and trial.needs.has(check) and not trial.confirmed.has(check)
  }

  state.report(probe, :healthy, now)
  spec is_confirmed = state.status(id) is :promoted
    or any trial in state.trials { trial.id == id and trial.confirmed.has(check) }

  proof_only(was_shown or not is_waiting or not is_confirmed)
}

// A failed check is only held against a trial if `settings()` showed all of its change when the
// probe began, whatever is called while the check runs.
pub fn fail_check(
  edit state: Probation<Int>,
  id: TrialId,
  check: Str,
  calls: [Call],
  now: Moment,
) -> ProofOnly<Bool> {
  claim result

  probe = state.start_probe(check)
  settings = state.settings()
  spec was_shown = shows_trial(state, settings, id)
  for call in calls {
    invariant state.has_given(probe)
    invariant if is_open(state.trials, id) and probe.saw_running(id) { was_shown }

    make(edit state, call)
  }

  spec before = state
  state.report(probe, :unhealthy, now)
  spec is_blamed = any failure in state.failures {
    failure.trial == id
      and failure.cause is :unhealthy(_)
      and not any earlier in before.failures { identical(failure, earlier) }
  }

  proof_only(was_shown or not is_blamed)
}

spec fn shows_trial(state: Probation<Int>, settings: Map<Text, Int>, id: TrialId) -> Bool {
  any trial in state.trials { trial.id == id and shows_all(settings, trial.changes) }
}

// A call, in a series whose reports all come from real probes. Each names its probe by position.
pub type Step = start_probe(Text) | report(Size, Health, Moment) | other(Call)

// What someone who watches the calls and `settings()` has seen of a trial since the last break.
spec data Streak { passes: Int, span: Duration }

// A trial whose terms ask for several passes or a soak isn't promoted until it has had that many
// healthy reports, each from a probe that began after the last was reported, and that far apart.
// Between the first and the last of them there's no restart and no unhealthy report for the check,
// and `settings()` show all of its change after every call.
pub fn soak(
  edit state: Probation<Int>,
  proposal: Proposal<Int>,
  check: Text,
  start: Moment,
  steps: [Step],
) -> ProofOnly<Bool> {
  claim result

  terms = proposal.terms.get(check) else return proof_only(true)
  if terms.passes == 1 and terms.soak == 0s { return proof_only(true) }
  :started(id) = state.begin(proposal, start) else return proof_only(true)

  var probes = List<Probe>(), now = start
  spec var streak = Streak { passes: 0, span: 0s }
  spec var first_fresh = 0  // The position of the first probe to begin after the latest pass.
  spec var has_soaked = false
  for step in steps {
    invariant streak.passes >= 0 and streak.span >= 0s and 0 <= first_fresh <= probes.size
    invariant every probe in probes {
      state.has_given(probe) and probe.reports_before() <= state.reports_so_far()
    }

    invariant has_soaked or state.status(id) is not :promoted
    invariant every trial in state.trials {
      if trial.id == id {
        identical(trial.changes, proposal.changes)
          and trial.needs.has(check)
          and trial.terms.get(check) == terms
      }
    }

    invariant every trial in state.trials {
      every probe in probes {
        if trial.id == id {
          probe.began_with(id)
            and if probe.vouches_for_spec(trial) { not is_overridden(state.trials, trial) }
        }
      }
    }

    invariant every trial in state.trials {
      every i in 0..first_fresh {
        if trial.id == id {
          probes[i].reports_before() < tally_of(trial, check).last_counted
        }
      }
    }

    invariant every trial in state.trials {
      if trial.id == id and not has_soaked {
        not trial.confirmed.has(check) and is_within(state, trial, check, streak, now)
      }
    }

    call = match step {
      :start_probe(name) => {
        probes.push(state.start_probe(name))
        continue
      }
      :report(which, health, at) => Call.report(probes.get(which) else continue, health, at)
      :other(:report(_, _, _)) => continue
      :other(other) => other
    }

    spec before = state
    make_watched(edit state, call, id, check, now)
    settings = state.settings()
    spec gone_by = max((call.time() else now) - now, 0s)
    now = call.time() else now

    // The trial's own count only picks which of the reports that qualify to go by.
    spec is_pass = step is :report(which, :healthy, _)
      and which >= first_fresh
      and probes[which].is_for(check)
      and any was in before.trials { was.id == id and probes[which].is_pass_for(was) }

    spec is_break = call is :restart(_)
      or (call is :report(probe, :unhealthy, _) and probe.is_for(check))
      or not shows_all(settings, proposal.changes)

    prove every was in before.trials {
      if was.id == id { is_pass == call.is_pass_for(was, check) }
    }

    prove every trial in state.trials {
      if trial.id == id and not is_overridden(state.trials, trial) {
        shows_all(settings, proposal.changes)
      }
    }

    spec streak = Streak {
      passes: streak.passes + if is_pass { 1 } else { 0 },
      span: if streak.passes > 0 { streak.span + gone_by } else { 0s },
    }

    spec has_soaked =
      has_soaked or (is_pass and streak.passes >= terms.passes and streak.span >= terms.soak)
    spec first_fresh = if is_pass { probes.size } else { first_fresh }
    spec streak = if is_break { Streak { passes: 0, span: 0s } } else { streak }
  }

  proof_only(has_soaked or state.status(id) is not :promoted)
}

// Whether a trial's run has no more passes than the streak, and began no earlier.
spec fn is_within(
  state: Probation<Int>,
  trial: Trial<Int>,
  check: Text,
  streak: Streak,
  now: Moment,
) -> Bool {
  if tally_of(trial, check).run is some(run) {
    not is_overridden(state.trials, trial)
      and 0 < run.passes <= streak.passes
      and run.left_at_first - (trial.deadline - now) <= streak.span
  }
}

spec fn Call.is_pass_for(self, trial: Trial<Int>, check: Text) -> Bool {
  self is :report(probe, :healthy, _) and probe.is_for(check) and probe.is_pass_for(trial)
}

// Makes a call, and sums up what any call can do to one trial's run for one check.
fn make_watched(edit state: Probation<Int>, call: Call, id: TrialId, check: Text, last: Moment) {
  proved require state.has_begun(id) and state.was_last_told(last)

  spec before = old state
  spec now = call.time() else last
  spec gone_by = max(now - last, 0s)

  claim state.has_begun(id) and state.was_last_told(now)
  claim state.reports_so_far() >= before.reports_so_far()
  claim every probe: Probe {
    if before.has_given(probe) { state.has_given(probe) }
  }

  claim every trial in state.trials {
    if trial.id == id {
      any was in before.trials { was.id == id }
    }
  }

  claim every trial in state.trials {
    every was in before.trials {
      if trial.id == id and was.id == id { has_same_proposal(was, trial) }
    }
  }

  claim every trial in state.trials {
    every was in before.trials {
      if trial.id == id and was.id == id and was.needs.has(check) and not was.confirmed.has(check) {
        now < trial.deadline
          and (call is :set_time_left(_, _, _)
            or trial.deadline - now == (was.deadline - last) - gone_by)
      }
    }
  }

  claim every trial in state.trials {
    every was in before.trials {
      every probe: Probe {
        if trial.id == id
            and was.id == id
            and before.has_given(probe)
            and probe.vouches_for_spec(trial) {
          probe.vouches_for_spec(was)
            and (is_overridden(before.trials, was) or not is_overridden(state.trials, trial))
        }
      }
    }
  }

  // A pass makes every probe that has already begun stale.
  claim every trial in state.trials {
    every was in before.trials {
      if trial.id == id and was.id == id {
        tally_of(trial, check).last_counted > before.reports_so_far()
          or (tally_of(trial, check).last_counted == tally_of(was, check).last_counted
            and not call.is_pass_for(was, check))
      }
    }
  }

  // A run survives no override, restart or unhealthy report, and only a pass lengthens it.
  claim every trial in state.trials {
    every was in before.trials {
      if trial.id == id and was.id == id and tally_of(trial, check).run is not none {
        (is_overridden(before.trials, was) or not is_overridden(state.trials, trial))
          and call is not :restart(_)
          and not (call is :report(probe, :unhealthy, _)
            and probe.is_for(check)
            and probe.began_with(id)
            and was.needs.has(check))
          and if call.is_pass_for(was, check) {
            is_one_longer(
              tally_of(was, check).run,
              tally_of(trial, check).run,
              trial.deadline - now,
            )
          } else if call is :set_time_left(_, _, _) {
            added = trial.deadline - (was.deadline - max(last - now, 0s))
            tally_of(trial, check).run == moved_by(tally_of(was, check).run, added)
          } else {
            tally_of(trial, check).run == tally_of(was, check).run
          }
      }
    }
  }

  claim if state.status(id) is :promoted {
    before.status(id) is :promoted or any was in before.trials { was.id == id }
  }

  // Only the pass that completes a run gives a confirmation that takes one.
  claim every was in before.trials {
    if was.id == id
        and awaits_run(was, check)
        and (state.status(id) is :promoted
          or any trial in state.trials { trial.id == id and trial.confirmed.has(check) }) {
      call is :report(probe, :healthy, _)
        and probe.is_for(check)
        and probe.completes(was, (was.deadline - last) - gone_by)
    }
  }

  make(edit state, call)

  // Only the newest trial can have begun in this call, so only it can be a new override.
  prove every trial in state.trials {
    (any was in before.trials { has_same_proposal(was, trial) })
      or (not before.has_begun(trial.id) and identical(state.trials.last(), some(trial)))
  }

  prove every trial in state.trials {
    if trial.id == id
        and tally_of(trial, check).run is not none
        and state.trials.last() is some(newest) {
      before.has_begun(newest.id) or not overrides_spec(newest, trial)
    }
  }
}

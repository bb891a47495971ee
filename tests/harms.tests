// Watches random histories for what would hurt a user. These go by the settings that were really in
// effect, and not by combinations or dependencies, so they don't share the model's idea of those.
import probation { Cause, Edit, Probation, Proposal, Trial, TrialId }
import random
import ./helpers { at, fields }
import ./histories { Ask, Run, Step, likely_step, monitored_step }
import ./model { Field, id_of }

type Settings = Map<Text, Int>
type Changes = Map<Text, Edit<Int>>

// One call, with the state on either side of it.
data Scene { before: Probation<Int>, step: Step, after: Probation<Int>, now: Moment }

// The clock moves in calls of its own, so that each scene has one reason for what it changes. But
// no call is made while the program is down.
fn history(seed: u32, has_terms: Bool = false) -> List<Scene> {
  var run = Run {}, rng = random.new(seed), scenes = List<Scene>()
  for _ in 0..(if has_terms { 80 } else { 40 }) {
    seconds = rng.below(4) - 1
    next = if has_terms {
      monitored_step(edit rng)
    } else {
      likely_step(edit rng, may_repeat: true)
    }

    downtime = if next is :restart and rng.below(2) == 0 { rng.below(20) } else { 0 }
    for (wait, step) in [(seconds, Step.advance), (downtime, next)] {
      before = copy run.state
      run.step(wait, step)
      scenes.push(Scene { before, step, after: run.state, now: run.model.now })
    }
  }

  scenes
}

// If the last of these scenes is a report, returns the position of the one that began its probe.
fn probe_start(scenes: [Scene]) -> Int? {
  :report(age, _) = (try scenes.last()).step else return none
  starts = List.filled_by(scenes.size, i => i).filter(i => scenes[i].step is :start_probe(_))
  starts.get(max(starts.size - 1 - age, 0))
}

// Whether the last of these scenes reverts a trial for a check that began while a later trial had
// given one of its fields another value.
fn is_excused(scenes: [Scene], trial: Trial<Int>) -> Bool {
  start = probe_start(scenes) else return false
  scenes[scenes.size - 1].after.status(trial.id) is :reverted(:unhealthy(_))
    and scenes[start].before.trials.any(
      later => later.id > trial.id
        and later.changes.any(
          (field, change) => trial.changes.get(field) is some(own) and own != change
        )
    )
}

fn shows(settings: Settings, changes: Changes) -> Bool {
  changes.all((field, change) => settings.get(field) == if change is :set(n) { n } else { none })
}

fn has_failed(state: Probation<Int>, id: TrialId) -> Bool {
  state.status(id) is :reverted(:expired | :unhealthy(_) | :rejected | :restarted)
}

// Whether each of these values is known good, or belongs to a trial that this call promoted.
fn Scene.has_confirmed(self, changes: Changes) -> Bool {
  promoted = @before.trials.filter(trial => @after.status(trial.id) is :promoted)
  changes.all(
    (field, change) => shows(@after.known_good, Map.of_pairs([(field, change)]))
      or promoted.any(trial => trial.changes.get(field) == change)
  )
}

// Whether a proposal that sets every field like this is refused as a repeat.
fn is_barred(take state: Probation<Int>, settings: Settings, now: Moment) -> Bool {
  var proposal = Proposal<Int>.new(["operator"], 60s)
  for field in Field.all {
    proposal = match settings.get(field.name) {
      some(value) => proposal.set(field.name, value)
      none => proposal.unset(field.name)
    }
  }

  state.begin(proposal, now) is :refused(:failed_before(_))
}

test "the settings that a trial began with or failed with aren't tried again" (seed: u32) {
  var at_start = Map<TrialId, Settings>(), bad = List<(Changes, Settings)>()
  scenes = history(seed)
  for end, scene in scenes {
    for trial in scene.after.trials { _ = at_start.get_or_insert(trial.id, scene.after.settings()) }
    for trial in scene.before.trials {
      if not has_failed(scene.after, trial.id) or is_excused(scenes[..=end], trial) { continue }
      for settings in [at_start[trial.id], scene.before.settings()] {
        if shows(settings, trial.changes) { bad.push((trial.changes, settings)) }
      }
    }

    if scene.step is :forget_failures(_) { bad.clear() }
    bad.retain(((changes, _)) => not scene.has_confirmed(changes))
    for (_, settings) in bad { expect is_barred(scene.after, settings, scene.now) }
  }
}

test "settings are only refused if they bring back all of a change that failed" (seed: u32) {
  var failed = List<Changes>(), rng = random.new(seed)
  for scene in history(seed) {
    for trial in scene.before.trials {
      if has_failed(scene.after, trial.id) { failed.push(trial.changes) }
    }

    settings = fields(Field.all.map(field => (Text(field.name), 1 + rng.below(2))))
    if is_barred(scene.after, settings, scene.now) {
      expect failed.any(changes => shows(settings, changes))
    }

    expect not is_barred(scene.after, scene.after.known_good, scene.now)
  }
}

test "a healthy report only counts for values that were in effect throughout the check" (
  seed: u32,
  has_terms: Bool,
) {
  scenes = history(seed, has_terms)
  for end, scene in scenes {
    if scene.step is not :report(_, true) { continue }
    start = probe_start(scenes[..=end]) else continue
    for trial in scene.before.trials {
      if scene.after.status(trial.id) == scene.before.status(trial.id) or trial.is_confirmed() {
        continue
      }

      for during in scenes[start..=end] {
        expect during.before.status(trial.id) is :awaiting(_)
        expect shows(during.before.settings(), trial.changes)
      }
    }
  }
}

test "good news never changes the settings in effect" (seed: u32, has_terms: Bool) {
  for scene in history(seed, has_terms) {
    if scene.step is :confirm(_, _) | :report(_, true) {
      expect scene.after.settings() == scene.before.settings()
    }
  }
}

// Terms that a proposal gave, with its trial and the position of the scene that began it.
data Promise { trial: Trial<Int>, ask: Ask, began: Int }

fn promises(scenes: [Scene]) -> List<Promise> {
  var found = List<Promise>()
  for began, scene in scenes {
    :begin(plan) = scene.step else continue
    trial = scene.after.trials.last() else continue
    if scene.before.status(trial.id) is not :unknown { continue }

    // Later terms for a check replace earlier ones.
    for _, ask in Map.of(plan.terms, ask => (ask.name, ask)) {
      found.push(Promise { trial, ask, began })
    }
  }

  found
}

// If the last of these scenes reports on the promise's check, from a probe that began after the
// trial did, returns the position of the probe's start, and whether it was healthy.
fn Promise.news(self, scenes: [Scene]) -> (Int, Bool)? {
  :report(_, is_healthy) = (try scenes.last()).step else return none
  start = try probe_start(scenes)
  if start < @began or scenes[start].step != :start_probe(@ask.name) { return none }
  (start, is_healthy)
}

// Whether these scenes have the passes and the soak, with nothing in between to cast doubt on them.
fn Promise.is_kept_in(self, scenes: [Scene]) -> Bool {
  var passes = 0, soaked = 0s, free_from = @began
  for at in @began + 1..scenes.size {
    scene = scenes[at]
    news = @news(scenes[..=at])
    if passes > 0 { soaked += max(scene.now - scenes[at - 1].now, 0s) }
    if scene.step is :restart
        or news is some((_, false))
        or not shows(scene.after.settings(), @trial.changes) {
      passes = 0
      soaked = 0s
      free_from = @began
    } else if news is some((start, true))
        and scenes[start..=at].all(during => shows(during.after.settings(), @trial.changes)) {
      if start > free_from {
        passes += 1
        free_from = at
      }

      if passes >= @ask.passes and soaked >= @ask.soak * 1s { return true }
    }
  }

  false
}

test "nothing becomes known good without the unbroken run that was asked for" (seed: u32) {
  scenes = history(seed, has_terms: true)
  for promise in promises(scenes) {
    if promise.ask.passes == 1 and promise.ask.soak == 0 { continue }
    end = scenes.find_where(scene => scene.after.status(promise.trial.id) is :promoted)
      else continue
    expect promise.is_kept_in(scenes[..=end])
  }
}

// Returns where each probe began that has failed since the last sign of good health, which is a
// healthy probe that began after all the bad news.
fn Promise.failed_probes(self, scenes: [Scene]) -> Set<Int> {
  var failed = Set<Int>(), last_bad = 0
  for at in @began..scenes.size {
    (start, is_healthy) = @news(scenes[..=at]) else continue
    if not is_healthy {
      failed.add(start)
      last_bad = at
    } else if start > last_bad {
      failed.clear()
    }
  }

  failed
}

test "misses that were allowed for never make a change unhealthy, or get it barred" (seed: u32) {
  scenes = history(seed, has_terms: true)
  for promise in promises(scenes) {
    trial = promise.trial
    cause = Cause.unhealthy(promise.ask.name.name)
    end = scenes.find_where(scene => scene.after.status(trial.id) == :reverted(cause)) else continue
    failed = promise.failed_probes(scenes[..=end])
    expect failed.size > promise.ask.misses
    if scenes[end].after.failures.any(failure => failure.trial == trial.id) {
      expect failed.count(start => shows(scenes[start].after.settings(), trial.changes))
        > promise.ask.misses
    }
  }
}

// This keeps its own count of each trial's time, and never looks at a deadline.
test "a trial expires just when the time that it was last given runs out" (
  seed: u32,
  has_terms: Bool,
) {
  var left = Map<TrialId, Duration>(), last = at(0), begun = 0
  for scene in history(seed, has_terms) {
    for _, edit time in left { time -= max(scene.now - last, 0s) }
    last = scene.now
    for trial in scene.before.trials {
      is_due = not trial.is_confirmed() and left[trial.id] <= 0s
      expect is_due == (scene.after.status(trial.id) == :reverted(:expired))
    }

    if scene.step is :begin(plan) and scene.after.status(id_of(begun)) is :awaiting(_) {
      left[id_of(begun)] = plan.seconds * 1s
      begun += 1
    } else if scene.step is :set_time_left(pick, seconds) and seconds > 0 {
      left[id_of(max(begun - pick, 0))] = seconds * 1s
    }
  }
}

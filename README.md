# probation
A bad setting can cut off the very person who would fix it. This Stet package lets a program apply each change to its settings provisionally, and takes the change back unless it's confirmed in time. It keeps a last known good state through overlapping changes and restarts, and remembers what has failed so that it isn't tried again by accident.

The package reads no clock and no file. You pass in the time, confirmations, health reports and restarts, and it tells you which settings to run with.

## A first example
Add the package with `stet add PATH/TO/THIS/FOLDER local/probation`. This program tries two changes to a router. The operator confirms the first, but the second locks them out.

```stet
import local/probation { Probation, Proposal }

fn show(settings: Map<Text, Int>) {
  Console.print("mtu is {settings["mtu"]}, and port is {settings["port"]}")
}

fn main() {
  start = Clock.now()
  var router = Probation<Int>.new(Map.of_pairs([("mtu", 1500), ("port", 22)]))

  mtu = Proposal<Int>.new(needs: ["operator"], time_limit: 1m).set("mtu", 9000)
  port = Proposal<Int>.new(needs: ["operator"], time_limit: 1m).set("port", 0)
  :started(mtu_trial) = router.begin(mtu, start) else return
  :started(port_trial) = router.begin(port, start) else return
  show(router.settings())

  Console.print("{router.confirm(mtu_trial, "operator", start + 30s)}")
  router.advance(start + 1m)
  show(router.settings())

  Console.print("{router.confirm(port_trial, "operator", start + 90s)}")
  if router.begin(port, start + 2m) is :refused(reason) { Console.print("refused: {reason}") }
}
```
It prints:
```text
mtu is 9000, and port is 0
accepted
mtu is 9000, and port is 22
too late: the trial was reverted because it wasn't confirmed in time
refused: it repeats what failed in trial 2
```

## How it works
Settings are named *fields*, whose values can be of any one type that can be copied and compared. The *known good* settings are the ones to fall back on.

A *proposal* sets or unsets some fields, names the *confirmations* that it needs, and has a time limit. When you begin it, it becomes a *trial*, and its values are in effect at once. A trial that gets every confirmation before its deadline is *promoted*, and its values become known good. One that doesn't is *reverted*. Until then, the trial is *open*. A promotion is final, so only a new trial can undo it.

Several trials can be open at once. A trial *builds on* the open ones that touch one of its fields, and on any that it names. It's promoted only after they are, so confirming it doesn't confirm them, and it's reverted if any of them is. A trial *overrides* an earlier one if it gives one of that one's fields a different value.

A trial *fails* if it expires, is rejected, runs out of restarts, or has a failed health check held against it. Its *combination* is then remembered, which is the values of its own fields and of those of the trials under it. A proposal that would bring all of those values back is refused, whatever else it changes, unless it's marked as a *retry*. Confirming a retry clears the failure. A new trial also builds on any open one that's keeping it from completing a failed combination.

## Using it
1. **After every call that takes the time, save the state, and then put `settings()` into effect.** Even a call that refuses first reverts whatever is overdue. Save with `json.encode(state)`.
2. **Call `advance` when `next_deadline()` comes.** If the clock may be set back, also call it every second or so.
3. **Each time that your program starts, load the state and call `restart` before any other call.** Load with `json.decode<Probation<Value>>(saved)`.
4. **If a save fails, `cancel` any trial that the call began, and put `settings()` into effect anyway.** A bad setting may be what filled the disk. Keep trying to save, and meanwhile go on from the state in memory, without reloading the older one.

| Call | What it does |
|-|-|
| `begin(proposal, now)` | Puts a change on trial, or says why it's refused. |
| `confirm(id, name, now)` | Gives a trial one of its confirmations by hand. |
| `start_probe(check)`, `report(probe, health, now)` | Go before and after a health check, whose result may confirm or revert trials. |
| `progress(id, check)` | Returns how far a trial has come with a health check. It's none unless the trial is open and needs that check. |
| `set_time_left(id, time_left, now)` | Moves the deadline of a trial that's waiting for a confirmation to that long after `now`, or says why it can't. |
| `reject(id, now)`, `cancel(id, now)` | Revert a trial early. Only `reject` counts as a failure. |
| `advance(now)`, `next_deadline()` | Revert what's overdue, and say when that's next needed. |
| `restart(now)` | Reverts each unconfirmed trial that's overdue or has no restart to spare. They're judged together, by the settings that were running. |
| `settings()`, `known_good`, `trials`, `failures`, `status(id)` | Show where things stand. |
| `take_events()` | Returns the promotions and reverts since it was last called. They're kept and saved until then. |
| `forget_failures(matches)`, `forget_verdicts(before)` | Drop old history, which is otherwise kept for good. |

A proposal is built with `set`, `unset`, `building_on(id)`, `allowing_restarts(count)`, `with_terms(check, passes, soak, misses)` and `as_retry()`. By default, it has no restart to spare.

## Health checks
A confirmation can come from a health check, such as a ping, that has the same name. A check takes time, and trials may come and go meanwhile. So call `start_probe` just before you run it. That returns a *probe*, which records the trials that were in effect. Pass it to `report` with the result. The report *speaks for* the trials that need that confirmation and began before the probe did. One report decides, unless a trial asks for several or forgives some, as the next section explains.

- **A healthy report gives the confirmation,** but not to a trial that was overridden at any time during the check, since its values weren't tested.
- **An unhealthy report reverts the trials that it speaks for,** with the cause `:unhealthy(check)`. It gives the same cause to each trial that began before the probe and overrides one with that cause, whatever confirmations it needs or has. The exception is a trial that needs the check and forgives this report, which can only fall as built on another.
- **An unhealthy report is held against the change that was running.** Of the trials with that cause, only those that nothing was overriding when the probe began are remembered. If a trial has forgiven earlier reports in a row, the same goes for their probes.

### Judging a change by a run of checks
One report decides, unless you give *terms* for its check. Those are the healthy reports that it needs in a row (its *passes*), the time that they have to span (its *soak*), and the unhealthy ones that it forgives in a row (its *misses*). This change needs three pings in a row that span a minute, and forgives one miss at a time.

```stet
import local/probation { Health, Probation, Proposal }

fn main() {
  start = Clock.now()
  var router = Probation<Int>.new(Map.of_pairs([("mtu", 1500)]))

  mtu = Proposal<Int>.new(needs: ["ping"], time_limit: 10m)
    .set("mtu", 9000)
    .with_terms("ping", passes: 3, soak: 1m, misses: 1)
  :started(trial) = router.begin(mtu, start) else return

  // There's a ping every 20 seconds, and the second is lost.
  for i, health in [Health.healthy, :unhealthy, :healthy, :healthy, :healthy, :healthy] {
    probe = router.start_probe("ping")  // Then run the check.
    router.report(probe, health, start + i * 20s)
    Console.print(match router.progress(trial, "ping") {
      some(got) => "passes: {got.passes} in {got.span.seconds()} s, misses: {got.misses}"
      none => "{router.status(trial)}"
    })
  }
}
```
It prints:
```text
passes: 1 in 0 s, misses: 0
passes: 0 in 0 s, misses: 1
passes: 1 in 0 s, misses: 0
passes: 2 in 20 s, misses: 0
passes: 3 in 40 s, misses: 0
promoted
```

The defaults are one pass, no soak and no misses. Each trial counts for itself, for each check, for as long as it's open. Terms and progress are saved with the state.

- **A pass** is a healthy report whose probe began after the trial's latest pass or miss was reported, with no override since. So start each probe after you've reported the last: repeated reports and overlapping probes count once.
- **The confirmation is given at a pass** that leaves the run with enough passes, and with at least the soak since its first. Time alone never gives it, and the deadline still applies, so allow time for a run to start again. A confirmation that has been given is never lost.
- **A run of passes ends** at any unhealthy report that speaks for the trial, when a trial that overrides it begins, and at a restart. Setting the clock back neither adds time to it nor removes any.
- **A miss** is an unhealthy report whose probe began after the trial's latest miss was reported. A healthy report from such a probe sets the misses to zero. Both hold while the trial is overridden, and a restart keeps the misses. The first miss beyond those that it forgives reverts the trial, and any other unhealthy report only ends its run.
- **A missing confirmation that takes several passes or a soak can't be given by hand.** `confirm` answers `:needs_reports`.
- **Terms are refused as `:impossible_terms(check)`** if they have no passes, if the soak is negative or isn't shorter than the time limit, or if the proposal doesn't need that check. Giving terms twice for a check replaces the first.

## Changing how long a trial has left
`set_time_left` makes a deadline later or sooner, by any positive time and as often as you like. The trial keeps everything else, including its confirmations, passes, soak and misses, and there's no event.

```stet
import local/probation { Probation, Proposal }

fn main() {
  start = Clock.now()
  var router = Probation<Int>.new(Map.of_pairs([("mtu", 1500)]))

  mtu = Proposal<Int>.new(needs: ["operator"], time_limit: 1h).set("mtu", 9000)
  :started(trial) = router.begin(mtu, start) else return

  // Ten minutes in, settle it within five more. Once those are up, it's too late to add any.
  Console.print("{router.set_time_left(trial, 5m, start + 10m)}")
  Console.print("{router.set_time_left(trial, 5m, start + 15m)}")
}
```
It prints:
```text
accepted
too late: the trial was reverted because it wasn't confirmed in time
```

The answer is the first of these that applies, and only the last moves the deadline: `:unknown_trial`, `:too_late(cause)` if it has been reverted, `:no_deadline` if it's promoted or has all its confirmations, `:no_time` if the time is zero or negative, and `:accepted`.

Ask for `next_deadline()` again afterward, since it may now be sooner than the timer that you've set. No other trial's deadline moves, and a trial still falls when one under it expires, so give each of those more time too.

## The demo
demo/main.stet keeps a router's settings in router.json, and is a good program to start from. Its `Session.step` loads the state, makes a call, saves the state and puts the settings into effect, and your own code would go in `print_settings`. The files beside it deal with what can go wrong. Build it with `stet build demo/main.stet -o tmp/router`, and then:

    cd tmp
    ./router try mtu 1400 60
    ./router try port 0 5
    ./router confirm 1    # The new MTU becomes known good.
    ./router watch        # Within five seconds, the port is 22 again.
    ./router try port 0 5 # Refused.

Each command prints the settings, which stands for putting them into effect. If `try`, `confirm` or `boot` can't save, it still takes back what's due, puts nothing new into effect, and exits with 1.

While `watch` runs, a change that isn't confirmed is taken back on time:
- **If the file is missing, damaged or unreadable,** `watch` goes on from the state that it last read. It saves a missing file again. It leaves a damaged or unreadable one alone, logs the problem, and tries again each second until that works.
- **If it can't save, or the clock is set back, or both,** it goes on counting in memory. What it has taken back stays so when the file works again, and is remembered as failed.
- **If another command's output stalls,** as in a paused terminal or an unread pipe, that command lets the others go ahead. When it resumes, it prints the settings again if they have changed.

Commands that run at once act as if one ran after the other, even from folders that share the file through a symbolic link.

## Limits
All of these follow from the rules, but could surprise or hurt you.

### The clock
The package goes by the times that you pass in. Each step forward counts as time gone by, and a step back counts as none.
- **A clock that jumps ahead, even to correct itself, can expire a trial or complete its soak early.** If a device boots in 1970 and then has its clock put right, a good change may expire and be remembered as failed.
- **Setting the clock back loses the time since the last call.** A program that only wakes at the deadline could give a trial its whole limit again, and accept a confirmation that was really late.
- **Time ends at the last Moment, some 18,000 years away.** A deadline past that is cut short. If that's over 36,000 years after a run's first pass, the run can lose some of its soak, but never gains any.

### Health checks and soaks
- **Two healthy changes to one field can both go.** The earlier one gets no pass while it's overridden. If it then expires, it's remembered, and takes the later one with it. So to replace a trial that's waiting for a health check, cancel it first.
- **A pass counts while the trial underneath is overridden.** Say that b = 1 is `building_on` a = 1, and gets its ping while a = 2 is in effect. If you cancel a = 2 and confirm a = 1, the known good pair is one that no ping saw.
- **A soak needs no checks in the middle.** With two passes and 300 s, reports at 1 s and 301 s promote a trial, even if your monitor was stalled in between.
- **A trial that has too little time for its run expires, and is remembered.** Forgiven misses can use up its time, and `set_time_left` accepts a time that's too short for the soak. To drop a change without having it remembered, `cancel` it.

### What's remembered as failed
- **A failed combination can come into effect, and even become known good,** since a failure doesn't tie together trials that were already open. Say that a is 0, a = 1 and b = 1 are on trial, and a = 0 fails on top of b = 1. If b = 1 is then confirmed and a = 1 expires, the failed pair is known good. If you know that two changes belong together, use `building_on`.
- **A bad change can be retried for ever.** Say that a = 1 needs a ping, and a = 2 overrides it and forgives one miss. One unhealthy report reverts both, and neither is remembered, so the same two are accepted again.
- **A restart can blame the change that wasn't running.** If a = 1 is waiting, and a = 2 overrides it and has its confirmations, then after a crash a = 1 is remembered, and a = 2 isn't.
- **A fix that begins during a failing check is remembered with the failure.** Say that b = 1 is `building_on` a = 1, a probe begins, a = 2 begins, and the report is unhealthy. Then b = 1 with a = 2 is remembered too, though it was never checked, and is refused even once a = 2 is known good.
- **Terms only protect their own trial.** If another trial has the same values and doesn't forgive a miss, they're remembered as its failure while the first is still trying them.

### Saved states
- **A revert that isn't saved is lost at the next load.** The trial is then open until its deadline, and can still be confirmed. That goes for a `reject` or a `restart` too, and for the demo's `boot`.
- **A damaged state may still load,** since only some of it is checked. One flipped bit can drop a trial's terms, or put its deadline off for centuries.
- **A build from before there were terms ignores them.** It promotes such a trial at its first healthy report, and if it saves the state, the terms are gone for newer builds too.
- **A value has to be one that JSON can load.** A `json.Tree` that's built over 100 levels deep is saved, but can't be loaded.

### Values and sizes
- **A proposal is refused as `:not_comparable(field)` if it sets a value that doesn't equal itself,** such as a NaN or a record that holds one, even if it's a retry. A type whose own `equals` handles NaN, say by comparing the float's `bits()`, works as any other does. The starting settings or a saved state may hold such a value, and a trial may replace or unset it.
- **The package is meant for up to hundreds of trials open at once.** A thousand on one field take about 40 ms to begin, and 2 MB to save. A thousand that each build on the last and add a field take 9 MB, and about 25 ms to revert together. If they fail and are begun again with a value corrected, one healthy report promotes them in about 20 ms. A thousand that each add a field and all share a version field take a few seconds to begin.

### The demo's limits
- **A `try` or `confirm` that exits with 1 may still have been saved.** If a save fails at its last sync, the new file is already in place. The next command then finds that trial, or that confirmation.
- **The demo keeps no second copy of its state, and `watch` reads the file once a second.** What another command has saved since is lost if the file is then removed, even a promotion. A command that starts while the file is missing starts from the factory settings, and one that starts while it's damaged or unreadable takes nothing back until that's mended.
- **If another command has saved a different state meanwhile, that state decides,** even if it brings back a change that `watch` took back and couldn't save. So does an older copy that you put back.
- **A slow save can delay a revert,** whichever command makes it. So can a slow read, a command that's suspended while it has the lock, and a stall in `watch`'s own output or log.
- **Setting the clock back can cost up to a second each time,** if another command saves just before or after.
- **A crash just after a save can lose the line that reports a promotion or a revert.**

## What's proved
The proofs are checked with Int for the values. Those about a whole series of calls are in proved.stet, and have no saving or loading in between.

Deadlines and soaks are proved by the times that you pass in, and not by real time. "Limits" says what a clock that jumps can do.

**Settings and confirmations**
- `settings()` are the known good ones with just the open trials on top. Where several trials touch a field, the latest decides it.
- The known good settings change only by gaining the changes of promoted trials. A trial is promoted only when it has had every confirmation before its deadline, and nothing that it's built on is open or reverted.
- An open trial never loses a confirmation. The call that makes a trial ready for promotion also promotes it.
- A trial that has ended is never open again. One that's confirmed too late stays reverted, whatever calls and times follow, though its status is `:unknown` once you forget its verdict.

**Deadlines and reverts**
- After any call that takes the time, no unconfirmed trial is open past its deadline.
- A trial that stays unconfirmed expires after exactly its time limit, or the time left that it was last given, unless it's reverted first. Its deadline goes back with the clock, and doesn't move when another trial is given a new time left.
- A new time left is accepted just when it's positive, and the trial is still open and missing a confirmation once the overdue ones have gone. Otherwise the answer is the first that applies. The trial keeps everything but its deadline, including its passes, soak and misses.
- Those two rules hold up to the last Moment, as "Limits" explains.
- A call that takes the time reverts exactly the trials that are overdue, those that it's aimed at or that are out of restarts, and those built on a reverted one. Each is given a true cause, and no trial disappears without a verdict.
- A new trial builds on just the open ones that it names or shares a field with, and, unless it's a retry, those that keep it from completing a remembered failure. That means a failure whose values the new trial sets in part, and whose other values are known good or on trial. It builds on each trial that gives one of that failure's fields a different value.

**Health reports**
- A report speaks only for the trials that need its check and began before its probe. An unhealthy one reverts those for which it's a miss beyond the ones that they forgive.
- Those get the cause `:unhealthy`, unless they're overdue or fall with a trial that is. The cause passes up to each trial that overrides and is built on one that has it, if that trial began before the probe and doesn't need the check. No other trial gets it.
- A failed check is held against a trial only if `settings()` showed all of its change when the probe began. It's never held against one that was overridden then, or when the probe of an earlier miss in the row began.
- A healthy report confirms a trial just when it comes in time, and is a pass that completes the run that the trial asked for. It never does so unless `settings()` showed all of the trial's change from the start of the probe on.

**Runs of checks**
- A trial whose terms ask for several passes or a soak isn't promoted until it has had that many healthy reports, each from a probe that began after the one before was reported, with the soak between the first and the last. Throughout that run, `settings()` show all of its change, there's no restart, and no report on that check that speaks for it is unhealthy. Neither a confirmation by hand nor a new time left gets around that.
- If a trial needs a check and has a miss to spare, a report on that check never makes it unhealthy, and fails it only if it's overdue. It can still fall with a trial under it, and its values can still be barred as another trial's failure.
- Each report counts passes and misses by the rules above, and `progress` shows those counts. An override or a restart ends a trial's runs and keeps its misses, and no other call changes those counts.
- A trial keeps the terms that were proposed, and never begins with terms that can't be met. A new time left may still be too short for them. `confirm` answers `:needs_reports` just when an open trial is missing that confirmation and it takes several passes or a soak.

**Failures**
- A trial *fails* if it expires, is rejected or runs out of restarts, or is unhealthy without having been overridden as above. Its *combination* is the values that its own fields, and those of the trials under it, had when it began. A failed trial's combination is remembered, unless it's known good or the same call clears it. No other trial is remembered.
- If its change is still in effect when it fails, the values that those fields have by then are remembered too. Where `reject` or `report` first reverts overdue trials and then fails others, this is proved just for the overdue ones.
- A restart remembers each unconfirmed trial that has no restart to spare in both of those ways, however long the program was down.
- A combination stays remembered until you forget it or it's cleared, and no longer. It's cleared when the known good settings have it. A promoted trial's values count for that even if a later trial replaces them in the same call, but not if that one sets another of the combination's fields.
- A proposal that would complete a remembered failure is refused, unless it's a retry. Each refusal's reason is true, so `:failed_before` means that every value of that failure would be back.
- Once a trial has failed, no proposal for one of its fields brings back the `settings()` that it was first tried with. The exceptions are a retry, a call to `forget_failures`, and a change that has been known good at some point since the trial began.
- Reverting other trials never leaves an open trial as part of a combination that was remembered as failed when it began, unless it's a retry. With promotions or new trials in between, this is only tested. A failure that comes after it began gives no such protection, as "Limits" shows.

**The demo**
- Once it has loaded the state, it calls `print_settings`, even if it can't save, unless it has noted that it's catching up after a stall. What it does in that case, that they're the right settings, that they get printed, and all else under "The demo" above is only tested.

`stet prove` lists two invariants in parts/health.stet as "not proved, since this program doesn't build their code". That's about the demo, which never calls `report`. They're proved for the package, as `stet prove proved.stet` shows, and a false one there fails `stet prove`.

## What's only tested
Random histories are compared with a plain model after each call, and are watched for harm that shows in `settings()`. They and the example tests check the rules above, and these:
- That saving and loading loses nothing.
- That each verdict is reported as one event, and in what order, and that a new time left isn't one.
- Which trial a cause or a refusal names when several would be true, and which confirmations a status lists as missing.
- That `Proposal.new`, `set`, `with_terms` and the other builders make the proposal that you asked for.
- That no trial begins with a value that doesn't equal itself, since every Int does.
- Values of other types, and some of the messages.

test/long_chains.stet times the revert of a thousand trials, test/corrected_chains.stet times their promotion, and test/readme.sh runs the examples on this page. The demo is tested with crashes, power cuts and commands that run at once, and `watch` with random series of faults in the file, the disk and the clock. test/stalled_output.py and test/linked_folders.py run the built demo with real terminals, pipes and links, and need Python 3 on Linux.

## What's checked at run time
A loaded state is rejected if its ids are out of order or reused, if a trial builds on a later or a reverted one, or if an unconfirmed trial was already overdue when it was saved. The rest is taken on trust, including that no dependency is missing, and the terms and counts.

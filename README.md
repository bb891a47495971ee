# probation
A Stet package that applies changes to a program's settings provisionally, and takes them back unless they're confirmed in time. It keeps a last known good state through overlapping trials and restarts. It reads no clock and no file: you pass in the time, confirmations, health reports and restarts.

Add it with `stet add PATH/TO/THIS/FOLDER local/probation`.

```stet
import local/probation { Probation, Proposal }

fn main() {
  now = Clock.now()
  var router = Probation<Int>.new(Map.of_pairs([("mtu", 1500), ("port", 22)]))

  mtu = Proposal<Int>.new(needs: ["operator", "ping"], time_limit: 2m).set("mtu", 9000)
  port = Proposal<Int>.new(needs: ["operator"], time_limit: 1m).set("port", 0)
  :started(mtu_trial) = router.begin(mtu, now) else return
  :started(port_trial) = router.begin(port, now) else return

  probe = router.start_probe("ping")  // Then run the check.
  router.report(probe, :healthy, now + 5s)
  Console.print("{router.confirm(mtu_trial, "operator", now + 30s)}")   // accepted
  Console.print("{router.confirm(port_trial, "operator", now + 90s)}")  // too late: …
  Console.print("{router.settings()}")  // mtu is 9000, and port is 22 again.
}
```

Settings are named fields, whose values can be of any one type that can be copied and compared. **A proposal is refused as `:not_comparable(field)` if it sets a value that doesn't equal itself,** such as a NaN or a record that holds one, even if it's a retry. A type whose own `equals` handles NaN, say by comparing the float's `bits()`, works as any other does. The starting settings or a saved state may hold such a value, and a trial may replace or unset it.

## Using it
**After every call that takes the time, save the state, and then put `settings()` into effect.** Even a call that refuses first reverts whatever is overdue. Call `advance` when `next_deadline()` comes, and `restart` before any other call each time your program starts. Save with `json.encode(state)`, and load with `json.decode<Probation<Value>>(saved)`.

**If the save fails, `cancel` any trial that the call began, and put `settings()` into effect anyway.** A bad setting may be what filled the disk. Keep trying to save, since a revert that isn't saved is lost at the next load, and the trial is then open until its deadline. Meanwhile go on from the state in memory, and don't reload the older one.

| Call | What it does |
|-|-|
| `begin(proposal, now)` | Puts a change on trial, or says why it's refused. |
| `confirm(id, name, now)` | Gives a trial one of its confirmations by hand. |
| `start_probe(check)`, `report(probe, health, now)` | Go before and after a health check. The result counts for the trials that need a confirmation of that name, and may confirm or revert them. |
| `progress(id, check)` | Returns an open trial's passes in a row, the time that they span, and its misses in a row. It's none unless the trial is open and needs that check. |
| `set_time_left(id, time_left, now)` | Moves the deadline of a trial that's waiting for a confirmation to that long after `now`, or says why it can't. |
| `reject(id, now)`, `cancel(id, now)` | Revert a trial early. Only `reject` counts as a failure. |
| `advance(now)`, `next_deadline()` | Revert what's overdue, and say when that's next needed. |
| `restart(now)` | Reverts each unconfirmed trial that's overdue or has no restart to spare. They're judged together, by the settings that were running. |
| `settings()`, `known_good`, `trials`, `failures`, `status(id)` | Show where things stand. |
| `take_events()` | Returns the promotions and reverts since it was last called. They're kept and saved until then. |
| `forget_failures(matches)`, `forget_verdicts(before)` | Drop old history, which is otherwise kept for good. |

A proposal is built with `set`, `unset`, `building_on(id)`, `allowing_restarts(count)`, `with_terms(check, passes, soak, misses)` and `as_retry()`.

- **A trial builds on** those that it names, those that touch one of its fields, and those that keep it from completing a failed combination. It's promoted only after they are, and is reverted if any of them is.
- **A failure is remembered** when a trial expires, is rejected or runs out of restarts, or when an unhealthy report is held against it. A proposal that would bring that combination of values back is refused, unless it's `as_retry()`.
- **An unhealthy report is held against the change that was running.** It gives the cause `:unhealthy(check)` to the trials that it speaks for, and to each that began before the probe and overrides one with that cause, whatever confirmations it needs or has. The exception is a trial that needs the check and forgives this report, which can only fall as built on another. Of those with the cause, only the ones that no trial was overriding when the probe began, or when the probe of any of their misses in a row began, are remembered.
- **A healthy report isn't a pass for a trial whose values a later one overrides,** since they weren't tested. If that trial then expires, it's remembered, and takes the later one with it. So to replace a trial that's waiting for a health check, cancel it first.
- **A failure doesn't tie together trials that were already open,** so they can leave a failed combination in effect, even as known good. Say that a is 0, a = 1 and b = 1 are on trial, and a = 0 fails on top of b = 1. If b = 1 is then confirmed and a = 1 expires, the failed pair is known good. If you know that two changes belong together, use `building_on`.

**If the clock may be set back, also call `advance` every second or so.** The time since the last call is lost when that happens, so a program that only wakes at the deadline could give a trial its whole limit again.

It's meant for up to hundreds of trials open at once. A thousand on one field take about 40 ms to begin, and 2 MB to save. A thousand that each build on the last and add a field take 9 MB, and about 25 ms to revert together. If they fail and are begun again with a value corrected, one healthy report promotes them in about 20 ms.

## Judging a change by a run of checks
One report decides, unless you give terms for its check. This change needs three pings in a row that span a minute, and forgives one miss at a time.

```stet
import local/probation { Health, Probation, Proposal }

fn main() {
  start = Clock.now()
  var router = Probation<Int>.new(Map.of_pairs([("mtu", 1500)]))

  mtu = Proposal<Int>.new(needs: ["ping"], time_limit: 10m)
    .set("mtu", 9000)
    .with_terms("ping", passes: 3, soak: 1m, misses: 1)
  :started(trial) = router.begin(mtu, start) else return

  // There's a ping every 20 seconds, and the second is lost.
  for i, health in [Health.healthy, :unhealthy, :healthy, :healthy, :healthy, :healthy] {
    probe = router.start_probe("ping")  // Then run the check.
    router.report(probe, health, start + i * 20s)
    Console.print(match router.progress(trial, "ping") {
      some(got) => "passes: {got.passes} in {got.span.seconds()} s, misses: {got.misses}"
      none => "{router.status(trial)}"
    })
  }
}
```
It prints:
```text
passes: 1 in 0 s, misses: 0
passes: 0 in 0 s, misses: 1
passes: 1 in 0 s, misses: 0
passes: 2 in 20 s, misses: 0
passes: 3 in 40 s, misses: 0
promoted
```

The defaults are one pass, no soak and no misses. Each trial counts for itself, for each check, for as long as it's open. Terms and progress are saved with the state, but a build from before there were terms ignores them.

- **A pass** is a healthy report whose probe began after the trial's latest pass or miss was reported, with no override since. So start each probe after you've reported the last: repeated reports and overlapping probes count once.
- **The confirmation is given at a pass** that leaves the run with enough passes, and with at least the soak since its first. Time alone never gives it, and the deadline still applies, so allow time for a run to start again. A confirmation that has been given is never lost.
- **A run ends** at any unhealthy report that speaks for the trial, when a trial that overrides it begins, and at a restart. Setting the clock back neither adds time to it nor removes any.
- **A miss** is an unhealthy report whose probe began after the trial's latest miss was reported. A healthy report from such a probe sets the misses to zero. Both hold while the trial is overridden, and a restart keeps the misses. The first miss beyond those that it forgives reverts the trial.
- **A missing confirmation that takes several passes or a soak can't be given by hand.** `confirm` answers `:needs_reports`.
- **Terms are refused as `:impossible_terms(check)`** if they have no passes, if the soak is negative or isn't shorter than the time limit, or if the proposal doesn't need that check. Giving terms twice for a check replaces the first.

## Changing how long a trial has left
`set_time_left` makes a deadline later or sooner, by any positive time and as often as you like. The trial keeps everything else, including its confirmations, passes, soak and misses, and there's no event.

```stet
import local/probation { Probation, Proposal }

fn main() {
  start = Clock.now()
  var router = Probation<Int>.new(Map.of_pairs([("mtu", 1500)]))

  mtu = Proposal<Int>.new(needs: ["operator"], time_limit: 1h).set("mtu", 9000)
  :started(trial) = router.begin(mtu, start) else return

  // Ten minutes in, settle it within five more. Once those are up, it's too late to add any.
  Console.print("{router.set_time_left(trial, 5m, start + 10m)}")
  Console.print("{router.set_time_left(trial, 5m, start + 15m)}")
}
```
It prints:
```text
accepted
too late: the trial was reverted because it wasn't confirmed in time
```

The answer is the first of these that applies, and only the last moves the deadline: `:unknown_trial`, `:too_late(cause)` if it has been reverted, `:no_deadline` if it's promoted or has all its confirmations, `:no_time` if the time is zero or negative, and `:accepted`.

- **Ask for `next_deadline()` again afterward,** since it may now be sooner than the timer that you've set.
- **No other trial's deadline moves.** A trial still falls when one under it expires, so give each of those more time too.
- **A time that's too short for the soak is accepted.** The trial then expires and is remembered. To drop a change without that, `cancel` it.

## The demo
demo/main.stet keeps a router's settings in router.json, and is a good program to start from. Build it with `stet build demo/main.stet -o tmp/router`, and then:

    cd tmp
    ./router try mtu 1400 60
    ./router try port 0 5
    ./router confirm 1    # The new MTU becomes known good.
    ./router watch        # Within five seconds, the port is 22 again.
    ./router try port 0 5 # Refused.

Printing the settings stands for putting them into effect. While `watch` runs, a change that isn't confirmed is taken back on time:
- **If the file is missing, damaged or unreadable,** `watch` goes on from the state that it last read. It saves a missing file again. It leaves a damaged or unreadable one alone, logs the problem, and tries again each second until that works.
- **If it can't save, or the clock is set back, or both,** it goes on counting in memory. What it has taken back stays so when the file works again, and is remembered as failed.
- **If another command's output stalls,** as in a paused terminal or an unread pipe, that command lets the others go ahead. When it resumes, it prints the settings again if they have changed.

Commands that run at once act as if one ran after the other, even from folders that share the file through a symbolic link.

It has these limits:
- **If another command has saved a different state meanwhile, that state decides,** even if it brings back a change that `watch` took back and couldn't save. So does an older copy that you put back. A command that starts while the file is missing starts from the factory settings.
- **A slow save can delay a revert,** whichever command makes it. So can a slow read, a command that's suspended while it has the lock, and a stall in `watch`'s own output or log.
- **`watch` reads the file once a second.** What another command has saved since is lost if the file is then removed, even a promotion.
- **Setting the clock back can cost up to a second each time,** if another command saves just before or after.

## What's proved
The proofs are checked with Int for the values. Those about a whole series of calls are in proved.stet, and have no saving or loading in between.

**Deadlines and soaks are proved by the times that you pass in, and not by real time.** Each step forward counts as time gone by, and a step back counts as none. So a clock that jumps ahead, even to correct itself, can expire a trial or complete its soak early. One that's set back can let in a confirmation that was really late.

**Settings and confirmations**
- `settings()` are the known good ones with just the open trials on top. Where several trials touch a field, the latest decides it.
- The known good settings change only by gaining the changes of promoted trials. A trial is promoted only when it has had every confirmation before its deadline, and nothing that it's built on is open or reverted.
- An open trial never loses a confirmation. The call that makes a trial ready for promotion also promotes it.
- A trial that has ended is never open again. One that's confirmed too late stays reverted, whatever calls and times follow, though its status is `:unknown` once you forget its verdict.

**Deadlines and reverts**
- After any call that takes the time, no unconfirmed trial is open past its deadline.
- A trial that stays unconfirmed expires after exactly its time limit, or the time left that it was last given, unless it's reverted first. Its deadline goes back with the clock, and doesn't move when another trial is given a new time left.
- A new time left is accepted just when it's positive, and the trial is still open and missing a confirmation once the overdue ones have gone. Otherwise the answer is the first that applies. The trial keeps everything but its deadline, including its passes, soak and misses.
- Those two rules hold up to the last Moment, some 18,000 years away. A deadline past that is cut short, and a soak may be too.
- A call that takes the time reverts exactly the trials that are overdue, those that it's aimed at or that are out of restarts, and those built on a reverted one. Each is given a true cause, and no trial disappears without a verdict.
- A new trial builds on just the open ones that it names or shares a field with, and, unless it's a retry, those that keep it from completing a remembered failure. That means a failure whose values the new trial sets in part, and whose other values are known good or on trial. It builds on each trial that gives one of that failure's fields a different value.

**Health reports**
- A report speaks only for the trials that need its check and began before its probe. An unhealthy one reverts those for which it's a miss beyond the ones that they forgive.
- Those get the cause `:unhealthy`, unless they're overdue or fall with a trial that is. The cause passes up to each trial that overrides and is built on one that has it, if that trial began before the probe and doesn't need the check. No other trial gets it.
- A failed check is held against a trial only if `settings()` showed all of its change when the probe began. It's never held against one that was overridden then, or when the probe of an earlier miss in the row began.
- A healthy report confirms a trial just when it comes in time, and is a pass that completes the run that the trial asked for. It never does so unless `settings()` showed all of the trial's change from the start of the probe on.

**Runs of checks**
- A trial whose terms ask for several passes or a soak isn't promoted until it has had that many healthy reports, each from a probe that began after the one before was reported, with the soak between the first and the last. Throughout that run, `settings()` show all of its change, there's no restart, and no report on that check that speaks for it is unhealthy. Neither a confirmation by hand nor a new time left gets around that.
- If a trial needs a check and has a miss to spare, a report on that check never makes it unhealthy, and fails it only if it's overdue. It can still fall with a trial under it, and its values can still be barred as another trial's failure.
- Each report counts passes and misses by the rules above, and `progress` shows those counts. An override or a restart ends a trial's runs and keeps its misses, and no other call changes those counts.
- A trial keeps the terms that were proposed, and never begins with terms that can't be met. A new time left may still be too short for them. `confirm` answers `:needs_reports` just when an open trial is missing that confirmation and it takes several passes or a soak.

**Failures**
- A trial *fails* if it expires, is rejected or runs out of restarts, or is unhealthy without having been overridden as above. Its *combination* is the values that its own fields, and those of the trials under it, had when it began. A failed trial's combination is remembered, unless it's known good or the same call clears it. No other trial is remembered.
- If its change is still in effect when it fails, the values that those fields have by then are remembered too. Where `reject` or `report` first reverts overdue trials and then fails others, this is proved just for the overdue ones.
- A restart remembers each unconfirmed trial that has no restart to spare in both of those ways, however long the program was down.
- A combination stays remembered until you forget it or it's cleared, and no longer. It's cleared when the known good settings have it. A promoted trial's values count for that even if a later trial replaces them in the same call, but not if that one sets another of the combination's fields.
- A proposal that would complete a remembered failure is refused, unless it's a retry. Each refusal's reason is true, so `:failed_before` means that every value of that failure would be back.
- Once a trial has failed, no proposal for one of its fields brings back the `settings()` that it was first tried with. The exceptions are a retry, a call to `forget_failures`, and a change that has been known good at some point since the trial began.
- Reverting other trials never leaves an open trial as part of a combination that was remembered as failed when it began, unless it's a retry. With promotions or new trials in between, this is only tested. A failure that comes after it began gives no such protection, as "Using it" shows.

**The demo**
- Once it has loaded the state, it calls the function that puts settings into effect, even if it can't save. That they're the right ones, that they get printed, and all else under "The demo" above is only tested.

`stet prove` lists some steps in parts/health.stet as "not proved, since this program doesn't build their code". That's about the demo, which never calls `report`. They're proved for the package, as `stet prove proved.stet` shows, and a false step there fails `stet prove`.

## What's only tested
Random histories are compared with a plain model after each call, and are watched for harm that shows in `settings()`. They and the example tests check the rules above, and these:
- That saving and loading loses nothing.
- That each verdict is reported as one event, and in what order, and that a new time left isn't one.
- Which trial a cause or a refusal names when several would be true, and which confirmations a status lists as missing.
- That `Proposal.new`, `set`, `with_terms` and the other builders make the proposal that you asked for.
- That no trial begins with a value that doesn't equal itself, since every Int does.
- Values of other types, and some of the messages.

test/long_chains.stet times the revert of a thousand trials, test/corrected_chains.stet times their promotion, and test/readme.sh runs the examples on this page. The demo is tested with crashes, power cuts and commands that run at once, and `watch` with random series of faults in the file, the disk and the clock. test/stalled_output.py and test/linked_folders.py run the built demo with real terminals, pipes and links, and need Python 3 on Linux.

## What's checked at run time
A loaded state is rejected if its ids are out of order or reused, if a trial builds on a later or a reverted one, or if an unconfirmed trial was already overdue when it was saved. The rest is taken on trust, including that no dependency is missing, and the terms and counts.

# Notes

## Rules that must always hold
1. My known good state only ever gets changes that had every one of their confirmations in time, and a late confirmation never brings a change back.
2. A change that I don't confirm is taken back at its deadline, even if the clock is set back or the program restarts.
3. A new time left moves only that trial's deadline, and not that of one under it or built on it. Once it's accepted, the trial expires after exactly that time, unless it's fully confirmed, reverted or given another before then.
4. When a trial is reverted, everything built on it goes too, and nothing else does.
5. A change that I confirmed in time is kept, once those under it are.
6. No change becomes known good until it has had an unbroken run of the passes and soak that I asked for, with its values in effect throughout.
7. A combination that failed isn't tried again unless I ask for that.
8. A failed check is never held against a change that was overridden when the check began.
9. A miss that I allowed for never makes that change unhealthy or gets it barred.
10. Whether a change with no restart to spare is remembered doesn't depend on how long my program was down.
11. No trial begins with a value that doesn't equal itself.
12. Saving and loading loses nothing.
13. Within the limits that README.md gives, while the demo's `watch` runs, an unconfirmed change is taken back on time, even if the file fails, the clock goes back or another command's output stalls.
14. Within the limits that README.md gives, a change that the demo told me is promoted stays known good.

## Other rules
### The package
- A proposal is refused for the first of these that applies: it has no changes, no confirmations or no time; its terms for a check can't be met (the first such check is named); a value doesn't equal itself (its first such field is named); it builds on a reverted or unknown trial; it has failed before. A check or a field that's given twice keeps its first place.
- A confirmation at the very moment of the deadline is too late.
- A repeated confirmation is accepted and does nothing, even if only health reports could have given it, and so is any confirmation of a promoted trial.
- A trial that has all its confirmations no longer has a deadline or a limit on restarts. A miss beyond those that it forgives can still revert it while it waits for an earlier trial.
- Confirmations last through the restarts that a trial allows, so a change that takes effect at boot should need one that's only given after the boot.
- Whether a probe began after a report goes by the order of the calls, and not by the clock. A probe from before a restart can still be the first pass of a new run.
- Every call but `restart` reverts and reports the overdue trials first. So a trial that falls with one of those isn't blamed by that `reject` or `report`, and one that the call goes on to blame isn't remembered with their values unless it began with them.
- A trial that's overdue itself has expired, and is remembered, even if it would also have fallen with another.
- Trials that end together are reported oldest first. If several directly under one trial are reverted together, it names the earliest as its cause.
- Values are compared with `==`. In a state from before such values were refused, all those that don't equal themselves count as one value.
- A trial from a state that was saved before there were terms has the default ones, and starts with no passes and no misses.

### The demo
- A command that resumes after a stall takes back what's due, and prints the settings again if they have changed or a trial has just ended. If the file has failed by then, it goes on from memory as `watch` does, and logs the problem without changing its exit code. It holds up the other commands for 50 ms.
- A revert gets a line of its own only once it's saved, and `watch` tries again each second, and doesn't exit, until then.
- A state in the file counts as another command's unless it's just what this run last read or tried to save, apart from white space around it. So another command's save decides even if it only noted the time.
- A symbolic link is followed afresh at each step. If the file that it leads to is removed, that's saved again. If the link itself is removed, a plain file takes its place.

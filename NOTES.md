# Notes

## Rules that must always hold
1. My known good state only ever gets changes that had every one of their confirmations in time.
2. A change that I don't confirm is taken back at its deadline, even if the clock is set back or the program restarts.
3. When a trial is reverted, everything built on it goes too, and nothing else does.
4. A late confirmation never brings a change back.
5. A combination that failed isn't tried again unless I ask for that.
6. A change that I confirmed in time is kept, once those under it are.
7. Saving and loading loses nothing.
8. A failed check is never held against a change that was overridden when the check began.
9. Whether a change with no restart to spare is remembered doesn't depend on how long my program was down.
10. No trial begins with a value that doesn't equal itself.
11. No change becomes known good until it has had an unbroken run of the passes and soak that I asked for, with its values in effect throughout.
12. A miss that I allowed for never makes that change unhealthy or gets it barred.
13. Once a new time left is accepted, the trial expires after exactly that time, unless it's fully confirmed, reverted or given another before then.
14. Giving one trial a new time left never changes how long another has, even one under it or built on it.
15. Within the limits that README.md gives, while the demo's `watch` runs, an unconfirmed change is taken back on time, even if the file fails, the clock goes back or another command's output stalls.
16. Within the limits that README.md gives, a change that the demo told me is promoted stays known good.

## Other rules
- A confirmation at the very moment of the deadline is too late.
- Confirming a later trial doesn't confirm the ones under it.
- A failed combination is the values of the failed trial's fields, and of the fields of the trials that it was built on, when it began. If other trials have changed the latter by the time that it fails, and its own values are still in effect, the newer values are remembered as a second failure. Values that came and went in between aren't, even if the same call has only just reverted them as overdue, unless that call is `restart`. A change that would bring all of a failure's values back is refused, even if it changes other fields too.
- A proposal is refused for the first of these that applies: it has no changes, no confirmations or no time; its terms for a check can't be met (the first such check is named); a value doesn't equal itself (its first such field is named); it builds on a reverted or unknown trial; it has failed before.
- A check whose terms are given twice keeps its first place among those, as a field that's set twice does.
- A new time left gets the first of these answers that applies, and only the last moves the deadline: there's no such trial; it has been reverted, even if by this call, as overdue; it has no deadline, being promoted or fully confirmed; the time is zero or negative; accepted.
- A new time left changes nothing else about the trial, so its passes, its misses and the time that it has soaked all stay. It's accepted even if it's too short for the soak, and the trial is then remembered if it expires.
- A time limit or a time left that reaches past the last Moment ends there. If that's over 36,000 years after a run's first pass, the run can lose some of its soak, but never gains any.
- A trial that has all its confirmations no longer has a deadline or a limit on restarts. A miss beyond those that it forgives can still revert it while it waits for an earlier trial.
- Confirmations last through the restarts that a trial allows. A change that takes effect at boot should need one that's only given after the boot.
- A repeated confirmation is accepted and does nothing, even if only health reports could have given it, and so is any confirmation of a promoted trial.
- A confirmation that's given by hand isn't a pass, and leaves the run and the misses as they are.
- A healthy report is a pass if it speaks for the trial, no trial has overridden it since the probe began, and the probe began after the trial's latest pass or miss was reported. "After" goes by the order of the calls, and not by the clock. A probe from before a restart can still be the first pass of a new run.
- An unhealthy report whose probe began before the trial's latest miss was reported is forgiven, and isn't a miss, even if the misses have gone back to zero since. It still ends the run.
- A trial that forgives a report doesn't pass the cause `:unhealthy` on to those that override it.
- A trial that was overridden for an earlier miss in the row isn't remembered, even if the same report fails a trial that it overrides.
- Terms only protect their own trial. If another trial has the same values and doesn't forgive a miss, they're remembered as its failure. A trial whose misses leave it no time for a run expires, and is remembered.
- A trial from a state that was saved before there were terms starts with no passes and no misses, and keeps its confirmations.
- A promoted change is final. Only a new trial undoes it.
- `now` is the time of the call. If it's earlier than the last one, the clock is taken to have been set back, and each trial keeps the time that it had left at the last call.
- If several trials directly under one are reverted together, it names the earliest as its cause. Trials that end together are reported oldest first. Every call but `restart` reverts and reports the overdue ones first, so a trial that falls with one of those isn't blamed by that `reject` or `report`.
- A trial that only fell with another isn't remembered as failed, but one that was overdue itself is.
- A combination that the known good settings have is never remembered as failed, so confirming a retry clears its failure. That holds even if a later trial that's promoted in the same call replaces the retry's values, but not if that trial sets one of the failure's other fields, since that may be what made the retry work.
- The demo prints the settings after every call, which stands for putting them into effect. If it can't save, it still takes back what's due, begins and confirms nothing, and exits with 1, except that `watch` tries again each second. But a save that fails at its last sync has already replaced the file, so a `try` or `confirm` that exits with 1 may still have been saved. A crash just after a save can lose the line that reports an event.
- Once a run of the demo has read or saved a state, it goes on from that whenever the file is missing, damaged or unreadable. That's `watch`, or any command that resumes after a stall. It reports a revert in a line of its own only once that's saved, and `watch` doesn't exit until then.
- A state in the file counts as different unless it's just what that run last read or tried to save, apart from white space around it. So another command's save decides even if it only noted the time.
- A command whose output stalls holds up the others for 50 ms. When it resumes, it takes back what's due, and prints the settings again if they have changed or a trial has just ended. A problem with the file at that point is logged, and doesn't change its exit code.
- The demo follows a symbolic link afresh at each step. If the file that it leads to is removed, that's saved again. If the link itself is removed, a plain file takes its place.
- Values are compared with `==`. A state that was saved before rule 10 may have trials and failures whose values don't equal themselves, and all those count as one value.

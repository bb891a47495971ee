# Reviews

## 2027-01-07, at 20c3a30
I read the code and its claims, and tried the package through callers of my own. The two bugs are below. These all worked:
- New times left from 1 µs to the largest Duration, given in turn, with reloads between.
- Saving and loading odd names, `none`, -0.0, records with defaults, and 1.2 million verdicts.
- 10,000 remembered failures, and 1,000 open trials that share a field or are all retries.
- The demo with 30 commands at once, odd arguments, and a state file that's cut short, empty or reached through a link.

### Bug 1: one healthy report takes minutes when a failed chain is corrected and tried again
**Input.** Start with no settings. Every trial needs only ping, and has 60 s.
1. At 0, begin 1,000 trials. They set f0 = 1, f1 = 1 and so on, and each is `building_on` the last.
2. Call `advance` at 60, so that they all expire.
3. At 100, begin the same chain with f0 = 2. None is a retry, and all are accepted.
4. At 101, pass in one healthy report for ping.

**Right answer.** All are promoted in well under a second. README.md says that the package is meant for hundreds of open trials, and gives times in milliseconds for this very chain. The same report takes 4 ms if the failures are forgotten first, and 16 ms if the chain is retried unchanged.

**What it did.** They were all promoted, but the report took six minutes. No other trial can be confirmed or taken back meanwhile.

| Trials in the chain | 100 | 200 | 300 | 500 | 1,000 |
|-|-|-|-|-|-|
| Time for the report | 43 ms | 0.5 s | 2.2 s | 14 s | 365 s |

### Bug 2: the demo keeps a bad change past its deadline if it can't save and the clock is set back
**Input.** Run `try port 0 5`, and then `watch`. After 1.5 s, fill the disk and set the clock back an hour. In a scenario test, that's `scenarios.set_disk_fault(:full)` and `scenarios.move_clock(-1h)`.

**Right answer.** The port is 22 again in about four more seconds. Rule 2 of NOTES.md says that a change is taken back at its deadline "even if the clock is set back", and NOTES.md says that the demo "still takes back what's due" if it can't save. It does so with either fault alone.

**What it did.** Ten minutes later, `watch` was still printing `port=0`. It had gone back to 22 when I looked again at 61 minutes, after the clock had caught up. The built demo also keeps the change when its saves fail and the times in router.json are an hour ahead. README.md offers the demo as the program to start from.

### For the owner to decide
I saw each of these. They follow the rules as written, but could hurt a user.
1. **Correcting a clock counts as time gone by, so it can bar a good change.** A trial has 600 s and one restart. The device boots in 1970, and its clock is put right 40 s after the trial began. The operator's confirmation is then too late, and the change is remembered as failed.
2. **It can also stand in for a soak.** A trial asks for two passes and 300 s. It has a pass at 1, an `advance` at -300 and a pass at 3, and becomes known good after two seconds.
3. **Setting the clock back between calls lets a late confirmation in.** A 60 s trial gets no call for 50 minutes, and the clock goes back an hour. The confirmation is accepted. README.md advises an `advance` every second.
4. **A revert that isn't saved is undone.** In the demo, run `try port 0 600`, and then `boot` when it can't save, which restores port 22. The next `watch` puts port 0 back into effect, and `confirm 1` makes it known good. A `reject` that isn't saved is lost in the same way.
5. **Two healthy changes to one field both go.** a = 1 and then a = 2 each need ping, and every report is healthy. The first can't get a pass, so it expires, is barred, and takes the second with it.
6. **A combination that failed can become known good.** README.md's example does so: a = 0 is rejected on top of b = 1, and the pair ends up known good, with its failure forgotten.
7. **A miss that was allowed for can still get the values barred.** Two trials set a = 1, and only the first forgives misses. After one miss, a = 1 is remembered as failed while the first is still trying it.
8. **A time left that's too short for the soak is accepted.** A trial with a 300 s soak is given 60 s. Every report is healthy, but it expires and is barred. `begin` would have refused those terms.

## 2027-01-07, at a7ff5fa
A second review of the same code, which looked where the first didn't. I found three more bugs, all in the demo, and none in the package. The numbers go on from those above. These all worked:
- Adding the package to a separate project, and releasing that under `must only panic explicitly`.
- Saving, loading and barring values such as u64, F32, bytes, Sets, Maps, Moments, variants and `json.Tree`. A Tree that's built over 100 levels deep is saved and can't be loaded, but `json.parse` doesn't give one.
- 100,000 random histories on six fields, for the rule that reverts never uncover an earlier failure. They had promotions and new trials in between, which README.md calls only tested.
- Beginning, probing, saving, loading and reverting 300 to 1,000 trials that each set a whole configuration, share a version field, or retry half of a failed chain. The slowest was 4.7 s in all to begin 1,000 that share a version field.

### Bug 3: one paused terminal stops the demo from taking back any change
**Input.** Run `try mtu 1400 20` and `try port 0 5`, and start `watch` with its output going to a file. In a terminal whose output is paused by Ctrl-S, run `confirm 1`.

**Right answer.** The port is 22 again at 5 s, by rule 2 of NOTES.md. Nothing is wrong with `watch`, its output, the disk or the clock.

**What it did.** `watch` logged "waiting for the lock on ./", and port 0 was still in effect a minute later. It was only taken back when the terminal was resumed.

A second `watch` does the same, in a paused terminal or once it has filled a pipe that nobody reads. In the terminal's case, `boot` and `confirm` hung too. A `confirm 1` that was run at 4 s of the trial's 20 was answered "too late" a minute later, and mtu = 1400 was barred.

### Bug 4: the demo loses trials and confirmations if two folders share router.json through a link
**Input.** In one folder, run `try mtu 1400 600`. In another, make router.json a symbolic link to that one. Run `confirm 1` in the second and `try port 0 600` in the first at the same time, and then `boot`.

**Right answer.** The MTU stays 1400, by rule 6 of NOTES.md. The two commands act as if one ran after the other, as they do in a single folder, or else one is refused.

**What it did.** In 9 of 50 tries, `confirm` printed "accepted" and "trial 1 was promoted", and then `boot` printed "trial 1 was reverted because the program restarted" and `mtu=1500`. With ten `try` commands in each folder at once, all 20 said that they had begun, but 7 or 8 ids were given out twice and only 12 or 13 trials were saved.

### Bug 5: a change that the demo couldn't save can still go into effect later
**Input.** Run `boot`, and then `try port 0 3` on a disk that fails at the save's second sync, which is the folder's. I used `strace -f -e trace=fsync -e inject=fsync:error=EIO:when=2 ./router try port 0 3`. Then run `watch`.

**Right answer.** The port stays 22. NOTES.md says that if the demo can't save, it "begins and confirms nothing, and exits with 1".

**What it did.** `try` printed an error and `port=22`, gave no id, and exited with 1. Then `watch` put port 0 into effect until the trial expired, and trying it again was refused as a repeat. A `confirm` that fails in the same way exits with 1 too, yet its change is known good at the next `boot`.

### For the owner to decide
I saw each of these. They follow the rules as written, but could hurt a user.

9. **A bad change can be retried forever.** a = 1 needs ping, and a = 2 overrides it and forgives one miss. One unhealthy report reverts both, and neither is remembered. The same two were accepted again for 1,000 rounds, though SPEC.md says that what failed isn't retried automatically.
10. **Going back to an older build drops a soak without a word.** A trial asks for three passes and 300 s. The package as of 8556e4e loads its state, and promotes it at the first ping. If it only loads and saves, the terms are gone for the newer build too.
11. **One flipped bit in the saved state can defeat a trial.** With `"terms"` turned into `"termr"`, the state loads as README.md says to, and that trial is promoted at the first ping. With the year of its deadline turned from 1970 into 3970, it loads and doesn't expire.
12. **A restart can blame the change that wasn't running.** a = 1 is waiting, and a = 2 overrides it and has its confirmation. After a crash, a = 1 is barred, and a = 2 isn't.
13. **A pass counts while the trial underneath is overridden.** b = 1 is `building_on` a = 1, and gets its ping while a = 2 is in effect. Cancel a = 2 and confirm a = 1, and the known good pair is one that no ping saw.
14. **A fix that begins during a failing check is barred with it.** b = 1 is `building_on` a = 1. A probe begins, then a = 2 does, and the report is unhealthy. b = 1 with a = 2 is remembered, though it was never checked, and is refused once a = 2 is known good.
15. **A soak needs no checks in the middle.** With two passes and 300 s, reports at 1 and 301 promote a trial, even if the monitor was stalled in between.
16. **The demo's `watch` takes nothing back unless it can read its file, and waits for each save.** If router.json can't be read, it keeps trying with the bad change in effect. If the file is emptied, it exits with 1 and leaves the change. If the file is removed, it puts the factory settings into effect in place of the known good ones, and exits with 0. One sync that took 20 s kept a 2 s trial in effect for 21 s.

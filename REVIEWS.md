# Reviews

## 2027-01-07, at 20c3a30
I read the code and its claims, and tried the package through callers of my own. The two bugs are below. These all worked:
- New times left from 1 µs to the largest Duration, given in turn, with reloads between.
- Saving and loading odd names, `none`, -0.0, records with defaults, and 1.2 million verdicts.
- 10,000 remembered failures, and 1,000 open trials that share a field or are all retries.
- The demo with 30 commands at once, odd arguments, and a state file that's cut short, empty or reached through a link.

### Bug 1: one healthy report takes minutes when a failed chain is corrected and tried again
**Input.** Start with no settings. Every trial needs only ping, and has 60 s.
1. At 0, begin 1,000 trials. They set f0 = 1, f1 = 1 and so on, and each is `building_on` the last.
2. Call `advance` at 60, so that they all expire.
3. At 100, begin the same chain with f0 = 2. None is a retry, and all are accepted.
4. At 101, pass in one healthy report for ping.

**Right answer.** All are promoted in well under a second. README.md says that the package is meant for hundreds of open trials, and gives times in milliseconds for this very chain. The same report takes 4 ms if the failures are forgotten first, and 16 ms if the chain is retried unchanged.

**What it did.** They were all promoted, but the report took six minutes. No other trial can be confirmed or taken back meanwhile.

| Trials in the chain | 100 | 200 | 300 | 500 | 1,000 |
|-|-|-|-|-|-|
| Time for the report | 43 ms | 0.5 s | 2.2 s | 14 s | 365 s |

### Bug 2: the demo keeps a bad change past its deadline if it can't save and the clock is set back
**Input.** Run `try port 0 5`, and then `watch`. After 1.5 s, fill the disk and set the clock back an hour. In a scenario test, that's `scenarios.set_disk_fault(:full)` and `scenarios.move_clock(-1h)`.

**Right answer.** The port is 22 again in about four more seconds. Rule 2 of NOTES.md says that a change is taken back at its deadline "even if the clock is set back", and NOTES.md says that the demo "still takes back what's due" if it can't save. It does so with either fault alone.

**What it did.** Ten minutes later, `watch` was still printing `port=0`. It had gone back to 22 when I looked again at 61 minutes, after the clock had caught up. The built demo also keeps the change when its saves fail and the times in router.json are an hour ahead. README.md offers the demo as the program to start from.

### For the owner to decide
I saw each of these. They follow the rules as written, but could hurt a user.
1. **Correcting a clock counts as time gone by, so it can bar a good change.** A trial has 600 s and one restart. The device boots in 1970, and its clock is put right 40 s after the trial began. The operator's confirmation is then too late, and the change is remembered as failed.
2. **It can also stand in for a soak.** A trial asks for two passes and 300 s. It has a pass at 1, an `advance` at -300 and a pass at 3, and becomes known good after two seconds.
3. **Setting the clock back between calls lets a late confirmation in.** A 60 s trial gets no call for 50 minutes, and the clock goes back an hour. The confirmation is accepted. README.md advises an `advance` every second.
4. **A revert that isn't saved is undone.** In the demo, run `try port 0 600`, and then `boot` when it can't save, which restores port 22. The next `watch` puts port 0 back into effect, and `confirm 1` makes it known good. A `reject` that isn't saved is lost in the same way.
5. **Two healthy changes to one field both go.** a = 1 and then a = 2 each need ping, and every report is healthy. The first can't get a pass, so it expires, is barred, and takes the second with it.
6. **A combination that failed can become known good.** README.md's example does so: a = 0 is rejected on top of b = 1, and the pair ends up known good, with its failure forgotten.
7. **A miss that was allowed for can still get the values barred.** Two trials set a = 1, and only the first forgives misses. After one miss, a = 1 is remembered as failed while the first is still trying it.
8. **A time left that's too short for the soak is accepted.** A trial with a 300 s soak is given 60 s. Every report is healthy, but it expires and is barred. `begin` would have refused those terms.

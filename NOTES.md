# Notes

## Open questions
The spec is a short brief. These are the places where it can be read two ways, and what was chosen.
- **Is a confirmation at the very moment of the deadline in time?** No. A program that sleeps until the deadline then finds the trial over.
- **When does a trial build on another?** When it says so, and whenever it touches a field of an open trial, whether it says so or not. It also builds on a trial whose revert would leave it part of a failed combination.
- **Does confirming a later trial confirm the ones under it?** No. It waits for them, and is reverted if they are.
- **What does a restart do?** It reverts each unconfirmed trial, since the trial may have caused it. A trial can ask to survive some restarts.
- **Which trials does a health report speak for?** Those that name its check as a confirmation, and were open when the check began.
- **What is a failed combination?** The values of the failed trial's fields, and of the fields of the trials that it was built on. A change that would bring all of them back is refused, even if it changes other fields too.

## Rules that must always hold
1. My known good state only ever gets changes that had every one of their confirmations in time.
2. A change that I don't confirm is taken back at its deadline, even if the clock is set back or the program restarts.
3. When a trial is reverted, everything built on it goes too, and nothing else does.
4. A late confirmation never brings a change back.
5. A combination that failed isn't tried again unless I ask for that.
6. A change that I confirmed in time is kept, once those under it are.
7. Saving and loading loses nothing.

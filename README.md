# probation
A Stet package that applies changes to a program's settings provisionally, and takes them back unless they're confirmed in time. It keeps a last known good state through overlapping trials and restarts. It reads no clock and no file: you pass in the time, confirmations, health reports and restarts.

Add it with `stet add PATH/TO/THIS/FOLDER local/probation`.

```stet
import local/probation { Probation, Proposal }

fn main() {
  now = Clock.now()
  var router = Probation<Int>.new(Map.of_pairs([("mtu", 1500), ("port", 22)]))

  mtu = Proposal<Int>.new(needs: ["operator", "ping"], time_limit: 2m).set("mtu", 9000)
  port = Proposal<Int>.new(needs: ["operator"], time_limit: 1m).set("port", 0)
  :started(mtu_trial) = router.begin(mtu, now) else return
  :started(port_trial) = router.begin(port, now) else return

  probe = router.start_probe("ping")  // Then run the check.
  router.report(probe, :healthy, now + 5s)
  Console.print("{router.confirm(mtu_trial, "operator", now + 30s)}")   // accepted
  Console.print("{router.confirm(port_trial, "operator", now + 90s)}")  // too late: …
  Console.print("{router.settings()}")  // mtu is 9000, and port is 22 again.
}
```

Settings are named fields, whose values can be of any one type that can be copied and compared.

## Using it
**After every call that takes the time, save the state, and then put `settings()` into effect.** Even a call that refuses first reverts whatever is overdue. Call `advance` when `next_deadline()` comes, and `restart` each time your program starts. Save with `json.encode(state)`, and load with `json.decode<Probation<Value>>(saved)`.

| Call | What it does |
|-|-|
| `begin(proposal, now)` | Puts a change on trial, or says why it's refused. |
| `confirm(id, name, now)` | Gives a trial one of its confirmations. |
| `start_probe(check)`, `report(probe, health, now)` | Go before and after a health check. The result confirms or reverts the trials that need a confirmation of that name. |
| `reject(id, now)`, `cancel(id, now)` | Revert a trial early. Only `reject` counts as a failure. |
| `advance(now)`, `next_deadline()` | Revert what's overdue, and say when that's next needed. |
| `restart(now)` | Reverts each unconfirmed trial that has no restart to spare. |
| `settings()`, `known_good`, `trials`, `failures`, `status(id)` | Show where things stand. |
| `take_events()` | Returns the promotions and reverts since it was last called. |
| `forget_failures(matches)`, `forget_verdicts(before)` | Drop old history, which is otherwise kept for good. |

A proposal is built with `set`, `unset`, `building_on(id)`, `allowing_restarts(count)` and `as_retry()`.

- **A trial builds on** those that it names and those that touch one of its fields. It's promoted only after they are, and is reverted if any of them is.
- **A failure is remembered** when a trial expires, is unhealthy, is rejected or runs out of restarts. A proposal that would bring that combination of values back is refused, unless it's `as_retry()`.
- **A healthy report doesn't count for a trial whose values a later one overrides,** since they weren't tested. So to replace a trial that's waiting for a health check, cancel it first.

It's meant for up to hundreds of trials open at once. A thousand on one field take about 40 ms to begin, and 2 MB to save.

## The demo
demo/main.stet keeps a router's settings in router.json, and is a good program to start from. Build it with `stet build demo/main.stet -o tmp/router`, and then:

    cd tmp
    ./router try mtu 1400 60
    ./router try port 0 5
    ./router confirm 1    # The new MTU becomes known good.
    ./router watch        # Within five seconds, the port is 22 again.
    ./router try port 0 5 # Refused.

## What's proved
The proofs are checked with Int for the values.
- The known good settings change only by gaining the changes of promoted trials. A trial is promoted only when it has had every confirmation before its deadline, and nothing that it's built on is open or reverted. An accepted confirmation or a healthy report promotes every trial that it makes ready.
- A call that takes the time reverts exactly the trials that are overdue, those that it's aimed at or that are out of restarts, and those built on a reverted one. No trial disappears without a verdict.
- After any call that takes the time, no unconfirmed trial is open past its deadline, and no call moves a deadline later.
- A trial that has ended is never open again. One that's confirmed too late stays reverted, whatever calls and times follow.
- `settings()` are the known good ones with just the open trials on top, and the latest trial wins a field.
- A new trial builds on each open one that it names or overlaps. It builds on another only if both have a field in the same remembered failure.
- A proposal that would complete a remembered failure is refused, unless it's a retry.

## What's only tested
These are compared with a plain model over random histories, as is everything above:
- Which combinations are remembered and forgotten, and that a revert doesn't uncover one that had failed before the later trial began.
- Which trials a health report speaks for.
- How far deadlines move when the clock is set back, and that each verdict is reported once.
- That saving and loading loses nothing.

A loaded state is checked at run time, and rejected if its ids, dependencies or deadlines are inconsistent. The demo is tested with crashes, power cuts and commands that run at once.

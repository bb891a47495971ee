// Keeps a router's settings in router.json, in the current folder. Each run is one command:
//
//   try FIELD VALUE SECONDS   Puts a change on trial, until the operator confirms it.
//   confirm ID                Gives a trial the operator's confirmation.
//   boot                      Says that the router has restarted.
//   watch                     Waits until no trial is open.
import error
import io
import json
import probation { Probation, Proposal, TrialId }
import tasks

const state_file: Path = "router.json"

fn main() {
  match Env.args() {
    ["try", field, value, seconds] => {
      proposal = Proposal<Text>.new(["operator"], number(seconds) * 1s).set(field, "{value}")
      _ = step((edit router, now) => match router.begin(proposal, now) {
        :started(id) => "trial {id} has begun"
        :refused(reason) => "refused, because {reason}"
      })
    }
    ["confirm", word] => {
      id = TrialId(number(word))
      _ = step((edit router, now) => "{router.confirm(id, "operator", now)}")
    }
    ["boot"] => _ = step((edit router, now) => {
      router.restart(now)
      none
    })
    ["watch"] => watch()
    else => fail error.other("usage: try FIELD VALUE SECONDS | confirm ID | boot | watch")
  }
}

// It wakes at least once a second, since another run may begin a trial or the clock may be set.
fn watch() {
  loop {
    next = step((edit router, now) => {
      router.advance(now)
      none
    }) catch io.Error(problem) {
      // If this gave up, nothing would be left to take a bad change back.
      Log.line("trying again: {problem}")
      Clock.now() + 1s
    }

    deadline = next else return
    if tasks.sleep(min(deadline - Clock.now(), 1s)) is not :woke { return }
  }
}

// Makes one call, which may have something to say, and returns the next deadline.
fn step(call: fn(edit Probation<Text>, Moment) -> Text?) -> Moment? {
  // A revert can't wait for the disk, and an earlier run may have ended before it could apply one.
  claim after load returned _ { print_settings called }

  _lock = io.lock("./")
  var router = load()
  now = Clock.now()
  were_open = router.trials.map(trial => trial.id)
  answer = call(edit router, now)
  events = router.take_events()

  // Saving comes first. If a change crashes the router, the next boot then knows what to blame.
  io.save(state_file, json.encode(router)) catch problem {
    // Nothing would take back a trial that isn't saved, so it mustn't begin.
    if router.trials.last()?.id is some(newest) and not were_open.has(newest) {
      _ = router.cancel(newest, now)
    }

    print_settings(router.settings())
    fail problem
  }

  if answer is some(text) { Console.print(text) }
  for event in events { Console.print("{event}") }
  print_settings(router.settings())
  router.next_deadline()
}

// Only a missing file means a first run. Starting afresh from a damaged one would lose the known
// good settings.
fn load() -> Probation<Text> {
  saved = io.read(state_file) catch io.Error { reason: :missing, .. } {
    return Probation.new(Map.of_pairs([(Text("mtu"), Text("1500")), ("port", "22")]))
  }

  json.decode<Probation<Text>>(saved)
}

// A real router would put them into effect here, and leave alone any that already are.
fn print_settings(settings: Map<Text, Text>) {
  Console.print("settings: {settings.map((field, value) => "{field}={value}").sorted().join(" ")}")
}

fn number(word: Str) -> Int {
  word.to_int() else fail error.other("expected a whole number")
}

// Keeps a router's settings in router.json, in the current folder. Each run is one command:
//
//   try FIELD VALUE SECONDS   Puts a change on trial, until the operator confirms it.
//   confirm ID                Gives a trial the operator's confirmation.
//   boot                      Says that the router has restarted.
//   watch                     Waits until no trial is open.
import error
import io
import json
import probation { Probation, Proposal, TrialId }
import tasks

const state_file: Path = "router.json"

// How long the other commands may be kept waiting for this one's output.
const patience = 50ms

// What one run of the program keeps from each of its steps to the next.
type Session {
  // The settings that the last step printed, if its output stalled. They may be out of date.
  late_settings: Map<Text, Text>? = none,
}

fn main() {
  match Env.args() {
    ["try", field, value, seconds] => {
      proposal = Proposal<Text>.new(["operator"], number(seconds) * 1s).set(field, "{value}")
      call_once((edit router, now) => match router.begin(proposal, now) {
        :started(id) => "trial {id} has begun"
        :refused(reason) => "refused, because {reason}"
      })
    }
    ["confirm", word] => {
      id = TrialId(number(word))
      call_once((edit router, now) => "{router.confirm(id, "operator", now)}")
    }
    ["boot"] => call_once((edit router, now) => {
      router.restart(now)
      none
    })
    ["watch"] => watch()
    else => fail error.other("usage: try FIELD VALUE SECONDS | confirm ID | boot | watch")
  }
}

fn call_once(call: fn(edit Probation<Text>, Moment) -> Text?) {
  var session = Session {}
  _ = session.step(call) catch problem {
    session.catch_up()
    fail problem
  }

  session.catch_up()
}

// Brings the settings up to date after a stall. The exit code stays that of the command's own call.
fn Session.catch_up(edit self) {
  while @late_settings is not none {
    _ = @step(advance) catch problem {
      Log.line("while catching up: {problem}")
      return
    }
  }
}

// It wakes at least once a second, since another run may begin a trial or the clock may be set.
fn watch() {
  var session = Session {}
  loop {
    next = session.step(advance) catch io.Error(problem) {
      // If this gave up, nothing would be left to take a bad change back.
      Log.line("trying again: {problem}")
      Clock.now() + 1s
    }

    if next is none and session.late_settings is not none { continue }
    deadline = next else return
    if tasks.sleep(min(deadline - Clock.now(), 1s)) is not :woke { return }
  }
}

fn advance(edit router: Probation<Text>, now: Moment) -> Text? {
  router.advance(now)
  none
}

// Makes one call, which may have something to say, and returns the next deadline.
fn Session.step(edit self, call: fn(edit Probation<Text>, Moment) -> Text?) -> Moment? {
  // A revert can't wait for the disk, and an earlier run may have ended before it could apply one.
  claim after load returned _ { Session.print_settings called }

  lock = io.lock("./")
  var router = load()
  now = Clock.now()
  were_open = router.trials.map(trial => trial.id)
  answer = call(edit router, now)
  events = router.take_events()

  // Saving comes first. If a change crashes the router, the next boot then knows what to blame.
  io.save(state_file, json.encode(router)) catch problem {
    // Nothing would take back a trial that isn't saved, so it mustn't begin.
    if router.trials.last()?.id is some(newest) and not were_open.has(newest) {
      _ = router.cancel(newest, now)
    }

    @print_settings([], router.settings(), lock)
    fail problem
  }

  var news: List<Text> = if answer is some(text) { [text] } else { [] }
  for event in events { news.push("{event}") }
  @print_settings(news, router.settings(), lock)
  router.next_deadline()
}

// Only a missing file means a first run. Starting afresh from a damaged one would lose the known
// good settings.
fn load() -> Probation<Text> {
  saved = io.read(state_file) catch io.Error { reason: :missing, .. } {
    return Probation.new(Map.of_pairs([(Text("mtu"), Text("1500")), ("port", "22")]))
  }

  json.decode<Probation<Text>>(saved)
}

// A real router would put them into effect here, and leave alone any that already are.
fn Session.print_settings(edit self, news: [Text], settings: Map<Text, Text>, take lock: io.Lock) {
  // If it always printed again after a stall, a slow reader could keep it going for ever.
  if @late_settings.take() == settings and news.is_empty() { return }

  fields = settings.map((field, value) => "{field}={value}").sorted().join(" ")
  text = news.map(line => "{line}\n").join("") + "settings: {fields}\n"
  if not print_in_turn(text, lock) { @late_settings = settings }
}

// Holds the lock while it prints, so that settings take effect in the order that they were saved.
// If the output stalls, it lets the others go ahead, and returns false once it has finished.
fn print_in_turn(text: Str, take lock: io.Lock) -> Bool {
  var held: io.Lock? = lock
  (is_in_turn, is_written) = tasks.race(
    () => {
      has_stalled = tasks.sleep(patience) is :woke
      held = none
      not has_stalled
    },
    () => tasks.uncanceled(forever, () => {
      io.write_stdout(text) catch _ { return false }
      true
    }),
  )

  // An ordinary print meets the same fault. A closed pipe then ends the program, and any other
  // fault shows in its exit code, so a log on a full disk doesn't stop `watch`.
  if not is_written {
    Stdout.write(text)
    _ = Stdout.flush()
  }

  is_in_turn
}

fn number(word: Str) -> Int {
  word.to_int() else fail error.other("expected a whole number")
}

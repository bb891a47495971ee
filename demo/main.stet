// Keeps a router's settings in router.json, in the current folder. Each run is one command:
//
//   try FIELD VALUE SECONDS   Puts a change on trial, until the operator confirms it.
//   confirm ID                Gives a trial the operator's confirmation.
//   boot                      Says that the router has restarted.
//   watch                     Waits until no trial is open.
import error
import file_details
import io
import json
import probation { Probation, Proposal, TrialId }
import tasks

const state_file: Path = "router.json"

// How long the other commands may be kept waiting for this one's output.
const patience = 50ms

type Call = begin(Proposal<Text>) | confirm(TrialId) | restart | advance

// What one run of the program keeps from each of its steps to the next.
type Session {
  // What to go on from if the file fails. It's none until the run has read or saved a state.
  memory: Memory? = none,

  // The settings that the last step printed, if its output stalled. They may be out of date.
  late_settings: Map<Text, Text>? = none,
}

// The state as this run knows it, which may have reverts that the file lacks.
type Memory {
  router: Probation<Text>,

  // The JSON that this run last read or saved, and that it last tried to save. Even a save that
  // fails may reach the file. Any other state that's found there came from another command.
  last_seen: List<u8>? = none,
  last_written: List<u8>? = none,

  // When this run last passed the time in, by the date and by a clock that can't be set.
  last_call: (Moment, MonotonicTime)? = none,
}

fn main() {
  match Env.args() {
    ["try", field, value, seconds] => {
      proposal = Proposal<Text>.new(["operator"], number(seconds) * 1s).set(field, "{value}")
      call_once(:begin(proposal))
    }
    ["confirm", word] => call_once(:confirm(TrialId(number(word))))
    ["boot"] => call_once(:restart)
    ["watch"] => watch()
    else => fail error.other("usage: try FIELD VALUE SECONDS | confirm ID | boot | watch")
  }
}

fn call_once(call: Call) {
  var session = Session {}
  session.step(call) catch problem {
    session.catch_up()
    fail problem
  }

  session.catch_up()
}

// Brings the settings up to date after a stall. The exit code stays that of the command's own call.
fn Session.catch_up(edit self) {
  while @late_settings is not none {
    @step(:advance) catch problem { Log.line("while catching up: {problem}") }
  }
}

// It wakes at least once a second, since another run may begin a trial or the clock may be set.
fn watch() {
  var session = Session {}
  loop {
    var is_saved = true
    session.step(:advance) catch problem {
      // Once it has a state it never gives up, or nothing would be left to take a bad change back.
      if problem is json.Error(_) and session.memory is none { fail problem }
      Log.line("trying again: {problem}")
      is_saved = false
    }

    if session.late_settings is not none { continue }
    next = session.memory?.router.next_deadline()
    if is_saved and next is none { return }
    pause = if next is some(deadline) { min(deadline - Clock.now(), 1s) } else { 1s }
    if tasks.sleep(pause) is not :woke { return }
  }
}

// Makes one call, and puts the settings into effect.
fn Session.step(edit self, call: Call) {
  // A revert can't wait for the disk, and an earlier run may have ended before it could apply one.
  claim after load returned _ { Session.print_settings called }

  var lock: io.Lock? = none
  var (file, memory) = {
    // Folders may share the file by links, so commands take turns at the folder that really has it.
    target = file_details.resolve_link(state_file)
    lock = io.lock("{target.parent() else "."}/")
    (target, load(target, @memory))
  } catch problem {
    @go_on_without_file(lock)
    fail problem
  }

  // Saving comes first. If a change crashes the router, the next boot then knows what to blame.
  news = memory.call_and_save(call, file) catch problem {
    @print_settings([], memory.router.settings(), lock)
    if memory.last_seen is not none { @memory = memory }
    fail problem
  }

  @print_settings(news, memory.router.settings(), lock)
  @memory = memory
}

// Takes back what's due by the state that it remembers, and leaves the file alone.
fn Session.go_on_without_file(edit self, take lock: io.Lock?) {
  edit memory = @memory else {
    @late_settings = none
    return
  }

  now = memory.read_clock()
  memory.router.advance(now)
  @print_settings([], memory.router.settings(), lock)
}

// Returns the state to go on from. That's the one in memory, unless the file has another command's.
fn load(file: Path, memory: Memory?) -> Memory {
  // Starting afresh from a file that's only damaged would lose the known good settings.
  saved = io.read(file) catch io.Error { reason: :missing, .. } {
    return memory else Memory { router: factory_state() }
  }

  found = copy saved.trim()  // Whoever puts the file back may add a newline.
  if memory is some(own) and (own.last_seen == found or own.last_written == found) {
    return Memory { ..own, last_seen: found }
  }

  Memory { router: json.decode<Probation<Text>>(saved), last_seen: found }
}

// Returns the lines that say what happened. If it can't save, it only keeps the reverts, and their
// events wait for a later save.
fn Memory.call_and_save(edit self, call: Call, file: Path) -> List<Text> {
  now = @read_clock()
  if call is :restart { @router.restart(now) } else { @router.advance(now) }

  // Nothing would take back a trial that isn't saved, so it mustn't begin.
  var router = @router
  var news: List<Text> = match call {
    :begin(proposal) => match router.begin(proposal, now) {
      :started(id) => ["trial {id} has begun"]
      :refused(reason) => ["refused, because {reason}"]
    }
    :confirm(id) => ["{router.confirm(id, "operator", now)}"]
    :restart | :advance => []
  }

  for event in router.take_events() { news.push("{event}") }
  encoded = json.encode(router).into_bytes()
  @last_written = encoded
  io.save(file, encoded)
  @last_seen = encoded
  @router = router
  news
}

// Returns the time for the next call. It first counts the time that has really gone by since the
// last, which the package would lose if the clock had been set back.
fn Memory.read_clock(edit self) -> Moment {
  if @last_call is some((date, steady)) { @router.advance(date + (Clock.monotonic() - steady)) }
  now = Clock.now()
  @last_call = (now, Clock.monotonic())
  now
}

fn factory_state() -> Probation<Text> {
  Probation.new(Map.of_pairs([(Text("mtu"), Text("1500")), ("port", "22")]))
}

// A real router would put them into effect here, and leave alone any that already are.
fn Session.print_settings(edit self, news: [Text], settings: Map<Text, Text>, take lock: io.Lock?) {
  // If it always printed again after a stall, a slow reader could keep it going for ever.
  if @late_settings.take() == settings and news.is_empty() { return }

  fields = settings.map((field, value) => "{field}={value}").sorted().join(" ")
  text = news.map(line => "{line}\n").join("") + "settings: {fields}\n"
  if not print_in_turn(text, lock) { @late_settings = settings }
}

// Holds the lock while it prints, so that settings take effect in the order that they were saved.
// If the output stalls, it lets the others go ahead, and returns false once it has finished.
fn print_in_turn(text: Str, take lock: io.Lock?) -> Bool {
  (is_in_turn, is_written) = tasks.race(
    () => {
      has_stalled = tasks.sleep(patience) is :woke
      lock = none
      not has_stalled
    },
    () => tasks.uncanceled(forever, () => {
      io.write_stdout(text) catch _ { return false }
      true
    }),
  )

  // An ordinary print meets the same fault. A closed pipe then ends the program, and any other
  // fault shows in its exit code, so a log on a full disk doesn't stop `watch`.
  if not is_written {
    Stdout.write(text)
    _ = Stdout.flush()
  }

  is_in_turn
}

fn number(word: Str) -> Int {
  word.to_int() else fail error.other("expected a whole number")
}

// Keeps a router's settings in router.json, in the current folder. Each run is one command:
//
//   try FIELD VALUE SECONDS   Puts a change on trial, until the operator confirms it.
//   confirm ID                Gives a trial the operator's confirmation.
//   boot                      Says that the router has restarted.
//   watch                     Waits until no trial is open.
//
// Start with `Session.step`, which shows how to use the package, and put your own code in
// `print_settings`. The parts deal with a file that fails, a clock that's set back, and output that
// stalls.

part files, clock, stalls

import error
import file_details
import io
import json
import probation { Probation, Proposal, TrialId }
import tasks

type Call = begin(Proposal<Text>) | confirm(TrialId) | restart | advance

// What one run of the program keeps from each of its steps to the next.
type Session {
  // What to go on from if the file fails. It's none until the run has read or saved a state.
  memory: Memory? = none,
  output: Output = Output {},
}

fn main() {
  match Env.args() {
    ["try", field, value, seconds] => {
      proposal = Proposal<Text>.new(["operator"], number(seconds) * 1s).set(field, "{value}")
      call_once(:begin(proposal))
    }
    ["confirm", word] => call_once(:confirm(TrialId(number(word))))
    ["boot"] => call_once(:restart)
    ["watch"] => watch()
    else => fail error.other("usage: try FIELD VALUE SECONDS | confirm ID | boot | watch")
  }
}

// Loads the state, makes one call, saves the state, and puts the settings into effect. If it can't
// load or save, it still takes back what's due before it fails.
fn Session.step(edit self, call: Call) {
  // A revert can't wait for the disk, and an earlier run may have ended before it could apply one.
  claim after Session.load returned _ { Output.apply called }

  var (memory, turn) = @load()

  // Reverts stand even if the save fails, so they're made in memory.
  memory.advance_by_real_time()
  now = memory.read_clock()
  if call is :restart { memory.router.restart(now) } else { memory.router.advance(now) }

  // The rest is done on a copy, since nothing would take back a trial that isn't saved.
  var router = memory.router
  news = answer(edit router, call, now)
  settings = router.settings()

  // Saving comes first. If a change crashes the router, the next boot then knows what to blame.
  @save(router, memory, edit turn)
  @output.apply(news, settings, turn.lock.take())
}

// Begins or confirms a trial, if the call asks for that. Returns the lines that say what happened.
fn answer(edit router: Probation<Text>, call: Call, now: Moment) -> List<Text> {
  var news: List<Text> = match call {
    :begin(proposal) => match router.begin(proposal, now) {
      :started(id) => ["trial {id} has begun"]
      :refused(reason) => ["refused, because {reason}"]
    }
    :confirm(id) => ["{router.confirm(id, "operator", now)}"]
    :restart | :advance => []
  }

  for event in router.take_events() { news.push("{event}") }
  news
}

// A real router would put them into effect here, and leave alone any that already are.
fn print_settings(news: [Text], settings: Map<Text, Text>) {
  fields = settings.map((field, value) => "{field}={value}").sorted().join(" ")
  print(news.map(line => "{line}\n").join("") + "settings: {fields}\n")
}

fn factory_state() -> Probation<Text> {
  Probation.new(Map.of_pairs([(Text("mtu"), Text("1500")), ("port", "22")]))
}

fn call_once(call: Call) {
  var session = Session {}
  session.step(call) catch problem {
    session.catch_up()
    fail problem
  }

  session.catch_up()
}

// It wakes at least once a second, since another run may begin a trial or the clock may be set.
fn watch() {
  var session = Session {}
  loop {
    var is_saved = true
    session.step(:advance) catch problem {
      // Once it has a state it never gives up, or nothing would be left to take a bad change back.
      if problem is json.Error(_) and session.memory is none { fail problem }
      Log.line("trying again: {problem}")
      is_saved = false
    }

    // Other commands may have begun trials during a stall, so it can't sleep or end yet.
    if session.output.is_behind { continue }

    next = session.memory?.router.next_deadline()
    if is_saved and next is none { return }
    pause = if next is some(deadline) { min(deadline - Clock.now(), 1s) } else { 1s }
    if tasks.sleep(pause) is not :woke { return }
  }
}

fn number(word: Str) -> Int {
  word.to_int() else fail error.other("expected a whole number")
}

// Loading and saving the state, when other commands share its file and the file may fail.
part of main

const state_file: Path = "router.json"

// The state as this run knows it, which may have reverts that the file lacks.
type Memory {
  router: Probation<Text>,

  // The JSON that this run last read or saved, and that it last tried to save. Even a save that
  // fails may reach the file. Any other state that's found there came from another command.
  last_seen: List<u8>? = none,
  last_written: List<u8>? = none,

  // When this run last passed the time in, by the date and by a clock that can't be set.
  last_call: (Moment, MonotonicTime)? = none,
}

// Whether it began as the factory state, for lack of a file, and hasn't been saved since.
fn Memory.is_stand_in(self) -> Bool { @last_seen is none }

// One step's use of the file. Other commands wait until its lock is dropped.
type Turn { file: Path = state_file, lock: io.Lock? = none }

// Folders may share the file by links, so commands take turns at the folder that really has it.
fn Turn.wait(edit self) {
  @file = file_details.resolve_link(state_file)
  @lock = io.lock("{@file.parent() else "."}/")
}

// Waits for the file and reads it. If that fails, it first takes back what's due by memory alone.
fn Session.load(edit self) -> (Memory, Turn) {
  var turn = Turn {}
  memory = {
    turn.wait()
    latest_state(turn.file, @memory)
  } catch problem {
    @go_on_without_file(turn.lock.take())
    fail problem
  }

  (memory, turn)
}

// Returns the state to go on from. That's the one in memory, unless the file has another command's.
fn latest_state(file: Path, memory: Memory?) -> Memory {
  // Starting afresh from a file that's only damaged would lose the known good settings.
  saved = io.read(file) catch io.Error { reason: :missing, .. } {
    return memory else Memory { router: factory_state() }
  }

  found = copy saved.trim()  // Whoever puts the file back may add a newline.
  if memory is some(own) and (own.last_seen == found or own.last_written == found) {
    return Memory { ..own, last_seen: found }
  }

  Memory { router: json.decode<Probation<Text>>(saved), last_seen: found }
}

fn Session.go_on_without_file(edit self, take lock: io.Lock?) {
  // With no state there's nothing to catch up to, and trying would only spin until the file works.
  edit memory = @memory else return @output.stop_catching_up()

  memory.advance_by_real_time()
  now = memory.read_clock()
  memory.router.advance(now)
  @output.apply([], memory.router.settings(), lock)
}

// Saves the new state, and remembers it for the next step. If that fails, it first falls back on
// the state in memory, which has just the reverts.
fn Session.save(edit self, take router: Probation<Text>, take memory: Memory, edit turn: Turn) {
  encoded = json.encode(router).into_bytes()
  memory.last_written = encoded
  io.save(turn.file, encoded) catch problem {
    @go_on_without_saving(memory, turn.lock.take())
    fail problem
  }

  @memory = Memory { ..memory, router, last_seen: encoded }
}

// The reverts' events stay in the state, and are reported once a later step has saved them.
fn Session.go_on_without_saving(edit self, take memory: Memory, take lock: io.Lock?) {
  @output.apply([], memory.router.settings(), lock)

  // If a stand-in were kept, and the real file came back damaged, the factory settings would take
  // the place of the known good ones.
  if not memory.is_stand_in() { @memory = memory }
}

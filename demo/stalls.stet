// Output that stalls, as in a paused terminal or an unread pipe. It mustn't hold up other commands,
// and mustn't leave old settings in effect once it resumes.
part of main

// How long the other commands may be kept waiting for this one's output.
const patience = 50ms

type Output {
  // Whether the last step's print stalled. Other commands have gone ahead, so its settings may be
  // out of date, and it takes another step to catch up.
  is_behind: Bool = false,
  last_printed: Map<Text, Text>? = none,
}

// Puts the settings into effect, unless it's catching up and finds that nothing has changed.
fn Output.apply(edit self, news: [Text], take settings: Map<Text, Text>, take lock: io.Lock?) {
  claim if not old @is_behind { print_settings called }

  // If it always printed again after a stall, a slow reader could keep it going for ever.
  if @is_behind and @last_printed == settings and news.is_empty() { return @stop_catching_up() }

  @is_behind = not print_in_turn(news, settings, lock)
  @last_printed = settings
}

fn Output.stop_catching_up(edit self) { @is_behind = false }

// Brings the settings up to date after a stall. The exit code stays that of the command's own call.
fn Session.catch_up(edit self) {
  while @output.is_behind {
    @step(:advance) catch problem { Log.line("while catching up: {problem}") }
  }
}

// Holds the lock while it prints, so that settings take effect in the order that they were saved.
// If the output stalls, it lets the others go ahead, and returns false once it has finished.
fn print_in_turn(news: [Text], settings: Map<Text, Text>, take lock: io.Lock?) -> Bool {
  (is_in_turn, unprinted) = tasks.race(
    () => {
      has_stalled = tasks.sleep(patience) is :woke
      lock = none
      not has_stalled
    },
    () => tasks.uncanceled(forever, () => {
      print_settings(news, settings) catch problem { return some(problem.text) }
      none
    }),
  )

  // An ordinary print meets the same fault. A closed pipe then ends the program, and any other
  // fault shows in its exit code, so a log on a full disk doesn't stop `watch`.
  if unprinted is some(text) {
    Stdout.write(text)
    _ = Stdout.flush()
  }

  is_in_turn
}

type Unprinted { text: Text }

// An ordinary print would block the whole program, which then couldn't give up its lock.
fn print(text: Str) {
  io.write_stdout(text) catch _ { fail Unprinted { text } }
}

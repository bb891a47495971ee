// Keeping time from one step to the next, when the clock may be set back.
part of main

// Returns the time for the next call, and notes when that was.
fn Memory.read_clock(edit self) -> Moment {
  now = Clock.now()
  @last_call = (now, Clock.monotonic())
  now
}

// Passes in the time that has really gone by since the last call, which reverts whatever is due.
// The package would lose that time if the clock had been set back, so this goes before each
// reading.
fn Memory.advance_by_real_time(edit self) {
  if @last_call is some((date, steady)) { @router.advance(date + (Clock.monotonic() - steady)) }
}

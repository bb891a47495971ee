import file_details
import server/scenarios {
  HostProcess, check_all_or_nothing, check_concurrent, read_file, remove_file, run_command,
  start_command, write_file,
}

fn with_router(scene: fn()) { scenarios.run(main, autostart: false, scene) }

test "a change that locks the operator out is taken back" with scenarios {
  with_router(() => {
    expect run_command("try mtu 1400 60").stdout
      == "trial 1 has begun\nsettings: mtu=1400 port=22\n"
    expect run_command("try port 0 5").stdout == "trial 2 has begun\nsettings: mtu=1400 port=0\n"
    expect run_command("confirm 1").stdout
      == "accepted\ntrial 1 was promoted\nsettings: mtu=1400 port=0\n"
    expect run_command("watch").stdout
      == "settings: mtu=1400 port=0\n".repeat(5)
        + "trial 2 was reverted because it wasn't confirmed in time\nsettings: mtu=1400 port=22\n"
    expect run_command("confirm 2").stdout.starts_with("too late")
    expect run_command("try port 0 5").stdout
      .starts_with("refused, because it repeats what failed in trial 2")
  })
}

test "a boot takes back what wasn't confirmed" with scenarios {
  with_router(() => {
    _ = run_command("try port 0 60")
    expect run_command("boot").stdout
      == "trial 1 was reverted because the program restarted\nsettings: mtu=1500 port=22\n"
  })
}

test "a command that isn't understood fails, and does nothing" with scenarios {
  with_router(() => {
    (arguments, complaint) = each(
      ("", "usage"),
      ("try mtu 1400", "usage"),
      ("try mtu 1400 soon", "expected a whole number"),
      ("confirm one", "expected a whole number"),
    )

    outcome = run_command(arguments)
    expect outcome.exit_code == 1 and outcome.stderr.contains(complaint)
    expect outcome.stdout == "" and read_file("router.json") is none
  })
}

test "a refusal isn't a failure, and is followed by the settings" with scenarios {
  with_router(() => {
    for (arguments, answer) in [
      ("try mtu 1400 0", "refused, because it allows no time"),
      ("confirm 9", "there's no such trial"),
    ] {
      outcome = run_command(arguments)
      expect outcome.exit_code == 0 and outcome.stdout == "{answer}\nsettings: mtu=1500 port=22\n"
    }
  })
}

test "`watch` also waits for a trial that begins while it runs" with scenarios {
  with_router(() => {
    _ = run_command("try mtu 1400 3")
    watcher = start_command("watch")
    scenarios.wait(1.5s)
    _ = run_command("try port 0 5")
    scenarios.wait(2.5s)
    expect watcher.exit_code() is none
    expect watcher.stdout().ends_with("settings: mtu=1500 port=0\n")

    expect watcher.wait_for_exit(4s) == 0
    expect watcher.stdout().lines().filter(line => line.starts_with("trial ")) == [
      "trial 1 was reverted because it wasn't confirmed in time",
      "trial 2 was reverted because it wasn't confirmed in time",
    ]

    expect watcher.stdout().ends_with("settings: mtu=1500 port=22\n")
  })
}

table Command | arguments: Str {
  change      | "try port 1 600"
  confirm     | "confirm 1"
  boot        | "boot"
}

test "two commands at once act as if one ran after the other" (first: Command, second: Command)
    with scenarios {
  with_router(() => {
    _ = run_command("try port 0 600")
    check_concurrent(first.arguments, second.arguments, reads: ["confirm 2"])
  })
}

test "a crash leaves a trial either open, or ended as the command meant it to" with scenarios {
  with_router(() => {
    _ = run_command("try port 0 600")
    check_all_or_nothing(each("confirm 1", "boot"))
  })
}

test "a revert that was saved just before a crash is put into effect by the next run"
    with scenarios {
  with_router(() => {
    _ = run_command("try port 0 5")
    first = start_command("watch", has_piped_output: true)
    scenarios.wait(4.5s)
    first.close_output()  // It ends at its next print, which comes after the save.
    scenarios.wait(1s)
    expect first.wait_for_exit(0s) == 141
    expect run_command(each("watch", "boot")).stdout == "settings: mtu=1500 port=22\n"
  })
}

test "a change that fills the disk is still taken back" with scenarios {
  with_router(() => {
    _ = run_command("try log everything 5")
    scenarios.set_disk_fault(:full)
    watcher = start_command("watch")
    scenarios.wait(7s)
    expect watcher.stdout().ends_with("settings: mtu=1500 port=22\n")
  })
}

type Seconds = Int where 0 <= it <= 6

test "whenever the disk fails, a watched trial ends on time, and is remembered once it works" (
  fails_after: Seconds,
  is_full: Bool,
) with scenarios {
  with_router(() => {
    _ = run_command("try port 0 5")
    watcher = start_command("watch")
    scenarios.wait(fails_after * 1s)
    scenarios.set_disk_fault(if is_full { :full } else { :error }, optional: true)
    scenarios.wait(7s - fails_after * 1s)
    expect watcher.stdout().ends_with("settings: mtu=1500 port=22\n")

    scenarios.set_disk_fault(:ok)
    expect watcher.wait_for_exit(2s) == 0
    expect run_command("try port 0 5").stdout.starts_with("refused")
  })
}

test "a command that can't save takes back what's due, and puts nothing new into effect"
    with scenarios {
  with_router(() => {
    _ = run_command("try port 0 5")
    _ = run_command("try mtu 1400 600")
    scenarios.wait(5s)
    scenarios.set_disk_fault(each(:full, :error))
    (arguments, mtu) =
      each(("try port 1 600", 1400), ("try mtu 9 600", 1400), ("confirm 2", 1400), ("boot", 1500))
    outcome = run_command(arguments)
    expect outcome.exit_code == 1 and outcome.stdout == "settings: mtu={mtu} port=22\n"
  })
}

fn last_settings(stdout: Str) -> Text? {
  stdout.lines().last_where(line => line.starts_with("settings: "))?.trim_prefix("settings: ")
}

fn set_readable(is_readable: Bool) {
  scenarios.main_host().edit_disk(disk => {
    disk.denied = if is_readable { [] } else { ["router.json"] }
  })
}

// Starts to watch port = 0, which has 5 s, with mtu = 1400 known good.
fn watch_bad_port() -> HostProcess {
  for arguments in ["try mtu 1400 60", "confirm 1", "try port 0 5"] { _ = run_command(arguments) }
  start_command("watch")
}

// Call this once the file works again, and the bad port has been taken back.
fn expect_it_stays_back(watcher: HostProcess) {
  printed = watcher.stdout().size
  expect watcher.wait_for_exit(2s) == 0
  expect not watcher.stdout()[printed..].contains("port=0")
  expect watcher.stdout().count("trial 2 was reverted because it wasn't confirmed in time") == 1
  expect run_command("boot").stdout == "settings: mtu=1400 port=22\n"
  expect run_command("try port 0 5").stdout
    .starts_with("refused, because it repeats what failed in trial 2")
}

test "`watch` takes a change back while its file is empty or unreadable, and leaves that alone"
    with scenarios {
  with_router(() => {
    watcher = watch_bad_port()
    scenarios.wait(1.5s)
    saved = read_file("router.json") else panic("it has been saved")
    is_emptied = each(true, false)
    if is_emptied { write_file("router.json", "") } else { set_readable(false) }
    scenarios.wait(5.5s)
    expect last_settings(watcher.stdout()) == "mtu=1400 port=22"
    expect watcher.exit_code() is none and watcher.stderr().contains("trying again")

    scenarios.wait(3s)
    set_readable(true)
    expect read_file("router.json") == if is_emptied { "" } else { saved }
    write_file("router.json", saved)
    expect_it_stays_back(watcher)
  })
}

test "`watch` saves its file again if that's removed" with scenarios {
  with_router(() => {
    watcher = watch_bad_port()
    scenarios.wait(1.5s)
    remove_file("router.json")
    scenarios.wait(2.5s)
    expect last_settings(watcher.stdout()) == "mtu=1400 port=0"
    scenarios.wait(3s)
    expect last_settings(watcher.stdout()) == "mtu=1400 port=22" and watcher.exit_code() == 0
    expect not watcher.stdout().contains("mtu=1500")
    expect_it_stays_back(watcher)
  })
}

test "`watch` saves a removed file where its link leads" with scenarios {
  with_router(() => {
    write_file("shared/other", "")
    host = scenarios.main_host()
    host.run_function(() => file_details.make_symlink("shared/state", "router.json") catch _ {})
    watcher = watch_bad_port()
    scenarios.wait(1.5s)
    remove_file("shared/state")
    scenarios.wait(5.5s)
    expect read_file("shared/state") is not none
    expect_it_stays_back(watcher)
  })
}

test "a command that starts on a damaged file fails, and leaves it as it is" with scenarios {
  with_router(() => {
    write_file("router.json", "")
    outcome = run_command(each("watch", "boot", "confirm 1", "try port 0 5"))
    expect outcome.exit_code == 1 and outcome.stdout == ""
    expect read_file("router.json") == ""
  })
}

test "a `watch` that has never read its file prints nothing until it can" with scenarios {
  with_router(() => {
    _ = run_command("try port 0 5")
    set_readable(false)
    watcher = start_command("watch")
    scenarios.wait(7s)
    expect watcher.stdout() == "" and watcher.exit_code() is none
    set_readable(true)
    expect watcher.wait_for_exit(2s) == 0 and last_settings(watcher.stdout()) == "mtu=1500 port=22"
  })
}

// Starts to watch port = 0, and 1.5 s later sets the clock back, and keeps it from saving.
fn watch_through_setback(is_full: Bool) -> HostProcess {
  _ = run_command("try port 0 5")
  watcher = start_command("watch")
  scenarios.wait(1.5s)
  if is_full { scenarios.set_disk_fault(:full) } else { set_readable(false) }
  scenarios.move_clock(-1h)
  scenarios.wait(5.5s)
  expect last_settings(watcher.stdout()) == "mtu=1500 port=22"

  scenarios.wait(3.2s)
  if is_full { scenarios.set_disk_fault(:ok) } else { set_readable(true) }
  watcher
}

test "`watch` takes a change back though it can't save and the clock is set back" with scenarios {
  with_router(() => {
    watcher = watch_through_setback(is_full: each(true, false))
    printed = watcher.stdout().size
    expect watcher.wait_for_exit(1.8s) == 0
    expect not watcher.stdout()[printed..].contains("port=0")
    expect run_command("try port 0 5").stdout
      .starts_with("refused, because it repeats what failed in trial 1")
  })
}

test "a promotion that another command saves outranks a revert that `watch` couldn't"
    with scenarios {
  with_router(() => {
    watcher = watch_through_setback(is_full: each(true, false))
    expect run_command("confirm 1").stdout.contains("trial 1 was promoted")
    expect watcher.wait_for_exit(1.8s) == 0
    expect last_settings(watcher.stdout()) == "mtu=1500 port=0"
    expect not watcher.stdout().contains("reverted")
    expect run_command("boot").stdout == "settings: mtu=1500 port=0\n"
  })
}

// Something that happens to the machine.
type Mishap =
  | nothing
  | cut_short(u8)  // Just this much of the file is left.
  | overwritten    // It holds some other JSON.
  | removed
  | put_back  // What was cut short or overwritten is put back, as by `echo`.
  | readable(Bool)
  | disk(DiskState)
  | clock_set_back(Setback)

table DiskState | fault: scenarios.DiskFault {
  working       | :ok
  full          | :full
  failing       | :error
  failing_late  | :error_after(1)  // The next save reaches the file, and still fails.
}

table Setback | time: Duration {
  slight      | 400ms
  large       | 1h
}

type Mishaps = List<Mishap> where it.size <= 16

// While the file is damaged, this has what it holds and what it held before.
type Damage { left: Text, original: Text }

fn suffer(mishap: Mishap, edit damage: Damage?) {
  if damage is some(done) { expect read_file("router.json") == done.left }
  match mishap {
    :nothing => {}
    :cut_short(_) | :overwritten => {
      original = damage?.original else read_file("router.json") else return
      left = if mishap is :cut_short(size) { original.first_bytes(size) } else { "\{}" }
      write_file("router.json", left)
      damage = Damage { left, original }
    }
    :removed => {
      remove_file("router.json")
      damage = none
    }
    :put_back => if damage.take() is some(done) { write_file("router.json", "{done.original}\n") }
    :readable(is_readable) => set_readable(is_readable)
    :disk(state) => scenarios.set_disk_fault(state.fault, optional: true)
    :clock_set_back(setback) => scenarios.move_clock(0s - setback.time)
  }
}

test "whatever goes wrong, `watch` keeps a change until its deadline, and no longer" (
  mishaps: Mishaps,
) with scenarios {
  with_router(() => {
    watcher = watch_bad_port()
    var damage: Damage? = none
    scenarios.wait(250ms)
    for turn in 0..16 {
      port = if 250ms + turn * 500ms < 5s { 0 } else { 22 }
      expect last_settings(watcher.stdout()) == "mtu=1400 port={port}"
      if watcher.exit_code() is none { suffer(mishaps.get(turn) else :nothing, edit damage) }
      scenarios.wait(500ms)
    }

    for repair in [Mishap.disk(:working), :readable(true), :put_back] {
      suffer(repair, edit damage)
    }

    expect_it_stays_back(watcher)
  })
}

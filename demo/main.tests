import server/scenarios { check_all_or_nothing, check_concurrent, run_command, start_command }

fn with_router(scene: fn()) { scenarios.run(main, autostart: false, scene) }

test "a change that locks the operator out is taken back" with scenarios {
  with_router(() => {
    expect run_command("try mtu 1400 60").stdout
      == "trial 1 has begun\nsettings: mtu=1400 port=22\n"
    expect run_command("try port 0 5").stdout == "trial 2 has begun\nsettings: mtu=1400 port=0\n"
    expect run_command("confirm 1").stdout
      == "accepted\ntrial 1 was promoted\nsettings: mtu=1400 port=0\n"
    expect run_command("watch").stdout
      == "settings: mtu=1400 port=0\n".repeat(5)
        + "trial 2 was reverted because it wasn't confirmed in time\nsettings: mtu=1400 port=22\n"
    expect run_command("confirm 2").stdout.starts_with("too late")
    expect run_command("try port 0 5").stdout
      .starts_with("refused, because it repeats what failed in trial 2")
  })
}

test "a boot takes back what wasn't confirmed" with scenarios {
  with_router(() => {
    _ = run_command("try port 0 60")
    expect run_command("boot").stdout
      == "trial 1 was reverted because the program restarted\nsettings: mtu=1500 port=22\n"
  })
}

table Command | arguments: Str {
  change      | "try port 1 600"
  confirm     | "confirm 1"
  boot        | "boot"
}

test "two commands at once act as if one ran after the other" (first: Command, second: Command)
    with scenarios {
  with_router(() => {
    _ = run_command("try port 0 600")
    check_concurrent(first.arguments, second.arguments, reads: ["confirm 2"])
  })
}

test "a crash leaves a trial either open, or ended as the command meant it to" with scenarios {
  with_router(() => {
    _ = run_command("try port 0 600")
    check_all_or_nothing(each("confirm 1", "boot"))
  })
}

test "a revert that was saved just before a crash is put into effect by the next run"
    with scenarios {
  with_router(() => {
    _ = run_command("try port 0 5")
    first = start_command("watch", has_piped_output: true)
    scenarios.wait(4.5s)
    first.close_output()  // It ends at its next print, which comes after the save.
    scenarios.wait(1s)
    expect first.wait_for_exit(0s) == 141
    expect run_command(each("watch", "boot")).stdout == "settings: mtu=1500 port=22\n"
  })
}

test "a change that fills the disk is still taken back" with scenarios {
  with_router(() => {
    _ = run_command("try log everything 5")
    scenarios.set_disk_fault(:full)
    watcher = start_command("watch")
    scenarios.wait(7s)
    expect watcher.stdout().ends_with("settings: mtu=1500 port=22\n")
  })
}

type Seconds = Int where 0 <= it <= 6

test "whenever the disk fails, a watched trial ends on time, and is remembered once it works" (
  fails_after: Seconds,
  is_full: Bool,
) with scenarios {
  with_router(() => {
    _ = run_command("try port 0 5")
    watcher = start_command("watch")
    scenarios.wait(fails_after * 1s)
    scenarios.set_disk_fault(if is_full { :full } else { :error }, optional: true)
    scenarios.wait(7s - fails_after * 1s)
    expect watcher.stdout().ends_with("settings: mtu=1500 port=22\n")

    scenarios.set_disk_fault(:ok)
    expect watcher.wait_for_exit(2s) == 0
    expect run_command("try port 0 5").stdout.starts_with("refused")
  })
}

test "a command that can't save takes back what's due, and puts nothing new into effect"
    with scenarios {
  with_router(() => {
    _ = run_command("try port 0 5")
    _ = run_command("try mtu 1400 600")
    scenarios.wait(5s)
    scenarios.set_disk_fault(each(:full, :error))
    (arguments, mtu) =
      each(("try port 1 600", 1400), ("try mtu 9 600", 1400), ("confirm 2", 1400), ("boot", 1500))
    outcome = run_command(arguments)
    expect outcome.exit_code == 1 and outcome.stdout == "settings: mtu={mtu} port=22\n"
  })
}

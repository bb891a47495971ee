#!/usr/bin/env python3
"""Stalls the output of the demo's commands, by a paused terminal or by a pipe that nobody reads."""
import time

from helpers.built_demo import Output, expect, run_cases


def a_stalled_confirm_delays_no_revert(scene, kind):
    scene.run("try mtu 1400 20")
    scene.run("try port 0 5")
    scene.start_clock()
    watched = scene.watch()
    scene.wait_until(1)
    output = Output(kind)
    confirm = scene.start("confirm 1", output.writer)
    scene.wait_until(7)
    expect(watched()[-1], "settings: mtu=1400 port=22")

    scene.wait_until(30)
    expect(confirm.poll(), None)
    lines = output.resume(confirm)
    expect(lines[:2], ["accepted", "trial 1 was promoted"])
    expect((lines[-1], confirm.returncode), ("settings: mtu=1400 port=22", 0))


def a_stalled_watch_delays_no_confirmation(scene, kind):
    scene.run("try mtu 1400 20")
    scene.start_clock()
    watch = scene.start("watch", Output(kind).writer)
    scene.wait_until(4)
    expect(scene.run("confirm 1", within=2)[0], "accepted")
    scene.wait_until(30)
    expect(watch.poll(), None)
    expect(scene.run("boot"), ["settings: mtu=1400 port=22"])


def the_others_go_on_and_it_ends_with_the_current_settings(scene, kind, command, can_save):
    scene.run("try mtu 1400 600")
    output = Output(kind)
    scene.start_clock()
    stalled = scene.start(command, output.writer, can_save=can_save)
    scene.wait_until(1)

    # One change becomes known good meanwhile, and another is overdue with nobody to take it back.
    scene.run("boot", within=1)
    trial = scene.run("try ttl 9 600")[0].split()[1]
    scene.run(f"confirm {trial}")
    scene.run("try dns none 1")
    scene.start_clock()
    scene.wait_until(1.1)

    printed = [line for line in output.resume(stalled) if line.startswith("settings:")]
    mtu = 1400 if command == "confirm 1" and can_save else 1500
    expect(printed[-1], f"settings: mtu={mtu} port=22 ttl=9")
    expect(stalled.returncode, 0 if can_save else 1)
    expect(scene.run("boot")[-1], printed[-1])


def it_takes_back_what_is_due_though_the_file_was_emptied_meanwhile(scene, kind):
    output = Output(kind)
    stalled = scene.start("try port 0 2", output.writer)
    state_file = scene.folder / "router.json"
    while not state_file.exists():
        expect(stalled.poll(), None)
        time.sleep(0.1)
    state_file.write_text("")
    time.sleep(2)

    printed = [line for line in output.resume(stalled) if line.startswith("settings:")]
    expect(printed, ["settings: mtu=1500 port=0", "settings: mtu=1500 port=22"])
    expect((stalled.returncode, state_file.read_text()), (0, ""))


def output_to_a_full_disk_only_shows_in_the_exit_code(scene):
    scene.run("try port 0 2")
    with open("/dev/full", "w") as output:
        expect(scene.start("watch", output).wait(10), 101)
    expect(scene.run("boot"), ["settings: mtu=1500 port=22"])  # It has nothing left to revert.


kinds = ["terminal", "pipe"]
cases = [
    (case, kind)
    for case in [
        a_stalled_confirm_delays_no_revert,
        a_stalled_watch_delays_no_confirmation,
        it_takes_back_what_is_due_though_the_file_was_emptied_meanwhile,
    ]
    for kind in kinds
]
cases += [
    (the_others_go_on_and_it_ends_with_the_current_settings, kind, command, can_save)
    for kind in kinds
    for command in ["try port 0 600", "try port 0 0", "confirm 1", "confirm 9", "boot", "watch"]
    for can_save in [True, False]
    if can_save or command != "watch"  # That one would go on trying for ever.
]
cases.append((output_to_a_full_disk_only_shows_in_the_exit_code,))
run_cases(cases, at_once=8)

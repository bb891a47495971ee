#!/usr/bin/env python3
"""Stalls the output of the demo's commands, by a paused terminal or by a pipe that nobody reads."""
from demo import Output, expect, run_cases


def a_stalled_confirm_delays_no_revert(scene, kind):
    scene.run("try mtu 1400 20")
    scene.run("try port 0 5")
    scene.start_clock()
    watched = scene.watch()
    scene.wait_until(1)
    output = Output(kind)
    confirm = scene.start("confirm 1", output.writer)
    scene.wait_until(7)
    expect(watched()[-1], "settings: mtu=1400 port=22")

    scene.wait_until(30)
    expect(confirm.poll(), None)
    lines = output.resume(confirm)
    expect(lines[:2], ["accepted", "trial 1 was promoted"])
    expect((lines[-1], confirm.returncode), ("settings: mtu=1400 port=22", 0))


def a_stalled_watch_delays_no_confirmation(scene, kind):
    scene.run("try mtu 1400 20")
    scene.start_clock()
    watch = scene.start("watch", Output(kind).writer)
    scene.wait_until(4)
    expect(scene.run("confirm 1", within=2)[0], "accepted")
    scene.wait_until(30)
    expect(watch.poll(), None)
    expect(scene.run("boot"), ["settings: mtu=1400 port=22"])


kinds = ["terminal", "pipe"]
cases = [
    (case, kind)
    for case in [a_stalled_confirm_delays_no_revert, a_stalled_watch_delays_no_confirmation]
    for kind in kinds
]
run_cases(cases, at_once=8)

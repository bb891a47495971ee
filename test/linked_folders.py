#!/usr/bin/env python3
"""Runs the demo's commands at once from folders that share a state file by symbolic links."""
from demo import expect, finish, run_cases


def link_second_folder(scene):
    (scene.folder / "second").mkdir()
    (scene.folder / "second/router.json").symlink_to("../router.json")


def a_confirmation_is_kept(scene):
    scene.run("try mtu 1400 600")
    link_second_folder(scene)
    confirm, other = scene.start("confirm 1", folder="second"), scene.start("try port 0 600")
    expect(finish(confirm)[:2], ["accepted", "trial 1 was promoted"])
    expect(finish(other)[0], "trial 2 has begun")
    for folder in [".", "second"]:
        expect(scene.run("boot", folder)[-1], "settings: mtu=1400 port=22")


def begin_twenty_at_once(scene, folders):
    started = [scene.start(f"try f{n} 1 600", folder=folders[n % len(folders)]) for n in range(20)]
    ids = range(1, 21)
    expect({finish(process, 60)[0] for process in started}, {f"trial {n} has begun" for n in ids})
    expect(
        scene.run("boot", folders[0])[:-1],
        [f"trial {n} was reverted because the program restarted" for n in ids],
    )


def every_trial_gets_its_own_id_and_is_saved(scene):
    scene.run("boot")
    link_second_folder(scene)
    begin_twenty_at_once(scene, [".", "second"])
    assert (scene.folder / "second/router.json").is_symlink()


cases = [(a_confirmation_is_kept,)] * 50 + [(every_trial_gets_its_own_id_and_is_saved,)]
run_cases(cases, at_once=1)

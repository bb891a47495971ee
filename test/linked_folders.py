#!/usr/bin/env python3
"""Runs the demo's commands at once from folders that share a state file by symbolic links."""
from helpers.built_demo import expect, finish, run_cases


def link_second_folder(scene):
    (scene.folder / "second").mkdir()
    (scene.folder / "second/router.json").symlink_to("../router.json")


def a_confirmation_is_kept(scene):
    scene.run("try mtu 1400 600")
    link_second_folder(scene)
    confirm, other = scene.start("confirm 1", folder="second"), scene.start("try port 0 600")
    expect(finish(confirm)[:2], ["accepted", "trial 1 was promoted"])
    expect(finish(other)[0], "trial 2 has begun")
    for folder in [".", "second"]:
        expect(scene.run("boot", folder)[-1], "settings: mtu=1400 port=22")


def begin_twenty_at_once(scene, folders):
    started = [scene.start(f"try f{n} 1 600", folder=folders[n % len(folders)]) for n in range(20)]
    ids = range(1, 21)
    expect({finish(process, 60)[0] for process in started}, {f"trial {n} has begun" for n in ids})
    expect(
        scene.run("boot", folders[0])[:-1],
        [f"trial {n} was reverted because the program restarted" for n in ids],
    )


def every_trial_gets_its_own_id_and_is_saved(scene):
    scene.run("boot")
    link_second_folder(scene)
    begin_twenty_at_once(scene, [".", "second"])
    assert (scene.folder / "second/router.json").is_symlink()


def a_removed_link_gives_way_to_a_plain_file(scene):
    for command in ["try mtu 1400 60", "confirm 1", "try port 0 5"]:
        scene.run(command)
    scene.start_clock()
    link_second_folder(scene)
    first, second = scene.folder / "router.json", scene.folder / "second/router.json"
    watch = scene.start("watch", folder="second")
    scene.wait_until(1.5)
    second.unlink()
    saved = first.read_bytes()

    expect(finish(watch, within=5.5)[-1], "settings: mtu=1400 port=22")
    assert second.is_file() and not second.is_symlink()
    answer = scene.run("try port 0 5", "second")[0]
    expect(answer, "refused, because it repeats what failed in trial 2")
    expect(first.read_bytes(), saved)


# Each has the links that take folders a and b to one file. TOP is the folder that they're in.
layouts = {
    "relative": {"b/router.json": "../a/router.json"},
    "absolute": {"b/router.json": "TOP/a/router.json"},
    "both to another name": {"a/router.json": "../c/state", "b/router.json": "../c/state"},
    "a name beside it": {"a/router.json": "state", "b/router.json": "../a/state"},
    "a chain": {"b/router.json": "../c/next", "c/next": "../a/router.json"},
    "a linked folder": {"b/router.json": "../c/way/router.json", "c/way": "../a"},
}


def however_they_are_linked_no_trial_is_lost(scene, layout, has_file):
    for folder in "abc":
        (scene.folder / folder).mkdir()
    for link, target in layouts[layout].items():
        (scene.folder / link).symlink_to(target.replace("TOP", str(scene.folder)))
    if has_file:
        scene.run("boot", "a")
    begin_twenty_at_once(scene, ["a", "b"])
    assert all((scene.folder / link).is_symlink() for link in layouts[layout])


cases = [(a_confirmation_is_kept,)] * 50 + [(every_trial_gets_its_own_id_and_is_saved,)]
cases += [
    (however_they_are_linked_no_trial_is_lost, layout, has_file)
    for layout in layouts
    for has_file in [True, False]
]
cases.append((a_removed_link_gives_way_to_a_plain_file,))
run_cases(cases, at_once=1)

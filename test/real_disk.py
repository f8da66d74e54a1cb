#!/usr/bin/env python3
"""Runs the built program, $PROGRAM, among the links, pipes, permissions and folders of a real disk."""
import os
import shutil
from pathlib import Path

from program import Run, command, in_empty_folder, play, refusal, write_pair

ARGUMENTS = ["good", "bad", "trial"]


def write_private_pair():
    """Only its owner can read the working file."""
    write_pair("key=secret\n", "key=open\n")
    os.chmod("good", 0o600)
    os.chmod("bad", 0o644)


def is_private(name):
    return os.stat(name).st_mode & 0o777 == 0o600


def kept_copy():
    [name] = set(os.listdir("hunt")) - {"hunt.json"}
    return Path("hunt", name)


def finish_hunt_with_kept_copy():
    write_private_pair()
    Path("trial").write_text("mine")
    assert "Minimal" in play(ARGUMENTS, "fw")


def check_trial_file_is_not_a_pipe():
    write_private_pair()
    os.mkfifo("trial")
    assert "ordinary file" in refusal(ARGUMENTS)


def check_trial_file_is_not_a_link_to_a_configuration():
    write_private_pair()
    os.symlink("good", "link")
    os.link("bad", "hard-link")
    for name in ["link", "hard-link"]:
        assert "TRIAL is overwritten" in refusal(["good", "bad", name]), name


def check_trial_file_is_not_a_link_to_a_kept_copy():
    finish_hunt_with_kept_copy()
    os.remove("trial")
    os.symlink(kept_copy(), "trial")
    assert "a copy that the hunt has kept" in refusal(ARGUMENTS)


def check_new_trial_file_is_private():
    write_private_pair()
    play(ARGUMENTS, "")
    assert is_private("trial")


def check_new_fix_is_private():
    finish_hunt_with_kept_copy()
    assert command(*ARGUMENTS, "--fix", "fixed").returncode == 0 and is_private("fixed")


def check_fix_is_not_written_over_what_the_hunt_needs():
    finish_hunt_with_kept_copy()
    os.symlink("bad", "link")
    os.link("bad", "hard-link")
    for name in ["link", "hard-link", "hunt/hunt.json", kept_copy()]:
        done = command(*ARGUMENTS, "--fix", name)
        assert done.returncode == 1 and "FILE is overwritten" in done.stderr, done


def check_fix_does_not_wait_for_a_pipe():
    finish_hunt_with_kept_copy()
    os.mkfifo("pipe")
    assert command(*ARGUMENTS, "--fix", "pipe").returncode == 1


def expect_run_to_stop_after(clear):
    write_private_pair()
    with Run(ARGUMENTS) as run:
        run.first_screen()
        clear("hunt")
        os.mkdir("hunt")
        Path("trial").write_text("newer")
        run.press("t", "removed, moved or replaced")
        run.quit()
    assert not os.listdir("hunt") and Path("trial").read_text() == "newer"


def check_run_stops_once_its_folder_is_removed():
    """A real disk may give a new folder the number of one that was removed."""
    expect_run_to_stop_after(shutil.rmtree)


def check_run_stops_once_its_folder_is_moved():
    expect_run_to_stop_after(lambda folder: os.rename(folder, "moved"))


def check_last_copy_is_kept_once_a_configurations_folder_has_gone():
    write_private_pair()
    os.mkdir("gone")
    shutil.copy("good", "gone/good")
    assert "Minimal" in play(["gone/good", "bad", "trial"], "fw", lambda: shutil.rmtree("gone"))
    assert kept_copy().read_text() == "key=secret\n"


for name, check in list(globals().items()):
    if name.startswith("check_"):
        in_empty_folder(check)

#!/usr/bin/env python3
"""Stops runs early on a real disk, and looks at what they report and what the next runs do."""
import os, subprocess, sys

sys.dont_write_bytecode = True
from disk import draw, skip

KILLED = -9


def run(arguments, exit_code, fault=None):
    """Returns the lines of the report. `fault` is one for strace to inject."""
    prefix = ["strace", "-f", "-o", "/dev/null", "-e", f"inject={fault}"] if fault else []
    command = [*prefix, os.environ["PROGRAM"], *arguments.split()]
    ran = subprocess.run(command, capture_output=True, text=True)
    assert ran.returncode == exit_code, f"{command}: exit {ran.returncode}\n{ran.stdout}{ran.stderr}"
    return ran.stdout.splitlines()


def blocked(blocker):
    return [f"blocker: {blocker}", "blocked: 1 blocker, and nothing was changed"]


def check_only_copy_is_kept():
    """The first run is killed once /bin is a link, and the old folder has a file that it never saw."""
    draw("late", "bin/a = a, usr/bin/")
    run("late bin usr/bin", KILLED, "unlinkat:signal=KILL")
    draw("late", ".foldroot-work/step-1/n = n")
    assert run("late bin usr/bin", 1) == blocked(
        "/.foldroot-work/step-1/n has no copy in the tree, so move it out first"
    )
    os.rename("late/.foldroot-work/step-1/n", "late/bin/n")
    run("late bin usr/bin", 0)
    assert sorted(os.listdir("late")) == ["bin", "usr"] and sorted(os.listdir("late/bin")) == ["a", "n"]


def check_pruned_links_are_listed():
    """Nothing can be deleted, as with an immutable file, so the work folder stays."""
    draw("untidy", "bin/a = a, usr/bin/a = a, usr/bin/old -> gone")
    report = run("--prune --record untidy.rec untidy bin usr/bin", 3, "unlinkat:error=EPERM")
    assert not os.path.lexists("untidy/usr/bin/old")
    assert report == [
        "error: untidy/.foldroot-work: access is denied",
        "prune: /usr/bin/old -> gone leads nowhere",
        "record: 6 old paths written to untidy.rec",
        "failed: the tree is converted and checked, but its work folder is still there",
    ], report


if subprocess.run("strace -o /dev/null true", shell=True, capture_output=True).returncode != 0:
    skip("strace doesn't work here")
check_only_copy_is_kept()
check_pruned_links_are_listed()

#!/usr/bin/env python3
"""Stops runs early on a real disk, and looks at what they report and what the next runs do."""
import os, subprocess, sys

sys.dont_write_bytecode = True
from disk import draw, skip
from program import run

KILLED = -9
FULL_DISK = "mkdirat:error=ENOSPC"
NO_RECORD = "the interrupted conversion has to be finished before a record is made"


def injecting(fault):
    """Returns a prefix for a command, by which strace injects the fault."""
    return ["strace", "-f", "-o", "/dev/null", "-e", f"inject={fault}"]


def kill_at_rename(number, arguments):
    run(arguments, KILLED, injecting(f"renameat2:signal=KILL:when={number}"))


def blocked(blocker):
    return [f"blocker: {blocker}", "blocked: 1 blocker, and nothing was changed"]


def check_only_copy_is_kept():
    """The first run is killed once /bin is a link, and the old folder has a file that it never saw."""
    draw("late", "bin/a = a, usr/bin/")
    run("late bin usr/bin", KILLED, injecting("unlinkat:signal=KILL"))
    draw("late", ".foldroot-work/step-1/n = n")
    assert run("late bin usr/bin", 1).lines == blocked(
        "/.foldroot-work/step-1/n has no copy in the tree, so move it out first"
    )
    os.rename("late/.foldroot-work/step-1/n", "late/bin/n")
    run("late bin usr/bin", 0)
    assert sorted(os.listdir("late")) == ["bin", "usr"] and sorted(os.listdir("late/bin")) == ["a", "n"]


def check_no_record_after_failed_retry():
    draw("half", "bin/a = a, bin/b = b, usr/bin/a -> /bin/a")
    kill_at_rename(3, "half bin usr/bin")
    assert run("half bin usr/bin", 3, injecting(FULL_DISK)).lines[-1] == "failed: the tree is as it was"
    assert run("--dry-run --record half.rec half bin usr/bin", 1).lines == blocked(NO_RECORD)
    run("half bin usr/bin", 0)
    run("--dry-run --record half.rec half bin usr/bin", 0)


def check_other_pairs_are_blocked():
    draw("other", "bin/a = a, bin/b = b, usr/bin/a -> /bin/a")
    kill_at_rename(3, "other bin usr/bin")
    assert run("other lib usr/lib", 1).lines == blocked("the interrupted conversion of /bin has to be finished first")
    assert run("--dry-run --record other.rec other bin usr/bin", 1).lines == blocked(NO_RECORD)
    run("other bin usr/bin", 0)
    run("other lib usr/lib", 0)


def check_finished_after_failed_retry():
    draw("retried", "run/lock/, var/lock/a = a, var/run/b -> ../lock/a")
    command = "retried var/run run var/lock run/lock"
    kill_at_rename(2, command)
    run(command, 3, injecting(FULL_DISK))
    run(command, 0)
    assert os.path.islink("retried/var/run") and os.path.isfile("retried/var/run/b")


def check_pair_named_through_link():
    draw("linked", "usr/lib -> ../lib, lib/a -> ../sbin/a, sbin/a -> ../usr/sbin, usr/sbin/a -> /sbin")
    command = "linked sbin usr/lib/a lib usr/lib"
    kill_at_rename(2, command)
    assert run(command, 0).lines[:2] == ["fold: /sbin into /usr/sbin", "fold: /lib into /usr/lib"]
    assert os.readlink("linked/sbin") == "usr/sbin" and os.readlink("linked/lib") == "usr/lib"


def check_pruned_links_are_listed():
    """Nothing can be deleted, as with an immutable file, so the work folder stays."""
    draw("untidy", "bin/a = a, usr/bin/a = a, usr/bin/old -> gone")
    report = run("--prune --record untidy.rec untidy bin usr/bin", 3, injecting("unlinkat:error=EPERM")).lines
    assert not os.path.lexists("untidy/usr/bin/old")
    assert report == [
        "error: untidy/.foldroot-work: access is denied",
        "prune: /usr/bin/old -> gone leads nowhere",
        "record: 6 old paths written to untidy.rec",
        "failed: the tree is converted and checked, but its work folder is still there",
    ], report


if subprocess.run("strace -o /dev/null true", shell=True, capture_output=True).returncode != 0:
    skip("strace doesn't work here")
check_only_copy_is_kept()
check_no_record_after_failed_retry()
check_other_pairs_are_blocked()
check_finished_after_failed_retry()
check_pair_named_through_link()
check_pruned_links_are_listed()

#!/usr/bin/env python3
"""Gives the program three jobs on a tree the size of a server's system, and prints how long each took.

It converts the tree, though the first run is killed. Then it records the tree, folds it further and
verifies it. Last, it prunes the links that removed packages have left behind.

The argument, if any, is the number of packages, which have about 100 entries each.
"""
import os, subprocess, sys, time

sys.dont_write_bytecode = True
from program import command, run

packages = int(sys.argv[1]) if len(sys.argv) > 1 else 500
expected = {}


def write(path, contents):
    with open(f"root/{path}", "w") as file:
        file.write(contents)
    expected[path] = contents


def link(path, target, contents):
    os.symlink(target, f"root/{path}")
    expected[path] = contents


def make_tree():
    for folder in ["bin", "usr/bin", "etc"]:
        os.makedirs(f"root/{folder}")
    for n in range(packages):
        for folder in [f"lib/p{n}", f"usr/lib/p{n}" if n % 2 else f"usr/share/p{n}"]:
            os.makedirs(f"root/{folder}")
            for i in range(45):
                write(f"{folder}/{folder[0]}{i}", f"{folder} {i}")
        write(f"bin/real{n}", f"real {n}")
        link(f"usr/bin/real{n}", f"../../bin/real{n}", f"real {n}")
        write(f"bin/copy{n}", f"copy {n}")
        write(f"usr/bin/copy{n}", f"copy {n}")
        write(f"etc/p{n}", f"settings {n}")
        link(f"lib/p{n}/settings", f"../../etc/p{n}", f"settings {n}")


def check_paths():
    for path, contents in expected.items():
        with open(f"root/{path}") as file:
            assert file.read() == contents, path


def timed_report(arguments):
    started = time.monotonic()
    outcome = run(arguments, 0, timeout=None)
    print(f"{outcome.lines[-1]} in {time.monotonic() - started:.1f} s")
    return outcome.report


def check_killed_conversion():
    """The first run is killed once it has begun to move entries."""
    arguments = "root bin usr/bin lib usr/lib"
    first = subprocess.Popen(command(arguments), stdout=subprocess.DEVNULL)
    while first.poll() is None and not os.path.exists("root/usr/lib/p0"):
        time.sleep(0.001)
    first.kill()
    first.wait()
    check_paths()

    timed_report(arguments)
    check_paths()
    assert os.readlink("root/bin") == "usr/bin" and os.readlink("root/lib") == "usr/lib"
    assert sorted(os.listdir("root")) == ["bin", "etc", "lib", "usr"]


def check_record():
    timed_report("--record rec root etc usr/etc")
    assert timed_report("--verify rec root").startswith("verified: ")


def check_pruning():
    for n in range(packages):
        os.remove(f"root/etc/p{n}")
        for i in range(9):
            os.symlink(f"gone{i}", f"root/lib/p{n}/stale{i}")
    report = timed_report("--prune root usr/lib opt")
    assert report.count("\nprune: ") == 10 * packages and len(os.listdir("root/lib/p0")) == 45


make_tree()
check_killed_conversion()
check_record()
check_pruning()

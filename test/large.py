#!/usr/bin/env python3
"""Converts a tree the size of a server's system, killing the first run once it has begun to move
entries. The argument, if any, is the number of packages, which have about 100 entries each."""
import os, subprocess, sys, time

packages = int(sys.argv[1]) if len(sys.argv) > 1 else 500
command = [os.environ["PROGRAM"], "root", "bin", "usr/bin", "lib", "usr/lib"]
expected = {}


def write(path, contents):
    with open(f"root/{path}", "w") as file:
        file.write(contents)
    expected[path] = contents


def link(path, target, contents):
    os.symlink(target, f"root/{path}")
    expected[path] = contents


for folder in ["bin", "usr/bin", "etc"]:
    os.makedirs(f"root/{folder}")
for n in range(packages):
    for folder in [f"lib/p{n}", f"usr/lib/p{n}" if n % 2 else f"usr/share/p{n}"]:
        os.makedirs(f"root/{folder}")
        for i in range(45):
            write(f"{folder}/{folder[0]}{i}", f"{folder} {i}")
    write(f"bin/real{n}", f"real {n}")
    link(f"usr/bin/real{n}", f"../../bin/real{n}", f"real {n}")
    write(f"bin/copy{n}", f"copy {n}")
    write(f"usr/bin/copy{n}", f"copy {n}")
    write(f"etc/p{n}", f"settings {n}")
    link(f"lib/p{n}/settings", f"../../etc/p{n}", f"settings {n}")


def check_paths():
    for path, contents in expected.items():
        with open(f"root/{path}") as file:
            assert file.read() == contents, path


first = subprocess.Popen(command, stdout=subprocess.DEVNULL)
while first.poll() is None and not os.path.exists("root/usr/lib/p0"):
    time.sleep(0.001)
first.kill()
first.wait()
check_paths()

started = time.monotonic()
report = subprocess.check_output(command, text=True)
print(f"{report.splitlines()[-1]} in {time.monotonic() - started:.1f} s")
check_paths()
assert os.readlink("root/bin") == "usr/bin" and os.readlink("root/lib") == "usr/lib"
assert sorted(os.listdir("root")) == ["bin", "etc", "lib", "usr"]

# The same tree is now recorded, folded further, and verified.
for arguments in [["--record", "rec", "root", "etc", "usr/etc"], ["--verify", "rec", "root"]]:
    started = time.monotonic()
    report = subprocess.check_output([os.environ["PROGRAM"], *arguments], text=True)
    print(f"{report.splitlines()[-1]} in {time.monotonic() - started:.1f} s")
assert report.startswith("verified: ")

# Each package is then removed, and leaves its links behind.
for n in range(packages):
    os.remove(f"root/etc/p{n}")
    for i in range(9):
        os.symlink(f"gone{i}", f"root/lib/p{n}/stale{i}")
started = time.monotonic()
report = subprocess.check_output([os.environ["PROGRAM"], "--prune", "root", "usr/lib", "opt"], text=True)
print(f"{report.splitlines()[-1]} in {time.monotonic() - started:.1f} s")
assert report.count("\nprune: ") == 10 * packages and len(os.listdir("root/lib/p0")) == 45

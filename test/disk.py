"""Helpers for the scripts that look at modes and owners on a real disk."""
import os, stat, subprocess, sys

# With no capabilities, root is held to modes and owners just as any other user is.
NO_RIGHTS = ["setpriv", "--bounding-set=-all", "--inh-caps=-all"] if os.geteuid() == 0 else []


def skip(reason):
    with open(os.environ["SKIP_FILE"], "w") as file:
        file.write(reason)
    sys.exit(0)


def draw(root, sketch):
    """Makes a tree from a sketch, as in src/sketch.tests."""
    for item in sketch.split(","):
        path, *rest = item.split()
        os.makedirs(os.path.dirname(f"{root}/{path}"), exist_ok=True)
        if rest[:1] == ["->"]:
            os.symlink(rest[1], f"{root}/{path}")
        elif rest:
            with open(f"{root}/{path}", "w") as file:
                file.write(rest[1])


def access(root):
    """Returns the mode, owner and group of each path in a tree. The top is "."."""
    paths = [root] + [f"{top}/{name}" for top, dirs, files in os.walk(root) for name in dirs + files]
    found = {os.path.relpath(path, root): os.lstat(path) for path in paths}
    return {path: (stat.filemode(s.st_mode), s.st_uid, s.st_gid) for path, s in found.items()}


def convert(root, exit_code, prefix=(), options=()):
    """Folds bin into usr/bin, and returns the report."""
    command = [*prefix, os.environ["PROGRAM"], *options, root, "bin", "usr/bin"]
    run = subprocess.run(command, capture_output=True, text=True)
    assert run.returncode == exit_code, f"{root}: exit {run.returncode}\n{run.stdout}{run.stderr}"
    return run.stdout

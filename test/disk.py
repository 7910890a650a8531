"""Helpers for the scripts that make trees on a real disk, and look at their modes and owners."""
import os, stat, struct, sys

ACL = "system.posix_acl_access"
OWNER, USER, OWN_GROUP, GROUP, MASK, OTHERS = 1, 2, 4, 8, 16, 32
NO_ID = 0xFFFFFFFF


def skip(reason):
    with open(os.environ["SKIP_FILE"], "w") as file:
        file.write(reason)
    sys.exit(0)


def draw(root, sketch):
    """Makes a tree from a sketch, as in src/sketch.tests."""
    for item in sketch.split(","):
        path, *rest = item.split()
        os.makedirs(os.path.dirname(f"{root}/{path}"), exist_ok=True)
        if rest[:1] == ["->"]:
            os.symlink(rest[1], f"{root}/{path}")
        elif rest:
            with open(f"{root}/{path}", "w") as file:
                file.write(rest[1])


def access(root):
    """Returns the mode, owner and group of each path in a tree. The top is "."."""
    paths = [root] + [f"{top}/{name}" for top, dirs, files in os.walk(root) for name in dirs + files]
    found = {os.path.relpath(path, root): os.lstat(path) for path in paths}
    return {path: (stat.filemode(s.st_mode), s.st_uid, s.st_gid) for path, s in found.items()}


def packed_acl(entries):
    """Returns an ACL as Linux stores it. Each entry is a tag, its permissions, and an id or NO_ID."""
    return struct.pack("<I", 2) + b"".join(struct.pack("<HHI", *entry) for entry in sorted(entries))

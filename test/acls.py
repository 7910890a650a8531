#!/usr/bin/env python3
"""Merges folders that have ACLs, on a real disk, since the simulated one has none."""
import errno, os, struct, sys

sys.dont_write_bytecode = True
from disk import convert, draw, skip

ACL = "system.posix_acl_access"
OWNER, USER, OWN_GROUP, GROUP, MASK, OTHERS = 1, 2, 4, 8, 16, 32
NO_ID = 0xFFFFFFFF


def restrict(folder, mode, rules):
    """Gives a folder a mode and, if there are any rules, an ACL that ends up with that mode."""
    if rules:
        entries = sorted([(OWNER, 7, NO_ID), *rules, (MASK, 7, NO_ID), (OTHERS, 0, NO_ID)])
        acl = struct.pack("<I", 2) + b"".join(struct.pack("<HHI", *entry) for entry in entries)
        try:
            os.setxattr(folder, ACL, acl)
        except OSError as error:
            if error.errno == errno.ENOTSUP:
                skip("this disk has no ACLs")
            raise
    os.chmod(folder, mode)


def check_guest_folder():
    """Only user 7 may enter bin/d, and only its group may enter usr/bin/d. Both look like 750."""
    draw("guest", "bin/d/secret = secret, usr/bin/d/")
    restrict("guest/bin/d", 0o750, [(USER, 5, 7), (OWN_GROUP, 0, NO_ID)])
    restrict("guest/usr/bin/d", 0o750, [])
    assert convert("guest", 1) == (
        "blocker: /usr/bin/d and /bin/d want one name, but their ACLs differ\n"
        "blocked: 1 blocker, and nothing was changed\n"
    )


os.umask(0o022)
check_guest_folder()

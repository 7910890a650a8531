#!/usr/bin/env python3
"""Merges folders that have ACLs, on a real disk, since the simulated one has none."""
import errno, itertools, os, subprocess, sys

sys.dont_write_bytecode = True
from disk import ACL, GROUP, MASK, NO_ID, OTHERS, OWN_GROUP, OWNER, USER, draw, packed_acl, skip
from program import NO_RIGHTS, run


def restrict(folder, mode, rules):
    """Gives a folder a mode and, if there are any rules, an ACL that ends up with that mode."""
    if rules:
        acl = packed_acl([(OWNER, 7, NO_ID), *rules, (MASK, 7, NO_ID), (OTHERS, 0, NO_ID)])
        try:
            os.setxattr(folder, ACL, acl)
        except OSError as error:
            if error.errno == errno.ENOTSUP:
                skip("this disk has no ACLs")
            raise
    os.chmod(folder, mode)


def check_guest_folder():
    """Only user 7 may enter bin/d, and only its group may enter usr/bin/d. Both look like 750."""
    draw("guest", "bin/d/secret = secret, usr/bin/d/")
    restrict("guest/bin/d", 0o750, [(USER, 5, 7), (OWN_GROUP, 0, NO_ID)])
    restrict("guest/usr/bin/d", 0o750, [])
    assert run("guest bin usr/bin", 1).report == (
        "blocker: /usr/bin/d and /bin/d want one name, but their ACLs differ\n"
        "blocked: 1 blocker, and nothing was changed\n"
    )


def rights(folder):
    """All that the kernel goes by when someone enters the folder."""
    found = os.stat(folder)
    acl = os.getxattr(folder, ACL) if ACL in os.listxattr(folder) else None
    return found.st_mode, found.st_uid, found.st_gid, acl


RULES = [
    [],
    [(USER, 5, 7), (OWN_GROUP, 0, NO_ID)],
    [(USER, 5, 7), (OWN_GROUP, 5, NO_ID)],
    [(USER, 0, 7), (OWN_GROUP, 5, NO_ID)],
    [(USER, 5, 8), (OWN_GROUP, 5, NO_ID)],
    [(GROUP, 5, 7), (OWN_GROUP, 5, NO_ID)],
]


def check_rights_are_kept():
    """No folder's path leads to other rights afterward, and only a difference blocks a merge."""
    cases = itertools.product(["bin", "bin/d"], [0o750, 0o550], RULES, RULES)
    for n, (path, mode, old_rules, new_rules) in enumerate(cases):
        root = f"pair{n}"
        draw(root, "bin/d/x = x, bin/moved/y = y, usr/bin/d/")
        restrict(f"{root}/{path}", mode, old_rules)
        restrict(f"{root}/usr/{path}", mode, new_rules)
        restrict(f"{root}/bin/moved", mode, old_rules)
        before = {folder: rights(folder) for folder, _, _ in os.walk(root)}
        run(f"{root} bin usr/bin", 0 if old_rules == new_rules else 1, NO_RIGHTS)
        assert {folder: rights(folder) for folder in before} == before, root


def check_opened_folder():
    """Opening a read-only folder changes its ACL too, which mustn't block the run after a kill."""
    draw("opened", "bin/x = x, usr/bin/, .foldroot-work/opened-folders = /bin")
    restrict("opened/bin", 0o750, RULES[1])
    restrict("opened/usr/bin", 0o550, RULES[1])
    before = rights("opened/usr/bin")
    run("opened bin usr/bin", 0, NO_RIGHTS)
    assert rights("opened/bin") == before


os.umask(0o022)
try:
    check_rights_are_kept()
    check_opened_folder()
    check_guest_folder()
finally:
    subprocess.run(["chmod", "-R", "u+rwX", "."], check=True)

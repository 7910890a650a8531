#!/usr/bin/env python3
"""Converts trees on a real disk as their owner, without root's rights."""
import errno, itertools, os, subprocess, sys

sys.dont_write_bytecode = True
from disk import ACL, MASK, NO_ID, OTHERS, OWN_GROUP, OWNER, USER, access, draw, packed_acl
from program import NO_RIGHTS, run


def check_modes_are_enforced():
    os.mkdir("closed", 0o555)
    probe = subprocess.run([*NO_RIGHTS, "sh", "-c", "! mkdir closed/x"], capture_output=True)
    assert probe.returncode == 0, f"root's rights couldn't be dropped: {probe.stderr}"


def expected_after(before):
    """Whatever was in bin is in usr/bin with the same mode and owner, unless its name was taken."""
    moved = {f"usr/{path}": was for path, was in before.items() if path.split("/")[0] == "bin"}
    stayed = {path: was for path, was in before.items() if path.split("/")[0] != "bin"}
    return {**moved, **stayed, "bin": ("lrwxrwxrwx", *before["bin"][1:])}


def check_read_only(name, sketch, choices):
    """Makes each combination of the choices read-only."""
    for n, chosen in enumerate(itertools.product(*[("", choice) for choice in choices])):
        root = f"{name}{n}"
        draw(root, sketch)
        for folder in " ".join(chosen).split():
            os.chmod(f"{root}/{folder}", 0o555)
        before = access(root)
        run(f"{root} bin usr/bin", 0, NO_RIGHTS)
        assert access(root) == expected_after(before), (chosen, access(root))


def check_attributes():
    """A read-only folder keeps its ACL and its other attributes, and inherits none from the root."""
    acl = packed_acl([(USER, 5, 1234), *[(tag, 5, NO_ID) for tag in [OWNER, OWN_GROUP, MASK, OTHERS]]])
    attributes = {"user.label": b"kept", ACL: acl}
    draw("acl", "bin/ro/x = x")
    try:
        for name, value in attributes.items():
            os.setxattr("acl/bin/ro", name, value)
        os.setxattr("acl", "system.posix_acl_default", acl)
    except OSError as error:
        if error.errno == errno.ENOTSUP:
            return
        raise
    names = {path: sorted(os.listxattr(f"acl/{path}")) for path in ["bin", "bin/ro"]}
    run("acl bin usr/bin", 0, NO_RIGHTS)
    assert {path: sorted(os.listxattr(f"acl/usr/{path}")) for path in names} == names
    moved = "acl/usr/bin/ro"
    assert {name: os.getxattr(moved, name) for name in attributes} == attributes


def check_pruning():
    draw("pruned", "bin/ro/a -> gone, usr/bin/d/b -> gone")
    for folder in ["bin/ro", "usr/bin/d"]:
        os.chmod(f"pruned/{folder}", 0o555)
    folders = {path: was for path, was in access("pruned").items() if was[0].startswith("d")}
    run("--prune pruned bin usr/bin", 0, NO_RIGHTS)
    assert access("pruned") == expected_after(folders), access("pruned")


def check_unreadable():
    draw("unreadable", "bin/x = x, secret/")
    before = access("unreadable")
    os.chmod("unreadable/secret", 0)
    run("unreadable bin usr/bin", 2, NO_RIGHTS)
    os.chmod("unreadable/secret", 0o755)
    assert access("unreadable") == before


os.umask(0o022)
try:
    check_modes_are_enforced()
    check_read_only(
        "merged",
        "bin/x = x, bin/ro/deep/y = y, bin/d/a -> gone, usr/bin/d/a = a, etc/up -> /bin/../etc",
        [".", "bin usr/bin", "bin/ro", "bin/ro/deep", "bin/d usr/bin/d", "etc"],
    )
    check_read_only("new", "bin/ro/x = x, usr/", [".", "bin", "bin/ro", "usr"])
    check_attributes()
    check_pruning()
    check_unreadable()
finally:
    subprocess.run(["chmod", "-R", "u+rwX", "."], check=True)

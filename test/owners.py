#!/usr/bin/env python3
"""Converts trees on a real disk whose entries have several owners and groups."""
import os, sys

sys.dont_write_bytecode = True
from disk import access, draw, skip
from program import NO_RIGHTS, run


def check_owners_are_kept():
    draw(
        "kept",
        "bin/d/su = su, bin/same -> d, bin/up -> ../etc, bin/twice -> d/../../etc, "
        "etc/detour -> /bin/../etc",
    )
    for n, path in enumerate(access("kept")):
        os.lchown(f"kept/{path}", 100 + n, 200 + n)
    for path, mode in [("bin", 0o750), ("bin/d", 0o2550), ("bin/d/su", 0o6755)]:
        os.chmod(f"kept/{path}", mode)
    before = access("kept")

    assert run("kept bin usr/bin", 0).report.count("rewrite: ") == 4
    assert access("kept") == {
        **{f"usr/{path}" if path.startswith("bin") else path: was for path, was in before.items()},
        "bin": ("lrwxrwxrwx", *before["bin"][1:]),
        "usr": ("drwxr-xr-x", *before["bin"][1:]),
    }, access("kept")


def check_owners_block(root, path, user, group):
    draw(root, "bin/d/, bin/f = same, usr/bin/d/, usr/bin/f = same")
    os.chown(f"{root}/{path}", user, group)
    before = access(root)
    report = run(f"{root} bin usr/bin", 1).report
    assert f"/usr/{path} and /{path} want one name, but their modes, owners" in report
    assert access(root) == before

    os.chown(f"{root}/usr/{path}", user, group)
    run(f"{root} bin usr/bin", 0)


def check_owner_that_cant_be_kept(root, path, user, group, mode=None):
    """Without the right to give an entry away, the conversion fails rather than take it over."""
    draw(root, "bin/d/, bin/up -> ../etc, usr/bin/, etc/detour -> /bin/../etc")
    os.lchown(f"{root}/{path}", user, group)
    if mode:
        os.chmod(f"{root}/{path}", mode)
    before = access(root)
    report = run(f"{root} bin usr/bin", 3, NO_RIGHTS).report
    assert report.endswith("access is denied\nfailed: the tree is as it was\n")
    assert access(root) == before, access(root)


os.umask(0o022)
try:
    os.mkdir("probe")
    os.chown("probe", 100, 200)
except OSError:
    skip("only root can give a file another owner")

check_owners_are_kept()
for n, path in enumerate(["bin", "bin/d", "bin/f"]):
    check_owners_block(f"user{n}", path, 100, -1)
    check_owners_block(f"group{n}", path, -1, 200)
check_owner_that_cant_be_kept("folder", "bin/d", 100, -1)
check_owner_that_cant_be_kept("link", "bin/up", -1, 200)
check_owner_that_cant_be_kept("setgid", "etc", -1, 200, 0o2555)

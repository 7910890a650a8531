#!/usr/bin/env python3
"""Converts random trees on a real disk, and asks the kernel what each path reaches.

openat2 with RESOLVE_IN_ROOT resolves links as a chroot would, so this shares nothing with the
program's own resolver.
"""
import collections, ctypes, errno, os, random, re, shutil, stat, struct, subprocess, sys

sys.dont_write_bytecode = True
from disk import access, skip
from program import run

SYS_OPENAT2, RESOLVE_IN_ROOT = 437, 0x10
NAMES = ["a", "b", "c"]
TOPS = ["bin", "lib", "usr/bin", "usr/lib", "etc"]
PAIRS = ["bin usr/bin", "bin usr/bin lib usr/lib", "bin usr/bin lib usr/lib usr/lib usr/bin"]
libc = ctypes.CDLL(None, use_errno=True)
File = collections.namedtuple("File", "contents mode")


def reach(root, path):
    """Returns a File, a folder's inode, or None if the path leads nowhere."""
    how = struct.pack("QQQ", os.O_RDONLY, 0, RESOLVE_IN_ROOT)
    while True:
        fd = libc.syscall(SYS_OPENAT2, root, path.encode(), how, ctypes.c_size_t(len(how)))
        if fd >= 0:
            break
        error = ctypes.get_errno()
        if error in (errno.ENOENT, errno.ENOTDIR, errno.ELOOP):
            return None
        if error in (errno.ENOSYS, errno.EPERM):
            skip("this kernel has no openat2")
        # The kernel asks for another try if anything on the machine is renamed during a `..`.
        if error != errno.EAGAIN:
            raise OSError(error, os.strerror(error), path)
    try:
        found = os.fstat(fd)
        return found.st_ino if stat.S_ISDIR(found.st_mode) else File(os.read(fd, 100), found.st_mode)
    finally:
        os.close(fd)


def file_paths(root, start="", depth=4):
    for name in NAMES + ["bin", "lib", "usr", "etc"]:
        path = f"{start}/{name}"
        reached = reach(root, path)
        if isinstance(reached, File):
            yield path, reached
        elif reached and depth > 1:
            yield from file_paths(root, path, depth - 1)


def make_tree(rng):
    folders, known = list(TOPS), list(TOPS)
    for top in TOPS:
        os.makedirs(f"root/{top}")
    for _ in range(rng.randint(3, 14)):
        folder = rng.choice(folders)
        path = f"{folder}/{rng.choice(NAMES)}"
        if path in known:
            continue
        kind = rng.random()
        if kind < 0.1:
            os.mkdir(f"root/{path}")
            folders.append(path)
        elif kind < 0.45:
            with open(f"root/{path}", "w") as file:
                file.write(rng.choice("xxxy"))
        else:
            to = rng.choice(known[-3:] if rng.random() < 0.7 else known)
            target = rng.choice([f"/{to}", os.path.relpath(to, folder), f"/bin/../{to}"])
            os.symlink(target, f"root/{path}")
        known.append(path)


def listing():
    return subprocess.check_output(["ls", "-AliR", "--full-time", "root"], text=True)


def vary_modes(rng):
    for path in sorted(access("root")):
        if path.split("/")[-1] in NAMES and not os.path.islink(f"root/{path}"):
            os.chmod(f"root/{path}", rng.choice([0o755, 0o700]))


def final_name(path, pairs):
    for old, new in zip(pairs[::2], pairs[1::2]):
        if f"{path}/".startswith(f"{old}/"):
            return final_name(new + path[len(old):], pairs)
    return path


def find_clashes(root, pairs):
    """Returns every two entries that would end up with one name, but lead to different things."""
    entries = access("root")
    by_inode = {os.lstat(f"root/{path}").st_ino: path for path in entries}
    real_folders = {path: was for path, was in entries.items() if was[0].startswith("d")}
    ends = {
        path: end if isinstance(end, File) else final_name(by_inode[end], pairs)
        for path in entries
        if (end := reach(root, path))
    }
    return {
        (a, b)
        for facts in [ends, real_folders]
        for a in facts
        for b in facts
        if facts[a] != facts[b] and final_name(a, pairs) == final_name(b, pairs)
    }


def check_blockers(report, clashes, pairs, scene):
    """Each blocker is a real clash, and there's one for each name that has a clash."""
    named = re.findall(r"^blocker: /(\S+) and /(\S+) want one name", report, re.MULTILINE)
    assert len(named) == report.count("blocker: ") and set(named) <= clashes, scene
    names = {final_name(path, pairs) for path, _ in clashes}
    assert sorted(final_name(path, pairs) for path, _ in named) == sorted(names), scene


def check_random_tree(seed, has_varied_modes):
    """Returns whether the tree was converted."""
    rng = random.Random(seed)
    make_tree(rng)
    if has_varied_modes:
        vary_modes(rng)
    pairs = rng.choice(PAIRS).split()
    root = os.open("root", os.O_RDONLY)
    reached, before = dict(file_paths(root)), listing()
    clashes = find_clashes(root, pairs)
    real_files = [f"{top}/{name}" for top in TOPS for name in NAMES if is_real_file(f"{top}/{name}")]

    outcome = run(" ".join(["root", *pairs]), None)
    scene = f"seed {seed}, {pairs}:\n{before}\n{outcome.report}{outcome.errors}"
    if clashes:
        assert outcome.exit_code == 1 and listing() == before, scene
        check_blockers(outcome.report, clashes, pairs, scene)
    else:
        assert outcome.exit_code == 0, scene
        assert all(os.path.islink(f"root/{legacy}") for legacy in pairs[::2]), scene
        assert all(is_real_file(path) for path in real_files), scene
    for path, contents in reached.items():
        assert reach(root, path) == contents, f"{path} in {scene}"

    os.close(root)
    shutil.rmtree("root")
    return outcome.exit_code == 0


def is_real_file(path):
    return os.path.isfile(f"root/{path}") and not os.path.islink(f"root/{path}")


def links_in(top):
    return {path: os.readlink(f"{top}/{path}") for path in access(top) if os.path.islink(f"{top}/{path}")}


def check_pruning(seed):
    """--prune removes just the links that the kernel can't follow in a copy that's converted without
    it. Returns how many there were."""
    rng = random.Random(seed)
    make_tree(rng)
    for path in sorted(access("root")):
        if is_real_file(path) and rng.random() < 0.6:
            os.remove(f"root/{path}")
            os.symlink(rng.choice(NAMES + ["../gone", "/bin/../gone"]), f"root/{path}")
    shutil.copytree("root", "plain", symlinks=True)
    pairs, targets, before = rng.choice(PAIRS).split(), links_in("root"), listing()

    plain, dry, real = [
        run(" ".join([start, *pairs]), None) for start in ["plain", "--dry-run --prune root", "--prune root"]
    ]
    scene = f"seed {seed}, {pairs}:\n{before}\n{real.report}{real.errors}"
    assert plain.exit_code == dry.exit_code == real.exit_code, scene
    assert dry.lines[:-1] == real.lines[:-1], scene
    listed = re.findall(r"^prune: /(\S+) -> (\S+) leads nowhere$", real.report, re.MULTILINE)
    if real.exit_code == 0:
        top = os.open("plain", os.O_RDONLY)
        homes = tuple(f"{final_name(home, pairs)}/" for home in pairs[1::2])
        dead = [path for path in links_in("plain") if path.startswith(homes) and not reach(top, path)]
        os.close(top)
        for path in dead:
            os.remove(f"plain/{path}")
        assert access("root") == access("plain") and links_in("root") == links_in("plain"), scene
        assert sorted(final_name(path, pairs) for path, _ in listed) == sorted(dead), scene
        assert listed == sorted((path, targets[path]) for path, _ in listed), scene
    else:
        assert real.exit_code == 1 and listing() == before and not listed, scene

    shutil.rmtree("root")
    shutil.rmtree("plain")
    return len(listed)


def check_attributes():
    os.makedirs("root/lib/new")
    try:
        os.setxattr("root/lib/new", "user.label", b"kept")
    except OSError as error:
        if error.errno == errno.ENOTSUP:
            return
        raise
    run("root lib usr/lib", 0)
    assert os.getxattr("root/usr/lib/new", "user.label") == b"kept"


for has_varied_modes in [False, True]:
    converted = sum(check_random_tree(seed, has_varied_modes) for seed in range(300))
    assert 100 <= converted <= 200, f"{converted} of 300 trees were converted, so one outcome is barely tried"
pruned = sum(check_pruning(seed) for seed in range(200))
assert pruned >= 30, f"only {pruned} links were pruned"
check_attributes()

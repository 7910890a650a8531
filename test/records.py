#!/usr/bin/env python3
"""Records and verifies trees on a real disk, with what a simulated one lacks: copies made by cp,
sockets, devices, and a user who can't read everything."""
import errno, hashlib, os, shlex, socket, stat, subprocess, sys

sys.dont_write_bytecode = True
from disk import draw
from program import NO_RIGHTS, run

PAIRS = "bin usr/bin lib usr/lib"


def read(path):
    with open(path, "rb") as file:
        return file.read()


def copy(root, to):
    subprocess.run(["cp", "-a", root, to], check=True)


def listing(root):
    return subprocess.check_output(["find", root, "-printf", r"%p %i %m %s %T@ %C@\n"])


def expect_difference(record, root, difference):
    before = listing(root)
    report = run(f"--verify {record} {root}", 1).lines
    assert report == [f"differs: {difference}", "unverified: 1 difference"], report
    assert listing(root) == before


def check_copies():
    draw("a", "bin/ls = ls, usr/bin/ls -> /bin/ls, usr/bin/X11 -> ., lib/x.service -> /dev/null")
    os.mkfifo("a/bin/p")
    for name in [b"t\tn\n", b"t!", b"\xff\\"]:
        with open(b"a/bin/" + name, "w") as file:
            file.write("odd")

    # A copy has other inodes and times, and gives the same record.
    copy("a", "twin")
    os.utime("twin/bin/ls", (0, 0))
    run(f"-n --record twin.rec twin {PAIRS}", 0)
    assert run(f"--record a.rec a {PAIRS}", 0).lines[-2] == "record: 12 old paths written to a.rec"
    assert read("a.rec") == read("twin.rec")

    *lines, last = read("a.rec").splitlines(keepends=True)
    assert lines == sorted(lines)
    assert last.decode() == f"end\t{hashlib.sha256(b''.join(lines)).hexdigest()}\n"
    odd = f"/bin/t\\x09n\\x0a\tfile\t{hashlib.sha256(b'odd').hexdigest()}\t0644\t"
    assert any(line.decode().startswith(odd) for line in lines), lines

    copy("a", "copy")
    for root in ["a", "copy", "twin"]:
        assert run(f"--verify a.rec {root}", 0).lines == ["verified: 12 old paths checked"]

    os.remove("copy/usr/lib/x.service")
    draw("copy", "usr/lib/x.service = unit")
    expect_difference("a.rec", "copy", "/lib/x.service no longer leads where it would at run time")
    os.remove(b"a/usr/bin/t\tn\n")
    expect_difference("a.rec", "a", r"/bin/t\x09n\x0a no longer reaches anything")


def check_special_files():
    draw("b", "bin/")
    os.mkfifo("b/bin/p")
    run(f"--record b.rec b {PAIRS}", 0)
    os.chmod("b/bin/p", 0o600)
    expect_difference("b.rec", "b", "/bin/p has a different mode, owner or group")
    os.remove("b/bin/p")
    with socket.socket(socket.AF_UNIX) as listener:
        listener.bind("b/bin/p")
    os.chmod("b/bin/p", 0o644)
    expect_difference("b.rec", "b", "/bin/p reaches something different")

    os.mkfifo("pipe")
    assert run("--verify pipe b", 2).errors.splitlines() == ["foldroot: pipe isn't a whole record"]


def check_devices():
    for root, minor in [("null", 3), ("also-null", 3), ("zero", 5)]:
        draw(root, "bin/")
        try:
            os.mknod(f"{root}/bin/d", stat.S_IFCHR | 0o644, os.makedev(1, minor))
        except PermissionError:
            return
    run(f"--record null.rec null {PAIRS}", 0)
    run("--verify null.rec also-null", 0)
    expect_difference("null.rec", "zero", "/bin/d reaches something different")


def check_attributes():
    draw("c", "bin/a = a")
    try:
        os.setxattr("c/bin/a", "user.label", b"one")
    except OSError as error:
        if error.errno == errno.ENOTSUP:
            return
        raise
    run(f"--record c.rec c {PAIRS}", 0)
    run("--verify c.rec c", 0)
    os.setxattr("c/bin/a", "user.label", b"two")
    expect_difference("c.rec", "c", "/bin/a has different extended attributes")


def check_places():
    draw(".", "d/bin/a = a, d/out -> .., into -> d/bin, soon -> d/rec, shelf/, kept -> shelf/rec")
    for file in ["d/rec", "d/out/rec", "into/rec", "into/a", "soon", os.path.abspath("d/rec")]:
        assert "is inside the tree" in run(f"--record {shlex.quote(file)} d {PAIRS}", 2).errors.splitlines()[0]

    # An approved record may be read-only, in a read-only folder, and behind a link.
    run(f"-n --record shelf/rec d {PAIRS}", 0)
    assert os.listdir("shelf") == ["rec"]
    os.chmod("shelf/rec", 0o444)
    os.chmod("shelf", 0o555)
    assert "denied" in run(f"--record shelf/new d {PAIRS}", 2, NO_RIGHTS).errors.splitlines()[0]
    assert not os.path.islink("d/bin")
    report = run(f"--record kept d {PAIRS}", 0, NO_RIGHTS).lines
    assert report[-2] == "record: 3 old paths match kept"
    run("--verify kept d", 0, NO_RIGHTS)

    os.chmod("d/bin/a", 0)
    assert "denied" in run("--verify kept d", 2, NO_RIGHTS).errors.splitlines()[0]


os.umask(0o022)
try:
    check_copies()
    check_special_files()
    check_devices()
    check_attributes()
    check_places()
finally:
    subprocess.run(["chmod", "-R", "u+rwX", "."], check=True)

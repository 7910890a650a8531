#!/usr/bin/env python3
"""Records and verifies trees on a real disk, with what a simulated one lacks: copies made by cp,
sockets, devices, and a user who can't read everything."""
import errno, hashlib, os, socket, stat, subprocess, sys

sys.dont_write_bytecode = True
from disk import NO_RIGHTS, draw

PAIRS = ["bin", "usr/bin", "lib", "usr/lib"]


def run(exit_code, *arguments, prefix=()):
    """Returns the lines of the report, or of standard error for an exit code of 2."""
    command = [*prefix, os.environ["PROGRAM"], *arguments]
    done = subprocess.run(command, capture_output=True, text=True, timeout=60)
    assert done.returncode == exit_code, f"{arguments}: {done}"
    assert (done.stdout if exit_code == 2 else done.stderr) == "", f"{arguments}: {done}"
    return (done.stderr if exit_code == 2 else done.stdout).splitlines()


def read(path):
    with open(path, "rb") as file:
        return file.read()


def copy(root, to):
    subprocess.run(["cp", "-a", root, to], check=True)


def listing(root):
    return subprocess.check_output(["find", root, "-printf", r"%p %i %m %s %T@ %C@\n"])


def expect_difference(record, root, difference):
    before = listing(root)
    report = run(1, "--verify", record, root)
    assert report == [f"differs: {difference}", "unverified: 1 difference"], report
    assert listing(root) == before


def check_copies():
    draw("a", "bin/ls = ls, usr/bin/ls -> /bin/ls, usr/bin/X11 -> ., lib/x.service -> /dev/null")
    os.mkfifo("a/bin/p")
    for name in [b"t\tn\n", b"t!", b"\xff\\"]:
        with open(b"a/bin/" + name, "w") as file:
            file.write("odd")

    # A copy has other inodes and times, and gives the same record.
    copy("a", "twin")
    os.utime("twin/bin/ls", (0, 0))
    run(0, "-n", "--record", "twin.rec", "twin", *PAIRS)
    assert run(0, "--record", "a.rec", "a", *PAIRS)[-2] == "record: 12 old paths written to a.rec"
    assert read("a.rec") == read("twin.rec")

    *lines, last = read("a.rec").splitlines(keepends=True)
    assert lines == sorted(lines)
    assert last.decode() == f"end\t{hashlib.sha256(b''.join(lines)).hexdigest()}\n"
    odd = f"/bin/t\\x09n\\x0a\tfile\t{hashlib.sha256(b'odd').hexdigest()}\t0644\t"
    assert any(line.decode().startswith(odd) for line in lines), lines

    copy("a", "copy")
    for root in ["a", "copy", "twin"]:
        assert run(0, "--verify", "a.rec", root) == ["verified: 12 old paths checked"]

    os.remove("copy/usr/lib/x.service")
    draw("copy", "usr/lib/x.service = unit")
    expect_difference("a.rec", "copy", "/lib/x.service no longer leads where it would at run time")
    os.remove(b"a/usr/bin/t\tn\n")
    expect_difference("a.rec", "a", r"/bin/t\x09n\x0a no longer reaches anything")


def check_special_files():
    draw("b", "bin/")
    os.mkfifo("b/bin/p")
    run(0, "--record", "b.rec", "b", *PAIRS)
    os.chmod("b/bin/p", 0o600)
    expect_difference("b.rec", "b", "/bin/p has a different mode, owner or group")
    os.remove("b/bin/p")
    with socket.socket(socket.AF_UNIX) as listener:
        listener.bind("b/bin/p")
    os.chmod("b/bin/p", 0o644)
    expect_difference("b.rec", "b", "/bin/p reaches something different")

    os.mkfifo("pipe")
    assert run(2, "--verify", "pipe", "b") == ["foldroot: pipe isn't a whole record"]


def check_devices():
    for root, minor in [("null", 3), ("also-null", 3), ("zero", 5)]:
        draw(root, "bin/")
        try:
            os.mknod(f"{root}/bin/d", stat.S_IFCHR | 0o644, os.makedev(1, minor))
        except PermissionError:
            return
    run(0, "--record", "null.rec", "null", *PAIRS)
    run(0, "--verify", "null.rec", "also-null")
    expect_difference("null.rec", "zero", "/bin/d reaches something different")


def check_attributes():
    draw("c", "bin/a = a")
    try:
        os.setxattr("c/bin/a", "user.label", b"one")
    except OSError as error:
        if error.errno == errno.ENOTSUP:
            return
        raise
    run(0, "--record", "c.rec", "c", *PAIRS)
    run(0, "--verify", "c.rec", "c")
    os.setxattr("c/bin/a", "user.label", b"two")
    expect_difference("c.rec", "c", "/bin/a has different extended attributes")


def check_places():
    draw(".", "d/bin/a = a, d/out -> .., into -> d/bin, soon -> d/rec, shelf/, kept -> shelf/rec")
    for file in ["d/rec", "d/out/rec", "into/rec", "into/a", "soon", os.path.abspath("d/rec")]:
        assert "is inside the tree" in run(2, "--record", file, "d", *PAIRS)[0]

    # An approved record may be read-only, in a read-only folder, and behind a link.
    run(0, "-n", "--record", "shelf/rec", "d", *PAIRS)
    assert os.listdir("shelf") == ["rec"]
    os.chmod("shelf/rec", 0o444)
    os.chmod("shelf", 0o555)
    assert "denied" in run(2, "--record", "shelf/new", "d", *PAIRS, prefix=NO_RIGHTS)[0]
    assert not os.path.islink("d/bin")
    report = run(0, "--record", "kept", "d", *PAIRS, prefix=NO_RIGHTS)
    assert report[-2] == "record: 3 old paths match kept"
    run(0, "--verify", "kept", "d", prefix=NO_RIGHTS)

    os.chmod("d/bin/a", 0)
    assert "denied" in run(2, "--verify", "kept", "d", prefix=NO_RIGHTS)[0]


os.umask(0o022)
try:
    check_copies()
    check_special_files()
    check_devices()
    check_attributes()
    check_places()
finally:
    subprocess.run(["chmod", "-R", "u+rwX", "."], check=True)

"""Runs the built program."""
import collections, os, shlex, subprocess

# A prefix for a command. With no capabilities, root is held to modes and owners as any user is.
NO_RIGHTS = ["setpriv", "--bounding-set=-all", "--inh-caps=-all"] if os.geteuid() == 0 else []


class Outcome(collections.namedtuple("Outcome", "exit_code report errors")):
    @property
    def lines(self):
        return self.report.splitlines()


def command(arguments, prefix=()):
    """Returns the command line. The arguments are one string, as they'd be typed in a shell."""
    return [*prefix, os.environ["PROGRAM"], *shlex.split(arguments)]


def run(arguments, exit_code, prefix=(), timeout=60):
    """Returns the Outcome, which has to have this exit code. With None, the caller judges it."""
    ran = subprocess.run(command(arguments, prefix), capture_output=True, text=True, timeout=timeout)
    scene = f"{arguments}: exit {ran.returncode}\n{ran.stdout}{ran.stderr}"
    if exit_code is not None:
        assert ran.returncode == exit_code, scene
        # A run that can't begin prints only an error, and any other prints only its report.
        assert (ran.stdout if ran.returncode == 2 else ran.stderr) == "", scene
    return Outcome(ran.returncode, ran.stdout, ran.stderr)

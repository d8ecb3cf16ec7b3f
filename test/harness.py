# What the scripts in this folder share. This isn't run as one, since it doesn't begin with #!.
import os
import resource
import select
import shutil
import signal
import subprocess
import time


class Page:
    """Runs the built program on one folder.

    Each command is given `options`, and `run` fails if it goes over `max_megabytes` or
    `max_seconds` of processor time.
    """

    def __init__(self, folder, *options, max_megabytes=None, max_seconds=None):
        self.folder = folder
        self.tiles = f"{folder}/canvas.tiles"
        self.options = options
        self.max_megabytes = max_megabytes
        self.max_seconds = max_seconds

    def start(self, *arguments, stdout=subprocess.PIPE, stderr=None):
        """Starts a command. Its pipes aren't buffered, so reading a byte takes just that one."""
        command = [os.environ["PROGRAM"], self.folder, *map(str, self.options + arguments)]
        return subprocess.Popen(command, stdout=stdout, stderr=stderr, bufsize=0)

    def run(self, *arguments, stdout=subprocess.PIPE):
        """Runs a command that has to succeed, and returns what it printed."""
        began = seconds_used()
        process = self.start(*arguments, stdout=stdout)
        output = output_of(process)
        seconds, megabytes = seconds_used() - began, most_megabytes_used()
        if self.max_seconds is not None:
            assert seconds < self.max_seconds, f"{process.args} took {seconds} s"
        if self.max_megabytes is not None:
            assert megabytes < self.max_megabytes, f"{process.args} took {megabytes} MB"
        return output

    def kill_fill(self, *arguments):
        """Kills a fill partway, and fails unless that leaves something to recover."""
        before = self.digests()
        size = os.path.getsize(self.tiles)

        # With little memory, the fill writes tiles long before it ends. It overwrites blocks before
        # it adds any, so it has done both once the file has grown.
        fill = self.start("--memory", 1024, "fill", *arguments, stdout=subprocess.DEVNULL)
        while fill.poll() is None and os.path.getsize(self.tiles) < size + 1_000_000:
            time.sleep(0.001)
        fill.kill()
        assert fill.wait() == -signal.SIGKILL, "the fill ended before it could be killed"
        after = self.digests()
        assert all(after[name] != before[name] for name in before), "there is nothing to recover"

    def copy_to(self, folder):
        return Page(shutil.copytree(self.folder, folder))

    def digests(self):
        """Returns a digest of each file by its name, for comparing all the bytes of two pages."""
        import hashlib  # It takes 4 MB, so only the scripts that need it load it.

        found = {}
        for name in os.listdir(self.folder):
            digest = hashlib.sha256()
            with open(f"{self.folder}/{name}", "rb") as file:
                while chunk := file.read(1 << 20):
                    digest.update(chunk)
            found[name] = digest.digest()
        return found


def output_of(process):
    """Waits for a command that has to succeed, and returns what it printed to its pipe."""
    output = process.communicate()[0]
    assert process.returncode == 0, f"{process.args} exited with {process.returncode}"
    return None if output is None else output.decode()


def prints_within(process, seconds):
    return bool(select.select([process.stdout], [], [], seconds)[0])


def seconds_used():
    """The commands' processor time so far, which a busy machine changes less than the clock's."""
    usage = resource.getrusage(resource.RUSAGE_CHILDREN)
    return usage.ru_utime + usage.ru_stime


def most_megabytes_used():
    """The most memory that any command has taken so far, or this script if that's more."""
    return resource.getrusage(resource.RUSAGE_CHILDREN).ru_maxrss // 1024


def write_checks():
    """Writes a tone of checks that has ink at pixel 0 0, and returns the file's name."""
    with open("checks", "w") as tone:
        tone.write("#.\n.#\n")
    return "checks"

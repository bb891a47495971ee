"""Runs the built demo, for what a simulated machine lacks: output that stalls, and two folders."""
import concurrent.futures
import fcntl
import os
import pathlib
import pty
import select
import subprocess
import sys
import tempfile
import termios
import time
import traceback


class Output:
    """A pipe or a terminal that takes nothing until it's resumed."""

    def __init__(self, kind):
        self.kind = kind
        if kind == "terminal":
            self.reader, self.writer = pty.openpty()
            termios.tcflow(self.writer, termios.TCOOFF)  # This is what Ctrl-S does.
        else:
            self.reader, self.writer = os.pipe()
            # The demo would enlarge a smaller pipe.
            size = fcntl.fcntl(self.writer, fcntl.F_SETPIPE_SZ, 1 << 20)
            os.write(self.writer, b"\n" * size)

    def resume(self, process):
        """Returns the lines that the process prints, once it has ended."""
        if self.kind == "terminal":
            termios.tcflow(self.writer, termios.TCOON)
        printed, limit = b"", time.monotonic() + 10
        while True:
            has_ended = process.poll() is not None
            if select.select([self.reader], [], [], 0.2)[0]:
                printed += os.read(self.reader, 1 << 20)
            elif has_ended:
                return [line for line in printed.decode().splitlines() if line]
            assert time.monotonic() < limit, "it didn't end once it was resumed"


class Scene:
    """A fresh folder, and the commands that are started there."""

    def __init__(self, program, folder):
        self.program, self.folder, self.processes = program, pathlib.Path(folder), []
        self.start_clock()

    def start_clock(self):
        self.zero = time.monotonic()

    def wait_until(self, seconds):
        time.sleep(max(0, self.zero + seconds - time.monotonic()))

    def start(self, command, output=subprocess.PIPE, folder=".", can_save=True):
        limit = [] if can_save else ["sh", "-c", 'trap "" XFSZ; ulimit -f 0; exec "$@"', "sh"]
        process = subprocess.Popen(
            [*limit, self.program, *command.split()],
            cwd=self.folder / folder, stdout=output, stderr=output, text=True,
        )
        self.processes.append(process)
        return process

    def run(self, command, folder=".", within=10):
        return finish(self.start(command, folder=folder), within)

    def watch(self):
        """Starts `watch` with its output going to a file, and returns a way to read its lines."""
        log = self.folder / "watch.log"
        with log.open("w") as output:
            self.start("watch", output)
        return lambda: log.read_text().splitlines()


def finish(process, within=10):
    """Returns the lines that a command prints. It has to succeed."""
    printed, errors = process.communicate(timeout=within)
    expect((process.returncode, errors), (0, ""))
    return printed.splitlines()


def expect(actual, expected):
    assert actual == expected, f"expected {expected!r}, but got {actual!r}"


def run_cases(cases, at_once):
    """Each case is a function of a Scene, followed by its other arguments."""
    os.makedirs("tmp", exist_ok=True)
    with tempfile.TemporaryDirectory(dir="tmp") as top:
        program = os.path.abspath(f"{top}/router")
        subprocess.run(["stet", "build", "demo/main.stet", "--dev", "-o", program], check=True)

        def passes(case):
            function, *arguments = case
            scene = Scene(program, tempfile.mkdtemp(dir=os.path.abspath(top)))
            try:
                function(scene, *arguments)
                return True
            except Exception:
                print(f"{function.__name__}{arguments} failed: {traceback.format_exc()}")
                return False
            finally:
                for process in scene.processes:
                    process.kill()
                    process.wait()

        with concurrent.futures.ThreadPoolExecutor(at_once) as pool:
            results = list(pool.map(passes, cases))

    print(f"{sum(results)} of {len(results)} cases passed")
    sys.exit(0 if all(results) else 1)

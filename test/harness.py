"""What the scripts share: starting the built program, changing its files, and running the tests."""
import contextlib
import ctypes
import itertools
import os
import re
import signal
import subprocess
import time
from pathlib import Path

PROGRAM = os.environ["PROGRAM"]
TOP = Path.cwd()
DOUBT = "(it may have been written while the log couldn't be read, or in a rewrite)"
started_numbers = itertools.count()
running = []


def run_tests(names):
    """Runs each of a script's test_ functions in an empty folder of its own."""
    try:
        for name, test in list(names.items()):
            if name.startswith("test_"):
                print(name, flush=True)
                (TOP / name).mkdir()
                os.chdir(TOP / name)
                test()
    finally:
        for process in running:
            process.kill()
            process.wait()


def obey_modes():
    """Has the child give up root's right to read any file, so that a mode can deny it."""
    pr_capbset_drop, cap_dac_override, cap_dac_read_search = 24, 1, 2
    if os.geteuid() == 0:
        for capability in [cap_dac_override, cap_dac_read_search]:
            assert ctypes.CDLL(None).prctl(pr_capbset_drop, capability, 0, 0, 0) == 0


def launch(words, *options, setup=None):
    command = [PROGRAM, "--timeout", "30s", *options, *words]
    running.append(subprocess.Popen(command, stdout=subprocess.PIPE, text=True, preexec_fn=setup))
    return running[-1]


def start(line, *options, setup=None):
    """Returns once the program has finished starting."""
    marker = TOP / f"started-{next(started_numbers)}"
    process = launch(line.split(), "--started", marker, *options, setup=setup)
    while not marker.exists():
        assert process.poll() is None or marker.exists(), "it ended before it had started"
        time.sleep(0.002)
    return process


def start_command(command, line, **options):
    """The command shares standard error, and would keep a pipe open, so that goes to a file."""
    arguments = [PROGRAM, "--timeout", "20s", "--run", command, *line.split()]
    with open("errors", "w") as errors:
        running.append(
            subprocess.Popen(arguments, stdout=subprocess.PIPE, stderr=errors, text=True, **options)
        )
    return running[-1]


def run(command, line, code, **options):
    """Runs a wait with --run to its end, and returns the report without its times."""
    return without_times(expect_exit(start_command(command, line, **options), code))


def without_times(report):
    return re.sub(r" after [\d.]+s", "", report)


def expect_exit(process, code):
    output, _ = process.communicate(timeout=40)
    assert process.returncode == code, f"expected {code}, but got {process.returncode}: {output}"
    return output


def expect_exit_at(process, code, due):
    output = expect_exit(process, code)
    late = time.monotonic() - due
    assert 0 <= late <= 0.5, f"it was {late:.2f}s late: {output}"


def expect_no_lapse(line, command):
    due = time.monotonic() + 0.5
    process = start(line, "--for", "500ms")
    with subprocess.Popen(command, shell=True):
        expect_exit_at(process, 0, due)


def expect_waiting(process):
    time.sleep(0.2)
    assert process.poll() is None, f"it ended too soon: {process.stdout.read()}"


@contextlib.contextmanager
def stopped(process):
    """Keeps the program from running, so that several changes fall between two of its checks."""
    process.send_signal(signal.SIGSTOP)
    os.waitpid(process.pid, os.WUNTRACED)
    yield
    process.send_signal(signal.SIGCONT)


def append(path, text=""):
    os.makedirs(os.path.dirname(path) or ".", exist_ok=True)
    with open(path, "a") as file:
        file.write(text)


def repoint(link, target):
    os.symlink(target, "new-link")
    os.rename("new-link", link)

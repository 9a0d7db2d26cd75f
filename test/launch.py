#!/usr/bin/env python3
"""Runs the built program with --run, on real processes. Every command here ends by itself."""
import ctypes
import os
import re
import signal
import subprocess
import sys
import time
from pathlib import Path

from harness import PROGRAM, expect_exit, run, run_tests, start_command

# Orphans come here and are never reaped, as in a container with no init. They mustn't hold it up.
PR_SET_CHILD_SUBREAPER = 36
assert ctypes.CDLL(None).prctl(PR_SET_CHILD_SUBREAPER, 1, 0, 0, 0) == 0


def is_running(pid):
    """Whether any thread of the process is."""
    stats = [task.read_text() for task in Path(f"/proc/{pid}/task").glob("*/stat")]
    return any(stat.rpartition(")")[2].split()[0] != "Z" for stat in stats)


def pid_in(name):
    return int(Path(name).read_text())


def wait_for(name):
    end = time.monotonic() + 20
    while not Path(name).exists():
        assert time.monotonic() < end, f"{name} never came"
        time.sleep(0.002)


def timed(command, line, code):
    began = time.monotonic()
    run(command, line, code)
    return time.monotonic() - began


def test_what_the_command_gets():
    Path("input").write_text("not for the command\n")
    command = 'cat; echo "$PWD $COLOR $STET_X \udcff"; echo two >&2; echo three; touch done'
    variables = {**os.environ, "COLOR": "red", "STET_X": "x"}
    with open("input") as given:
        run(command, "exists done", 0, stdin=given, env=variables)
    assert Path("errors").read_bytes() == os.fsencode(f"{Path.cwd()} red x \udcff\ntwo\nthree\n")


def test_success_leaves_the_command_running_in_its_own_session():
    report = run("test -e go && echo UP >> log; exec sleep 10", "--started go gains log UP", 0)
    pid = int(re.fullmatch(r"command: running as (\d+)", report.splitlines()[-1])[1])
    time.sleep(0.1)
    assert os.getsid(pid) == os.getpgid(pid) == pid
    assert is_running(pid)
    os.killpg(pid, signal.SIGKILL)


def test_success_leaves_what_a_launcher_left_behind_running():
    report = run("sleep 10 & echo $! > child", "not running", 0)
    time.sleep(0.1)
    assert report.endswith("command: exited with 0\n") and is_running(pid_in("child"))
    os.kill(pid_in("child"), signal.SIGKILL)


def test_a_quick_line_is_never_missed():
    for n in range(40):
        run("echo UP >> log", "gains log UP", 0)
        run("mv log log.1; echo UP >> log", "gains log UP", 0)
        run(f"mkdir {n}; echo UP >> {n}/log", f"gains {n}/log UP", 0)


def test_a_timeout_after_exit_0():
    Path("log").write_text("UP\n")
    assert run("echo UP >> log", "-t 1s gains log UP and exists ready", 124) == (
        "timed out: the condition is false\n"
        "  false    all of\n"
        '  true       gains "log" "UP"\n'
        '  false      exists "ready"\n'
        "command: exited with 0\n"
    )


def test_last_words_count():
    for _ in range(40):
        assert run("echo UP >> log; kill -9 $$", "-f 10s gains log UP", 1) == (
            'failed: the command failed\n  true     gains "log" "UP"\ncommand: killed by signal 9\n'
        )
        report = run("echo FATAL >> log; exit 3", "exists never unless gains log FATAL", 1)
        assert report.startswith("failed: the failure condition is true\n"), report


def test_nothing_is_launched_after_a_failure():
    Path("failed").touch()
    assert run("touch launched", "running unless exists failed", 1) == (
        "failed: the failure condition is true\n"
        "  unknown  running\n"
        "unless\n"
        '  true     exists "failed"\n'
        "command: not launched\n"
    )
    time.sleep(0.2)
    assert not Path("launched").exists()


def test_running_ends_with_the_commands_own_process():
    Path("running").touch()
    assert run("echo hello", "-f 500ms -t 1s exists running and running", 124) == (
        "timed out: the condition is false\n"
        "  false    all of\n"
        '  true       exists "running"\n'
        "  false      running\n"
        "command: exited with 0\n"
    )
    assert Path("errors").read_text() == "hello\n"
    for n in range(40):
        run(f"touch {n}", f"exists {n} and not running", 0)
        run(f"touch {n}.bad; exit 3", f"exists {n}.bad and not running", 1)


def test_a_group_that_ignores_sigterm_is_killed():
    command = "trap '' TERM; sleep 15 & echo $! > child; wait"
    began = time.monotonic()
    assert run(command, "-t 1s --grace 200ms running and exists ready", 124) == (
        "timed out: the condition is false\n"
        "  false    all of\n"
        "  true       running\n"
        '  false      exists "ready"\n'
        "command: running\n"
    )
    assert 1.2 <= time.monotonic() - began < 5 and not is_running(pid_in("child"))


def test_children_that_are_left_get_their_grace_but_no_more_than_they_need():
    child = "sleep 15 & trap 'sleep .3; touch tidied; exit' TERM; touch up; wait"
    command = f"({child}) & echo $! > child; until test -e up; do sleep .01; done; exit 3"
    assert timed(command, "--grace 15s exists never", 1) < 10
    assert Path("tidied").exists() and not is_running(pid_in("child"))


def test_a_child_that_is_only_forked_by_sigterm_gets_its_grace():
    for n in range(20):
        trap = f"trap '( (sleep .05; touch {n}) &) & exit' TERM"
        command = f"sleep 15 & {trap}; touch up.{n}; wait"
        run(command, f"exists never unless exists up.{n}", 1)
        assert Path(str(n)).exists()


def test_a_child_whose_first_thread_has_exited_gets_its_grace():
    Path("app.py").write_text(
        "import ctypes, signal, threading, time\n"
        "signal.signal(signal.SIGTERM, signal.SIG_IGN)\n"
        "def work():\n"
        "    for name in ['up', 'tidied']:\n"
        "        time.sleep(.2)\n"
        "        open(name, 'w').close()\n"
        "    time.sleep(15)\n"
        "threading.Thread(target=work).start()\n"
        "ctypes.CDLL(None).pthread_exit(None)\n"
    )
    command = f"'{sys.executable}' app.py & echo $! > child"
    run(command, "--grace 2s exists never unless exists up", 1)
    assert Path("tidied").exists() and not is_running(pid_in("child"))


def test_a_process_that_leaves_the_group_is_left_alone():
    command = "setsid sh -c 'echo $$ > pid; mv pid escaped; exec sleep 15' & wait"
    assert timed(command, "--grace 15s exists never unless exists escaped", 1) < 10
    assert is_running(pid_in("escaped"))
    os.kill(pid_in("escaped"), signal.SIGKILL)


def test_the_group_is_stopped_when_nobody_reads_the_report():
    reader, writer = os.pipe()
    os.close(reader)
    command = "echo $$ > pid; mv pid up; exec sleep 15"
    arguments = [PROGRAM, "--run", command, *"exists never unless exists up".split()]
    assert subprocess.run(arguments, stdout=writer, stderr=writer, timeout=40).returncode == 1
    assert not is_running(pid_in("up"))


STOP_SIGNALS = [signal.SIGINT, signal.SIGTERM, signal.SIGHUP]


def set_stop_signals(action):
    return lambda: [signal.signal(number, action) for number in STOP_SIGNALS]


def test_a_repeated_signal_stops_the_group_and_then_the_program():
    for number in STOP_SIGNALS:
        command = f"trap '' TERM; sleep 15 & echo $! > pid; mv pid {number}; wait"
        setup = set_stop_signals(signal.SIG_DFL)
        process = start_command(command, "--grace 600ms exists never", preexec_fn=setup)
        wait_for(str(number))
        began = time.monotonic()
        while process.poll() is None:
            process.send_signal(number)
            time.sleep(0.05)
        assert expect_exit(process, -number) == ""
        assert 0.6 <= time.monotonic() - began < 10 and not is_running(pid_in(str(number)))


def test_a_signal_that_was_ignored_stays_ignored():
    process = start_command("touch up", "exists go", preexec_fn=set_stop_signals(signal.SIG_IGN))
    wait_for("up")
    for number in STOP_SIGNALS:
        process.send_signal(number)
    time.sleep(0.1)
    Path("go").touch()
    expect_exit(process, 0)


def test_a_signal_is_heeded_while_a_huge_log_is_read():
    process = start_command("truncate -s 1T log; touch up; exec sleep 15", "gains log UP")
    wait_for("up")
    time.sleep(0.1)
    began = time.monotonic()
    process.terminate()
    assert expect_exit(process, -signal.SIGTERM) == "" and time.monotonic() - began < 10
    os.remove("log")


def test_a_signal_at_any_time_leaves_the_command_running_just_if_the_wait_succeeded():
    for n in range(100):
        process = start_command(f"echo $$ > pid; mv pid {n}; exec sleep 15", f"exists {n}")
        time.sleep(0.015 + n * 0.0002)
        process.terminate()
        process.communicate(timeout=40)
        assert process.returncode in [0, -signal.SIGTERM], process.returncode
        time.sleep(0.01)
        is_left = Path(str(n)).exists() and is_running(pid_in(str(n)))
        assert is_left == (process.returncode == 0), (n, process.returncode)
        if is_left:
            os.kill(pid_in(str(n)), signal.SIGKILL)


run_tests(globals())

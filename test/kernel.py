#!/usr/bin/env python3
"""Runs the built program against the real kernel: inotify, birth times, races and large inputs."""
import contextlib
import os
import subprocess
import time
from pathlib import Path

from harness import (
    DOUBT,
    append,
    expect_exit,
    expect_exit_at,
    expect_no_lapse,
    expect_waiting,
    launch,
    obey_modes,
    repoint,
    run,
    run_tests,
    start,
    stopped,
    without_times,
)


def test_changes_wake_it_sooner_than_the_recheck():
    delays = []
    for n in range(5):
        process = start(f"exists {n}/a/b/ready")
        os.makedirs(f"{n}/a/b")
        time.sleep(0.02)
        began = time.monotonic()
        append(f"{n}/a/b/ready")
        expect_exit(process, 0)
        delays.append(time.monotonic() - began)
    assert min(delays) < 0.3, delays


def test_files_that_appear_during_startup():
    for n in range(100):
        process = launch(["exists", f"{n}/a/ready"])
        time.sleep(n * 30e-6)
        append(f"{n}/a/ready")
        expect_exit(process, 0)


def test_a_lapse_between_checks_restarts_the_hold():
    process = start("absent lock", "--for", "2s")
    time.sleep(0.5)
    with stopped(process):
        append("lock")
        os.remove("lock")
        lapse = time.monotonic()
    expect_exit(process, 0)
    assert time.monotonic() - lapse >= 2


def test_a_lapse_that_overflowed_the_queue_restarts_the_hold():
    queue_size = int(Path("/proc/sys/fs/inotify/max_queued_events").read_text())
    append("a")
    process = start("absent lock", "--for", "2s")
    with stopped(process):
        for _ in range(min(queue_size, 100_000) // 4 + 1):
            os.rename("a", "b")
            os.rename("b", "a")
        append("lock")
        os.remove("lock")
        lapse = time.monotonic()
    expect_exit(process, 0)
    assert time.monotonic() - lapse >= 2


def test_renaming_one_broken_link_over_another_is_no_lapse():
    os.symlink("no", "l")
    expect_no_lapse("not exists l", "for i in $(seq 12); do ln -s no t; mv -T t l; sleep 0.1; done")


def test_failure_wins():
    process = start("exists ready unless gains logs/app.log FATAL")
    with stopped(process):
        append("ready")
        append("logs/app.log", "FATAL\n")
    expect_exit(process, 1)


def test_a_failure_that_is_logged_while_the_log_cannot_be_read():
    append("log", "an old FATAL\n")
    os.chmod("log", 0o200)
    denied = start("gains log FATAL", "--timeout", "0s", setup=obey_modes)
    assert "access is denied" in expect_exit(denied, 124)

    process = start("exists ready unless gains log FATAL", setup=obey_modes)
    append("log", "FATAL\n")
    expect_waiting(process)
    os.chmod("log", 0o644)
    append("ready")
    expect_exit(process, 1)


def test_a_failure_that_is_logged_behind_a_closed_folder():
    append("logs/app.log", "starting\n")
    time.sleep(0.05)
    with open("logs/app.log", "a") as log:
        os.chmod("logs", 0)
        process = start(
            "exists ready unless gains logs/app.log FATAL", "--timeout", "2s", setup=obey_modes
        )
        log.write("FATAL\n")
    os.chmod("logs", 0o755)
    append("ready")
    assert "while the log couldn't be read" in expect_exit(process, 124)


def test_a_lock_that_is_passed_around_is_never_absent():
    append("one")
    process = start("absent one and absent two", "--timeout", "2s")
    end = time.monotonic() + 10
    while process.poll() is None and time.monotonic() < end:
        os.rename("one", "two")
        os.rename("two", "one")
    expect_exit(process, 124)


def test_parts_whose_folder_or_link_is_passed_around_are_never_true_together():
    append("one/lock")
    append("x/x")
    append("y/y")
    repoint("current", "x")
    line = "( absent one/lock and absent two/lock ) or ( exists current/x and exists current/y )"
    process = start(line, "--timeout", "3s")
    end = time.monotonic() + 10
    while process.poll() is None and time.monotonic() < end:
        os.rename("one", "two")
        repoint("current", "y")
        os.rename("two", "one")
        repoint("current", "x")
    expect_exit(process, 124)


def test_a_lock_that_is_passed_around_with_no_watch_is_never_absent():
    append("d/a")
    os.chmod("d", 0o311)  # To its owner, this is what 711 is to anyone else.
    for _ in range(10):
        process = start("absent d/a and absent d/b", "--timeout", "300ms", setup=obey_modes)
        end = time.monotonic() + 10
        while process.poll() is None and time.monotonic() < end:
            os.rename("d/a", "d/b")
            os.rename("d/b", "d/a")
        expect_exit(process, 124)

    process = start("absent d/a and absent d/b", setup=obey_modes)
    os.remove("d/a")
    expect_exit(process, 0)
    os.chmod("d", 0o755)


def test_edits_bring_no_new_text_and_a_rotation_may():
    append("log", "starting\nREADY\n")
    process = start("gains log READY")
    subprocess.run(["sed", "-i", "s/starting/started/", "log"], check=True)
    expect_waiting(process)
    os.utime("log")
    os.truncate("log", len("started\nREADY"))
    expect_waiting(process)
    with stopped(process):
        os.rename("log", "log.1")
        append("log", "started\nREADY")
    expect_exit(process, 0)


def test_an_edit_with_a_backup_brings_no_new_text():
    for edit in ["sed -i.bak s/key=1/key=x/ log", "cp log t; mv log log.bak; sleep .1; mv t log"]:
        for line, code in [("gains log READY", 0), ("exists never unless gains log READY", 1)]:
            Path("log").write_text("10:00 READY\nkey=1\n")
            process = start(line)
            subprocess.run(edit, shell=True, check=True)
            expect_waiting(process)
            append("log", "10:00 READY\n")
            expect_exit(process, code)


def test_an_edit_of_a_linked_log_brings_no_new_text():
    for make_link in [os.link, os.symlink]:
        append("real", "READY\n")
        make_link("real", "log")
        process = start("gains log READY")
        subprocess.run(["sed", "-i", "1i edited", "log"], check=True)
        expect_waiting(process)
        append("log", "READY\n")
        expect_exit(process, 0)
        os.remove("log")


def test_a_rotated_log_may_repeat_a_line_that_an_edit_leaves_old():
    for name in ["a", "b"]:
        append(name, "READY\n")
    command = "mv a a.1; echo READY > a; sed -i.bak 1ix b"
    assert run(command, "-t 1s gains a READY and gains b READY", 124) == (
        "timed out: the condition is false\n"
        "  false    all of\n"
        '  true       gains "a" "READY"\n'
        '  false      gains "b" "READY"\n'
        "command: exited with 0\n"
    )


def test_a_rewrites_line_counts_unless_it_may_be_the_end_of_an_old_one():
    for name in ["a", "b"]:
        append(name, "10:00 READY\n")
    command = "echo 10:05 READY > t; mv t a; tail -c 9 b > t; mv t b"
    assert run(command, "-t 1s gains a READY and gains b READY", 124) == (
        "timed out: the condition is unknown\n"
        "  unknown  all of\n"
        '  true       gains "a" "READY"\n'
        f'  unknown    gains "b" "READY" {DOUBT}\n'
        "command: exited with 0\n"
    )
    assert "rewrite" in Path("errors").read_text()


def test_a_phrase_may_come_in_pieces_if_none_of_them_is_old():
    append("half", "REA")
    command = "mkdir -p a/b; printf REA > a/b/log; sleep 0.2; echo DY >> a/b/log; echo DY >> half"
    assert run(command, "-t 1s gains a/b/log READY and gains half READY", 124) == (
        "timed out: the condition is false\n"
        "  false    all of\n"
        '  true       gains "a/b/log" "READY"\n'
        '  false      gains "half" "READY"\n'
        "command: exited with 0\n"
    )


def test_a_broken_link_is_neither_there_nor_absent_and_a_loop_is_unknown():
    os.symlink("nowhere", "lock")
    os.symlink("loop", "loop")
    process = launch("exists lock or absent lock or not exists loop".split(), "--timeout", "0s")
    assert without_times(expect_exit(process, 124)) == (
        "timed out: the condition is unknown\n"
        "  unknown  any of\n"
        '  false      exists "lock"\n'
        '  false      absent "lock"\n'
        "  unknown    not\n"
        '  unknown      exists "loop" (its links form a loop, or its path is too long)\n'
    )


def test_a_failure_in_a_copy_of_a_large_log():
    append("log", "an old FATAL\n" + "other\n" * 1_000_000)
    process = start("exists ready unless gains log FATAL")
    subprocess.run("cp log copy && mv copy log", shell=True, check=True)
    expect_waiting(process)
    subprocess.run("cp log copy && echo FATAL >> copy && mv copy log", shell=True, check=True)
    append("ready")
    expect_exit(process, 1)


def test_a_restored_log_brings_no_new_text():
    append("backup/log", "READY\n")
    os.utime("backup/log", (time.time() - 60,) * 2)
    process = start("gains log READY")
    with stopped(process):
        subprocess.run(["cp", "-p", "backup/log", "log"], check=True)
    expect_waiting(process)
    append("log", "READY\n")
    expect_exit(process, 0)


def test_names_and_phrases_that_are_not_utf8():
    process = start("gains d\udcff/log \udcfe\udcfd")
    append("d\udcff/log")
    expect_waiting(process)
    Path("d\udcff/log").write_bytes(b"a \xfe\xfd")
    expect_exit(process, 0)


def test_huge_logs():
    # Neither the old terabyte nor the new one can be read in the time. Both are holes.
    append("log")
    os.truncate("log", 1 << 40)
    process = start("gains log READY")
    os.truncate("log", (1 << 40) + (200 << 20))
    append("log", "READY\n")
    expect_exit(process, 0)

    process = start("gains log READY", "--timeout", "2s")
    os.truncate("log", 1 << 41)
    assert "not read to its end yet" in expect_exit(process, 124)
    os.remove("log")


@contextlib.contextmanager
def writers_beside():
    """Eight loops, which together write faster than anything can read inotify's events."""
    loops = [f"while :; do echo line; done >> w{n}" for n in range(8)]
    writers = [subprocess.Popen(["timeout", "20", "sh", "-c", loop]) for loop in loops]
    try:
        time.sleep(0.3)
        yield
    finally:
        for n, writer in enumerate(writers):
            writer.terminate()
            writer.wait()
            os.remove(f"w{n}")


def test_busy_files_beside_the_path_hold_nothing_up():
    with writers_beside():
        due = time.monotonic() + 1
        expect_exit_at(launch(["exists", "ready"], "--timeout", "1s"), 124, due)

        for name, code in [("ready", 0), ("failed", 1)]:
            process = start("exists ready unless exists failed")
            expect_waiting(process)
            due = time.monotonic()
            append(name)
            expect_exit_at(process, code, due)
            os.remove(name)

        append("ready")
        due = time.monotonic() + 1
        expect_exit_at(launch("exists ready and absent lock".split(), "--for", "1s"), 0, due)


def test_a_lapse_among_busy_files_restarts_the_hold():
    append("ready")
    with writers_beside():
        for lapse in ["rm ready; touch ready", "touch lock; rm lock"]:
            process = launch("exists ready and absent lock".split(), "--for", "1s")
            time.sleep(0.5)
            due = time.monotonic() + 1
            subprocess.run(lapse, shell=True, check=True)
            expect_exit_at(process, 0, due)


def test_large_conditions():
    words = [word for n in range(10_000) for word in ["absent", f"a/{n}", "and"]]
    expect_exit(launch([*words, "exists", "."]), 0)
    expect_exit(launch(["(", "exists", "x", "or"] * 998 + ["exists", "."] + [")"] * 998), 0)


run_tests(globals())

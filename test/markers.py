#!/usr/bin/env python3
"""Runs the built program on real markers, which are touched, replaced, moved or left alone."""
import os
import resource
import time
from pathlib import Path

from harness import append, expect_exit, expect_waiting, obey_modes, run, run_tests, start, stopped


def make_marker(mode):
    append("ready")
    os.chmod("ready", mode)
    os.utime("ready", (5, 5))


def expect_timeout(command, line, *rows):
    """Starts with an old marker at the line's first path."""
    Path(line.split()[1]).touch()
    assert run(command, f"-t 1s {line}", 124).splitlines() == [
        "timed out: the condition is false",
        *rows,
        "command: exited with 0",
    ]


def test_a_touch_wakes_it_sooner_than_the_recheck():
    append("d/ready")
    os.link("d/ready", "other-name")
    os.mkfifo("pipe")
    for marker, change in [
        ("d/ready", lambda n: os.utime("d/ready", (n, n))),
        ("d/ready", lambda n: append("d/ready", "up")),
        ("d/ready", lambda n: os.utime("other-name", (n, n))),
        ("d", lambda n: append(f"d/{n}")),
        ("pipe", lambda n: os.utime("pipe", (n, n))),
    ]:
        delays = []
        for n in range(3):
            process = start(f"fresh {marker}")
            began = time.monotonic()
            change(n)
            expect_exit(process, 0)
            delays.append(time.monotonic() - began)
        assert min(delays) < 0.3, (marker, delays)


def test_a_marker_that_is_made_again_with_its_old_time():
    for mode in [0o644, 0o200]:
        make_marker(mode)
        process = start("fresh ready", setup=obey_modes)
        os.chmod("ready", mode | 0o100)
        os.rename("ready", "away")
        os.rename("away", "ready")
        expect_waiting(process)
        with stopped(process):
            os.remove("ready")  # Unless it's still open, ext4 gives its inode to the next file.
            make_marker(mode)
        expect_exit(process, 0)


def test_markers_that_take_turns_are_never_fresh_together():
    for name in ["one", "two"]:
        append(name)
        os.utime(name, (5, 5))
    process = start("fresh one and fresh two", "--timeout", "2s")
    while process.poll() is None:
        for name in ["one", "two"]:
            os.utime(name)
            os.utime(name, (5, 5))
    expect_exit(process, 124)


def test_markers_that_are_touched_without_a_pause_are_fresh():
    append("one")
    append("two")
    process = start("fresh one and fresh two", "--for", "500ms")
    while process.poll() is None:
        os.utime("one")
        os.utime("two")
    expect_exit(process, 0)


def test_a_quick_marker_is_never_missed():
    for _ in range(20):
        for command in ["touch ready", ": > ready", "cp -p ready new; mv new ready"]:
            Path("ready").touch()
            run(command, "fresh ready", 0)


def test_more_markers_than_descriptors():
    for n in range(10_000):
        Path(f"{n}.up").touch()
    line = " and ".join(f"fresh {n}.up" for n in range(10_000))
    limit = lambda: resource.setrlimit(resource.RLIMIT_NOFILE, (1024, 1024))
    run("touch *.up", line, 0, preexec_fn=limit)
    report = run("true", "-t 1s " + line.replace(" and ", " or "), 124, preexec_fn=limit)
    assert report.count("(unchanged since the start)") == 10_000


def test_the_last_runs_marker_does_not_hide_a_crash():
    for _ in range(20):
        Path("ready").touch()
        assert "(unchanged since the start)" in run("exit 3", "fresh ready", 1)


def test_markers_that_are_touched_made_and_missing():
    expect_timeout(
        "touch ready; mkdir run; touch run/pid",
        "fresh ready and fresh run/pid and fresh run/port",
        "  false    all of",
        '  true       fresh "ready"',
        '  true       fresh "run/pid"',
        '  false      fresh "run/port"',
    )


def test_a_marker_that_is_only_handled():
    expect_timeout(
        "cat ready; chmod 600 ready; mv ready away; mv away ready",
        "fresh ready",
        '  false    fresh "ready" (unchanged since the start)',
    )


def test_a_marker_that_is_replaced_by_its_copy():
    expect_timeout(
        "cp -p ready new; mv new ready",
        "fresh ready and exists done",
        "  false    all of",
        '  true       fresh "ready"',
        '  false      exists "done"',
    )


def test_a_fresh_marker_that_is_removed():
    expect_timeout(
        "touch ready; sleep 0.2; rm ready; touch done",
        "fresh ready and fresh done",
        "  false    all of",
        '  false      fresh "ready"',
        '  true       fresh "done"',
    )


def test_a_marker_that_is_set_back():
    expect_timeout(
        "touch -t 200101010000 fresh",
        "fresh fresh and absent fresh",
        "  false    all of",
        '  true       fresh "fresh"',
        '  false      absent "fresh"',
    )


run_tests(globals())

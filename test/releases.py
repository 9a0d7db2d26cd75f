#!/usr/bin/env python3
"""Runs the built program while a link or a moved folder switches between real releases."""
import os
import subprocess
import time
from pathlib import Path

from harness import (
    DOUBT,
    append,
    expect_exit,
    expect_no_lapse,
    expect_waiting,
    repoint,
    run,
    run_tests,
    start,
)

LINKED = "mkdir a b; echo READY > a/log; echo x > b/log; ln -s a cur"
FOLDER = "mkdir d; echo READY > d/log"


def unknown(path):
    return f'the condition is unknown\n  unknown  gains "{path}" "READY" {DOUBT}\n'


def false(path):
    return f'the condition is false\n  false    gains "{path}" "READY"\n'


def gained(*paths):
    """The report for logs that have all gained the phrase, while `done` never came."""
    lines = "".join(f'  true       gains "{path}" "READY"\n' for path in paths)
    return f'the condition is false\n  false    all of\n{lines}  false      exists "done"\n'


def expect_timeout(files, command, line, report):
    """`files` is a shell command that makes what's there at the start."""
    subprocess.run(files, shell=True, check=True)
    time.sleep(0.05)
    seen = run(command, f"-t 2s {line}", 124)
    assert seen == f"timed out: {report}command: exited with 0\n", seen
    assert "can't tell what" in Path("errors").read_text() or DOUBT not in report, "no warning"


def test_a_deployment_with_a_rollback():
    append("releases/1/app.log", "listening\n")
    append("releases/1/ready")
    process = start("exists current/ready and absent run/lock and gains current/app.log listening")
    repoint("current", "releases/1")
    expect_waiting(process)
    append("run/lock")
    repoint("current", "releases/2")
    append("releases/2/app.log", "listening\n")
    append("releases/2/ready")
    expect_waiting(process)
    os.rename("run", "run.old")
    expect_exit(process, 0)


def test_removing_the_old_release_after_a_switch_is_no_lapse():
    append("v0/ready")
    repoint("cur", "v0")
    command = """for i in $(seq 12); do echo x >> log; mkdir v$i; touch v$i/ready
        ln -sfn v$i cur; rm -r v$((i-1)); sleep 0.1; done"""
    expect_no_lapse("exists cur/ready unless gains log FATAL", command)


def test_a_copied_releases_old_line_is_unknown_behind_a_link():
    expect_timeout(
        "mkdir a; echo READY > a/log; ln -s a cur",
        "cp -a a b; echo starting >> b/log; ln -sfn b cur",
        "gains cur/log READY",
        unknown("cur/log"),
    )


def test_an_old_line_is_unknown_after_an_edit_while_the_link_led_elsewhere():
    command = "ln -sfn b cur; sleep 0.1; sed -i 1ix a/log; ln -sfn a cur"
    expect_timeout(LINKED, command, "gains cur/log READY", unknown("cur/log"))


def test_a_copied_releases_old_line_is_unknown_in_a_moved_folder():
    command = "cp -a d e; echo starting >> e/log; mv d old; mv e d"
    expect_timeout(FOLDER, command, "gains d/log READY", unknown("d/log"))


def test_a_copied_log_with_an_old_time_is_old():
    command = "cp -a d e; touch -t 200101010000 e/log; mv d old; mv e d"
    expect_timeout(FOLDER, command, "gains d/log READY", false("d/log"))


def test_an_old_line_is_unknown_after_an_edit_while_its_folder_was_away():
    command = "mv d e; sleep 0.1; sed -i 1ix e/log; mv e d"
    expect_timeout(FOLDER, command, "gains d/log READY", unknown("d/log"))


def test_an_older_log_that_is_linked_into_place_is_old():
    files = "mkdir a; echo READY > a/log"
    expect_timeout(files, "ln -s a cur", "gains cur/log READY", false("cur/log"))


def test_a_repeated_failure_after_a_switch_holds_up_success():
    expect_timeout(
        "mkdir d; echo FATAL > d/log",
        "mkdir e; echo FATAL > e/log; mv d old; mv e d; touch ready",
        "exists ready unless gains d/log FATAL",
        'the failure condition is unknown\n  true     exists "ready"\n'
        f'unless\n  unknown  gains "d/log" "FATAL" {DOUBT}\n',
    )


def test_a_line_counts_after_a_switch_if_it_differs_or_is_written_later():
    expect_timeout(
        "mkdir d; echo READY > d/a; echo 10:00 READY > d/b; echo READY > d/c",
        "mkdir e; echo READY > e/a; echo 10:05 READY > e/b; mv d old; mv e d; sleep 0.3;"
        "echo READY >> d/a; echo READY > d/c",
        "gains d/a READY and gains d/b READY and gains d/c READY and exists done",
        gained("d/a", "d/b", "d/c"),
    )


def test_a_copied_releases_new_line_counts():
    expect_timeout(
        "mkdir d; echo 10:00 READY > d/log",
        "cp -a d e; echo 10:05 READY >> e/log; mv d old; mv e d",
        "gains d/log READY and exists done",
        gained("d/log"),
    )


def test_what_a_new_log_gains_while_it_is_away_counts():
    # A new log is only judged when it's first found.
    expect_timeout(
        "mkdir a; echo READY > a/log; ln -s a cur",
        "mkdir b; echo x > b/log; ln -sfn b cur; sleep 0.3; ln -sfn a cur; sleep 0.1;"
        "echo READY >> b/log; ln -sfn b cur",
        "gains cur/log READY and exists done",
        gained("cur/log"),
    )


def test_an_old_line_is_unknown_in_a_folder_that_gets_a_removed_ones_inode():
    # The last folder is likely to get the inode of the second, whose log had no such line.
    expect_timeout(
        "mkdir d e; echo READY > d/log; touch e/log",
        "mv d old; mv e d; sleep 0.1; rm -r d; sleep 0.2; mkdir e; cat old/log > e/log; mv e d",
        "gains d/log READY",
        unknown("d/log"),
    )


run_tests(globals())

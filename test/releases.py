#!/usr/bin/env python3
"""Runs the built program while a command switches between releases whose logs have old lines."""
import os
import subprocess
import time
from concurrent.futures import ThreadPoolExecutor
from pathlib import Path

DOUBT = "(it may have been written while the log couldn't be read, or in a rewrite)"
LINKED = "mkdir a b; echo READY > a/log; echo x > b/log; ln -s a cur"
FOLDER = "mkdir d; echo READY > d/log"


def unknown(path):
    return f'the condition is unknown\n  unknown  gains "{path}" "READY" {DOUBT}\n'


def false(path):
    return f'the condition is false\n  false    gains "{path}" "READY"\n'


def gained(*paths):
    """The report for logs that have all gained the phrase, while `done` never came."""
    lines = "".join(f'  true       gains "{path}" "READY"\n' for path in paths)
    return f'the condition is false\n  false    all of\n{lines}  false      exists "done"\n'


# Each has the files at the start, the command, the condition, and the report at the timeout.
CASES = [
    (
        "mkdir a; echo READY > a/log; ln -s a cur",
        "cp -a a b; echo starting >> b/log; ln -sfn b cur",
        "gains cur/log READY",
        unknown("cur/log"),
    ),
    (
        LINKED,
        "ln -sfn b cur; sleep 0.1; sed -i 1ix a/log; ln -sfn a cur",
        "gains cur/log READY",
        unknown("cur/log"),
    ),
    (
        FOLDER,
        "cp -a d e; echo starting >> e/log; mv d old; mv e d",
        "gains d/log READY",
        unknown("d/log"),
    ),
    (
        FOLDER,
        "cp -a d e; touch -t 200101010000 e/log; mv d old; mv e d",
        "gains d/log READY",
        false("d/log"),
    ),
    (FOLDER, "mv d e; sleep 0.1; sed -i 1ix e/log; mv e d", "gains d/log READY", unknown("d/log")),
    ("mkdir a; echo READY > a/log", "ln -s a cur", "gains cur/log READY", false("cur/log")),
    (
        "mkdir d; echo FATAL > d/log",
        "mkdir e; echo FATAL > e/log; mv d old; mv e d; touch ready",
        "exists ready unless gains d/log FATAL",
        'the failure condition is unknown\n  true     exists "ready"\n'
        f'unless\n  unknown  gains "d/log" "FATAL" {DOUBT}\n',
    ),
    (
        "mkdir d; echo READY > d/a; echo 10:00 READY > d/b; echo READY > d/c",
        "mkdir e; echo READY > e/a; echo 10:05 READY > e/b; mv d old; mv e d; sleep 0.3;"
        "echo READY >> d/a; echo READY > d/c",
        "gains d/a READY and gains d/b READY and gains d/c READY and exists done",
        gained("d/a", "d/b", "d/c"),
    ),
    (
        "mkdir d; echo 10:00 READY > d/log",
        "cp -a d e; echo 10:05 READY >> e/log; mv d old; mv e d",
        "gains d/log READY and exists done",
        gained("d/log"),
    ),
    # A new log is only judged when it's first found, so what it gains while it's away counts.
    (
        "mkdir a; echo READY > a/log; ln -s a cur",
        "mkdir b; echo x > b/log; ln -sfn b cur; sleep 0.3; ln -sfn a cur; sleep 0.1;"
        "echo READY >> b/log; ln -sfn b cur",
        "gains cur/log READY and exists done",
        gained("cur/log"),
    ),
    # The next folder is likely to get the inode of this one, whose log had no such line.
    (
        "mkdir d e; echo READY > d/log; touch e/log",
        "mv d old; mv e d; sleep 0.1; rm -r d; sleep 0.2; mkdir e; cat old/log > e/log; mv e d",
        "gains d/log READY",
        unknown("d/log"),
    ),
]


def run(number, files, command, line, report):
    folder = Path(str(number))
    folder.mkdir()
    subprocess.run(files, shell=True, check=True, cwd=folder)
    time.sleep(0.05)
    arguments = [os.environ["PROGRAM"], "-t", "2s", "--run", command, *line.split()]
    ended = subprocess.run(arguments, capture_output=True, text=True, cwd=folder, timeout=40)
    seen = (ended.returncode, ended.stdout.partition(": ")[2])
    assert seen == (124, report + "command: exited with 0\n"), f"{command}: {ended.stdout}"
    assert ("can't tell what" in ended.stderr) or DOUBT not in report, f"{command}: no warning"


with ThreadPoolExecutor(4) as pool:
    for case in [pool.submit(run, number, *case) for number, case in enumerate(CASES)]:
        case.result()

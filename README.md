# files-agree

files-agree is a Linux command that waits until a condition on files has held for a given time, even
if their folders don't exist yet. A deployment script can use it in place of a `sleep` that guesses
how long a service takes to start.

## Running it
Build it with `stet release -o out/files-agree`, and put that folder on your PATH. Every example here
runs as shown in an empty folder of its own, though the times and process numbers will differ.

This one launches a stand-in for a service, which makes a ready file after a second. It waits until
that file has been there for two seconds with no lock beside it. It would fail at once if the service
made `run/failed`, and give up after a minute.

    $ files-agree --run 'sleep 1; mkdir run; touch run/ready' --for 2s --timeout 1m \
        exists run/ready and absent run/lock unless exists run/failed
    succeeded after 3.02s
      true     all of
      true       exists "run/ready"
      true       absent "run/lock"
    unless
      false    exists "run/failed"
    command: exited with 0

It exits with 0 on success, 1 on the failure condition or if the command fails, 124 at the timeout,
and 2 if it can't start. Its report says which parts were true, so a timeout shows what was missing:

    $ files-agree --timeout 1s exists run/ready and absent run/lock
    timed out after 1.00s: the condition is false
      false    all of
      false      exists "run/ready"
      true       absent "run/lock"

The way that it reaches a verdict from what it has seen is proved: a lapse restarts the holding
period, failure wins, and the exit code follows. That it sees what really happened to the files, and
tells a log's new text from its old, is only tested. [What's proved](#whats-proved) has the details,
and [Limits](#limits) lists the cases that it's known to get wrong.

## Conditions
A condition is made of these parts.

| Part | It's true when |
|-|-|
| `exists PATH` | PATH leads to a file or a folder, which a broken link doesn't |
| `absent PATH` | nothing is at PATH, not even a broken link |
| `fresh PATH` | PATH exists, and isn't the file that was there when the wait started, or has another modification time |
| `gains PATH PHRASE` | PHRASE has been written to PATH since the wait started |
| `running` | the process that `--run` launched hasn't ended. Before the launch, it's unknown |

Join parts with `not`, `and` and `or`, which bind in that order, and group them with `\(` and `\)`.
After `unless` comes the failure condition. Each path and phrase is one argument. If one looks like
an option of this command, put `--` before the condition. Without that, `-h` or `--help` beside any
word of a condition is refused, so that the help can't pass for success.

A part is *unknown* while its file can't be examined, or if its log may have gained the phrase while
it couldn't be read, or in a rewrite or a switch that left a line's age in doubt. A marker may be
unknown if it couldn't be examined at the start. The wait succeeds only if the condition is true, and
the failure condition false, whatever the unknown parts may be.

## Options
| Option | What it sets |
|-|-|
| `-f`, `--for DURATION` | How long the condition has to hold. A lapse starts the time again. The default is `0s` |
| `-t`, `--timeout DURATION` | When to give up. The default is never, and `0s` checks once |
| `--started FILE` | A new file to create once it's safe to start what's being waited for |
| `--run COMMAND` | A shell command to launch, once, at that point |
| `--grace DURATION` | How long the command gets between SIGTERM and SIGKILL. The default is `5s` |

## Waiting for a log
Text that's already in a log doesn't count, so the wait has to start *before* the service. Let it do
the launching:

    $ files-agree --run 'sleep 0.3; echo UP >> log; sleep 9' -f 2s -t 1m gains log UP unless not running
    succeeded after 2.32s
      true     gains "log" "UP"
    unless
      false    not
      true       running
    command: running as 4242

- **The launch.** The command is run by `/bin/sh -c`, in this folder and environment, with a session
  and process group of its own and empty input. Its output and errors go to standard error, so
  redirect them if you capture that. The timeout counts from the start of the wait.
- **If it ends** with anything but 0, or is killed, the wait fails at once. After exit 0 the wait goes
  on, since launchers like `systemctl start` return early. `unless not running` fails on that too, and
  `exists out and not running` waits for a job to finish well.
- **On success,** everything is left running. The number in the report is the process group's.
- **On failure or a timeout,** the report is printed, and the group gets SIGTERM, and SIGKILL after
  `--grace`. files-agree exits once none of the group is running. SIGINT, SIGTERM, SIGHUP or SIGQUIT
  stops the group in the same way before it ends files-agree.

If something else has to start the service, have it wait for the `--started` file.

The log is followed by its name, through rotation, truncation and repointed links. NOTES.md says
what counts as new text in each case.

A *switch* is a link or a moved folder bringing the path to another log. A copied release's log can't
be told from a new one that repeats itself. So if that log already has a line with the phrase that an
earlier log at this path had, the part is unknown, with a warning, until the phrase is really gained.

## Waiting for a marker
A `ready` file that's left from the last run satisfies `exists` at once. If you can't delete it, use
`fresh`:

    $ touch ready failed
    $ files-agree --run 'sleep 0.3; touch ready; sleep 9' -t 1m fresh ready unless fresh failed
    succeeded after 0.32s
      true     fresh "ready"
    unless
      false    fresh "failed" (unchanged since the start)
    command: running as 4242

A marker is fresh if there was none at the start, if it's another file, or if its modification time
differs, earlier or later. Its age doesn't matter, so `mv` and `rsync -t` can deliver it. Reading it,
changing its mode or owner, or moving it away and back doesn't make it fresh. The part is false again
once the file is removed, but another touch, or a rename over it, is no lapse. `fresh` doesn't need
`--run`, though as with a log, the wait has to start before the service.

## Limits
Each of these can end in a wrong exit code, make the wait late, or leave a process running. They're
grouped by subject, and those that an ordinary deployment meets come first.

### Starting a service that writes a log
| Limit | What a script can do |
|-|-|
| A service that's started with `> log` and at once repeats its old FATAL, or READY, can be missed | Start it with `>> log`, which avoids this |
| Lines are compared only up to the end of the phrase, so after `> log` a different FATAL can be missed too: `FATAL: bad config` passes for the old `FATAL: disk full` | Start it with `>> log`, or put times at the start of the lines |
| Text that's written before the log's end is marked is old | Launch the writer by `--run`, or after `--started` |
| Later writes to a rotated log are missed | Have the service reopen its log, or don't rotate during the wait |

### Stopping the command
| Limit | What a script can do |
|-|-|
| A process that leaves the command's group, as by `setsid` or `systemctl`, isn't stopped. Nor is one that files-agree may not signal, as under `sudo` | Keep the service in the foreground, or stop it yourself |
| SIGKILL to files-agree leaves the command running, as does any fatal signal but SIGINT, SIGTERM, SIGHUP and SIGQUIT | End it with SIGTERM, and allow for `--grace` |
| The group isn't stopped while the report or a warning is stuck in a full pipe | Keep reading the output, or send it to a file |

### Markers and short-lived files
| Limit | What a script can do |
|-|-|
| A file, a log or a link's target that comes and goes between two checks can be missed | Leave it in place until the wait ends |
| An old marker that's moved or linked into place during the wait is fresh | Put it in place before the wait |
| A touch that leaves a marker's time as it was isn't seen, as within one second on a disk that keeps no fractions. Nor, at times, is a new marker with the inode and time of one that isn't kept open (see NOTES.md) | Rename a new marker over the old one |
| Markers that only take turns to be fresh could pass together, if their old times were put back in step with 100 looks in a row | Don't put a marker's old time back |

### Switching releases
| Limit | What a script can do |
|-|-|
| A new READY or FATAL that repeats an old line is unknown if it's in the log when a check first finds that after a switch, even if the command wrote it. The wait then times out. Next to it, so is a line that's really new, if an earlier log was over 256 KiB | Switch before the wait, or pause between the switch and starting the service, or put times in the lines |
| A copy's old line is new if this path never led to a log known to have it. Only the first and last 256 KiB of a log that can be read are known | Leave logs out of a copied release |
| A copy's old line is new even though it's known, if its folder is filled and moved into a folder that has only just been made, all within a few milliseconds and before a check | Leave logs out of a copied release |
| The holding period can restart with no lapse if a link is repointed again before a check has seen where it led, or a log's link is repointed in the middle of a look | Leave a moment between switches |

### Editing, restoring and moving logs
| Limit | What a script can do |
|-|-|
| Old text is new if it's copied in (`cat tmp > log`, `cp -p` into an existing log), or if an edit changes its line before the phrase | Edit and restore logs before the wait |
| An old line that's repeated just after an edit, before the next check, can be missed | Put times in the lines, or edit before the wait |
| Text is old if it's added to an older log that was moved or linked into place, before a check finds it there | Put the log in place before the wait |
| With no switch, a restored log's old lines are new if it was added to before it was moved into place, or if its time is in the future | Restore logs before the wait |
| A new log that's moved into place with a time before the start is old, as from `tar`'s whole seconds or a slow clock. Its FATAL is missed with no warning | Write the log in place, or touch it before the move |
| Text that's written over the middle of a log can be missed | Only append |
| In a log whose last 4 KiB are one line repeated, an edit that moves them by whole lines makes one new | Put times in the lines, or edit before the wait |

### Busy folders and large conditions
| Limit | What a script can do |
|-|-|
| In a flooded folder, whose files are written faster than their events can be read, a lock that keeps coming and going is missed, even if no other name changes. It restarts the holding period twice, and then `absent` goes by its looks. Beside eight writers, a lock that was taken for 10 ms in every 200 let `-f 600ms absent lock` succeed in four runs of six. If other names keep changing, a file that comes and goes just once between two checks is missed too | Keep very busy files in a folder of their own |
| In a flooded folder, the holding period can also restart with no lapse. It does for a missing file if other names change now and then, and it does after a switch there, or a write to a file on the path while names change | Keep very busy files in a folder of their own |
| Hundreds of large logs whose old lines all have the phrase can overrun the timeout by seconds, and take gigabytes. Thousands of parts can overrun it too, on a busy machine | Choose a rarer phrase, or fewer parts |

### Files and folders that can't be read or watched
| Limit | What a script can do |
|-|-|
| In a folder that can't be watched, a lapse between two checks is missed, and a log that's removed and remade between them is taken for a copy | Make the folder readable, and allow enough inotify watches |
| A true condition can time out as unknown: if two or more `exists`, `absent` or `fresh` parts lead through unwatched folders that keep changing, or if a line's age can't be told, as when it's repeated after a rotation in an unwatched folder | Make the folder readable, and only append to logs |
| A log that can't be read is misjudged if it's emptied and refilled, or comes and goes behind a closed folder | Keep logs and their folders readable |

### Mounts and shared disks
| Limit | What a script can do |
|-|-|
| Parts that were never true together can pass if a change shows in neither a watch nor an unwatched folder's change time, as with mounts, /proc, network disks or a clock that's set back | Keep the files on a local disk, or wait for a single marker |
| A lease on a marker or a log, as a file server takes, holds up the timeout for up to 45 s if its holder is slow to let go | Wait for a file that isn't shared, or use `exists` |

## How it works
It keeps an inotify watch on every folder that a path leads through, down to the nearest that exists,
and starts each watch before it looks in that folder. It also checks once a second, for changes that
Linux doesn't report, and ten times a second if a folder can't be watched. Such a folder's change time
says whether it kept still during a check. An old marker is watched too, and kept open so that the next
can't get its inode. The command's end brings a check at once. Its process isn't reaped, so no other
group can get its number, and /proc says whether any of its group is left.

When a name on a path changes, the path is walked again, and later events from where it used to lead
are left out. A folder is *flooded* if it has more events than can be read. It's then only watched
during checks, 20 times a second, and change times say what may have happened in between.

| In src/ | Their job |
|-|-|
| condition, parse | Conditions, and how they're read and evaluated |
| evidence | What a check's looks and events add up to |
| judge | Success, failure, the timeout and the holding period |
| route, interests, watches | Which folders to watch, and which parts depend on each name |
| queue, turns, news, lookout | Reading the events, and what they mean for each part |
| unwatched, floods, stamps | Doing without a watch, or with one that reports too much |
| logs, succession, arrival, switches, origins | Which file is the log, and how it came to be |
| cursors, mentions, search, open_files | Reading one file, and telling its new text from its old |
| blackout | Keeping track of a log while it can't be read |
| markers | Telling a fresh marker from the last run's |
| probes, waiter | Looking at the files, and the loop |
| stage, job, groups, interrupts | Launching the command, and stopping its group |
| report, main | The explanation and the command line |

## What's proved
A *check* looks at every part twice, and then reads the events that the watches have reported. The
proofs start from those looks and events, and from the clock's readings. That they match what really
happened is only tested. The rules' numbers are those in NOTES.md.

- **What a check concludes (rules 1, 5 and 6).** If a check calls the condition or the failure
  condition true or false, that's right for every mix of the values that it saw, and whatever the
  unknown parts really are. If no part is in doubt, the answer isn't unknown.
- **The holding period (rule 4).** Success needs the condition true and the failure condition false,
  with no lapse seen during the holding period. It comes at the first check after that. A lapse counts
  whether a look or an event showed it, and so does one that lost events could have hidden, once
  they're recorded as lost.
- **Events (rule 4).** An event that's recorded for a part stays recorded, whatever comes later. When
  Linux says that events were lost, or the watcher breaks, they're recorded as lost unless there's a
  flood. It takes thousands of events in a row to begin one. In a flood they may be handed on to be
  judged by change times, and that judging is only tested, as is noticing that the flood is over. It's
  also only tested that each part watches the right names, that events from where its path no longer
  led are left out, and that a broken link isn't taken for a sign that the path exists.
- **The verdict (rules 5 and 7).** Failure wins over success and the timeout. Otherwise the wait times
  out at the first check after its time is up, and never sooner. The next check is planned within a
  second, and no later than the timeout. That it really starts and ends on time is only tested.
- **The exit code.** It follows the verdict, unless a signal ends the program. A success or a failure
  agrees with the parts' values and the command's state that the report is made from.
- **The command (rules 8 and 10).** It's launched at most once. Exit 0 needs the condition to have
  held after the launch, with the command then found to be running or to have exited with 0. A check
  that finds that it has failed ends the wait in failure. Before any other exit code, its group is sent
  SIGTERM and then SIGKILL, and before exit 0 it isn't. The grace period, seeing that the group has
  gone, and catching signals are only tested.
- **Logs (parts of rules 3 and 6).** The search of appended text finds the phrase just if it's there,
  even if it's split between reads. Once gained, it stays gained. A log that's noted to have been
  removed, replaced or cut short before it could be read is never again called free of the phrase.
  **That old text never counts, and that new text does, is only tested,** as is all the handling of
  rotated, edited, rewritten and switched logs. Two steps of that are proved: a file's times don't
  make it new if either is too early, and text that's added to an unreadable log isn't marked as old
  unless the log's time is set back.
- **Markers (parts of rules 11 and 12).** A file is fresh if its device, inode or modification time
  differs from the old marker's. Otherwise it isn't, unless the old one wasn't kept open, was seen to
  be removed, and had another change time. Only that comparison is proved. Finding the old marker,
  judging a path that was empty or hidden at the start, and using the answer are only tested.

## What's checked at run time
The program checks that a check's times are in order, and that it has a finding for every part.
Indexes and arithmetic keep their guards where the compiler can't prove them safe.

## What's only tested
Only tests cover reading the command line, handing its options on, the explanation's words, and all
that touches the system. That includes what a look finds, that each look covers every part afresh,
which folders are watched, not missing a change during startup (rule 2), choosing which of a log's text
is new (rules 3 and 9), when the command is launched, what it's given, and that its last words count.

So rule 1 also rests on the watches reporting a part that changes and changes back within one check.
Where there's no watch, it rests on the folder's change time showing that, which is only tested. With
`fresh`, it rests on choosing which touches cast doubt on a check, which is only tested too.

The tests in src/ use a simulated disk, with changes and failures in the middle of a check. Those of a
whole wait are in src/waiter.tests and src/waits/. They compare the wait, and the following of a log,
with plain models on generated changes. The scripts in test/ run the built program on the real kernel.
kernel.py tries races, floods, logs, denied permissions and large inputs, releases.py switches
releases, markers.py changes markers, and launch.py uses real processes and signals. Mounts, network
disks and other users' processes aren't tested.

To check it all, run `stet prove --thorough`, and then `stet test --thorough --scripts`.

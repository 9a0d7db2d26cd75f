# files-agree

A Linux command that waits until a condition on files has held for a given time, even if their
folders don't exist yet. Use it in a deployment script in place of a `sleep` that guesses.

    files-agree --for 2s --timeout 1m exists run/ready and absent run/lock unless exists run/failed

To build it, run `stet release -o out/files-agree`.

## Conditions
| Part | It's true when |
|-|-|
| `exists PATH` | PATH leads to a file or a folder |
| `absent PATH` | nothing is at PATH, not even a broken link |
| `gains PATH PHRASE` | PHRASE has been written to PATH since the command started |

Join parts with `not`, `and` and `or`, which bind in that order, and group them with `\(` and `\)`.
After `unless` comes the failure condition. Each path and phrase is one argument. If one looks like
an option of this command, put `--` before the condition.

A part is *unknown* while its file can't be examined. The wait succeeds only if the condition is
true, and the failure condition false, whatever the unknown parts may be.

| Option | |
|-|-|
| `-f`, `--for DURATION` | How long the condition has to hold. A lapse starts the time again. The default is `0s` |
| `-t`, `--timeout DURATION` | When to give up. The default is never, and `0s` checks once |
| `--started FILE` | A new file to create once it's safe to start what's being waited for |

It exits with 0 on success, 1 on the failure condition, 124 at the timeout, and 2 if it can't start.
It prints which parts were true:

    $ files-agree --timeout 1s exists run/ready and absent run/lock
    timed out after 1.00s: the condition is false
      false    all of
      false      exists "run/ready"
      true       absent "run/lock"

## Waiting for a log
Text that's already in a log doesn't count, so start the wait *before* the service. `--started` says
when that has happened:

    marker=$(mktemp -d)/started
    files-agree --started "$marker" --timeout 1m \
      gains logs/app.log 'Listening on' unless gains logs/app.log FATAL &
    waiter=$!
    files-agree --timeout 10s exists "$marker"
    mkdir -p logs && echo 'Listening on :80' >> logs/app.log  # Start your service here.
    wait $waiter

The log is followed by its name, through rotation, truncation and repointed links. NOTES.md says
what counts as new text in each case.

## How it works
It keeps an inotify watch on every folder that a path leads through, down to the nearest that exists,
and starts each watch before it looks in that folder. It also checks once a second, for changes that
Linux doesn't report, and ten times a second if a folder can't be watched.

| In src/ | |
|-|-|
| condition, parse | Conditions, and how they're read and evaluated |
| judge | Success, failure, the timeout and the holding period |
| route, watches | Which folders to watch, and what their events mean |
| logs, origins, mentions, search | Following a log, and telling new text from old |
| probes, waiter | Looking at the files, and the loop |
| report, main | The explanation and the command line |

## What's proved
- When a compound condition is evaluated as true or false, that's right whatever its unknown parts
  really are. If no part is unknown, it gets one of those two answers.
- Given what each check found: failure wins over success and the timeout. Success needs the condition
  true and the failure condition false, with no lapse found within the holding period, and it comes at
  the first check after that period. Otherwise the wait times out at the first check after its time
  is up, and never sooner.
- A phrase is found just if it's in the text that was handed to the search, however that text was
  cut into pieces.

## What's only tested
Reading the command line, the explanation, and all that touches the system. That includes what a
check finds, noticing a lapse between checks, not missing a change during startup, and choosing which
of a log's text is new. The tests use a simulated disk, with changes in the middle of a check, and
test/kernel.py uses the real one.

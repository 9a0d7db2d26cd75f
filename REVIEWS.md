# Reviews

## 2027-01-07, of 06325b0
Tried, with the built program on ext4 and 4 cores: odd options and bytes, what the command inherits,
closed and full outputs, about 120 scenarios with logs, markers, links and denied folders, and 2,400
random mixes of edits, moves and mode changes on a log. Also 10,000 parts, an 8 GB log, 200 waits at
once, and busy files beside the path. Mounts, network disks and other users weren't tried.

### Bugs, worst first
**1. Busy files beside the path hold up the timeout, and success, for as long as they stay busy.**

    for i in 1 2 3 4 5 6 7 8; do timeout 8 sh -c "while :; do echo line; done >> w$i" & done
    sleep 0.3; files-agree -t 1s exists ready

- Right: exit 124 after 1 s (rule 7). The condition doesn't name any of those files.
- Seen: `timed out after 7.68s`, which is when the writers stopped. Four `dd bs=16` did the same.
- With three Python loops that each wrote to two files for 20 s, `-t 1s exists app/run/ready` took
  19.7 s, 19.7 s and 7.6 s. With `-t 30s` and that file made after 0.5 s, success took 19.7 s, twice.
- Two such loops did no harm, nor did three in a folder that the path doesn't lead through.

**2. An old line counts as new if `sed -i` edits its log while the path leads somewhere else.**

    mkdir a b; echo READY > a/log; echo x > b/log; ln -s a cur
    files-agree -t 1s gains cur/log READY \
      --run 'ln -sfn b cur; sleep 0.1; sed -i 1ix a/log; ln -sfn a cur'

- Right: exit 124. Nobody wrote READY. SPEC.md rules it out, and rule 3 says that an old line that
  `sed -i` leaves unchanged stays old. It does exit 124 if there's no b/log.
- Seen: exit 0, with `true gains "cur/log" "READY"` and no warning, in 20 runs of 20.
- The same, every time, with an old READY in the log: `mv d e; sed -i 1ix e/log; mv e d` for d/log,
  and `sed -i 1ix b/log; ln -sfn b cur` for cur/log.
- NOTES.md also calls a log that's made after the start new, and the edited copy is one. But rule 3
  has no such exception, and README.md's limits don't warn of it.

**3. A restored log's old lines count as new once anything is appended to it.**

    mkdir a; echo READY > a/log; touch -d yesterday a/log; ln -s a cur
    files-agree -t 1s gains cur/log READY \
      --run 'cp -a a b; echo starting >> b/log; ln -sfn b cur'

- Right: exit 124, as it is without the `echo`. NOTES.md says that a log restored by `cp -p` or `tar`
  is old, and neither of its exceptions applies: the time was set back before the log was in place,
  and it wasn't copied into another. NOTES.md's "new, even by `cp -p`" pulls the other way, but
  README.md limits that to an existing log.
- Seen: exit 0 with no warning, in 20 runs of 20. It's the same after `tar x`. With the `echo` just
  after the `ln`, as when a release is switched and then started, it was 26 runs of 30.

**4. `sed -i` makes an old line new in a log that repeats itself.**

    yes READY | head -1000 > log
    files-agree -t 1s --run "sed -i '1i # log' log" gains log READY

- Right: exit 124, by rule 3. NOTES.md's rule on the last 4 KiB describes what happens, but it's no
  exception to rule 3, and README.md has no such limit.
- Seen: exit 0, in 6 runs of 6. The added line is as long as the repeated one.

**5. Renaming one broken link over another restarts the holding period.**

    ln -s no l
    files-agree -f 500ms -t 1s not exists l \
      --run 'for i in 1 2 3 4 5 6 7 8; do ln -s no t; mv -T t l; sleep 0.1; done'

- Right: exit 0 after 0.5 s. The condition is true throughout, and NOTES.md says that renaming a link
  over another isn't a lapse.
- Seen: exit 124, `the condition has held for only 0.24s`, in 6 runs of 6.

### Gaps for the owner to decide
README.md or NOTES.md allows each of these, and each was seen.

Exit 0 though a new FATAL was written, with `exists ready unless gains log FATAL`:
- The service starts with `> log`, and the old log had FATAL (12 of 12). That's so even for a different
  message, `FATAL: bad config` after `FATAL: disk full`, since only the text up to the phrase is compared.
- It's written just after a link is repointed to an older log (14 of 20), or repeats an old FATAL just
  after `sed -i` (4 of 20).
- It's written to a log that has been rotated away (6 of 6), just before the log is emptied (11 of 12),
  or to one that comes and goes behind a closed folder (5 of 6).

Exit 0 on what the last run left:
- An old READY is new after `sed -i` changes the start of its line, `cat tmp > log` or Python's
  `fileinput`. At times it is after `sort -o log log`, or a move to another disk and back. With a
  phrase that begins with a newline, deleting the line above is enough.
- `cp -a a b; ln -sfn b cur` makes the old cur/ready fresh, as does a move to another disk and back.
- A socket or an unreadable marker that's reached by a link is fresh once the link is remade and the
  mode is changed. So is a socket after `ln ready a; rm ready; ln a ready`.
- A marker in a folder that was closed at the start is fresh if it's moved away as the folder opens,
  and then back. The ticket says that moving it away and back doesn't make it fresh.
- `--started d/s fresh d` succeeds on its own `--started` file.

Other wrong or missing answers:
- If a folder that was closed at the start is replaced by one with an older `failed` in it, `fresh`
  says `unchanged since the start`, and `unless fresh d/failed` lets the wait succeed.
- After `chmod -R` opens a closed folder, its old marker is unknown until the timeout. So is a
  backdated one that's delivered there.
- In a folder that can't be watched, `-f 500ms` passed though the file was remade every 150 ms.
- A marker that's rewritten and given its old time back isn't fresh.
- `gains` stays false for text that's written into a preallocated log, or by a second writer that
  doesn't append. It does for /proc/uptime too, whose size is 0, and there's no warning.
- A new line that's appended just after a large log is trimmed by `tail` and `mv` can stay unknown.

Left running after the wait:
- A service that the command starts under `timeout`, which makes a process group of its own.
- The command, after SIGKILL to files-agree, or while nobody reads a pipe that the command has filled.

## 2027-01-07, of c3029fc
A second look at the same code, where the review above didn't go. Its findings still stand.

Tried, with the built program: releases that are switched and then removed, logs with odd times, real
editors and `gzip` on ext4 and tmpfs, `fallocate`, file leases, /dev/fd paths, a removed working folder,
up to 1,100 logs, and one files-agree inside another. Also 1,278 random trees of folders and links,
against the kernel's own answers. Nothing was wrong with a terminal's keys and hangup, a socket or a
terminal as output, SIGCHLD ignored or blocked, or very long durations. Mounts, network disks and other
users still weren't tried.

### Bugs, worst first
**1. Removing the old release makes a shared log's old line new, if `sed -i` edits it just then.**

    mkdir a b; printf 'x\nREADY\n' > log; ln -s ../log a/log; ln -s ../log b/log; ln -s a cur
    files-agree -t 1s gains cur/log READY \
      --run 'echo stopping >> log; ln -sfn b cur; rm -r a; sed -i 1d log'

- Right: exit 124, by rule 3. Nobody wrote READY, and the log was never removed. Unlike in bug 2 above,
  the path leads to the same log throughout. It does exit 124 without the `rm -r a` (20 of 20).
- Seen: exit 0 with no warning, in 17 runs of 20. With the `sed` before the `ln`, it was 19 of 20.
- It needs a write just before. With a service that logs in a loop in place of the `echo`, it was 6 of 20.

**2. A restored log's old lines count as new if its time is in the future.**

    mkdir a; echo READY > a/log; touch -d '+1 hour' a/log; ln -s a cur
    files-agree -t 1s gains cur/log READY --run 'cp -a a b; ln -sfn b cur'

- Right: exit 124, as it is with `-1 hour`. NOTES.md says that a log restored by `cp -p` or `tar` is
  old. Unlike in bug 3 above, nothing is appended, and the time can't be that of a write during the wait.
- Seen: exit 0 with no warning, in 20 runs of 20. It's the same after `tar x`, and with `+1 minute`.
- No clock has to be wrong. An hour-old log that's packed by `TZ=JST-9 zip -X` and unpacked in UTC did
  it too (20 of 20).

**3. Removing the old release just after an atomic switch restarts the holding period.**

    mkdir v0; touch v0/ready; ln -s v0 cur
    files-agree -f 500ms -t 1s exists cur/ready unless gains log FATAL --run '
      for i in 1 2 3 4 5 6 7 8 9 10; do
        echo x >> log; mkdir v$i; touch v$i/ready; ln -sfn v$i cur; rm -r v$((i-1)); sleep 0.1
      done'

- Right: exit 0 after 0.5 s. cur/ready exists at every moment, and NOTES.md says that renaming a link
  over another isn't a lapse. It does exit 0 with `sleep 0.03` before the `rm` (8 of 8).
- Seen: exit 124, `the condition has held for only 0.00s`, in 20 runs of 20.
- It needs no log if one process does both steps, as Python's `os.rename` and `shutil.rmtree` (10 of 10).
- Repointing a log's own link 300 times in a row also restarted the period, with
  `exists r unless gains log FATAL` (4 of 6). NOTES.md allows that only for several parts' paths.

**4. A lease on a marker or a log holds up the timeout, for up to 45 s.** File servers take such leases.
Here the holder is slow to give it up.

    touch m; python3 -c 'import fcntl, signal, time; signal.signal(signal.SIGIO, signal.SIG_IGN)
    f = open("m", "a"); fcntl.fcntl(f, fcntl.F_SETLEASE, fcntl.F_WRLCK); time.sleep(20)' &
    sleep 0.3; files-agree -t 1s fresh m

- Right: exit 124 after 1 s (rule 7). With `exists`, the wait does end on time.
- Seen: `timed out after 19.87s`. With a holder that stays, it took 45 s, as did `gains m X`.

**5. Many logs whose old lines have the phrase overrun the timeout, and take gigabytes.**

    seq -f '%g ok' 100000 > l0; for i in $(seq 500); do cp l0 l$i; done
    files-agree -t 1s $(for i in $(seq 500); do echo gains l$i ok and; done) exists .

- Right: exit 124 after about 1 s (rule 7). NOTES.md says that a check reads logs for a second at most.
- Seen: `timed out after 8.18s`, with 3.3 GB resident, in 3 runs of 3.
- 1,000 web access logs with the phrase `200` took 2.4 s and 2.2 GB, and with a phrase that they lack,
  1 s and 11 MB. 200 of them ended on time, with 450 MB.

### Gaps for the owner to decide
README.md or NOTES.md allows each of these, or can be read to, and each was seen.

Exit 0 though a new FATAL was written, with `exists ready unless gains log FATAL`. None gave a warning,
and README.md's limits name none of them:
- The log is written during the wait, and delivered by `tar` and `mv` within the second in which the
  wait began (10 of 10). `tar` drops the time's fraction, so the log passes for old. A new READY is
  missed that way too, or if its file's time is 5 s behind, as from a machine with a slow clock.
- A one-line status file is replaced, and the phrase was already earlier in the line:
  `{"a":"FATAL","b":"ok"}` becomes `{"a":"FATAL","b":"FATAL"}` (4 of 4).
- The log is removed and remade with its old FATAL while inotify's queue is full, here because 9,000
  files were made beside it while files-agree was suspended (4 of 4). Without those files it exits 1.

Exit 0 on what the last run left:
- An old READY is at times new after `gzip log; gunzip log.gz` (4 of 30), or a save by `vim` or `ed`.
- A READY that's half old and half new, at the end of a line of over 4 KiB, counts after `sed -i` (4 of 4).

Other wrong or missing answers:
- Making a broken link at `l` restarts the holding period of `not exists l`, as renaming one does in
  bug 5 above. So does making a plain file `f`, for `not exists f/`.
- With 1,100 logs and a hard limit of 1,024 descriptors, `--run` can't launch and it exits 2. One of
  its warnings blames inotify watches. Markers have a cap for this, and logs don't.

Stopping the command:
- A command that's suspended, as by SIGSTOP, never runs its SIGTERM handler, and is killed after the
  grace period.
- If the command is another `files-agree --run`, with the same grace period, a service under it that
  ignores SIGTERM can be left running (3 of 6).

# Reviews

## 2027-01-07, of 06325b0
Tried, with the built program on ext4 and 4 cores: odd options and bytes, what the command inherits,
closed and full outputs, about 120 scenarios with logs, markers, links and denied folders, and 2,400
random mixes of edits, moves and mode changes on a log. Also 10,000 parts, an 8 GB log, 200 waits at
once, and busy files beside the path. Mounts, network disks and other users weren't tried.

### Bugs, worst first
**1. Busy files beside the path hold up the timeout, and success, for as long as they stay busy.**

    for i in 1 2 3 4 5 6 7 8; do timeout 8 sh -c "while :; do echo line; done >> w$i" & done
    sleep 0.3; files-agree -t 1s exists ready

- Right: exit 124 after 1 s (rule 7). The condition doesn't name any of those files.
- Seen: `timed out after 7.68s`, which is when the writers stopped. Four `dd bs=16` did the same.
- With three Python loops that each wrote to two files for 20 s, `-t 1s exists app/run/ready` took
  19.7 s, 19.7 s and 7.6 s. With `-t 30s` and that file made after 0.5 s, success took 19.7 s, twice.
- Two such loops did no harm, nor did three in a folder that the path doesn't lead through.

**2. An old line counts as new if `sed -i` edits its log while the path leads somewhere else.**

    mkdir a b; echo READY > a/log; echo x > b/log; ln -s a cur
    files-agree -t 1s gains cur/log READY \
      --run 'ln -sfn b cur; sleep 0.1; sed -i 1ix a/log; ln -sfn a cur'

- Right: exit 124. Nobody wrote READY. SPEC.md rules it out, and rule 3 says that an old line that
  `sed -i` leaves unchanged stays old. It does exit 124 if there's no b/log.
- Seen: exit 0, with `true gains "cur/log" "READY"` and no warning, in 20 runs of 20.
- The same, every time, with an old READY in the log: `mv d e; sed -i 1ix e/log; mv e d` for d/log,
  and `sed -i 1ix b/log; ln -sfn b cur` for cur/log.
- NOTES.md also calls a log that's made after the start new, and the edited copy is one. But rule 3
  has no such exception, and README.md's limits don't warn of it.

**3. A restored log's old lines count as new once anything is appended to it.**

    mkdir a; echo READY > a/log; touch -d yesterday a/log; ln -s a cur
    files-agree -t 1s gains cur/log READY \
      --run 'cp -a a b; echo starting >> b/log; ln -sfn b cur'

- Right: exit 124, as it is without the `echo`. NOTES.md says that a log restored by `cp -p` or `tar`
  is old, and neither of its exceptions applies: the time was set back before the log was in place,
  and it wasn't copied into another. NOTES.md's "new, even by `cp -p`" pulls the other way, but
  README.md limits that to an existing log.
- Seen: exit 0 with no warning, in 20 runs of 20. It's the same after `tar x`. With the `echo` just
  after the `ln`, as when a release is switched and then started, it was 26 runs of 30.

**4. `sed -i` makes an old line new in a log that repeats itself.**

    yes READY | head -1000 > log
    files-agree -t 1s --run "sed -i '1i # log' log" gains log READY

- Right: exit 124, by rule 3. NOTES.md's rule on the last 4 KiB describes what happens, but it's no
  exception to rule 3, and README.md has no such limit.
- Seen: exit 0, in 6 runs of 6. The added line is as long as the repeated one.

**5. Renaming one broken link over another restarts the holding period.**

    ln -s no l
    files-agree -f 500ms -t 1s not exists l \
      --run 'for i in 1 2 3 4 5 6 7 8; do ln -s no t; mv -T t l; sleep 0.1; done'

- Right: exit 0 after 0.5 s. The condition is true throughout, and NOTES.md says that renaming a link
  over another isn't a lapse.
- Seen: exit 124, `the condition has held for only 0.24s`, in 6 runs of 6.

### Gaps for the owner to decide
README.md or NOTES.md allows each of these, and each was seen.

Exit 0 though a new FATAL was written, with `exists ready unless gains log FATAL`:
- The service starts with `> log`, and the old log had FATAL (12 of 12). That's so even for a different
  message, `FATAL: bad config` after `FATAL: disk full`, since only the text up to the phrase is compared.
- It's written just after a link is repointed to an older log (14 of 20), or repeats an old FATAL just
  after `sed -i` (4 of 20).
- It's written to a log that has been rotated away (6 of 6), just before the log is emptied (11 of 12),
  or to one that comes and goes behind a closed folder (5 of 6).

Exit 0 on what the last run left:
- An old READY is new after `sed -i` changes the start of its line, `cat tmp > log` or Python's
  `fileinput`. At times it is after `sort -o log log`, or a move to another disk and back. With a
  phrase that begins with a newline, deleting the line above is enough.
- `cp -a a b; ln -sfn b cur` makes the old cur/ready fresh, as does a move to another disk and back.
- A socket or an unreadable marker that's reached by a link is fresh once the link is remade and the
  mode is changed. So is a socket after `ln ready a; rm ready; ln a ready`.
- A marker in a folder that was closed at the start is fresh if it's moved away as the folder opens,
  and then back. The ticket says that moving it away and back doesn't make it fresh.
- `--started d/s fresh d` succeeds on its own `--started` file.

Other wrong or missing answers:
- If a folder that was closed at the start is replaced by one with an older `failed` in it, `fresh`
  says `unchanged since the start`, and `unless fresh d/failed` lets the wait succeed.
- After `chmod -R` opens a closed folder, its old marker is unknown until the timeout. So is a
  backdated one that's delivered there.
- In a folder that can't be watched, `-f 500ms` passed though the file was remade every 150 ms.
- A marker that's rewritten and given its old time back isn't fresh.
- `gains` stays false for text that's written into a preallocated log, or by a second writer that
  doesn't append. It does for /proc/uptime too, whose size is 0, and there's no warning.
- A new line that's appended just after a large log is trimmed by `tail` and `mv` can stay unknown.

Left running after the wait:
- A service that the command starts under `timeout`, which makes a process group of its own.
- The command, after SIGKILL to files-agree, or while nobody reads a pipe that the command has filled.

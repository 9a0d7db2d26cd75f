# Notes

## Rules that must always hold
1. Exit 0 from a command line with a condition means that the whole condition was true at one time.
2. A condition that becomes true while files-agree is starting, and stays true, is never missed, even
   if its folders or links don't exist yet.
3. Text that was already in a log never satisfies a request for new text. An old line that `sed -i`
   leaves unchanged stays old, with or without a backup. A switch never makes a known old line new, and
   a line that's in doubt never allows success.
4. Any lapse that it observes restarts the holding period.
5. Failure wins when both conditions are met in the same check.
6. A file that can't be examined is never taken to be absent, or to be free of a phrase.
7. It ends when its time is up, however busy the files that it doesn't name, and says which parts were
   true. Stopping a command may then take the grace period.
8. With `--run`, exit 0 means that the command was launched once, and that the whole condition was
   true afterwards, at a time when the command hadn't failed.
9. What the command appends to a log is new text, however soon it's written. But what's appended to an
   older log before a check finds it in place is old, as is an old line that's repeated in an editor's
   copy by then. One that's repeated by then in a log that a switch brings is unknown.
10. A wait that doesn't succeed leaves none of the command's process group running, and no other
    process is ever signaled.
11. A marker that the command makes or touches is fresh, however soon it does so, unless a touch leaves
    its time as it was, or rule 6 leaves it unknown.
12. A marker that was found at the start and is left alone is never fresh.

## Other rules

### The verdict and the holding period
- The holding period is only for success, so a failure condition ends the wait at once. A check that
  finds success or failure counts even if it comes after the timeout.
- The holding period also restarts when a lapse can't be ruled out. That's when the condition or the
  failure condition is unknown, inotify events are lost outside a flood, a name on the path is swapped
  with another, or one side of an `or` takes over from the other between two checks.
- Renaming a file or a link over another isn't a lapse. But if the paths of several parts are changed
  that way faster than they can be checked, those parts are unknown.
- What happens where a path used to lead is no lapse, unless a link or a file on the path is replaced
  after it and before the next check, since the path may have led there until then.
- A broken link that's gone or replaced again before the next check may have led somewhere, so it
  restarts the holding period of `not exists`.

### Folders that can't be watched, or are flooded
- A folder that can't be watched is *busy* if any name in it comes or goes during a check or in the
  20 ms before, or 2 s more on a disk whose times are whole seconds. If the paths of two or more
  `exists`, `absent` or `fresh` parts lead through busy folders, those parts are unknown.
- If a flooded folder's names changed while it wasn't watched, that's a lapse for a file or a link on
  the path that changed too, even by a write or a rename over it. It's also one for a name that's
  missing, or a folder that changed too, but only twice in a run of changes with no pause over 1 s.
  After those two restarts, such a part goes by its looks, as `absent` does for a lock.

### Which of a log's text is new
- A phrase is exact bytes, and all of it has to be new. Once it's gained, it stays gained.
- Text is new from when its log's end is marked. That's the first thing that files-agree does, for each
  `gains` in turn. A pipe, a device or a folder isn't read as a log, so its `gains` is unknown.
- A log that leaves its name is read to its end. Later writes to it don't count while the name leads
  nowhere or to a log that can be read. If it comes back, it carries on where it left off, so what it
  gained meanwhile counts.
- All of a log that's made after the start is new, unless it's a rewrite or comes by a switch. An older
  file counts from when it's first seen at the name. A log that's restored by `cp -p` or `tar` is an
  older one, unless it's read before they have set its time back, or is copied into a log that's there
  already. On a disk that keeps no birth times, a file's age is judged by its last write.
- **A fresh start.** All that's written to a log that was seen to start afresh is new, even a repeated
  line or a copy. That's a log that was seen empty, or a fresh one that's created at the name, follows
  a removal, or is in a folder that was created in its place. With no watch, a removal is seen if a
  check finds the log removed and its folder not busy. Where the fresh start wasn't seen, a repeated
  line is old.
- **A rewrite** is made in place, or by renaming a fresh file onto the name. The old log may have been
  renamed away first, and a writer may have made a log in between, unless that one lasted over 20 ms
  and is older than the file. A line with the phrase is then new if no old line was the same up to the
  end of the phrase. A phrase that's only half there by the next check is taken to be partly old. If
  the only new line could be the end of an old one, the part is unknown.
- A log whose last 4 KiB are still in their place has been added to. A change before them isn't noticed
  if it's made in place, or in a copy of a log whose old text was over 256 KiB.
- If the old text was over 256 KiB, or shrank before its ends could be read, a line with the phrase in
  a rewrite that isn't known to be old leaves the part unknown. But a large log that shrinks in place
  to 256 KiB or less is taken to have been emptied, so there such a line is new.
- **A switch.** If the log that it brings has a known old line, its other lines are judged as in a
  rewrite, and what's added later counts. A fresh log with no such line is new, as is one that's seen
  to be created after the switch, at its name or with its folder. So a repeated line is unknown in a
  log that's created in the release just after the switch, before a check has found its name empty.
  With no watch, a log that's found in another folder is taken to have come by a switch.
- A log that was all new isn't judged again when a switch brings it back, unless it left within 20 ms
  of being made, or its disk keeps no birth times.
- A repeated line is unknown if there's no telling how its file came. That's when the log may have been
  replaced while its folder was flooded, or when it was renamed away and then no watch reported the
  next file, a folder above it went too, or that file replaced a log that no check saw.
- **An unreadable log.** What's past its earlier size is taken to have been added, unless it's seen to
  shrink, and counts once it can be read. The part is unknown if the log was removed, replaced or cut
  short before then, or if it was written to, or had another file renamed over it, and has the phrase
  in a place that may be old.
- A part that one of these doubts leaves unknown stays so until the phrase is gained.

### Markers
- `fresh` follows links, as `exists` does, so it's the target that has to change. A folder's time
  changes when a name in it comes or goes. A marker whose old time is put back is no longer fresh.
- Moving the old marker away and back isn't a lapse of `not fresh`. But a file that's made at its name
  is, even if no check finds it, and so is one that's moved there and removed.
- A touch may put the old time back, so an old marker that's touched during a check is unknown if
  another part's path or old marker changed too. It isn't if every part has the value that the last
  check found, or that the last 100 looks all did.
- The file or folder that `fresh` finds at the start is kept open, so its disk can't be unmounted. A
  socket, a pipe, a device, an unreadable marker and any after the 256th aren't. A file with the inode
  and time of one of those is another if its name was seen to be removed and its change time differs.
- If a marker's path can't be examined at the start, the first look that works stands in. If it finds
  nothing, or a file whose stamps say that it was written since the start, any file is fresh. Otherwise
  that's the old marker. If its change time is since the start, it's unknown until touched or replaced.

### The command of `--run`
- It's launched just after `--started` would create its file, unless the wait has failed or its time is
  up by then. That file is created either way. Only checks that begin after the launch count towards
  success or the holding period.
- It gets any descriptors above 2 that files-agree was given, as it would from a shell.
- A command that fails wins over success and the timeout in the same check, and the files are checked
  after it has ended. That check reads logs for a second at most, like any other. A true failure
  condition keeps its own headline. If that's found just as the command ends, the report may still say
  that it's running.
- A wait that times out before the launch, with the condition true and the failure condition false,
  says `the command wasn't launched` in its headline.
- A signal that was ignored when files-agree started stays ignored. One that comes while the group is
  being stopped doesn't change the grace period, but ends files-agree afterwards in place of the exit
  code.
- A process that has exited doesn't count as running, even if nobody has reaped it. One that's still
  running 5 s after SIGKILL, as another user's may be, gets a warning and is left.

### Refusals and messages
- An empty path or phrase is refused, and so are nesting over 1,000 deep, a `--for` that isn't shorter
  than `--timeout`, and a `--started` file that exists already.
- These are refused by a line that names `--run`: an empty command, a second `--run`, `--run` with
  `--timeout 0s`, and `running` or `--grace` without `--run`.
- A file that can't be examined, a log whose text may have been missed, a marker that may be old, or a
  folder that can't be watched, gets one warning on standard error.
- The exit code stands even if the explanation can't be printed. A signal ends the wait with no
  explanation.

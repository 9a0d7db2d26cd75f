# Notes

## Open questions
- **Does a state that is over before it can be checked count?** We assume that it doesn't. A marker
  that's made and removed between two checks neither meets the condition nor fails the wait, though
  it does restart a holding period, unless its folder came with it. That gap is usually a fraction of
  a millisecond, but it's 5 ms beside a busy log, and a second or more while a huge one is read. Nor
  does a log count that comes and goes in it, or a link that's repointed and put back. "Never missed"
  is taken to be about a condition that becomes true during startup and stays true.
- **When does text start to be new?** When the command notes where each log ends, which is the first
  thing that it does, a millisecond or so after it's launched. Text from before that is old. A script
  that launches the writer at the same time has to use `--started`. Each `gains` is marked in turn,
  so one write in those microseconds can be new for one part and old for another.
- **Is a copy of old text new?** After a log is rotated, a restarted service often writes the very
  line that it wrote last time, and that has to count. So it does whenever the log was seen to start
  afresh. Where that wasn't seen, a repeated line is taken to be old. The price is that old text
  counts as new if someone empties the log and copies it back (`cat tmp > log`), or copies it to a
  fresh log (`sed -i.bak`). The alternative is to leave a repeated line unknown, and then a restarted
  service whose lines have no times would never be seen to be ready.
- **Does text count that's written over the middle of a log?** We assume that logs aren't written that
  way. A change in place that leaves the last 4 KiB where they were isn't noticed, and nor is one in
  such a copy of a log whose old text was over 256 KiB. So a log that's allocated in advance can't be
  followed. The alternative is to read the whole log again after every write.
- **Does a rotated log still count?** We assume that it doesn't, so a FATAL is missed if the service
  writes it to log.1 before it reopens its log. The alternative is to follow both, and then the old
  process could satisfy a wait for the new one.
- **What did a log gain while it couldn't be read?** Unless it's seen to shrink, we assume that
  what's past its earlier size was added. So if it's emptied and refilled between two checks in that
  time, the text that was wiped is missed, and old text that's pushed further down counts as new.
  Where the phrase can't be ruled out, `gains` stays unknown, which can keep a wait from ever
  succeeding. But a log that comes and goes unseen behind a closed folder doesn't count, or else a
  folder that's made private and opened a moment later would hold up the wait for good.

## Rules that must always hold
1. It never reports success unless the whole condition was true at one time.
2. A condition that becomes true while the command is starting is never missed, even if its folders
   or links don't exist yet.
3. Text that was already in a log never satisfies a request for new text.
4. Any lapse that it observes restarts the holding period.
5. Failure wins when both conditions are met in the same check.
6. A file that can't be examined is never taken to be absent, or to be free of a phrase.
7. It ends when its time is up, and says which parts were true.

## Other rules
- A failure condition ends the wait at once. The holding period is only for success.
- These restart the holding period too, since a lapse can't be ruled out: the condition or the
  failure condition being unknown, lost inotify events, a name on the path being swapped with another,
  and one side of an `or` taking over from the other between two checks.
- Renaming a file or a link over another isn't a lapse. But if the paths of several parts are changed
  that way faster than they can be checked, those parts are unknown.
- A folder that can't be watched is busy if any name in it comes or goes during a check or in the 20 ms
  before, or 2 s more on a disk whose times are whole seconds. If the paths of two or more `exists` or
  `absent` parts lead through busy folders, those parts are unknown.
- A check that finds success or failure counts even if it comes after the timeout.
- A phrase is exact bytes, and all of it has to be new. Once it's gained, it stays gained.
- A log that has been rotated away is read to its end, and no longer followed once its name leads
  nowhere or to a log that can be read.
- A log that leaves its name and comes back carries on where it left off, so what it gained meanwhile
  counts.
- All of a log that's made after the start is new. An older file that's moved or linked into place
  counts only from when it's first seen there. On a disk that keeps no birth times, a file's age is
  judged by its last write. A log that's restored by `cp -p` or `tar` is old, unless it's read
  before they have set its time back, or is copied into a log that's there already.
- A log whose last 4 KiB are still in their place has been added to, even if it's now a copy that was
  renamed over the name.
- If a log is rewritten, in place or by such a copy, a line with the phrase is new if no old line was
  the same up to the end of the phrase. A phrase that's only half there by the next check is taken to
  be partly old. If the only such line could be the end of an old one, the part is unknown.
- Old lines are known from the first and the last 256 KiB of the old text. If it was larger than
  256 KiB, or shrank before those could be read, any other line with the phrase in a rewrite leaves
  the part unknown until the phrase is gained. But a large log that shrinks in place to 256 KiB or
  less is taken to have been emptied, so there such a line is new.
- Text that's added to a log while it can't be read counts once it can be. Until the phrase is gained,
  the part stays unknown if the log was removed, replaced or cut short before it could be read, or if
  it was written to, or had another file renamed over it, and has the phrase in a place that may be
  old.
- A pipe, a device or a folder isn't read as a log, so its `gains` is unknown.
- A file that can't be examined, a log whose text may have been missed, or a folder that can't be
  watched, gets one warning on standard error.
- An empty path or phrase is refused, and so are nesting over 1,000 deep, a `--for` that isn't shorter
  than `--timeout`, and a `--started` file that exists already.
- The exit code stands even if the explanation can't be printed. A signal ends the command with no
  explanation.

# Notes

## Open questions
- **Does a state that is over before it can be checked count?** We assume that it doesn't. A marker
  that's made and removed within a fraction of a millisecond neither meets the condition nor fails
  the wait, though it does restart a holding period. "Never missed" is taken to be about a condition
  that becomes true during startup and stays true.
- **Is a copy of old text new?** After a log is rotated, a restarted service often writes the very
  line that it wrote last time, and that has to count. So it does whenever the log was seen to start
  afresh. Where that wasn't seen, a repeated line is taken to be old.

## Rules that must always hold
1. It never reports success unless the whole condition was true at one time.
2. A condition that becomes true while the command is starting is never missed, even if its folders
   or links don't exist yet.
3. Text that was already in a log never satisfies a request for new text.
4. Any lapse that it observes restarts the holding period.
5. Failure wins when both conditions are met in the same check.
6. A file that can't be examined is never taken to be absent, or to be free of a phrase.
7. It ends when its time is up, and says which parts were true.

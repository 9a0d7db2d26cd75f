// What the tests of a whole wait share. They run the loop on a fake disk, in simulated time, while
// another task changes the files. They're in waiter.tests and, by subject, in waits/.
import exec { FakeExec, FakeStreams, Scripts }
import io
import sim
import system { Disks, FakeDisk, FakeLog }
import tasks
import unix { FakeWatch }
import ./parse

with Fs, Disk, Disks, FileInfo, FileControl = FakeDisk.new(),
  Watch = FakeWatch.new(),
  Log = FakeLog.new(),
  Exec, Scripts = FakeExec.new(),
  Net = FakeStreams.new()

pub fn wait(
  line: Str,
  hold: Elapsed = 0s,
  timeout: Elapsed = 20s,
  command: Text? = none,
) -> Outcome {
  sim.set_max_delay(0ms)  // As on Linux, reading events that are already queued takes no wait.
  condition = parse.parse(line.words().map(word => copy word), command is not none)
  var waiter = Waiter.start(condition, hold, timeout, command)
  waiter.run(() => {})
}

pub fn wait_during(
  line: Str,
  hold: Elapsed = 0s,
  changes: concurrent fn() fails io.Error,
) -> Outcome {
  tasks.all(
    () => wait(line, hold),
    () => {
      _ = tasks.sleep(1250ms)
      changes()
    },
  ).0
}

// This is far less than the time between rechecks, so only a watch can be so quick.
pub fn is_at(outcome: Outcome, verdict: Verdict, time: Duration) -> Bool {
  outcome.verdict == verdict and time <= outcome.elapsed <= time + 5ms
}

pub type Blindness = no_watcher | no_watches | one_watch | first_folders_denied

pub fn hinder_watches(blindness: Blindness) {
  match blindness {
    :no_watcher => for _ in 0..200 { Watch.open.answer_next(:failed(:too_many)) }
    :no_watches => Fs.max_watches = 0
    :one_watch => Fs.max_watches = 1
    :first_folders_denied => for _ in 0..6 { Watch.add.answer_next(:failed(:denied)) }
  }
}

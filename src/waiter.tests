// The loop as a whole: its verdicts, its watches, its startup and its warnings.
import file_details
import io
import ./disk { append, pause, place, repoint, touch }
import ./parse
import ./waits/meddler { meddler }

with waiter

test "it succeeds when the last part becomes true" {
  touch("lock")
  append("log", "READY\n")
  outcome = wait_during("exists a/b/ready and absent lock and gains log READY", 0s, () => {
    io.make_folders("a/b")
    touch("a/b/ready")
    io.remove("lock")
    pause(1s)
    append("log", "READY\n")
  })

  expect is_at(outcome, :succeeded, 2250ms)
}

test "a lapse restarts the holding period" {
  outcome = wait_during("absent lock", 3s, () => {
    touch("lock")
    pause(1s)
    io.remove("lock")
  })

  expect is_at(outcome, :succeeded, 5250ms)
}

test "failure wins when one write meets both conditions" {
  touch("log")
  outcome = wait_during("gains log READY unless gains log FATAL", 0s, () => {
    append("log", "READY\nFATAL\n")
  })

  expect is_at(outcome, :failed, 1250ms)
}

test "a link to nothing neither exists nor is absent" {
  file_details.make_symlink("nowhere", "lock")
  outcome = wait("exists lock or absent lock")
  expect is_at(outcome, :timed_out, 20s) and outcome.findings == [:known(false), :known(false)]
}

test "a file that can't be examined isn't taken to be missing" {
  io.make_folders("private")
  file_details.chmod("private", 0)
  outcome = wait(each("absent private/x", "not exists private/x", "not gains private/x FATAL"))
  expect is_at(outcome, :timed_out, 20s) and outcome.findings == [:unreadable(:denied)]
  expect wait("exists . unless exists private/x").verdict == :timed_out
  expect wait("exists . or exists private/x").verdict == :succeeded
}

test "the watches move down as folders appear, and back up as they go" {
  outcome = wait_during("exists a/b/c/ready", 0s, () => {
    for _ in 0..2 {
      io.remove_tree("a")
      for folder in ["a", "a/b", "a/b/c"] {
        pause(100ms)
        io.make_folders(place(folder))
      }
    }

    pause(100ms)
    touch("a/b/c/ready")
  })

  expect is_at(outcome, :succeeded, 1950ms)
}

test "the watches follow a link that's repointed at a folder that doesn't exist yet" {
  io.make_folders("one")
  repoint("current", "one")
  outcome = wait_during("exists current/ready", 0s, () => {
    repoint("current", "two")
    pause(100ms)
    touch("one/ready")
    io.make_folders("two")
    pause(100ms)
    touch("two/ready")
  })

  expect is_at(outcome, :succeeded, 1450ms)
}

test "renaming a distant ancestor is noticed" {
  io.make_folders("a/b/c")
  touch("a/b/c/lock")
  expect is_at(wait_during("absent a/b/c/lock", 0s, () => io.rename("a", "z")), :succeeded, 1250ms)
}

test "a folder that becomes readable is noticed" {
  io.make_folders("private")
  file_details.chmod("private", 0)
  outcome = wait_during("absent private/lock", 0s, () => file_details.chmod("private", 0o755))
  expect is_at(outcome, :succeeded, 1250ms)
}

test "without watches it polls" {
  Fs.max_watches = each(0, 1)
  io.make_folders("a")
  outcome = wait_during("exists a/ready", 0s, () => touch("a/ready"))
  expect outcome.verdict == :succeeded and 1250ms <= outcome.elapsed <= 1350ms
}

test "the start is announced once, when a new log's stamp can no longer be too early" {
  var waiter = Waiter.start(parse.parse(["gains", "log", "READY"]), 0s, 2s)
  started = Clock.monotonic()
  var times = List<Duration>()
  _ = waiter.run(() => times.push(Clock.monotonic() - started))
  expect times is [time] and 20ms <= time <= 100ms
}

test "the time until the start is announced counts from the last log's mark" {
  condition = parse.parse(["gains", "slow", "READY", "or", "gains", "log", "READY"])
  with FileInfo = meddler(:stall, 0) {
    var waiter = Waiter.start(condition, 0s, 2s)
    marked = Clock.monotonic()
    var times = List<Duration>()
    _ = waiter.run(() => times.push(Clock.monotonic() - marked))
    expect times is [time] and 20ms <= time <= 100ms
  }
}

test "each problem gets one warning" {
  Fs.max_watches = 0
  file_details.make_symlink("loop", "loop")
  expect wait("exists loop").verdict == :timed_out
  expect Log.lines == [
    "files-agree: can't watch every folder (out of inotify watches), so checking every 100ms",
    `files-agree: can't examine "loop" (its links form a loop, or its path is too long)`,
  ]
}

test "it recovers when the watcher can't be opened, or breaks" {
  Watch.open.answer_next(:failed(:too_many))
  Watch.read.answer_next(:failed(:other))
  expect is_at(wait_during("exists ready", 0s, () => touch("ready")), :succeeded, 1250ms)
}

test "a change that isn't reported is found within a second" {
  outcome = wait_during("exists ready", 0s, () => { Fs.files["ready"] = [] })
  expect outcome.verdict == :succeeded and 1250ms <= outcome.elapsed <= 2250ms
}

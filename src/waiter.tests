// The loop as a whole: its verdicts, its watches, its startup and its warnings.
import file_details
import io
import sim
import tasks
import ./disk { append, pause, place, rename, repoint, set_time, touch }
import ./parse
import ./waits/meddler { Plot, meddler }

with waiter

test "it succeeds when the last part becomes true" {
  touch("lock")
  append("log", "READY\n")
  outcome = wait_during("exists a/b/ready and absent lock and gains log READY", 0s, () => {
    io.make_folders("a/b")
    touch("a/b/ready")
    io.remove("lock")
    pause(1s)
    append("log", "READY\n")
  })

  expect is_at(outcome, :succeeded, 2250ms)
}

test "a lapse restarts the holding period" {
  outcome = wait_during("absent lock", 3s, () => {
    touch("lock")
    pause(1s)
    io.remove("lock")
  })

  expect is_at(outcome, :succeeded, 5250ms)
}

test "failure wins when one write meets both conditions" {
  touch("log")
  outcome = wait_during("gains log READY unless gains log FATAL", 0s, () => {
    append("log", "READY\nFATAL\n")
  })

  expect is_at(outcome, :failed, 1250ms)
}

test "a link to nothing neither exists nor is absent" {
  file_details.make_symlink("nowhere", "lock")
  outcome = wait("exists lock or absent lock")
  expect is_at(outcome, :timed_out, 20s) and outcome.findings == [:known(false), :known(false)]
}

test "a file that can't be examined isn't taken to be missing" {
  io.make_folders("private")
  file_details.chmod("private", 0)
  outcome = wait(each("absent private/x", "not exists private/x", "not gains private/x FATAL"))
  expect is_at(outcome, :timed_out, 20s) and outcome.findings == [:unreadable(:denied)]
  expect wait("exists . unless exists private/x").verdict == :timed_out
  expect wait("exists . or exists private/x").verdict == :succeeded
}

test "the watches move down as folders appear, and back up as they go" {
  outcome = wait_during("exists a/b/c/ready", 0s, () => {
    for _ in 0..2 {
      io.remove_tree("a")
      for folder in ["a", "a/b", "a/b/c"] {
        pause(100ms)
        io.make_folders(place(folder))
      }
    }

    pause(100ms)
    touch("a/b/c/ready")
  })

  expect is_at(outcome, :succeeded, 1950ms)
}

test "the watches follow a link that's repointed at a folder that doesn't exist yet" {
  io.make_folders("one")
  repoint("current", "one")
  outcome = wait_during("exists current/ready", 0s, () => {
    repoint("current", "two")
    pause(100ms)
    touch("one/ready")
    io.make_folders("two")
    pause(100ms)
    touch("two/ready")
  })

  expect is_at(outcome, :succeeded, 1450ms)
}

test "renaming a distant ancestor is noticed" {
  io.make_folders("a/b/c")
  touch("a/b/c/lock")
  expect is_at(wait_during("absent a/b/c/lock", 0s, () => io.rename("a", "z")), :succeeded, 1250ms)
}

test "a folder that becomes readable is noticed" {
  io.make_folders("private")
  file_details.chmod("private", 0)
  outcome = wait_during("absent private/lock", 0s, () => file_details.chmod("private", 0o755))
  expect is_at(outcome, :succeeded, 1250ms)
}

test "without watches it polls" {
  Fs.max_watches = each(0, 1)
  io.make_folders("a")
  outcome = wait_during("exists a/ready", 0s, () => touch("a/ready"))
  expect outcome.verdict == :succeeded and 1250ms <= outcome.elapsed <= 1350ms
}

test "the start is announced once, when a new log's stamp can no longer be too early" {
  var waiter = Waiter.start(parse.parse(["gains", "log", "READY"]), 0s, 2s)
  started = Clock.monotonic()
  var times = List<Duration>()
  _ = waiter.run(() => times.push(Clock.monotonic() - started))
  expect times is [time] and 20ms <= time <= 100ms
}

test "that time counts from the last log's mark, however long the others took" {
  condition = parse.parse(["gains", "slow", "READY", "or", "gains", "log", "READY"])
  with FileInfo = meddler(:stall, 0) {
    var waiter = Waiter.start(condition, 0s, 2s)
    marked = Clock.monotonic()
    var times = List<Duration>()
    _ = waiter.run(() => times.push(Clock.monotonic() - marked))
    expect times is [time] and 20ms <= time <= 100ms
  }
}

test "each problem gets one warning" {
  Fs.max_watches = 0
  file_details.make_symlink("loop", "loop")
  expect wait("exists loop").verdict == :timed_out
  expect Log.lines == [
    "files-agree: can't watch every folder (out of inotify watches), so checking every 100ms",
    `files-agree: can't examine "loop" (its links form a loop, or its path is too long)`,
  ]
}

test "it recovers when the watcher can't be opened, or breaks" {
  Watch.open.answer_next(:failed(:too_many))
  Watch.read.answer_next(:failed(:other))
  expect is_at(wait_during("exists ready", 0s, () => touch("ready")), :succeeded, 1250ms)
}

test "a change that isn't reported is found within a second" {
  outcome = wait_during("exists ready", 0s, () => { Fs.files["ready"] = [] })
  expect outcome.verdict == :succeeded and 1250ms <= outcome.elapsed <= 2250ms
}

// The changes that each of these tests makes are all over before the waiter next runs.
test "a lock that's taken and released between two checks restarts the holding period" {
  outcome = wait_during(
    each("absent lock", "not exists lock", "exists . unless exists lock"),
    3s,
    () => {
      touch("lock")
      io.remove("lock")
    },
  )
  expect is_at(outcome, :succeeded, 4250ms)
}

test "so does a folder that comes and goes, however its path is spelled" {
  path = "{each("", "./", "././")}lock{each("", "/", "/.", "/./", "//./.")}"
  outcome = wait_during("absent {path}", 3s, () => {
    file_details.make_folder("lock", 0o755, durable: false)
    io.remove("lock", durable: false)
  })

  expect is_at(outcome, :succeeded, 4250ms)
}

test "so does a file, or a folder above it, that goes and comes back" {
  io.make_folders("a/b")
  touch("a/b/ready")
  moved = each("a", "a/b", "a/b/ready")
  outcome = wait_during("exists a/b/ready", 3s, () => {
    io.rename(place(moved), "away")
    io.rename("away", place(moved))
  })

  expect is_at(outcome, :succeeded, 4250ms)
}

test "so does a gap between two alternatives" {
  touch("a")
  outcome = wait_during("exists a or exists b", 3s, () => {
    io.remove("a")
    touch("b")
  })

  expect is_at(outcome, :succeeded, 4250ms)
}

test "so do lost events" {
  outcome = wait_during("absent lock", 3s, () => Watch.emit(-1, :events_lost, false, 0, ""))
  expect is_at(outcome, :succeeded, 4250ms)
}

test "so does a watcher that breaks, since it takes its events with it" {
  outcome = wait_during("absent lock", 3s, () => {
    Watch.read.answer_next(each(:failed(:other), :malformed))
    touch("unrelated")
  })

  expect is_at(outcome, :succeeded, 4250ms)
}

test "changes that leave the condition true don't restart the holding period" {
  for folder in ["one", "two"] {
    io.make_folders("./{folder}")
    touch("./{folder}/ready")
  }

  repoint("current", "one")
  line = "exists current/ready and absent run/lock and ( exists . or exists flag )"
  outcome = wait_during(line, 3s, () => {
    io.save("one/ready", "replaced by a rename")
    repoint("current", "two")
    io.make_folders("run")
    touch("flag")
    io.remove("flag")
  })

  expect is_at(outcome, :succeeded, 3s)
}

type Occupant = file | folder | broken_link | link_into_nowhere | link_through_file | good_link

fn put(occupant: Occupant, at: Path) {
  match occupant {
    :file => touch(at)
    :folder => file_details.make_folder(at, 0o755, durable: false)
    :broken_link => file_details.make_symlink("nowhere", at)
    :link_into_nowhere => file_details.make_symlink("no/where", at)
    :link_through_file => file_details.make_symlink("real/x", at)
    :good_link => file_details.make_symlink("real", at)
  }
}

test "whatever takes a path's name is a lapse just if the path then exists" {
  touch("real")
  occupant = each(Occupant.all)
  is_renamed = each(true, false)
  was_link = is_renamed and occupant is not :folder and each(true, false)
  if was_link { put(:broken_link, "name") }
  path = each("name", "name/")
  line = "{each("not exists", "exists . unless fresh")} {path}"
  loses_target = each(true, false)
  (exists, outcome) = tasks.all(
    () => {
      pause(1250ms)
      put(occupant, if is_renamed { "new" } else { "name" })
      if is_renamed { rename("new", "name") }
      found = file_details.metadata(place(path), follow: true) is not none

      // A lapse is over at once, by the loss of the name or of what it leads to.
      if found and occupant is :good_link and loses_target {
        io.remove("real", durable: false)
      } else if found {
        io.remove("name", durable: false)
      }

      found
    },
    () => wait(line, 3s),
  )

  expect is_at(outcome, :succeeded, if exists { 4250ms } else { 3s })
}

test "a marker is fresh once it's made or replaced, and renaming another over it is no lapse" {
  if each(true, false) { touch("ready") }
  outcome = wait_during("fresh ready", 3s, () => {
    for _ in 0..3 {
      io.save("ready", "")
      pause(500ms)
    }
  })

  expect is_at(outcome, :succeeded, 4250ms)
}

test "a touch or a write is noticed at once, and another is no lapse" {
  io.make_folders("run")
  file_details.append("run/ready", "", each(0o644, 0o200))
  file_details.make_symlink("run/ready", "link")
  is_written = each(true, false)
  outcome = wait_during(each("fresh run/ready", "fresh link"), 3s, () => {
    for _ in 0..5 {
      if is_written { append("run/ready", "up") } else { set_time("run/ready", Clock.now()) }
      pause(500ms)
    }
  })

  expect is_at(outcome, :succeeded, 4250ms) and Log.lines.is_empty()
}

test "so is a name that comes or goes in a marker that's a folder" {
  io.make_folders("run")
  touch("run/old")
  is_added = each(true, false)
  outcome = wait_during(each("fresh run", "fresh run/."), 0s, () => {
    if is_added { touch("run/new") } else { io.remove("run/old") }
  })

  expect is_at(outcome, :succeeded, 1250ms)
}

test "a marker that may be old holds up success, with a warning" {
  io.make_folders("run")
  touch("run/ready")
  file_details.chmod("run", 0)
  line = each("fresh run/ready", "not fresh run/ready")
  outcome = wait_during(line, 0s, () => file_details.chmod("run", 0o755))
  expect is_at(outcome, :timed_out, 20s) and outcome.findings == [:unsure]
  expect Log.lines.last()
    == `files-agree: can't tell if "run/ready" is fresh, since it couldn't be examined at the start`
}

test "a busy marker doesn't get a check for each write" {
  touch("ready")
  outcome = wait_during("fresh ready", 100ms, () => {
    for _ in 0..200 {
      append("ready", "busy\n")
      _ = Timer.sleep(500us)
    }
  })

  expect is_at(outcome, :succeeded, 1350ms) and Watch.add.calls.size < 60
}

test "a fresh marker that goes and comes back between two checks restarts the holding period" {
  if each(true, false) { touch("ready") }
  outcome = wait_during("fresh ready", 3s, () => {
    io.save("ready", "")
    pause(1s)
    rename("ready", "away")
    rename("away", "ready")
  })

  expect is_at(outcome, :succeeded, 5250ms)
}

test "an old marker that goes and comes back is never fresh, and that's no lapse" {
  touch("failed")
  gap = each(0s, 100ms)
  outcome = wait_during("exists . unless fresh failed", 3s, () => {
    for _ in 0..3 {
      rename("failed", "away")
      if gap > 0s { pause(gap) }
      rename("away", "failed")
    }
  })

  expect is_at(outcome, :succeeded, 3s) and outcome.unchanged == Set.of([1])
}

test "but a new one that comes and goes between two checks is" {
  touch("failed")
  touch("new")
  is_made = each(true, false)
  outcome = wait_during("exists . unless fresh failed", 3s, () => {
    rename("failed", "away")
    if is_made { touch("failed") } else { rename("new", "failed") }
    if not is_made { io.remove("failed", durable: false) }
    rename("away", "failed")
  })

  expect is_at(outcome, :succeeded, 4250ms)
}

test "and with no old marker, so is any file that passes by" {
  touch("away")
  outcome = wait_during("exists . unless fresh failed", 3s, () => {
    rename("away", "failed")
    rename("failed", "away")
  })

  expect is_at(outcome, :succeeded, 4250ms)
}

test "a condition that becomes true at any point of the startup is seen at once" {
  io.make_folders("staged/b")
  with FileInfo = meddler(:get_ready, each(0..3), each(0..3)) {
    expect is_at(wait("exists a/b/ready"), :succeeded, 0s)
  }
}

test "parts that are never true together don't add up to success" {
  touch("one")
  with FileInfo = meddler(:pass_the_lock, each(0..4), each(1..6)) {
    expect wait("absent two and absent one").verdict == :timed_out
  }
}

test "nor do they when it's their folder that moves" {
  io.make_folders("one")
  touch("one/lock")
  with FileInfo = meddler(:pass_the_lock, each(0..6), each(1..8)) {
    expect wait("absent two/lock and absent one/lock").verdict == :timed_out
  }
}

test "nor when a link is repointed to and fro" {
  for folder in ["one", "two"] {
    io.make_folders("./{folder}")
    touch("./{folder}/{folder}")
  }

  repoint("current", "one")
  with FileInfo = meddler(:swap_the_links, each(0..10), each(4, 5, 40)) {
    expect wait("exists current/one and exists current/two").verdict == :timed_out
  }
}

test "nor does one change in the middle of a check, when there are no watches to report it" {
  Fs.max_watches = 0
  touch("one")
  with FileInfo = meddler(:pass_the_lock, each(0..4)) {
    expect wait("absent two and absent one").verdict == :timed_out
  }
}

test "nor does a lock that's passed to and fro in a folder that can't be watched" {
  Fs.max_watches = 0
  touch("one")
  with FileInfo = meddler(:pass_the_lock, 1, 4) {
    expect wait("absent two and absent one").verdict == :timed_out
  }
}

// Each condition is false both before and after every change.
test "whatever moves and whatever is watched, a condition that's never true doesn't end the wait" {
  io.make_folders("one")
  touch("one/lock")
  repoint("current", "one")
  pause(each(0s, 5s))  // A change needn't alter the stamp of a folder that has only just changed.
  (plot, line) = each(
    (Plot.pass_the_lock, "absent two and absent one"),
    (Plot.pass_the_lock, "exists one/lock and exists two/lock"),
    (Plot.pass_the_lock, "exists never unless absent two and absent one"),
    (Plot.swap_the_links, "exists current/lock and absent current/lock"),
  )
  hinder_watches(each(Blindness.all))
  with FileInfo = meddler(plot, each(0..14), each(4, 9)) {
    expect wait(line, timeout: 50ms).verdict == :timed_out
  }
}

fn make_old_markers() {
  for name in ["one", "two"] {
    touch("./{name}")
    set_time("./{name}", Moment.from_seconds(0))
  }
}

test "nor do markers that take turns to be fresh, as their old times are put back" {
  make_old_markers()
  if each(true, false) { hinder_watches(each(Blindness.all)) }
  line = each("fresh one and fresh two", "exists never unless fresh one and fresh two")
  var waiter = Waiter.start(parse.parse(line.words().map(word => copy word)), 0s, 50ms)
  sim.set_max_delay(0ms)
  pause(each(0s, 30ms))
  with FileInfo = meddler(:pass_the_time, each(0..12), each(4, 9, 60)) {
    expect waiter.run(() => {}).verdict == :timed_out
  }
}

test "once markers have been fresh together, touching them during every check is no lapse" {
  make_old_markers()
  with FileInfo = meddler(:touch_both, 0) {
    outcome = wait_during("fresh one and fresh two", 1s, () => {
      for name in ["one", "two"] { append("./{name}", "up") }
      pause(100ms)
      touch("busy")
      append("one", "more")
    })

    expect is_at(outcome, :succeeded, 2250ms) and FileInfo.looks > 1000
  }
}

test "markers that never keep still are believed once many passes agree" {
  make_old_markers()
  touch("busy")
  with FileInfo = meddler(:touch_both, 0) {
    outcome = wait("fresh one and fresh two")
    expect outcome.verdict == :succeeded and 50ms <= outcome.elapsed <= 100ms
  }
}

test "touches don't hold up a lone marker, or ones that have been replaced" {
  make_old_markers()
  line = each("fresh one and exists two", "fresh one and fresh two")
  var waiter = Waiter.start(parse.parse(line.words().map(word => copy word)), 0s, 0s)
  sim.set_max_delay(0ms)
  io.save("two", "")
  touch("busy")
  with FileInfo = meddler(:touch_both, 0) {
    expect waiter.run(() => {}).verdict == :succeeded
  }
}

test "a true condition succeeds once a folder that can't be watched is quiet" {
  hinder_watches(each(Blindness.all))
  touch("one")
  outcome = wait_during("absent one and absent two", 0s, () => io.remove("one"))
  expect outcome.verdict == :succeeded and 1250ms <= outcome.elapsed <= 1375ms
}

fn keep_busy() {
  for _ in 0..100 {
    io.save("other", "")
    pause(10ms)
  }
}

test "while it's busy, several parts in it are unknown, but a lone one or a log isn't" {
  Fs.max_watches = 0
  (line, time) =
    each(("exists ready and absent lock", 2260ms), ("exists ready and gains log READY", 1250ms))
  outcome = wait_during(line, 0s, () => {
    touch("ready")
    append("log", "READY\n")
    keep_busy()
  })

  expect outcome.verdict == :succeeded and time <= outcome.elapsed <= time + 100ms
}

test "failure wins wherever in a check both conditions come to be met" {
  with FileInfo = meddler(:fail_then_get_ready, each(0..6)) {
    line = each(
      "exists ready unless exists failed",
      "absent failed and exists ready unless exists failed",
    )
    expect is_at(wait(line), :failed, 0s)
  }
}

test "a link that's repointed in the middle of a check isn't a lapse" {
  for folder in ["one", "two"] {
    io.make_folders("./{folder}")
    touch("./{folder}/ready")
  }

  repoint("current", "one")

  // These looks come after the first check, which begins the holding period.
  with FileInfo = meddler(:swap_the_links, each(16..32), each(1, 2)) {
    expect is_at(wait("exists current/ready and absent current/lock", 3s), :succeeded, 3s)
  }
}

test "a path that never keeps still doesn't hold up the timeout, or a condition on it alone" {
  for folder in ["one", "two"] { io.make_folders("./{folder}") }
  repoint("current", "one")
  with FileInfo = meddler(:swap_the_links, 0, 1000) {
    expect is_at(wait("exists current and exists .", timeout: 0s), :succeeded, 0s)
    outcome = wait("absent current/a and absent current/b", timeout: 0s)
    expect is_at(outcome, :timed_out, 0s) and outcome.findings == [:changing, :changing]
  }
}

test "a pass that finds the failure isn't abandoned, though other paths moved" {
  for folder in ["one", "two"] { io.make_folders("./{folder}") }
  repoint("current", "one")
  touch("failed")
  with FileInfo = meddler(:swap_the_links, 0, 1000) {
    expect is_at(wait("exists current/a or exists current/b unless exists failed"), :failed, 0s)

    // One pass, and two retraces. Each adds this folder, and the two that the link leads to.
    expect Watch.add.calls.size == 3 * 3
  }
}

// Waits for a marker to be fresh.
import file_details
import io
import sim
import ../disk { append, pause, place, rename, set_time, touch }
import ../parse
import ../probes { Finding }
import ../waiter { Blindness, Waiter, hinder_watches, is_at, wait, wait_during }
import ./meddler { meddler }

with waiter

fn make_old_markers() {
  for name in ["one", "two"] {
    touch("./{name}")
    set_time("./{name}", Moment.from_seconds(0))
  }
}

test "a marker is fresh once it's made or replaced, and renaming another over it is no lapse" {
  if each(true, false) { touch("ready") }
  outcome = wait_during("fresh ready", 3s, () => {
    for _ in 0..3 {
      io.save("ready", "")
      pause(500ms)
    }
  })

  expect is_at(outcome, :succeeded, 4250ms)
}

test "a touch or a write of a marker is noticed at once, and another is no lapse" {
  io.make_folders("run")
  file_details.append("run/ready", "", each(0o644, 0o200))
  file_details.make_symlink("run/ready", "link")
  is_written = each(true, false)
  outcome = wait_during(each("fresh run/ready", "fresh link"), 3s, () => {
    for _ in 0..5 {
      if is_written { append("run/ready", "up") } else { set_time("run/ready", Clock.now()) }
      pause(500ms)
    }
  })

  expect is_at(outcome, :succeeded, 4250ms) and Log.lines.is_empty()
}

test "a name that comes or goes in a marker that's a folder is noticed at once" {
  io.make_folders("run")
  touch("run/old")
  is_added = each(true, false)
  outcome = wait_during(each("fresh run", "fresh run/."), 0s, () => {
    if is_added { touch("run/new") } else { io.remove("run/old") }
  })

  expect is_at(outcome, :succeeded, 1250ms)
}

test "a marker that may be old holds up success, with a warning" {
  io.make_folders("run")
  touch("run/ready")
  file_details.chmod("run", 0)
  line = each("fresh run/ready", "not fresh run/ready")
  outcome = wait_during(line, 0s, () => file_details.chmod("run", 0o755))
  expect is_at(outcome, :timed_out, 20s) and outcome.findings == [:unsure]
  expect Log.lines.last()
    == `files-agree: can't tell if "run/ready" is fresh, since it couldn't be examined at the start`
}

test "a busy marker doesn't get a check for each write" {
  touch("ready")
  outcome = wait_during("fresh ready", 100ms, () => {
    for _ in 0..200 {
      append("ready", "busy\n")
      _ = Timer.sleep(500us)
    }
  })

  expect is_at(outcome, :succeeded, 1350ms) and Watch.add.calls.size < 60
}

test "a fresh marker that goes and comes back between two checks restarts the holding period" {
  if each(true, false) { touch("ready") }
  outcome = wait_during("fresh ready", 3s, () => {
    io.save("ready", "")
    pause(1s)
    rename("ready", "away")
    rename("away", "ready")
  })

  expect is_at(outcome, :succeeded, 5250ms)
}

test "an old marker that goes and comes back is never fresh, and that's no lapse" {
  touch("failed")
  gap = each(0s, 100ms)
  outcome = wait_during("exists . unless fresh failed", 3s, () => {
    for _ in 0..3 {
      rename("failed", "away")
      if gap > 0s { pause(gap) }
      rename("away", "failed")
    }
  })

  expect is_at(outcome, :succeeded, 3s) and outcome.unchanged == Set.of([1])
}

test "a new marker that comes and goes between two checks is a lapse" {
  touch("failed")
  touch("new")
  is_made = each(true, false)
  outcome = wait_during("exists . unless fresh failed", 3s, () => {
    rename("failed", "away")
    if is_made { touch("failed") } else { rename("new", "failed") }
    if not is_made { io.remove("failed", durable: false) }
    rename("away", "failed")
  })

  expect is_at(outcome, :succeeded, 4250ms)
}

test "with no old marker, any file that passes by is a lapse" {
  touch("away")
  outcome = wait_during("exists . unless fresh failed", 3s, () => {
    rename("away", "failed")
    rename("failed", "away")
  })

  expect is_at(outcome, :succeeded, 4250ms)
}

test "markers that take turns to be fresh, as their old times are put back, don't end the wait" {
  make_old_markers()
  if each(true, false) { hinder_watches(each(Blindness.all)) }
  line = each("fresh one and fresh two", "exists never unless fresh one and fresh two")
  var waiter = Waiter.start(parse.parse(line.words().map(word => copy word)), 0s, 50ms)
  sim.set_max_delay(0ms)
  pause(each(0s, 30ms))
  with FileInfo = meddler(:pass_the_time, each(0..12), each(4, 9, 60)) {
    expect waiter.run(() => {}).verdict == :timed_out
  }
}

test "once markers have been fresh together, touching them during every check is no lapse" {
  make_old_markers()
  with FileInfo = meddler(:touch_both, 0) {
    outcome = wait_during("fresh one and fresh two", 1s, () => {
      for name in ["one", "two"] { append("./{name}", "up") }
      pause(100ms)
      touch("busy")
      append("one", "more")
    })

    expect is_at(outcome, :succeeded, 2250ms) and FileInfo.looks > 1000
  }
}

test "markers that never keep still are believed once many passes agree" {
  make_old_markers()
  touch("busy")
  with FileInfo = meddler(:touch_both, 0) {
    outcome = wait("fresh one and fresh two")
    expect outcome.verdict == :succeeded and 50ms <= outcome.elapsed <= 100ms
  }
}

test "touches don't hold up a lone marker, or ones that have been replaced" {
  make_old_markers()
  line = each("fresh one and exists two", "fresh one and fresh two")
  var waiter = Waiter.start(parse.parse(line.words().map(word => copy word)), 0s, 0s)
  sim.set_max_delay(0ms)
  io.save("two", "")
  touch("busy")
  with FileInfo = meddler(:touch_both, 0) {
    expect waiter.run(() => {}).verdict == :succeeded
  }
}

test "an old marker that isn't kept open, as after the 256th, is only fresh once it's touched" {
  names = List.filled_by(300, number => "marker.{number}")
  for name in names { touch(place(name)) }
  line = names.map(name => "fresh {name}").join(" or ")
  left_alone = wait(line, timeout: 50ms)
  expect left_alone.verdict == :timed_out and left_alone.unchanged.size == 300

  number = each(255, 256, 299)
  outcome = wait_during(line, 0s, () => set_time(place(names[number]), Clock.now()))
  expect is_at(outcome, :succeeded, 1250ms)
  expect outcome.findings == List.filled_by(300, part => Finding.known(part == number))
}

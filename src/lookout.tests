import io
import sim
import system { Disks, FakeDisk }
import unix { FakeWatch }
import ./disk { append }

with Fs, Disk, Disks, FileInfo, FileControl = FakeDisk.new(), Watch = FakeWatch.new()

test "a folder that's no longer on the way loses its watch" {
  Fs.max_watches = 3
  parts = [Part { path: "a/ready", question: :exists }]
  var lookout = Lookout.new()
  for round in 0..5 {
    io.make_folders("a")
    lookout.follow(parts)
    _ = lookout.end_pass(parts)
    expect lookout.problem() is none
    io.rename("a", "./old{round}")
  }
}

test "other files, and writes to a file whose text doesn't matter, don't call for a check" {
  sim.set_max_delay(0ms)  // As on Linux, reading events that are already queued takes no wait.
  append("ready", "text")
  append("log", "text")
  parts = [Part { path: "ready", question: :exists }, Part { path: "log", question: :gains("x") }]
  var lookout = Lookout.new()
  lookout.follow(parts)
  append("other", "text")
  append("ready", "text")
  expect not lookout.between_checks(parts, 1s).needs_check
  append("log", "text")
  expect lookout.end_pass(parts).needs_check
}

test "what happened in a folder is still reported after its watch has moved on" {
  sim.set_max_delay(0ms)
  parts = [Part { path: "a/lock", question: :absent }]
  io.make_folders("a")
  var lookout = Lookout.new()
  lookout.follow(parts)
  append("a/lock", "text")
  io.rename("a", "b")
  lookout.follow(parts)
  expect lookout.end_pass(parts).contradicts(0, is_present: false)
}

const lock = Part { path: "lock", question: :absent }

test "the news has every batch of events that was queued" {
  sim.set_max_delay(0ms)
  var lookout = Lookout.new()
  lookout.follow([lock])
  append("lock", "text")
  Watch.read.answer_next(:ok([unix.Change { id: 99, kind: :written }]))
  expect lookout.end_pass([lock]).contradicts(0, is_present: false)
}

shared type Flood { batches: Int = 0 }

Flood is Watch {
  fn read(edit self, _watcher: unix.Watcher) -> Watch.read {
    @batches += 1
    expect @batches <= 10
    :ok(List.filled(20_000, unix.Change { id: 99, kind: :written }))
  }

  forward open, add, add_tree, remove, close
}

test "an endless flood of events doesn't hold up a check" {
  sim.set_max_delay(0ms)
  with Watch = Flood {} {
    var lookout = Lookout.new()
    lookout.follow([lock])
    expect not lookout.end_pass([lock]).needs_check
    expect Watch.batches == 5
  }
}

test "a broken watcher is replaced, and a problem that's over is forgotten" {
  var lookout = Lookout.new()
  Watch.add.answer_next(:failed(:full))
  lookout.follow([lock])
  expect lookout.problem() == :full
  lookout.follow([lock])
  expect lookout.problem() is none

  Watch.read.answer_next(:failed(:other))
  expect lookout.between_checks([lock], 1s).lost_events
  lookout.follow([lock])
  expect Watch.open.calls.size == 2
}

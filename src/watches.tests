import file_details
import io
import sim
import system { Disks, FakeDisk }
import unix { FakeWatch }

with Fs, Disk, Disks, FileInfo, FileControl = FakeDisk.new(), Watch = FakeWatch.new()

fn append(path: Path) { file_details.append(path, "text", 0o644) }

test "a folder that's no longer on the way loses its watch" {
  Fs.max_watches = 3
  var watches = Watches.new()
  for round in 0..5 {
    io.make_folders("a")
    watches.follow([Part { path: "a/ready", question: :exists }])
    _ = watches.wait(0s)
    expect watches.problem is none
    io.rename("a", "./old{round}")
  }
}

test "other files, and writes to a file whose text doesn't matter, don't call for a check" {
  sim.set_max_delay(0ms)  // As on Linux, reading events that are already queued takes no wait.
  append("ready")
  append("log")
  var watches = Watches.new()
  watches.follow([
    Part { path: "ready", question: :exists },
    Part { path: "log", question: :gains("x") },
  ])
  append("other")
  append("ready")
  expect not watches.wait(1s).needs_check
  append("log")
  expect watches.wait(0s).needs_check
}

test "what happened in a folder is still reported after its watch has moved on" {
  sim.set_max_delay(0ms)
  parts = [Part { path: "a/lock", question: :absent }]
  io.make_folders("a")
  var watches = Watches.new()
  watches.follow(parts)
  append("a/lock")
  io.rename("a", "b")
  watches.follow(parts)
  expect watches.wait(0s).contradicts(0, is_present: false)
}

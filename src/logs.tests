import file_details
import io
import system { FakeDisk }

with Fs, Disk, FileInfo, FileControl = FakeDisk.new()

fn append(path: Path, text: Str) { file_details.append(path, text, 0o644) }

// Starts to follow a log that has this text already.
fn follow(text: Str) -> Follower {
  append("log", text)
  Follower.start("log", copy "READY".bytes)
}

fn Follower.look(edit self) -> Progress { @check(MonotonicTime.distant_future()) }

test "only text that comes after the start counts" {
  var log = follow("READY\n")
  expect log.look() == :not_gained
  append("log", "starting\n")
  expect log.look() == :not_gained
  append("log", "READY")
  expect log.look() == :gained
}

test "a phrase may come in pieces, but none of them may be old" {
  var log = follow("REA")
  append("log", "DY RE")
  expect log.look() == :not_gained
  append("log", "ADY")
  expect log.look() == :gained
}

test "a phrase stays gained after the log has gone" {
  var log = follow("")
  append("log", "READY")
  expect log.look() == :gained
  io.remove("log")
  expect log.look() == :gained
}

test "a phrase that's written just before a rotation is found" {
  var log = follow("")
  append("log", "READY")
  io.rename("log", "log.1")
  if each(true, false) { append("log", "next\n") }
  expect log.look() == :gained
}

test "a log that's cut short doesn't make its old text new" {
  var log = follow("READY\nstopping\n")
  io.open_to_write("log").resize(each(5, 6, 9))
  expect log.look() == :not_gained
  append("log", "READY")
  expect log.look() == :gained
}

test "a long read stops when time is up, and carries on across chunks" {
  var log = follow("")
  append("log", ".".repeat(chunk_bytes - 2) + "READY")
  expect log.check(MonotonicTime.distant_past()) == :behind
  expect log.check(MonotonicTime.distant_past()) == :gained
}

test "a log that can't be read is a failure, and its text is old once it can be" {
  append("log", "READY")
  file_details.chmod("log", 0)
  var log = Follower.start("log", copy "READY".bytes)
  expect log.look() fails io.Error { reason: :denied, .. }
  file_details.chmod("log", 0o644)
  expect log.look() == :not_gained
}

test "a pipe isn't read" {
  file_details.make_pipe("log", 0o644)
  var log = Follower.start("log", copy "READY".bytes)
  expect log.look() fails io.Error { reason: :not_file, .. }
}

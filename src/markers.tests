import system { Disks, FakeDisk, FileTime }
import tasks

with Fs, Disk, Disks, FileInfo, FileControl = FakeDisk.new()

fn make(path: Path) { file_details.append(path, "", 0o644) }
fn set_time(path: Path, time: FileTime) { file_details.set_times(path, time, time) }
fn in_hours(count: Int) -> FileTime { FileTime.of(Clock.now() + 1h * count) }

test "the old marker is fresh just while it has another time, earlier or later" {
  if each(true, false) { make("ready") } else { io.make_folders("ready") }
  time = in_hours(each(-5, 0, 5))
  set_time("ready", time)
  var marker = Marker.start("ready")
  expect marker.look() == :unchanged
  set_time("ready", in_hours(each(-9, 9)))
  expect marker.look() == :retimed
  set_time("ready", time)
  expect marker.look() == :unchanged
}

test "reading it, changing its mode or owner, or moving it away and back leaves it unchanged" {
  make("ready")
  var marker = Marker.start("ready")
  _ = tasks.sleep(1s)
  _ = io.read("ready")
  file_details.chmod("ready", 0)
  file_details.chown("ready", 7, 7)
  io.rename("ready", "away")
  expect marker.look() == :missing
  io.rename("away", "ready")
  expect marker.look() == :unchanged
}

test "another file is fresh, even with the same time" {
  if each(true, false) { make("ready") }
  make("other")
  var marker = Marker.start("ready")
  io.rename("other", "ready")
  expect marker.look() == :another
}

test "a link is followed" {
  make("one")
  make("two")
  file_details.make_symlink("one", "ready")
  var marker = Marker.start("ready")
  for (target, sighting) in [("one", Sighting.unchanged), ("two", :another), ("no", :missing)] {
    io.remove("ready")
    file_details.make_symlink(system.any_path(target), "ready")
    expect marker.look() == sighting
  }
}

test "a marker that couldn't be examined at the start isn't taken to have been missing" {
  io.make_folders("run")
  make("run/ready")
  file_details.chmod("run", 0)
  var marker = Marker.start("run/ready")
  expect marker.look() fails io.Error { reason: :denied, .. }
  file_details.chmod("run", 0o755)
  expect marker.look() == :unsure
}

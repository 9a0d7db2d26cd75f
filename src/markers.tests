import system { Disks, FakeDisk }
import ./disk { append, pause, place, set_time, touch }

with Fs, Disk, Disks, FileInfo, FileControl = FakeDisk.new()

fn in_hours(count: Int) -> Moment { Clock.now() + 1h * count }

test "the old marker is fresh just while it has another time, earlier or later" {
  if each(true, false) { touch("ready") } else { io.make_folders("ready") }
  time = in_hours(each(-5, 0, 5))
  set_time("ready", time)
  var marker = Marker.start("ready")
  expect marker.look() == :unchanged
  set_time("ready", in_hours(each(-9, 9)))
  expect marker.look() == :retimed
  set_time("ready", time)
  expect marker.look() == :unchanged
}

test "reading a marker, changing its mode or owner, or moving it away and back leaves it unchanged" {
  touch("ready")
  var marker = Marker.start("ready")
  pause(1s)
  _ = io.read("ready")
  file_details.chmod("ready", 0)
  file_details.chown("ready", 7, 7)
  io.rename("ready", "away")
  expect marker.look() == :missing
  io.rename("away", "ready")
  expect marker.look() == :unchanged
}

test "another file is fresh, even with the same time" {
  if each(true, false) { touch("ready") }
  touch("other")
  var marker = Marker.start("ready")
  io.rename("other", "ready")
  expect marker.look() == :another
}

test "a removal only matters if the old marker couldn't be kept open, and has changed" {
  is_readable = each(true, false)
  file_details.append("ready", "", if is_readable { 0o644 } else { 0o200 })
  var marker = Marker.start("ready")
  pause(1s)
  marker.note_removal()
  expect marker.look() == :unchanged

  // This is how a new file with the old inode and time would look.
  file_details.chmod("ready", 0o600)
  expect marker.look() == if is_readable { :unchanged } else { :another }
}

test "a link is followed" {
  touch("one")
  touch("two")
  file_details.make_symlink("one", "ready")
  var marker = Marker.start("ready")
  for (target, sighting) in [("one", Sighting.unchanged), ("two", :another), ("no", :missing)] {
    io.remove("ready")
    file_details.make_symlink(place(target), "ready")
    expect marker.look() == sighting
  }
}

// Starts while the marker's folder is closed, and opens it two seconds later.
fn start_hidden() -> Marker {
  pause(5s)
  file_details.chmod("run", 0)
  var marker = Marker.start("run/ready")
  expect marker.look() fails io.Error { reason: :denied, .. }
  pause(2s)
  file_details.chmod("run", 0o755)
  marker
}

test "a marker that couldn't be examined at the start isn't fresh until it's touched" {
  io.make_folders("run")
  touch("run/ready")

  (ahead, has_new_mode, sighting) = each(
    (0s, false, Sighting.unchanged),
    (6s, false, Sighting.unchanged),
    (1h, false, Sighting.unchanged),
    (0s, true, Sighting.unsure),
    (1h, true, Sighting.unsure),
    // These are just the stamps of a marker that was written during the wait, and then renamed.
    (6s, true, Sighting.another),
  )
  set_time("run/ready", Clock.now() + ahead)
  var marker = start_hidden()
  if has_new_mode { file_details.chmod("run/ready", 0o600) }
  expect marker.look() == sighting
  set_time("run/ready", in_hours(0))
  expect marker.look() == if sighting is :another { :another } else { :retimed }
}

test "a hidden marker that's written before it's first seen is fresh, or unknown with an old time" {
  io.make_folders("run")
  if each(true, false) { touch("run/ready") }
  var marker = start_hidden()
  append("run/ready", "up")
  is_backdated = each(true, false)
  if is_backdated { set_time("run/ready", in_hours(-1)) }
  expect marker.look() == if is_backdated { :unsure } else { :another }
}

test "once a hidden marker's path has been seen to be vacant, any file is fresh" {
  io.make_folders("run")
  touch("old")
  var marker = start_hidden()
  expect marker.look() == :missing
  io.rename("old", "run/ready")
  expect marker.look() == :another
}

import file_details
import io
import sim
import system { FakeDisk }
import ./disk { pause }

with Fs, Disk, FileInfo, FileControl = FakeDisk.new()

test "a folder is quiet once its stamp is too old to be given again, and until it next changes" {
  sim.set_max_delay(0ms)  // The sleeps have to be exact.
  is_coarse = each(true, false)
  pause(if is_coarse { 1s } else { 1500ms })
  file_details.make_folder("d", 0o755, durable: false)  // A sync would take time.

  // The fake disk rounds a stamp down to a whole millisecond.
  pause(if is_coarse { 2019ms } else { 19ms })
  expect not Snapshot.of("d").is_current()
  pause(2ms)
  snapshot = Snapshot.of("d")
  expect snapshot.is_current()
  io.save("d/lock", "")
  io.remove("d/lock")
  expect not snapshot.is_current()
}

test "a folder that can't be examined isn't taken to be quiet" {
  io.make_folders("d")
  pause(5s)
  snapshot = Snapshot.of("d")
  Fs.denied = ["d"]
  expect not snapshot.is_current() and not Snapshot.of("d").is_current()
}

// Helpers for the tests that change files on the fake disk.
import file_details
import io
import system { FileTime }
import tasks

pub fn place(text: Str) -> Path { system.any_path(text) }
pub fn pause(time: Duration) { _ = tasks.sleep(time) }
pub fn append(path: Path, text: Str) { file_details.append(path, text, 0o644) }

// Makes the file if it's missing.
pub fn touch(path: Path) { append(path, "") }

pub fn set_time(path: Path, time: Moment) {
  file_details.set_times(path, FileTime.of(time), FileTime.of(time))
}

// This takes no time, so no check comes between it and the next change.
pub fn rename(from: Path, to: Path) { io.rename(from, to, durable: false) }

// As `ln -sfn` does. Unless it's `durable`, it takes no time.
pub fn repoint(link: Path, target: Path, durable: Bool = true) {
  file_details.make_symlink(target, "{link}.new")
  io.rename("{link}.new", link, durable: durable)
}

// As `sed -i.bak` does to the file `log`, if `gap` is zero.
pub fn edit_with_backup(gap: Duration = 0s) {
  append("copy", io.read_text("log").replace("key=1", "key=x"))
  io.rename("log", "log.bak", durable: false)
  if gap > 0s { pause(gap) }
  io.rename("copy", "log", durable: false)
}

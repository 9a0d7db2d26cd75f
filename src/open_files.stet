// Opens and reads a log's file, and tells one open file from another.
import file_details
import io
import system { FileTime }
import ./stamps { stamp_lag }

// Fails for a pipe or a device, since reading one would take the text from its real reader.
pub fn open_if_present(path: Path) -> io.File? {
  file_details.open_regular_file(path) catch io.Error { reason: :missing | :not_folder, .. } {
    none
  }
}

pub fn read_up_to(file: io.File, at: Int, size: Size) -> List<u8> {
  var bytes = List.filled(size, u8(0))
  count = file.read_at(at, edit bytes)
  bytes.truncate(count)
  bytes
}

pub fn birth_time(file: io.File) -> FileTime? {
  match FileInfo.id_of(file.handle) {
    :ok(id) => id.created.map(nanos => FileTime.from_nanos(nanos))
    :unsupported => none
    :failed(reason) => fail file.error(reason)
  }
}

// What tells a file from any that gets its inode once it has been closed.
pub data Identity { device: Int, inode: Int, born: FileTime }

// Returns none if the disk keeps no birth times, or the next file could have the same one.
pub fn identity_of(file: io.File) -> Identity? {
  born = try birth_time(file)
  if born >= FileTime.of(Clock.now() - stamp_lag) { return none }
  found = file_details.metadata_of(file)
  Identity { device: found.device, inode: found.inode, born }
}

// Whether `file` was made after `other`, as it must have been to be a copy of it.
pub fn is_younger(file: io.File, other: io.File) -> Bool { made_at(file) > made_at(other) }

// Whether a file that has left its name had it for next to no time.
pub fn was_short_lived(file: io.File) -> Bool {
  file_details.metadata_of(file).changed.moment() - made_at(file).moment() <= stamp_lag
}

fn made_at(file: io.File) -> FileTime {
  birth_time(file) else file_details.metadata_of(file).modified
}

// Whether the name that the file had has been removed or taken. After a rotation it has a new one.
pub fn has_lost_name(file: io.File) -> Bool {
  is_unlinked(file) or FileInfo.real_path_of(file.handle) is :failed(:missing)
}

pub fn leads_to(path: Path, file: io.File) -> Bool {
  found = file_details.metadata(path, follow: true) else return false
  found.is_same_file(file_details.metadata_of(file))
}

pub fn is_same_file(a: io.File, b: io.File) -> Bool {
  file_details.metadata_of(a).is_same_file(file_details.metadata_of(b))
}

pub fn is_unlinked(file: io.File) -> Bool { file_details.metadata_of(file).links == 0 }

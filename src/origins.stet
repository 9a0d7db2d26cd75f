// Tells a log that was made after the start from an older one that has only been moved or linked
// into place, as a rollback does, and says whether it's where the last one was.
import file_details
import io
import system { FileTime }
import ./route

// The kernel stamps files from a clock that may be up to this far behind the real one.
pub const stamp_lag = 20ms

pub type Origins {
  started: Moment,
  // Until `end_startup`, a new file may have a stamp from just before the start.
  is_starting: Bool = true,
}

pub fn Origins.start() -> Origins { Origins { started: Clock.now() } }

// No file that's written after the start has an earlier stamp than this.
pub fn Origins.earliest_stamp(self) -> FileTime { FileTime.of(@started - stamp_lag) }

// Call this after a look at the log that began at least `stamp_lag` after the start. That look has
// seen any new file whose stamp is too early.
pub fn Origins.end_startup(edit self) { @is_starting = false }

// Whether the file's stamps say that all of its text was written after the start.
pub fn Origins.is_new(self, file: io.File) -> Bool {
  cutoff = if @is_starting { @earliest_stamp() } else { FileTime.of(@started) }
  is_made_since(cutoff, file_details.metadata_of(file).modified, birth_time(file))
}

fn is_made_since(cutoff: FileTime, modified: FileTime, born: FileTime?) -> Bool {
  // A file that's unpacked from an archive is born now, but says when its text was written.
  claim if modified < cutoff { not result }

  // An old file is still old after it has been added to.
  claim if born is some(time) and time < cutoff { not result }

  // Nothing else keeps a file from being new.
  claim result or modified < cutoff or (born is some(time) and time < cutoff)

  modified >= cutoff and (born else modified) >= cutoff
}

fn birth_time(file: io.File) -> FileTime? {
  match FileInfo.id_of(file.handle) {
    :ok(id) => id.created.map(nanos => FileTime.from_nanos(nanos))
    :unsupported => none
    :failed(reason) => fail file.error(reason)
  }
}

// What tells a file from any that gets its inode once it has been closed.
pub data Identity { device: Int, inode: Int, born: FileTime }

// Returns none if the disk keeps no birth times, or the next file could have the same one.
pub fn identity_of(file: io.File) -> Identity? {
  born = try birth_time(file)
  if born >= FileTime.of(Clock.now() - stamp_lag) { return none }
  found = file_details.metadata_of(file)
  Identity { device: found.device, inode: found.inode, born }
}

// Whether `file` was made after `other`, as it must have been to be a copy of it.
pub fn is_younger(file: io.File, other: io.File) -> Bool { made_at(file) > made_at(other) }

// Whether a file that has left its name had it for next to no time.
pub fn was_short_lived(file: io.File) -> Bool {
  file_details.metadata_of(file).changed.moment() - made_at(file).moment() <= stamp_lag
}

fn made_at(file: io.File) -> FileTime {
  birth_time(file) else file_details.metadata_of(file).modified
}

// Whether the name that the file had has been removed or taken. After a rotation it has a new one.
pub fn has_lost_name(file: io.File) -> Bool {
  is_unlinked(file) or FileInfo.real_path_of(file.handle) is :failed(:missing)
}

// A name in a folder, however the path to that is spelled.
pub data Place { device: Int, folder_inode: Int, name: Text }

// The place that `path` names and, if that's a link, each place that it leads on to.
pub fn places_of(path: Str) -> List<Place> {
  var steps = List<route.Step>()
  route.walk(path, follows_last_link: true, visit: step => if step.is_last { steps.push(step) })
  var places = List<Place>()
  for step in steps {
    folder = file_details.metadata(system.any_path(step.folder), follow: true) else continue
    places.push(Place { device: folder.device, folder_inode: folder.inode, name: step.name })
  }

  places
}

pub fn leads_to(path: Path, file: io.File) -> Bool {
  found = file_details.metadata(path, follow: true) else return false
  found.is_same_file(file_details.metadata_of(file))
}

pub fn is_same_file(a: io.File, b: io.File) -> Bool {
  file_details.metadata_of(a).is_same_file(file_details.metadata_of(b))
}

pub fn is_unlinked(file: io.File) -> Bool { file_details.metadata_of(file).links == 0 }

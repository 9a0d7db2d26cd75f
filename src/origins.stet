// Tells a log that was made after the start from an older one that has only been moved or linked
// into place, as a rollback does, and from a copy that has been renamed over the last one.
import file_details
import io
import system { FileTime }

// The kernel stamps files from a clock that may be up to this far behind the real one.
pub const stamp_lag = 20ms

pub type Origins {
  started: Moment,
  // Until `end_startup`, a new file may have a stamp from just before the start.
  is_starting: Bool = true,
}

pub fn Origins.start() -> Origins { Origins { started: Clock.now() } }

// No file that's written after the start has an earlier stamp than this.
pub fn Origins.earliest_stamp(self) -> FileTime { FileTime.of(@started - stamp_lag) }

// Call this after a look at the log that began at least `stamp_lag` after the start. That look has
// seen any new file whose stamp is too early.
pub fn Origins.end_startup(edit self) { @is_starting = false }

// Whether the file's stamps say that all of its text was written after the start.
pub fn Origins.is_new(self, file: io.File) -> Bool {
  cutoff = if @is_starting { @earliest_stamp() } else { FileTime.of(@started) }
  is_made_since(cutoff, file_details.metadata_of(file).modified, birth_time(file))
}

fn is_made_since(cutoff: FileTime, modified: FileTime, born: FileTime?) -> Bool {
  // A file that's unpacked from an archive is born now, but says when its text was written.
  claim if modified < cutoff { not result }

  // An old file is still old after it has been added to.
  claim if born is some(time) and time < cutoff { not result }

  // Nothing else keeps a file from being new.
  claim result or modified < cutoff or (born is some(time) and time < cutoff)

  modified >= cutoff and (born else modified) >= cutoff
}

fn birth_time(file: io.File) -> FileTime? {
  match FileInfo.id_of(file.handle) {
    :ok(id) => id.created.map(nanos => FileTime.from_nanos(nanos))
    :unsupported => none
    :failed(reason) => fail file.error(reason)
  }
}

// Whether `next` has taken the very name that `last` had, or that the link to it had. After a
// rotation `last` has a name of its own, and a link that's repointed is still a link.
pub fn is_renamed_over(last: io.File, next: io.File, link: Text?) -> Bool {
  if is_unlinked(last) or FileInfo.real_path_of(last.handle) is :failed(:missing) { return true }
  link is some(place) and FileInfo.real_path_of(next.handle) == :ok(place)
}

// The real path of the link itself, or none if `path` doesn't name one.
pub fn place_of_link(path: Path) -> Text? {
  if file_details.metadata(path, follow: false)?.kind != :link { return none }
  spelling = path.display()
  name_at = if spelling.find_last('/') is some(slash) { slash + 1 } else { 0 }
  folder = io.real_path(system.any_path(if name_at == 0 { "." } else { spelling[..name_at] }))
  "{folder.trim_suffix("/")}/{spelling[name_at..]}"
}

pub fn is_same_file(a: io.File, b: io.File) -> Bool {
  file_details.metadata_of(a).is_same_file(file_details.metadata_of(b))
}

pub fn is_unlinked(file: io.File) -> Bool { file_details.metadata_of(file).links == 0 }

// Tells a log that was made after the start from an older one that has only been moved or linked
// into place, as a rollback does.
import file_details
import io
import system { FileTime }
import ./open_files { birth_time }
import ./stamps { stamp_lag }

pub type Origins {
  started: Moment,
  // Until `end_startup`, a new file may have a stamp from just before the start.
  is_starting: Bool = true,
}

pub fn Origins.start() -> Origins { Origins { started: Clock.now() } }

// No file that's written after the start has an earlier stamp than this.
pub fn Origins.earliest_stamp(self) -> FileTime { FileTime.of(@started - stamp_lag) }

// Call this after a look at the log that began at least `stamp_lag` after the start. That look has
// seen any new file whose stamp is too early.
pub fn Origins.end_startup(edit self) { @is_starting = false }

// Whether the file's stamps say that all of its text was written after the start.
pub fn Origins.is_new(self, file: io.File) -> Bool {
  cutoff = if @is_starting { @earliest_stamp() } else { FileTime.of(@started) }
  is_made_since(cutoff, file_details.metadata_of(file).modified, birth_time(file))
}

fn is_made_since(cutoff: FileTime, modified: FileTime, born: FileTime?) -> Bool {
  // A file that's unpacked from an archive is born now, but says when its text was written.
  claim if modified < cutoff { not result }

  // An old file is still old after it has been added to.
  claim if born is some(time) and time < cutoff { not result }

  // Nothing else keeps a file from being new.
  claim result or modified < cutoff or (born is some(time) and time < cutoff)

  modified >= cutoff and (born else modified) >= cutoff
}

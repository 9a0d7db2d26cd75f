// Tells a log that was made after the start from an older one that has only been moved or linked
// into place, as a rollback does.
import file_details
import io
import system { FileTime }

// The kernel stamps files from a clock that may be up to this far behind the real one.
pub const stamp_lag = 20ms

// A removed file's inode is often given to the next one, so its time of birth is kept too.
data Identity { device: Int, inode: Int, born: FileTime? }

pub type Origins {
  started: Moment,
  // Until `end_startup`, a new file may have a stamp from just before the start.
  is_starting: Bool = true,
  original: Identity? = none,
}

pub fn Origins.start() -> Origins { Origins { started: Clock.now() } }

// Notes the file that was there at the start, which is old whatever its stamps say.
pub fn Origins.set_original(edit self, file: io.File) { @original = identify(file) }

// Call this after a look at the log that began at least `stamp_lag` after the start. That look has
// seen any new file whose stamp is too early.
pub fn Origins.end_startup(edit self) { @is_starting = false }

// Whether all of the file's text was written after the start.
pub fn Origins.is_new(self, file: io.File) -> Bool {
  identity = identify(file)
  if @original == identity { return false }
  cutoff = FileTime.of(if @is_starting { @started - stamp_lag } else { @started })

  // A file that's unpacked from an archive is born now, but says when its text was written.
  modified = file_details.metadata_of(file).modified
  modified >= cutoff and (identity.born else modified) >= cutoff
}

fn identify(file: io.File) -> Identity {
  metadata = file_details.metadata_of(file)
  born: FileTime? = match FileInfo.id_of(file.handle) {
    :ok(id) => id.created.map(nanos => FileTime.from_nanos(nanos))
    :unsupported => none
    :failed(reason) => fail file.error(reason)
  }

  Identity { device: metadata.device, inode: metadata.inode, born }
}

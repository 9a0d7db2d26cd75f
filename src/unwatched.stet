// Stands in for the watch on a folder that can't have one. The folder's change time says whether
// any name in it has come or gone, though not which. A marker's says whether it has been touched.
import file_details
import system { FileTime }
import unix { Metadata }
import ./origins { stamp_lag }
import ./route

// A disk that keeps no fractions of a second may round a stamp down by this much.
const coarsest_stamp = 2s

pub type Snapshot { folder: Path, taken: Moment, found: Metadata? }

pub fn Snapshot.of(folder: Path) -> Snapshot {
  Snapshot { folder, taken: Clock.now(), found: examine(folder) }
}

// Whether the folder's names are sure not to have changed since the snapshot was taken.
pub fn Snapshot.is_current(self) -> Bool {
  before = @found else return false
  after = examine(@folder) else return false
  after.is_same_file(before)
    and after.changed == before.changed
    and not may_be_stamped(before.changed, @taken, Clock.now())
}

// Whether no name has come or gone just now in the last folder that the path reaches.
pub fn is_folder_quiet(path: Str) -> Bool {
  var folder = "."
  route.walk(path, follows_last_link: true, visit: step => { folder = step.folder })
  Snapshot.of(system.any_path(folder)).is_current()
}

// Whether a change between these times could be given this stamp. If the folder had that already,
// the change would leave no trace.
pub fn may_be_stamped(stamp: FileTime, from: Moment, to: Moment) -> Bool {
  lag = if stamp.subsecond_nanos == 0 { stamp_lag + coarsest_stamp } else { stamp_lag }
  FileTime.of(from - lag) <= stamp and stamp <= FileTime.of(to)
}

fn examine(folder: Path) -> Metadata? {
  file_details.metadata(folder, follow: true) catch _ { none }
}

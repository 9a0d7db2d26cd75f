// Stands in for the watch on a folder that can't have one. The folder's change time says whether
// any name in it has come or gone, though not which. A marker's says whether it has been touched.
import file_details
import system
import unix { Metadata }
import ./route
import ./stamps { may_be_stamped }

pub type Snapshot { path: Path, taken: Moment, found: Metadata? }

pub fn Snapshot.of(path: Path) -> Snapshot {
  Snapshot { path, taken: Clock.now(), found: examine(path) }
}

// Whether the folder's names, or the marker, are sure not to have changed since the snapshot.
pub fn Snapshot.is_current(self) -> Bool {
  before = @found else return false
  after = examine(@path) else return false
  after.is_same_file(before)
    and after.changed == before.changed
    and not may_be_stamped(before.changed, @taken, Clock.now())
}

// Whether no name has come or gone just now in the last folder that the path reaches.
pub fn is_folder_quiet(path: Str) -> Bool {
  var folder = "."
  route.walk(path, follows_last_link: true, visit: step => { folder = step.folder })
  Snapshot.of(system.any_path(folder)).is_current()
}

fn examine(path: Path) -> Metadata? {
  file_details.metadata(path, follow: true) catch _ { none }
}

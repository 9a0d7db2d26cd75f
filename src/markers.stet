// Says whether a marker is another file than the one that had its name at the start, or has another
// modification time.
import file_details
import io
import system { FileTime }
import unix { Metadata }
import ./stamps { may_be_stamped }

// What a look found. `retimed` is the old marker with another time, and `unsure` is a file that may
// have been there at the start.
pub type Sighting = missing | unchanged | retimed | another | unsure

pub type Marker {
  path: Path,
  may_keep_open: Bool,
  start: Start,
  pub readonly last_seen: Sighting = :missing,
}

// What was at the path at the start. It was `hidden` if it couldn't be examined.
type Start = nothing | found(Original) | hidden(since: Moment)

// The file is kept open if it can be, since otherwise its inode could be given to the next marker.
type Original {
  metadata: Metadata,
  file: io.File?,
  // It was hidden at the start, and may have come since.
  may_be_new: Bool = false,
  was_removed: Bool = false,
}

pub fn Marker.start(path: Path, may_keep_open: Bool = true) -> Marker {
  Marker {
    path,
    may_keep_open,
    start: examine(path, may_keep_open) catch _ { :hidden(Clock.now()) },
  }
}

pub fn Marker.was_missing(self) -> Bool { @start is :nothing }

pub fn Marker.note_removal(edit self) {
  if edit @start is :found(original) { original.was_removed = true }
}

fn examine(path: Path, may_keep_open: Bool) -> Start {
  metadata = file_details.metadata(path, follow: true) else return :nothing

  // Opening a pipe or a device could disturb whatever else uses it.
  should_open = may_keep_open and metadata.kind is :file | :folder
  if should_open and (io.open(path) catch _ { none }) is some(file) {
    return :found(Original { metadata: file_details.metadata_of(file), file })
  }

  :found(Original { metadata, file: none })
}

// Works out what it can of the start from the first look that gets an answer.
fn Marker.examine_late(self, started: Moment) -> Start {
  :found(original) = take examine(@path, @may_keep_open) else return :nothing
  now = Clock.now()
  if FileTime.of(started)
      <= original.metadata.modified
      <= min(original.metadata.changed, FileTime.of(now)) {
    return :nothing  // It has been made or touched.
  }

  may_be_new = may_be_stamped(original.metadata.changed, started, now)
  :found(Original { ..original, may_be_new })
}

pub fn Marker.look(edit self) -> Sighting {
  if @start is :hidden(since) { @start = @examine_late(since) }
  found = file_details.metadata(@path, follow: true)
  @last_seen = if found is some(metadata) { @start.compare(metadata) } else { :missing }
  @last_seen
}

fn Start.compare(self, found: Metadata) -> Sighting {
  match self {
    :nothing => :another
    :hidden(_) => panic("a look that works settles the start")
    :found(original) => original.compare(found)
  }
}

fn Original.compare(self, found: Metadata) -> Sighting {
  spec has_same_inode = found.device == @metadata.device and found.inode == @metadata.inode
  spec has_same_time = found.modified == @metadata.modified

  // The harm: the last run's marker passes for this one's, though it was left alone.
  claim if has_same_inode and has_same_time and found.changed == @metadata.changed {
    result is :unchanged | :unsure
  }

  // Or though it was only moved, or given another mode or owner.
  claim if has_same_inode and has_same_time and (@file is not none or not @was_removed) {
    result == if @may_be_new { :unsure } else { :unchanged }
  }

  // The opposite harm: a marker that was made or touched is passed over, for its age or its size.
  claim if not (has_same_inode and has_same_time) { result is :retimed | :another }

  is_recycled = @file is none and @was_removed and found.changed != @metadata.changed
  if is_recycled or not found.is_same_file(@metadata) { return :another }
  if found.modified != @metadata.modified { return :retimed }
  if @may_be_new { :unsure } else { :unchanged }
}

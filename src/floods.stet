// Copes with a folder whose files are busier than its events can be read. A watch can't leave out
// writes, and a few loops make them faster than any reader takes them. So such a folder rests, with
// no watch, until the next check. Change times then say what may have happened in that gap.
import file_details
import system { FileTime }
import unix { Metadata }
import ./route
import ./unwatched { may_be_stamped }

// The longest that a folder rests.
pub const rest_time = 50ms

// This is half of what Linux queues by default. A watch has to go before the reads reach an
// overflow, since the read that meets one discards events for up to half a second.
const flood_size = 8192

// A folder with fewer of a flood's events than this keeps its watch.
const busy_share = 100

// A flood, or a run of changes to a folder's names, is over after a pause of this long.
const pause = 1s

// A longer run than this is put down to other files.
const max_suspicious_changes = 2

// The events that have been read since the queue was last empty.
pub type Backlog {
  pub readonly size: Int = 0,
  // How many came from each watch.
  counts: Map<Int, Int> = Map(),
  // Where each distinct event first came, and last did.
  spans: Map<unix.Change, Span> = Map(),
}

data Span { first: Int, last: Int }

pub fn Backlog.new() -> Backlog { Backlog {} }

pub fn Backlog.add(edit self, change: unix.Change) {
  edit span =
    @spans.get_or_insert(unix.Change { ..change, move_id: 0 }, Span { first: @size, last: @size })

  span.last = @size
  @counts.increment(change.id)
  @size += 1
}

// The events in order, with just the first and the last of any that's repeated. The others say
// nothing more, and each would have to be taken to every part that depends on its name.
pub fn Backlog.summary(self) -> List<unix.Change> {
  var kept = List<(Int, unix.Change)>()
  for change, span in @spans {
    kept.push((span.first, change))
    if span.last != span.first { kept.push((span.last, change)) }
  }

  kept.sorted_by(((position, _)) => position).map(((_, change)) => copy change)
}

pub type Floods {
  last_seen: MonotonicTime? = none,
  // These are by the folders' paths.
  runs: Map<Text, Run> = Map(),
}

// How many change times a folder has been found with after gaps, with no pause, and the last one.
data Run { length: Int, stamp: FileTime }

pub fn Floods.new() -> Floods { Floods {} }

// Returns the watches that should rest. A flood that's still going on needn't build up again.
pub fn Floods.find(edit self, backlog: Backlog) -> List<Int> {
  if backlog.size < busy_share { return [] }
  now = Clock.monotonic()
  is_going_on = @last_seen is some(seen) and now - seen <= pause
  if backlog.size < flood_size and not is_going_on { return [] }
  flooded = backlog.counts.entry_list().filter(watch => watch.value >= busy_share)
  if not flooded.is_empty() { @last_seen = now }
  flooded.map(watch => watch.key)
}

// Whether a name may have come or gone in a gap. It's `hidden` if it may have, but the change times
// would say so anyway, since other names keep coming and going.
pub type Trace = untouched | disturbed | hidden

// A name that comes or goes stamps its folder, and also whatever has the name now.
pub fn Floods.trace(edit self, step: route.Step, since: Moment) -> Trace {
  folder = examine(step.folder) else return :disturbed
  if not may_be_stamped(folder.changed, since, Clock.now()) { return :untouched }
  is_churning = @extend_run(step.folder, folder.changed) > max_suspicious_changes
  if examine(step.path()) is some(found) {
    if not may_be_stamped(found.changed, since, Clock.now()) { return :untouched }
    if found.kind is not :folder { return :disturbed }
  }

  if is_churning { :hidden } else { :disturbed }
}

// Returns the run's length.
fn Floods.extend_run(edit self, folder: Str, stamp: FileTime) -> Int {
  edit run = @runs.get_or_insert(folder, Run { length: 1, stamp })
  if stamp != run.stamp {
    has_paused = stamp.moment() - run.stamp.moment() > pause
    run = Run { length: if has_paused { 1 } else { run.length + 1 }, stamp }
  }

  run.length
}

fn examine(path: Str) -> Metadata? {
  file_details.metadata(system.any_path(path), follow: false) catch _ { none }
}

// Copes with a folder whose files are busier than its events can be read. A watch can't leave out
// writes, and a few loops make them faster than any reader takes them. So such a folder's watch is
// suspended until the next check. Change times then say what may have happened in that gap.
import file_details
import system { FileTime }
import unix { Metadata }
import ./interests { Interest, Routing }
import ./news { News }
import ./route
import ./stamps { may_be_stamped }

// The longest that a watch stays suspended.
pub const max_gap = 50ms

// This is half of what Linux queues by default. A watch has to go before the reads reach an
// overflow, since the read that meets one discards events for up to half a second.
const flood_size = 8192

// A folder with fewer of a flood's events than this keeps its watch.
const busy_share = 100

// A flood, or a run of changes to a folder's names, is over after a pause of this long.
const pause = 1s

// A longer run than this is put down to other files.
const max_suspicious_changes = 2

// The events that have been read since the queue was last empty.
pub type Backlog {
  pub readonly size: Int = 0,
  // How many came from each watch.
  counts: Map<Int, Int> = Map(),
  // Where each distinct event first came, and last did.
  spans: Map<unix.Change, Span> = Map(),
}

data Span { first: Int, last: Int }

pub fn Backlog.new() -> Backlog { Backlog {} }

pub fn Backlog.add(edit self, change: unix.Change) {
  edit span =
    @spans.get_or_insert(unix.Change { ..change, move_id: 0 }, Span { first: @size, last: @size })

  span.last = @size
  @counts.increment(change.id)
  @size += 1
}

// The events in order, with just the first and the last of any that's repeated. The others say
// nothing more, and each would have to be taken to every part that depends on its name.
pub fn Backlog.summary(self) -> List<unix.Change> {
  var kept = List<(Int, unix.Change)>()
  for change, span in @spans {
    kept.push((span.first, change))
    if span.last != span.first { kept.push((span.last, change)) }
  }

  kept.sorted_by(((position, _)) => position).map(((_, change)) => copy change)
}

pub type Floods {
  last_seen: MonotonicTime? = none,
  // These are by the folders' paths.
  runs: Map<Text, Run> = Map(),
  // The gaps of the watches that are suspended, by their ids.
  open_gaps: Map<Int, Gap> = Map(),
  // These have yet to be added to the news.
  ended_gaps: List<Gap> = [],
}

// A time in which the events for these interests may not have been reported.
data Gap { since: Moment, interests: List<Interest> }

// How many change times a folder has been found with after gaps, with no pause, and the last one.
data Run { length: Int, stamp: FileTime }

pub fn Floods.new() -> Floods { Floods {} }

// Returns the watches to suspend. A flood that's still going on needn't build up again.
pub fn Floods.find(edit self, backlog: Backlog) -> List<Int> {
  // It takes thousands of events in a row to begin a flood, and a hundred to keep one going.
  claim if backlog.size < 100 or (backlog.size < 8192 and old @last_seen is none) {
    result.is_empty()
  }

  claim if result.is_empty() { @last_seen == old @last_seen }

  if backlog.size < busy_share { return [] }
  now = Clock.monotonic()
  is_going_on = @last_seen is some(seen) and now - seen <= pause
  if backlog.size < flood_size and not is_going_on { return [] }
  flooded = backlog.counts.entry_list().filter(watch => watch.value >= busy_share)
  if not flooded.is_empty() { @last_seen = now }
  flooded.map(watch => watch.key)
}

pub spec fn found_flood() -> Bool {
  any Floods.find(_, _) returned flooded { not flooded.is_empty() }
}

pub fn Floods.has_suspended_watch(self) -> Bool { not @open_gaps.is_empty() }
pub fn Floods.is_suspended(self, id: Int) -> Bool { @open_gaps.has(id) }

// Call this just before the watch is removed.
pub fn Floods.begin_gap(edit self, id: Int, take interests: List<Interest>) {
  @open_gaps[id] = Gap { since: Clock.now(), interests }
}

// Call this once the watches are all back in place.
pub fn Floods.end_gaps(edit self) {
  @ended_gaps.append(@open_gaps.values())
  @open_gaps.clear()
}

// Adds what may have happened in the gaps that have ended.
pub fn Floods.add_gaps(edit self, edit news: News) {
  for gap in replace(edit @ended_gaps, []) {
    for interest in gap.interests {
      add_trace(interest, @trace(interest.step, gap.since), edit news)
    }
  }
}

// Change times only stand in for the events that a flood has cost, since it may cost some in every
// check.
pub fn Floods.add_loss(edit self, since: Moment, routing: Routing, edit news: News) {
  claim if old @open_gaps.is_empty() { news.lost_events and news.needs_check }

  if @has_suspended_watch() {
    @add_overflow(since, routing, edit news)
  } else {
    news.lost_events = true
    news.needs_check = true
  }
}

// Any folder's events may have been lost. Unlike a gap, that may have been in the middle of a pass.
fn Floods.add_overflow(edit self, since: Moment, routing: Routing, edit news: News) {
  news.touched.add_all(routing.markers())
  for id in routing.watch_ids() {
    for interest in routing.interests_at(id) {
      if interest.is_marker { news.touched.add(interest.part) }
      trace = @trace(interest.step, since)
      add_trace(interest, trace, edit news)
      if trace is not :untouched and not interest.is_log { news.rerouted.add(interest.part) }
    }
  }
}

// Adds what may have happened to a name while its events weren't reported.
fn add_trace(interest: Interest, trace: Trace, edit news: News) {
  if trace is :untouched { return }
  if interest.is_log {
    edit so_far = news.arrivals.get_or_insert(interest.part, :unheard)
    so_far = so_far.then(:unclear)
    news.leads[interest.part] = :switched
  } else if trace is :disturbed {
    news.seen_present.add(interest.part)
    news.seen_gone.add(interest.part)
    news.seen_new.add(interest.part)
  }
}

// Whether a name may have come or gone in a gap. It's `hidden` if it may have, but the change times
// would say so anyway, since other names keep coming and going.
type Trace = untouched | disturbed | hidden

// A name that comes or goes stamps its folder, and also whatever has the name now.
fn Floods.trace(edit self, step: route.Step, since: Moment) -> Trace {
  folder = examine(step.folder) else return :disturbed
  if not may_be_stamped(folder.changed, since, Clock.now()) { return :untouched }
  is_churning = @extend_run(step.folder, folder.changed) > max_suspicious_changes
  if examine(step.path()) is some(found) {
    if not may_be_stamped(found.changed, since, Clock.now()) { return :untouched }
    if found.kind is not :folder { return :disturbed }
  }

  if is_churning { :hidden } else { :disturbed }
}

// Returns the run's length.
fn Floods.extend_run(edit self, folder: Str, stamp: FileTime) -> Int {
  edit run = @runs.get_or_insert(folder, Run { length: 1, stamp })
  if stamp != run.stamp {
    has_paused = stamp.moment() - run.stamp.moment() > pause
    run = Run { length: if has_paused { 1 } else { run.length + 1 }, stamp }
  }

  run.length
}

fn examine(path: Str) -> Metadata? {
  file_details.metadata(system.any_path(path), follow: false) catch _ { none }
}

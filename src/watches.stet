// Keeps an inotify watch on each folder on the way to each file, and sorts out what they report.
//
// Every ancestor is watched and not only the nearest, because Linux says nothing to the watches
// below a folder when that folder is renamed, or when a link above them is repointed.
import file_details
import system { FsError }
import tasks
import unix
import ./condition { Part }
import ./floods { Backlog, Floods, max_gap }
import ./interests { Interest, Routes, Routing, Watched, changes_name }
import ./news { News, is_news }
import ./origins { stamp_lag }
import ./route
import ./turns { Turns }
import ./unwatched { Snapshot }

// Linux queues 16,384 events by default. This many more than that can only be a flood that's still
// going on, and the rest of it is taken to be lost.
const max_events_at_once = 100_000

// How often one wait walks the paths again, if they change while it does.
const max_retraces = 2

// A folder that has no watch, and the parts other than `gains` whose paths lead through it.
type Unwatched { snapshot: Snapshot, parts: Set<Size> = Set() }

pub type Watches {
  watcher: unix.Watcher? = none,
  routing: Routing = Routing {},
  // These are by their paths, and only cover the time from a `follow` to the next `wait`.
  unwatched: Map<Text, Unwatched> = Map(),
  // The same for the markers that may have no watch at all, by their parts.
  unwatched_markers: Map<Size, Snapshot> = Map(),
  floods: Floods = Floods.new(),
  // Every event from before this has been read.
  last_empty: Moment,
  // Why some folder isn't watched, such as that the user has run out of watches.
  pub readonly problem: FsError? = none,
}

pub fn Watches.new() -> Watches { Watches { last_empty: Clock.now() } }

// Moves the watches to the folders that the parts' paths now lead through. Call this before looking
// at the files, so that nothing can change unseen between the look and the watch.
pub fn Watches.follow(edit self, parts: [Part]) {
  @problem = none
  if @watcher is none {
    match Watch.open() {
      :ok(opened) => @watcher = opened
      :failed(reason) => @problem = reason
    }
  }

  // If a folder is replaced after it has been added, the one above it reports that.
  var routes: Routes = Map(), ids = Map<Text, Int?>()
  for index, part in parts {
    path = part.path else continue
    is_log = part.question is :gains(_)
    is_marker = part.question is :fresh
    route.walk(path, part.question is not :absent, step => {
      folder = system.any_path(step.folder)
      if ids.get_or_insert_by(step.folder, () => @add(folder)) is some(id) {
        interest = Interest { part: index, step, is_log, is_marker }
        routes.get_or_insert(id, Watched {}).names.get_or_insert(step.name, []).push(interest)
      } else if not is_log {
        edit entry = @unwatched.get_or_insert_by(step.folder, () => Unwatched {
          snapshot: Snapshot.of(folder),
        })

        entry.parts.add(index)
      }
    })

    if not is_marker { continue }
    marker = system.any_path(path)
    if @add_marker(marker) is some(id) {
      routes.get_or_insert(id, Watched {}).markers.push(index)
    } else if @problem is not none {
      @unwatched_markers[index] = Snapshot.of(marker)
    }
  }

  watcher = @watcher else return

  // This fails if the folder has been removed, which ends its watch anyway.
  for id, _ in @routing.latest {
    if not routes.has(id) { _ = Watch.remove(watcher, id) }
  }

  @routing.move_on(routes)
  @floods.end_gaps()
}

// Returns the id of the folder's watch, if it can have one. Adding a folder again is harmless, and
// its path may lead to another folder by now.
fn Watches.add(edit self, folder: Path) -> Int? {
  watcher = try @watcher
  match Watch.add(watcher, folder) {
    :ok(id) => return id
    :failed(:missing) => {}  // It has just gone, which the folder above it will report.
    :failed(reason) => @problem = reason
  }

  none
}

// The watch on a marker's folder misses a touch through another hard link, and the names that come
// and go inside a marker that's a folder.
fn Watches.add_marker(edit self, marker: Path) -> Int? {
  // The probe meets the same failure, and reports it.
  found = try (file_details.metadata(marker, follow: true) catch _ { none })
  if found.kind is :folder { return @add(marker) }

  // A file that can't be read can't be watched, and its folder's watch will do.
  watcher = try @watcher
  if Watch.add(watcher, marker) is :ok(id) { id } else { none }
}

// Waits for at most `time`, until something happens that calls for a check. Even if `time` is zero,
// or it's canceled, the news has all that was reported before this call.
pub fn Watches.wait(edit self, parts: [Part], time: Duration) -> News {
  claim after Watches.read(_, _) returned changes {
    not has_loss(changes) or result.lost_events or Floods.add_overflow called
  }

  var news = News {}

  // The wait in a pass takes no time, and comes after a `follow`.
  is_between_checks = time > 0s or @floods.has_suspended_watch()
  @floods.add_gaps(edit news)
  var heard = @listen(time)
  for _, folder in @unwatched {
    if not folder.snapshot.is_current() { news.rerouted.add_all(folder.parts) }
  }

  for part, snapshot in @unwatched_markers {
    if not snapshot.is_current() { news.touched.add(part) }
  }

  turns = @retrace(parts, edit heard)
  turns.add_events(heard.changes, @routing, edit news)
  if heard.lost_since is some(since) { @floods.add_loss(since, @routing, edit news) }
  @routing.earlier.clear()

  // The next pass would end the gaps too, but would then have to doubt its own looks.
  if is_between_checks {
    if @floods.has_suspended_watch() { @follow(parts) }
    @floods.add_gaps(edit news)
  }

  @unwatched.clear()
  @unwatched_markers.clear()
  news
}

// If a name on some path has changed, finds where the paths lead now, and since when they have.
fn Watches.retrace(edit self, parts: [Part], edit heard: Heard) -> Turns {
  claim if old heard.lost_since is not none { heard.lost_since is not none }
  claim every Watches.read(_, _) returned changes {
    if has_loss(changes) { heard.lost_since is not none }
  }

  var turns = Turns.new(), traced = 0
  for _ in 0..max_retraces {
    if heard.lost_since is not none { break }
    if not heard.changes[traced..].any(change => @routing.is_redirected_by(change)) { break }
    @follow(parts)
    turns = Turns.find(parts, heard.changes, @routing)
    traced = heard.changes.size
    @drain([], edit heard)
  }

  turns.overtake(heard.changes[traced..], @routing.latest)
  if heard.lost_since is none { turns } else { Turns.new() }
}

// The events from the first that calls for a check, and since when others may have been lost, if
// any were. Any name that changes after that one may turn out to be on a path.
data Heard { changes: List<unix.Change> = [], lost_since: Moment? = none }

// Reads until something calls for a check, or the time is up.
fn Watches.listen(edit self, time: Duration) -> Heard {
  claim every Watches.read(_, _) returned changes {
    if has_loss(changes) { result.lost_since is not none }
  }

  var end = Clock.monotonic() + time, heard = Heard {}, has_been_quiet = false
  @drain([], edit heard)
  loop {
    if @floods.has_suspended_watch() { end = min(end, Clock.monotonic() + max_gap) }
    time_left = end - Clock.monotonic()
    needs_check = not heard.changes.is_empty() or heard.lost_since is not none
    if needs_check or time_left <= 0s or tasks.is_canceled() { return heard }

    // The queue is found empty once more when the stamps of the changes so far are past, so that an
    // overflow won't cast doubt on those.
    first = @read(if has_been_quiet { time_left } else { min(time_left, stamp_lag * 2) })
    has_been_quiet = first.is_empty()
    @drain(first, edit heard)
  }
}

// Reads until the queue is empty. `first` has just been read from it.
fn Watches.drain(edit self, take first: List<unix.Change>, edit heard: Heard) {
  claim if old heard.lost_since is not none or has_loss(old first) { heard.lost_since is not none }

  claim every Watches.read(_, _) returned changes {
    if has_loss(changes) { heard.lost_since is not none }
  }

  since = @last_empty
  var backlog = Backlog.new(), changes = first
  loop {
    invariant every Watches.read(_, _) returned earlier {
      if has_loss(earlier) { heard.lost_since is not none or has_loss(changes) }
    }

    for change in changes { backlog.add(change) }
    for id in @floods.find(backlog) { @suspend(id) }
    is_endless = backlog.size >= max_events_at_once
    if is_endless or has_loss(changes) { heard.lost_since = since }
    if is_endless { break }
    asked = Clock.now()
    changes = tasks.uncanceled(forever, () => @read(0s))
    if changes.is_empty() {
      @last_empty = asked
      break
    }
  }

  for change in backlog.summary() {
    if @calls_for_check(change) or (changes_name(change) and not heard.changes.is_empty()) {
      heard.changes.push(change)
    }
  }
}

fn has_loss(changes: [unix.Change]) -> Bool { changes.any(change => change.kind is :events_lost) }

fn Watches.calls_for_check(self, change: unix.Change) -> Bool {
  if change.kind is :watch_ended and @floods.is_suspended(change.id) { return false }
  is_news(change, @routing)
}

fn Watches.suspend(edit self, id: Int) {
  watcher = @watcher else return
  if @floods.is_suspended(id) { return }
  @floods.begin_gap(id, @routing.interests_at(id))
  _ = Watch.remove(watcher, id)  // This fails if the watch has ended already.
}

// Returns no changes if there are none within `time`.
fn Watches.read(edit self, time: Duration) -> List<unix.Change> {
  // A watcher that breaks takes its queued events with it, and that's never passed off as quiet.
  claim if Watch.read returned :failed(_) or Watch.read returned :malformed {
    any change in result { change.kind is :events_lost }
  }

  watcher = @watcher else {
    _ = tasks.sleep(time)
    return []
  }

  // A time limit that has passed would skip the read. This way it always gets what's queued.
  match tasks.cancel_when(() => Watch.read(watcher), () => { _ = tasks.sleep(time) }) {
    :ok(changes) => changes
    :canceled | :timed_out => []
    :failed(_) | :malformed => {
      self = Watches.new()  // The next `follow` starts again.
      [unix.Change { id: -1, kind: :events_lost }]
    }
  }
}

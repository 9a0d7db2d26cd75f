// Keeps an inotify watch on each folder on the way to each file, and sorts out what they report.
//
// Every ancestor is watched and not only the nearest, because Linux says nothing to the watches
// below a folder when that folder is renamed, or when a link above them is repointed.
import file_details
import system { FsError }
import tasks
import unix
import ./arrival { Arrival }
import ./condition { Part }
import ./route
import ./unwatched { Snapshot }

// Linux queues 16,384 events by default. This many more than that can only be a flood that's still
// going on, and the rest of it can be left to the next check.
const max_events_at_once = 100_000

// What the watches have reported.
pub data News {
  needs_check: Bool = false,
  has_log_writes: Bool = false,
  // The parts whose files were there at some time, and those whose files weren't.
  seen_present: Set<Size> = Set(),
  seen_gone: Set<Size> = Set(),
  // The parts whose files were made, or came and were removed. Any other file that came may have
  // been an old marker on its way back.
  seen_new: Set<Size> = Set(),
  // The parts, other than `gains`, on whose paths a name has arrived, or may have in a folder that
  // can't be watched. That may be a folder or a link, and no watch says what was behind it.
  rerouted: Set<Size> = Set(),
  // The `fresh` parts whose files may have been given another modification time.
  touched: Set<Size> = Set(),
  // How the latest file came to be at a log's or a marker's path, for each path that has changed.
  arrivals: Map<Size, Arrival> = Map(),
  lost_events: Bool = false,
}

pub fn News.arrival(self, part: Size) -> Arrival {
  heard = @arrivals.get(part) else return :unheard

  // The events that were lost may have told of a fresh log.
  if @lost_events and heard is :renamed { :unheard } else { heard }
}

pub fn News.has_writes(self) -> Bool { @has_log_writes or not @touched.is_empty() }

// Whether this news casts doubt on a part's file having been present all along, or gone all along.
pub fn News.contradicts(self, part: Size, is_present: Bool) -> Bool {
  @lost_events or if is_present { @seen_gone.has(part) } else { @seen_present.has(part) }
}

// A part of the condition that depends on some name.
data Interest { part: Size, is_last: Bool, is_log: Bool, is_marker: Bool }

// The watched folders' ids, and the interests in each name in them. A marker is watched too, and
// the interests in it have the empty name.
type Routes = Map<Int, Map<Text, List<Interest>>>

// A folder that has no watch, and the parts other than `gains` whose paths lead through it.
type Unwatched { snapshot: Snapshot, parts: Set<Size> = Set() }

pub type Watches {
  watcher: unix.Watcher? = none,
  routes: Routes = Map(),
  // The routes before the last `follow`, which events that are still queued may be about.
  earlier_routes: Routes = Map(),
  // These are by their paths, and only cover the time from a `follow` to the next `wait`.
  unwatched: Map<Text, Unwatched> = Map(),
  // The same for the markers that may have no watch at all, by their parts.
  unwatched_markers: Map<Size, Snapshot> = Map(),
  // Why some folder isn't watched, such as that the user has run out of watches.
  pub readonly problem: FsError? = none,
}

pub fn Watches.new() -> Watches { Watches {} }

// Moves the watches to the folders that the parts' paths now lead through. Call this before looking
// at the files, so that nothing can change unseen between the look and the watch.
pub fn Watches.follow(edit self, parts: [Part]) {
  @problem = none
  if @watcher is none {
    match Watch.open() {
      :ok(opened) => @watcher = opened
      :failed(reason) => @problem = reason
    }
  }

  var routes: Routes = Map()
  for index, part in parts {
    path = part.path else continue
    is_log = part.question is :gains(_)
    is_marker = part.question is :fresh
    route.walk(path, part.question is not :absent, step => {
      folder = system.any_path(step.folder)
      if @add(folder) is some(id) {
        interest = Interest { part: index, is_last: step.is_last, is_log, is_marker }
        routes.get_or_insert(id, Map()).get_or_insert(step.name, []).push(interest)
      } else if not is_log {
        edit entry = @unwatched.get_or_insert_by(step.folder, () => Unwatched {
          snapshot: Snapshot.of(folder),
        })

        entry.parts.add(index)
      }
    })

    if not is_marker { continue }
    marker = system.any_path(path)
    if @add_marker(marker) is some(id) {
      interest = Interest { part: index, is_last: true, is_log, is_marker }
      routes.get_or_insert(id, Map()).get_or_insert("", []).push(interest)
    } else if @problem is not none {
      @unwatched_markers[index] = Snapshot.of(marker)
    }
  }

  watcher = @watcher else return

  // This fails if the folder has been removed, which ends its watch anyway.
  for id, _ in @routes {
    if not routes.has(id) { _ = Watch.remove(watcher, id) }
  }

  @earlier_routes = replace(edit @routes, routes)
}

// Returns the id of the folder's watch, if it can have one. Adding a folder again is harmless, and
// its path may lead to another folder by now.
fn Watches.add(edit self, folder: Path) -> Int? {
  watcher = try @watcher
  match Watch.add(watcher, folder) {
    :ok(id) => return id
    :failed(:missing) => {}  // It has just gone, which the folder above it will report.
    :failed(reason) => @problem = reason
  }

  none
}

// The watch on a marker's folder misses a touch through another hard link, and the names that come
// and go inside a marker that's a folder.
fn Watches.add_marker(edit self, marker: Path) -> Int? {
  // The probe meets the same failure, and reports it.
  found = try (file_details.metadata(marker, follow: true) catch _ { none })
  if found.kind is :folder { return @add(marker) }

  // A file that can't be read can't be watched, and its folder's watch will do.
  watcher = try @watcher
  if Watch.add(watcher, marker) is :ok(id) { id } else { none }
}

// Waits for at most `time`, until something happens that calls for a check. Even if `time` is zero,
// the news has all that was reported before this call. If it's canceled, the rest stays queued.
pub fn Watches.wait(edit self, time: Duration) -> News {
  claim every Watches.read(_, _) returned changes {
    if changes.any(change => change.kind is :events_lost) { result.lost_events }
  }

  end = Clock.monotonic() + time
  var news = News {}, overtime_events = 0
  while overtime_events < max_events_at_once and not tasks.is_canceled() {
    time_left = if news.needs_check { 0s } else { max(end - Clock.monotonic(), 0s) }
    changes = @read(time_left)
    for change in changes {
      news.add(change, @routes)
      news.add(change, @earlier_routes)
    }

    if time_left > 0s { continue }
    if changes.is_empty() { break }
    overtime_events += changes.size
  }

  for _, folder in @unwatched {
    if not folder.snapshot.is_current() { news.rerouted.add_all(folder.parts) }
  }

  for part, snapshot in @unwatched_markers {
    if not snapshot.is_current() { news.touched.add(part) }
  }

  @unwatched.clear()
  @unwatched_markers.clear()
  @earlier_routes.clear()
  news
}

// Returns no changes if there are none within `time`.
fn Watches.read(edit self, time: Duration) -> List<unix.Change> {
  // A watcher that breaks takes its queued events with it, and that's never passed off as quiet.
  claim if Watch.read returned :failed(_) or Watch.read returned :malformed {
    any change in result { change.kind is :events_lost }
  }

  watcher = @watcher else {
    _ = tasks.sleep(time)
    return []
  }

  // A time limit that has passed would skip the read. This way it always gets what's queued.
  match tasks.cancel_when(() => Watch.read(watcher), () => { _ = tasks.sleep(time) }) {
    :ok(changes) => changes
    :canceled | :timed_out => []
    :failed(_) | :malformed => {
      self = Watches {}  // The next `follow` starts again.
      [unix.Change { id: -1, kind: :events_lost }]
    }
  }
}

spec fn interests_in(change: unix.Change, routes: Routes) -> [Interest] {
  names = routes.get(change.id) else return []
  names.get(system.decode_file_name(change.name)) else []
}

// Whether the news says all that this event means for one part that depends on its name.
spec fn reports(news: News, kind: unix.ChangeKind, interest: Interest) -> Bool {
  match kind {
    :removed | :moved_away => news.needs_check and news.seen_gone.has(interest.part)
    :created | :moved_here => news.needs_check
      and (not interest.is_last or news.seen_present.has(interest.part))
      and (not (interest.is_last and kind is :created) or news.seen_new.has(interest.part))
      and (interest.is_log or news.rerouted.has(interest.part))
    :written | :closed_after_write | :metadata_changed if interest.is_marker and interest.is_last =>
      news.needs_check and news.touched.has(interest.part)
    :written | :closed_after_write => news.needs_check or not (interest.is_log and interest.is_last)
    else => news.needs_check
  }
}

spec fn includes(news: News, earlier: News) -> Bool {
  (news.needs_check or not earlier.needs_check)
    and (news.lost_events or not earlier.lost_events)
    and news.seen_present.has_all(earlier.seen_present)
    and news.seen_gone.has_all(earlier.seen_gone)
    and news.seen_new.has_all(earlier.seen_new)
    and news.rerouted.has_all(earlier.rerouted)
    and news.touched.has_all(earlier.touched)
}

fn News.add(edit self, change: unix.Change, routes: Routes) {
  claim if change.kind is :events_lost { @lost_events and @needs_check }
  claim if routes.has(change.id) and change.name.is_empty() { @needs_check }
  claim every interest in interests_in(change, routes) { reports(self, change.kind, interest) }

  // A later event never cancels an earlier one, as a removal would a creation.
  claim includes(self, old self)

  if change.kind is :events_lost {
    @lost_events = true
    @needs_check = true
  }

  names = routes.get(change.id) else return

  // The folder itself has been moved, unmounted or given other permissions.
  if change.name.is_empty() { @needs_check = true }

  // A folder's time changes with its names.
  if change.kind is :created | :removed | :moved_away | :moved_here
      and names.get("") is some(markers) {
    for marker in markers { @touched.add(marker.part) }
    @needs_check = true
  }

  interests = names.get(system.decode_file_name(change.name)) else return
  for interest in interests {
    match change.kind {
      :written | :closed_after_write | :metadata_changed
        if interest.is_marker and interest.is_last => @touched.add(interest.part)
      :written | :closed_after_write => {
        if not (interest.is_log and interest.is_last) { continue }
        @has_log_writes = true
      }
      :removed | :moved_away => @seen_gone.add(interest.part)
      // A rename over a name leaves no gap, so replacing a file or a link that way isn't a lapse.
      :created | :moved_here => {
        if interest.is_last { @seen_present.add(interest.part) }
        if not interest.is_log { @rerouted.add(interest.part) }
      }
      :metadata_changed | :watch_ended | :events_lost | :unreadable => {}
    }

    if interest.is_last
        and change.kind is :created | :removed
        and @seen_present.has(interest.part) {
      @seen_new.add(interest.part)
    }

    if interest.is_log or interest.is_marker {
      edit so_far = @arrivals.get_or_insert(interest.part, :unheard)
      so_far = so_far.then(arrival_by(change.kind, interest.is_last))
    }

    @needs_check = true
  }
}

table arrival_by(kind: unix.ChangeKind, is_last: Bool) -> Arrival {
  :moved_here             | true  => :renamed
  :created                | true  => :created
  :removed                | true  => :after_removal
  :removed or :moved_away | false => :in_new_folder
  _                       | _     => :unheard
}

// Keeps an inotify watch on each folder on the way to each file, or a snapshot if it can't.
//
// Every ancestor is watched and not only the nearest, because Linux says nothing to the watches
// below a folder when that folder is renamed, or when a link above them is repointed.
import file_details
import system { FsError }
import unix
import ./condition { Part }
import ./interests { Interest, Routes, Routing, Watched }
import ./news { News }
import ./route
import ./unwatched { Snapshot }

// A folder that has no watch, and the parts other than `gains` whose paths lead through it.
type Unwatched { snapshot: Snapshot, parts: Set<Size> = Set() }

pub type Watches {
  pub readonly watcher: unix.Watcher? = none,
  pub readonly routing: Routing = Routing {},
  // These are by their paths, and cover the time from a `follow` until `drop_snapshots`.
  unwatched: Map<Text, Unwatched> = Map(),
  // The same for the markers that may have no watch at all, by their parts.
  unwatched_markers: Map<Size, Snapshot> = Map(),
  // Why some folder isn't watched, such as that the user has run out of watches.
  pub readonly problem: FsError? = none,
}

pub fn Watches.new() -> Watches { Watches {} }

// Moves the watches to the folders that the parts' paths now lead through. Call this before looking
// at the files, so that nothing can change unseen between the look and the watch.
pub fn Watches.follow(edit self, parts: [Part]) {
  @problem = none
  if @watcher is none {
    match Watch.open() {
      :ok(opened) => @watcher = opened
      :failed(reason) => @problem = reason
    }
  }

  // If a folder is replaced after it has been added, the one above it reports that.
  var routes: Routes = Map(), ids = Map<Text, Int?>()
  for index, part in parts {
    path = part.path else continue
    is_log = part.question is :gains(_)
    is_marker = part.question is :fresh
    route.walk(path, part.question is not :absent, step => {
      folder = system.any_path(step.folder)
      if ids.get_or_insert_by(step.folder, () => @add(folder)) is some(id) {
        interest = Interest { part: index, step, is_log, is_marker }
        routes.get_or_insert(id, Watched {}).names.get_or_insert(step.name, []).push(interest)
      } else if not is_log {
        edit entry = @unwatched.get_or_insert_by(step.folder, () => Unwatched {
          snapshot: Snapshot.of(folder),
        })

        entry.parts.add(index)
      }
    })

    if not is_marker { continue }
    marker = system.any_path(path)
    if @add_marker(marker) is some(id) {
      routes.get_or_insert(id, Watched {}).markers.push(index)
    } else if @problem is not none {
      @unwatched_markers[index] = Snapshot.of(marker)
    }
  }

  watcher = @watcher else return

  // This fails if the folder has been removed, which ends its watch anyway.
  for id, _ in @routing.latest {
    if not routes.has(id) { _ = Watch.remove(watcher, id) }
  }

  @routing.move_on(routes)
}

// Returns the id of the folder's watch, if it can have one. Adding a folder again is harmless, and
// its path may lead to another folder by now.
fn Watches.add(edit self, folder: Path) -> Int? {
  watcher = try @watcher
  match Watch.add(watcher, folder) {
    :ok(id) => return id
    :failed(:missing) => {}  // It has just gone, which the folder above it will report.
    :failed(reason) => @problem = reason
  }

  none
}

// The watch on a marker's folder misses a touch through another hard link, and the names that come
// and go inside a marker that's a folder.
fn Watches.add_marker(edit self, marker: Path) -> Int? {
  // The probe meets the same failure, and reports it.
  found = try (file_details.metadata(marker, follow: true) catch _ { none })
  if found.kind is :folder { return @add(marker) }

  // A file that can't be read can't be watched, and its folder's watch will do.
  watcher = try @watcher
  if Watch.add(watcher, marker) is :ok(id) { id } else { none }
}

// Removes a watch until the next `follow`. Its routes stay, for the events that it has queued.
pub fn Watches.suspend(self, id: Int) {
  // This fails if the watch has ended already.
  if @watcher is some(watcher) { _ = Watch.remove(watcher, id) }
}

// Call this once the events that were queued under them have been read.
pub fn Watches.drop_earlier_routes(edit self) { @routing.earlier.clear() }

// Adds what the snapshots show to have changed where there's no watch.
pub fn Watches.add_unwatched_changes(self, edit news: News) {
  for _, folder in @unwatched {
    if not folder.snapshot.is_current() { news.rerouted.add_all(folder.parts) }
  }

  for part, snapshot in @unwatched_markers {
    if not snapshot.is_current() { news.touched.add(part) }
  }
}

pub fn Watches.drop_snapshots(edit self) {
  @unwatched.clear()
  @unwatched_markers.clear()
}

// Says which parts of the condition depend on each name in a watched folder.
import system
import unix
import ./route { Step }

// A part of the condition whose path takes this step.
pub data Interest { part: Size, step: Step, is_log: Bool, is_marker: Bool }

// What depends on one watched folder or file. `markers` has the `fresh` parts whose marker it is.
pub data Watched { names: Map<Text, List<Interest>> = Map(), markers: List<Size> = [] }

// These are by the watches' ids.
pub type Routes = Map<Int, Watched>

// The latest routes, and those that they replaced, which events that are still queued may be about.
pub data Routing { latest: Routes = Map(), earlier: List<Routes> = [] }

pub fn Routing.move_on(edit self, take routes: Routes) {
  @earlier.push(replace(edit @latest, routes))
}

pub fn Routing.watch_ids(self) -> Set<Int> {
  Set.of(@latest.keys() + @earlier.flat_map(routes => routes.keys()))
}

pub fn Routing.interests_at(self, id: Int) -> List<Interest> {
  var found = List<Interest>()
  if @latest.get(id) is some(watched) { found.append(watched.names.values().flatten()) }
  for routes in @earlier {
    if routes.get(id) is some(watched) { found.append(watched.names.values().flatten()) }
  }

  found
}

// The parts whose markers have watches of their own.
pub fn Routing.markers(self) -> Set<Size> {
  var parts = Set<Size>()
  for _, watched in @latest { parts.extend(watched.markers) }
  for routes in @earlier {
    for _, watched in routes { parts.extend(watched.markers) }
  }

  parts
}

pub fn Routing.is_redirected_by(self, change: unix.Change) -> Bool {
  not redirected_by(change, @latest).is_empty() or @was_redirected_by(change)
}

// The same for just the earlier routes.
pub fn Routing.was_redirected_by(self, change: unix.Change) -> Bool {
  @earlier.any(routes => not redirected_by(change, routes).is_empty())
}

pub fn changes_name(change: unix.Change) -> Bool {
  change.kind is :created | :removed | :moved_away | :moved_here
}

// The interests in a name that this event has made, removed or given to something else.
pub fn redirected_by(change: unix.Change, routes: Routes) -> [Interest] {
  if not changes_name(change) { return [] }
  watched = routes.get(change.id) else return []
  watched.names.get(system.decode_file_name(change.name)) else []
}

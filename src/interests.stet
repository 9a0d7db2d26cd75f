// Says which parts of the condition depend on each name in a watched folder.
import system
import unix
import ./route { Step }

// A part of the condition whose path takes this step.
pub data Interest { part: Size, step: Step, is_log: Bool, is_marker: Bool }

// What depends on one watched folder or file. `markers` has the `fresh` parts whose marker it is.
pub data Watched { names: Map<Text, List<Interest>> = Map(), markers: List<Size> = [] }

// These are by the watches' ids.
pub type Routes = Map<Int, Watched>

pub fn changes_name(change: unix.Change) -> Bool {
  change.kind is :created | :removed | :moved_away | :moved_here
}

pub fn redirects_any(change: unix.Change, routes: [Routes]) -> Bool {
  routes.any(one => not redirected_by(change, one).is_empty())
}

// The interests in a name that this event has made, removed or given to something else.
pub fn redirected_by(change: unix.Change, routes: Routes) -> [Interest] {
  if not changes_name(change) { return [] }
  watched = routes.get(change.id) else return []
  watched.names.get(system.decode_file_name(change.name)) else []
}

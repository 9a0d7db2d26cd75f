// Says which parts of the condition depend on each name in a watched folder.
import system
import unix
import ./route { Step }

// A part of the condition that depends on some name. It has no step if it's in a marker itself.
pub data Interest { part: Size, step: Step?, is_last: Bool, is_log: Bool, is_marker: Bool }

// The watched folders' ids, and the interests in each name in them. A marker is watched too, and
// the interests in it have the empty name.
pub type Routes = Map<Int, Map<Text, List<Interest>>>

pub fn changes_name(change: unix.Change) -> Bool {
  change.kind is :created | :removed | :moved_away | :moved_here
}

pub fn redirects_any(change: unix.Change, routes: [Routes]) -> Bool {
  routes.any(one => not redirected_by(change, one).is_empty())
}

// The interests in a name that this event has made, removed or given to something else.
pub fn redirected_by(change: unix.Change, routes: Routes) -> [Interest] {
  if not changes_name(change) { return [] }
  names = routes.get(change.id) else return []
  names.get(system.decode_file_name(change.name)) else []
}

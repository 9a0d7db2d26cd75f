// Works out which events were about a path when they happened. After a link is repointed, the
// folders that it led to are still watched for a while, and what happens there says nothing of it.
//
// No event says where a link led. But if the path is walked again, it has led that way since the
// last change to a name on the way, which is its turn.
import system
import unix
import ./watches { Interest, Routes }

// Each part's turn, as a position in a list of events.
pub type Turns { at: Map<Size, Size> = Map() }

pub fn Turns.new() -> Turns { Turns {} }

// `routes` were found after all of these events, and replaced the `earlier` ones.
pub fn Turns.find(changes: [unix.Change], routes: Routes, earlier: [Routes]) -> Turns {
  var turns = Turns {}
  for index, change in changes {
    // Unlike a link, a folder that's only on the new way can't have led back to the old one.
    if change.is_folder and not redirects_any(change, earlier) { continue }
    for interest in redirected_by(change, routes) { turns.at[interest.part] = index }
  }

  turns
}

// These events may have come after the routes were found. A path that they changed has no turn.
pub fn Turns.overtake(edit self, later: [unix.Change], routes: Routes) {
  for change in later {
    for interest in redirected_by(change, routes) { _ = @at.swap_remove(interest.part) }
  }
}

// What applies of routes that were found before the turns, to the event at `index`.
pub fn Turns.up_to(self, index: Size, change: unix.Change, routes: Routes) -> Routes {
  narrow(routes, change, interest => @at.get(interest.part) is not some(turn) or index <= turn)
}

// The same for the routes that were found after them.
pub fn Turns.onward(self, index: Size, change: unix.Change, routes: Routes) -> Routes {
  narrow(routes, change, interest => @at.get(interest.part) is not some(turn) or index >= turn)
}

// The part of the routes that an event can bear on, with just the interests that apply.
fn narrow(routes: Routes, change: unix.Change, applies: fn(Interest) -> Bool) -> Routes {
  names = routes.get(change.id) else return Map()
  var kept = Map<Text, List<Interest>>()
  for name in ["", system.decode_file_name(change.name)] {
    if names.get(name) is some(interests) { kept[name] = interests.filter(applies) }
  }

  Map.of_pairs([(change.id, kept)])
}

pub fn changes_name(change: unix.Change) -> Bool {
  change.kind is :created | :removed | :moved_away | :moved_here
}

pub fn redirects_any(change: unix.Change, routes: [Routes]) -> Bool {
  routes.any(one => not redirected_by(change, one).is_empty())
}

// The interests in a name that this event has made, removed or given to something else.
pub fn redirected_by(change: unix.Change, routes: Routes) -> [Interest] {
  if not changes_name(change) { return [] }
  names = routes.get(change.id) else return []
  names.get(system.decode_file_name(change.name)) else []
}

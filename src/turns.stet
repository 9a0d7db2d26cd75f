// Works out which events were about a path when they happened. After a link is repointed, the
// folders that it led to are still watched for a while, and what happens there says nothing of it.
//
// No event says where a link led. But if the path is walked again, it has led that way since the
// last change to a name on the way, which is its turn.
import file_details
import system
import unix
import ./condition { Part }
import ./interests { Interest, Routes, Routing, Watched, redirected_by }
import ./news { News }

// The positions are those in a list of events.
pub type Turns {
  // The position of each part's turn.
  at: Map<Size, Size> = Map(),
  // By position, the parts whose paths got their last names then, and still don't exist. No later
  // event changed those paths.
  dead_ends: Map<Size, Set<Size>> = Map(),
}

pub fn Turns.new() -> Turns { Turns {} }

// The latest routes were found after all of these events.
pub fn Turns.find(parts: [Part], changes: [unix.Change], routing: Routing) -> Turns {
  var turns = Turns {}, last_changes = Map<Size, (Size, Interest)>()
  for index, change in changes {
    // Unlike a link, a folder that's only on the new way can't have led back to the old one.
    is_turn = not change.is_folder or routing.was_redirected_by(change)
    for interest in redirected_by(change, routing.latest) {
      if is_turn { turns.at[interest.part] = index }
      last_changes[interest.part] = (index, interest)
    }
  }

  for part, (index, interest) in last_changes {
    if changes[index].kind is :created | :moved_here
        and (is_dead_end(parts[part], interest) catch _ { false }) {
      turns.dead_ends.get_or_insert(index, Set()).add(part)
    }
  }

  turns
}

// Whether the path's last name is there and yet the path doesn't exist, as with a broken link.
fn is_dead_end(part: Part, interest: Interest) -> Bool {
  if interest.is_log or not interest.step.is_last { return false }
  path = part.path else panic("a part that's watched has a path")
  file_details.metadata(system.any_path(interest.step.path()), follow: false) is not none
    and file_details.metadata(system.any_path(path), follow: part.question is not :absent) is none
}

// These events may have come after the routes were found. A path that they changed has no turn.
pub fn Turns.overtake(edit self, later: [unix.Change], routes: Routes) {
  var overtaken = Set<Size>()
  for change in later {
    for interest in redirected_by(change, routes) { overtaken.add(interest.part) }
  }

  @at.retain((part, _) => not overtaken.has(part))
  for _, edit parts in @dead_ends { parts.retain(part => not overtaken.has(part)) }
}

// Records each event for the parts whose paths led to its name at the time. The earlier routes
// apply up to a part's turn, and the latest from then on.
pub fn Turns.add_events(self, changes: [unix.Change], routing: Routing, edit news: News) {
  for index, change in changes {
    dead_ends = @dead_ends.get(index) else Set()
    for routes in routing.earlier {
      news.add(change, @narrow(change, routes, turn => index <= turn), dead_ends)
    }

    news.add(change, @narrow(change, routing.latest, turn => index >= turn), dead_ends)
  }
}

// What an event can bear on of the routes, with just the parts for whose turns they apply.
fn Turns.narrow(self, change: unix.Change, routes: Routes, applies: fn(Size) -> Bool) -> Routes {
  watched = routes.get(change.id) else return Map()
  markers = watched.markers.filter(part => @at.get(part) is not some(turn) or applies(turn))
  var kept = Watched { markers }
  name = system.decode_file_name(change.name)
  if watched.names.get(name) is some(interests) {
    kept.names[name] =
      interests.filter(interest => @at.get(interest.part) is not some(turn) or applies(turn))
  }

  Map.of_pairs([(change.id, kept)])
}

// Works out which events were about a path when they happened. After a link is repointed, the
// folders that it led to are still watched for a while, and what happens there says nothing of it.
//
// No event says where a link led. But if the path is walked again, it has led that way since the
// last change to a name on the way, which is its turn.
import file_details
import system
import unix
import ./condition { Part }
import ./interests { Interest, Routes, redirected_by, redirects_any }

// These are positions in a list of events, by part.
pub type Turns {
  at: Map<Size, Size> = Map(),
  // The last change to the path, if that gave it its last name and it still doesn't exist.
  dead_ends: Map<Size, Size> = Map(),
}

pub fn Turns.new() -> Turns { Turns {} }

// `routes` were found after all of these events, and replaced the `earlier` ones.
pub fn Turns.find(
  parts: [Part],
  changes: [unix.Change],
  routes: Routes,
  earlier: [Routes],
) -> Turns {
  var turns = Turns {}, last_changes = Map<Size, (Size, Interest)>()
  for index, change in changes {
    // Unlike a link, a folder that's only on the new way can't have led back to the old one.
    is_turn = not change.is_folder or redirects_any(change, earlier)
    for interest in redirected_by(change, routes) {
      if is_turn { turns.at[interest.part] = index }
      last_changes[interest.part] = (index, interest)
    }
  }

  for part, (index, interest) in last_changes {
    if changes[index].kind is :created | :moved_here
        and (is_dead_end(parts[part], interest) catch _ { false }) {
      turns.dead_ends[part] = index
    }
  }

  turns
}

// Whether the path's last name is there and yet the path doesn't exist, as with a broken link.
fn is_dead_end(part: Part, interest: Interest) -> Bool {
  if interest.is_log or not interest.is_last { return false }
  path = part.path else panic("a part that's watched has a path")
  step = interest.step else panic("a name is a step")
  file_details.metadata(system.any_path(step.path()), follow: false) is not none
    and file_details.metadata(system.any_path(path), follow: part.question is not :absent) is none
}

// These events may have come after the routes were found. A path that they changed has no turn.
pub fn Turns.overtake(edit self, later: [unix.Change], routes: Routes) {
  for change in later {
    for interest in redirected_by(change, routes) {
      _ = @at.swap_remove(interest.part)
      _ = @dead_ends.swap_remove(interest.part)
    }
  }
}

// What applies of routes that were found before the turns, to the event at `index`.
pub fn Turns.up_to(self, index: Size, change: unix.Change, routes: Routes) -> Routes {
  @narrow(index, change, routes, turn => index <= turn)
}

// The same for the routes that were found after them.
pub fn Turns.onward(self, index: Size, change: unix.Change, routes: Routes) -> Routes {
  @narrow(index, change, routes, turn => index >= turn)
}

// The part of the routes that an event can bear on, with just the interests that apply.
fn Turns.narrow(
  self,
  index: Size,
  change: unix.Change,
  routes: Routes,
  applies: fn(Size) -> Bool,
) -> Routes {
  names = routes.get(change.id) else return Map()
  var kept = Map<Text, List<Interest>>()
  for name in Set.of(["", system.decode_file_name(change.name)]) {
    interests = names.get(name) else continue
    kept[name] = interests
      .filter(interest => @at.get(interest.part) is not some(turn) or applies(turn))
      .map(interest => Interest {
        ..interest,
        // At a dead end, the name being there isn't all that the path needs.
        is_last: interest.is_last and @dead_ends.get(interest.part) != index,
      })
  }

  Map.of_pairs([(change.id, kept)])
}

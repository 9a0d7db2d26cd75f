// Says whether a link or a moved folder brought the path to a log. Such a log may be a copy of an
// earlier one, or an edit of it, and no watch was there to see it made. So it's screened for the
// old lines of every log that the path has led to.
import file_details
import io
import system
import ./mentions { OldLines }
import ./open_files { Identity, identity_of }
import ./route { Place, Step }

// The last thing that the watches saw take a name on the path, other than a rename onto its last.
pub type Lead =
  | unheard
  | switched    // A link or a folder was renamed into place, or may have been.
  | made(Step)  // This name was created.

pub type Switches {
  // The old lines of every log that has left or been rewritten.
  pub readonly old_lines: OldLines = OldLines.empty(),
  // The files that were all new when they left. They aren't screened again if they come back.
  cleared: Set<Identity> = Set(),
  // Where the path led when a look last settled what's at its end, and what has been heard since.
  places: List<Place> = [],
  lead: Lead = :unheard,
}

pub fn Switches.new() -> Switches { Switches {} }

// No switch so far has brought the next file that's found at these places.
pub fn Switches.settle(edit self, places: [Place]) {
  @places = places
  @lead = :unheard
}

pub fn Switches.hear(edit self, lead: Lead) {
  if lead is not :unheard { @lead = lead }
}

pub fn Switches.remember(edit self, old_lines: OldLines) { @old_lines.add_all(old_lines) }

// For a file that's all new, as it leaves.
pub fn Switches.clear_file(edit self, file: io.File) {
  if (identity_of(file) catch _ { none }) is some(identity) { @cleared.add(identity) }
}

pub fn Switches.knows_old_line(self) -> Bool { not @old_lines.known.is_empty() }

// Whether this file, which has just been found, may have an earlier log's old line.
pub fn Switches.may_repeat_in(self, file: io.File) -> Bool {
  @knows_old_line() and not (identity_of(file) is some(identity) and @cleared.has(identity))
}

// Whether a switch may have brought an old line to `places`, which are where the path leads now.
pub fn Switches.needs_screening(self, path: Str, places: [Place]) -> Bool {
  @knows_old_line() and match @lead {
    :unheard => places.last() is some(place) and not @places.has(place)
    :switched => true
    :made(step) => not is_made_from(step, path)
  }
}

// Whether the path goes on from a name that was created by no link and no moved folder.
fn is_made_from(first: Step, path: Str) -> Bool {
  var steps = List<Step>()
  route.walk(path, follows_last_link: true, visit: step => steps.push(step))
  start = steps.find(first) else return false
  for step in steps[start..] {
    found = file_details.metadata(system.any_path(step.path()), follow: false) else return false

    // A new folder's own folders may come before its watch does. A move alters just one of their
    // times, where making the log in them sets both.
    has_two_times = found.changed.moment() != found.modified.moment()
    may_be_moved = found.kind is :folder and step != first and has_two_times
    if found.kind is :link or may_be_moved { return false }
  }

  true
}

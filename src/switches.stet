// Says whether a link or a moved folder brought the path to a log. Such a log may be a copy of an
// earlier one, or an edit of it, and no watch was there to see it made.
import file_details
import system
import ./route { Place, Step }

// The last thing that the watches saw take a name on the path, other than a rename onto its last.
pub type Lead =
  | unheard
  | switched    // A link or a folder was renamed into place, or may have been.
  | made(Step)  // This name was created.

// Where the path led when a look last settled what's at its end, and what has been heard since.
pub type Approach { places: List<Place>, lead: Lead = :unheard }

pub fn Approach.from(places: [Place]) -> Approach { Approach { places } }

pub fn Approach.hear(edit self, lead: Lead) {
  if lead is not :unheard { @lead = lead }
}

// `places` are where the path leads now.
pub fn Approach.is_by_switch(self, path: Str, places: [Place]) -> Bool {
  match @lead {
    :unheard => places.last() is some(place) and not @places.has(place)
    :switched => true
    :made(step) => not is_made_from(step, path)
  }
}

// Whether the path goes on from a name that was created by no link and no moved folder.
fn is_made_from(first: Step, path: Str) -> Bool {
  var steps = List<Step>()
  route.walk(path, follows_last_link: true, visit: step => steps.push(step))
  start = steps.find(first) else return false
  for step in steps[start..] {
    found = file_details.metadata(system.any_path(step.path()), follow: false) else return false

    // A new folder's own folders may come before its watch does. A move alters just one of their
    // times, where making the log in them sets both.
    has_two_times = found.changed.moment() != found.modified.moment()
    may_be_moved = found.kind is :folder and step != first and has_two_times
    if found.kind is :link or may_be_moved { return false }
  }

  true
}

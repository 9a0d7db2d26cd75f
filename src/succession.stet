// Works out how a file came to have a log's name, and which earlier log it may be a copy of.
//
// A look can find a file before the watches say how it came. So one that may be a copy is presumed
// to be, which makes no old text new. If the news then overturns that, the next look starts again.
// In the same way, a fresh one is presumed to have come by a switch until the next look has judged.
import io
import ./arrival { Arrival }
import ./cursors { Bookmark, Cursor }
import ./open_files { has_lost_name, is_younger, was_short_lived }
import ./route { Place }
import ./unwatched { is_folder_quiet }

// A log with old text that had the name. It has no bookmark if it could never be read. `guess` is
// how the next file is taken to have come if no watch says.
pub data Predecessor { bookmark: Bookmark?, guess: Arrival = :unclear, has_lost_name: Bool = false }

// A file that has had the name. `displaced` is the log that was renamed away before it was made. A
// writer can make one between an editor's two renames, so a copy of that log may still be on its
// way.
pub data OpenLog { cursor: Cursor, displaced: Predecessor? = none }

// For a file that has left the name. It's none if that was all new, since a copy would be too.
fn OpenLog.as_predecessor(self) -> Predecessor? {
  if @displaced is not none and was_short_lived(@cursor.file) { return @displaced }
  if @cursor.is_all_new { return none }
  Predecessor { bookmark: @cursor.bookmark(), has_lost_name: has_lost_name(@cursor.file) }
}

pub type Presumption = copy_of(Predecessor) | came_by_switch

type State =
  | settled
  | left_by(Predecessor)  // This log has left the name, and no other has been opened there yet.
  | awaiting_news(Presumption)
  | overturned(Presumption)

pub type Succession {
  // Where the name and its links led when the log was last found there.
  pub readonly places: List<Place> = [],
  pub readonly may_have_moved: Bool = true,
  // What the watches have said since then.
  arrival: Arrival = :unheard,
  state: State = :settled,
}

pub fn Succession.new() -> Succession { Succession {} }

// Another file has been found at the name.
pub fn Succession.move_to(edit self, places: [Place]) { @places = places }

// The same file has been found there again.
pub fn Succession.confirm(edit self, places: [Place]) {
  @places = places
  @may_have_moved = false
}

pub fn Succession.note_path_change(edit self) { @may_have_moved = true }

pub fn Succession.settle(edit self) {
  @arrival = :unheard
  @state = :settled
}

pub fn Succession.presume(edit self, take presumption: Presumption) {
  @state = :awaiting_news(presumption)
}

pub fn Succession.is_presuming(self) -> Bool { @state is :awaiting_news(_) | :overturned(_) }

pub fn Succession.overturned(self) -> read Presumption? {
  if @state is :overturned(presumption) { presumption } else { none }
}

pub fn Succession.hear(edit self, arrival: Arrival) {
  @arrival = @arrival.then(arrival)
  :awaiting_news(presumption) = @state else return
  is_borne_out = presumption is :copy_of(_) and @likely_arrival() is :renamed

  // The arrival is kept either way, since the news may have told of the next copy too.
  @state = if is_borne_out { :settled } else { :overturned(presumption) }
}

pub fn Succession.likely_arrival(self) -> Arrival {
  if @arrival is :unheard and @predecessor() is some(last) { last.guess } else { @arrival }
}

// Whether the watches have ruled out that the next file is an editor's copy.
pub fn Succession.is_surely_fresh(self) -> Bool {
  @arrival is :created | :in_new_folder | :after_removal
}

// The log that has left the name, until it's settled whether the next file is a copy of it.
fn Succession.predecessor(self) -> read Predecessor? {
  match @state {
    :left_by(last) | :awaiting_news(:copy_of(last)) | :overturned(:copy_of(last)) => last
    :settled | :awaiting_news(:came_by_switch) | :overturned(:came_by_switch) => none
  }
}

// The name leads nowhere. `current` is the file that had it at the last look, if any did.
pub fn Succession.note_vacancy(edit self, path: Str, current: OpenLog?) {
  if @state is not :left_by(_) {
    gone: Predecessor? = if @predecessor() is some(last) { last } else { current?.as_predecessor() }
    @state = if gone is some(last) { :left_by(last) } else { :settled }
  }

  // While the folder is busy, this may be the gap in a second edit, which has replaced the backup.
  if edit @state is :left_by(last) and last.has_lost_name and is_folder_quiet(path) {
    last.guess = :after_removal
  }
}

// A file that can't be read has been found at these places.
pub fn Succession.note_unreadable(edit self, places: [Place]) {
  // A file that's somewhere else is no more a copy than one that follows a removal.
  if @is_elsewhere(places) { @arrival = :after_removal }
  @places = places
}

// Such a file has left the name, and had text.
pub fn Succession.note_unread_departure(edit self) {
  @state = :left_by(Predecessor { bookmark: none })
}

// An editor's copy takes the very name that the log had, or that a link to it had.
fn Succession.is_elsewhere(self, places: [Place]) -> Bool {
  places.last() is some(place) and not @places.has(place)
}

// The log whose old text may have been copied into a file that has been found at these places.
pub fn Succession.possible_original(
  self,
  file: io.File,
  places: [Place],
  current: OpenLog?,
) -> Predecessor? {
  if @is_elsewhere(places) { return none }
  if @predecessor() is some(gone) { return gone }
  last = try current

  // A file that's as old as the last one isn't a copy of it.
  if last.displaced is not none and not is_younger(file, last.cursor.file) { return last.displaced }
  var original = try last.as_predecessor()
  has_replaced_link = places.last() != @places.last()
  if original.has_lost_name or has_replaced_link { original.guess = :renamed }
  original
}

// Follows a log by its name, and says whether a phrase has been written to it since the start.
import file_details
import io
import system
import ./arrival { Arrival }
import ./blackout { Blackout }
import ./cursors { Bookmark, Cursor }
import ./open_files {
  has_lost_name, is_same_file, is_unlinked, is_younger, leads_to, open_if_present, was_short_lived,
}
import ./origins { Origins }
import ./route { Place, places_of }
import ./search { Phrase }
import ./switches { Lead, Switches }
import ./unwatched { is_folder_quiet }

// `behind` means that time ran out before all of the new text had been searched. `unsure` means
// that the phrase may have been written while the log couldn't be read, or in a rewrite.
pub type Progress = gained | not_gained | behind | unsure

pub type Follower {
  path: Text,
  phrase: Phrase,
  origins: Origins,
  blackout: Blackout,
  switches: Switches = Switches.new(),
  current: OpenLog? = none,
  // Files with old text that have left the name, and may come back. They're kept open, since
  // otherwise their inodes could be given to a new log.
  set_aside: List<OpenLog> = [],
  has_gained: Bool = false,
  // Where the name and its links led when the log was last found there.
  places: List<Place> = [],
  may_have_moved: Bool = true,
  // What the watches have said since then.
  arrival: Arrival = :unheard,
  // The log that has left the name, until it's settled whether the next file is a copy of it.
  predecessor: Predecessor? = none,
  presumption: Presumption = :settled,
}
  claim every method {
    if old @has_gained { @has_gained }
  }
  claim every method {
    if old @blackout.may_have_missed { @blackout.may_have_missed }
  }

// A look can find a file before the watches say how it came. So one that may be a copy is presumed
// to be, which makes no old text new. If the news then overturns that, the next look starts again.
// In the same way, a fresh one is presumed to have come by a switch until the next look has judged.
type Presumption = settled | awaiting_news | overturned

// A log with old text that had the name. It has no bookmark if it could never be read. `guess` is
// how the next file is taken to have come if no watch says.
type Predecessor { bookmark: Bookmark?, guess: Arrival = :unclear, has_lost_name: Bool = false }

// A file that has had the name. `displaced` is the log that was renamed away before it was made. A
// writer can make one between an editor's two renames, so a copy of that log may still be on its
// way.
type OpenLog { cursor: Cursor, displaced: Predecessor? = none }

// For a file that has left the name. It's none if that was all new, since a copy would be too.
fn OpenLog.as_predecessor(self) -> Predecessor? {
  if @displaced is not none and was_short_lived(@cursor.file) { return @displaced }
  if @cursor.is_all_new { return none }
  Predecessor { bookmark: @cursor.bookmark(), has_lost_name: has_lost_name(@cursor.file) }
}

// Marks the end of the log, if there is one yet. It reads nothing, so that a slow disk doesn't
// delay the next log's mark and make some of its new text old.
pub fn Follower.start(path: Str, phrase: Phrase) -> Follower {
  origins = Origins.start()
  var follower = Follower {
    path,
    phrase,
    origins,
    blackout: Blackout.new(origins.earliest_stamp()),
  }

  // Every `check` tries again, and reports a failure that lasts.
  follower.mark_end() catch _ { follower.note_unreadable(is_original: true) }
  follower
}

fn Follower.mark_end(edit self) {
  @places = places_of(@path)
  @switches.settle(@places)
  file = open_if_present(@name()) else return
  size = file.size()
  @current = OpenLog { cursor: Cursor.at(file, size, @phrase) }
}

pub fn Follower.end_startup(edit self) { @origins.end_startup() }

// The operator named it on the command line.
fn Follower.name(self) -> Path { system.any_path(@path) }

// A file that isn't open may have its inode given to the next one, so a look can't tell.
pub fn Follower.note_removal(edit self) {
  if @blackout.unread is not none { @note_no_unread_file() }
}

// The same file may now be reached by other folders or links.
pub fn Follower.note_path_change(edit self) { @may_have_moved = true }

// Call this once the watches have reported all that happened before the last look.
pub fn Follower.hear(edit self, arrival: Arrival, lead: Lead = :unheard) {
  @arrival = @arrival.then(arrival)
  @switches.hear(lead)
  if @presumption is not :awaiting_news { return }
  if @predecessor is not none and @likely_arrival() is :renamed {
    // The arrival is kept, since the news may have told of the next copy too.
    @predecessor = none
    @presumption = :settled
  } else {
    @presumption = :overturned
  }
}

// Whether the last look may have taken new text for old. The next one puts that right.
pub fn Follower.is_misjudged(self) -> Bool { @presumption is :overturned }

fn Follower.likely_arrival(self) -> Arrival {
  if @arrival is :unheard and @predecessor is some(last) { last.guess } else { @arrival }
}

// The cursor's file is the log, and how it came no longer matters.
fn Follower.settle(edit self) {
  @arrival = :unheard
  @switches.settle(@places)
  @predecessor = none
  @presumption = :settled
}

// Searches what has been written since the last call. It stops at about `stop_at`.
pub fn Follower.check(edit self, stop_at: MonotonicTime) -> Progress {
  claim if old @has_gained { succeeds and result == :gained }
  claim if succeeds and result == :gained { @has_gained }
  claim if succeeds and result == :not_gained { not @blackout.may_have_missed }

  if @has_gained { return :gained }
  progress = @catch_up(stop_at)
  if progress is :not_gained and @blackout.may_have_missed { :unsure } else { progress }
}

fn Follower.catch_up(edit self, stop_at: MonotonicTime) -> Progress {
  named = open_if_present(@name()) catch e {
    @note_unreadable(is_original: false)

    // A file that's open can still be read, and may be emptied before its name can be opened again.
    if @read_on(stop_at) is :gained { return :gained }
    fail e
  }

  // This lets the disk free a file that has been removed, since it can't come back.
  @set_aside.retain(log => not is_unlinked(log.cursor.file))

  // The file that's open is finished first, since it may have been rotated just after a write.
  progress = @read_on(stop_at)
  if progress is not :not_gained { return progress }

  file = take named else {
    @note_vacancy()
    return :not_gained
  }

  is_followed = @current is some(log) and is_same_file(log.cursor.file, file)
  if not is_followed or @may_have_moved {
    // If a link has been repointed since the file was opened, these are some other file's places.
    places = places_of(@path)
    if places != @places and not leads_to(@name(), file) { return :behind }
    if not is_followed {
      @switch_to(file, places)
      return @read_on(stop_at)
    }

    @places = places
    @may_have_moved = false
  }

  @blackout.note_gone()
  if @presumption is :settled { @settle() }
  if not @is_misjudged() { return :not_gained }
  @judge_again(file)
  @read_on(stop_at)
}

fn Follower.note_vacancy(edit self) {
  if @predecessor is none and @current is some(last) { @predecessor = last.as_predecessor() }

  // While the folder is busy, this may be the gap in a second edit, which has replaced the backup.
  if edit @predecessor is some(last) and last.has_lost_name and is_folder_quiet(@path) {
    last.guess = :after_removal
  }

  @replace_current(none)
  @presumption = :settled
  @note_no_unread_file()

  // No switch so far has brought the file that comes to this empty name.
  if not @switches.knows_old_line() { return }
  places = places_of(@path)
  if file_details.metadata(@name(), follow: true) is none { @switches.settle(places) }
}

// If a file that couldn't be read had the name, it has gone.
fn Follower.note_no_unread_file(edit self) {
  if @blackout.unread is some(unread) and unread.last_seen.size > 0 {
    @settle()
    @predecessor = Predecessor { bookmark: none }
  }

  @blackout.note_gone()
}

// Finds out what it can of a log that couldn't be opened.
fn Follower.note_unreadable(edit self, is_original: Bool) {
  found = file_details.metadata(@name(), follow: true) catch _ { return @blackout.note_hidden() }
  file = found else return @note_no_unread_file()

  // A cursor keeps its own place, and a folder has no text.
  is_followed = @current is some(log)
    and (file_details.metadata_of(log.cursor.file).is_same_file(file) catch _ { false })
  if is_followed or file.kind is :folder {
    @note_no_unread_file()
  } else {
    @blackout.note_file(file, is_original)
    places = places_of(@path) catch _ { return }

    // A file that's somewhere else is no more a copy than one that follows a removal.
    if @is_elsewhere(places) { @arrival = :after_removal }
    @places = places
  }
}

fn Follower.switch_to(edit self, take file: io.File, places: [Place]) {
  has_new_stamps = @origins.is_new(file)
  returning = @set_aside.find_where(log => is_same_file(log.cursor.file, file))
  @remember_old_lines()
  may_have_old_line = @switches.may_repeat_in(file)

  // A new folder may get the inode of one that was removed, and so seem to be the same place.
  is_surely_fresh = @arrival is :created | :in_new_folder | :after_removal
  is_no_copy = may_have_old_line and is_surely_fresh and @switches.needs_screening(@path, places)
  original = if is_no_copy { none } else { @possible_original(file, places) }
  unread = @blackout.end(file_details.metadata_of(file))
  @places = places
  if returning is some(index) {
    @replace_current(@set_aside.remove(index))
  } else if unread.is_old or not has_new_stamps {
    @replace_cursor(Cursor.after_old_text(file, unread, @phrase))
  } else if original is some(last) {
    // An editor saves by renaming a copy onto the name, and the copy has the old text.
    @replace_cursor(match last.bookmark {
      some(bookmark) => Cursor.in_copy(file, bookmark)
      none => Cursor.after_old_text(file, unread, @phrase)
    })

    return @presume(last)
  } else if may_have_old_line {
    @replace_cursor(Cursor.screening(file, unread.old_size, @phrase, @switches.old_lines))
    return @presume(none)
  } else {
    @replace_cursor(Cursor.at_start(file, @phrase))
  }

  @settle()
}

// The cursor's file is taken for a copy of `original`, or else to have come by a switch.
fn Follower.presume(edit self, take original: Predecessor?) {
  @predecessor = original
  @presumption = :awaiting_news
}

// An editor's copy takes the very name that the log had, or that a link to it had.
fn Follower.is_elsewhere(self, places: [Place]) -> Bool {
  places.last() is some(place) and not @places.has(place)
}

// The log whose old text may have been copied into a file that has been found at these places.
fn Follower.possible_original(self, file: io.File, places: [Place]) -> Predecessor? {
  if @is_elsewhere(places) { return none }
  if @predecessor is not none { return @predecessor }
  last = try @current

  // A file that's as old as the last one isn't a copy of it.
  if last.displaced is not none and not is_younger(file, last.cursor.file) { return last.displaced }
  var original = try last.as_predecessor()
  has_replaced_link = places.last() != @places.last()
  if original.has_lost_name or has_replaced_link { original.guess = :renamed }
  original
}

// The news of the cursor's file is in, and hasn't shown it to be a copy.
fn Follower.judge_again(edit self, take file: io.File) {
  arrival = @likely_arrival()
  needs_screening = @switches.needs_screening(@path, @places)
  if @predecessor is none and needs_screening { return @settle() }  // It has been screened.

  edit log = @current else panic("a presumption is about an open file")
  if @predecessor is not none and arrival is :unclear and not log.cursor.old_lines.lack_phrase() {
    log.cursor.doubt_old_text()
  } else if needs_screening {
    size = file.size()
    log = OpenLog { cursor: Cursor.screening(file, size, @phrase, @switches.old_lines) }
  } else {
    log = OpenLog { cursor: Cursor.at_start(file, @phrase) }
  }

  if arrival is :created | :unclear { log.displaced = @predecessor }
  @settle()
}

fn Follower.replace_cursor(edit self, take cursor: Cursor) { @replace_current(OpenLog { cursor }) }

// A file that's all new isn't kept, since it can be read again from its start.
fn Follower.replace_current(edit self, take next: OpenLog?) {
  @remember_old_lines()
  previous = replace(edit @current, next) else return
  if previous.cursor.is_all_new {
    @switches.clear_file(previous.cursor.file)
  } else {
    @set_aside.push(previous)
  }
}

// Call this before the cursor is replaced, or forgets its old text.
fn Follower.remember_old_lines(edit self) {
  if @current is some(log) { @switches.remember(log.cursor.old_lines) }
}

fn Follower.read_on(edit self, stop_at: MonotonicTime) -> Progress {
  loop {
    edit log = @current else return :not_gained
    if log.cursor.is_rewritten() { @switches.remember(log.cursor.old_lines) }
    match log.cursor.advance() {
      :at_end => return :not_gained
      :found => {
        @has_gained = true
        @current = none
        @set_aside.clear()
        return :gained
      }
      :found_in_doubt => @blackout.note_missed_text()
      :more => {}
    }

    if Clock.monotonic() >= stop_at { return :behind }
  }
}

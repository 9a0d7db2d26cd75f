// Follows a log by its name, and says whether a phrase has been written to it since the start.
import file_details
import io
import system
import ./arrival { Arrival }
import ./blackout { Blackout }
import ./cursors { Cursor }
import ./open_files { is_same_file, is_unlinked, leads_to, open_if_present }
import ./origins { Origins }
import ./route { Place, places_of }
import ./search { Phrase }
import ./succession { OpenLog, Succession }
import ./switches { Lead, Switches }

// `behind` means that time ran out before all of the new text had been searched. `unsure` means
// that the phrase may have been written while the log couldn't be read, or that a rewrite or a
// switch has left a line with it that may be old or new.
pub type Progress = gained | not_gained | behind | unsure

pub type Follower {
  path: Text,
  phrase: Phrase,
  origins: Origins,
  blackout: Blackout,
  succession: Succession = Succession.new(),
  switches: Switches = Switches.new(),
  current: OpenLog? = none,
  // Files with old text that have left the name, and may come back. They're kept open, since
  // otherwise their inodes could be given to a new log.
  set_aside: List<OpenLog> = [],
  has_gained: Bool = false,
  // A line with the phrase has been found whose age can't be told.
  has_doubtful_line: Bool = false,
}
  claim every method {
    if old @has_gained { @has_gained }
  }
  claim every method {
    if old @blackout.may_have_missed { @blackout.may_have_missed }
  }
  claim every method {
    if old @has_doubtful_line { @has_doubtful_line }
  }

// Marks the end of the log, if there is one yet. It reads nothing, so that a slow disk doesn't
// delay the next log's mark and make some of its new text old.
pub fn Follower.start(path: Str, phrase: Phrase) -> Follower {
  origins = Origins.start()
  var follower = Follower {
    path,
    phrase,
    origins,
    blackout: Blackout.new(origins.earliest_stamp()),
  }

  // Every `check` tries again, and reports a failure that lasts.
  follower.mark_end() catch _ { follower.note_unreadable(is_original: true) }
  follower
}

fn Follower.mark_end(edit self) {
  @succession.move_to(places_of(@path))
  @settle()
  file = open_if_present(@name()) else return
  size = file.size()
  @current = OpenLog { cursor: Cursor.at(file, size, @phrase) }
}

pub fn Follower.end_startup(edit self) { @origins.end_startup() }

// The operator named it on the command line.
fn Follower.name(self) -> Path { system.any_path(@path) }

// A file that isn't open may have its inode given to the next one, so a look can't tell.
pub fn Follower.note_removal(edit self) {
  if @blackout.unread is not none { @note_no_unread_file() }
}

// The same file may now be reached by other folders or links.
pub fn Follower.note_path_change(edit self) { @succession.note_path_change() }

// Call this once the watches have reported all that happened before the last look.
pub fn Follower.hear(edit self, arrival: Arrival, lead: Lead = :unheard) {
  @succession.hear(arrival)
  @switches.hear(lead)
}

// Whether the last look may have taken new text for old. The next one puts that right.
pub fn Follower.is_misjudged(self) -> Bool { @succession.overturned() is not none }

// The cursor's file is the log, and how it came no longer matters.
fn Follower.settle(edit self) {
  @succession.settle()
  @switches.settle(@succession.places)
}

// Searches what has been written since the last call. It stops at about `stop_at`.
pub fn Follower.check(edit self, stop_at: MonotonicTime) -> Progress {
  claim if old @has_gained { succeeds and result == :gained }
  claim if succeeds and result == :gained { @has_gained }
  claim if succeeds and result == :not_gained {
    not @blackout.may_have_missed and not @has_doubtful_line
  }

  if @has_gained { return :gained }
  progress = @catch_up(stop_at)
  is_in_doubt = @blackout.may_have_missed or @has_doubtful_line
  if progress is :not_gained and is_in_doubt { :unsure } else { progress }
}

fn Follower.catch_up(edit self, stop_at: MonotonicTime) -> Progress {
  named = open_if_present(@name()) catch e {
    @note_unreadable(is_original: false)

    // A file that's open can still be read, and may be emptied before its name can be opened again.
    if @read_on(stop_at) is :gained { return :gained }
    fail e
  }

  // This lets the disk free a file that has been removed, since it can't come back.
  @set_aside.retain(log => not is_unlinked(log.cursor.file))

  // The file that's open is finished first, since it may have been rotated just after a write.
  progress = @read_on(stop_at)
  if progress is not :not_gained { return progress }

  file = take named else {
    @note_vacancy()
    return :not_gained
  }

  is_followed = @current is some(log) and is_same_file(log.cursor.file, file)
  if not is_followed or @succession.may_have_moved {
    // If a link has been repointed since the file was opened, these are some other file's places.
    places = places_of(@path)
    if places != @succession.places and not leads_to(@name(), file) { return :behind }
    if not is_followed {
      @take_up(file, places)
      return @read_on(stop_at)
    }

    @succession.confirm(places)
  }

  @blackout.note_gone()
  if not @succession.is_presuming() { @settle() }
  if not @is_misjudged() { return :not_gained }
  @judge_again(file)
  @read_on(stop_at)
}

fn Follower.note_vacancy(edit self) {
  @succession.note_vacancy(@path, @current)
  @replace_current(none)
  @note_no_unread_file()

  // No switch so far has brought the file that comes to this empty name.
  if not @switches.knows_old_line() { return }
  places = places_of(@path)
  if file_details.metadata(@name(), follow: true) is none { @switches.settle(places) }
}

// If a file that couldn't be read had the name, it has gone.
fn Follower.note_no_unread_file(edit self) {
  if @blackout.unread is some(unread) and unread.last_seen.size > 0 {
    @settle()
    @succession.note_unread_departure()
  }

  @blackout.note_gone()
}

// Finds out what it can of a log that couldn't be opened.
fn Follower.note_unreadable(edit self, is_original: Bool) {
  found = file_details.metadata(@name(), follow: true) catch _ { return @blackout.note_hidden() }
  file = found else return @note_no_unread_file()

  // A cursor keeps its own place, and a folder has no text.
  is_followed = @current is some(log)
    and (file_details.metadata_of(log.cursor.file).is_same_file(file) catch _ { false })
  if is_followed or file.kind is :folder {
    @note_no_unread_file()
  } else {
    @blackout.note_file(file, is_original)
    places = places_of(@path) catch _ { return }
    @succession.note_unreadable(places)
  }
}

// Starts on a file that has taken the name, however it came.
fn Follower.take_up(edit self, take file: io.File, places: [Place]) {
  has_new_stamps = @origins.is_new(file)
  returning = @set_aside.find_where(log => is_same_file(log.cursor.file, file))
  @remember_old_lines()
  may_have_old_line = @switches.may_repeat_in(file)

  // A new folder may get the inode of one that was removed, and so seem to be the same place.
  is_no_copy =
    may_have_old_line and @succession.is_surely_fresh() and @switches.needs_screening(@path, places)
  original = if is_no_copy { none } else { @succession.possible_original(file, places, @current) }
  unread = @blackout.end(file_details.metadata_of(file))
  @succession.move_to(places)
  if returning is some(index) {
    @replace_current(@set_aside.remove(index))
  } else if unread.is_old or not has_new_stamps {
    @replace_cursor(Cursor.after_old_text(file, unread, @phrase))
  } else if original is some(last) {
    // An editor saves by renaming a copy onto the name, and the copy has the old text.
    @replace_cursor(match last.bookmark {
      some(bookmark) => Cursor.in_copy(file, bookmark)
      none => Cursor.after_old_text(file, unread, @phrase)
    })

    return @succession.presume(:copy_of(last))
  } else if may_have_old_line {
    @replace_cursor(Cursor.screening(file, unread.old_size, @phrase, @switches.old_lines))
    return @succession.presume(:came_by_switch)
  } else {
    @replace_cursor(Cursor.at_start(file, @phrase))
  }

  @settle()
}

// The news of the cursor's file is in, and hasn't shown it to be a copy.
fn Follower.judge_again(edit self, take file: io.File) {
  presumption = @succession.overturned() else panic("only a misjudged file is judged again")
  arrival = @succession.likely_arrival()
  needs_screening = @switches.needs_screening(@path, @succession.places)

  // The presumption was right, and the file has been screened already.
  if presumption is :came_by_switch and needs_screening { return @settle() }

  edit log = @current else panic("a presumption is about an open file")
  may_be_copy = presumption is :copy_of(_) and arrival is :unclear
  if may_be_copy and not log.cursor.old_lines.lack_phrase() {
    log.cursor.doubt_old_text()
  } else if needs_screening {
    size = file.size()
    log.cursor = Cursor.screening(file, size, @phrase, @switches.old_lines)
  } else {
    log.cursor = Cursor.at_start(file, @phrase)
  }

  if presumption is :copy_of(original) and arrival is :created | :unclear {
    log.displaced = original
  }

  @settle()
}

fn Follower.replace_cursor(edit self, take cursor: Cursor) { @replace_current(OpenLog { cursor }) }

// A file that's all new isn't kept, since it can be read again from its start.
fn Follower.replace_current(edit self, take next: OpenLog?) {
  @remember_old_lines()
  previous = replace(edit @current, next) else return
  if previous.cursor.is_all_new {
    @switches.clear_file(previous.cursor.file)
  } else {
    @set_aside.push(previous)
  }
}

// Call this before the cursor is replaced, or forgets its old text.
fn Follower.remember_old_lines(edit self) {
  if @current is some(log) { @switches.remember(log.cursor.old_lines) }
}

fn Follower.read_on(edit self, stop_at: MonotonicTime) -> Progress {
  loop {
    edit log = @current else return :not_gained
    if log.cursor.is_rewritten() { @switches.remember(log.cursor.old_lines) }
    match log.cursor.advance() {
      :at_end => return :not_gained
      :found => {
        @has_gained = true
        @current = none
        @set_aside.clear()
        return :gained
      }
      :found_in_doubt => @has_doubtful_line = true
      :more => {}
    }

    if Clock.monotonic() >= stop_at { return :behind }
  }
}

// Follows a log by its name, and says whether a phrase has been written to it since the start.
import file_details
import io
import system
import ./arrival { Arrival }
import ./blackout { Blackout, Unread }
import ./mentions { Mentions, OldLines }
import ./open_files {
  Identity, has_lost_name, identity_of, is_same_file, is_unlinked, is_younger, leads_to,
  open_if_present, read_up_to, was_short_lived,
}
import ./origins { Origins }
import ./route { Place, places_of }
import ./search { Phrase, Search }
import ./switches { Approach, Lead }
import ./unwatched { is_folder_quiet }

const chunk_bytes = 1 << 20
const anchor_bytes = 4096

// How much is read from each end of the old text. Reading it all could hold up the start for
// minutes.
const sample_bytes = 256 << 10

// `behind` means that time ran out before all of the new text had been searched. `unsure` means
// that the phrase may have been written while the log couldn't be read, or in a rewrite.
pub type Progress = gained | not_gained | behind | unsure

pub type Follower {
  path: Text,
  phrase: Phrase,
  origins: Origins,
  blackout: Blackout,
  cursor: Cursor? = none,
  // Files with old text that have left the name, and may come back. They're kept open, since
  // otherwise their inodes could be given to a new log.
  set_aside: List<Cursor> = [],
  // The files that were all new when they left. They aren't screened again if they come back.
  cleared: Set<Identity> = Set(),
  // The old lines of every log that has left or been rewritten.
  old_lines: OldLines = OldLines.empty(),
  has_gained: Bool = false,
  // Where the name and its links led when the log was last found there.
  places: List<Place> = [],
  may_have_moved: Bool = true,
  // What the watches have said since then.
  arrival: Arrival = :unheard,
  approach: Approach = Approach.from([]),
  // The log that has left the name, until it's settled whether the next file is a copy of it.
  predecessor: Predecessor? = none,
  presumption: Presumption = :settled,
}
  claim every method {
    if old @has_gained { @has_gained }
  }
  claim every method {
    if old @blackout.may_have_missed { @blackout.may_have_missed }
  }

// A look can find a file before the watches say how it came. So one that may be a copy is presumed
// to be, which makes no old text new. If the news then overturns that, the next look starts again.
// In the same way, a fresh one is presumed to have come by a switch until the next look has judged.
type Presumption = settled | awaiting_news | overturned

// A log with old text that had the name. It has no bookmark if it could never be read. `guess` is
// how the next file is taken to have come if no watch says.
type Predecessor { bookmark: Bookmark?, guess: Arrival = :unclear, has_lost_name: Bool = false }

// What a cursor needs to carry on in a copy of its file, which may have been closed by then.
type Bookmark { position: Size, anchor: List<u8>, search: Search, old_lines: OldLines }

// A place in an open file. Only what comes after it is searched.
type Cursor {
  file: io.File,
  position: Size,
  // The bytes just before `position`. If they change, the file was rewritten and not added to.
  anchor: List<u8>,
  search: Search,
  is_all_new: Bool,
  // What the text that was skipped has of the phrase.
  old_lines: OldLines = OldLines.empty(),
  stage: Stage = :following,
  sweep: Sweep? = none,
  // The log that was renamed away before this one was made. A writer can make one between an
  // editor's two renames, so a copy of that log may still be on its way.
  displaced: Predecessor? = none,
}

// A search of the text before the cursor, where a rewrite may have put new lines.
type Sweep { position: Size = 0, end: Int, old_lines: OldLines }

// Any mention before `end` may be old or new.
fn Sweep.for_doubt(end: Int) -> Sweep { Sweep { end, old_lines: OldLines.unknown() } }

// Returns the mentions in the next chunk, and where the chunk after that begins, if there is one.
fn Sweep.read(self, file: io.File, phrase: Phrase) -> (Mentions, Size?) {
  // The chunks overlap, so that each mention is whole in one of them.
  size = chunk_bytes + phrase.size
  bytes = read_up_to(file, @position, min(@end - @position, size))
  var mentions = Mentions.new()
  mentions.add_from(bytes, phrase)
  if bytes.size < size { return (mentions, none) }
  (mentions, @position + (bytes[..chunk_bytes].find_last('\n') else chunk_bytes) + 1)
}

// A stage only ends once its reads have worked, so a read that fails loses no text.
type Stage =
  | marked(Size)  // This many bytes are old, and `take_samples` hasn't read them yet.
  // The file seems all new, but a switch may have brought it. Its sweep looks for an old line.
  | screening
  | following
  // The file is a copy that has taken the name of the one that was read so far.
  | copied
  // The text before `position` has changed, and `start_over` has yet to deal with that.
  | rewritten(Rewrite)

// A log that has shrunk in place has most likely been emptied and written to. One that has shrunk
// in some other way may have kept any of its old lines, as a filter does.
type Rewrite = in_place | other

// Marks the end of the log, if there is one yet. It reads nothing, so that a slow disk doesn't
// delay the next log's mark and make some of its new text old.
pub fn Follower.start(path: Str, phrase: Phrase) -> Follower {
  origins = Origins.start()
  var follower = Follower {
    path,
    phrase,
    origins,
    blackout: Blackout.new(origins.earliest_stamp()),
  }

  // Every `check` tries again, and reports a failure that lasts.
  follower.mark_end() catch _ { follower.note_unreadable(is_original: true) }
  follower
}

fn Follower.mark_end(edit self) {
  @places = places_of(@path)
  @approach = Approach.from(@places)
  file = open_if_present(@name()) else return
  size = file.size()
  @cursor = Cursor.at(file, size, @phrase)
}

pub fn Follower.end_startup(edit self) { @origins.end_startup() }

// The operator named it on the command line.
fn Follower.name(self) -> Path { system.any_path(@path) }

// A file that isn't open may have its inode given to the next one, so a look can't tell.
pub fn Follower.note_removal(edit self) {
  if @blackout.unread is not none { @note_no_unread_file() }
}

// The same file may now be reached by other folders or links.
pub fn Follower.note_path_change(edit self) { @may_have_moved = true }

// Call this once the watches have reported all that happened before the last look.
pub fn Follower.hear(edit self, arrival: Arrival, lead: Lead = :unheard) {
  @arrival = @arrival.then(arrival)
  @approach.hear(lead)
  if @presumption is not :awaiting_news { return }
  if @predecessor is not none and @likely_arrival() is :renamed {
    // The arrival is kept, since the news may have told of the next copy too.
    @predecessor = none
    @presumption = :settled
  } else {
    @presumption = :overturned
  }
}

// Whether the last look may have taken new text for old. The next one puts that right.
pub fn Follower.is_misjudged(self) -> Bool { @presumption is :overturned }

fn Follower.likely_arrival(self) -> Arrival {
  if @arrival is :unheard and @predecessor is some(last) { last.guess } else { @arrival }
}

// The cursor's file is the log, and how it came no longer matters.
fn Follower.settle(edit self) {
  @arrival = :unheard
  @approach = Approach.from(@places)
  @predecessor = none
  @presumption = :settled
}

// Searches what has been written since the last call. It stops at about `stop_at`.
pub fn Follower.check(edit self, stop_at: MonotonicTime) -> Progress {
  claim if old @has_gained { succeeds and result == :gained }
  claim if succeeds and result == :gained { @has_gained }
  claim if succeeds and result == :not_gained { not @blackout.may_have_missed }

  if @has_gained { return :gained }
  progress = @catch_up(stop_at)
  if progress is :not_gained and @blackout.may_have_missed { :unsure } else { progress }
}

fn Follower.catch_up(edit self, stop_at: MonotonicTime) -> Progress {
  named = open_if_present(@name()) catch e {
    @note_unreadable(is_original: false)

    // A file that's open can still be read, and may be emptied before its name can be opened again.
    if @read_on(stop_at) is :gained { return :gained }
    fail e
  }

  // This lets the disk free a file that has been removed, since it can't come back.
  @set_aside.retain(cursor => not is_unlinked(cursor.file))

  // The file that's open is finished first, since it may have been rotated just after a write.
  progress = @read_on(stop_at)
  if progress is not :not_gained { return progress }

  file = take named else {
    @note_vacancy()
    return :not_gained
  }

  is_followed = @cursor is some(cursor) and is_same_file(cursor.file, file)
  if not is_followed or @may_have_moved {
    // If a link has been repointed since the file was opened, these are some other file's places.
    places = places_of(@path)
    if places != @places and not leads_to(@name(), file) { return :behind }
    if not is_followed {
      @switch_to(file, places)
      return @read_on(stop_at)
    }

    @places = places
    @may_have_moved = false
  }

  @blackout.note_gone()
  if @presumption is :settled { @settle() }
  if not @is_misjudged() { return :not_gained }
  @judge_again(file)
  @read_on(stop_at)
}

fn Follower.note_vacancy(edit self) {
  if @predecessor is none and @cursor is some(last) { @predecessor = last.as_predecessor() }

  // While the folder is busy, this may be the gap in a second edit, which has replaced the backup.
  if edit @predecessor is some(last) and last.has_lost_name and is_folder_quiet(@path) {
    last.guess = :after_removal
  }

  @replace_cursor(none)
  @presumption = :settled
  @note_no_unread_file()

  // No switch so far has brought the file that comes to this empty name.
  if @old_lines.known.is_empty() { return }
  places = places_of(@path)
  if file_details.metadata(@name(), follow: true) is none { @approach = Approach.from(places) }
}

// If a file that couldn't be read had the name, it has gone.
fn Follower.note_no_unread_file(edit self) {
  if @blackout.unread is some(unread) and unread.last_seen.size > 0 {
    @settle()
    @predecessor = Predecessor { bookmark: none }
  }

  @blackout.note_gone()
}

// Finds out what it can of a log that couldn't be opened.
fn Follower.note_unreadable(edit self, is_original: Bool) {
  found = file_details.metadata(@name(), follow: true) catch _ { return @blackout.note_hidden() }
  file = found else return @note_no_unread_file()

  // A cursor keeps its own place, and a folder has no text.
  is_followed = @cursor is some(cursor)
    and (file_details.metadata_of(cursor.file).is_same_file(file) catch _ { false })
  if is_followed or file.kind is :folder {
    @note_no_unread_file()
  } else {
    @blackout.note_file(file, is_original)
    places = places_of(@path) catch _ { return }

    // A file that's somewhere else is no more a copy than one that follows a removal.
    if @is_elsewhere(places) { @arrival = :after_removal }
    @places = places
  }
}

fn Follower.switch_to(edit self, take file: io.File, places: [Place]) {
  has_new_stamps = @origins.is_new(file)
  returning = @set_aside.find_where(cursor => is_same_file(cursor.file, file))
  @remember_old_lines()
  may_have_old_line = not @old_lines.known.is_empty()
    and not (identity_of(file) is some(identity) and @cleared.has(identity))

  // A new folder may get the inode of one that was removed, and so seem to be the same place.
  is_surely_fresh = @arrival is :created | :in_new_folder | :after_removal
  needs_screening = may_have_old_line and is_surely_fresh and @approach.is_by_switch(@path, places)
  original = if needs_screening { none } else { @possible_original(file, places) }
  unread = @blackout.end(file_details.metadata_of(file))
  @places = places
  if returning is some(index) {
    @replace_cursor(@set_aside.remove(index))
  } else if unread.is_old or not has_new_stamps {
    @replace_cursor(Cursor.after_old_text(file, unread, @phrase))
  } else if original is some(last) {
    // An editor saves by renaming a copy onto the name, and the copy has the old text.
    @replace_cursor(match last.bookmark {
      some(bookmark) => Cursor.in_copy(file, bookmark)
      none => Cursor.after_old_text(file, unread, @phrase)
    })

    return @presume(last)
  } else if may_have_old_line {
    @replace_cursor(@screening_cursor(file, unread.old_size))
    return @presume(none)
  } else {
    @replace_cursor(Cursor.at_start(file, @phrase))
  }

  @settle()
}

// The cursor's file is taken for a copy of `original`, or else to have come by a switch.
fn Follower.presume(edit self, take original: Predecessor?) {
  @predecessor = original
  @presumption = :awaiting_news
}

// For a file that was this large when it was first found.
fn Follower.screening_cursor(self, take file: io.File, size: Size) -> Cursor {
  sweep = Sweep { end: size, old_lines: @old_lines }
  Cursor { ..Cursor.at_start(file, @phrase), stage: :screening, sweep }
}

// An editor's copy takes the very name that the log had, or that a link to it had.
fn Follower.is_elsewhere(self, places: [Place]) -> Bool {
  places.last() is some(place) and not @places.has(place)
}

// The log whose old text may have been copied into a file that has been found at these places.
fn Follower.possible_original(self, file: io.File, places: [Place]) -> Predecessor? {
  if @is_elsewhere(places) { return none }
  if @predecessor is not none { return @predecessor }
  last = try @cursor

  // A file that's as old as the last one isn't a copy of it.
  if last.displaced is not none and not is_younger(file, last.file) { return last.displaced }
  var original = try last.as_predecessor()
  has_replaced_link = places.last() != @places.last()
  if original.has_lost_name or has_replaced_link { original.guess = :renamed }
  original
}

// The news of the cursor's file is in, and hasn't shown it to be a copy.
fn Follower.judge_again(edit self, take file: io.File) {
  arrival = @likely_arrival()
  needs_screening = not @old_lines.known.is_empty() and @approach.is_by_switch(@path, @places)
  if @predecessor is none and needs_screening { return @settle() }  // It has been screened.

  edit cursor = @cursor else panic("a presumption is about an open file")
  if @predecessor is not none and arrival is :unclear and not cursor.old_lines.lack_phrase() {
    cursor.sweep = Sweep.for_doubt(cursor.position)
  } else if needs_screening {
    size = file.size()
    @cursor = @screening_cursor(file, size)
  } else {
    cursor = Cursor.at_start(file, @phrase)
  }

  if arrival is :created | :unclear and edit @cursor is some(judged) {
    judged.displaced = @predecessor
  }

  @settle()
}

// A file that's all new isn't kept, since it can be read again from its start.
fn Follower.replace_cursor(edit self, take next: Cursor?) {
  @remember_old_lines()
  previous = replace(edit @cursor, next) else return
  if not previous.is_all_new { return @set_aside.push(previous) }
  if (identity_of(previous.file) catch _ { none }) is some(identity) { @cleared.add(identity) }
}

// Call this before the cursor is replaced, or forgets its old text.
fn Follower.remember_old_lines(edit self) {
  if @cursor is some(cursor) { @old_lines.add_all(cursor.old_lines) }
}

fn Follower.read_on(edit self, stop_at: MonotonicTime) -> Progress {
  loop {
    if @cursor?.stage is some(:rewritten(_)) { @remember_old_lines() }
    edit cursor = @cursor else return :not_gained
    match cursor.advance() {
      :at_end => return :not_gained
      :found => {
        @has_gained = true
        @cursor = none
        @set_aside.clear()
        return :gained
      }
      :found_in_doubt => @blackout.note_missed_text()
      :more => {}
    }

    if Clock.monotonic() >= stop_at { return :behind }
  }
}

fn Cursor.at_start(take file: io.File, phrase: Phrase) -> Cursor {
  Cursor { file, position: 0, anchor: [], search: Search.new(phrase), is_all_new: true }
}

fn Cursor.at(take file: io.File, position: Size, phrase: Phrase) -> Cursor {
  Cursor { ..Cursor.at_start(file, phrase), is_all_new: false, stage: :marked(position) }
}

fn Cursor.after_old_text(take file: io.File, unread: Unread, phrase: Phrase) -> Cursor {
  var cursor = Cursor.at(file, unread.old_size, phrase)
  if unread.was_written {
    // That may have been a rewrite, so the phrase is only known not to be new if it's nowhere.
    cursor.sweep = Sweep.for_doubt(unread.last_seen.size)
  }

  cursor
}

fn Cursor.in_copy(take file: io.File, take bookmark: Bookmark) -> Cursor {
  Bookmark { position, anchor, search, old_lines } = take bookmark
  Cursor { file, position, anchor, search, old_lines, is_all_new: false, stage: :copied }
}

// For a file that has left the name. It's none if that was all new, since a copy would be too.
fn Cursor.as_predecessor(self) -> Predecessor? {
  if @displaced is not none and was_short_lived(@file) { return @displaced }
  if @is_all_new { return none }
  bookmark = Bookmark {
    position: @position,
    anchor: @anchor,
    search: @search,
    old_lines: @old_lines,
  }

  Predecessor { bookmark, has_lost_name: has_lost_name(@file) }
}

// Takes the first `size` bytes to be old. It leaves the cursor as it was if it fails.
fn Cursor.skip_to(edit self, size: Size) {
  from = max(size - sample_bytes, 0)
  tail = read_up_to(@file, from, size - from)
  var known = Mentions.new()
  known.add_from(tail, @search.phrase)
  if from > 0 {
    known.add_from(read_up_to(@file, 0, sample_bytes), @search.phrase)
  }

  @position = from + tail.size
  @anchor = copy tail.last_items(anchor_bytes)
  @search = Search.new(@search.phrase)
  @old_lines = OldLines { known, is_complete: from == 0 }
  @stage = :following
}

type Reading = found | found_in_doubt | at_end | more

fn Cursor.advance(edit self) -> Reading {
  if @stage is :screening { return @screen_chunk() }
  if @stage is :marked(size) { @take_samples(size) }
  if @stage is :copied { @compare_copy() }
  reading = if @stage is :rewritten(how) { @start_over(how) } else { @read_chunk() }
  if reading is :at_end { @sweep_chunk() } else { reading }
}

fn Cursor.take_samples(edit self, size: Size) {
  @skip_to(size)
  if @position == size { return }

  // The log has shrunk since it was marked, so there's no telling what its old text was.
  @old_lines = OldLines.unknown()
  @stage = :rewritten(:other)
}

// A copy that has the anchor in its place is read on from there, as if the log had been added to.
fn Cursor.compare_copy(edit self) {
  if read_up_to(@file, @position - @anchor.size, @anchor.size) != @anchor {
    @stage = :rewritten(:other)
    return
  }

  if @old_lines.is_complete { @sweep = Sweep { end: @position, old_lines: @old_lines } }
  @stage = :following
}

fn Cursor.sweep_chunk(edit self) -> Reading {
  edit sweep = @sweep else return :at_end
  (mentions, next) = sweep.read(@file, @search.phrase)
  if sweep.old_lines.lack_one_of(mentions) { return :found }
  is_in_doubt = mentions.has_more_than(sweep.old_lines.known)
  if not is_in_doubt and next is some(position) {
    sweep.position = position
    return :more
  }

  @sweep = none
  if is_in_doubt { :found_in_doubt } else { :at_end }
}

// A file with a known old line may be a copy, or a new log that repeats itself. The sweep then goes
// on as it does after a rewrite. A file with none is read from its start.
fn Cursor.screen_chunk(edit self) -> Reading {
  sweep = @sweep else panic("a screening has a sweep")
  (mentions, next) = sweep.read(@file, @search.phrase)
  if sweep.old_lines.lack_one_of(mentions) { return :found }
  if mentions.overlaps(sweep.old_lines.known) {
    @skip_to(sweep.end)
    @is_all_new = false
    @old_lines = sweep.old_lines
    return :found_in_doubt
  }

  @sweep = next.map(position => Sweep { ..sweep, position })
  if next is not none { return :more }
  @stage = :following
  @read_chunk()
}

// Carries on in a file that may have any mix of the old text and new text.
fn Cursor.start_over(edit self, how: Rewrite) -> Reading {
  @sweep = none
  if @old_lines.lack_phrase() {
    // The old text never had the phrase, so it's new wherever it is.
    @position = 0
    @anchor = []
    @search = Search.new(@search.phrase)
    @stage = :following
    return @read_chunk()
  }

  before = @old_lines
  @skip_to(@file.size())
  if @old_lines.is_complete {
    if not @old_lines.known.has_more_than(before.known) { return :at_end }
    if @old_lines.known.may_be_cut_from(before.known) { return :found_in_doubt }
    return if before.is_complete or how is :in_place { :found } else { :found_in_doubt }
  }

  // The file is too large to judge by its samples, and those may have new lines in them.
  @sweep = Sweep { end: @position, old_lines: before }
  @old_lines = before
  :at_end
}

fn Cursor.read_chunk(edit self) -> Reading {
  unread = @file.size() - @position
  if unread < 0 { return @note_rewrite() }

  // The anchor comes in the same read as the text after it, so that a rewrite can't fall between.
  bytes = read_up_to(@file, @position - @anchor.size, @anchor.size + min(unread, chunk_bytes))
  added = bytes.strip_prefix(@anchor) else return @note_rewrite()
  @search.feed(added)
  @note_split_mention(bytes)
  @position += added.size
  @anchor = copy bytes.last_items(anchor_bytes)
  if @search.is_found { :found } else if unread > chunk_bytes { :more } else { :at_end }
}

// A phrase that begins in the old text and ends in the new isn't new, even after a rewrite.
// `bytes` are the anchor and what follows it.
fn Cursor.note_split_mention(edit self, bytes: [u8]) {
  reach = @search.phrase.size - 1
  head = bytes.first_items(@anchor.size + reach)
  if not @search.is_found and head[max(@anchor.size - reach, 0)..].contains(@search.phrase) {
    @old_lines.known.add_from(head, @search.phrase)
  }
}

fn Cursor.note_rewrite(edit self) -> Reading {
  @stage = :rewritten(:in_place)
  :more
}

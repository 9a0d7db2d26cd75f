// Follows a log by its name, and says whether a phrase has been written to it since the start.
import file_details
import io
import ./blackout { Blackout, Unread }
import ./mentions { Mentions }
import ./origins { Origins, is_renamed_over, is_same_file, is_unlinked, place_of_link }
import ./search { Phrase, Search }

const chunk_bytes = 1 << 20
const anchor_bytes = 4096

// How much is read from each end of the old text. Reading it all could hold up the start for
// minutes.
const sample_bytes = 256 << 10

// `behind` means that time ran out before all of the new text had been searched. `unsure` means
// that the phrase may have been written while the log couldn't be read, or in a rewrite.
pub type Progress = gained | not_gained | behind | unsure

pub type Follower {
  path: Path,
  phrase: Phrase,
  origins: Origins,
  blackout: Blackout,
  cursor: Cursor? = none,
  // Files with old text that have left the name, and may come back. They're kept open, since
  // otherwise their inodes could be given to a new log.
  set_aside: List<Cursor> = [],
  has_gained: Bool = false,
  // Where the link was, if the name was one when the cursor's file was found there.
  link: Text? = none,
  // The log's name has been seen to go since the cursor's file was last found there.
  was_removed: Bool = false,
  // The cursor's file was taken for a copy, but the watches may yet report a removal before it.
  may_be_remade: Bool = false,
}
  claim every method {
    if old @has_gained { @has_gained }
  }
  claim every method {
    if old @blackout.may_have_missed { @blackout.may_have_missed }
  }

// A place in an open file. Only what comes after it is searched.
type Cursor {
  file: io.File,
  position: Size,
  // The bytes just before `position`. If they change, the file was rewritten and not added to.
  anchor: List<u8>,
  search: Search,
  is_all_new: Bool,
  // What the text that was skipped has of the phrase, and whether all of that text was looked at.
  skipped: Mentions = Mentions.new(),
  is_fully_sampled: Bool = true,
  stage: Stage = :following,
  sweep: Sweep? = none,
}

// A search of the text before the cursor, where a rewrite may have put new lines. The mentions in
// `known` are old. Any other is new if `knows_all`, and otherwise may be either.
type Sweep { position: Size = 0, end: Int, known: Mentions, knows_all: Bool }

// A stage only ends once its reads have worked, so a read that fails loses no text.
type Stage =
  | marked(Size)  // This many bytes are old, and `take_samples` hasn't read them yet.
  | following
  // The file is a copy that has been renamed over the one that was read so far.
  | copied
  // The text before `position` has changed, and `start_over` has yet to deal with that.
  | rewritten(Rewrite)

// A log that has shrunk in place has most likely been emptied and written to. One that has shrunk
// in some other way may have kept any of its old lines, as a filter does.
type Rewrite = in_place | other

// Marks the end of the log, if there is one yet. It reads nothing, so that a slow disk doesn't
// delay the next log's mark and make some of its new text old.
pub fn Follower.start(path: Path, phrase: Phrase) -> Follower {
  origins = Origins.start()
  var follower = Follower {
    path,
    phrase,
    origins,
    blackout: Blackout.new(origins.earliest_stamp()),
  }

  // Every `check` tries again, and reports a failure that lasts.
  follower.mark_end() catch _ { follower.note_unreadable(is_original: true) }
  follower
}

fn Follower.mark_end(edit self) {
  @link = place_of_link(@path)
  file = open_if_present(@path) else return
  size = file.size()
  @cursor = Cursor.at(file, size, @phrase)
}

pub fn Follower.end_startup(edit self) { @origins.end_startup() }

// The watches have reported all that happened before the last look, and the name didn't go.
pub fn Follower.note_no_removal(edit self) {
  if not @was_removed { @may_be_remade = false }
}

pub fn Follower.note_removal(edit self) {
  @was_removed = true

  // A file that isn't open may have its inode given to the next one, so a look can't tell.
  if @blackout.unread is not none { @blackout.note_gone() }
}

// Searches what has been written since the last call. It stops at about `stop_at`.
pub fn Follower.check(edit self, stop_at: MonotonicTime) -> Progress {
  claim if old @has_gained { succeeds and result == :gained }
  claim if succeeds and result == :gained { @has_gained }
  claim if succeeds and result == :not_gained { not @blackout.may_have_missed }

  if @has_gained { return :gained }
  progress = @catch_up(stop_at)
  if progress is :not_gained and @blackout.may_have_missed { :unsure } else { progress }
}

fn Follower.catch_up(edit self, stop_at: MonotonicTime) -> Progress {
  named = open_if_present(@path) catch e {
    @note_unreadable(is_original: false)

    // A file that's open can still be read, and may be emptied before its name can be opened again.
    if @read_on(stop_at) is :gained { return :gained }
    fail e
  }

  // This lets the disk free a file that has been removed, since it can't come back.
  @set_aside.retain(cursor => not is_unlinked(cursor.file))

  // The file that's open is finished first, since it may have been rotated just after a write.
  progress = @read_on(stop_at)
  if progress is not :not_gained { return progress }

  file = take named else {
    @replace_cursor(none)
    @blackout.note_gone()
    return :not_gained
  }

  is_same = @cursor is some(cursor) and is_same_file(cursor.file, file)
  is_followed = is_same and not (@may_be_remade and @was_removed)
  if is_followed { @blackout.note_gone() } else { @switch_to(file) }
  @was_removed = false
  if is_followed { :not_gained } else { @read_on(stop_at) }
}

// Finds out what it can of a log that couldn't be opened.
fn Follower.note_unreadable(edit self, is_original: Bool) {
  found = file_details.metadata(@path, follow: true) catch _ { return @blackout.note_hidden() }
  file = found else return @blackout.note_gone()

  // A cursor keeps its own place, and a folder has no text.
  is_followed = @cursor is some(cursor)
    and (file_details.metadata_of(cursor.file).is_same_file(file) catch _ { false })
  if is_followed or file.kind is :folder {
    @blackout.note_gone()
  } else {
    @blackout.note_file(file, is_original)
  }
}

fn Follower.switch_to(edit self, take file: io.File) {
  has_new_stamps = @origins.is_new(file)
  returning = @set_aside.find_where(cursor => is_same_file(cursor.file, file))
  is_copy = not @was_removed and @cursor is some(last) and is_renamed_over(last.file, file, @link)
  link = place_of_link(@path)
  unread = @blackout.end(file_details.metadata_of(file))
  @link = link
  @may_be_remade = false
  if returning is some(index) {
    @replace_cursor(@set_aside.remove(index))
  } else if unread.is_old or not has_new_stamps {
    @replace_cursor(Cursor.after_old_text(file, unread, @phrase))
  } else if is_copy and edit @cursor is some(cursor) {
    // An editor saves by renaming a copy over the file, and the copy has the old text.
    @may_be_remade = true
    cursor.file = file
    cursor.stage = :copied
  } else {
    @replace_cursor(Cursor.at_start(file, @phrase))
  }
}

// A file that's all new isn't kept, since it can be read again from its start.
fn Follower.replace_cursor(edit self, take next: Cursor?) {
  previous = replace(edit @cursor, next) else return
  if not previous.is_all_new { @set_aside.push(previous) }
}

fn Follower.read_on(edit self, stop_at: MonotonicTime) -> Progress {
  loop {
    edit cursor = @cursor else return :not_gained
    match cursor.advance() {
      :at_end => return :not_gained
      :found => {
        @has_gained = true
        @cursor = none
        @set_aside.clear()
        return :gained
      }
      :found_in_doubt => @blackout.note_missed_text()
      :more => {}
    }

    if Clock.monotonic() >= stop_at { return :behind }
  }
}

fn Cursor.at_start(take file: io.File, phrase: Phrase) -> Cursor {
  Cursor { file, position: 0, anchor: [], search: Search.new(phrase), is_all_new: true }
}

fn Cursor.at(take file: io.File, position: Size, phrase: Phrase) -> Cursor {
  Cursor { ..Cursor.at_start(file, phrase), is_all_new: false, stage: :marked(position) }
}

fn Cursor.after_old_text(take file: io.File, unread: Unread, phrase: Phrase) -> Cursor {
  var cursor = Cursor.at(file, unread.old_size, phrase)
  if unread.was_written {
    // That may have been a rewrite, so the phrase is only known not to be new if it's nowhere.
    cursor.sweep = Sweep { end: unread.last_seen.size, known: Mentions.new(), knows_all: false }
  }

  cursor
}

// Takes the first `size` bytes to be old. It leaves the cursor as it was if it fails.
fn Cursor.skip_to(edit self, size: Size) {
  from = max(size - sample_bytes, 0)
  tail = read_up_to(@file, from, size - from)
  var skipped = Mentions.new()
  skipped.add_from(tail, @search.phrase)
  if from > 0 {
    skipped.add_from(read_up_to(@file, 0, sample_bytes), @search.phrase)
  }

  @position = from + tail.size
  @anchor = copy tail.last_items(anchor_bytes)
  @search = Search.new(@search.phrase)
  @skipped = skipped
  @is_fully_sampled = from == 0
  @stage = :following
}

type Reading = found | found_in_doubt | at_end | more

fn Cursor.advance(edit self) -> Reading {
  if @stage is :marked(size) { @take_samples(size) }
  if @stage is :copied { @compare_copy() }
  reading = if @stage is :rewritten(how) { @start_over(how) } else { @read_chunk() }
  if reading is :at_end { @sweep_chunk() } else { reading }
}

fn Cursor.take_samples(edit self, size: Size) {
  @skip_to(size)
  if @position == size { return }

  // The log has shrunk since it was marked, so there's no telling what its old text was.
  @skipped = Mentions.new()
  @is_fully_sampled = false
  @stage = :rewritten(:other)
}

// A copy that has the anchor in its place is read on from there, as if the log had been added to.
fn Cursor.compare_copy(edit self) {
  if read_up_to(@file, @position - @anchor.size, @anchor.size) != @anchor {
    @stage = :rewritten(:other)
    return
  }

  if @is_fully_sampled {
    @sweep = Sweep { end: @position, known: @skipped, knows_all: true }
  }

  @stage = :following
}

fn Cursor.sweep_chunk(edit self) -> Reading {
  edit sweep = @sweep else return :at_end

  // The chunks overlap, so that each mention is whole in one of them.
  size = chunk_bytes + @search.phrase.size
  bytes = read_up_to(@file, sweep.position, min(sweep.end - sweep.position, size))
  var mentions = Mentions.new()
  mentions.add_from(bytes, @search.phrase)
  is_found = mentions.has_more_than(sweep.known)
  if is_found and sweep.knows_all and not mentions.may_be_cut_from(sweep.known) { return :found }
  if is_found or bytes.size < size {
    @sweep = none
    return if is_found { :found_in_doubt } else { :at_end }
  }

  sweep.position += (bytes[..chunk_bytes].find_last('\n') else chunk_bytes) + 1
  :more
}

// Carries on in a file that may have any mix of the old text and new text.
fn Cursor.start_over(edit self, how: Rewrite) -> Reading {
  @sweep = none
  if @is_fully_sampled and @skipped.is_empty() {
    // The old text never had the phrase, so it's new wherever it is.
    @position = 0
    @anchor = []
    @search = Search.new(@search.phrase)
    @stage = :following
    return @read_chunk()
  }

  known = @skipped
  knows_all = @is_fully_sampled
  @skip_to(@file.size())
  if @is_fully_sampled {
    if not @skipped.has_more_than(known) { return :at_end }
    if @skipped.may_be_cut_from(known) { return :found_in_doubt }
    return if knows_all or how is :in_place { :found } else { :found_in_doubt }
  }

  // The file is too large to judge by its samples, and those may have new lines in them.
  @sweep = Sweep { end: @position, known, knows_all }
  @skipped = known
  @is_fully_sampled = knows_all
  :at_end
}

fn Cursor.read_chunk(edit self) -> Reading {
  unread = @file.size() - @position
  if unread < 0 { return @note_rewrite() }

  // The anchor comes in the same read as the text after it, so that a rewrite can't fall between.
  bytes = read_up_to(@file, @position - @anchor.size, @anchor.size + min(unread, chunk_bytes))
  added = bytes.strip_prefix(@anchor) else return @note_rewrite()
  @search.feed(added)
  @note_split_mention(bytes)
  @position += added.size
  @anchor = copy bytes.last_items(anchor_bytes)
  if @search.is_found { :found } else if unread > chunk_bytes { :more } else { :at_end }
}

// A phrase that begins in the old text and ends in the new isn't new, even after a rewrite.
// `bytes` are the anchor and what follows it.
fn Cursor.note_split_mention(edit self, bytes: [u8]) {
  reach = @search.phrase.size - 1
  head = bytes.first_items(@anchor.size + reach)
  if not @search.is_found and head[max(@anchor.size - reach, 0)..].contains(@search.phrase) {
    @skipped.add_from(head, @search.phrase)
  }
}

fn Cursor.note_rewrite(edit self) -> Reading {
  @stage = :rewritten(:in_place)
  :more
}

fn read_up_to(file: io.File, at: Int, size: Size) -> List<u8> {
  var bytes = List.filled(size, u8(0))
  count = file.read_at(at, edit bytes)
  bytes.truncate(count)
  bytes
}

// Fails for a pipe or a device, since reading one would take the text from its real reader.
fn open_if_present(path: Path) -> io.File? {
  file_details.open_regular_file(path) catch io.Error { reason: :missing | :not_folder, .. } {
    none
  }
}

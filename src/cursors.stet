// Reads one open file, and tells its new text from its old, however it's added to or rewritten.
import io
import ./blackout { Unread }
import ./mentions { Mentions, OldLines }
import ./open_files { read_up_to }
import ./search { Phrase, Search }

pub const chunk_bytes = 1 << 20
const anchor_bytes = 4096

// How much is read from each end of the old text. Reading it all could hold up the start for
// minutes.
const sample_bytes = 256 << 10

// A place in an open file. Only what comes after it is searched.
pub type Cursor {
  pub readonly file: io.File,
  position: Size,
  // The bytes just before `position`. If they change, the file was rewritten and not added to.
  anchor: List<u8>,
  search: Search,
  pub readonly is_all_new: Bool,
  // What the text that was skipped has of the phrase.
  pub readonly old_lines: OldLines = OldLines.empty(),
  phase: Phase = :following,
  sweep: Sweep? = none,
}

// A phase only ends once its reads have worked, so a read that fails loses no text.
type Phase =
  | marked(Size)  // This many bytes are old, and `take_samples` hasn't read them yet.
  // The file seems all new, but a switch may have brought it. Its sweep looks for an old line.
  | screening
  | following
  // The file is a copy that has taken the name of the one that was read so far.
  | copied
  // The text before `position` has changed, and `start_over` has yet to deal with that.
  | rewritten(Rewrite)

// A log that has shrunk in place has most likely been emptied and written to. One that has shrunk
// in some other way may have kept any of its old lines, as a filter does.
type Rewrite = in_place | other

// What a cursor needs to carry on in a copy of its file, which may have been closed by then.
pub type Bookmark { position: Size, anchor: List<u8>, search: Search, old_lines: OldLines }

// A search of the text before the cursor, where a rewrite may have put new lines.
type Sweep { position: Size = 0, end: Int, old_lines: OldLines }

// Any mention before `end` may be old or new.
fn Sweep.for_doubt(end: Int) -> Sweep { Sweep { end, old_lines: OldLines.unknown() } }

// Returns the mentions in the next chunk, and where the chunk after that begins, if there is one.
fn Sweep.read(self, file: io.File, phrase: Phrase) -> (Mentions, Size?) {
  // The chunks overlap, so that each mention is whole in one of them.
  size = chunk_bytes + phrase.size
  bytes = read_up_to(file, @position, min(@end - @position, size))
  var mentions = Mentions.new()
  mentions.add_from(bytes, phrase)
  if bytes.size < size { return (mentions, none) }
  (mentions, @position + (bytes[..chunk_bytes].find_last('\n') else chunk_bytes) + 1)
}

pub fn Cursor.at_start(take file: io.File, phrase: Phrase) -> Cursor {
  Cursor { file, position: 0, anchor: [], search: Search.new(phrase), is_all_new: true }
}

pub fn Cursor.at(take file: io.File, position: Size, phrase: Phrase) -> Cursor {
  Cursor { ..Cursor.at_start(file, phrase), is_all_new: false, phase: :marked(position) }
}

pub fn Cursor.after_old_text(take file: io.File, unread: Unread, phrase: Phrase) -> Cursor {
  var cursor = Cursor.at(file, unread.old_size, phrase)
  if unread.was_written {
    // That may have been a rewrite, so the phrase is only known not to be new if it's nowhere.
    cursor.sweep = Sweep.for_doubt(unread.last_seen.size)
  }

  cursor
}

pub fn Cursor.in_copy(take file: io.File, take bookmark: Bookmark) -> Cursor {
  Bookmark { position, anchor, search, old_lines } = take bookmark
  Cursor { file, position, anchor, search, old_lines, is_all_new: false, phase: :copied }
}

// For a file that may have any of these old lines in its first `size` bytes, and is otherwise new.
pub fn Cursor.screening(
  take file: io.File,
  size: Size,
  phrase: Phrase,
  take old_lines: OldLines,
) -> Cursor {
  sweep = Sweep { end: size, old_lines }
  Cursor { ..Cursor.at_start(file, phrase), phase: :screening, sweep }
}

pub fn Cursor.bookmark(self) -> Bookmark {
  Bookmark { position: @position, anchor: @anchor, search: @search, old_lines: @old_lines }
}

// Whether the next `advance` may forget the old lines.
pub fn Cursor.is_rewritten(self) -> Bool { @phase is :rewritten(_) }

// Any mention before the cursor may be old or new after all.
pub fn Cursor.doubt_old_text(edit self) { @sweep = Sweep.for_doubt(@position) }

// Takes the first `size` bytes to be old. It leaves the cursor as it was if it fails.
fn Cursor.skip_to(edit self, size: Size) {
  from = max(size - sample_bytes, 0)
  tail = read_up_to(@file, from, size - from)
  var known = Mentions.new()
  known.add_from(tail, @search.phrase)
  if from > 0 {
    known.add_from(read_up_to(@file, 0, sample_bytes), @search.phrase)
  }

  @position = from + tail.size
  @anchor = copy tail.last_items(anchor_bytes)
  @search = Search.new(@search.phrase)
  @old_lines = OldLines { known, is_complete: from == 0 }
  @phase = :following
}

pub type Reading = found | found_in_doubt | at_end | more

pub fn Cursor.advance(edit self) -> Reading {
  if @phase is :screening { return @screen_chunk() }
  if @phase is :marked(size) { @take_samples(size) }
  if @phase is :copied { @compare_copy() }
  reading = if @phase is :rewritten(how) { @start_over(how) } else { @read_chunk() }
  if reading is :at_end { @sweep_chunk() } else { reading }
}

fn Cursor.take_samples(edit self, size: Size) {
  @skip_to(size)
  if @position == size { return }

  // The log has shrunk since it was marked, so there's no telling what its old text was.
  @old_lines = OldLines.unknown()
  @phase = :rewritten(:other)
}

// A copy that has the anchor in its place is read on from there, as if the log had been added to.
fn Cursor.compare_copy(edit self) {
  if read_up_to(@file, @position - @anchor.size, @anchor.size) != @anchor {
    @phase = :rewritten(:other)
    return
  }

  if @old_lines.is_complete { @sweep = Sweep { end: @position, old_lines: @old_lines } }
  @phase = :following
}

fn Cursor.sweep_chunk(edit self) -> Reading {
  edit sweep = @sweep else return :at_end
  (mentions, next) = sweep.read(@file, @search.phrase)
  if sweep.old_lines.lack_one_of(mentions) { return :found }
  is_in_doubt = mentions.has_more_than(sweep.old_lines.known)
  if not is_in_doubt and next is some(position) {
    sweep.position = position
    return :more
  }

  @sweep = none
  if is_in_doubt { :found_in_doubt } else { :at_end }
}

// A file with a known old line may be a copy, or a new log that repeats itself. The sweep then goes
// on as it does after a rewrite. A file with none is read from its start.
fn Cursor.screen_chunk(edit self) -> Reading {
  sweep = @sweep else panic("a screening has a sweep")
  (mentions, next) = sweep.read(@file, @search.phrase)
  if sweep.old_lines.lack_one_of(mentions) { return :found }
  if mentions.overlaps(sweep.old_lines.known) {
    @skip_to(sweep.end)
    @is_all_new = false
    @old_lines = sweep.old_lines
    return :found_in_doubt
  }

  @sweep = next.map(position => Sweep { ..sweep, position })
  if next is not none { return :more }
  @phase = :following
  @read_chunk()
}

// Carries on in a file that may have any mix of the old text and new text.
fn Cursor.start_over(edit self, how: Rewrite) -> Reading {
  @sweep = none
  if @old_lines.lack_phrase() {
    // The old text never had the phrase, so it's new wherever it is.
    @position = 0
    @anchor = []
    @search = Search.new(@search.phrase)
    @phase = :following
    return @read_chunk()
  }

  before = @old_lines
  @skip_to(@file.size())
  if @old_lines.is_complete {
    if not @old_lines.known.has_more_than(before.known) { return :at_end }
    if @old_lines.known.may_be_cut_from(before.known) { return :found_in_doubt }
    return if before.is_complete or how is :in_place { :found } else { :found_in_doubt }
  }

  // The file is too large to judge by its samples, and those may have new lines in them.
  @sweep = Sweep { end: @position, old_lines: before }
  @old_lines = before
  :at_end
}

fn Cursor.read_chunk(edit self) -> Reading {
  unread = @file.size() - @position
  if unread < 0 { return @note_rewrite() }

  // The anchor comes in the same read as the text after it, so that a rewrite can't fall between.
  bytes = read_up_to(@file, @position - @anchor.size, @anchor.size + min(unread, chunk_bytes))
  added = bytes.strip_prefix(@anchor) else return @note_rewrite()
  @search.feed(added)
  @note_split_mention(bytes)
  @position += added.size
  @anchor = copy bytes.last_items(anchor_bytes)
  if @search.is_found { :found } else if unread > chunk_bytes { :more } else { :at_end }
}

// A phrase that begins in the old text and ends in the new isn't new, even after a rewrite.
// `bytes` are the anchor and what follows it.
fn Cursor.note_split_mention(edit self, bytes: [u8]) {
  reach = @search.phrase.size - 1
  head = bytes.first_items(@anchor.size + reach)
  if not @search.is_found and head[max(@anchor.size - reach, 0)..].contains(@search.phrase) {
    @old_lines.known.add_from(head, @search.phrase)
  }
}

fn Cursor.note_rewrite(edit self) -> Reading {
  @phase = :rewritten(:in_place)
  :more
}

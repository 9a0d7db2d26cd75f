import file_details
import io
import system { FakeDisk }
import unix
import ./cursors { chunk_bytes }
import ./disk { append, pause, place, repoint, set_time }

with Fs, Disk, FileInfo, FileControl = FakeDisk.new()

// Starts to follow a log that has this text already.
fn follow(text: Str) -> Follower {
  append("log", text)
  var log = start()
  expect log.look() == :not_gained
  log
}

// Whatever was written before this is a second older than the start.
fn start() -> Follower {
  pause(1s)
  Follower.start("log", copy "READY".bytes)
}

// As a check does, this hears the watches after it looks, and looks again if they call for that.
fn Follower.look(edit self, news: Arrival = :unheard) -> Progress {
  progress = @check(MonotonicTime.distant_future())
  @hear(news)
  if @is_misjudged() { @check(MonotonicTime.distant_future()) } else { progress }
}

// As `sed -i` does. If the name is a link, that's what is replaced.
fn replace_by_copy(text: [u8]) {
  // Linux says that an open file's name has gone, where the fake disk would give its other name.
  if file_details.metadata("log", follow: false)?.links == 2 {
    FileInfo.real_path_of.answer_next(:failed(:missing))
  }

  file_details.append("copy", text, 0o644)
  io.rename("copy", "log")
}

test "only text that comes after the start counts" {
  var log = follow("READY\n")
  expect log.look() == :not_gained
  append("log", "starting\n")
  expect log.look() == :not_gained
  append("log", "READY")
  expect log.look() == :gained
}

test "text that's written between the start and the first check is new" {
  append("log", "READY\n")
  var log = start()
  expect Disk.read_at.calls.is_empty() and Disk.read_at_yielding.calls.is_empty()
  append("log", "READY\n")
  expect log.look() == :gained
}

test "a phrase may come in pieces, but none of them may be old" {
  var log = follow("REA")
  append("log", "DY RE")
  expect log.look() == :not_gained
  append("log", "ADY")
  expect log.look() == :gained
}

test "a phrase stays gained after the log has gone" {
  var log = follow("")
  append("log", "READY")
  expect log.look() == :gained
  io.remove("log")
  expect log.look() == :gained
}

test "a phrase that's written just before a rotation is found" {
  var log = follow("")
  append("log", "READY")
  io.rename("log", "log.1")
  if each(true, false) { append("log", "next\n") }
  expect log.look() == :gained
}

test "a log that's cut short doesn't make its old text new" {
  var log = follow("READY\nstopping\n")
  io.open_to_write("log").resize(each(5, 6, 9))
  expect log.look() == :not_gained
  append("log", "READY")
  expect log.look() == :gained
}

test "a long read stops when time is up, and carries on across chunks" {
  var log = follow("")
  append("log", ".".repeat(chunk_bytes - 2) + "READY")
  expect log.check(MonotonicTime.distant_past()) == :behind
  expect log.check(MonotonicTime.distant_past()) == :gained
}

test "a log that can't be read is a failure, and its text is old once it can be" {
  append("log", "READY")
  file_details.chmod("log", 0)
  var log = start()
  expect log.look() fails io.Error { reason: :denied, .. }
  file_details.chmod("log", 0o644)
  expect log.look() == :not_gained
}

test "a call that fails loses no new text, and makes no old text new" {
  append("log", "READY\n")
  var log = start()
  has_gained = each(true, false)
  append("log", if has_gained { "READY\n" } else { "other\n" })
  Fs.failing_calls = [each(0..12)]
  _ = log.look() catch _ { :behind }
  Fs.failing_calls = []
  expect log.look() == if has_gained { :gained } else { :not_gained }
}

test "a pipe isn't read" {
  file_details.make_pipe("log", 0o644)
  var log = start()
  expect log.look() fails io.Error { reason: :not_file, .. }
}

test "all of a log that's made after the start is new" {
  var log = start()
  expect log.look() == :not_gained
  append("log", "READY\n")
  expect log.look() == :gained
}

test "after a rotation or a removal, the next log may repeat the last one" {
  var log = follow("READY\n")
  if each(true, false) {
    io.rename("log", "log.1")
    log.hear(:created)
  } else {
    io.remove("log")
    log.hear(:after_removal)
  }

  append("log", "READY\n")
  expect log.look() == :gained
}

test "a log that has been rotated away is no longer followed" {
  var log = follow("")
  io.rename("log", "log.1")
  expect log.look() == :not_gained
  append("log.1", "READY\n")
  expect log.look() == :not_gained
}

// The fake disk keeps no birth times.
fn born_now() {
  created = Clock.now().micros() * 1000
  FileInfo.id_of.answer_next(:ok(unix.FileIdentity { mount: 1, created }))
}

test "a log is new if the disk says that it was born after the start, but not if that fails" {
  var log = start()
  append("log", "READY\n")
  FileInfo.id_of.answer_next(:failed(:other))
  expect log.look() fails io.Error { reason: :other, .. }
  born_now()
  expect log.look() == :gained
}

test "a file in place of the log's folder is the same as no log" {
  append("logs", "READY\n")
  var log = Follower.start("logs/log", copy "READY".bytes)
  expect log.look() == :not_gained
}

test "an old log that's moved into place brings no new text" {
  append("old", "READY\n")
  var log = start()
  io.rename("old", "log")
  expect log.look() == :not_gained
  append("log", "READY\n")
  expect log.look() == :gained
}

test "an old log that's added to and moved in brings no new text, if the disk keeps birth times" {
  append("old", "READY\n")
  born = Clock.now().micros() * 1000
  var log = start()
  append("old", "more\n")
  io.rename("old", "log")
  FileInfo.id_of.answer_next(:ok(unix.FileIdentity { mount: 1, created: born }))
  expect log.look() == :not_gained
}

test "a log that's restored by cp -p or tar brings no new text, though it's born after the start" {
  written = Clock.now()
  var log = start()
  if each(true, false) { log.end_startup() }
  append("log", "READY\n")
  set_time("log", written)
  created: Int? = if each(true, false) { Clock.now().micros() * 1000 } else { none }
  FileInfo.id_of.answer_next(:ok(unix.FileIdentity { mount: 1, created }))
  expect log.look() == :not_gained
  append("log", "READY\n")
  expect log.look() == :gained
}

test "a restored log that was last written just before the start brings no new text" {
  var log = start()
  written = Clock.now() - 5ms
  log.end_startup()
  append("log", "READY\n")
  set_time("log", written)
  born_now()
  expect log.look() == :not_gained
}

test "the first log brings no new text when it goes away and comes back" {
  var log = follow("READY\n")
  io.rename("log", "away")
  expect log.look() == :not_gained
  append("away", "more\n")
  io.rename("away", "log")
  expect log.look() == :not_gained
}

test "a copy brings no new text if it's renamed over a log with a second name, or over a link" {
  append("real", "READY\n")
  if each(true, false) {
    file_details.make_hard_link("real", "log")
  } else {
    file_details.make_symlink("real", "log")
  }

  var log = follow("")
  replace_by_copy("READY\n")
  expect log.look() == :not_gained
}

test "a copy that's renamed over a log that couldn't be read leaves its line unknown" {
  var log = follow_unreadable("READY\n")
  replace_by_copy("READY\n")
  expect log.look() == :unsure
}

test "a copy of the log brings no new text when it goes away and comes back" {
  var log = follow("READY\n")
  io.save("log", "READY\n")
  expect log.look() == :not_gained
  io.rename("log", "away")
  expect log.look() == :not_gained
  io.rename("away", "log")
  expect log.look() == :not_gained
}

test "a copy that's renamed over the log brings no new text" {
  var log = follow("READY\n")
  io.save("log", "# A new first line\nREADY\n")
  expect log.look() == :not_gained
}

test "what a log gained while it was away counts once it's back" {
  var log = follow("")
  io.rename("log", "away")
  expect log.look() == :not_gained
  append("away", "READY\n")
  io.rename("away", "log")
  expect log.look() == :gained
}

test "rotated logs are only kept open if they have old text, and until they're removed" {
  var log = follow("old\n")
  for number in 0..5 {
    io.rename("log", "./log.{number}")
    append("log", "new\n")
    expect log.look() == :not_gained
  }

  expect Fs.open_count() == 2
  io.remove("log.0")
  expect log.look() == :not_gained and Fs.open_count() == 1
  expect log.look() == :not_gained  // The follower, and so its files, have to last until here.
}

test "what looked like a copy is a fresh log just if the very next news says so" {
  var log = follow("READY\n")
  io.save("log", "READY\n")
  is_heard = each(true, false)
  if is_heard { expect log.look() == :not_gained }
  expect (log.look(news: each(:after_removal, :created)) == :gained) == not is_heard
}

test "a copy isn't taken for the fresh log that the news before the look told of" {
  var log = follow("READY\n")
  io.rename("log", "log.bak")
  append("log", "other\n")
  log.hear(:created)
  io.save("log", "READY\n")
  expect log.look(news: :renamed) == :unsure
}

test "a copy's new line counts after a backup, and so does one that the backup brings back" {
  var log = follow("1 READY\n")
  io.rename("log", "log.bak")
  if each(true, false) { expect log.look() == :not_gained }
  is_in_copy = each(true, false)
  io.save("log", if is_in_copy { each("2 READY\n", "1 READY\n1 READY\n") } else { "1 READY\n" })
  expect log.look(news: :renamed) == if is_in_copy { :gained } else { :not_gained }
  append("log.bak", "1 READY\n")
  io.rename("log.bak", "log")
  expect log.look(news: :renamed) == :gained
}

fn back_up_and_copy() {
  io.rename("log", "log.bak")
  io.save("log", "READY\n")
}

test "a second edit with a backup is known for one if it's heard of along with the first" {
  var log = follow("READY\n")
  back_up_and_copy()
  expect log.look(news: :renamed) == :not_gained
  back_up_and_copy()
  expect log.look() == :not_gained
}

test "with no watch, the gap in a second edit isn't taken for a removal" {
  var log = follow("READY\n")
  back_up_and_copy()
  io.rename("log", "log.bak")
  expect log.look() == :not_gained
  io.save("log", "READY\n")
  expect log.look() == :unsure
}

test "a writer's log that's seen in the gap doesn't make a second edit's copy new" {
  var log = follow("READY\n")
  io.rename("log", "log.bak")
  append("log", "other\n")
  expect log.look(news: :created) == :not_gained
  replace_by_copy("READY\n")
  pause(1s)
  io.rename("log", "log.bak")
  if each(true, false) { expect log.look(news: :renamed) == :not_gained }
  io.save("log", "READY\n")
  expect log.look(news: :renamed) == :not_gained
}

test "a later copy of a fresh log may repeat a line of the rotated one" {
  var log = follow("READY\n")
  io.rename("log", "log.1")
  append("log", "starting\n")
  expect log.look(news: :created) == :not_gained
  pause(1s)
  io.save("log", "starting\nREADY\n")
  expect log.look(news: :renamed) == :gained
}

test "a removal that's over doesn't make a later copy a fresh log" {
  var log = follow("READY\n")
  log.hear(:after_removal)
  expect log.look() == :not_gained
  io.save("log", "READY\n")
  expect log.look() == :not_gained
}

test "a stamp from just before the start is only excused during startup" {
  var log = start()
  early = Clock.now() - 5ms
  is_starting = each(true, false)
  if not is_starting { log.end_startup() }
  append("log", "READY\n")
  set_time("log", early)
  expect (log.look() == :gained) == is_starting
}

fn empty_log() { io.open_to_write("log").resize(0) }

// Replaces the log's text before the follower can look, in place or by renaming a copy over it.
fn rewrite(text: Str) {
  if each(true, false) { return io.save("log", text) }
  empty_log()
  append("log", text)
}

test "after a log is seen empty, it may repeat its old text" {
  var log = follow("READY\n")
  empty_log()
  expect log.look() == :not_gained
  append("log", "READY\n")
  expect log.look() == :gained
}

test "a rewritten log's new line counts, whether it's shorter, as long or longer" {
  old_text = each("10:00 READY\n", "10:00 start\n")
  var log = follow(old_text)
  text = each("READY\n", "1 READY\n", "10:01 READY\n", "10:01 READY\nand serving\n")
  rewrite(text)
  expect log.look() == if old_text.ends_with(text) { :unsure } else { :gained }
}

test "a rewritten log's old lines don't count" {
  var log = follow("a\n10:00 READY\nb\n")
  rewrite(each("10:00 READY\nb\n", "edited\n10:00 READY\nb\n", "a\n10:00 READY\nb\nc\n"))
  expect log.look() == :not_gained
  append("log", "10:00 READY\n")
  expect log.look() == :gained
}

test "an old line doesn't become new when tail -c cuts off its start" {
  var log = follow("a\n10:00 READY\nb\n")
  rewrite("00 READY\nb\n")
  expect log.look() == :unsure
}

test "no stretch of a log's old text is ever new, wherever it's cut" {
  text = "1 READY\n2 READY, READY\nx\n"
  var log = follow(text)
  from = each(0..text.size)
  rewrite(text[from..each(from..=text.size)])
  expect log.look() != :gained
}

test "a phrase that's partly old doesn't become new in a rewrite" {
  var log = follow("10:00 R")
  for piece in if each(true, false) { ["EADY", "\n"] } else { ["EA", "DY\n"] } {
    append("log", piece)
    expect log.look() == :not_gained
  }

  rewrite("edited\n10:00 READY\n")
  expect log.look() == :not_gained
  rewrite("10:01 READY\n")
  expect log.look() == :gained
}

test "a new log that gets the first one's inode is still new" {
  var log = follow("READY\n")
  io.remove("log")

  // Either a watch reports the removal, or the folder is seen quiet without the log.
  if each(true, false) { log.hear(:after_removal) } else { pause(3s) }
  expect log.look() == :not_gained
  append("log", "READY\n")
  expect log.look() == :gained
}

fn filler() -> Text { "{".".repeat(1023)}\n".repeat(300) }

fn large_text() -> Text { "1 READY\n{filler()}2 READY\n{filler()}3 READY\n" }

test "a large log that's trimmed or edited gains nothing" {
  var log = follow(large_text())
  text = each("1 READY\n", "3 READY\n", large_text()[8..], large_text().replace("2 READY", ""))
  rewrite(text)

  // The line in the middle wasn't sampled, so it can't be told from a new one.
  expect log.look() == if text.contains("2 READY") { :unsure } else { :not_gained }
}

test "a large log's only mention is unknown if it wasn't sampled, and a rewrite moves it" {
  var log = follow("{filler()}2 READY\n{filler()}")
  rewrite("2 READY\n{filler()}")
  expect log.look() == :unsure
}

test "a line that wasn't sampled is unknown in a filtered copy of a large log" {
  var log = follow(large_text())
  io.save("log", "2 READY\n")
  expect log.look() == :unsure
  append("log", "2 READY\n")
  expect log.look() == :gained
}

test "a large log that's emptied and written to between two checks gains its new line" {
  var log = follow(large_text())
  empty_log()
  append("log", "4 READY\n")
  expect log.look() == :gained
}

test "a line that's added to a copy of the log counts, though the log is large or had that line" {
  old_text = each(filler(), large_text(), "4 READY\n")
  var log = follow(old_text)
  replace_by_copy("{old_text}4 READY\n")
  expect log.look() == :gained
}

test "a new line counts though the rewritten log is large by the next check" {
  var log = follow("1 READY\n")
  rewrite("2 READY\n{filler()}")
  expect log.look() == :gained
}

test "a sweep judges a line whole, wherever its chunks meet" {
  var log = follow("10:00 READY\n")
  hour = each(10, 11)
  rewrite("{".".repeat(chunk_bytes - each(0..14))}\n{hour}:00 READY\n{filler()}")
  expect log.look() == if hour == 10 { :not_gained } else { :gained }
}

test "a new line isn't lost if the log is rewritten again before the sweep reaches it" {
  var log = follow("1 READY\n")
  text = "{filler().repeat(8)}2 READY\n"
  replace_by_copy(text)
  expect log.check(MonotonicTime.distant_past()) == :behind
  empty_log()
  append("log", "edited\n{text}")
  expect log.look() == :gained
}

test "a copy's new line counts though the copy ends as the log did" {
  var log = follow("START\n")
  append("log", filler())
  expect log.look() == :not_gained
  replace_by_copy("READY\n{filler()}")
  expect log.look() == :gained
}

// A writer that didn't open the log to append keeps its place when the log is emptied.
test "a large log that's emptied under its writer isn't free of the line that comes next" {
  var log = follow(filler())
  empty_log()
  io.open_to_write("log").write_at(filler().size, "READY\n")
  expect log.look() == :unsure
}

test "a log that's emptied and written to before its first check isn't free of the phrase" {
  append("log", each("some old text\n", filler()))
  var log = start()
  empty_log()
  append("log", "READY\n")
  expect log.look() == :unsure
}

// The model knows which lines are new by when they were written. Lines are numbered, as a real
// log's are by their times.
type Action = write_ready | write_other | look | rotate | truncate | drop_first_line | save_copy
type Actions = List<Action> where it.size <= 12

test "a follower agrees with a model that knows each line's age" (actions: Actions) {
  var log = follow("0 other\n0 READY\n")
  var has_gained = false
  for number, action in actions {
    // The model says nothing of a line that's destroyed before any look.
    if has_gained and action is :rotate | :truncate | :drop_first_line {
      expect log.look() == :gained
    }

    match action {
      :write_ready => {
        append("log", "{number + 1} READY\n")
        has_gained = true
      }
      :write_other => append("log", "{number + 1} other\n")
      :look => expect (log.look() == :gained) == has_gained
      :rotate => {
        io.rename("log", "./log.{number}")
        append("log", "")
      }
      :truncate => empty_log()
      :drop_first_line => io.save("log", io.read("log").cut('\n').1 else [])
      :save_copy => io.save("log", io.read("log"))
    }
  }

  expect (log.look() == :gained) == has_gained
}

type Edit = add_ready | add_filler | put_ready_first | drop_first_line
type Route = in_place | by_copy
data Revision { edit_made: Edit, route: Route, is_looked_at: Bool }
type Revisions = List<Revision> where it.size <= 5

test "at any size, a new line is never denied and an old one never counts" (
  has_old_mention: Bool,
  is_large: Bool,
  revisions: Revisions,
) {
  padding = if is_large { filler() } else { "" }
  var text = "{padding}{if has_old_mention { "0 READY" } else { "0 other" }}\n{padding}"
  var log = follow(text), was_written = false
  for number, revision in revisions {
    text = match revision.edit_made {
      :add_ready => "{text}{number}: new READY\n"
      :add_filler => text + filler()
      :put_ready_first => "{number}: new READY\n{text}"
      :drop_first_line => copy (text.cut('\n').1 else "")
    }

    if revision.route is :by_copy {
      replace_by_copy(text)
    } else {
      empty_log()
      append("log", text)
    }

    has_new_line = text.contains("new READY")
    was_written = was_written or has_new_line
    if not revision.is_looked_at and number < revisions.size - 1 { continue }
    match log.look() {
      :gained => expect was_written
      :not_gained => expect not has_new_line
      // There's only room for doubt if some of the old text was never read.
      :unsure => expect is_large and (has_old_mention or was_written)
      :behind => panic("the look had no time limit")
    }
  }
}

type Setup = plain | hard_link | link | link_to_link | locked
type Successor = copy_renamed_over | fresh_after_rotation | fresh_behind_link

// Both files have the same text, so only the way that the second one arrived can say if it's new.
test "a copy is old, a fresh log is new and one behind a new link is unknown, however the log is named" {
  setup = each(Setup.all)
  if setup is :hard_link | :link | :link_to_link { append("real", "READY\n") }
  match setup {
    :plain => append("log", "READY\n")
    :hard_link => file_details.make_hard_link("real", "log")
    :link => file_details.make_symlink("real", "log")
    :link_to_link => {
      file_details.make_symlink("real", "middle")
      file_details.make_symlink("middle", "log")
    }
    :locked => file_details.append("log", "READY\n", 0o200)
  }

  var log = start()
  _ = log.look() catch _ { :unsure }
  successor = each(Successor.all)
  match successor {
    :copy_renamed_over => replace_by_copy("READY\n")
    :fresh_after_rotation => {
      io.rename("log", "log.1")
      log.note_removal()
      append("log", "READY\n")
      log.hear(:created)
    }
    :fresh_behind_link => {
      if setup is not :link | :link_to_link { return }
      append("next", "READY\n")
      repoint("log", "next")
    }
  }

  expect log.look() == match successor {
    :copy_renamed_over => if setup is :locked { :unsure } else { :not_gained }
    :fresh_after_rotation => :gained
    :fresh_behind_link => :unsure
  }
}

// Brings the path to a new file that has this text, by a link.
fn switch_to_release(text: Str, mode: Int = 0o644) {
  release = place("release.{io.list_names(".").size}")
  file_details.append(release, text, mode)
  repoint("log", release)
}

test "after a switch, lines are judged as in a rewrite wherever in a large log they are" {
  var log = follow("1 READY\n")
  pad = filler().repeat(4)
  (text, progress) = each(
    ("{pad}1 READY\n{pad}", Progress.unsure),
    ("1 READY\n{pad}2 READY\n{pad}", Progress.gained),
    ("2 READY\n{pad}1 READY\n", Progress.gained),
    ("{pad}READY\n{pad}", Progress.gained),
    ("{pad}{pad}", Progress.not_gained),
  )
  switch_to_release(text)
  expect log.look() == progress
}

test "a copy of a large log has its other lines unknown, and a log with no known line is new" {
  var log = follow(large_text())
  is_copy = each(true, false)
  switch_to_release(if is_copy { large_text() } else { "2 READY\n" })
  expect log.look() == if is_copy { :unsure } else { :gained }
}

test "an old line stays known after its log is emptied, and through later edits" {
  var log = follow("READY\n")
  empty_log()
  expect log.look() == :not_gained
  switch_to_release("READY\n")
  expect log.look() == :unsure
  replace_by_copy("edited\nREADY\n")
  expect log.look() == :unsure
}

test "a switch to a log that can't be read yet keeps its old line in doubt, and counts what's added" {
  var log = follow("READY\n")
  switch_to_release("READY\n", mode: 0o200)
  log.fail_to_look()
  is_added = each(true, false)
  if is_added { append("release.1", "READY\n") }
  file_details.chmod("release.1", 0o644)
  expect log.look() == if is_added { :gained } else { :unsure }
}

type Move = write_ready | write_other | write_to_spare | look | save_copy | swap | go_and_return
type Moves = List<Move> where it.size <= 10

// Two files with old text take turns at the log's name, as in a release and its rollback.
test "a line keeps its age wherever its file goes" (moves: Moves) {
  append("spare", "spare READY\n")
  var log = follow("first READY\n")
  var is_in_log = false, is_in_spare = false, was_spare_seen = false
  for number, move in moves {
    match move {
      :write_ready => {
        append("log", "{number} READY\n")
        is_in_log = true
      }
      :write_other => append("log", "{number} other\n")
      // A file only counts from when it's first seen at the name.
      :write_to_spare => if was_spare_seen {
        append("spare", "{number} READY\n")
        is_in_spare = true
      }
      :look => {}
      :save_copy => io.save("log", io.read("log"))
      :swap => {
        io.rename("log", "away")
        io.rename("spare", "log")
        io.rename("away", "spare")
        log.note_removal()
        swap(edit is_in_log, edit is_in_spare)
        was_spare_seen = true
      }
      :go_and_return => {
        io.rename("log", "away")
        log.note_removal()
        expect (log.look() == :gained) == is_in_log
        io.rename("away", "log")
      }
    }

    if move is :write_ready | :write_other | :write_to_spare { continue }

    // The file that has just left is read to its end.
    has_gained = is_in_log or (move is :swap and is_in_spare)
    expect log.look() == if has_gained { :gained } else { :not_gained }
    if has_gained { return }
  }
}

// Starts to follow a log that has this text already, and can't be opened until `uncover`.
fn follow_unreadable(text: Str) -> Follower {
  append("log", text)
  file_details.chmod("log", 0o200)
  var log = start()
  log.fail_to_look()
  log
}

fn Follower.fail_to_look(edit self) { expect @look() fails io.Error { reason: :denied, .. } }
fn uncover() { file_details.chmod("log", 0o644) }

test "a phrase that's written while the log can't be read is found once it can be" {
  var log = follow_unreadable(each("", "other\n", "READY\n"))
  append("log", "READY\n")
  if each(true, false) { log.fail_to_look() }
  uncover()
  expect log.look() == :gained
}

test "a phrase that's written before the first look at a locked log is found once it can be read" {
  append("log", "")
  file_details.chmod("log", 0o200)
  var log = start()
  append("log", "READY\n")
  uncover()
  expect log.look() == :gained
}

test "a phrase is found once it can be read, in a log that's locked, made or moved in later" {
  append("old", "other\n")
  var log = follow("")
  match each("locked", "made", "moved") {
    "made" => io.rename("log", "log.1")
    "moved" => io.rename("old", "log")
    else => {}
  }

  append("log", "")
  file_details.chmod("log", 0o200)
  log.fail_to_look()
  append("log", "READY\n")
  uncover()
  expect log.look() == :gained
}

test "a log that's open already is still read after it has been locked" {
  var log = follow("")
  file_details.chmod("log", 0o200)
  log.fail_to_look()
  append("log", "READY\n")
  expect log.look() == :gained
}

test "a log that was written to in the dark is free of a phrase that's nowhere in it" {
  var log = follow_unreadable(".".repeat(each(0, 10, chunk_bytes, chunk_bytes + 10)))
  append("log", "other\n")
  uncover()
  expect log.look() == :not_gained
}

test "an earlier mention in a log that was written to in the dark is neither old nor new" {
  var log = follow_unreadable(each("READY\n", "REA", "{filler().repeat(4)}READY\n{filler()}"))
  append("log", "DY\n")
  if each(true, false) { log.fail_to_look() }
  uncover()
  expect log.look() == :unsure and log.look() == :unsure
  append("log", "READY\n")
  expect log.look() == :gained
}

test "a rewrite in the dark that keeps the log's size is noticed" {
  var log = follow_unreadable("other\n")
  file_details.chmod("log", 0o644)
  io.open_to_write("log").write_at(0, "READY")
  expect log.look() == :unsure
}

test "a log that goes or is cut short before it can be read may have had the phrase" {
  var log = follow_unreadable("other\n")
  append("log", "READY\n")
  match each("removed", "rotated", "remade", "emptied") {
    "removed" => {
      io.remove("log")
      log.note_removal()
      log.hear(:after_removal)
    }
    "rotated" => {
      io.rename("log", "log.1")
      append("log", "a longer line than both of those\n")
    }
    "remade" => {
      io.remove("log")
      log.note_removal()
      append("log", "a longer line than both of those\n")
    }
    else => {
      uncover()
      empty_log()
    }
  }

  expect log.look() == :unsure
  append("log", "READY\n")
  expect log.look() == :gained
}

test "a log that's cut short in the dark doesn't make its old text new" {
  var log = follow_unreadable("READY\nstopping\n")
  uncover()
  io.open_to_write("log").resize(6)
  expect log.look() == :unsure
}

test "a locked log that's there at the start is old, however lately it was written" {
  file_details.append("log", "READY\n", 0o200)
  var log = Follower.start("log", copy "READY".bytes)
  uncover()
  expect log.look() == :not_gained
}

test "a locked log that stood in for a while may have had the phrase" {
  var log = follow("")
  io.rename("log", "away")
  file_details.append("log", "READY\n", 0o200)
  log.fail_to_look()
  io.rename("away", "log")
  expect log.look() == :unsure
}

test "a folder that stood in had no text to miss" {
  io.make_folders("log")
  var log = start()
  expect log.look() fails io.Error { reason: :is_folder, .. }
  io.remove("log")
  expect log.look() == :not_gained
}

test "a log that's restored in the dark is old, though it was seen to grow" {
  written = Clock.now()
  var log = start()
  file_details.append("log", "", 0o200)
  log.fail_to_look()
  append("log", "READY\n")
  set_time("log", written)
  uncover()
  expect log.look() == :not_gained
}

test "behind a closed folder, a log that has been written to isn't free of a phrase in it" {
  append("log", "READY\n")
  Fs.denied = ["log"]
  var log = start()
  log.fail_to_look()
  Fs.denied = []
  is_written = each(true, false)
  if is_written {
    append("log", "READY\n")
    FileInfo.id_of.answer_next(:ok(unix.FileIdentity { mount: 1, created: 0 }))
  }

  expect log.look() == if is_written { :unsure } else { :not_gained }
}

type DarkAction = write_ready | write_other | look | rotate | truncate | lock | unlock
type DarkActions = List<DarkAction> where it.size <= 10

test "whenever a log can be read, no answer about it is wrong" (
  has_old_mention: Bool,
  starts_locked: Bool,
  actions: DarkActions,
) {
  append("log", if has_old_mention { "0 READY\n" } else { "0 other\n" })
  if starts_locked { file_details.chmod("log", 0o200) }
  var log = start()
  var has_gained = false, is_locked = starts_locked
  _ = log.look() catch _ { :unsure }
  for number, action in actions + [DarkAction.unlock, :look] {
    // A look, though it may fail, comes between a write and whatever destroys it.
    if action is :rotate | :truncate {
      _ = log.look() catch _ { :unsure }
    }

    match action {
      :write_ready => {
        append("log", "{number + 1} READY\n")
        has_gained = true
      }
      :write_other => append("log", "{number + 1} other\n")
      :look => {
        progress = log.look() catch _ { :unsure }
        expect progress != if has_gained { :not_gained } else { :gained }
      }
      :rotate => {
        io.rename("log", "./log.{number}")
        file_details.append("log", "", if is_locked { 0o200 } else { 0o644 })
      }
      :truncate => {
        uncover()
        empty_log()
        if not is_locked { continue }
        file_details.chmod("log", 0o200)

        // Emptying and refilling a locked log between two looks can't be told from adding to it.
        _ = log.look() catch _ { :unsure }
      }
      :lock | :unlock => {
        is_locked = action is :lock
        file_details.chmod("log", if is_locked { 0o200 } else { 0o644 })
      }
    }
  }
}

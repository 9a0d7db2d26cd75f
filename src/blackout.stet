// Keeps track of a log while it can't be opened. Its size and times can usually still be had, and
// they say which of its text will be new once it can be read, and whether any may have been lost.
import system { FileTime }
import unix { Metadata }

// A file that has been found at the log's name, and not read yet.
pub data Unread {
  last_seen: Metadata,
  // The text before this is taken to be old, and whatever follows it to have been added.
  old_size: Size,
  // It may have held old text when it was found, whatever its stamps say.
  is_old: Bool,
  // It has been written to, and that may have put new text before `old_size` too.
  was_written: Bool,
}

pub type Blackout {
  // A file with a stamp from before this hasn't been written to since the start.
  cutoff: FileTime,
  pub readonly unread: Unread? = none,
  // The last look couldn't even tell what was at the name.
  is_hidden: Bool = false,
  // Some text may have been written that can never be told to be free of the phrase.
  pub readonly may_have_missed: Bool = false,
}
  claim if @unread is some(file) { file.old_size <= file.last_seen.size }
  claim every method {
    if old @may_have_missed { @may_have_missed }
  }

pub fn Blackout.new(cutoff: FileTime) -> Blackout { Blackout { cutoff } }
pub fn Blackout.note_hidden(edit self) { @is_hidden = true }

// The name leads nowhere, or to a file that's being followed already.
pub fn Blackout.note_gone(edit self) {
  claim @may_have_missed == (old @may_have_missed or old @unread is not none)

  if @unread.take() is not none { @may_have_missed = true }
  @is_hidden = false
}

// Notes a file at the log's name. `is_original` says that this look is the start itself.
pub fn Blackout.note_file(edit self, file: Metadata, is_original: Bool = false) {
  claim @unread is some(now) and now.last_seen == file and not @is_hidden

  // Text is given up on just if the file has been replaced or cut short.
  claim @may_have_missed
    == (old @may_have_missed or (old @unread is some(was) and not continues(file, was.last_seen)))

  // The harm: text that was added in the dark is skipped as old.
  claim if old @unread is some(was)
      and continues(file, was.last_seen)
      and file.modified >= @cutoff {
    @unread is some(now) and now.old_size == was.old_size
  }

  // The opposite harm: a file that hasn't been written to since the start has new text.
  claim if file.modified < @cutoff {
    @unread is some(now) and now.is_old and now.old_size == file.size
  }

  size = Size.of(file.size) else panic("a file's size is out of range")
  is_untouched = file.modified < @cutoff
  var unread = Unread {
    last_seen: file,
    old_size: size,
    is_old: is_original or is_untouched,
    was_written: @is_hidden and not is_untouched,
  }

  if @unread is some(earlier) {
    is_same = earlier.last_seen.is_same_file(file)
    if not is_same or file.size < earlier.last_seen.size { @may_have_missed = true }
    if not is_same and not is_untouched and earlier.last_seen.size > 0 {
      // No removal has been noted, so this may be a copy of the last file.
      unread.is_old = true
      unread.was_written = true
    }

    if is_same and not is_untouched {
      unread.old_size = min(earlier.old_size, size)
      unread.is_old = earlier.is_old
      unread.was_written = earlier.was_written or has_changed(file, earlier.last_seen)
    }
  }

  @unread = unread
  @is_hidden = false
}

// The file at the log's name has been opened. Returns what's known of its text.
pub fn Blackout.end(edit self, file: Metadata) -> Unread {
  @note_file(file)
  @unread.take() else panic("the file has just been noted")
}

spec fn continues(file: Metadata, earlier: Metadata) -> Bool {
  file.device == earlier.device and file.inode == earlier.inode and file.size >= earlier.size
}

fn has_changed(file: Metadata, earlier: Metadata) -> Bool {
  file.size != earlier.size or file.modified != earlier.modified
}

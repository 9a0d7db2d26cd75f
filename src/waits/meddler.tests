// A fake that acts in the middle of a check, just before the waiter looks at a file.
import exec { FakeExec, Scripts }
import io
import sim
import system { Disks, FakeDisk }
import ../disk { append, touch }
import ../shell { first_pid }

with Fs, Disk, Disks, FileInfo, FileControl = FakeDisk.new(), Exec, Scripts = FakeExec.new()

// The plot begins just before the waiter's `at`th look at a file, and goes on for `gap` looks.
pub shared type Meddler { at: Int, gap: Int, plot: Plot, here: io.Folder, pub looks: Int = 0 }

pub type Plot =
  | get_ready
  | pass_the_lock
  | swap_the_links
  | fail_then_get_ready
  | remake_the_log
  | pass_the_time
  | touch_both
  | stall  // The look takes a while, as on a slow disk.
  // The command logs its last words and is killed. Only the looks after its launch are counted.
  | crash

pub fn meddler(plot: Plot, at: Int, gap: Int = 1) -> Meddler {
  Meddler { at, gap, plot, here: io.Folder.open_to_edit(".") }
}

// `io.rename` may wait, which a provider of FileInfo mustn't.
fn rename_at_once(folder: io.Folder, from: Str, to: Str) {
  expect FileControl.rename_new_in(folder.handle, from, folder.handle, to) == :done
}

fn set_time_at_once(folder: io.Folder, name: Str, seconds: Int) {
  time = system.FileTime.of(Moment.from_seconds(seconds))
  expect FileControl.set_times_in(folder.handle, name, time, time) == :done
}

pub Meddler is FileInfo {
  fn stat(edit self, at: system.At, follow: Bool) -> FileInfo.stat {
    @meddle() catch e { panic("couldn't change a file: {e}") }
    FileInfo.stat(at, follow)
  }

  forward stat_of, id_of, open_parent, read_folder, read_names, read_link_in, disk_space
  forward get_attribute, read_attributes, check_access, has_writer_in, real_path_of, take_cause
  forward forget_causes, are_new_files_private
}

fn Meddler.meddle(edit self) fails io.Error {
  if @plot is :crash and Scripts.child_with_pid(first_pid) is none { return }
  is_first = @looks == @at
  is_second = @looks == @at + @gap
  @looks += 1
  match @plot {
    :get_ready => {
      if is_first { rename_at_once(@here, "staged", "a") }
      if is_second { touch("a/b/ready") }
    }
    :pass_the_lock => if @looks > @at and @looks <= @at + @gap {
      (from, to) = if (@looks - @at) % 2 == 1 { ("one", "two") } else { ("two", "one") }
      rename_at_once(@here, from, to)
    }
    :swap_the_links => if @looks > @at and @looks <= @at + @gap {
      target: Path = if (@looks - @at) % 2 == 1 { "two" } else { "one" }
      expect FileControl.symlink_in(target, @here.handle, "new-link") == :done
      expect Fs.rename(:path("new-link"), :path("current")) == :done
    }
    :fail_then_get_ready => if is_first {
      touch("failed")
      touch("ready")
    }
    :remake_the_log => if is_first {
      expect FileControl.remove_in(@here.handle, "log") == :done
      append("log", "READY\n")
    }
    :pass_the_time => if @looks > @at and @looks <= @at + @gap {
      (from, to) = if (@looks - @at) % 2 == 1 { ("two", "one") } else { ("one", "two") }
      set_time_at_once(@here, from, 0)
      set_time_at_once(@here, to, 1)
    }
    :touch_both => if Fs.files.has("busy") {
      for name in ["one", "two"] { set_time_at_once(@here, name, @looks) }
    }
    :stall => if is_first { sim.block_core(50ms) }
    :crash => if is_first and Scripts.child_with_pid(first_pid) is some(child) {
      append("log", "FATAL\n")
      expect Exec.signal(child, :kill, false) == :done
    }
  }
}

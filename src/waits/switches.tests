// Waits while a link or a moved folder brings the path to another release.
import file_details
import io
import tasks
import ../disk { append, edit_with_backup, pause, place, rename, repoint, touch }
import ../probes { Finding }
import ../waiter { is_at, wait, wait_during }

with waiter

// The ways to bring the path to the release in the folder `next`, from the one in `first`.
table Switch          | path: Str         | first: Str = "first" {
  link_renamed_over   | "current/log"
  link_made_again     | "current/log"
  own_link_renamed    | "own"
  own_link_made_again | "own"
  link_in_new_folder  | "app/current/log"
  folder_moved        | "first/log"
  moved_after_removal | "first/log"
  moved_to_new_folder | "top/release/log" | "top/release"
}

fn Switch.to(self, next: Str, gap: Duration) {
  (link, target) = match self {
    :link_renamed_over | :link_made_again => ("current", copy next)
    :own_link_renamed | :own_link_made_again => ("own", "{next}/log")
    else => ("app/current", "../{next}")
  }

  away = place("before.{next}")
  match self {
    :link_renamed_over | :own_link_renamed =>
      return repoint(place(link), place(target), durable: false)
    :link_made_again | :own_link_made_again => io.remove(place(link), durable: false)
    :link_in_new_folder | :moved_to_new_folder => {
      parent = place(@path.cut('/').0)
      if io.exists(parent) { rename(parent, away) }
      file_details.make_folder(parent, 0o755, durable: false)
    }
    :folder_moved => rename("first", away)
    :moved_after_removal => for name in ["first/log", "first"] {
      io.remove(place(name), durable: false)
    }
  }

  if gap > 0s { pause(gap) }
  if self is :folder_moved | :moved_after_removal | :moved_to_new_folder {
    rename(place(next), place(@first))
  } else {
    file_details.make_symlink(place(target), place(link))
  }
}

fn make_release(folder: Str, text: Str) {
  io.make_folders(place(folder), durable: false)
  append(place("{folder}/log"), text)
}

fn Switch.set_up(self, text: Str) {
  make_release(@first, text)
  if not io.exists(place(@path)) { @to("first", 0s) }
  pause(1s)
}

type Release = one | two
type Deed = switch_to(Release) | spoil(Release) | mend(Release) | remove(Release)
type Deeds = List<Deed> where it.size <= 4
type Deployment = List<Deeds> where it.size <= 3

// How the condition reaches a release. If it `is_lock`, the release is good without its file.
table Reach    | line: Str                 | is_lock: Bool = false {
  by_folder    | "exists current/file"
  by_file      | "exists current"
  to_a_lock    | "absent current/file"     | true
  to_a_failure | "not exists current/file" | true
}

data Releases { reach: Reach, current: Release = :one }

fn Releases.is_good(self, release: Release) -> Bool {
  io.exists("./{release.name}/file") != @reach.is_lock
}

fn Releases.apply(edit self, deed: Deed) {
  match deed {
    :switch_to(release) => {
      target = if @reach is :by_file { "{release.name}/file" } else { copy release.name }
      repoint("current", place(target), durable: false)
      @current = release
    }
    :spoil(release) | :mend(release) => {
      io.make_folders("./{release.name}", durable: false)
      file: Path = "./{release.name}/file"
      if (deed is :spoil(_)) == @reach.is_lock {
        touch(file)
      } else {
        io.remove(file, durable: false)
      }
    }
    :remove(release) => {
      io.remove("./{release.name}/file", durable: false)
      io.remove("./{release.name}", durable: false)
    }
  }
}

test "a rollback to a release with an old log doesn't count, and a new release's own line does" {
  io.make_folders("one")
  append("one/log", "READY\n")
  pause(5ms)
  outcome = wait_during("gains current/log READY", 0s, () => {
    repoint("current", "one")
    pause(1s)
    io.make_folders("two")
    append("two/log", "10:05 READY\n")
    repoint("current", "two")
  })

  expect is_at(outcome, :succeeded, 2250ms)
}

test "no switch makes a known old line new, or hides a new one" {
  set_time_limit(120s)
  how = each(Switch.all)
  how.set_up("10:00 READY\n")
  if each(true, false) { Fs.max_watches = 0 }
  gap = each(0s, 150ms)
  has_detour = each(true, false)
  (text, addition, finding) = each(
    ("10:00 READY\nstarting\n", "", Finding.unsure),
    ("edited\n10:00 READY, again\n", "", Finding.unsure),
    ("10:00 READY\n", "10:00 READY\n", Finding.known(true)),
    ("10:00 READY\n10:05 READY\n", "", Finding.known(true)),
    ("10:00 READY\n00 READY\n", "", Finding.unsure),
    ("00 READY\n", "", Finding.known(true)),
    ("starting\n", "", Finding.known(false)),
    ("starting\n10:00 REA", "DY\n", Finding.known(true)),
  )
  outcome = wait_during("gains {how.path} READY", 0s, () => {
    make_release("other", "other\n")
    make_release("next", text)
    pause(10ms)
    if has_detour {
      how.to("other", gap)
      pause(500ms)
    }

    how.to("next", gap)
    pause(500ms)
    append(place(how.path), addition)
  })

  expect outcome.findings == [finding]
}

test "a log that's created at its name after a switch may repeat an old line" {
  how = each(Switch.all)
  how.set_up("READY\n")
  outcome = wait_during("gains {how.path} READY", 0s, () => {
    io.make_folders("next")
    how.to("next", 0s)
    pause(100ms)
    append(if how.path == "own" { "next/log" } else { place(how.path) }, "READY\n")
  })

  expect outcome.verdict == :succeeded
}

test "a log may repeat an old line in folders that are made afresh, or where a link already leads" {
  make_release("first/logs", "READY\n")
  repoint("current", "first")
  is_switched = each(true, false)
  outcome = wait_during("gains current/logs/log READY", 0s, () => {
    if is_switched { repoint("current", "next", durable: false) } else { rename("first", "away") }

    make_release(if is_switched { "next/logs" } else { "first/logs" }, "READY\n")
  })

  expect is_at(outcome, :succeeded, 1250ms)
}

test "a shared log's old line isn't new after a switch, a cleanup and an edit, in any order" {
  append("log", "key=1\nREADY\n")
  for release in ["one", "two"] {
    io.make_folders("./{release}")
    file_details.make_symlink("../log", "./{release}/log")
  }

  repoint("current", "one")
  edited_at = each(0..3)
  outcome = wait_during("gains current/log READY", 0s, () => {
    if edited_at == 0 { edit_with_backup() }
    repoint("current", "two", durable: false)
    if edited_at == 1 { edit_with_backup() }
    for name in ["one/log", "one"] { io.remove(place(name), durable: false) }
    if edited_at == 2 { edit_with_backup() }
  })

  // Until the last change on its way, the path may have led through the link that was removed.
  expect outcome.findings[0] == if edited_at == 2 { :unsure } else { :known(false) }
}

// No check comes between the deeds of one burst.
test "the holding period is restarted by what happens on the path, and by nothing off it" (
  reach: Reach,
  bursts: Deployment,
) {
  var releases = Releases { reach }
  for deed in [Deed.mend(:one), :mend(:two), :switch_to(:one)] { releases.apply(deed) }
  ((earliest, may_lapse), outcome) = tasks.all(
    () => {
      var end = 3s, has_doubt = false
      for number, burst in bursts {
        pause(500ms)
        var watched: Release? = releases.current

        // A link that's repointed twice may have led anywhere in between.
        if burst.count(deed => deed is :switch_to(_)) > 1 { has_doubt = true }
        for deed in burst {
          // A folder that's made during the burst has no watch yet.
          if watched is some(release) and not io.exists("./{release.name}") { watched = none }
          was_good = releases.is_good(releases.current)
          releases.apply(deed)
          if releases.is_good(releases.current) { continue }
          has_doubt = true

          // No watch sees what a link is repointed at until the next check.
          if was_good and releases.current == watched and deed is not :switch_to(_) {
            end = 3s + 500ms * (number + 1)
          }
        }
      }

      (end, has_doubt)
    },
    () => wait(reach.line, 3s),
  )

  expect outcome.elapsed >= earliest
  if not may_lapse { expect is_at(outcome, :succeeded, 3s) }
}

test "a change to a release is a lapse just if the path may have led there at the time" {
  var releases = Releases { reach: :to_a_lock }
  for deed in [Deed.mend(:one), :mend(:two), :switch_to(:one)] { releases.apply(deed) }
  (burst, end) = each(
    ([Deed.switch_to(:two), :spoil(:one), :remove(:two), :mend(:two)], 3s),
    ([Deed.spoil(:one), :mend(:one), :switch_to(:two), :remove(:one)], 4250ms),
    ([Deed.switch_to(:two), :switch_to(:one), :spoil(:one), :mend(:one)], 4250ms),
    ([Deed.switch_to(:one), :spoil(:one), :mend(:one), :switch_to(:two)], 4250ms),
  )
  outcome = wait_during(releases.reach.line, 3s, () => {
    var later = copy releases
    for deed in burst { later.apply(deed) }
  })

  expect is_at(outcome, :succeeded, end)
}

test "a file that both releases lead to can still lapse just after a switch" {
  touch("ready")
  for release in Release.all {
    io.make_folders("./{release.name}")
    file_details.make_symlink("../ready", "./{release.name}/ready")
  }

  repoint("current", "one")
  outcome = wait_during("exists current/ready", 3s, () => {
    repoint("current", "two", durable: false)
    io.remove("ready", durable: false)
    touch("ready")
  })

  expect is_at(outcome, :succeeded, 4250ms)
}

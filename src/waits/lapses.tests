// What restarts the holding period. The changes that each test makes are all over before the waiter
// next runs.
import file_details
import io
import tasks
import ../disk { pause, place, rename, repoint, touch }
import ../waiter { is_at, wait, wait_during }

with waiter

type Occupant = file | folder | broken_link | link_into_nowhere | link_through_file | good_link

fn put(occupant: Occupant, at: Path) {
  match occupant {
    :file => touch(at)
    :folder => file_details.make_folder(at, 0o755, durable: false)
    :broken_link => file_details.make_symlink("nowhere", at)
    :link_into_nowhere => file_details.make_symlink("no/where", at)
    :link_through_file => file_details.make_symlink("real/x", at)
    :good_link => file_details.make_symlink("real", at)
  }
}

test "a lock that's taken and released between two checks restarts the holding period" {
  outcome = wait_during(
    each("absent lock", "not exists lock", "exists . unless exists lock"),
    3s,
    () => {
      touch("lock")
      io.remove("lock")
    },
  )
  expect is_at(outcome, :succeeded, 4250ms)
}

test "a folder that comes and goes restarts the holding period, however its path is spelled" {
  path = "{each("", "./", "././")}lock{each("", "/", "/.", "/./", "//./.")}"
  outcome = wait_during("absent {path}", 3s, () => {
    file_details.make_folder("lock", 0o755, durable: false)
    io.remove("lock", durable: false)
  })

  expect is_at(outcome, :succeeded, 4250ms)
}

test "a file, or a folder above it, that goes and comes back restarts the holding period" {
  io.make_folders("a/b")
  touch("a/b/ready")
  moved = each("a", "a/b", "a/b/ready")
  outcome = wait_during("exists a/b/ready", 3s, () => {
    io.rename(place(moved), "away")
    io.rename("away", place(moved))
  })

  expect is_at(outcome, :succeeded, 4250ms)
}

test "a gap between two alternatives restarts the holding period" {
  touch("a")
  outcome = wait_during("exists a or exists b", 3s, () => {
    io.remove("a")
    touch("b")
  })

  expect is_at(outcome, :succeeded, 4250ms)
}

test "lost events restart the holding period" {
  outcome = wait_during("absent lock", 3s, () => Watch.emit(-1, :events_lost, false, 0, ""))
  expect is_at(outcome, :succeeded, 4250ms)
}

test "a watcher that breaks restarts the holding period, since it takes its events with it" {
  outcome = wait_during("absent lock", 3s, () => {
    Watch.read.answer_next(each(:failed(:other), :malformed))
    touch("unrelated")
  })

  expect is_at(outcome, :succeeded, 4250ms)
}

test "changes that leave the condition true don't restart the holding period" {
  for folder in ["one", "two"] {
    io.make_folders("./{folder}")
    touch("./{folder}/ready")
  }

  repoint("current", "one")
  line = "exists current/ready and absent run/lock and ( exists . or exists flag )"
  outcome = wait_during(line, 3s, () => {
    io.save("one/ready", "replaced by a rename")
    repoint("current", "two")
    io.make_folders("run")
    touch("flag")
    io.remove("flag")
  })

  expect is_at(outcome, :succeeded, 3s)
}

test "whatever takes a path's name is a lapse just if the path then exists" {
  touch("real")
  occupant = each(Occupant.all)
  is_renamed = each(true, false)
  was_link = is_renamed and occupant is not :folder and each(true, false)
  if was_link { put(:broken_link, "name") }
  path = each("name", "name/")
  line = "{each("not exists", "exists . unless fresh")} {path}"
  loses_target = each(true, false)
  (exists, outcome) = tasks.all(
    () => {
      pause(1250ms)
      put(occupant, if is_renamed { "new" } else { "name" })
      if is_renamed { rename("new", "name") }
      found = file_details.metadata(place(path), follow: true) is not none

      // A lapse is over at once, by the loss of the name or of what it leads to.
      if found and occupant is :good_link and loses_target {
        io.remove("real", durable: false)
      } else if found {
        io.remove("name", durable: false)
      }

      found
    },
    () => wait(line, 3s),
  )

  expect is_at(outcome, :succeeded, if exists { 4250ms } else { 3s })
}

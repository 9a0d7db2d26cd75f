// Waits for a log that is unreadable, busy, edited or replaced.
import file_details
import io
import tasks
import ../disk { append, edit_with_backup, pause, place, rename, repoint, touch }
import ../judge { Verdict }
import ../parse
import ../waiter { Waiter, is_at, wait, wait_during }
import ./meddler { meddler }

with waiter

// The ways for another file with the same text to take the log's name.
table Handover           | is_fresh: Bool = false {
  renamed_over
  backed_up
  backed_up_slowly
  backup_removed_meanwhile
  // A writer makes a log of its own between the two renames.
  raced_by_writer
  raced_slowly
  // This one may be a copy or a fresh log.
  behind_new_link
  created_after_rotation | true
  created_after_removal  | true
  renamed_after_removal  | true
  in_new_folder          | true
}

// No time passes, and so no check is made, except in a `pause`.
fn hand_over(how: Handover) {
  append("copy", "10:00 READY\n")
  match how {
    :renamed_over => {}
    :created_after_removal | :renamed_after_removal => io.remove("logs/log", durable: false)
    :in_new_folder => {
      rename("logs", "./logs.{io.list_names(".").size}")
      file_details.make_folder("logs", 0o755, durable: false)
    }
    else => rename("logs/log", "logs/log.bak")
  }

  if how is :backup_removed_meanwhile { io.remove("logs/log.bak", durable: false) }
  if how is :raced_by_writer | :raced_slowly { append("logs/log", "other\n") }
  if how is :backed_up_slowly | :backup_removed_meanwhile | :raced_slowly { pause(150ms) }
  match how {
    :created_after_rotation | :created_after_removal | :in_new_folder => {
      append("logs/log", "10:00 READY\n")
      io.remove("copy", durable: false)
    }
    :behind_new_link => {
      target = "next.{io.list_names("logs").size}"
      rename("copy", "logs/{target}")
      repoint("logs/log", place(target), durable: false)
    }
    else => rename("copy", "logs/log")
  }
}

fn make_old_log(is_linked: Bool, mode: Int = 0o644) {
  io.make_folders("logs")
  file_details.append(if is_linked { "logs/real" } else { "logs/log" }, "10:00 READY\n", mode)
  if is_linked { file_details.make_symlink("real", "logs/log") }
}

type Handovers = List<Handover> where 1 <= it.size <= 4

test "a failure that's logged while the log can't be read still wins" {
  file_details.append("log", "", 0o200)
  outcome = wait_during("exists ready unless gains log FATAL", 0s, () => {
    append("log", "FATAL\n")
    pause(1s)
    file_details.chmod("log", 0o644)
    touch("ready")
  })

  expect is_at(outcome, :failed, 2250ms)
}

test "a log that's replaced before it can be read holds up success, with a warning" {
  file_details.append("log", "", 0o200)
  outcome = wait_during("exists ready unless gains log FATAL", 0s, () => {
    append("log", "FATAL\n")
    io.remove("log")
    append("log", "other text\n")
    touch("ready")
  })

  expect is_at(outcome, :timed_out, 20s) and outcome.findings == [:known(true), :unsure]
  expect Log.lines == [
    `files-agree: can't examine "log" (access is denied)`,
    `files-agree: can't tell what "log" gained while unreadable, or in a rewrite`,
  ]
}

test "a busy log neither holds up success nor gets a check for each write" {
  outcome = wait_during("exists . unless gains log FATAL", 1300ms, () => {
    for _ in 0..200 {
      append("log", "busy\n")
      _ = Timer.sleep(500us)
    }
  })

  expect outcome.verdict == :succeeded and 1300ms <= outcome.elapsed <= 1310ms
  expect Watch.add.calls.size < 20
}

test "a log that hasn't been read to its end by the timeout isn't free of the phrase" {
  touch("log")
  condition = parse.parse(["exists", ".", "unless", "gains", "log", "FATAL"])
  var waiter = Waiter.start(condition, 0s, 0s)
  append("log", ".".repeat(3 << 20) + "FATAL")
  outcome = waiter.run(() => {})
  expect outcome.verdict == :timed_out and outcome.findings == [:known(true), :behind]
}

test "a log that's made again between two checks may repeat its old text" {
  append("log", "READY\n")
  outcome = wait_during("gains log READY", 0s, () => {
    io.remove("log")
    append("log", "READY\n")
  })

  expect is_at(outcome, :succeeded, 1250ms)
}

test "a copy that's renamed over the log stays old when its folder goes and comes back" {
  io.make_folders("logs")
  append("logs/log", "READY\n")
  outcome = wait_during("gains logs/log READY", 0s, () => {
    io.save("logs/log", "READY\n")
    pause(1s)
    io.rename("logs", "away")
    io.rename("away", "logs")
  })

  expect is_at(outcome, :timed_out, 20s)
}

test "an edit with a backup leaves the old lines old, and one that's repeated later counts" {
  append("log", "10:00 READY\nkey=1\n")
  (line, verdict) = each(
    ("gains log READY", Verdict.succeeded),
    ("exists never unless gains log READY", Verdict.failed),
  )
  gap = each(0s, 100ms)
  outcome = wait_during(line, 0s, () => {
    edit_with_backup(gap)
    pause(1s)
    append("log", "10:00 READY\n")
  })

  expect is_at(outcome, verdict, 2250ms + gap)
}

test "a repeated line counts just when a log starts afresh" (
  handovers: Handovers,
  is_linked: Bool,
) {
  make_old_log(is_linked)
  outcome = wait_during("gains logs/log READY", 0s, () => {
    for how in handovers { _ = tasks.all(() => hand_over(how), () => pause(1s)) }
  })

  if handovers.find_where(how => how.is_fresh) is some(step) {
    expect is_at(outcome, :succeeded, 1250ms + 1s * step)
  } else {
    // A writer's log that no check saw may have had the line, and been what was copied.
    is_in_doubt = handovers.has(:raced_by_writer) or handovers.has(:behind_new_link)
    expect outcome.findings[0] == if is_in_doubt { :unsure } else { :known(false) }
  }
}

test "two handovers with no check between them may leave a line unknown, but never misjudged" {
  make_old_log(each(true, false))
  (first, second) = (each(Handover.all), each(Handover.all))
  outcome = wait_during("gains logs/log READY", 0s, () => {
    hand_over(first)
    hand_over(second)
  })

  // A fresh log that comes and goes between two checks needn't count.
  if second.is_fresh or second is :behind_new_link { expect outcome.findings != [:known(false)] }
  if second.is_fresh and second is not :in_new_folder { expect outcome.verdict == :succeeded }

  // Once the writer's log has lasted a while, a copy that's made later is taken to be of that.
  saw_fresh_log = first.is_fresh or first is :raced_slowly
  if not saw_fresh_log and not second.is_fresh { expect outcome.verdict == :timed_out }
}

test "after a log that couldn't be read, a fresh log counts and a copy is unknown" {
  make_old_log(each(true, false), mode: 0o200)
  how = each(Handover.all)
  outcome = wait_during("gains logs/log READY", 0s, () => hand_over(how))

  // None of the old lines is known, so nothing behind a new link is in doubt.
  is_new = how.is_fresh or how is :behind_new_link
  expect outcome.findings[0] == if is_new { :known(true) } else { :unsure }
}

test "with no watch, a repeated line only counts if the looks show a fresh start" {
  make_old_log(is_linked: false)
  Fs.max_watches = 0
  how = each(Handover.all)
  outcome = wait_during("gains logs/log READY", 0s, () => hand_over(how))
  expect outcome.findings[0] == match how {
    // A look that finds neither a log nor its backup has seen a removal.
    :backup_removed_meanwhile => :known(true)
    :renamed_over | :created_after_removal | :renamed_after_removal => :known(false)
    else => :unsure
  }
}

test "a log that has been moved and linked back can be edited in its new place" {
  append("log", "10:00 READY\n")
  io.make_folders("logs")
  if each(true, false) { Fs.max_watches = 0 }
  outcome = wait_during("gains log READY", 0s, () => {
    rename("log", "logs/log")
    repoint("log", "logs/log")
    pause(1s)
    hand_over(:renamed_over)
  })

  expect outcome.findings == [:known(false)]
}

test "lost events leave an edit with a backup in doubt, since a rotation may have followed" {
  make_old_log(is_linked: false)
  outcome = wait_during("exists ready unless gains logs/log READY", 0s, () => {
    hand_over(:backed_up)
    Watch.emit(-1, :events_lost, false, 0, "")
    touch("ready")
  })

  expect outcome.findings == [:known(true), :unsure]
}

test "an edit with a backup doesn't restart the holding period" {
  make_old_log(each(true, false))
  how = each(Handover.backed_up, Handover.backed_up_slowly)
  expect is_at(wait_during("not gains logs/log READY", 3s, () => hand_over(how)), :succeeded, 3s)
}

// The third look marks the log's end.
test "a log that's made again in the middle of a check may repeat its old text" {
  append("log", "READY\n")
  with FileInfo = meddler(:remake_the_log, each(3..22)) {
    expect wait("gains log READY and exists .").verdict == :succeeded
  }
}

test "a log that's made again in the middle of a check isn't taken to be free of the phrase" {
  append("log", "READY\n")
  with FileInfo = meddler(:remake_the_log, each(3..10)) {
    expect is_at(wait("exists . unless gains log READY"), :failed, 0s)
  }
}

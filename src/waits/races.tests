// Waits while files change in the middle of a check, with watches and without.
import io
import ../disk { append, pause, repoint, touch }
import ../waiter { Blindness, hinder_watches, is_at, wait, wait_during }
import ./meddler { Plot, meddler }

with waiter

fn keep_busy() {
  for _ in 0..100 {
    io.save("other", "")
    pause(10ms)
  }
}

test "a condition that becomes true at any point of the startup is seen at once" {
  io.make_folders("staged/b")
  with FileInfo = meddler(:get_ready, each(0..3), each(0..3)) {
    expect is_at(wait("exists a/b/ready"), :succeeded, 0s)
  }
}

test "parts that are never true together don't add up to success" {
  touch("one")
  with FileInfo = meddler(:pass_the_lock, each(0..4), each(1..6)) {
    expect wait("absent two and absent one").verdict == :timed_out
  }
}

test "parts whose folder moves to and fro don't add up to success" {
  io.make_folders("one")
  touch("one/lock")
  with FileInfo = meddler(:pass_the_lock, each(0..6), each(1..8)) {
    expect wait("absent two/lock and absent one/lock").verdict == :timed_out
  }
}

test "parts behind a link that's repointed to and fro don't add up to success" {
  for folder in ["one", "two"] {
    io.make_folders("./{folder}")
    touch("./{folder}/{folder}")
  }

  repoint("current", "one")
  with FileInfo = meddler(:swap_the_links, each(0..10), each(4, 5, 40)) {
    expect wait("exists current/one and exists current/two").verdict == :timed_out
  }
}

test "one change in the middle of a check doesn't bring success, though no watch reports it" {
  Fs.max_watches = 0
  touch("one")
  with FileInfo = meddler(:pass_the_lock, each(0..4)) {
    expect wait("absent two and absent one").verdict == :timed_out
  }
}

test "a lock that's passed to and fro in a folder that can't be watched is never absent" {
  Fs.max_watches = 0
  touch("one")
  with FileInfo = meddler(:pass_the_lock, 1, 4) {
    expect wait("absent two and absent one").verdict == :timed_out
  }
}

// Each condition is false both before and after every change.
test "whatever moves and whatever is watched, a condition that's never true doesn't end the wait" {
  io.make_folders("one")
  touch("one/lock")
  repoint("current", "one")
  pause(each(0s, 5s))  // A change needn't alter the stamp of a folder that has only just changed.
  (plot, line) = each(
    (Plot.pass_the_lock, "absent two and absent one"),
    (Plot.pass_the_lock, "exists one/lock and exists two/lock"),
    (Plot.pass_the_lock, "exists never unless absent two and absent one"),
    (Plot.swap_the_links, "exists current/lock and absent current/lock"),
  )
  hinder_watches(each(Blindness.all))
  with FileInfo = meddler(plot, each(0..14), each(4, 9)) {
    expect wait(line, timeout: 50ms).verdict == :timed_out
  }
}

test "a true condition succeeds once a folder that can't be watched is quiet" {
  hinder_watches(each(Blindness.all))
  touch("one")
  outcome = wait_during("absent one and absent two", 0s, () => io.remove("one"))
  expect outcome.verdict == :succeeded and 1250ms <= outcome.elapsed <= 1375ms
}

test "in a busy folder with no watch, several parts are unknown, but a lone one or a log isn't" {
  Fs.max_watches = 0
  (line, time) =
    each(("exists ready and absent lock", 2260ms), ("exists ready and gains log READY", 1250ms))
  outcome = wait_during(line, 0s, () => {
    touch("ready")
    append("log", "READY\n")
    keep_busy()
  })

  expect outcome.verdict == :succeeded and time <= outcome.elapsed <= time + 100ms
}

test "failure wins wherever in a check both conditions come to be met" {
  with FileInfo = meddler(:fail_then_get_ready, each(0..6)) {
    line = each(
      "exists ready unless exists failed",
      "absent failed and exists ready unless exists failed",
    )
    expect is_at(wait(line), :failed, 0s)
  }
}

test "a link that's repointed in the middle of a check isn't a lapse" {
  for folder in ["one", "two"] {
    io.make_folders("./{folder}")
    touch("./{folder}/ready")
  }

  repoint("current", "one")

  // These looks come after the first check, which begins the holding period.
  with FileInfo = meddler(:swap_the_links, each(16..32), each(1, 2)) {
    expect is_at(wait("exists current/ready and absent current/lock", 3s), :succeeded, 3s)
  }
}

test "a path that never keeps still doesn't hold up the timeout, or a condition on it alone" {
  for folder in ["one", "two"] { io.make_folders("./{folder}") }
  repoint("current", "one")
  with FileInfo = meddler(:swap_the_links, 0, 1000) {
    expect is_at(wait("exists current and exists .", timeout: 0s), :succeeded, 0s)
    outcome = wait("absent current/a and absent current/b", timeout: 0s)
    expect is_at(outcome, :timed_out, 0s) and outcome.findings == [:changing, :changing]
  }
}

test "a pass that finds the failure isn't abandoned, though other paths moved" {
  for folder in ["one", "two"] { io.make_folders("./{folder}") }
  repoint("current", "one")
  touch("failed")
  with FileInfo = meddler(:swap_the_links, 0, 1000) {
    expect is_at(wait("exists current/a or exists current/b unless exists failed"), :failed, 0s)

    // One pass, and two retraces. Each adds this folder, and the two that the link leads to.
    expect Watch.add.calls.size == 3 * 3
  }
}

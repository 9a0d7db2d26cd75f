// Waits in a folder whose other files are busier than its events can be read.
import io
import ../disk { append, pause, place, rename, touch }
import ../judge { Verdict }
import ../waiter
import ./torrent { Load, any_load, wait_under }

with waiter

test "whatever other files do, the wait ends within half a second of its time" {
  append("log", "FATAL\n")
  touch("old")
  (line, hold, verdict, time) = each(
    ("exists never", 0s, Verdict.timed_out, 3s),
    ("exists ready and absent lock and absent run/lock", 0s, Verdict.succeeded, 1250ms),
    ("exists never unless exists ready", 0s, Verdict.failed, 1250ms),
    ("exists never unless gains log READY", 0s, Verdict.failed, 1250ms),
    ("exists ready and absent lock unless gains log FATAL", 1s, Verdict.succeeded, 2250ms),
    ("exists old unless fresh old", 2s, Verdict.succeeded, 2s),
  )
  outcome = wait_under(any_load(), each(0s, 600ms), line, hold, () => {
    touch("ready")
    append("log", "READY\n")
  })

  expect outcome.verdict == verdict and time <= outcome.elapsed <= time + 500ms
}

test "a lapse among busy writers restarts the holding period" {
  io.make_folders("run")
  for name in ["ready", "run/ready"] { touch(place(name)) }
  load = Load { kind: :written, overflows: each(true, false) }
  (line, name) = each(
    ("exists ready", "ready"),
    ("exists run/ready", "run"),
    ("exists run/ready", "run/ready"),
    ("absent lock", "lock"),
    ("exists . unless fresh lock", "lock"),
  )
  delay = 10ms * each(0..4)
  outcome = wait_under(load, each(0s, 1245ms), line, 1400ms, () => {
    pause(delay)
    if name == "lock" {
      touch("lock")
      io.remove("lock", durable: false)
    } else {
      rename(place(name), "away")
      rename("away", place(name))
    }
  })

  expect outcome.verdict == :succeeded and 2650ms + delay <= outcome.elapsed <= 3s
}

test "each lapse of a file in a flood restarts the holding period, though other names keep changing" {
  touch("ready")
  load = Load { kind: :created, overflows: each(true, false) }
  outcome = wait_under(load, 0s, "exists ready", 1400ms, () => {
    for _ in 0..10 {
      io.remove("ready", durable: false)
      touch("ready")
      pause(150ms)
    }
  })

  expect outcome.verdict == :timed_out
}

test "a repeated line that may have come in a flood isn't taken for an old one" {
  append("log", "FATAL\n")
  outcome = wait_under(any_load(), 0s, "exists ready unless gains log FATAL", 0s, () => {
    io.remove("log", durable: false)
    append("log", "FATAL\n")
    touch("ready")
  })

  expect outcome.verdict != :succeeded
}

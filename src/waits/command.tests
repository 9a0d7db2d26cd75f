// Waits that launch a command.
import exec { Script }
import io
import ../disk { pause, touch }
import ../judge { Elapsed, Verdict }
import ../parse
import ../shell { expect_launch }
import ../waiter { Blindness, Outcome, Waiter, hinder_watches, is_at, wait }
import ./meddler { meddler }

with waiter

// The command is launched at 20 ms, when startup is over.
fn run_app(
  line: Str,
  lasts: Duration,
  code: Int = 0,
  hold: Elapsed = 0s,
  timeout: Elapsed = 20s,
) -> Outcome {
  expect_launch(Script { steps: [:sleep(lasts)], code })
  wait(line, hold, timeout, "./app")
}

test "a condition that's true already doesn't skip the launch, and is held from then" {
  hold = each(0s, 2s)
  outcome = run_app("exists .", 1h, hold: hold)
  expect is_at(outcome, :succeeded, 20ms + hold) and outcome.stage is :running(_)
  expect Exec.calls == [["/bin/sh", "-c", "./app"]]
}

test "nothing is launched if the wait fails or times out first" {
  expect is_at(wait("exists . unless exists .", command: "./app"), :failed, 0s)
  outcome = wait("exists .", timeout: each(5ms, 20ms), command: "./app")
  expect outcome.verdict == :timed_out and outcome.stage is :not_launched
  expect Exec.calls.is_empty()
}

test "nothing is launched if the start can't be announced, or time runs out while it is" {
  condition = parse.parse(["exists", "."])
  var refused = Waiter.start(condition, 0s, 1s, "./app")
  expect refused.run(() => fail io.error("go", :exists)) fails io.Error { reason: :exists, .. }
  var late = Waiter.start(condition, 0s, 1s, "./app")
  expect late.run(() => pause(1s)).verdict == :timed_out
  expect Exec.calls.is_empty()
}

test "a command that fails ends the wait at once, even in the holding period" {
  if each(true, false) { hinder_watches(each(Blindness.all)) }
  outcome = run_app(each("exists never", "exists ."), 330ms, code: 3, hold: 2s)
  expect is_at(outcome, :failed, 350ms) and outcome.stage == :exited(3)
}

test "after exit 0 the wait goes on, with no lapse and no busy loop" {
  outcome = run_app("exists .", 330ms, hold: 2s)
  expect is_at(outcome, :succeeded, 2020ms) and outcome.stage == :exited(0)
  expect Watch.add.calls.size < 20
}

test "running is unknown before the launch, true until the command ends, and then false" {
  expect wait("running", timeout: 5ms, command: "./app").findings == [:not_launched]
  expect is_at(run_app("running", 330ms), :succeeded, 20ms)
}

test "with `running`, a job can be waited for, and a service that quits in the holding period fails" {
  (line, hold, code, verdict) = each(
    ("exists . and not running", 0s, 0, Verdict.succeeded),
    ("exists . and not running", 0s, 3, Verdict.failed),
    ("exists . unless not running", 2s, 0, Verdict.failed),
  )
  expect is_at(run_app(line, 330ms, code, hold), verdict, 350ms)
}

test "wherever in a check the command is killed, that wins and its last words are read" {
  touch("log")
  with FileInfo = meddler(:crash, each(0..4)) {
    outcome = run_app("gains log FATAL or exists .", 1h)
    expect is_at(outcome, :failed, 20ms) and outcome.stage == :killed(9)
    expect outcome.findings == [:known(true), :known(true)]
  }
}

test "a failure condition isn't made of `running` and a file that only changed at the end" {
  touch("log")
  with FileInfo = meddler(:crash, each(0..4)) {
    outcome = run_app("exists never unless running and gains log FATAL", 1h)
    expect outcome.findings == [:known(false), :known(false), :known(true)]
  }
}

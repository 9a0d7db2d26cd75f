import exec { FakeExec, FakeStreams, Script, Scripts }
import sim
import system { Disks, FakeDisk, FakeLog }
import ./shell { expect_launch, first_pid, show_process }

with Fs, Disk, Disks, FileInfo, FileControl = FakeDisk.new(),
  Log = FakeLog.new(),
  Exec, Scripts = FakeExec.new(),
  Net = FakeStreams.new()

fn launched(script: Script) -> Job {
  sim.set_max_delay(0ms)
  expect_launch(script)
  var job = Job.new("./app")
  job.launch()
  job
}

// The command has exited, and left a child in its group.
fn with_child_left() -> Job {
  var job = launched(Script {})
  _ = tasks.sleep(1ms)
  expect job.poll() == :exited(0)
  show_process(first_pid, first_pid, false)
  show_process(first_pid + 1, first_pid, true)
  job
}

fn time_to_stop(job: Job, grace: Duration) -> Duration {
  began = Clock.monotonic()
  job.stop(grace)
  Clock.monotonic() - began
}

test "stopping takes until the last of the group has ended, with SIGKILL after the grace period" {
  job = with_child_left()
  lasts = each(300ms, 2100ms)
  (time, _) = tasks.all(
    () => time_to_stop(job, 2s),
    () => {
      _ = tasks.sleep(lasts)
      expect Exec.signals == if lasts < 2s { [:term] } else { [:term, :kill] }
      show_process(first_pid + 1, first_pid, false)
    },
  )

  expect lasts <= time <= lasts + 30ms and Log.lines.is_empty()
}

test "a process that can't be killed is left, with a warning" {
  expect 7s <= time_to_stop(with_child_left(), 2s) <= 7030ms
  expect Log.lines
    == ["files-agree: some of process group {first_pid} is still running after SIGKILL"]
}

test "with no /proc, the group gets its whole grace period" {
  expect 2s <= time_to_stop(launched(Script { steps: [:sleep(1h)] }), 2s) <= 2030ms
  expect Exec.signals == [:term, :kill] and Log.lines.is_empty()
}

test "nothing is signaled if nothing was launched" {
  expect time_to_stop(Job.new(each<Text?>(none, "./app")), 2s) == 0s
  expect Exec.signal never called
}

// These tests run the loop on a fake disk, in simulated time, while another task changes the files.
import file_details
import io
import system { Disks, FakeDisk }
import tasks
import ./parse

with Fs, Disk, Disks, FileInfo, FileControl = FakeDisk.new()

fn append(path: Path, text: Str) { file_details.append(path, text, 0o644) }
fn touch(path: Path) { append(path, "") }
fn pause(time: Duration) { _ = tasks.sleep(time) }

fn wait(line: Str, hold: Elapsed = 0s) -> Outcome {
  var waiter = Waiter.start(parse.parse(line.words().map(word => copy word)), hold, 20s)
  waiter.run()
}

fn wait_during(line: Str, hold: Elapsed = 0s, changes: concurrent fn() fails io.Error) -> Outcome {
  tasks.all(
    () => wait(line, hold),
    () => {
      pause(1250ms)
      changes()
    },
  ).0
}

fn Outcome.is_at(self, verdict: Verdict, time: Duration) -> Bool {
  @verdict == verdict and time <= @elapsed <= time + 110ms
}

test "it succeeds when the last part becomes true" {
  touch("lock")
  append("log", "READY\n")
  outcome = wait_during("exists a/b/ready and absent lock and gains log READY", 0s, () => {
    io.make_folders("a/b")
    touch("a/b/ready")
    io.remove("lock")
    pause(1s)
    append("log", "READY\n")
  })

  expect outcome.is_at(:succeeded, 2250ms)
}

test "a lapse restarts the holding period" {
  outcome = wait_during("absent lock", 3s, () => {
    touch("lock")
    pause(1s)
    io.remove("lock")
  })

  expect outcome.is_at(:succeeded, 5250ms)
}

test "failure wins when one write meets both conditions" {
  touch("log")
  outcome = wait_during("gains log READY unless gains log FATAL", 0s, () => {
    append("log", "READY\nFATAL\n")
  })

  expect outcome.is_at(:failed, 1250ms)
}

test "a link to nothing neither exists nor is absent" {
  file_details.make_symlink("nowhere", "lock")
  outcome = wait("exists lock or absent lock")
  expect outcome.is_at(:timed_out, 20s) and outcome.findings == [:known(false), :known(false)]
}

test "a file that can't be examined isn't taken to be missing" {
  io.make_folders("private")
  file_details.chmod("private", 0)
  outcome = wait(each("absent private/x", "not exists private/x", "not gains private/x FATAL"))
  expect outcome.is_at(:timed_out, 20s) and outcome.findings == [:unreadable(:denied)]
  expect wait("exists . unless exists private/x").verdict == :timed_out
  expect wait("exists . or exists private/x").verdict == :succeeded
}

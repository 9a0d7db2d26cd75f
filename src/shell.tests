// Helpers for the tests that launch a command.
import exec { FakeExec, Script, Scripts }
import io

with Exec, Scripts = FakeExec.new()

pub const first_pid = 4_000_000  // This is where the fake starts counting.

// Says what the shell will do. The fake has no standard error to hand on, so a pipe stands in.
pub fn expect_launch(script: Script) {
  Exec.register("/bin/sh", script)
  :ok(_, errors) = Exec.pipe() else panic("the fake has pipes")
  Exec.standard_stream.answer_next(:ok(errors.into_id()))
}

// Puts a process in the fake disk's /proc.
pub fn show_process(pid: Int, group: Int, is_running: Bool) {
  state = if is_running { "S" } else { "Z" }
  io.make_folders("/proc/{pid}", durable: false)
  io.save(
    "/proc/{pid}/stat",
    "{pid} (sh) {state} 1 {group} {group} 0 -1 0 0 0 0 0 0 0 0 0 20 0 1 0\n",
    durable: false,
  )
}

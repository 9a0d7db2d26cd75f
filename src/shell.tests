// A helper for the tests that launch a command.
import exec { FakeExec, Script, Scripts }

with Exec, Scripts = FakeExec.new()

// Says what the shell will do. The fake has no standard error to hand on, so a pipe stands in.
pub fn expect_launch(script: Script) {
  Exec.register("/bin/sh", script)
  :ok(_, errors) = Exec.pipe() else panic("the fake has pipes")
  Exec.standard_stream.answer_next(:ok(errors.into_id()))
}

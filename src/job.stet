// Launches the command of --run, and finds out when and how it ends.
import exec
import system { FsError }
import tasks
import ./stage { Stage }

pub data CannotLaunch { reason: FsError }

pub type Job {
  command: Text?,
  // This is as of the last `poll`.
  pub readonly stage: Stage,
  child: exec.ChildId? = none,
}

pub fn Job.new(command: Text?) -> Job {
  Job { command, stage: if command is none { :no_command } else { :not_launched } }
}

pub fn Job.launch(edit self) fails CannotLaunch {
  require @stage is :not_launched

  line = @command else panic("only a command can be waiting for its launch")
  errors = match Exec.standard_stream(:error) {
    :ok(stream) => stream
    :failed(reason) => fail CannotLaunch { reason }
  }

  options = exec.Start {
    output: :conn(errors),
    error: :inherit,
    group: :new_session,
    env: withheld_variables(),
    passes_inherited_fds: true,
  }

  child = match exec.start_detached(exec.any_program("/bin/sh", ["-c", line]), options) {
    :started(started) => started
    :not_runnable => fail CannotLaunch { reason: :invalid }
    :failed(reason) => fail CannotLaunch { reason }
  }

  @child = child
  @stage = :running(Exec.pid(child))
}

// The command gets our whole environment, and the runtime leaves these out unless it's told to.
fn withheld_variables() -> List<exec.Variable> {
  Env.names().filter(name => name.starts_with("STET_")).filter_map(name => exec.Variable {
    name: system.any_setting(name),
    value: copy Str(try Env.get_any(name)),
  })
}

pub fn Job.poll(edit self) -> Stage {
  if @stage is :running(_) and @child is some(child) and Exec.has_ended(child) {
    @stage = match exec.wait_for_end(child) {
      :exited(code) => :exited(code)
      :killed(signal) => :killed(signal)
      :gone | :timed_out => panic("a child that has ended has a status")
    }
  }

  @stage
}

// Runs `wait`, and cancels it if the command ends, or has ended since the last `poll`.
pub fn Job.until_end<R>(self, wait: fn() -> R) -> R {
  if @stage is :running(_) and @child is some(child) {
    tasks.cancel_when(wait, () => { _ = Exec.wait_without_reaping(child) })
  } else {
    wait()
  }
}

// Launches the command of --run, finds out when and how it ends, and stops its process group.
import exec
import system { FsError }
import tasks
import ./groups
import ./stage { Stage }

// How often /proc is read while the group is being stopped.
const poll_interval = 10ms

// SIGKILL doesn't end another user's process, or one that's stuck on a disk, and the wait has to
// end.
const time_to_die = 5s

pub data CannotLaunch { reason: FsError }

pub type Job {
  command: Text?,
  // This is as of the last `poll`.
  pub readonly stage: Stage,
  child: exec.ChildId? = none,
}
  claim (@child is not none) == @stage.is_launched()

pub fn Job.new(command: Text?) -> Job {
  claim result.stage == if command is none { :no_command } else { :not_launched }

  Job { command, stage: if command is none { :no_command } else { :not_launched } }
}

pub fn Job.launch(edit self) fails CannotLaunch {
  require @stage is :not_launched

  claim exec.start_detached.calls.size <= 1
  claim if succeeds {
    exec.start_detached returned :started(_) and @stage is :running(_)
  }

  line = @command else panic("only a command can be waiting for its launch")
  errors = match Exec.standard_stream(:error) {
    :ok(stream) => stream
    :failed(reason) => fail CannotLaunch { reason }
  }

  options = exec.Start {
    output: :conn(errors),
    error: :inherit,
    group: :new_session,
    env: withheld_variables(),
    passes_inherited_fds: true,
  }

  // A start that's canceled would kill the command, with no grace period.
  shell = exec.any_program("/bin/sh", ["-c", line])
  child = match tasks.uncanceled(forever, () => exec.start_detached(shell, options)) {
    :started(started) => started
    :not_runnable => fail CannotLaunch { reason: :invalid }
    :failed(reason) => fail CannotLaunch { reason }
  }

  // Until the child is reaped, its number can't be given to some other process group.
  Exec.defer_reaping(child, true)
  @child = child
  @stage = :running(Exec.pid(child))
}

// The command gets our whole environment, and the runtime leaves these out unless it's told to.
fn withheld_variables() -> List<exec.Variable> {
  Env.names().filter(name => name.starts_with("STET_")).filter_map(name => exec.Variable {
    name: system.any_setting(name),
    value: copy Str(try Env.get_any(name)),
  })
}

pub fn Job.poll(edit self) -> Stage {
  claim result == @stage

  // A command only ever goes from running to ended, and the status is the one that it ended with.
  claim result == old @stage
    or (old @stage is :running(_) and match result {
      :exited(code) => last exec.wait_for_end returned :exited(given) and given == code
      :killed(_) => exec.wait_for_end returned :killed(_)
      else => false
    })

  claim if old @stage is :running(_) and result is :running(_) { Exec.has_ended returned false }

  if @stage is :running(_) and @child is some(child) and Exec.has_ended(child) {
    @stage = match tasks.uncanceled(forever, () => exec.wait_for_end(child)) {
      :exited(code) => :exited(code)
      :killed(signal) => :killed(signal)
      :gone | :timed_out => panic("a child that has ended has a status")
    }
  }

  @stage
}

// Runs `wait`, and cancels it if the command ends, or has ended since the last `poll`.
pub fn Job.until_end<R>(self, wait: fn() -> R) -> R {
  if @stage is :running(_) and @child is some(child) {
    tasks.cancel_when(wait, () => { _ = Exec.wait_without_reaping(child) })
  } else {
    wait()
  }
}

// Returns once none of the command's process group is running.
pub fn Job.stop(self, grace: Duration) {
  claim before Exec.signal(_, kind, to_group) {
    to_group and kind == if Exec.signal.calls.size == 0 { :term } else { :kill }
  }

  claim Exec.signal.calls.size == if @stage.is_launched() { 2 } else { 0 }

  child = @child else return
  group = Exec.pid(child)

  // A signal only fails if it reaches no process that it may, and /proc shows any that are left.
  _ = Exec.signal(child, :term, group: true)
  _ = comes_true(grace, () => groups.activity_of(group) is :ended)

  // This is sent regardless, since /proc can miss a process that keeps forking, or hide one.
  _ = Exec.signal(child, :kill, group: true)
  if not comes_true(
    time_to_die,
    () => Exec.has_ended(child) and groups.activity_of(group) is not :running,
  ) {
    Log.line("files-agree: some of process group {group} is still running after SIGKILL")
  }
}

fn comes_true(time: Duration, is_true: fn() -> Bool) -> Bool {
  end = Clock.monotonic() + time
  while not is_true() {
    time_left = end - Clock.monotonic()
    if time_left <= 0s { return false }
    _ = tasks.sleep(min(time_left, poll_interval))
  }

  true
}

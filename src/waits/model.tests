// Compares whole waits with a plain model, on generated conditions and changes.
import exec { Script }
import file_details
import io
import tasks
import ../disk { append, pause, repoint, set_time, touch }
import ../judge { Verdict }
import ../shell { expect_launch }
import ../waiter { is_at, wait }

with waiter

// A plain model of the whole wait. It's told of each change as it's made, and looks at no file.
table Ask      | words: Str {
  ready        | "exists one/ready"
  linked_ready | "exists current/ready"
  not_ready    | "absent current/ready"
  unlocked     | "absent lock"
  fresh_lock   | "fresh lock"
  fresh_ready  | "fresh current/ready"
  logged       | "gains log DONE"
  running      | "running"
}

data Literal { ask: Ask, is_negated: Bool }
type Requirements = List<Literal> where 1 <= it.size <= 2
type Alternatives = List<Requirements> where 1 <= it.size <= 2

type Change =
  | flip_ready
  | flip_lock
  | touch_lock
  | replace_lock
  | move_lock_away
  | move_lock_back
  | flip_link
  | flip_log_mode
  | move_folder_away
  | write_phrase
  | write_other
  | rotate_log

type Changes = List<Change> where it.size <= 10

data World {
  is_ready: Bool = false,
  // Whether the file at `lock` is fresh, if there is one, and the same for the one that was moved.
  lock: Bool? = false,
  moved_lock: Bool? = none,
  is_linked: Bool = true,
  is_log_readable: Bool = true,
  is_logged: Bool = false,
  is_launched: Bool = false,
  exit_code: Int? = none,
}

// Makes the change both on the disk and in the model.
fn World.apply(edit self, change: Change, step: Int) {
  match change {
    :flip_ready => {
      io.make_folders("one")
      if @is_ready { io.remove("one/ready") } else { touch("one/ready") }
      @is_ready = not @is_ready
    }
    :flip_lock => {
      if @lock is none { touch("lock") } else { io.remove("lock") }
      @lock = if @lock is none { true } else { none }
    }
    :touch_lock => if @lock is not none {
      set_time("lock", Clock.now() - 1h)
      @lock = true
    }
    :replace_lock => {
      io.save("lock", "")
      @lock = true
    }
    :move_lock_away => if @lock is not none {
      io.rename("lock", "moved-lock")
      @moved_lock = @lock.take()
    }
    :move_lock_back => if @moved_lock is not none {
      io.rename("moved-lock", "lock")
      @lock = @moved_lock.take()
    }
    :flip_link => {
      repoint("current", if @is_linked { "nowhere" } else { "one" })
      @is_linked = not @is_linked
    }
    :flip_log_mode => {
      file_details.chmod("log", if @is_log_readable { 0o200 } else { 0o644 })
      @is_log_readable = not @is_log_readable
    }
    :move_folder_away => if io.exists("one") {
      io.rename("one", "./one.{step}")
      @is_ready = false
    }
    :write_phrase => {
      append("log", "DONE\n")
      @is_logged = true
    }
    :write_other => append("log", "other\n")
    :rotate_log => {
      io.rename("log", "./log.{step}")
      append("log", "")
      @is_log_readable = true
    }
  }
}

// Returns none if the file can't be examined.
fn World.answer(self, ask: Ask) -> Bool? {
  match ask {
    :ready => @is_ready
    :linked_ready | :fresh_ready => @is_ready and @is_linked
    :not_ready => not (@is_ready and @is_linked)
    :unlocked => @lock is none
    :fresh_lock => @lock == true
    // The log was opened while it could be, so its text is still seen.
    :logged => if @is_log_readable or @is_logged { @is_logged } else { none }
    :running => if @is_launched { @exit_code is none } else { none }
  }
}

fn is_surely(value: Bool, literal: Literal, worlds: [World]) -> Bool {
  worlds.all(world => world.answer(literal.ask) == (value != literal.is_negated))
}

fn is_met(alternatives: [Requirements], worlds: [World]) -> Bool {
  alternatives.any(terms => terms.all(literal => is_surely(true, literal, worlds)))
}

fn is_ruled_out(alternatives: [Requirements], worlds: [World]) -> Bool {
  alternatives.all(terms => terms.any(literal => is_surely(false, literal, worlds)))
}

fn spell(alternatives: [Requirements]) -> Text {
  alternatives
    .map(terms => {
      terms.map(term => "{if term.is_negated { "not " } else { "" }}{term.ask.words}").join(" and ")
    })
    .join(" or ")
}

// `worlds` has the world at the start, and then after each change, with the time of each.
fn predict(
  goal: [Requirements],
  failure: [Requirements],
  hold: Duration,
  has_command: Bool,
  worlds: [(Duration, World)],
) -> (Verdict, Duration) {
  var since: Duration? = none
  for step, (now, world) in worlds {
    if since is some(start) and start + hold < now { break }
    if is_met(failure, [world]) or (world.exit_code else 0) != 0 { return (:failed, now) }
    if has_command and not world.is_launched { continue }

    both = [worlds[max(step - 1, 0)].1, world]
    if not (is_met(goal, [world]) and is_ruled_out(failure, [world])) {
      since = none
    } else if since is none or not (is_met(goal, both) and is_ruled_out(failure, both)) {
      since = now
    }
  }

  if since is some(start) { (:succeeded, start + hold) } else { (:timed_out, 5s) }
}

const step_time = 300ms
const launch_time = 20ms

// A command that exits between two changes, or else outlasts the wait.
data App { exits_after_step: Step, has_error: Bool }
type Step = Int where 0 <= it <= 11

fn App.lasts(self) -> Duration {
  if @exits_after_step == 11 { 1h } else { step_time * @exits_after_step + 110ms }
}

fn App.code(self) -> Int {
  if @has_error { 3 } else { 0 }
}

// Adds the launch and the exit to a history of the files.
fn App.add_to(self, worlds: [(Duration, World)]) -> List<(Duration, World)> {
  end = launch_time + @lasts()
  times = (worlds.map(((time, _)) => time) + [launch_time, end]).filter(time => time < 5s).sorted()
  times.map(now => {
    (_, files) = worlds.last_where(((time, _)) => time <= now) else panic("the first is at 0s")
    (
      now,
      World {
        ..files,
        is_launched: now >= launch_time,
        exit_code: if now >= end { @code() } else { none },
      },
    )
  })
}

test "a wait ends how and when a plain model says" (
  goal: Alternatives,
  unless: Requirements?,
  is_held: Bool,
  changes: Changes,
  wanted_app: App?,
) {
  touch("lock")
  repoint("current", "one")
  append("log", "DONE\n")
  pause(1s)

  failure: List<Requirements> = if unless is some(terms) { [terms] } else { [] }
  line = if failure.is_empty() { spell(goal) } else { "{spell(goal)} unless {spell(failure)}" }
  hold = if is_held { 750ms } else { 0s }
  app: App? = if line.contains("running") {
    wanted_app else App { exits_after_step: 1, has_error: false }
  } else {
    wanted_app
  }

  if app is some(given) and not is_met(failure, [World {}]) {
    expect_launch(Script { steps: [:sleep(given.lasts())], code: given.code() })
  }

  (outcome, worlds) = tasks.all(
    () => wait(line, hold, timeout: 5s, command: app.map(_ => "./app")),
    () => {
      var world = World {}
      var worlds: List<(Duration, World)> = [(0s, world)]
      for step, change in changes {
        pause(step_time)
        world.apply(change, step)
        worlds.push((step_time * (step + 1), world))
      }

      worlds
    },
  )

  history = if app is some(given) { given.add_to(worlds) } else { worlds }
  (verdict, time) = predict(goal, failure, hold, app is not none, history)
  expect is_at(outcome, verdict, time)
}

// A fake queue that other files flood, and a wait that runs beside it.
import io
import sim
import tasks
import unix
import ../disk { append, pause, touch }
import ../judge { Elapsed }
import ../waiter { Outcome, wait }

with waiter

// What other programs do in the working folder, faster than its events can be read. If `overflows`,
// the queue is full by the time that anything reads it.
pub data Load { kind: unix.ChangeKind, overflows: Bool }

pub fn any_load() -> Load {
  Load {
    kind: each(unix.ChangeKind.written, unix.ChangeKind.created),
    overflows: each(true, false),
  }
}

shared port Queue = QueueState { load, set_load, watch, set_watch, count_batch }

type QueueState { current_load: Load? = none, watch_id: Int? = none, batches: Int = 0 }

fn QueueState.load(self) -> Load? { @current_load }
fn QueueState.set_load(edit self, load: Load?) { @current_load = load }
fn QueueState.watch(self) -> Int? { @watch_id }
fn QueueState.set_watch(edit self, id: Int?) { @watch_id = id }

// Returns how many batches have been read since the queue was last empty.
fn QueueState.count_batch(edit self) -> Int {
  replace(edit @batches, if @watch_id is none { 0 } else { @batches + 1 })
}

// Behaves as Linux and the runtime were measured to. The true events are stuck behind the others
// for as long as the folder is watched, and a read that meets an overflow then takes 400 ms.
type Torrent {}

Torrent is Watch {
  fn add(self, watcher: unix.Watcher, path: Path) -> Watch.add {
    added = Watch.add(watcher, path)
    if "{path}" == "." and added is :ok(id) { Queue.set_watch(id) }
    added
  }

  fn remove(self, watcher: unix.Watcher, id: Int) -> Watch.remove {
    if Queue.watch() == id { Queue.set_watch(none) }
    Watch.remove(watcher, id)
  }

  fn read(self, watcher: unix.Watcher) -> Watch.read {
    load = Queue.load() else return Watch.read(watcher)
    batches = Queue.count_batch()
    if Queue.watch() is some(id) and batches < 8 {
      sim.block_core(2ms)
      return :ok(List.filled(2048, unix.Change { id, kind: load.kind, name: copy "other".bytes }))
    }

    if Queue.watch() is not none {
      sim.block_core(400ms)
    } else if batches == 0 or not load.overflows {
      return Watch.read(watcher)
    }

    _ = tasks.cancel_when(() => Watch.read(watcher), () => pause(0s))
    :ok([unix.Change { id: -1, kind: :events_lost }])
  }

  forward open, add_tree, close
}

// The load lasts from `from` until well after the timeout, and the changes come at 1250 ms.
pub fn wait_under(
  load: Load,
  from: Duration,
  line: Str,
  hold: Elapsed,
  changes: concurrent fn() fails io.Error,
) -> Outcome {
  touch("other")
  pause(5s)
  with Queue = QueueState {}, Watch = Torrent {} {
    tasks.all(
      () => wait(line, hold, timeout: 3s),
      () => {
        pause(1250ms)
        changes()
      },
      () => {
        pause(from)
        Queue.set_load(load)
        append("other", "busy")
        for _ in 0..80 {
          if load.kind is :created {
            touch("temporary")
            io.remove("temporary", durable: false)
          }

          pause(50ms)
        }

        Queue.set_load(none)
      },
    ).0
  }
}

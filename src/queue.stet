// Reads inotify's queue, and keeps the events that may matter. It suspends a watch that floods it.
import tasks
import unix
import ./floods { Backlog, Floods, found_flood, max_gap }
import ./interests { changes_name }
import ./news { is_news }
import ./stamps { stamp_lag }
import ./watches { Watches }

// Linux queues 16,384 events by default. This many more than that can only be a flood that's still
// going on, and the rest of it is taken to be lost.
const max_events_at_once = 100_000

// The events from the first that calls for a check, and since when others may have been lost, if
// any were. Any name that changes after that one may turn out to be on a path.
pub data Heard { changes: List<unix.Change> = [], lost_since: Moment? = none }

// Every event from before `last_empty` has been read.
pub type Queue { last_empty: Moment }

pub fn Queue.new() -> Queue { Queue { last_empty: Clock.now() } }

// Reads until something calls for a check, or the time is up. Even if `time` is zero, or it's
// canceled, it hears all that was reported before this call.
pub fn Queue.wait(edit self, time: Duration, edit watches: Watches, edit floods: Floods) -> Heard {
  claim every Queue.read(_, _, _, _) returned changes {
    if has_loss(changes) { result.lost_since is not none }
  }

  claim if floods.has_suspended_watch() { old floods.has_suspended_watch() or found_flood() }

  var end = Clock.monotonic() + time, heard = Heard {}, has_been_quiet = false
  @drain([], edit heard, edit watches, edit floods)
  loop {
    invariant if floods.has_suspended_watch() { old floods.has_suspended_watch() or found_flood() }

    if floods.has_suspended_watch() { end = min(end, Clock.monotonic() + max_gap) }
    time_left = end - Clock.monotonic()
    needs_check = not heard.changes.is_empty() or heard.lost_since is not none
    if needs_check or time_left <= 0s or tasks.is_canceled() { return heard }

    // The queue is found empty once more when the stamps of the changes so far are past, so that an
    // overflow won't cast doubt on those.
    limit = if has_been_quiet { time_left } else { min(time_left, stamp_lag * 2) }
    first = @read(limit, edit watches, edit floods)
    has_been_quiet = first.is_empty()
    @drain(first, edit heard, edit watches, edit floods)
  }
}

// Reads until the queue is empty. `first` has just been read from it.
pub fn Queue.drain(
  edit self,
  take first: List<unix.Change>,
  edit heard: Heard,
  edit watches: Watches,
  edit floods: Floods,
) {
  claim if old heard.lost_since is not none or has_loss(old first) { heard.lost_since is not none }

  claim every Queue.read(_, _, _, _) returned changes {
    if has_loss(changes) { heard.lost_since is not none }
  }

  claim if floods.has_suspended_watch() { old floods.has_suspended_watch() or found_flood() }

  since = @last_empty
  var backlog = Backlog.new(), changes = first
  loop {
    invariant every Queue.read(_, _, _, _) returned earlier {
      if has_loss(earlier) { heard.lost_since is not none or has_loss(changes) }
    }

    invariant if floods.has_suspended_watch() { old floods.has_suspended_watch() or found_flood() }

    for change in changes { backlog.add(change) }
    for id in floods.find(backlog) { suspend(id, watches, edit floods) }
    is_endless = backlog.size >= max_events_at_once
    if is_endless or has_loss(changes) { heard.lost_since = since }
    if is_endless { break }
    asked = Clock.now()
    changes = tasks.uncanceled(forever, () => @read(0s, edit watches, edit floods))
    if changes.is_empty() {
      @last_empty = asked
      break
    }
  }

  for change in backlog.summary() {
    if change.kind is :watch_ended and floods.is_suspended(change.id) { continue }
    if is_news(change, watches.routing) or (changes_name(change) and not heard.changes.is_empty()) {
      heard.changes.push(change)
    }
  }
}

pub fn has_loss(changes: [unix.Change]) -> Bool {
  changes.any(change => change.kind is :events_lost)
}

fn suspend(id: Int, watches: Watches, edit floods: Floods) {
  if watches.watcher is none or floods.is_suspended(id) { return }
  floods.begin_gap(id, watches.routing.interests_at(id))
  watches.suspend(id)
}

// Returns no changes if there are none within `time`.
fn Queue.read(
  edit self,
  time: Duration,
  edit watches: Watches,
  edit floods: Floods,
) -> List<unix.Change> {
  // A watcher that breaks takes its queued events with it, and that's never passed off as quiet.
  claim if Watch.read returned :failed(_) or Watch.read returned :malformed {
    any change in result { change.kind is :events_lost }
  }

  watcher = watches.watcher else {
    _ = tasks.sleep(time)
    return []
  }

  // A time limit that has passed would skip the read. This way it always gets what's queued.
  match tasks.cancel_when(() => Watch.read(watcher), () => { _ = tasks.sleep(time) }) {
    :ok(changes) => changes
    :canceled | :timed_out => []
    :failed(_) | :malformed => {
      // The next `follow` starts again.
      self = Queue.new()
      watches = Watches.new()
      floods = Floods.new()
      [unix.Change { id: -1, kind: :events_lost }]
    }
  }
}

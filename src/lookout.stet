// Gathers the news for the checks. It has the watches placed and their queue read, and covers for
// the events that they couldn't report.
import system { FsError }
import ./condition { Part }
import ./floods { Floods, found_flood }
import ./news { News }
import ./queue { Heard, Queue, has_loss }
import ./turns { Turns }
import ./watches { Watches }

// How often the paths are walked again for one piece of news, if they change meanwhile.
const max_retraces = 2

pub type Lookout { watches: Watches, queue: Queue, floods: Floods }

pub fn Lookout.new() -> Lookout {
  Lookout { watches: Watches.new(), queue: Queue.new(), floods: Floods.new() }
}

// Why some folder isn't watched, if one isn't.
pub fn Lookout.problem(self) -> FsError? { @watches.problem }

// Moves the watches to where the paths lead, and so puts back any that a flood had suspended. A
// pass begins with this.
pub fn Lookout.follow(edit self, parts: [Part]) {
  claim Watches.follow called and not @floods.has_suspended_watch()

  @watches.follow(parts)
  @floods.end_gaps()
}

// Lost events are either recorded as lost, or handed on to be judged by change times.
spec fn accounts_for_losses(news: News) -> Bool {
  after Queue.read(_, _, _, _) returned changes {
    not has_loss(changes) or news.lost_events or Floods.add_overflow called
  }
}

// The harm: change times excuse a loss though there's no flood, and so a lapse is missed.
spec fn reports_losses_unless_flooded(news: News) -> Bool {
  found_flood()
    or every Queue.read(_, _, _, _) returned changes {
      if has_loss(changes) { news.lost_events and news.needs_check }
    }
}

// Returns the news of a pass, once its looks are over. It doesn't wait.
pub fn Lookout.end_pass(edit self, parts: [Part]) -> News {
  claim accounts_for_losses(result)
  claim if not old @floods.has_suspended_watch() { reports_losses_unless_flooded(result) }
  claim before Queue.wait(_, time, _, _) { time == 0s }

  news = @gather(parts, 0s)
  @watches.drop_snapshots()
  news
}

// Returns the news that leads up to a check, as soon as something calls for one or `time` is up.
pub fn Lookout.between_checks(edit self, parts: [Part], time: Duration) -> News {
  claim accounts_for_losses(result)
  claim if not old @floods.has_suspended_watch() { reports_losses_unless_flooded(result) }
  claim not @floods.has_suspended_watch()

  var news = @gather(parts, time)

  // The next pass would end the gaps too, but would then have to doubt its own looks.
  if @floods.has_suspended_watch() { @follow(parts) }
  @floods.add_gaps(edit news)
  @watches.drop_snapshots()
  news
}

// Even if `time` is zero, or it's canceled, the news has all that was reported before this call.
fn Lookout.gather(edit self, parts: [Part], time: Duration) -> News {
  var news = News {}
  @floods.add_gaps(edit news)
  var heard = @queue.wait(time, edit @watches, edit @floods)
  @watches.add_unwatched_changes(edit news)
  turns = @retrace(parts, edit heard)
  turns.add_events(heard.changes, @watches.routing, edit news)
  if heard.lost_since is some(since) { @floods.add_loss(since, @watches.routing, edit news) }
  @watches.drop_earlier_routes()
  news
}

// If a name on some path has changed, finds where the paths lead now, and since when they have.
fn Lookout.retrace(edit self, parts: [Part], edit heard: Heard) -> Turns {
  claim if old heard.lost_since is not none { heard.lost_since is not none }
  claim every Queue.read(_, _, _, _) returned changes {
    if has_loss(changes) { heard.lost_since is not none }
  }

  claim if @floods.has_suspended_watch() { old @floods.has_suspended_watch() or found_flood() }

  var turns = Turns.new(), traced = 0
  for _ in 0..max_retraces {
    if heard.lost_since is not none { break }
    untraced = heard.changes[traced..]
    if not untraced.any(change => @watches.routing.is_redirected_by(change)) { break }
    @follow(parts)
    turns = Turns.find(parts, heard.changes, @watches.routing)
    traced = heard.changes.size
    @queue.drain([], edit heard, edit @watches, edit @floods)
  }

  turns.overtake(heard.changes[traced..], @watches.routing.latest)
  if heard.lost_since is none { turns } else { Turns.new() }
}

// Sums up what the watches' events mean for each part. Nothing here touches a watch or a file.
import system
import unix
import ./arrival { Arrival }
import ./interests { Interest, Routes, Routing, changes_name }
import ./switches { Lead }

// What the watches have reported.
pub data News {
  needs_check: Bool = false,
  has_log_writes: Bool = false,
  // The parts whose files were there at some time, and those whose files weren't.
  seen_present: Set<Size> = Set(),
  seen_gone: Set<Size> = Set(),
  // The parts whose files were made, or came and were removed. Any other file that came may have
  // been an old marker on its way back.
  seen_new: Set<Size> = Set(),
  // The parts, other than `gains`, on whose paths a name has arrived, or may have in a folder that
  // can't be watched. That may be a folder or a link, and no watch says what was behind it.
  rerouted: Set<Size> = Set(),
  // The `fresh` parts whose files may have been given another modification time.
  touched: Set<Size> = Set(),
  // How the latest file came to be at a log's or a marker's path, for each path that has changed.
  arrivals: Map<Size, Arrival> = Map(),
  // The last sign of whether a switch brought that file, for a log.
  leads: Map<Size, Lead> = Map(),
  lost_events: Bool = false,
}

pub fn News.arrival(self, part: Size) -> Arrival {
  heard = @arrivals.get(part) else return :unheard

  // The events that were lost may have told of a fresh log.
  if @lost_events and heard is :renamed { :unheard } else { heard }
}

pub fn News.lead(self, part: Size) -> Lead {
  if @lost_events { :switched } else { @leads.get(part) else :unheard }
}

pub fn News.has_writes(self) -> Bool { @has_log_writes or not @touched.is_empty() }

// Whether this news casts doubt on a part's file having been present all along, or gone all along.
pub fn News.contradicts(self, part: Size, is_present: Bool) -> Bool {
  @lost_events or if is_present { @seen_gone.has(part) } else { @seen_present.has(part) }
}

spec fn interests_in(change: unix.Change, routes: Routes) -> [Interest] {
  watched = routes.get(change.id) else return []
  watched.names.get(system.decode_file_name(change.name)) else []
}

// Whether this event may have given the watched file or folder itself another modification time.
spec fn may_retime(change: unix.Change) -> Bool {
  match change.kind {
    :created | :removed | :moved_away | :moved_here => true
    :written | :closed_after_write | :metadata_changed => change.name.is_empty()
    :watch_ended | :events_lost | :unreadable => false
  }
}

// Whether the news says all that this event means for one part that depends on its name.
spec fn reports(news: News, kind: unix.ChangeKind, interest: Interest, is_dead_end: Bool) -> Bool {
  completes_path = interest.step.is_last and not is_dead_end
  match kind {
    :removed | :moved_away => news.needs_check and news.seen_gone.has(interest.part)
    :created | :moved_here => news.needs_check
      and (not completes_path or news.seen_present.has(interest.part))
      and (not (completes_path and kind is :created) or news.seen_new.has(interest.part))
      and (interest.is_log or news.rerouted.has(interest.part))
    :written | :closed_after_write | :metadata_changed
      if interest.is_marker and interest.step.is_last =>
        news.needs_check and news.touched.has(interest.part)
    :written | :closed_after_write =>
      news.needs_check or not (interest.is_log and interest.step.is_last)
    else => news.needs_check
  }
}

spec fn includes(news: News, earlier: News) -> Bool {
  (news.needs_check or not earlier.needs_check)
    and (news.lost_events or not earlier.lost_events)
    and news.seen_present.has_all(earlier.seen_present)
    and news.seen_gone.has_all(earlier.seen_gone)
    and news.seen_new.has_all(earlier.seen_new)
    and news.rerouted.has_all(earlier.rerouted)
    and news.touched.has_all(earlier.touched)
}

// The parts in `dead_ends` got their last names by this event, and yet their paths don't exist, as
// with a broken link.
pub fn News.add(edit self, change: unix.Change, routes: Routes, dead_ends: Set<Size> = Set()) {
  claim if routes.has(change.id) and change.name.is_empty() { @needs_check }
  claim every interest in interests_in(change, routes) {
    reports(self, change.kind, interest, dead_ends.has(interest.part))
  }

  claim if routes.get(change.id) is some(watched) and may_retime(change) {
    every part in watched.markers { @needs_check and @touched.has(part) }
  }

  // A later event never cancels an earlier one, as a removal would a creation.
  claim includes(self, old self)

  watched = routes.get(change.id) else return

  // What's watched has itself been touched, moved, unmounted or given other permissions.
  is_about_itself = change.name.is_empty()
  if is_about_itself { @needs_check = true }

  // A folder's time changes with its names.
  is_touch = change.kind is :written | :closed_after_write | :metadata_changed
  if changes_name(change) or (is_about_itself and is_touch) {
    for part in watched.markers {
      @touched.add(part)
      @needs_check = true
    }
  }

  interests = watched.names.get(system.decode_file_name(change.name)) else return
  for interest in interests {
    completes_path = interest.step.is_last and not dead_ends.has(interest.part)
    match change.kind {
      :written | :closed_after_write | :metadata_changed
        if interest.is_marker and interest.step.is_last => @touched.add(interest.part)
      :written | :closed_after_write => {
        if not (interest.is_log and interest.step.is_last) { continue }
        @has_log_writes = true
      }
      :removed | :moved_away => @seen_gone.add(interest.part)
      // A rename over a name leaves no gap, so replacing a file or a link that way isn't a lapse.
      :created | :moved_here => {
        if completes_path { @seen_present.add(interest.part) }
        if not interest.is_log { @rerouted.add(interest.part) }
      }
      :metadata_changed | :watch_ended | :events_lost | :unreadable => {}
    }

    if completes_path and change.kind is :created | :removed and @seen_present.has(interest.part) {
      @seen_new.add(interest.part)
    }

    if interest.is_log or interest.is_marker {
      edit so_far = @arrivals.get_or_insert(interest.part, :unheard)
      so_far = so_far.then(arrival_by(change.kind, completes_path))
    }

    if interest.is_log {
      if change.kind is :created { @leads[interest.part] = :made(interest.step) }
      if change.kind is :moved_here and not interest.step.is_last {
        @leads[interest.part] = :switched
      }
    }

    @needs_check = true
  }
}

// Whether this event calls for a check, by any of the routes.
pub fn is_news(change: unix.Change, routing: Routing) -> Bool {
  var news = News {}
  news.add(change, routing.latest)
  for routes in routing.earlier { news.add(change, routes) }
  news.needs_check
}

table arrival_by(kind: unix.ChangeKind, completes_path: Bool) -> Arrival {
  :moved_here             | true  => :renamed
  :created                | true  => :created
  :removed                | true  => :after_removal
  :removed or :moved_away | false => :in_new_folder
  _                       | _     => :unheard
}

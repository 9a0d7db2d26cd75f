// Answers one part of a condition by looking at its file, or at how far the command has got.
import file_details
import system { FsError }
import ./condition { Part, Truth }
import ./logs { Follower }
import ./markers { Marker }
import ./stage { Stage }

pub type Finding =
  | known(Bool)
  | changing  // It had different values within one check.
  | behind    // Its log has new text that hasn't been searched yet.
  // Its log may have gained the phrase while it couldn't be read, or in a rewrite or a switch.
  // Or its marker couldn't be examined at the start.
  | unsure
  | unreadable(FsError)
  | not_launched

pub fn Finding.truth(self) -> Truth {
  claim (result is :unknown) == (self is not :known(_))
  claim (result is :yes) == (self is :known(true))

  if self is :known(is_true) { Truth.of(is_true) } else { :unknown }
}

// Whether looking again at once could tell more.
pub fn Finding.is_unsettled(self) -> Bool { self is :changing | :behind }

// Words the reason that a file is unreadable. The library's own text for a loop of links is vague.
pub fn describe(reason: FsError) -> Text {
  if reason is :invalid { "its links form a loop, or its path is too long" } else { "{reason}" }
}

pub table is_running(stage: Stage) -> Finding {
  :no_command or :not_launched => :not_launched
  :running(_)                  => :known(true)
  :exited(_) or :killed(_)     => :known(false)
}

pub type Probe = exists(Path) | absent(Path) | fresh(Marker) | gains(Follower) | running

// For a log, this is the moment from which text is new. A marker is compared with how it is now.
pub fn Probe.start(part: Part, may_keep_open: Bool) -> Probe {
  name = part.path else return :running
  path = system.any_path(name)  // The operator named it on the command line.
  match part.question {
    :exists => :exists(path)
    :absent => :absent(path)
    :fresh => {
      marker = Marker.start(path, may_keep_open)
      if marker.was_missing() { :exists(path) } else { :fresh(marker) }
    }
    :gains(phrase) => :gains(Follower.start(name, system.raw_name_bytes(phrase)))
    :running => panic("`running` has no path")
  }
}

pub fn Probe.look(edit self, stop_at: MonotonicTime, stage: Stage) -> Finding {
  claim if Probe.try_look failed _ { result is :unreadable(_) }

  @try_look(stop_at, stage) catch e { :unreadable(e.reason) }
}

fn Probe.try_look(edit self, stop_at: MonotonicTime, stage: Stage) -> Finding {
  match edit self {
    :exists(path) => :known(file_details.metadata(path, follow: true) is not none)
    // Some programs take a lock by making a link to nothing, so a link isn't followed here.
    :absent(path) => :known(file_details.metadata(path, follow: false) is none)
    :fresh(marker) => match marker.look() {
      :retimed | :another => :known(true)
      :missing | :unchanged => :known(false)
      :unsure => :unsure
    }
    :gains(log) => match log.check(stop_at) {
      :gained => :known(true)
      :not_gained => :known(false)
      :behind => :behind
      :unsure => :unsure
    }
    :running => is_running(stage)
  }
}

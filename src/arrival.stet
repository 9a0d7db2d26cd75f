// Sums up what the watches have said of how a file came to have a log's name. Nothing else can tell
// a restarted log from the copy that `sed -i.bak` makes: both follow a rename of the old log.

pub type Arrival =
  | unheard
  | renamed        // It was renamed onto the name, as a copy is.
  | created        // It was created at the name.
  | in_new_folder  // A folder or a link above the name has gone.
  | after_removal  // The log was removed, so it doesn't matter how the next one came.
  | unclear        // It may be a copy of the old log, or of a fresh one that no check saw.

pub fn Arrival.then(self, later: Arrival) -> Arrival {
  // The harm: a copy passes for a fresh log, or a fresh log for a copy.
  claim if later is :renamed and self is not :after_removal { result is :renamed | :unclear }
  claim (result is :renamed)
    == ((self is :renamed or later is :renamed)
      and self is :unheard | :renamed
      and later is :unheard | :renamed)
  claim if later is :created | :after_removal { result is :created | :after_removal }

  match (self, later) {
    (:after_removal, _) | (_, :unheard) | (:created, :in_new_folder) => self
    (:unheard, _) | (_, :created | :after_removal) => later
    else => if self == later { self } else { :unclear }
  }
}

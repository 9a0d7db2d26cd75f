// Says how far a file's times can be trusted to tell when it changed.
import system { FileTime }

// The kernel stamps files from a clock that may be up to this far behind the real one.
pub const stamp_lag = 20ms

// A disk that keeps no fractions of a second may round a stamp down by this much.
const coarsest_stamp = 2s

// Whether a change between these times could be given this stamp. If the folder had that already,
// the change would leave no trace.
pub fn may_be_stamped(stamp: FileTime, from: Moment, to: Moment) -> Bool {
  lag = if stamp.subsecond_nanos == 0 { stamp_lag + coarsest_stamp } else { stamp_lag }
  FileTime.of(from - lag) <= stamp and stamp <= FileTime.of(to)
}

// Finds out from /proc whether any of a process group is still running. A signal couldn't tell,
// since it also reaches a process that has exited and hasn't been reaped.
import io

// A busy machine always has other processes that come and go.
const max_listings = 5

// It's `unknown` if there's no /proc, or that hides the group.
pub type Activity = running | ended | unknown

data Status { group: Int, is_running: Bool }

// The group's leader mustn't have been reaped.
pub fn activity_of(group: Int) -> Activity {
  leader = status_of(group) else return :unknown
  if leader.group != group { return :unknown }
  if leader.is_running { return :running }

  // A process that exits after it's listed may have left a child that wasn't, so list them again.
  var seen = Set<Int>()
  for _ in 0..max_listings {
    names = io.list_names("/proc") catch _ { return :unknown }
    var may_have_missed = false
    for pid in reverse names.filter_map(name => name.to_int()).sorted() {
      if not seen.add(pid) { continue }
      status = status_of(pid)
      if status == Status { group, is_running: true } { return :running }
      if status is none or status?.group == group { may_have_missed = true }
    }

    if not may_have_missed { break }
  }

  :ended
}

// Returns none if the process has gone, or is hidden from this user.
fn status_of(pid: Int) -> Status? {
  parse_status(io.read("/proc/{pid}/stat") catch _ { return none })
}

// The fields are in proc_pid_stat(5). They follow the program's name, which may hold anything.
fn parse_status(line: [u8]) -> Status? {
  fields = (try line.cut_last(')').1).words().list()
  state = try fields.get(0)
  group = try (try fields.get(2)).to_int()
  threads = try (try fields.get(17)).to_int()

  // A process whose first thread has exited shows as a zombie while the others run on.
  Status { group, is_running: (state != "Z" and state != "X") or threads > 1 }
}

// The loop that checks the files until the judge has a verdict.
import ./condition { Condition, Truth }
import ./judge { Check, Elapsed, Judge, Standing, Verdict }
import ./probes { Finding, Probe }
import ./watches { Watches }

// Some changes are never reported, such as a mount or another machine's write to a network disk, so
// the files are checked this often regardless.
const recheck_interval = 1s

// They're checked this often while a folder can't be watched.
const poll_interval = 100ms

// How long one check may spend reading logs, so that a huge one doesn't hide the other parts.
const reading_time = 1s

// `findings` has the last check's answer for each part of the condition.
pub data Outcome {
  verdict: Verdict,
  elapsed: Duration,
  held_for: Duration?,
  findings: List<Finding>,
}

pub type Waiter {
  condition: Condition,
  started: MonotonicTime,
  judge: Judge,
  probes: List<Probe>,
  findings: List<Finding>,
  watches: Watches = Watches.new(),
}

pub fn Waiter.start(condition: Condition, hold: Elapsed, timeout: Elapsed?) -> Waiter {
  Waiter {
    condition,
    started: Clock.monotonic(),
    judge: Judge.new(hold, timeout),
    probes: condition.parts.map(part => Probe.start(part)),
    findings: List.filled(condition.parts.size, Finding.changing),
  }
}

pub fn Waiter.run(edit self) -> Outcome {
  loop {
    check = @check()
    if @judge.decide(check) is some(verdict) {
      held_for = @judge.held_for(check.began)
      return Outcome { verdict, elapsed: check.ended, held_for, findings: @findings }
    }

    _ = @watches.wait(@time_to_next_check())
  }
}

fn Waiter.elapsed(self) -> Elapsed { Clock.monotonic() - @started }

fn Waiter.time_to_next_check(self) -> Duration {
  if @findings.any(finding => finding.is_unsettled()) { return 0s }
  interval = if @watches.problem is none { recheck_interval } else { poll_interval }
  (@judge.next_due() - @elapsed()).clamp(0s, interval)
}

// Files can only be examined one at a time, so one round of looks could find a mix of values that
// never existed. There are two rounds, and the parts that kept their values had them all together.
fn Waiter.check(edit self) -> Check {
  began = @elapsed()
  stop_at = @started + min(began + reading_time, @judge.timeout else forever)
  @watches.follow(@condition.parts)
  first = @look(stop_at)
  second = @look(stop_at)

  var now = List<Truth>(), since_last = List<Truth>()
  for index, edit finding in @findings {
    previous = finding.truth()
    is_steady = first[index] == second[index] or second[index] is not :known(_)
    finding = if is_steady { second[index] } else { :changing }
    now.push(finding.truth())
    since_last.push(finding.truth().agreed_with(previous))
  }

  Check {
    began,
    ended: @elapsed(),
    now: Standing.of(@condition, now),
    since_last: Standing.of(@condition, since_last),
  }
}

fn Waiter.look(edit self, stop_at: MonotonicTime) -> List<Finding> {
  var findings = List<Finding>()
  for edit probe in @probes { findings.push(probe.look(stop_at)) }
  findings
}

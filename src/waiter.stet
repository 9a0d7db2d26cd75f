// The loop that checks the files until the judge has a verdict.
import system
import tasks
import ./condition { Condition }
import ./evidence { Evidence, Pass }
import ./job { Job }
import ./judge { Check, Elapsed, Judge, Standing, Verdict }
import ./lookout { Lookout }
import ./news { News }
import ./probes { Finding, Probe }
import ./stage { Stage }
import ./stamps { stamp_lag }

// Some changes are never reported, such as a mount or another machine's write to a network disk, so
// the files are checked this often regardless.
const recheck_interval = 1s

// They're checked this often while a folder can't be watched.
const poll_interval = 100ms

// The pause after a check that writes called for, or that a busy folder with no watch left in
// doubt. Either would otherwise take a whole core. Events queue up meanwhile, so none is lost.
const rest_when_busy = 5ms

// How long one check may spend reading logs, so that a huge one doesn't hide the other parts.
const reading_time = 1s

// An inconclusive pass is made again, so that one renamed link doesn't restart the holding period.
// A path that never keeps still mustn't hold up the timeout, though.
const max_extra_passes = 3

// Markers that are written without a pause never keep still for a pass. If they only took turns to
// be fresh, they'd have to keep in step with every look for this many passes to hide it.
const convincing_passes = 50

// Any more markers do without being kept open. A process may have as few as 1,024 descriptors, and
// the looks, the logs and the launch need some.
const max_open_markers = 256

// `findings` has the last check's answer for each part of the condition. `unchanged` has the
// `fresh` parts whose last look found the old marker as it was.
pub data Outcome {
  verdict: Verdict,
  elapsed: Duration,
  held_for: Duration?,
  findings: List<Finding>,
  unchanged: Set<Size> = Set(),
  stage: Stage = :no_command,
}

// The task was canceled, so there's no verdict.
pub data Interrupted {}

pub type Waiter {
  condition: Condition,
  started: MonotonicTime,
  judge: Judge,
  pub readonly job: Job,
  probes: List<Probe>,
  findings: List<Finding>,
  // What the last look found, and how many passes in a row have found nothing else.
  last_look: List<Finding> = [],
  agreeing_passes: Int = 0,
  lookout: Lookout,
  // Whether the last check may be out of date already. Before the first, there is none.
  is_stale: Bool = true,
  needs_rest: Bool = false,
  // Startup ends with the first check that begins after `stamp_lag` and ends after this, which is
  // as long after the last log was marked.
  startup_time: Duration,
  is_starting: Bool = true,
  warnings: Set<Text> = Set(),
}

pub fn Waiter.start(
  condition: Condition,
  hold: Elapsed,
  timeout: Elapsed?,
  command: Text? = none,
) -> Waiter {
  started = Clock.monotonic()
  var marks = List<Probe>(), markers = 0
  for part in condition.parts {
    probe = Probe.start(part, may_keep_open: markers < max_open_markers)
    if probe is :fresh(_) { markers += 1 }
    marks.push(probe)
  }

  // A marker that's missing at the start only has to exist, and the watches can tell more of that.
  var simplified = copy condition
  for index, probe in marks {
    if probe is :exists(_) { simplified.parts[index].question = :exists }
  }

  Waiter {
    condition: simplified,
    started,
    startup_time: Clock.monotonic() - started + stamp_lag,
    judge: Judge.new(hold, timeout),
    job: Job.new(command),
    probes: marks,
    lookout: Lookout.new(),
    findings: List.filled(condition.parts.size, Finding.changing),
  }
}

// Calls `announce` once, when startup is over or the wait is. Text that's written after that is
// sure to be taken as new, and text from before `start` as old. The command is launched next.
pub fn Waiter.run<E>(edit self, announce: fn() fails E) -> Outcome {
  // No news is dropped on its way to a check, nor a check on its way to the judge.
  claim before Waiter.check(_, given) {
    last Lookout.between_checks returned news and identical(news, given)
  }

  claim never uses Lookout.end_pass except [Waiter.look_twice]
  claim before Judge.decide(_, given) { last Waiter.check returned check and check == given }
  claim if succeeds {
    last Judge.decide returned some(verdict) and verdict == result.verdict
  }

  claim before Lookout.between_checks(_, _, time) {
    last Waiter.time_to_next_check returned planned and time == planned
  }

  // The harm: a script goes ahead though its command was never launched, or has failed.
  claim Job.launch.calls.size <= 1
  claim if succeeds and result.verdict is :succeeded and old @job.stage is :not_launched {
    Job.launch returned _
      and result.stage is :running(_) | :exited(0)
      and result.stage == @job.stage
  }

  // The findings that explain the verdict bear it out.
  claim if succeeds {
    standing = Standing.of(@condition, result.findings.map(finding => finding.truth()))
    match result.verdict {
      :succeeded => standing.goal is :yes and standing.failure is :no
      :failed => standing.failure is :yes or result.stage.has_failed()
      :timed_out =>
        standing.failure is not :yes and @judge.timeout is some(limit) and result.elapsed >= limit
    }
  }

  loop {
    invariant Job.launch.calls.size <= if @is_starting { 0 } else { 1 }
    invariant if old @job.stage is :not_launched {
      @job.stage is :not_launched or (@job.stage.is_launched() and Job.launch returned _)
    }

    if @needs_rest { _ = tasks.sleep(rest_when_busy) }
    time = @time_to_next_check(@elapsed())
    news = @job.until_end(() => @lookout.between_checks(@condition.parts, time))
    if tasks.is_canceled() { fail Interrupted {} }
    check = @check(news)
    if tasks.is_canceled() { fail Interrupted {} }  // The check may not have heard all the news.
    decision = @judge.decide(check)
    if decision is none { @warn_of_problems() }
    has_lag_passed = check.began >= stamp_lag and check.ended >= @startup_time
    if @is_starting and (has_lag_passed or decision is not none) {
      @end_startup()
      announce()
      if decision is none { @launch() }
    }

    if decision is some(verdict) {
      held_for = @judge.held_for(check.began)
      return Outcome {
        verdict,
        elapsed: check.ended,
        held_for,
        findings: @findings,
        unchanged: @unchanged_markers(),
        stage: check.stage,
      }
    }
  }
}

fn Waiter.unchanged_markers(self) -> Set<Size> {
  var parts = Set<Size>()
  for index, probe in @probes {
    if probe is :fresh(marker) and marker.last_seen is :unchanged { parts.add(index) }
  }

  parts
}

// Time may have run out since the check began, and then the next one ends the wait.
fn Waiter.launch(edit self) {
  if @job.stage is :not_launched and @elapsed() < (@judge.timeout else forever) {
    @job.launch()
    @findings = List.filled(@findings.size, Finding.changing)  // Only later checks count.
    @agreeing_passes = 0
    @is_stale = true
  }
}

// With no timeout, a wait that's stuck on one of these would otherwise never say why.
fn Waiter.warn_of_problems(edit self) {
  if @lookout.problem() is some(reason) {
    cause = if reason is :full | :too_many { "out of inotify watches" } else { "{reason}" }
    @warn_once("can't watch every folder ({cause}), so checking every {poll_interval}")
  }

  for index in 0..@findings.size {
    path = copy @condition.parts[index].path else continue
    match @findings[index] {
      :unreadable(reason) => @warn_once("can't examine \"{path}\" ({probes.describe(reason)})")
      :unsure if @probes[index] is :fresh(_) =>
        @warn_once("can't tell if \"{path}\" is fresh, since it couldn't be examined at the start")
      :unsure => @warn_once("can't tell what \"{path}\" gained while unreadable, or in a rewrite")
      :known(_) | :changing | :behind | :not_launched => {}
    }
  }
}

fn Waiter.warn_once(edit self, message: Str) {
  if @warnings.add(message) { Log.line("files-agree: {system.unquoted_line(message)}") }
}

fn Waiter.end_startup(edit self) {
  @is_starting = false
  for edit probe in @probes {
    if edit probe is :gains(log) { log.end_startup() }
  }
}

// Returns the parts whose logs this news shows to have been misjudged.
fn Waiter.tell_probes(edit self, news: News) -> Set<Size> {
  is_blind = news.lost_events or @lookout.problem() is not none
  var misjudged = Set<Size>()
  for index, edit probe in @probes {
    if edit probe is :gains(log) {
      if news.seen_gone.has(index) { log.note_removal() }
      if is_blind or news.arrivals.has(index) { log.note_path_change() }
      log.hear(news.arrival(index), news.lead(index))
      if log.is_misjudged() { misjudged.add(index) }
    }

    if edit probe is :fresh(marker) and news.arrival(index) is :after_removal {
      marker.note_removal()
    }
  }

  misjudged
}

fn Waiter.elapsed(self) -> Elapsed { Clock.monotonic() - @started }

fn Waiter.time_to_next_check(self, now: Elapsed) -> Duration {
  // It never sleeps past the timeout, on news that hasn't been looked into, or for over a second.
  claim if @judge.timeout is some(limit) { result == 0s or result <= limit - now }
  claim if @is_stale { result == 0s }
  claim 0s <= result <= 1s

  if @is_stale { return 0s }
  interval = if @lookout.problem() is none { recheck_interval } else { poll_interval }
  due = if @is_starting { min(@judge.next_due(), @startup_time) } else { @judge.next_due() }
  (due - now).clamp(0s, interval)
}

// `before` is the news since the previous check.
fn Waiter.check(edit self, before: News) -> Check {
  // What's weighed is all that was seen, and the judge is told just what came of it.
  claim before evidence.weigh(_, seen) {
    seen.previous == old @findings
      and identical(seen.before, before)
      and seen.abandoned.size + 1 == Waiter.look_twice.calls.size
      and last Waiter.look_twice returned pass
      and identical(pass, seen.pass)
  }

  claim before evidence.weigh(_, seen) {
    every Waiter.look_twice(_, _) returned pass {
      identical(pass, seen.pass) or any earlier in seen.abandoned { identical(pass, earlier) }
    }
  }

  claim last evidence.weigh returned weighed
    and result.now == weighed.now
    and result.since_last == weighed.since_last
    and @findings == weighed.findings
  claim result.now == Standing.of(@condition, @findings.map(finding => finding.truth()))

  // Only a failure is concluded from looks that the command's end may have overtaken.
  claim result.now.failure is :yes or result.stage == @job.stage
  claim if old @job.stage.is_launched() {
    @job.stage.is_launched()
  } else {
    @job.stage == old @job.stage and result.stage == @job.stage
  }

  // A change that came too late for the looks gets another check.
  claim last Waiter.look_twice returned pass and (@is_stale or not pass.news.needs_check)
  claim if @findings.has(:changing) or @findings.has(:behind) { @is_stale }

  began = @elapsed()
  stop_at = @started + reading_ends(began, @judge.timeout)
  _ = @tell_probes(before)  // The looks that come next put those right.
  pass = @look_twice(stop_at)
  var seen = Evidence { previous: @findings, before, pass }
  var weighed = evidence.weigh(@condition, seen)
  while weighed.now.failure is not :yes and needs_another_pass(seen, @condition) {
    invariant seen.abandoned.size + 1 == Waiter.look_twice.calls.size

    abandoned = replace(edit seen.pass, @look_twice(stop_at))
    seen.abandoned.push(abandoned)
    weighed = evidence.weigh(@condition, seen)
  }

  @findings = weighed.findings
  @needs_rest = before.has_writes()
    or seen.pass.news.has_writes()
    or (@lookout.problem() is not none and @findings.has(:changing))
  @is_stale = seen.pass.news.needs_check or @findings.any(finding => finding.is_unsettled())
  Check {
    began,
    ended: @elapsed(),
    now: weighed.now,
    since_last: weighed.since_last,
    stage: seen.pass.stage,
  }
}

// The command's end always gets one, so that its last words count. It can only end once.
fn needs_another_pass(seen: Evidence, condition: Condition) -> Bool {
  seen.pass.saw_end
    or (seen.abandoned.size < max_extra_passes and seen.pass.is_inconclusive(condition.parts))
}

// When a check that began at `began` has to stop reading logs.
fn reading_ends(began: Elapsed, timeout: Elapsed?) -> Duration {
  claim result <= began + 1s
  claim if timeout is some(limit) { result <= limit }

  min(began + reading_time, timeout else forever)
}

fn Waiter.look_twice(edit self, stop_at: MonotonicTime) -> Pass {
  // The watches are in place before either look, and are heard after both.
  claim before Waiter.look(_, _) { Lookout.follow called }
  claim Lookout.between_checks never called
  claim before Lookout.end_pass(_, _) { Waiter.look.calls.size == 2 }
  claim every Waiter.look(_, _) returned found { found == result.first or found == result.second }
  claim last Lookout.end_pass returned news and identical(news, result.news)

  // Every part whose path was rerouted is unsteady, and any other that is was touched.
  claim result.unsteady.has_all(result.news.rerouted)
  claim every index in result.unsteady {
    result.news.rerouted.has(index) or result.news.touched.has(index)
  }

  // The command is polled before the looks, and again after them.
  claim before Waiter.look(_, _) { Job.poll.calls.size == 1 }
  claim last Job.poll returned stage and stage == @job.stage and Job.poll.calls.size == 2
  claim result.saw_end or result.stage == @job.stage
  claim if old @job.stage.is_launched() {
    @job.stage.is_launched()
  } else {
    @job.stage == old @job.stage and result.stage == @job.stage
  }

  claim after Lookout.end_pass(_, _) returned news {
    any Waiter.tell_probes(_, given) returned misjudged {
      identical(news, given) and identical(misjudged, result.misjudged)
    }
  }

  @lookout.follow(@condition.parts)
  earlier_stage = @job.stage
  stage = @job.poll()
  first = @look(stop_at)
  second = @look(stop_at)
  saw_end = @job.poll() != earlier_stage
  news = @lookout.end_pass(@condition.parts)
  misjudged = @tell_probes(news)
  @agreeing_passes = if first == second and second == @last_look { @agreeing_passes + 1 } else { 0 }
  @last_look = second
  unsteady = @unsteady_parts(news)
  Pass { first, second, news, misjudged, unsteady, stage, saw_end }
}

// A touch may have put an old marker's time back for a moment. That only matters until a check has
// found these values together, since a touch is no lapse.
fn Waiter.unsteady_parts(self, news: News) -> Set<Size> {
  claim result.has_all(news.rerouted)
  claim every index in result { news.rerouted.has(index) or news.touched.has(index) }

  var parts = copy news.rerouted
  if @last_look == @findings or @agreeing_passes >= convincing_passes { return parts }
  for index in news.touched {
    if @probes[index] is :fresh(marker) and marker.last_seen is :unchanged | :retimed {
      parts.add(index)
    }
  }

  parts
}

fn Waiter.look(edit self, stop_at: MonotonicTime) -> List<Finding> {
  var findings = List<Finding>()
  for edit probe in @probes { findings.push(probe.look(stop_at, @job.stage)) }
  findings
}

// Decides when the wait is over. It's told what each check found and when, and uses no clock or
// file itself. Times are measured from the start of the wait.
import ./condition { Condition, Truth, fills_in, holds }
import ./stage { Stage }

pub type Elapsed = Duration where it >= 0s

// The truth of the two conditions. With no failure condition, `failure` is false.
pub data Standing { goal: Truth, failure: Truth }

// Whether each definite answer in `standing` is right when the parts have these values.
pub spec fn is_right(standing: Standing, condition: Condition, facts: [Bool]) -> Bool {
  has_failed = condition.failure is some(formula) and holds(formula, facts)
  (standing.goal is :unknown or (standing.goal is :yes) == holds(condition.goal, facts))
    and (standing.failure is :unknown or (standing.failure is :yes) == has_failed)
}

pub spec fn is_definite(standing: Standing) -> Bool {
  standing.goal is not :unknown and standing.failure is not :unknown
}

pub fn Standing.of(condition: Condition, parts: [Truth]) -> Standing {
  claim every facts: [Bool] {
    if fills_in(facts, parts) { is_right(result, condition, facts) }
  }

  claim if not parts.has(:unknown) { is_definite(result) }

  Standing {
    goal: condition.goal.evaluate(parts),
    failure: if condition.failure is some(formula) { formula.evaluate(parts) } else { :no },
  }
}

// A failure condition that can't be ruled out keeps the wait from succeeding.
fn Standing.is_good(self) -> Bool {
  claim result == (@goal == :yes and @failure == :no)

  @goal is :yes and @failure is :no
}

// `now` was so at some time between `began` and `ended`. `since_last` was so the whole time from
// the previous check to this one, as far as anything was observed. The files were looked at
// after the command had reached `stage`.
pub data Check {
  began: Elapsed,
  ended: Elapsed,
  now: Standing,
  since_last: Standing,
  stage: Stage = :no_command,
} where began <= ended

// A check counts for nothing before the launch, or once the command has failed.
fn Check.is_good(self) -> Bool {
  claim result == (@now.is_good() and @stage is :no_command | :running(_) | :exited(0))

  @now.is_good() and @stage is not :not_launched and not @stage.has_failed()
}

spec fn saw_lapse(check: Check) -> Bool { not (check.is_good() and check.since_last.is_good()) }

pub table Verdict | exit_code: u8 {
  succeeded       | 0
  failed          | 1
  timed_out       | 124
}

pub type Judge {
  pub readonly hold: Elapsed,
  pub readonly timeout: Elapsed?,
  // The end of the check that began the current holding period.
  held_since: Elapsed? = none,
  last_ended: Elapsed = 0s,
  history: ProofOnly<List<Check>> = proof_only([]),
}
  claim every past in @history { past.ended <= @last_ended }
  claim if @held_since is some(since) {
    since <= @last_ended and every past in @history {
      if saw_lapse(past) { past.ended <= since }
    }
  }

pub fn Judge.new(hold: Elapsed, timeout: Elapsed?) -> Judge {
  claim result.hold == hold and result.timeout == timeout and result.held_since is none

  Judge { hold, timeout }
}

// Returns none if the wait goes on.
pub fn Judge.decide(edit self, check: Check) -> Verdict? {
  require @last_ended <= check.began

  claim @history == old @history + [check]
  claim @hold == old @hold and @timeout == old @timeout

  // Failure wins, over success and over the timeout.
  claim (result == :failed)
    == (check.now.failure is :yes
      or check.stage is :killed(_)
      or (check.stage is :exited(code) and code != 0))

  // The holding period starts at the first good check after a lapse, and at no other time.
  claim @held_since
    == if not check.is_good() {
      none
    } else if saw_lapse(check) or old @held_since is none {
      some(check.ended)
    } else {
      old @held_since
    }

  // It succeeds as soon as that period is over, and otherwise gives up just when time is up.
  claim (result == :succeeded)
    == (@held_since is some(since) and (@hold == 0s or check.began - since >= @hold))
  claim if result == :timed_out { @timeout is some(limit) and check.began >= limit }
  claim if result is none and @timeout is some(limit) { check.began < limit }

  // The harm: a script goes ahead though the files aren't ready, or weren't a short while ago.
  claim if result == :succeeded { check.now.goal is :yes and check.now.failure is :no }
  claim if result == :succeeded and @hold > 0s {
    every past in @history {
      if saw_lapse(past) { check.began - past.ended >= @hold }
    }
  }

  // Or though its service was never launched, or has crashed.
  claim if result == :succeeded { check.stage is :no_command | :running(_) | :exited(0) }

  if not check.is_good() {
    @held_since = none
  } else if @held_since is none or not check.since_last.is_good() {
    @held_since = check.ended
  }

  @last_ended = check.ended
  @history = proof_only(@history + [check])

  if check.now.failure is :yes or check.stage.has_failed() { return :failed }
  if @held_for(check.began) is some(held) and held >= @hold { return :succeeded }
  if @timeout is some(limit) and check.began >= limit { return :timed_out }
  none
}

// How long the condition has held without a lapse, or none if it didn't hold at the last check.
pub fn Judge.held_for(self, now: Elapsed) -> Duration? {
  since = try @held_since
  if now > since { now - since } else { 0s }
}

// The next time at which a check could end the wait even though no file has changed.
pub fn Judge.next_due(self) -> Duration {
  claim if @timeout is some(limit) { result <= limit }
  claim if @held_since is some(since) { result <= since + @hold }

  hold_ends = if @held_since is some(since) { since + @hold } else { forever }
  min(hold_ends, @timeout else forever)
}

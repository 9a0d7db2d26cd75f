const good = Standing { goal: :yes, failure: :no }
const not_yet = Standing { goal: :no, failure: :no }

fn instant(at: Elapsed, now: Standing, since_last: Standing = good) -> Check {
  Check { began: at, ended: at, now, since_last }
}

test "with no holding period, one good check is enough, even at the deadline" {
  var judge = Judge.new(0s, 0s)
  expect judge.decide(instant(0s, good, not_yet)) == :succeeded
}

test "failure wins over success and over the timeout" {
  var judge = Judge.new(0s, 1s)
  expect judge.decide(instant(each(0s, 1s), Standing { goal: :yes, failure: :yes })) == :failed
}

test "a failure condition that is unknown holds up success" {
  var judge = Judge.new(0s, 1s)
  unsure = Standing { goal: :yes, failure: :unknown }
  expect judge.decide(instant(0s, unsure)) is none
  expect judge.decide(instant(1s, unsure)) == :timed_out
}

test "a lapse between two good checks restarts the holding period" {
  var judge = Judge.new(5s, 60s)
  expect judge.decide(instant(0s, not_yet)) is none and judge.next_due() == 60s
  expect judge.decide(instant(1s, good)) is none and judge.next_due() == 6s
  expect judge.decide(instant(6s, good, not_yet)) is none and judge.next_due() == 11s
  expect judge.decide(instant(10s, good)) is none and judge.held_for(10s) == 4s
  expect judge.decide(instant(11s, good)) == :succeeded
}

test "the time that a slow check takes doesn't count as holding" {
  var judge = Judge.new(5s, none)
  expect judge.decide(Check { began: 0s, ended: 3s, now: good, since_last: good }) is none
  expect judge.decide(Check { began: 7s, ended: 9s, now: good, since_last: good }) is none
  expect judge.decide(instant(9s, good)) == :succeeded
}

test "a command that has failed wins over success and over the timeout" {
  var judge = Judge.new(0s, 1s)
  stage = each(Stage.exited(3), Stage.killed(9))
  expect judge.decide(Check { ..instant(each(0s, 1s), each(good, not_yet)), stage }) == :failed
}

test "the holding period starts after the launch, and goes on after exit 0" {
  var judge = Judge.new(2s, none)
  expect judge.decide(Check { ..instant(0s, good), stage: :not_launched }) is none
  expect judge.decide(Check { ..instant(1s, good), stage: :running(7) }) is none
  expect judge.decide(Check { ..instant(2s, good), stage: :exited(0) }) is none
  expect judge.decide(Check { ..instant(3s, good), stage: :exited(0) }) == :succeeded
}

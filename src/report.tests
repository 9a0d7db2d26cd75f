import ./judge { Verdict }
import ./parse
import ./stage { Stage }

fn explain_timeout(line: Str, findings: [Finding], held_for: Duration? = none) -> Text {
  outcome = Outcome { verdict: :timed_out, elapsed: 5s, held_for, findings }
  explain(parse.parse(line.split(' ').map(word => copy word)), outcome)
}

test "every part is shown, under the words that join it to the others" {
  line = "exists a and not ( absent b or gains c x ) unless exists d"
  expect explain_timeout(line, [:known(true), :known(true), :behind, :changing]) == """
    timed out after 5.00s: the condition is false
      false    all of
      true       exists "a"
      false      not
      true         any of
      true           absent "b"
      unknown        gains "c" "x" (not read to its end yet)
    unless
      unknown  exists "d" (it changed during the check)

    """
}

test "a timeout says why a true condition wasn't enough" {
  expect explain_timeout("exists a", [:known(true)], 1999ms) == """
    timed out after 5.00s: the condition has held for only 1.99s
      true     exists "a"

    """
  expect explain_timeout("exists a unless exists b", [:known(true), :unreadable(:denied)]) == """
    timed out after 5.00s: the failure condition is unknown
      true     exists "a"
    unless
      unknown  exists "b" (access is denied)

    """
}

test "a marker that may be old says why" {
  expect explain_timeout("fresh a", [:unsure]).lines()[1]
    == `  unknown  fresh "a" (it couldn't be examined at the start)`
}

test "a name can't add a line to the report" {
  expect explain_timeout("exists a\nsucceeded", [:known(false)]).lines().size == 2
}

// The first and the last line of the report, when `exists a` is true.
fn ends_of_report(verdict: Verdict, stage: Stage, has_failure: Bool) -> Text {
  condition = parse.parse(["exists", "a", "unless", "exists", "b"])
  findings: List<Finding> = [:known(true), :known(has_failure)]
  report = explain(condition, Outcome { verdict, elapsed: 310ms, held_for: none, findings, stage })
  lines = report.lines()
  "{lines[0]} | {lines[lines.size - 1]}"
}

test ends_of_report {
  :succeeded, :running(42), false  => "succeeded after 0.31s | command: running as 42"
  :succeeded, :exited(0), false    => "succeeded after 0.31s | command: exited with 0"
  :failed, :exited(3), false       => "failed after 0.31s: the command failed | command: exited with 3"
  :failed, :killed(9), false       => "failed after 0.31s: the command failed | command: killed by signal 9"
  :failed, :exited(3), true        => "failed after 0.31s: the failure condition is true | command: exited with 3"
  :failed, :running(42), true      => "failed after 0.31s: the failure condition is true | command: running"
  :timed_out, :not_launched, false => "timed out after 0.31s: the command wasn't launched | command: not launched"
}

test "running has no remark, and agrees with the command's state" {
  condition = parse.parse(["running", "unless", "exists", "b"], has_command: true)
  (stage, finding, line) = each(
    (Stage.not_launched, Finding.not_launched, "  unknown  running"),
    (Stage.running(42), Finding.changing, "  true     running"),
    (Stage.killed(9), Finding.changing, "  false    running"),
  )
  findings: List<Finding> = [finding, :known(true)]
  outcome = Outcome { verdict: :failed, elapsed: 0s, held_for: none, findings, stage }
  expect explain(condition, outcome).lines()[1] == line
}

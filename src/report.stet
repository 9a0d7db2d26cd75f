// Explains how the wait ended, and which parts of the condition were true.
import printf
import ./condition { Condition, Formula, Part, Truth }
import ./judge { Standing }
import ./probes { Finding }
import ./waiter { Outcome }

pub fn explain(condition: Condition, outcome: Outcome) -> Text {
  // `running` is shown to match the last line, even if the command ended during the check.
  findings = List.filled_by(condition.parts.size, i => {
    if condition.parts[i].question is :running {
      probes.is_running(outcome.stage)
    } else {
      outcome.findings[i]
    }
  })

  truths = findings.map(finding => finding.truth())
  var page = Page { parts: condition.parts, findings, unchanged: outcome.unchanged, truths }
  page.text = "{headline(outcome, Standing.of(condition, truths))}\n"
  page.add_formula(condition.goal, 0)
  if condition.failure is some(failure) {
    page.text.add("unless\n")
    page.add_formula(failure, 0)
  }

  page.text + command_line(outcome)
}

fn command_line(outcome: Outcome) -> Text {
  state = match outcome.stage {
    :no_command => return ""
    :not_launched => "not launched"
    :running(pid) => if outcome.verdict is :succeeded { "running as {pid}" } else { "running" }
    :exited(code) => "exited with {code}"
    :killed(signal) => "killed by signal {signal}"
  }

  "command: {state}\n"
}

fn headline(outcome: Outcome, standing: Standing) -> Text {
  after = "after {seconds(outcome.elapsed)}"
  match outcome.verdict {
    :succeeded => "succeeded {after}"
    :failed if standing.failure is :yes => "failed {after}: the failure condition is true"
    :failed => "failed {after}: the command failed"
    :timed_out => if outcome.held_for is some(held) {
      "timed out {after}: the condition has held for only {seconds(held)}"
    } else if standing.goal is :yes and standing.failure is :no {
      "timed out {after}: the command wasn't launched"
    } else if standing.goal is :yes {
      "timed out {after}: the failure condition is {standing.failure.word}"
    } else {
      "timed out {after}: the condition is {standing.goal.word}"
    }
  }
}

fn seconds(time: Duration) -> Text { "{time.round_down(10ms).float_seconds().to_fixed(2)}s" }

type Page {
  parts: [Part],
  findings: [Finding],
  unchanged: Set<Size>,
  truths: [Truth],
  text: Text = "",
}

fn Page.add_formula(edit self, formula: Formula, depth: Size) {
  label = match formula {
    :part(index) => describe(@parts[index]) + @remark(index)
    :negation(_) => "not"
    :all(_) => "all of"
    :any(_) => "any of"
  }

  @text.add("  {formula.evaluate(@truths).word.pad_end(9)}{"  ".repeat(depth)}{label}\n")
  match formula {
    :part(_) => {}
    :negation(inner) => @add_formula(inner, depth + 1)
    :all(terms) | :any(terms) => for term in terms { @add_formula(term, depth + 1) }
  }
}

fn describe(part: Part) -> Text {
  operand = if part.path is some(path) { " {quoted(path)}" } else { "" }
  match part.question {
    :exists => "exists{operand}"
    :absent => "absent{operand}"
    :fresh => "fresh{operand}"
    :gains(phrase) => "gains{operand} {quoted(phrase)}"
    :running => "running"
  }
}

fn quoted(word: Str) -> Text { "\"{printf.replace_control_chars(word)}\"" }

fn Page.remark(self, index: Size) -> Text {
  match @findings[index] {
    :known(false) if @unchanged.has(index) => " (unchanged since the start)"
    :known(_) | :not_launched => ""
    :changing => " (it changed during the check)"
    :behind => " (not read to its end yet)"
    :unsure if @parts[index].question is :fresh => " (it couldn't be examined at the start)"
    :unsure => " (it may have been written while the log couldn't be read, or in a rewrite)"
    :unreadable(reason) => " ({probes.describe(reason)})"
  }
}

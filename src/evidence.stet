// Works out what a check has shown, from its looks at the files and the news from the watches.
// Nothing here looks at a file.
import ./condition { Condition, Part, Question, Truth }
import ./judge { Standing, is_definite, is_right }
import ./news { News }
import ./probes { Finding }
import ./stage { Stage }

// Files can only be examined one at a time, so one round of looks could find a mix of values that
// never existed. There are two rounds, and the parts that kept their values had them all together.
// `news` is what the watches reported meanwhile. The parts in `misjudged` have logs that the looks
// took for copies, which the news didn't bear out.
pub data Pass {
  first: List<Finding>,
  second: List<Finding>,
  news: News,
  misjudged: Set<Size>,
  // The parts that may have changed and changed back between the looks, with no other sign of it.
  unsteady: Set<Size>,
  // How far the command had got before the looks, and whether it has ended since the last pass.
  stage: Stage,
  saw_end: Bool,
}

// `previous` is what the previous check found, and `before` is the news from then until this one.
// The passes in `abandoned` came before `pass`, and only count for the lapses that they saw.
pub data Evidence { previous: List<Finding>, before: News, abandoned: List<Pass> = [], pass: Pass }

pub data Weighed { findings: List<Finding>, now: Standing, since_last: Standing }

// A look that got no answer rules out neither value.
spec fn look_allows(finding: Finding, value: Bool) -> Bool { finding != :known(not value) }

// Whether the watches saw the part with this value, or lost events that might have said so.
spec fn news_allows(news: News, question: Question, index: Size, value: Bool) -> Bool {
  match question {
    :exists =>
      news.lost_events or (if value { news.seen_present } else { news.seen_gone }).has(index)
    :absent =>
      news.lost_events or (if value { news.seen_gone } else { news.seen_present }).has(index)
    :fresh => news.lost_events or (if value { news.seen_new } else { news.seen_gone }).has(index)
    :gains(_) | :running => false
  }
}

// Whether a look or a watch saw the part with this value during the pass, or couldn't tell.
spec fn pass_saw(pass: Pass, question: Question, index: Size, value: Bool) -> Bool {
  look_allows(pass.first[index], value)
    or look_allows(pass.second[index], value)
    or news_allows(pass.news, question, index, value)
}

// An unsteady part may have had either value between the looks. That's harmless if it was the only
// one, since the others held still while it was looked at. And a log that was misjudged, or removed
// meanwhile and made again, may have new text that the looks passed over.
// The looks at `running` only say how it was when the pass began.
spec fn pass_allows(pass: Pass, question: Question, index: Size, value: Bool) -> Bool {
  pass_saw(pass, question, index, value)
    or (pass.unsteady.has(index) and pass.unsteady.size >= 2)
    or (question is :gains(_) and pass.news.seen_gone.has(index) and value)
    or (question is :gains(_) and pass.misjudged.has(index) and value)
    or (question is :running and pass.saw_end)
}

// Whether the part may have had this value at any time from the previous check to the end of this.
spec fn evidence_allows(evidence: Evidence, question: Question, index: Size, value: Bool) -> Bool {
  look_allows(evidence.previous[index], value)
    or news_allows(evidence.before, question, index, value)
    or (any pass in evidence.abandoned { pass_saw(pass, question, index, value) })
    or pass_allows(evidence.pass, question, index, value)
}

// Whether the parts may have had these values together, at some time during the pass.
spec fn may_be_now(facts: [Bool], parts: [Part], pass: Pass) -> Bool {
  facts.size == parts.size
    and every i in 0..parts.size { pass_allows(pass, parts[i].question, i, facts[i]) }
}

spec fn may_have_been(facts: [Bool], parts: [Part], evidence: Evidence) -> Bool {
  facts.size == parts.size
    and every i in 0..parts.size { evidence_allows(evidence, parts[i].question, i, facts[i]) }
}

pub fn weigh(condition: Condition, evidence: Evidence) -> Weighed {
  spec parts = condition.parts
  spec pass = evidence.pass
  require evidence.previous.size == condition.parts.size
  require evidence.pass.has_size(condition.parts.size)
  require evidence.abandoned.all(earlier => earlier.has_size(condition.parts.size))

  // The harm: a verdict rests on values that the files never had together, or on a file that
  // couldn't be examined. An answer has to be right for every mix of the values that were seen.
  claim every facts: [Bool] {
    if may_be_now(facts, parts, pass) { is_right(result.now, condition, facts) }
  }

  // The other harm: the holding period goes on through a lapse that something observed.
  claim every facts: [Bool] {
    if may_have_been(facts, parts, evidence) { is_right(result.since_last, condition, facts) }
  }

  // Nothing is doubted without a reason.
  claim result.findings.size == parts.size
  claim every i in 0..parts.size, value: Bool {
    (result.findings[i] == :known(value)) == not pass_allows(pass, parts[i].question, i, not value)
  }

  claim result.now == Standing.of(condition, result.findings.map(finding => finding.truth()))
  claim if every i in 0..parts.size {
    not (evidence_allows(evidence, parts[i].question, i, true)
      and evidence_allows(evidence, parts[i].question, i, false))
  } {
    is_definite(result.since_last)
  }

  count = condition.parts.size
  findings = List.filled_by(count, i => evidence.pass.finding(condition.parts[i].question, i))
  steady = List.filled_by(count, i => evidence.steady_truth(condition.parts[i].question, i))
  Weighed {
    now: Standing.of(condition, findings.map(finding => finding.truth())),
    since_last: Standing.of(condition, steady),
    findings,
  }
}

fn Pass.has_size(self, count: Size) -> Bool { @first.size == count and @second.size == count }

// Whether the looks may have been misled though nothing was seen to change. Another pass can tell.
pub fn Pass.is_inconclusive(self, parts: [Part]) -> Bool {
  for index, part in parts {
    if @may_mislead(part.question, index) { return true }
  }

  false
}

fn Pass.may_mislead(self, question: Question, index: Size) -> Bool {
  if @unsteady.size >= 2 and @unsteady.has(index) { return true }
  if question is :running { return @saw_end }
  question is :gains(_)
    and @second[index] is :known(false) | :unsure
    and (@news.seen_gone.has(index) or @misjudged.has(index))
}

fn Pass.finding(self, question: Question, index: Size) -> Finding {
  seen = @second[index]
  is_steady = @always_saw(seen, question, index) and not @may_mislead(question, index)
  if seen is :known(_) and not is_steady { :changing } else { seen }
}

fn Pass.always_saw(self, finding: Finding, question: Question, index: Size) -> Bool {
  @first[index] == finding
    and @second[index] == finding
    and not is_doubted(question, index, finding, @news)
}

// The value that a part has kept since the previous check, if it has kept one.
fn Evidence.steady_truth(self, question: Question, index: Size) -> Truth {
  finding = @pass.finding(question, index)
  if is_doubted(question, index, finding, @before) { return :unknown }
  if not @abandoned.all(pass => pass.always_saw(finding, question, index)) { return :unknown }
  finding.truth().agreed_with(@previous[index].truth())
}

// Whether the watches saw a part with another value than the one that a look found.
fn is_doubted(question: Question, index: Size, finding: Finding, news: News) -> Bool {
  :known(is_true) = finding else return false
  match question {
    :exists => news.contradicts(index, is_present: is_true)
    :absent => news.contradicts(index, is_present: not is_true)
    :fresh => news.lost_events or (if is_true { news.seen_gone } else { news.seen_new }).has(index)
    :gains(_) | :running => false  // These only change one way, so they can't change back.
  }
}

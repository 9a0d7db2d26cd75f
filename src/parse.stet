// Reads a condition from the words of a command line. Each path and phrase is a word of its own, as
// it is for find and test, so a shell variable needs no second layer of quoting.
//
//     condition    = alternatives ["unless" alternatives]
//     alternatives = requirements {"or" requirements}
//     requirements = term {"and" term}
//     term         = "not" term | "(" alternatives ")"
//                  | "exists" PATH | "absent" PATH | "fresh" PATH | "gains" PATH PHRASE | "running"
import ./condition { Condition, Formula, Part, Question }

pub data Mistake { message: Text }

type Parser { words: List<Text>, has_command: Bool, at: Size = 0, parts: List<Part> = [] }

pub fn parse(words: [Text], has_command: Bool = false) -> Condition fails Mistake {
  var parser = Parser { words, has_command }
  parser.condition() catch TooDeep(_) {
    fail Mistake { message: "the condition is nested too deeply" }
  }
}

fn Parser.condition(edit self) -> Condition {
  goal = @alternatives()
  failure: Formula? = if @eat("unless") { @alternatives() } else { none }
  if @at < @words.size {
    fail @expected(if failure is none { `"and", "or" or "unless"` } else { `"and" or "or"` })
  }

  Condition { parts: @parts, goal, failure }
}

fn Parser.alternatives(edit self) -> Formula {
  var terms: List<Formula> = [@requirements()]
  while @eat("or") { terms.push(@requirements()) }
  if terms.size == 1 { terms.remove(0) } else { :any(terms) }
}

fn Parser.requirements(edit self) -> Formula {
  var terms: List<Formula> = [@term()]
  while @eat("and") { terms.push(@term()) }
  if terms.size == 1 { terms.remove(0) } else { :all(terms) }
}

fn Parser.term(edit self) -> Formula {
  max_depth 1000  // Much deeper would overflow the stack.

  if @eat("not") { return :negation(@term()) }
  if @eat("(") {
    inner = @alternatives()
    if not @eat(")") { fail @expected("a closing parenthesis") }
    return inner
  }

  part = @part()
  @parts.push(part)
  :part(@parts.size - 1)
}

fn Parser.part(edit self) -> Part {
  if @eat("exists") { return Part { path: @operand("a path"), question: :exists } }
  if @eat("absent") { return Part { path: @operand("a path"), question: :absent } }
  if @eat("fresh") { return Part { path: @operand("a path"), question: :fresh } }
  if @eat("running") {
    if not @has_command { fail Mistake { message: `"running" needs --run` } }
    return Part { path: none, question: :running }
  }

  if not @eat("gains") {
    fail @expected(
      if @has_command {
        `"exists", "absent", "fresh", "gains" or "running"`
      } else {
        `"exists", "absent", "fresh" or "gains"`
      }
    )
  }

  path = @operand("a path")
  Part { path, question: :gains(@operand("a phrase")) }
}

// An empty word is most likely an unset shell variable, and `absent ""` would be true at once.
fn Parser.operand(edit self, what: Str) -> Text {
  if @at >= @words.size or @words[@at].is_empty() { fail @expected(what) }
  @at += 1
  @words[@at - 1]
}

fn Parser.eat(edit self, word: Str) -> Bool {
  if @at >= @words.size or @words[@at] != word { return false }
  @at += 1
  true
}

fn Parser.expected(self, what: Str) -> Mistake {
  place = if @at == 0 { "" } else { " after \"{@words[@at - 1]}\"" }
  found = if @words.get(@at) is some(word) { ", but found \"{word}\"" } else { "" }
  Mistake { message: "expected {what}{place}{found}" }
}

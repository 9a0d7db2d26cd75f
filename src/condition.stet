// What the user is waiting for, and whether it's true. Nothing here looks at a file.

// A part is unknown if its file can't be examined, or changed while it was being examined.
pub table Truth | word: Str {
  yes           | "true"
  no            | "false"
  unknown       | "unknown"
}

pub fn Truth.of(is_true: Bool) -> Truth {
  if is_true { :yes } else { :no }
}

// What's known of a part over a time in which it was seen as both `self` and `other`.
pub fn Truth.agreed_with(self, other: Truth) -> Truth {
  claim result is :unknown or (result == self and result == other)
  claim if self == other { result == self }

  if self == other { self } else { :unknown }
}

// One question about one file, or about the command of --run.
pub data Part { path: Text?, question: Question } where (path is none) == (question is :running)
pub type Question = exists | absent | fresh | gains(Text) | running

// The wait succeeds on `goal`, and fails on `failure`. Both refer to `parts`.
pub data Condition { parts: List<Part>, goal: Formula, failure: Formula? }

// A compound condition. It refers to each of its parts by a position in a list.
pub type Formula = part(Size) | negation(Formula) | all(List<Formula>) | any(List<Formula>)

// The ordinary meaning of a formula, if the value of every part were known.
pub spec fn holds(formula: Formula, facts: [Bool]) -> Bool {
  match formula {
    :part(index) => index < facts.size and facts[index]
    :negation(inner) => not holds(inner, facts)
    :all(terms) => every term in terms { holds(term, facts) }
    :any(terms) => any term in terms { holds(term, facts) }
  }
}

// Whether `facts` is one way of filling in the unknown parts.
pub spec fn fills_in(facts: [Bool], parts: [Truth]) -> Bool {
  facts.size == parts.size
    and every i in 0..parts.size { parts[i] is :unknown or facts[i] == (parts[i] is :yes) }
}

pub fn Formula.evaluate(self, parts: [Truth]) -> Truth {
  // A definite answer is right, whatever the unknown parts really are.
  claim every facts: [Bool] {
    if fills_in(facts, parts) and result is not :unknown { holds(self, facts) == (result is :yes) }
  }

  claim if not parts.has(:unknown) { result is not :unknown }

  match self {
    :part(index) => parts[index]
    :negation(inner) => match inner.evaluate(parts) {
      :yes => :no
      :no => :yes
      :unknown => :unknown
    }
    :all(terms) => {
      var answer = Truth.yes
      for term in terms {
        match term.evaluate(parts) {
          :no => return :no
          :unknown => answer = :unknown
          :yes => {}
        }
      }

      answer
    }
    :any(terms) => {
      var answer = Truth.no
      for term in terms {
        match term.evaluate(parts) {
          :yes => return :yes
          :unknown => answer = :unknown
          :no => {}
        }
      }

      answer
    }
  }
}

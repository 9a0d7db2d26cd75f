fn parse_line(line: Str) -> Condition { parse(line.split(' ').map(word => copy word)) }

fn mistake(line: Str) -> Text {
  _ = parse_line(line) catch e { return e.message }
  "no mistake"
}

test "each kind of part, and a failure condition" {
  expect parse_line("exists a and absent b unless gains c FATAL") == Condition {
    parts: [
      Part { path: "a", question: :exists },
      Part { path: "b", question: :absent },
      Part { path: "c", question: :gains("FATAL") },
    ],
    goal: :all([:part(0), :part(1)]),
    failure: :part(2),
  }
}

test "not binds tightest, then and, then or" {
  expect parse_line("not exists a and exists b or exists c").goal
    == :any([:all([:negation(:part(0)), :part(1)]), :part(2)])
  expect parse_line("not ( exists a or exists b ) and exists c").goal
    == :all([:negation(:any([:part(0), :part(1)])), :part(2)])
}

test "a path or a phrase may be any word" {
  expect parse_line("gains and )").parts == [Part { path: "and", question: :gains(")") }]
}

test mistake {
  "ready"                           => `expected "exists", "absent", "fresh" or "gains", but found "ready"`
  "exists"                          => `expected a path after "exists"`
  "absent "                         => `expected a path after "absent", but found ""`
  "gains log"                       => `expected a phrase after "log"`
  "gains log "                      => `expected a phrase after "log", but found ""`
  "exists a and"                    => `expected "exists", "absent", "fresh" or "gains" after "and"`
  "exists a b"                      => `expected "and", "or" or "unless" after "a", but found "b"`
  "( exists a"                      => `expected a closing parenthesis after "a"`
  "exists a unless exists b unless" => `expected "and" or "or" after "b", but found "unless"`
}

test "deep nesting is refused, and a long list isn't" {
  expect mistake("( ".repeat(5000)) == "the condition is nested too deeply"
  expect parse_line("exists a and ".repeat(5000) + "exists a").parts.size == 5001
}

test "running takes no path, needs a command, and is an ordinary path or phrase" {
  expect parse(["not", "running", "or", "gains", "running", "running"], has_command: true).parts
    == [
      Part { path: none, question: :running },
      Part { path: "running", question: :gains("running") },
    ]
  expect mistake("exists running") == "no mistake"
  expect mistake("exists a unless not running") == `"running" needs --run`
  expect parse(["runing"], has_command: true) fails Mistake {
    message: `expected "exists", "absent", "fresh", "gains" or "running", but found "runing"`,
  }
}

test "fresh takes a path, and is an ordinary path or phrase" {
  expect parse_line("fresh fresh or gains fresh fresh").parts
    == [Part { path: "fresh", question: :fresh }, Part { path: "fresh", question: :gains("fresh") }]
}

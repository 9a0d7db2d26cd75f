// These tests run the real main on a simulated machine.
import exec { Script }
import unix { SignalKind }
import server/scenarios { CommandResult, run_command, start_command, write_file }
import ./shell { expect_launch }

fn with_tool(scene: fn()) {
  scenarios.run(main, autostart: false, files: [("ready", ""), ("app.log", "listening\n")], scene)
}

test "each way of ending has its exit code" with scenarios {
  with_tool(() => {
    expect run_command("exists ready and absent lock").exit_code == 0
    expect run_command("exists ready unless absent lock").exit_code == 1
    expect run_command("exists ready and gains app.log listening --timeout 1s").exit_code == 124
    expect run_command("--timeout 0s exists ready").exit_code == 0
  })
}

test "it waits for new text" with scenarios {
  with_tool(() => {
    process = start_command("gains app.log 'listening on'")
    expect process.wait_for_exit(1m) is none
    write_file("app.log", "listening\nlistening on 80\n")
    expect process.wait_for_exit(1s) == 0
  })
}

test "it explains how it ended" with scenarios {
  with_tool(() => {
    expect run_command("--for 2s exists ready").stdout == """
      succeeded after 2.00s
        true     exists "ready"

      """
    expect run_command("absent lock unless exists ready").stdout == """
      failed after 0.00s: the failure condition is true
        true     absent "lock"
      unless
        true     exists "ready"

      """
  })
}

test "the report nests the parts as not, and, or and parentheses bind them" with scenarios {
  with_tool(() => {
    write_file("a", "")
    line = "-t 0s exists a or not exists b and ( exists c or absent a )"
    expect run_command(line) == CommandResult {
      exit_code: 0,
      stdout: """
        succeeded after 0.00s
          true     any of
          true       exists "a"
          false      all of
          true         not
          false          exists "b"
          false        any of
          false          exists "c"
          false          absent "a"

        """,
    }
  })
}

test "failure wins when both conditions are met at the start" with scenarios {
  with_tool(() => {
    write_file("failed", "")
    expect run_command("-t 0s exists ready unless exists failed") == CommandResult {
      exit_code: 1,
      stdout: """
        failed after 0.00s: the failure condition is true
          true     exists "ready"
        unless
          true     exists "failed"

        """,
    }
  })
}

test "a marker that's left from the last run isn't fresh, and the report says so" with scenarios {
  with_tool(() => {
    write_file("failed", "")
    expect run_command("-t 0s fresh ready") == CommandResult {
      exit_code: 124,
      stdout: """
        timed out after 0.00s: the condition is false
          false    fresh "ready" (unchanged since the start)

        """,
    }

    expect run_command("-t 0s exists ready unless fresh failed") == CommandResult {
      exit_code: 0,
      stdout: """
        succeeded after 0.00s
          true     exists "ready"
        unless
          false    fresh "failed" (unchanged since the start)

        """,
    }

    expect run_command("-t 0s fresh later").stdout.ends_with("  false    fresh \"later\"\n")
  })
}

test "the exit code stands when nobody reads the explanation" with scenarios {
  with_tool(() => {
    process = start_command("--timeout 1s exists later")
    process.close_output()
    expect process.wait_for_exit(1m) == 124
  })
}

test "one run can wait for another to have started" with scenarios {
  with_tool(() => {
    process = start_command("--started go gains app.log listening")
    expect run_command("exists go --timeout 1s").exit_code == 0
    write_file("app.log", "listening\nlistening\n")
    expect process.wait_for_exit(1s) == 0
  })
}

test "the --started file is made even if the wait ends at once, and has to be new" with scenarios {
  with_tool(() => {
    expect run_command("--started go exists ready").exit_code == 0
    expect run_command("--started go exists ready") == CommandResult {
      exit_code: 2,
      stderr: "files-agree: couldn't create the --started file: \"go\": it already exists\n",
    }
  })
}

fn refusal(message: Str) -> CommandResult {
  CommandResult { exit_code: 2, stderr: "files-agree: {message} (see --help)\n" }
}

test "a mistake on the command line is refused" with scenarios {
  with_tool(() => {
    expect run_command("absent ''") == refusal(`expected a path after "absent", but found ""`)
    expect run_command("-t 1s fresh ''") == refusal(`expected a path after "fresh", but found ""`)
    expect run_command("") == refusal(`expected "exists", "absent", "fresh" or "gains"`)
    expect run_command("exists ready --timout 1s")
      == refusal(`expected "and", "or" or "unless" after "ready", but found "--timout"`)
    expect run_command("--for 5s --timeout 5s exists ready")
      == refusal("--for has to be shorter than --timeout")
    expect run_command("--for=-1s exists ready").exit_code == 2
  })
}

fn help_refusal() -> CommandResult {
  refusal("to use -h or --help as a path or a phrase, put -- before the condition")
}

test "-h or --help beside a condition is refused" with scenarios {
  with_tool(() => {
    expect run_command("-t 1s exists later unless gains app.log --help") == help_refusal()
    expect run_command("exists -h") == help_refusal()
    expect run_command("--help -t 0s exists ready") == help_refusal()
    expect run_command("-t 0s absent ready -h") == help_refusal()
  })
}

test "after --, -h and --help are ordinary paths and phrases" with scenarios {
  with_tool(() => {
    write_file("log", "Try --help\n")
    write_file("-h", "")
    expect run_command("-t 0s -- gains log --help") == CommandResult {
      exit_code: 124,
      stdout: "timed out after 0.00s: the condition is false\n  false    gains \"log\" \"--help\"\n",
    }

    expect run_command("-t 0s -- exists -h")
      == CommandResult { exit_code: 0, stdout: "succeeded after 0.00s\n  true     exists \"-h\"\n" }
  })
}

test "help is printed just if no word of a condition is given, wherever it's asked for"
    with scenarios {
  options = each("", "-t 1s", "--timeout=2s --for 1s", "-f 1s --started=go", "--started exists")
  condition = each("", "exists", "absent ready", "--bogus", "-- -t")
  line = if each(true, false) { "{options} {condition}" } else { "{condition} {options}" }
  var words = line.words().map(word => copy word)
  words.insert(each(0..=(words.find("--") else words.size)), each("-h", "--help"))
  with_tool(() => {
    outcome = run_command(words.join(" "))
    if not condition.is_empty() {
      expect outcome == help_refusal()
    } else if ["-t -", "-f -", "--for -", "--started -"].any(gap => words.join(" ").contains(gap)) {
      expect outcome.exit_code == 2 and outcome.stdout == ""  // An option has lost its value.
    } else {
      expect outcome.exit_code == 0 and outcome.stdout.starts_with("usage: files-agree")
    }
  })
}

test "a command that fails ends the wait" with scenarios {
  with_tool(() => {
    expect_launch(Script { steps: [:sleep(300ms)], code: 3 })
    outcome = run_command("--run ./app -f 2s exists ready")
    expect outcome.exit_code == 1
    expect outcome.stdout.ends_with(
      "s: the command failed\n  true     exists \"ready\"\ncommand: exited with 3\n"
    )
  })
}

test "a shell that can't be started is exit 2" with scenarios {
  with_tool(() => {
    expect_launch(Script {})
    Exec.spawn.answer_next(:failed(:missing))
    expect run_command("--run ./app exists ready") == CommandResult {
      exit_code: 2,
      stderr: "files-agree: couldn't start /bin/sh for --run: no such file or folder\n",
    }
  })
}

test "a misuse of --run is refused, and neither that nor help launches anything" with scenarios {
  with_tool(() => {
    expect run_command("--run '' exists ready") == refusal("--run needs a command that isn't empty")
    expect run_command("--run a --run=b exists ready") == refusal("--run was given twice")
    expect run_command("-t 0s {each("", "-f 1s")} --run 'touch ready' exists ready")
      == refusal("--run needs a --timeout that's longer than 0s")
    expect run_command("-t 1s exists ready unless not running") == refusal(`"running" needs --run`)
    expect run_command("--grace 5s exists ready") == refusal("--grace needs --run")
    expect run_command("--run a exists ready -h") == help_refusal()
    expect run_command("--run a --grace 1s --help").stdout.starts_with("usage: files-agree")
    expect Exec.calls.is_empty()
  })
}

test "success leaves the command running" with scenarios {
  with_tool(() => {
    expect_launch(Script { steps: [:sleep(1h)] })
    expect run_command("--run ./app exists ready").exit_code == 0
    expect Exec.signals.is_empty()
  })
}

test "a timeout is reported before the group is stopped, which takes 5 s by default"
    with scenarios {
  (option, grace) = each(("", 5s), ("--grace 2s", 2s))
  with_tool(() => {
    expect_launch(Script { steps: [:sleep(1h)], ignores_signals: true })
    process = start_command("--run ./app -t 1s {option} exists never")
    expect process.wait_for_exit(900ms + grace) is none and Exec.signals == [:term]
    expect process.stdout().ends_with("command: running\n")
    expect process.wait_for_exit(200ms) == 124 and Exec.signals == [:term, :kill]
  })
}

test "a signal stops the group in the same way, however often it comes, and then ends the program"
    with scenarios {
  signal = each(SignalKind.int, SignalKind.term, SignalKind.hup, SignalKind.quit)
  with_tool(() => {
    expect_launch(Script { steps: [:sleep(1h)], ignores_signals: true })
    process = start_command("--run ./app --grace 7s exists never")
    expect process.wait_for_exit(500ms) is none
    for _ in 0..23 {
      process.signal(signal)
      expect process.wait_for_exit(300ms) is none and Exec.signals == [:term]
    }

    expect process.wait_for_exit(200ms) == Int(signal.exit_code())
    expect Exec.signals == [:term, :kill] and process.stdout() == "" and process.stderr() == ""
  })
}

test "a signal that comes while the group is being stopped ends the program afterwards"
    with scenarios {
  with_tool(() => {
    expect_launch(Script { steps: [:sleep(1h)], ignores_signals: true })
    process = start_command("--run ./app -t 1s exists never")
    expect process.wait_for_exit(3s) is none
    process.signal(:int)
    expect process.wait_for_exit(2900ms) is none
    expect process.wait_for_exit(200ms) == 130 and Exec.signals == [:term, :kill]
  })
}

test "after a signal during startup, nothing is launched" with scenarios {
  with_tool(() => {
    process = start_command("--run ./app exists ready")
    expect process.wait_for_exit(10ms) is none
    process.signal(:term)
    expect process.wait_for_exit(5ms) == 143 and Exec.calls.is_empty()
  })
}

// files-agree [OPTIONS] CONDITION [unless CONDITION]
import cli
import io
import system
import ./condition { Condition }
import ./interrupts { Interrupts }
import ./job { CannotLaunch, Job }
import ./judge { Elapsed }
import ./parse
import ./report
import ./waiter { Interrupted, Waiter }

// Waits until a condition on files has held for a given time.
//
// A condition is made of these parts, joined by not, and, or and parentheses:
//   exists PATH        PATH leads to a file or a folder
//   absent PATH        nothing is at PATH, not even a broken link
//   fresh PATH         PATH exists, and is new, replaced or touched since this command started
//   gains PATH PHRASE  PHRASE has been written to PATH since this command started
//   running            the process that --run launched hasn't ended
// After the word unless comes a second condition, which ends the wait with a failure.
//
// An old marker that's moved or linked into place during the wait is fresh, and a touch that leaves
// the modification time as it was isn't seen.
//
// Exits with 0 on success, 1 on that failure or if the --run command fails, 124 at the timeout and
// 2 if it can't start.
data Options {
  words: List<cli.AnyText>,
  hold: Elapsed = 0s,  // how long the condition has to hold without a lapse
  timeout: Elapsed?,   // when to give up, if ever
  started: cli.File?,  // a new file to create once it's safe to start what's being waited for
  run: Text?,          // a shell command to launch, once, at that point
  // how long it gets between SIGTERM and SIGKILL if the wait doesn't succeed (5s by default)
  grace: Elapsed?,
}
  where run != "", "--run needs a command that isn't empty",
    run is none or timeout != 0s, "--run needs a --timeout that's longer than 0s",
    grace is none or run is not none, "--grace needs --run",
    hold == 0s or hold < (timeout else forever), "--for has to be shorter than --timeout"

Options is cli.Cli {
  words as "CONDITION"
  hold as "-f --for DURATION"
  timeout as "-t --timeout DURATION"
  started as "--started FILE"
  run as "--run COMMAND"
  grace as "--grace DURATION"
}

const option_names: List<Text> = ["-f", "--for", "-t", "--timeout", "--started", "--run", "--grace"]
const default_grace = 5s

fn end_of_options(arguments: [system.Setting]) -> Size {
  arguments.find_where(argument => argument == "--") else arguments.size
}

// `cli.read` keeps the last use of an option, which would drop a command in silence.
fn has_second_run(arguments: [system.Setting]) -> Bool {
  arguments[..end_of_options(arguments)].count(argument => argument.cut('=').0 == "--run") > 1
}

// `cli.read` stops at the first -h or --help and exits with 0, which a script would take for
// success. So the whole command line is looked over first.
fn has_help_and_condition(arguments: [system.Setting]) -> Bool {
  end = end_of_options(arguments)
  var has_help = false, has_condition = end + 1 < arguments.size, is_value = false
  for argument in arguments[..end] {
    (name, joined_value) = argument.cut('=')
    is_option = not is_value and option_names.has(name)
    if argument == "-h" or argument == "--help" {
      has_help = true
    } else if not is_option and not is_value {
      has_condition = true
    }

    is_value = is_option and joined_value is none
  }

  has_help and has_condition
}

// A file that's left from an earlier run is refused, since it would have told the script to go
// ahead too soon.
fn announce_start(marker: Path?) {
  if marker is some(path) { io.create_new(path, replacing: none).close() }
}

fn main() -> u8 {
  // Once the wait is over, nothing but its verdict or a signal decides the exit code.
  claim Signals.exit_with_signal called
    or every Waiter.run(_, _) returned outcome {
      result == match outcome.verdict {
        :succeeded => 0
        :failed => 1
        :timed_out => 124
      }
    }

  if has_help_and_condition(Env.args()) {
    advice: LogLine = "to use -h or --help as a path or a phrase, put -- before the condition"
    return cli.report(cli.invalid("files-agree", advice))
  }

  options = cli.read<Options>("files-agree") catch e { return cli.report(e) }
  if has_second_run(Env.args()) {
    return cli.report(cli.invalid("files-agree", "--run was given twice"))
  }

  words = options.words.map(word => word.text())
  condition = parse.parse(words, has_command: options.run is not none) catch mistake {
    return cli.report(cli.invalid("files-agree", system.unquoted_line(mistake.message)))
  }

  var waiting = Waiter.start(condition, options.hold, options.timeout, options.run)
  if options.run is none {
    wait_and_explain(edit waiting, condition, options)
  } else {
    see_through(edit waiting, condition, options)
  }
}

// Waits, and then stops the command unless the program is about to exit with 0.
fn see_through(edit waiting: Waiter, condition: Condition, options: Options) -> u8 {
  // The harm: a wait that didn't succeed leaves the command running, or one that did stops it.
  claim if Waiter.run called { (Job.stop called) == (result != 0) }
  claim if result == 0 {
    last Waiter.run returned outcome and outcome.verdict is :succeeded
  }

  claim Waiter.run.calls.size <= 1

  var interrupts = Interrupts.hold_back()
    else return io.report(2, "files-agree: couldn't catch signals, as --run has to")

  exit_code = interrupts.cancel_on_signal(() => wait_and_explain(edit waiting, condition, options))
  if exit_code == 0 and interrupts.received() is none { return 0 }

  waiting.job.stop(options.grace else default_grace)
  signal = interrupts.received() else return exit_code
  Signals.exit_with_signal(signal)
  signal.exit_code()
}

fn wait_and_explain(edit waiting: Waiter, condition: Condition, options: Options) -> u8 {
  outcome = waiting.run(() => announce_start(options.started?.path())) catch e {
    return match e {
      io.Error(error) => io.report(2, "files-agree: couldn't create the --started file: {error}")
      CannotLaunch(error) =>
        io.report(2, "files-agree: couldn't start /bin/sh for --run: {error.reason}")
      Interrupted(_) => 2  // The signal ends the program before this is used.
    }
  }

  // A script acts on the exit code, so that stands even if the explanation is lost.
  io.write_stdout(report.explain(condition, outcome)) catch e {
    Log.line("files-agree: couldn't print the explanation: {e}")
  }

  outcome.verdict.exit_code
}

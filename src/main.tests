// These tests run the real main on a fake terminal. Time is simulated, so waiting takes no time.
import sockets { FakeSignals }
import system { FakeEnv, FakeLog, FakeStdin, FakeStdout }
import unix { FakeTerminal }
import extra/tui
import ./reader { between }

with Env = FakeEnv.new(),
  Log = FakeLog.new(),
  Signals = FakeSignals.new(),
  Stdin = FakeStdin { input: [], stays_open: true },
  Stdout, Console = FakeStdout.new(),
  Terminal = FakeTerminal.new()

test "q quits, and the terminal is put back" {
  // If the q were lost, the program would rightly keep running.
  run_as_written()
  Stdin.after(1s, "j")
  Stdin.after(2s, "q")
  expect main() == 0 and Terminal.mode is :normal
  expect Stdout.out.contains("First Spots")
}

test "Ctrl-C isn't a success" {
  run_as_written()
  Stdin.after(1s, "\x03")
  expect main() == 130
}

test "the terminal is put back after SIGTERM" {
  run_as_written()  // If the signal were lost, the program would rightly keep running.
  Signals.after(1s, :term)
  _ = main()
  expect Terminal.mode is :normal and Signals.exit_signal == :term
}

test "it says so if there's no terminal" {
  Terminal.attached = false
  expect main() == 1 and Log.lines.any(line => line.contains("can't use the terminal"))
}

test "the options choose the case, and it says how to come back to it" {
  run_as_written()
  Env.arguments = ["--case", "3", "--seed", "42"]
  Stdin.after(1s, "q")
  expect main() == 0 and Stdout.out.contains("A Late Spring")
  expect Stdout.out.contains("--case 3 --seed 42")
}

const leave_screen = "\x1b[?1049l"

// Runs the game with these keys, and returns the lines that it prints once it has left the screen.
fn parting_lines(keys: Str) -> List<Text> {
  Stdin.after(2s, keys)
  _ = main()
  printed = Stdout.out.utf8_lossy().split_text(leave_screen).last() else panic("it left the screen")
  printed.lines().filter_map(line => line.cut_text("To ").1.map(rest => "To {rest}"))
}

const retry_line = "To retry this valley, run the game with --case 1 --seed 1"
const next_line = "To carry on from case 2, run the game with --case 2 --seed 2"

test "leaving a closed case says how to retry it, and then how to carry on" {
  run_as_written()
  Env.arguments = ["--case", "1", "--seed", "1"]
  (page, leave) = (each("", "\r", "\rd"), each("q", "\x03"))
  expect parting_lines(" jjjjay{page}{leave}") == [retry_line, next_line]
}

test "leaving an open case says only how to carry on" {
  run_as_written()
  Env.arguments = ["--case", "1", "--seed", "1"]
  expect parting_lines(" jjjjay\rnq") == [next_line]
}

test "the options for a retry give the same game, from a fresh seed or any other" {
  run_as_written()
  seed = each("", "--seed 0", "--seed -9223372036854775808", "--seed 9223372036854775807")
  Env.arguments = "--case {each(1, 6)} {seed}".words().map(word => copy word)
  Stdin.after(1s, " ay\r")
  options = between(parting_lines("q").join("\n"), "To retry this valley, run the game with ", "\n")
  first_run = replace(edit Stdout.out, [])
  var screen = tui.Pane.new(80, 24, 0)
  _ = screen.push(first_run.cut_bytes(leave_screen).0)
  expect screen.frame(0).text().contains("One sure way")

  Env.arguments = options.words().map(word => copy word)
  Stdin.after(1s, " ay\r")
  _ = parting_lines("q")
  expect Stdout.out == first_run
}

test "there are six cases" {
  Env.arguments = ["--case", each("0", "7", "one")]
  expect main() == 2
}

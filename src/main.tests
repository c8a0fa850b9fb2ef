// These tests run the real main on a fake terminal. Time is simulated, so waiting takes no time.
import sockets { FakeSignals }
import system { FakeEnv, FakeLog, FakeStdin, FakeStdout }
import unix { FakeTerminal }

with Env = FakeEnv.new(),
  Log = FakeLog.new(),
  Signals = FakeSignals.new(),
  Stdin = FakeStdin { input: [], stays_open: true },
  Stdout, Console = FakeStdout.new(),
  Terminal = FakeTerminal.new()

test "q and then y quits, and the terminal is put back" {
  // If the q were lost, the program would rightly keep running.
  run_as_written()
  Stdin.after(1s, "k")
  Stdin.after(2s, "q")
  Stdin.after(3s, "y")
  expect main() == 0 and Terminal.mode is :normal
  expect Stdout.out.contains("A side shoot") and Stdout.out.contains("Quit?")
}

test "Ctrl-C isn't a success, even while it asks whether to quit" {
  run_as_written()
  keys = each("", "q", "\r ".repeat(19) + "?qnq")
  Stdin.after(1s, "{keys}\x03")
  expect main() == 130
}

test "the terminal is put back after SIGTERM, even while it asks whether to quit" {
  run_as_written()  // If the signal were lost, the program would rightly keep running.
  if each(false, true) { Stdin.after(500ms, "q") }
  Signals.after(1s, :term)
  _ = main()
  expect Terminal.mode is :normal and Signals.exit_signal == :term
}

test "it says so if there's no terminal" {
  Terminal.attached = false
  expect main() == 1 and Log.lines.any(line => line.contains("can't use the terminal"))
}

test "--seed chooses the season" {
  run_as_written()
  Env.arguments = ["--seed", "77"]
  Stdin.after(1s, "\r ".repeat(26))
  Stdin.after(2s, "q")
  expect main() == 0 and Stdout.out.contains("The seed was 77.")
}

test "a seed that's out of range is refused" {
  Env.arguments = ["--seed", each("-1", "4294967296", "soon")]
  expect main() == 2
}

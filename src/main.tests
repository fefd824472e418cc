// These tests run the real main on a fake terminal. Time is simulated, so waiting takes no time.
import sockets { FakeSignals }
import system { FakeDisk, FakeEnv, FakeLog, FakeStdin, FakeStdout }
import unix { FakeTerminal }

with Env = FakeEnv.new(),
  Fs, Disk, FileInfo, FileControl = FakeDisk.new(),
  Log = FakeLog.new(),
  Signals = FakeSignals.new(),
  Stdin = FakeStdin { input: [], stays_open: true },
  Stdout, Console = FakeStdout.new(),
  Terminal = FakeTerminal.new()

test "q quits, and the terminal is put back" {
  // If the q were lost, the program would rightly keep running.
  run_as_written()
  Stdin.after(2s, "q")
  expect main() == 0 and Terminal.mode is :normal
  expect Stdout.out.contains("S A Y   I T   I N   P I C T U R E S")
}

test "Ctrl-C isn't a success" {
  run_as_written()
  Stdin.after(1s, "\x03")
  expect main() == 130
}

test "Ctrl-C leaves a finished strip at once, and doesn't save it" {
  run_as_written()
  Stdin.after(1s, "nI see you\reye sea ewe \r")
  Stdin.after(2s, "\x03")
  expect main() == 130 and Stdout.out.contains("Picture perfect!") and Fs.files.is_empty()
}

test "the terminal is put back after SIGTERM" {
  run_as_written()  // If the signal were lost, the program would rightly keep running.
  Signals.after(1s, :term)
  _ = main()
  expect Terminal.mode is :normal and Signals.exit_signal == :term
}

test "it says so if there's no terminal" {
  Terminal.attached = false
  expect main() == 1 and Log.lines.any(line => line.contains("can't use the terminal"))
}

test "a strip that's saved in one run can be guessed in another" {
  run_as_written()
  Env.arguments = ["--strips", "ours"]
  Stdin.after(1s, "nI see you\reye sea ewe \rsmq")
  expect main() == 0 and Fs.files.has("ours/strip-1.txt")

  Env.arguments = ["ours/strip-1.txt"]
  Stdout.out.clear()
  Stdin.after(1s, "\x03")
  expect main() == 130 and Stdout.out.contains("~^~~^") and not Stdout.out.contains("see")
}

test "a file that isn't a strip is refused before the screen opens" {
  run_as_written()
  Fs.files["list.txt"] = copy "shopping list".bytes
  Env.arguments = ["list.txt"]
  expect main() == 1 and Log.lines == ["pictures: can't open that strip: it isn't a strip"]
}

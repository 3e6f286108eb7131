// These tests run the real main on a fake terminal. Time is simulated, so waiting takes no time.
import sockets { FakeSignals }
import system { FakeDisk, FakeEnv, FakeLog, FakeStdin, FakeStdout }
import unix { FakeTerminal }

const sample_files = embed "../sample/"

fn disk_with_sample() -> FakeDisk {
  var disk = FakeDisk.new()
  for (name, contents) in sample_files { disk.files["sale/{name}"] = copy contents }
  disk
}

with Env = FakeEnv { vars: Map(), arguments: ["sale"] },
  Fs, Disk, FileInfo, FileControl = disk_with_sample(),
  Log = FakeLog.new(),
  Signals = FakeSignals.new(),
  Stdin = FakeStdin { input: [], stays_open: true },
  Stdout, Console = FakeStdout.new(),
  Terminal = FakeTerminal.new()

test "q quits, and the terminal is put back" {
  // If the q were lost, the program would rightly keep running.
  run_as_written()
  Stdin.after(1s, "\r")
  Stdin.after(2s, "q")
  expect main() == 0 and Terminal.mode is :normal
  expect Stdout.out.contains("Sold to Hugo Bellamy for £1,500.")
}

test "Ctrl-C isn't a success" {
  run_as_written()
  Stdin.after(1s, "\x03")
  expect main() == 130
}

test "the terminal is put back after SIGTERM" {
  run_as_written()  // If the signal were lost, the program would rightly keep running.
  Signals.after(1s, :term)
  _ = main()
  expect Terminal.mode is :normal and Signals.exit_signal == :term
}

test "it says so if there's no terminal" {
  Terminal.attached = false
  expect main() == 1 and Log.lines.any(line => line.contains("can't use the terminal"))
}

test "a missing file is named" {
  run_as_written()
  _ = Fs.files.swap_remove("sale/live.csv")
  expect main() == 1 and Log.lines.any(line => line.contains("live.csv"))
}

test "a mistake is reported with its file and line" {
  run_as_written()
  Fs.files["sale/live.csv"] = copy "lot,paddle,amount,via\n1,99,900,room".bytes
  expect main() == 1 and Log.lines == ["lotwon: live.csv, line 2: paddle 99 isn't in bidders.csv"]
}

test "a wrong command line exits with 2" {
  Env.arguments = []
  expect main() == 2
}

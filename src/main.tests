// How the real main takes over the terminal, and how it ends.
with main

test "q quits, and the terminal is put back" {
  // If the q were lost, the program would rightly keep running.
  run_as_written()
  Stdin.after(1s, "\r")
  Stdin.after(2s, "q")
  expect main() == 0 and Terminal.mode is :normal
  expect Stdout.out.contains("Sold to Hugo Bellamy for £1,500.")
}

test "q quits while a save's notice is showing" {
  run_as_written()
  write_sale_with_result()
  io.remove("sale/results.csv")
  for at, key in [" ", "n", "\x1b", "s", "q"] { Stdin.after(1s * (at + 1), key) }
  expect main() == 0 and Stdout.out.contains("Saved 1 note")
}

test "Ctrl-C isn't a success" {
  run_as_written()
  Stdin.after(1s, "\x03")
  expect main() == 130
}

test "the terminal is put back after SIGTERM" {
  run_as_written()  // If the signal were lost, the program would rightly keep running.
  Signals.after(1s, :term)
  _ = main()
  expect Terminal.mode is :normal and Signals.exit_signal == :term
}

test "it says so if there's no terminal" {
  Terminal.attached = false
  expect main() == 1 and Log.lines.any(line => line.contains("can't use the terminal"))
}

test "a sale with a log and results is opened" {
  run_as_written()
  write_logged_sale()
  Stdin.after(1s, "q")
  expect main() == 0 and Stdout.out.contains("All lots agree")
}

test "a wrong command line exits with 2" {
  Env.arguments = []
  expect main() == 2
}

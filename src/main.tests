// These tests run the real main on a fake terminal. Time is simulated, so waiting takes no time.
import sockets { FakeSignals }
import system { FakeDisk, FakeEnv, FakeLog, FakeStdin, FakeStdout }
import unix { FakeTerminal }
import ./sketch { workbook_of }

with Env = FakeEnv { vars: Map(), arguments: ["book.json"] },
  Fs, Disk = FakeDisk.new(),
  Log = FakeLog.new(),
  Signals = FakeSignals.new(),
  Stdin = FakeStdin { input: [], stays_open: true },
  Stdout, Console = FakeStdout.new(),
  Terminal = FakeTerminal.new()

test "q quits, and the terminal is put back" {
  // If the q were lost, the program would rightly keep running.
  run_as_written()
  Stdin.after(2s, "q")
  expect main() == 0 and Terminal.mode is :normal
  expect Stdout.out.contains("Tax Base Nesting")
}

test "Ctrl-C isn't a success" {
  run_as_written()
  Stdin.after(1s, "\x03")
  expect main() == 130
}

test "the terminal is put back after SIGTERM" {
  run_as_written()  // If the signal were lost, the program would rightly keep running.
  Signals.after(1s, :term)
  _ = main()
  expect Terminal.mode is :normal and Signals.exit_signal == :term
}

test "it says so if there's no terminal" {
  Terminal.attached = false
  expect main() == 1 and Log.lines.any(line => line.contains("can't use the terminal"))
}

test "--print prints the calculations, and needs no terminal" {
  book = workbook_of("ICMS 18 in; .Goods; Freight; Discount")
  io.save("book.json", saved.encode(book))
  Env.arguments.push("--print")
  Terminal.attached = false
  expect main() == 0 and Stdout.out.utf8() == worked.report(book)
}

test "--print doesn't make up a workbook" {
  Env.arguments.push("--print")
  expect main() == 1 and Log.lines.any(line => line.contains("can't read the workbook"))
}

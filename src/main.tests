// These tests run the real main on a fake terminal. Time is simulated, so waiting takes no time.
import sockets { FakeSignals }
import system { FakeDisk, FakeEnv, FakeLog, FakeStdin, FakeStdout }
import tasks
import unix { FakeTerminal }
import ./edits
import ./examples { example_book, example_file }
import ./outline { Tax }
import ./sketch { outline_of, sketch_of, workbook_of }
import ./typing { ctrl_c, top }

with Env = FakeEnv { vars: Map(), arguments: ["book.json"] },
  Fs, Disk = FakeDisk.new(),
  Log = FakeLog.new(),
  Signals = FakeSignals.new(),
  Stdin = FakeStdin { input: [], stays_open: true },
  Stdout, Console = FakeStdout.new(),
  Terminal = FakeTerminal.new()

test "q quits, and the terminal is put back" {
  // If the q were lost, the program would rightly keep running.
  run_as_written()
  Stdin.after(2s, "q")
  expect main() == 0 and Terminal.mode is :normal
  expect Stdout.out.contains("Tax Base Nesting")
}

test "Ctrl-C isn't a success" {
  run_as_written()
  Stdin.after(1s, ctrl_c)
  expect main() == 130
}

test "the terminal is put back after SIGTERM" {
  run_as_written()  // If the signal were lost, the program would rightly keep running.
  Signals.after(1s, :term)
  _ = main()
  expect Terminal.mode is :normal and Signals.exit_signal == :term
}

test "it says so if there's no terminal" {
  Terminal.attached = false
  expect main() == 1 and Log.lines.any(line => line.contains("can't use the terminal"))
}

test "--print prints the calculations, and needs no terminal" {
  book = workbook_of("ICMS 18 in; .Goods; Freight; Discount")
  io.save("book.json", saved.encode(book))
  Env.arguments.push("--print")
  Terminal.attached = false
  expect main() == 0 and Stdout.out.utf8() == worked.report(book)
}

test "--print leaves alone the file that --report names" {
  io.save("book.json", example_file)
  io.save("r.txt", "My note")
  Env.arguments.extend(["--print", "--report", "r.txt"])
  expect main() == 0 and Stdout.out.utf8() == worked.report(example_book())
  expect io.read_text("r.txt") == "My note"
}

test "--print doesn't make up a workbook" {
  Env.arguments.push("--print")
  expect main() == 1 and Log.lines.any(line => line.contains("can't read the workbook"))
}

fn saved_outline() -> Text {
  sketch_of(saved.decode(io.read("book.json")).states[0].outline)
}

const with_ipi = "IPI 10; .Goods; .Freight; .Discount"

test "work is saved however the program ends" {
  run_as_written()
  Stdin.after(1s, "tIPI\r10\r")
  match each("q", ctrl_c, "signal") {
    "signal" => Signals.after(1010ms, :term)
    key => Stdin.after(1010ms, key)
  }

  _ = main()
  expect saved_outline() == with_ipi
}

test "work is saved within a second, while the program is still running" {
  run_as_written()
  Stdin.after(1s, "tIPI\r10\r")
  Stdin.after(1m, "q")
  (code, meanwhile) = tasks.all(
    () => main(),
    () => {
      _ = tasks.sleep(2s)
      saved_outline()
    },
  )
  expect code == 0 and meanwhile == with_ipi
}

test "if someone else changes the file meanwhile, theirs is kept and this work is printed" {
  run_as_written()
  theirs = saved.encode(workbook_of("Goods; Freight; Discount"))
  Stdin.after(2s, "tIPI\r10\r")
  Stdin.after(3s, "q")
  (code, _) = tasks.all(
    () => main(),
    () => {
      _ = tasks.sleep(1s)
      io.save("book.json", theirs)
    },
  )
  expect code == 1 and io.read_text("book.json") == theirs
  expect Stdout.out.contains(saved.encode(Workbook.starter().rearranged(0, outline_of(with_ipi))))
}

test "if someone replaces the file after the last save, the screen says so and the work is printed" {
  run_as_written()
  theirs = saved.encode(workbook_of("Goods; Freight; Discount"))
  Stdin.after(1s, "tIPI\r10\r")
  Stdin.after(1m, "q")
  (code, was_warned) = tasks.all(
    () => main(),
    () => {
      _ = tasks.sleep(2s)
      io.save("book.json", theirs)
      _ = tasks.sleep(2s)
      Stdout.out.contains("Not saved: the file was changed by someone else")
    },
  )
  expect was_warned and code == 1 and io.read_text("book.json") == theirs
  expect Stdout.out.contains(saved.encode(Workbook.starter().rearranged(0, outline_of(with_ipi))))
}

// What I do at the keys, and what someone else does to the file.
type Happening = i_edit | i_undo | they_replace | they_remove

fn read_book() -> Text? {
  io.read_text("book.json") catch io.Error { reason: :missing, .. } { none }
}

test "whoever does what to the file, my work ends up in it or printed, and theirs is kept" {
  run_as_written()
  set_time_limit(120s)
  happenings = [each(Happening.all), each(Happening.all), each(Happening.all)]
  ending = each("q", ctrl_c, "signal")
  theirs = saved.encode(workbook_of("Goods; Freight; Discount"))
  var versions: List<Workbook> = [Workbook.starter()], is_theirs = false
  for at, happening in happenings {
    match happening {
      :i_edit => {
        Stdin.after(1s * (at + 1), "tT{at}\r1\r{top}")
        book = versions[versions.size - 1]
        taxed = edits.add_tax(book.states[0].outline, Tax { name: "T{at}", rate: 1 }, none)
        versions.push(book.rearranged(0, taxed.outline))
      }
      :i_undo => {
        Stdin.after(1s * (at + 1), "u")
        versions.truncate(max(versions.size - 1, 1))
      }
      :they_replace | :they_remove => is_theirs = happening is :they_replace
    }
  }

  // The end comes too soon after the last happening for a timer to notice that.
  if ending == "signal" { Signals.after(3010ms, :term) } else { Stdin.after(3010ms, ending) }
  (code, _) = tasks.all(
    () => main(),
    () => for happening in happenings {
      _ = tasks.sleep(1s)
      if happening is :they_replace { io.save("book.json", theirs) }
      if happening is :they_remove { io.remove("book.json") }
    },
  )

  mine = if happenings.has(:i_edit) { saved.encode(versions[versions.size - 1]) } else { none }
  expect read_book() == if is_theirs { theirs } else { mine }
  if is_theirs and mine is some(work) {
    expect code == 1 and Stdout.out.contains(work)
  } else {
    expect code == if ending == "q" { 0 } else { 130 }
    expect not Stdout.out.contains(`"samples"`)
  }
}

test "the next run has the work, and the previous arrangement" {
  run_as_written()
  Stdin.after(1s, "tIPI\r10\rq")
  expect main() == 0
  Stdout.out.clear()
  Stdin.after(1s, "q")
  expect main() == 0 and Stdout.out.contains("+105,00")
}

test "looking doesn't create a file" {
  run_as_written()
  Stdin.after(1s, "q")
  expect main() == 0 and not io.exists("book.json")
}

test "a damaged file is left as it is" {
  io.save("book.json", "\{")
  expect main() == 1 and Log.lines.any(line => line.contains("isn't a valid workbook"))
  expect io.read_text("book.json") == "\{"
}

test "work that can't be saved is flagged, and printed at the end" {
  run_as_written()
  Fs.free_bytes = 0
  Stdin.after(1s, "tIPI\r10\r")
  Stdin.after(2s, "q")
  expect main() == 1
  expect Stdout.out.contains("Not saved") and Stdout.out.contains(`"name": "IPI"`)
}

test "p prints the calculations to a file, and prints over them later" {
  run_as_written()
  Stdin.after(1s, "ptIPI\r10\rwp")
  Stdin.after(2s, "qq")
  expect main() == 0 and Stdout.out.contains("Printed every worked calculation")
  expect io.read_text("worked-calculations.txt")
    == worked.report(saved.decode(io.read("book.json")))
}

test "p doesn't print over another file, such as the workbook" {
  run_as_written()
  io.save("book.json", saved.encode(workbook_of(with_ipi)))
  Env.arguments.extend(["--report", "book.json"])
  Stdin.after(1s, "p")
  Stdin.after(2s, "q")
  expect main() == 0 and Stdout.out.contains("Not printed") and saved_outline() == with_ipi
}

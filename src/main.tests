// These tests run the real main on a fake terminal. Time is simulated, so waiting takes no time.
import sockets { FakeSignals }
import system { FakeDisk, FakeEnv, FakeLog, FakeStdin, FakeStdout }
import unix { FakeTerminal }

fn disk_with_report() -> FakeDisk {
  var disk = FakeDisk.new()
  disk.files["cart.c"] = copy "one\ntwo\n".bytes
  disk.files["unit.info"] = copy "SF:cart.c\nDA:1,1\nDA:2,0\nend_of_record\n".bytes
  disk
}

with Env = FakeEnv { arguments: ["unit.info"] },
  Fs, Disk, FileInfo, FileControl = disk_with_report(),
  Log = FakeLog.new(),
  Signals = FakeSignals.new(),
  Stdin = FakeStdin { input: [], stays_open: true },
  Stdout, Console = FakeStdout.new(),
  Terminal = FakeTerminal.new()

test "q quits, and the terminal is put back" {
  // If the q were lost, the program would rightly keep running.
  run_as_written()
  Stdin.after(1s, "j")
  Stdin.after(2s, "q")
  expect main() == 0 and Terminal.mode is :normal
  expect Stdout.out.contains("cart.c")
}

test "Ctrl-C isn't a success" {
  run_as_written()
  Stdin.after(1s, "\x03")
  expect main() == 130
}

test "the terminal is put back after SIGTERM" {
  run_as_written()  // If the signal were lost, the program would rightly keep running.
  Signals.after(1s, :term)
  _ = main()
  expect Terminal.mode is :normal and Signals.exit_signal == :term
}

test "it says so if there's no terminal" {
  Terminal.attached = false
  expect main() == 1 and Log.lines.any(line => line.contains("can't use the terminal"))
}

test "a report that can't be used is named, and the screen isn't opened" {
  Fs.files["unit.info"] = copy "SF:cart.c\nDA:1\n".bytes
  expect main() == 1 and Stdout.out.is_empty()
  expect Log.lines
    == ["untested: unit.info:2: a field is missing, or isn't a whole number from 0 up"]
}

test "a missing report is named" {
  _ = Fs.files.swap_remove("unit.info")
  expect main() == 1 and Log.lines == ["untested: unit.info: no such file or folder"]
}

test "--root and --strip say where a report's files are" {
  run_as_written()
  io.make_folders("work")
  io.save("work/pay.c", "one\n")
  io.save("ci.info", "SF:/ci/pay.c\nDA:1,1\nend_of_record\n")
  Env.arguments = ["--root", "work", "--strip", "/ci", "ci.info"]
  Stdin.after(1s, "q")
  expect main() == 0 and Stdout.out.contains("100.0%")
}

test "it needs a report" {
  Env.arguments = []
  expect main() == 2
}

// These tests run the real main on a fake terminal. Time is simulated, so waiting takes no time.
import sockets { FakeSignals }
import system { FakeDisk, FakeEnv, FakeLog, FakeStdin, FakeStdout }
import unix { FakeTerminal }

with Env = FakeEnv.new(),
  Fs, Disk, FileInfo, FileControl = FakeDisk.new(),
  Log = FakeLog.new(),
  Signals = FakeSignals.new(),
  Stdin = FakeStdin { input: [], stays_open: true },
  Stdout, Console = FakeStdout.new(),
  Terminal = FakeTerminal.new()

test "q quits, and the terminal is put back" {
  // If the q were lost, the program would rightly keep running.
  run_as_written()
  Stdin.after(2s, "q")
  expect main() == 0 and Terminal.mode is :normal
  expect Stdout.out.contains("Variance")
}

test "Ctrl-C isn't a success" {
  run_as_written()
  Stdin.after(1s, "\x03")
  expect main() == 130
}

const fence_keys = "l100\r150\rS\rnone\x13a0\r0\rE\r100\r3'6\r0\r"

test "after Ctrl-C has asked, yes or another Ctrl-C ends the program with 130" {
  run_as_written()
  start = Clock.monotonic()
  Stdin.after(1s, fence_keys + each("", "rAB", "p", "d", "n", "q") + "\x03")
  Stdin.after(3s, each("y", "\x03"))
  expect main() == 130 and Terminal.mode is :normal
  expect Clock.monotonic() - start >= 3s
}

test "just after a save, one Ctrl-C ends the program" {
  run_as_written()
  Stdin.after(1s, fence_keys + "s\x03")
  expect main() == 130
}

test "q is still a success after a Ctrl-C that was answered no" {
  run_as_written()
  Stdin.after(1s, fence_keys + "\x03nqy")
  expect main() == 0
}

test "q is a success after Ctrl-C has covered the question about opening" {
  run_as_written()
  Stdin.after(1s, fence_keys + "sn" + fence_keys + "o\r\x03nyuq")
  expect main() == 0
}

test "the terminal is put back after SIGTERM" {
  run_as_written()  // If the signal were lost, the program would rightly keep running.
  Signals.after(1s, :term)
  _ = main()
  expect Terminal.mode is :normal and Signals.exit_signal == :term
}

test "it says so if there's no terminal" {
  Terminal.attached = false
  expect main() == 1 and Log.lines.any(line => line.contains("can't use the terminal"))
}

test "the village's limits are there the next time" {
  run_as_written()
  Stdin.after(1s, "v65\r6\r6\r25\r3\r3\r30\r2\r2\r10\r2\r2\rq")
  expect main() == 0
  Stdout.out.clear()
  Stdin.after(1s, "v")
  Stdin.after(2s, "\x03")
  _ = main()
  expect Stdout.out.contains("65%") and not Stdout.out.contains("SAMPLE")
}

test "a damaged limits file stops the program, and is left alone" {
  damaged = each("", "\{}", `{"open_from": 101}`, "six feet")
  Fs.files["fence-limits.json"] = copy damaged.bytes
  expect main() == 1 and Fs.files["fence-limits.json"] == damaged
  expect Log.lines.any(line => line.contains("can't read the village's limits"))
}

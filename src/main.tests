// These tests run the real main on a fake terminal. Time is simulated, so waiting takes no time.
import file_details
import sockets { FakeSignals }
import system { FakeDisk, FakeEnv, FakeLog, FakeStdin, FakeStdout }
import unix { FakeTerminal }

fn disk() -> FakeDisk {
  var made = FakeDisk.new()
  for (name, text) in [
    ("ann.eml", "From: Ann\n\nShall we ship?"),
    ("mail/bob.eml", "From: Bob\n\nYes."),
    ("mail/.DS_Store", "junk"),
    ("maildir/cur/1", "From: Cy\n\nNo."),
    ("maildir/new/2", "From: Di\n\nMaybe."),
    ("maildir/dovecot.index", "junk"),
    ("list.txt", "milk\neggs\n"),
    ("empty.mbox", ""),
  ] {
    made.files[name] = copy text.bytes
  }

  made
}

with Env = FakeEnv { vars: Map(), arguments: ["ann.eml"] },
  Fs, Disk, FileInfo, FileControl = disk(),
  Log = FakeLog.new(),
  Signals = FakeSignals.new(),
  Stdin = FakeStdin { input: [], stays_open: true },
  Stdout, Console = FakeStdout.new(),
  Terminal = FakeTerminal.new()

test "files, folders and Maildirs are read together, and q puts the terminal back" {
  run_as_written()  // If the q were lost, the program would rightly keep running.
  Env.arguments = ["ann.eml", "mail", "maildir"]
  Stdin.after(1s, "q")
  expect main() == 0 and Terminal.mode is :normal
  expect ["Ann", "Bob", "Cy", "Di", "1/4"].all(text => Stdout.out.contains(text))
}

test "input that can't be shown is refused" {
  run_as_written()
  (file, complaint) = each(
    ("list.txt", "list.txt isn't a message"),
    ("gone.eml", "no such file"),
    ("empty.mbox", "no messages"),
  )
  Env.arguments = [file]
  expect main() == 1 and Log.lines.any(line => line.contains(complaint))
}

test "a link that leads out of its folder is refused, and named" {
  run_as_written()
  file_details.make_symlink("../ann.eml", "mail/link.eml")
  Env.arguments = ["mail"]
  expect main() == 1
    and Log.lines.any(line => line.contains("link.eml") and line.contains("denied"))
}

test "Ctrl-C isn't a success" {
  run_as_written()
  Stdin.after(1s, "\x03")
  expect main() == 130
}

test "the terminal is put back after SIGTERM" {
  run_as_written()  // If the signal were lost, the program would rightly keep running.
  Signals.after(1s, :term)
  _ = main()
  expect Terminal.mode is :normal and Signals.exit_signal == :term
}

test "it says so if there's no terminal" {
  Terminal.attached = false
  expect main() == 1 and Log.lines.any(line => line.contains("can't use the terminal"))
}

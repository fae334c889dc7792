// These tests run the real main on a fake terminal. Time is simulated, so waiting takes no time.
import sim
import sockets { FakeSignals }
import system { FakeEnv, FakeLog, FakeStdin, FakeStdout }
import unix { FakeTerminal, SignalKind }
import ./game

with Env = FakeEnv.new(),
  Log = FakeLog.new(),
  Signals = FakeSignals.new(),
  Stdin = FakeStdin { input: [], stays_open: true },
  Stdout, Console = FakeStdout.new(),
  Terminal = FakeTerminal.new()

test "q quits, and the terminal is put back" {
  // If the q were lost, the program would rightly keep running.
  run_as_written()
  Stdin.after(1s, "\rd")
  Stdin.after(2s, "qq")
  expect main() == 0 and Terminal.mode is :normal
  expect Stdout.out.contains("million")
}

test "Q pauses, and a second Q quits" {
  run_as_written()
  Env.arguments = ["--world", "14"]
  Stdin.after(1s, "\rQ")
  Stdin.after(2s, "Q")
  expect main() == 0 and Stdout.out.contains("Paused")
}

test "one Q quits if the terminal is too small" {
  run_as_written()
  Env.arguments = ["--world", "14"]
  Terminal.columns = 60
  Terminal.rows = 20
  Stdin.after(1s, "\rQ")
  expect main() == 0

  // The cursor jumps over the spaces.
  expect "at least 80 by 24".words().all(word => Stdout.out.contains(word))
}

test "Ctrl-C isn't a success" {
  run_as_written()
  Stdin.after(1s, "\x03")
  expect main() == 130
}

test "the terminal is put back after SIGTERM" {
  run_as_written()  // If the signal were lost, the program would rightly keep running.
  Signals.after(1s, :term)
  _ = main()
  expect Terminal.mode is :normal and Signals.exit_signal == :term
}

// The keys that lead to the title page, the game, a pause and the score.
const keys_to_each_stage: List<Text> = ["", "\r", "\rp", "\rpg\r"]

// The keyboard is as it was, and the last word on the screen and the cursor was to bring them back.
fn is_terminal_back() -> Bool {
  text = Stdout.out.utf8_lossy()
  Terminal.mode is :normal
    and text.split_text("\x1b[?1049").last() is some(screen)
    and screen.starts_with("l")
    and text.split_text("\x1b[?25").last() is some(cursor)
    and cursor.starts_with("h")
}

test "at any stage, the terminal is put back after q, Ctrl-C or the end of the input" {
  run_as_written()
  (keys, code) = each(("qq", u8(0)), ("\x03", u8(130)), ("", u8(130)))
  Stdin.stays_open = not keys.is_empty()
  Stdin.after(1s, each(keys_to_each_stage))
  Stdin.after(2s, keys)
  expect main() == code and is_terminal_back()
}

test "at any stage, the terminal is put back after any signal to stop" {
  run_as_written()
  signal = each(SignalKind.term, SignalKind.int, SignalKind.hup, SignalKind.quit)
  Stdin.after(1s, each(keys_to_each_stage))
  Signals.after(2s, signal)
  _ = main()
  expect is_terminal_back() and Signals.exit_signal == signal
}

test "after a panic in play, the player is told, can still quit, and gets the terminal back" {
  run_as_written()
  sim.allow_panics(1)
  var state = App { seed: 1, game: game.broken(), stage: :playing }
  Stdin.after(100ms, ".")
  Stdin.after(200ms, "qq")
  expect run_on_screen(edit state) == :quit and is_terminal_back()
  expect Stdout.out.contains("bug")
}

test "it says so if there's no terminal" {
  Terminal.attached = false
  expect main() == 1 and Log.lines.any(line => line.contains("can't use the terminal"))
}

test "--world chooses the world" {
  run_as_written()
  Env.arguments = ["--world", "4294967295"]
  Stdin.after(1s, "q")
  expect main() == 0 and Stdout.out.contains("4294967295")
}

test "a world that isn't a number in range is refused" {
  Env.arguments = ["--world", each("pangaea", "-1", "4294967296")]
  expect main() == 2 and Terminal.mode is :normal
}

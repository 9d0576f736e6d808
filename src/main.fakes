// Runs the real main on a fake terminal, for main.tests and the tests in play/. Time is simulated,
// so waiting takes no time.
import sockets { FakeSignals }
import system { FakeDisk, FakeEnv, FakeLog, FakeStdin, FakeStdout }
import unix { FakeTerminal }
import extra/tui
import ./helpers/keys { ctrl_q }
import ./helpers/quiz { words_of }
import ./wording

// A file of tests gets these by saying `with main`.
with Env = FakeEnv.new(),
  Fs, Disk = FakeDisk.new(),
  Log = FakeLog.new(),
  Signals = FakeSignals.new(),
  Stdin = FakeStdin { input: [], stays_open: true },
  Stdout, Console = FakeStdout.new(),
  Terminal = FakeTerminal.new()

pub fn use_table(contents: [u8]) {
  Fs.files["mine.csv"] = copy contents
  Env.arguments = ["mine.csv", "--season", "winter"]
}

// Types the keys into a quiz on this table, and returns the words that were left on the screen.
pub fn play(table_text: Str, options: Str, keys: Str) -> Text {
  play_with_pauses(table_text, options, [keys])
}

// The same, with a pause after each burst of keys. Escape needs one, or it would mean Alt.
pub fn play_with_pauses(table_text: Str, options: Str, bursts: [Str]) -> Text {
  run_as_written()
  Fs.files["mine.csv"] = copy table_text.bytes
  Env.arguments = "mine.csv {options}".words().map(word => "{word}")
  for at, burst in bursts { Stdin.after(1s * (at + 1), burst) }
  Stdin.after(1s * (bursts.size + 1), ctrl_q)
  expect main() == 0
  words_of(last_screen())
}

// Enters each of the lines on a tree in winter.
pub fn play_winter(table_text: Str, seed: Int, lines: [Str]) -> Text {
  play(table_text, "--season winter --seed {seed}", lines.map(line => "{line}\r").join(""))
}

// Returns what's said of a table that has to be refused before the quiz starts.
pub fn refusal_at_start(table_text: Str) -> Text {
  use_table(table_text)
  Stdin.after(1s, ctrl_q)
  expect main() == 1 and Stdout.out.is_empty()
  [line] = Log.lines else panic("a refusal is one line")
  line.strip_prefix("ask-tree: in the table, ") else panic("it wasn't about the table")
}

// Returns what the terminal showed just before the program left its full screen.
pub fn last_frame() -> tui.Frame {
  var pane = tui.Pane.new(80, 24, 0)
  _ = pane.push(Stdout.out.cut_bytes("\x1b[?1049l").0)
  pane.frame(0)
}

pub fn last_screen() -> Text { last_frame().text() }

// Returns the rows of the notes that were left on the screen, with each faint word in brackets.
pub fn last_notes() -> List<Text> {
  var rows = List<Text>()
  for runs in last_frame().runs()[2..] {  // below the title and the panel's top
    words = runs.flat_map(run => run.text.words().map(word => {
      if run.style.dim and word != "│" { "[{word}]" } else { "{word}" }
    }))

    line = words.join(" ")
    inside = line.split_text("│").get(1) else break
    if not inside.is_blank() { rows.push(wording.tidy(inside)) }
  }

  rows
}

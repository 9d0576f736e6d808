// Types into the built program, PROGRAM, on a terminal of its own, and checks what it draws.
import exec
import io
import net
import tasks
import extra/tui

// Plays the program's output on `screen`, which is a terminal emulator, until that shows `text`.
fn wait_for(terminal: net.Conn, edit screen: tui.Pane, text: Str) {
  while not screen.frame(0).text().contains(text) {
    output = tasks.limit_waits(10s, () => terminal.next()) catch _ { none }
    _ = screen.push(output else panic("it didn't show {text}, but {screen.frame(0).text()}"))
  }
}

// Runs the command. Each step has keys to type, and text that should follow.
fn play(take command: exec.Command, steps: [(Str, Str)], time_per_step: Duration = 10s) {
  options = exec.Start {
    input: :terminal,
    output: :terminal,
    rows: 24,
    columns: 80,
    input_permit: exec.any_input(),
  }

  :started(child) = exec.start(command, options) else panic("it didn't start")
  terminal = Exec.stream(child, :input) else panic("it has no terminal")
  var screen = tui.Pane.new(80, 24, 0)
  wait_for(terminal, edit screen, "Your notes")
  for (keys, expected) in steps {
    start = Clock.monotonic()
    terminal.add(keys.bytes)
    wait_for(terminal, edit screen, expected)
    took = Clock.monotonic() - start
    if took > time_per_step { panic("it took {took} to show {expected}") }
  }

  terminal.add("\x11".bytes)  // Ctrl-Q

  // Read to the end, since it can't end while the terminal's buffer is full.
  while tasks.limit_waits(10s, () => terminal.next()) is not none {}
  if not exec.wait_for_end(child) is :exited(0) { panic("it didn't end cleanly") }
}

// Returns a table far larger than anyone would edit by hand, in which every species is different.
fn large_table() -> Text {
  var text = "species," + List.filled_by(50, feature => "part {feature}").join(",")
  for species in 0..2000 {
    cells = List.filled_by(50, feature => "form {(species >> (feature % 11)) & 1}")
    text.add("\nkind {species},{cells.join(",")}")
  }

  text + "\n(forms)" + ",form 0 / form 1".repeat(50)
}

// Returns a table of that size on which the coach has most to do. Each feature tells just one
// species from the rest, so a route has 50 looks, and each is chosen among nearly every species.
fn long_route_table() -> Text {
  var text = "species," + List.filled_by(50, feature => "part {feature}").join(",")
  for species in 0..2000 {
    cells = List.filled_by(50, feature => {
      if species == 1950 + feature { "odd" } else { ["a/b/c", "c/a/b"][species % 2] }
    })

    text.add("\nkind {species},{cells.join(",")}")
  }

  text
}

fn main() {
  program = Env.get("PROGRAM") else panic("PROGRAM isn't set")
  play("{program} --season winter --seed 3", [
    ("?\r", "Try the buds."),
    ("bark\r", "bark: ridged"),
    ("leaf edge\r", "can't see the leaf edge in winter"),
    ("\t", "Field guide"),
    ("\tnorway maple\r", "Look at the buds"),
    ("n", "Your notes"),
  ])

  io.save("large.csv", large_table())
  play("{program} large.csv", [
    ("part 49\r", "part 49: form"),
    ("\t", "(your tree)"),
    ("\tkind 1999\r", "lookalikes weren't ruled out"),
    ("\x1b[F", "Best first look"),
  ])

  io.save("long.csv", long_route_table())
  looks = List.filled_by(50, at => ("part {49 - at}\r", "part {49 - at}: "))
  play(
    "{program} long.csv --season winter --seed 1",
    [("?\r", "2000 species fit your notes. Try the part 0.")]
      + looks.map(((keys, expected)) => (keys[..], expected[..]))
      + [
        ("?\r", "1950 species fit your notes. No look"),
        ("kind 0\r", "You took 50 looks. Par was 50."),
        ("\x1b[F", "Best first look"),
      ],
    time_per_step: 1s,
  )
}

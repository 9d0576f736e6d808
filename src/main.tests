// The terminal, the command line and the table's file. The quiz's rules are tested in play/.
import ./helpers/keys { ctrl_c }
import ./helpers/quiz { peek_at_species }

with main

test "Ctrl-Q quits, and the terminal is put back" {
  // If the key were lost, the program would rightly keep running.
  run_as_written()
  Stdin.after(1s, "bark\r")
  Stdin.after(2s, ctrl_q)
  expect main() == 0 and Terminal.mode is :normal
  expect Stdout.out.contains("bark: ")
}

test "Ctrl-C isn't a success" {
  run_as_written()
  Stdin.after(1s, ctrl_c)
  expect main() == 130
}

test "the terminal is put back after SIGTERM" {
  run_as_written()  // If the signal were lost, the program would rightly keep running.
  Signals.after(1s, :term)
  _ = main()
  expect Terminal.mode is :normal and Signals.exit_signal == :term
}

test "it says so if there's no terminal" {
  Terminal.attached = false
  expect main() == 1 and Log.lines.any(line => line.contains("can't use the terminal"))
}

test "a seed chooses the season and the tree" {
  run_as_written()
  seed = each(0..4)
  round = App.new(Frozen.of(guide_csv.read(guide_csv.built_in)), none, seed).round
  Env.arguments = ["--seed", "{seed}"]
  Stdin.after(1s, "ash\r")
  Stdin.after(2s, ctrl_q)
  expect main() == 0 and last_screen().contains("The tree in {round.season.name}")
  expect last_screen().contains("It was {round.guide.species[peek_at_species(round)].name()}")
}

test "--print-table prints the built-in table" {
  Env.arguments = ["--print-table"]
  expect main() == 0 and Stdout.out == guide_csv.built_in
}

test "a wrong command line is refused" {
  Env.arguments =
    each("--season monsoon", "--seed x", "--print-table a.csv").words().map(word => "{word}")
  expect main() == 2
}

test "the learner's own table and season are used" {
  run_as_written()
  use_table("tree,needles\nYew,flat")
  Stdin.after(1s, "needles\r")
  Stdin.after(2s, "yew\r")
  Stdin.after(3s, ctrl_q)
  expect main() == 0
  expect ["winter", "needles: flat", "Identified!"].all(text => Stdout.out.contains(text))
}

test "a table that isn't there is reported" {
  Env.arguments = ["mine.csv"]
  expect main() == 1 and Log.lines.any(line => line.contains("no such file"))
}

test "a table with a mistake is refused before the screen is taken" {
  use_table("tree,needles\nYew,flat,dark")
  expect main() == 1 and Stdout.out.is_empty()
  expect Log.lines
    == ["ask-tree: in the table, line 2: this row has 3 cells, but the first row has 2"]
}

test "a table in another encoding is refused at the first line that shows it" {
  windows_e_grave: [u8] = [0xe8]
  use_table(concat(["tree,bark\r\nAsh,grey\r\n\r\nP", windows_e_grave, "re David,striped\r\n"]))
  expect main() == 1 and Stdout.out.is_empty()
  expect Log.lines == [
    "ask-tree: in the table, line 4: this isn't UTF-8 text. "
      + "In a spreadsheet, save the table as CSV UTF-8",
  ]
}

// These tests run the real main on a fake terminal.
import ./helpers/keys { ctrl_c, next_tree }
import ./helpers/quiz { peek_at_species }

with main

test "Ctrl-Q quits, and the terminal is put back" {
  // If the key were lost, the program would rightly keep running.
  run_as_written()
  Stdin.after(1s, "bark\r")
  Stdin.after(2s, ctrl_q)
  expect main() == 0 and Terminal.mode is :normal
  expect Stdout.out.contains("bark: ")
}

test "Ctrl-C isn't a success" {
  run_as_written()
  Stdin.after(1s, ctrl_c)
  expect main() == 130
}

test "the terminal is put back after SIGTERM" {
  run_as_written()  // If the signal were lost, the program would rightly keep running.
  Signals.after(1s, :term)
  _ = main()
  expect Terminal.mode is :normal and Signals.exit_signal == :term
}

test "it says so if there's no terminal" {
  Terminal.attached = false
  expect main() == 1 and Log.lines.any(line => line.contains("can't use the terminal"))
}

test "the learner's own table and season are used" {
  run_as_written()
  use_table("tree,needles\nYew,flat")
  Stdin.after(1s, "needles\r")
  Stdin.after(2s, "yew\r")
  Stdin.after(3s, ctrl_q)
  expect main() == 0
  expect ["winter", "needles: flat", "Identified!"].all(text => Stdout.out.contains(text))
}

test "a seed chooses the season and the tree" {
  run_as_written()
  seed = each(0..4)
  round = App.new(Frozen.of(guide_csv.read(guide_csv.built_in)), none, seed).round
  Env.arguments = ["--seed", "{seed}"]
  Stdin.after(1s, "ash\r")
  Stdin.after(2s, ctrl_q)
  expect main() == 0 and last_screen().contains("The tree in {round.season.name}")
  expect last_screen().contains("It was {round.guide.species[peek_at_species(round)].name()}")
}

test "a table with a mistake is refused before the screen is taken" {
  use_table("tree,needles\nYew,flat,dark")
  expect main() == 1 and Stdout.out.is_empty()
  expect Log.lines
    == ["ask-tree: in the table, line 2: this row has 3 cells, but the first row has 2"]
}

test "a table in another encoding is refused at the first line that shows it" {
  windows_e_grave: [u8] = [0xe8]
  use_table(concat(["tree,bark\r\nAsh,grey\r\n\r\nP", windows_e_grave, "re David,striped\r\n"]))
  expect main() == 1 and Stdout.out.is_empty()
  expect Log.lines == [
    "ask-tree: in the table, line 4: this isn't UTF-8 text. "
      + "In a spreadsheet, save the table as CSV UTF-8",
  ]
}

test "a table that isn't there is reported" {
  Env.arguments = ["mine.csv"]
  expect main() == 1 and Log.lines.any(line => line.contains("no such file"))
}

test "--print-table prints the built-in table" {
  Env.arguments = ["--print-table"]
  expect main() == 0 and Stdout.out == guide_csv.built_in
}

test "a wrong command line is refused" {
  Env.arguments =
    each("--season monsoon", "--seed x", "--print-table a.csv").words().map(word => "{word}")
  expect main() == 2
}

const hint_and_helpston = "species,bark\nHint,smooth\nHelpston elm,ridged\n"

const name_it = "No look in winter can rule out more, so name the tree."

test "the hints lead from the first look to the name" {
  (seed, lines, reply): (Int, List<Str>, Text) = each(
    (3, ["?"], "16 species fit your notes. Try the buds. Look at the last few buds on a twig."),
    (3, ["?", "buds", "HINT"], "3 species fit your notes. Try the branching. See whether"),
    (3, ["?", "buds", "HINT", "branching", "help"], "2 species fit your notes. Try the bark."),
    (
      3,
      ["?", "buds", "HINT", "branching", "help", "bark", "?"],
      "1 species fits your notes. {name_it}",
    ),
    (2, ["buds", "bark", "?"], "2 species fit your notes. {name_it}"),
  )
  expect play_winter(guide_csv.built_in, seed, lines).contains(reply)
}

test "a hint doesn't make the look" {
  screen = play_winter(guide_csv.built_in, 3, ["?"])
  expect ["bark ?", "branching ?", "twigs ?", "buds ?"].all(note => screen.contains(note))
}

// Seed 7 deals a smooth lime, on which no look in winter rules anything out.
const overlapping_barks = """
  species,bark,buds,flowers
  (seasons),all,all,spring
  Ash,smooth / ridged,black,purple
  Elm,smooth / scaly,brown,red
  Lime,smooth / fluted,?,yellow
  """

test "the hints move on from a look that ruled nothing out" {
  (lines, reply): (List<Str>, Text) = each(
    (["?"], "3 species fit your notes. Try the bark."),
    (["?", "bark"], "bark: smooth"),
    (["?", "bark", "?"], "3 species fit your notes. Try the buds."),
    (["?", "bark", "?", "buds"], "buds: no data for this tree"),
    (["?", "bark", "?", "buds", "?"], "3 species fit your notes. {name_it}"),
    (["?", "bark", "?", "buds", "?", "Elm"], "Identified!"),
  )
  expect play_winter(overlapping_barks, 7, lines).contains(reply)
}

test "a species called Hint keeps that word, and one that starts with Help doesn't" {
  (line, reply) = each(
    ("?", "2 species fit your notes. Try the bark."),
    ("help", "2 species fit your notes. Try the bark."),
    ("hint", "It was Helpston elm, not Hint."),
  )
  expect play_winter(hint_and_helpston, 0, [line]).contains(reply)
}

test "each look is marked, however it turned out" {
  (seed, lines, looks): (Int, List<Str>, Text) = each(
    (
      3,
      ["?", "buds", "HINT", "branching", "help", "bark", "?", "Norway maple"],
      "3 left buds: plump and green best 2 left branching: opposite best 1 left bark: ridged best",
    ),
    (
      3,
      ["bark", "branching", "twigs", "buds", "Norway maple"],
      "8 left bark: ridged better: buds 3 left branching: opposite better: buds "
        + "3 left twigs: hairless better: buds 1 left buds: plump and green best",
    ),
    (
      3,
      ["buds", "buds", "flowers", "xyz", "bark", "Norway maple"],
      "3 left buds: plump and green best 1 left bark: ridged better: branching",
    ),
    (
      3,
      ["buds", "twigs", "bark", "Norway maple"],
      "3 left buds: plump and green best 2 left twigs: hairless best 1 left bark: ridged best",
    ),
    (
      2,
      ["buds", "bark", "twigs", "English oak"],
      "3 left buds: clustered at the tip best 2 left bark: ridged best "
        + "2 left twigs: hairless wasted",
    ),
  )
  expect play_winter(guide_csv.built_in, seed, lines).contains("from 16 species: {looks}")
}

test "a look that found no data can be the best" {
  expect play_winter(overlapping_barks, 7, ["?", "bark", "?", "buds", "?", "Elm"])
    .contains("3 left bark: smooth best 3 left buds: no data for this tree best")
}

const maple_route = "The coach's route: 3 left buds: plump and green 2 left branching: opposite "
  + "1 left bark: ridged Best first look"

test "each verdict gives par, and the coach's route unless she took it" {
  (lines, opening, has_route): (List<Str>, Str, Bool) = each(
    (
      ["?", "buds", "HINT", "branching", "help", "bark", "?", "Norway maple"],
      "Identified! It was Norway maple. You took 3 looks. Par was 3. You had a hint. Your",
      false,
    ),
    (
      ["bark", "branching", "twigs", "buds", "Norway maple"],
      "Identified! It was Norway maple. You took 4 looks. Par was 3. Your",
      true,
    ),
    (
      ["buds", "buds", "flowers", "xyz", "leaf", "bark", "Norway maple"],
      "You took 2 looks. Par was 3. Your",
      true,
    ),
    (["buds", "twigs", "bark", "Norway maple"], "You took 3 looks. Par was 3. Your", true),
    (["buds", "bark", "branching", "Norway maple"], "You took 3 looks. Par was 3. Your", true),
    (
      ["buds", "Norway maple"],
      "a guess. It was Norway maple. You took 1 look. Par was 3. 2 look",
      true,
    ),
    (
      ["buds", "Sycamore"],
      "It was Norway maple, not Sycamore. You took 1 look. Par was 3. 2 look",
      true,
    ),
  )
  screen = play_winter(guide_csv.built_in, 3, lines)
  expect screen.contains(opening)
  expect screen.contains("coach's route") == has_route and screen.contains(maple_route) == has_route
}

test "par stops where the season can't tell two species apart" {
  (lines, took): (List<Str>, Int) =
    each((["buds", "bark", "twigs", "English oak"], 3), (["buds", "bark", "English oak"], 2))
  screen = play_winter(guide_csv.built_in, 2, lines)
  expect screen.contains("Identified! It was Sessile oak, but")
  expect screen.contains("either name is accepted. You took {took} looks. Par was 2.")
}

test "par counts looks that ruled nothing out" {
  expect play_winter(overlapping_barks, 7, ["?", "bark", "?", "buds", "?", "Elm"])
    .contains("2 looks. Par was 2.")
}

const only_flowers = "species,flowers\n(seasons),spring\nAsh,purple\nElm,red\n"

test "par is 0 if no look could help, and there's no route" {
  screen = play_winter(only_flowers, 0, ["Elm"])
  expect screen.contains("You took 0 looks. Par was 0.") and not screen.contains("route")
}

test "a hint isn't held against the next tree" {
  keys = "?\rNorway maple\r{next_tree}Ash\r"
  screen = play(guide_csv.built_in, "--season winter --seed 3", keys)
  expect screen.contains("You took 0 looks.") and not screen.contains("You had a hint.")
}

test "a tree is on par if it's identified with no hint, in no more looks than par" {
  (seed, lines, score): (Int, List<Str>, Str) = each(
    (
      3,
      ["?", "buds", "HINT", "branching", "help", "bark", "?", "Norway maple"],
      "1 identified (0 on par), 0 guessed",
    ),
    (3, ["buds", "bark", "?", "Norway maple"], "1 identified (0 on par), 0 guessed"),
    (
      3,
      ["bark", "branching", "twigs", "buds", "Norway maple"],
      "1 identified (0 on par), 0 guessed",
    ),
    (
      3,
      ["buds", "buds", "flowers", "xyz", "bark", "Norway maple"],
      "1 identified (1 on par), 0 guessed",
    ),
    (3, ["buds", "twigs", "bark", "Norway maple"], "1 identified (1 on par), 0 guessed"),
    (3, ["buds", "Norway maple"], "0 identified (0 on par), 1 guessed"),
    (2, ["buds", "bark", "twigs", "English oak"], "1 identified (0 on par), 0 guessed"),
    (2, ["buds", "bark", "English oak"], "1 identified (1 on par), 0 guessed"),
  )
  expect play_winter(guide_csv.built_in, seed, lines).contains("{score}, 0 wrong")
}

test "a tree that needs no look is on par, unless she had a hint on that very tree" {
  (keys, score) = each(
    ("Elm\r", "1 identified (1 on par)"),
    ("?\rElm\r", "1 identified (0 on par)"),
    ("?\rElm\r{next_tree}Elm\r{next_tree}Ash\r", "3 identified (2 on par)"),
  )
  expect play(only_flowers, "--season winter --seed 0", keys).contains(score)
}

const no_scent = """
  species,bark,buds,flowers,scent
  (seasons),all,all,spring,all
  Ash,smooth,black,?,?
  Elm,ridged,brown,unknown,
  """

const winter_notes: List<Text> = [
  "bark ?",
  "buds ?",
  "[flowers] [not] [in] [winter]",
  "[scent] [no] [data]",
]

test "a row says faintly that there's no data, unless it's out of season" {
  _ = play(no_scent + each("", "\n(forms),,,,sweet / sour"), "--season winter --seed 1", "")
  expect last_notes() == winter_notes
}

test "a row says that there's no data once it's in season" {
  _ = play(no_scent + each("", "\n(forms),,,,sweet / sour"), "--season spring --seed 1", "")
  expect last_notes() == ["bark ?", "buds ?", "[flowers] [no] [data]", "[scent] [no] [data]"]
}

test "a hint passes over empty columns, which rule no species out" {
  expect play(no_scent, "--season spring --seed 1", "?\r")
    .contains("2 species fit your notes. Try the bark.")
}

test "a row that says no data isn't a look" {
  screen = play_winter(no_scent, 1, ["bark", "Elm"])
  expect screen.contains("Identified! It was Elm. You took 1 look. Par was 1.")
  expect screen.contains("1 identified (1 on par)") and not screen.contains("scent")
}

test "the next tree's notes say where there's no data too" {
  _ = play(no_scent, "--season winter --seed 1", "bark\rElm\r{next_tree}")
  expect last_notes() == winter_notes
}

test "a feature whose row says no data can still be inspected" {
  expect play_winter(no_scent, 1, ["scent"])
    .contains("scent: no data for this tree That rules nothing out.")
  expect last_notes()[3] == "scent no data for this tree"
}

test "a look at a row that says no data is counted and marked" {
  screen = play_winter(no_scent, 1, ["scent", "bark", "Elm"])
  expect screen.contains("You took 2 looks. Par was 1.")
  expect screen.contains("scent: no data for this tree wasted")
}

test "a form that every species has is data, even if it's none" {
  (keys, thorns) = each(("", "?"), ("thorns\r", "none"))
  _ = play("species,bark,thorns\nAsh,smooth,none\nElm,ridged,none\n", "--seed 1", keys)
  expect last_notes() == ["bark ?", "thorns {thorns}"]
}

// Each species has data for its bark or for its scent, and `gap` for the other.
fn bark_or_scent(gap: Str) -> Text {
  """
    species,bark,scent
    Ash,smooth,{gap}
    Oak,ridged,{gap}
    Yew,scaly,{gap}
    Elm,{gap},sweet
    Lime,{gap},sour
    """
}

test "neither a hint nor par takes a look whose row says no data" {
  (lines, expected): (List<Str>, Text) = each(
    (["?"], "5 species fit your notes. Try the bark."),
    (["bark"], "bark: smooth"),
    (["bark", "?"], "3 species fit your notes. {name_it}"),
    (["bark", "Ash"], "Identified! It was Ash. You took 1 look. Par was 1."),
    (["bark", "Ash"], "1 identified (1 on par)"),
    (["bark", "scent", "Ash"], "You took 2 looks. Par was 1."),
    (
      ["bark", "scent", "Ash"],
      "3 left bark: smooth best 3 left scent: no data for this tree wasted",
    ),
  )
  screen = play_winter(bark_or_scent(each("?", "")), 2, lines)
  expect screen.contains(expected)
  expect screen.contains("coach's route") == lines.has("scent")
}

test "a hint takes a gap while its row says ?, and passes over it afterwards" {
  trees = """
    species,bark,scent,buds
    Ash,smooth,?,black
    Elm,?,sweet,brown
    Lime,?,sour,brown
    Oak,?,musty,brown
    """
  (lines, expected): (List<Str>, Text) = each(
    (["?"], "4 species fit your notes. Try the scent."),
    (["bark", "?"], "4 species fit your notes. Try the buds."),
    (["bark", "scent", "buds", "Ash"], "You took 3 looks. Par was 2."),
    (
      ["bark", "scent", "buds", "Ash"],
      "4 left bark: smooth wasted 4 left scent: no data for this tree wasted 1 left buds: black best "
        + "The coach's route: 4 left scent: no data for this tree 1 left buds: black Best first",
    ),
  )
  expect play_winter(trees, 2, lines).contains(expected)
}

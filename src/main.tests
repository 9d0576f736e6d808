// These tests run the real main on a fake terminal. Time is simulated, so waiting takes no time.
import sockets { FakeSignals }
import system { FakeDisk, FakeEnv, FakeLog, FakeStdin, FakeStdout }
import unix { FakeTerminal }
import extra/tui
import ./helpers/keys { ctrl_c, ctrl_q, down, end, next_tree }
import ./helpers/quiz { peek_at_species, words_of }
import ./wording

with Env = FakeEnv.new(),
  Fs, Disk = FakeDisk.new(),
  Log = FakeLog.new(),
  Signals = FakeSignals.new(),
  Stdin = FakeStdin { input: [], stays_open: true },
  Stdout, Console = FakeStdout.new(),
  Terminal = FakeTerminal.new()

test "Ctrl-Q quits, and the terminal is put back" {
  // If the key were lost, the program would rightly keep running.
  run_as_written()
  Stdin.after(1s, "bark\r")
  Stdin.after(2s, ctrl_q)
  expect main() == 0 and Terminal.mode is :normal
  expect Stdout.out.contains("bark: ")
}

test "Ctrl-C isn't a success" {
  run_as_written()
  Stdin.after(1s, ctrl_c)
  expect main() == 130
}

test "the terminal is put back after SIGTERM" {
  run_as_written()  // If the signal were lost, the program would rightly keep running.
  Signals.after(1s, :term)
  _ = main()
  expect Terminal.mode is :normal and Signals.exit_signal == :term
}

test "it says so if there's no terminal" {
  Terminal.attached = false
  expect main() == 1 and Log.lines.any(line => line.contains("can't use the terminal"))
}

fn use_table(contents: [u8]) {
  Fs.files["mine.csv"] = copy contents
  Env.arguments = ["mine.csv", "--season", "winter"]
}

test "the learner's own table and season are used" {
  run_as_written()
  use_table("tree,needles\nYew,flat")
  Stdin.after(1s, "needles\r")
  Stdin.after(2s, "yew\r")
  Stdin.after(3s, ctrl_q)
  expect main() == 0
  expect ["winter", "needles: flat", "Identified!"].all(text => Stdout.out.contains(text))
}

// Returns what the terminal showed just before the program left its full screen.
fn last_frame() -> tui.Frame {
  var pane = tui.Pane.new(80, 24, 0)
  _ = pane.push(Stdout.out.cut_bytes("\x1b[?1049l").0)
  pane.frame(0)
}

fn last_screen() -> Text { last_frame().text() }

test "a seed chooses the season and the tree" {
  run_as_written()
  seed = each(0..4)
  round = App.new(Frozen.of(guide_csv.read(guide_csv.built_in)), none, seed).round
  Env.arguments = ["--seed", "{seed}"]
  Stdin.after(1s, "ash\r")
  Stdin.after(2s, ctrl_q)
  expect main() == 0 and last_screen().contains("The tree in {round.season.name}")
  expect last_screen().contains("It was {round.guide.species[peek_at_species(round)].name()}")
}

test "a table with a mistake is refused before the screen is taken" {
  use_table("tree,needles\nYew,flat,dark")
  expect main() == 1 and Stdout.out.is_empty()
  expect Log.lines
    == ["ask-tree: in the table, line 2: this row has 3 cells, but the first row has 2"]
}

test "a table in another encoding is refused at the first line that shows it" {
  windows_e_grave: [u8] = [0xe8]
  use_table(concat(["tree,bark\r\nAsh,grey\r\n\r\nP", windows_e_grave, "re David,striped\r\n"]))
  expect main() == 1 and Stdout.out.is_empty()
  expect Log.lines == [
    "ask-tree: in the table, line 4: this isn't UTF-8 text. "
      + "In a spreadsheet, save the table as CSV UTF-8",
  ]
}

test "a table that isn't there is reported" {
  Env.arguments = ["mine.csv"]
  expect main() == 1 and Log.lines.any(line => line.contains("no such file"))
}

test "--print-table prints the built-in table" {
  Env.arguments = ["--print-table"]
  expect main() == 0 and Stdout.out == guide_csv.built_in
}

test "a wrong command line is refused" {
  Env.arguments =
    each("--season monsoon", "--seed x", "--print-table a.csv").words().map(word => "{word}")
  expect main() == 2
}

// Types the keys into a quiz on this table, and returns the words that were left on the screen.
fn play(table_text: Str, options: Str, keys: Str) -> Text {
  run_as_written()
  Fs.files["mine.csv"] = copy table_text.bytes
  Env.arguments = "mine.csv {options}".words().map(word => "{word}")
  Stdin.after(1s, keys)
  Stdin.after(2s, ctrl_q)
  expect main() == 0
  words_of(last_screen())
}

// Returns what's said of a table that has to be refused before the quiz starts.
fn refusal_at_start(table_text: Str) -> Text {
  use_table(table_text)
  Stdin.after(1s, ctrl_q)
  expect main() == 1 and Stdout.out.is_empty()
  [line] = Log.lines else panic("a refusal is one line")
  line.strip_prefix("ask-tree: in the table, ") else panic("it wasn't about the table")
}

fn ash_and_elm(elm_bark: Str) -> Text { "species,bark\nAsh,smooth\nElm,{elm_bark}\n" }

test "missing data in plain words doesn't rule a species out" {
  trees = ash_and_elm(each("not known", "Not recorded.", "(not known)"))
  screen = play(trees, "--seed 7", "bark\rElm\r")
  expect screen.contains("Identified!") and screen.contains("either name is accepted")
}

test "missing data in plain words is refused beside a form" {
  expect refusal_at_start(ash_and_elm("smooth / not known")).starts_with("line 3: ")
}

test "a name or a heading isn't cut inside its brackets" {
  trees = "species,leaf (upper/lower side)\nOak (English or pedunculate) / Common oak,hairless\n"
  (keys, expected) = each(
    ("leaf\r", "leaf (upper/lower side) hairless"),
    ("leaf\rCommon oak\r", "It was Oak (English or pedunculate)."),
  )
  expect play(trees, "", keys).contains(expected)
}

test "a list that's written with commas, semicolons or lines is refused" {
  bark = each(`"smooth, scaly"`, "smooth; scaly", `"long, pointed / round"`, "\"smooth\nscaly\"")
  message = refusal_at_start(ash_and_elm(bark))
  expect message.starts_with("line 3: ")
  expect message.ends_with("Put / between forms, or reword a single one")
}

test "a list that's written with a slash doesn't rule out a species that fits" {
  screen = play(ash_and_elm("smooth / scaly"), "--seed 7", "bark\rElm\r")
  expect screen.contains("Identified!") and screen.contains("either name is accepted")
}

test "a name and a tip may have commas and semicolons" {
  trees = """
    species,bark
    (tip),"Look, then touch; be gentle."
    "Oak, English",ridged
    """
  (keys, expected) =
    each(("bark\r", "Look, then touch; be gentle."), ("oak english\r", "It was Oak, English."))
  expect play(trees, "", keys).contains(expected)
}

fn built_in_and_wych_elm(leaf_edge: Str) -> Text {
  guide_csv.built_in
    + "Wych elm,ridged,alternate,hairy,?,oval,{leaf_edge},short,downy,purple tufts,?\n"
}

test "a second spelling of a form is refused in a copy of the built-in table" {
  message = refusal_at_start(built_in_and_wych_elm("double toothed"))
  expect message.starts_with("line 21: ")
  expect ["double toothed", "leaf edge", "double-toothed"].all(text => message.contains(text))
}

test "with the form spelled as it's listed, the species isn't ruled out" {
  trees = built_in_and_wych_elm("double-toothed")
  screen = play(trees, "--season summer --seed 4", "leaf edge\rWych elm\r")
  expect screen.contains("It was Silver birch, not Wych elm.")
  expect screen.cut_text("5 lookalikes weren't ruled out.").1 is some(lookalikes)
    and lookalikes.contains("Wych elm")
}

const bark_forms = "(forms),Smooth or scaly / pale grey / dark grey\n"

test "a form that isn't listed is refused at its own line, though the list comes later" {
  (bark, form) = each(("#REF!", "#ref!"), ("TBD", "tbd"), ("pale or dark grey", "pale"))
  expect refusal_at_start(ash_and_elm(bark) + bark_forms)
    == "line 3: \"{form}\" isn't one of the forms of bark: smooth / scaly / pale grey / dark grey. "
      + "A new form goes in the (forms) row"
}

test "listed forms and missing data are accepted, and a form that no species has isn't shown" {
  trees = "species,bark,buds\nAsh,smooth,?\nElm,{each("SCALY", "?", "")},?\n{bark_forms.trim()},"
  keys = each("bark\r", "\t", "\t{down}{down}", "\t{end}", "bark\rElm\r", "Ash\r")
  _ = play(trees, "--seed 7", keys)
  expect last_screen().contains("smooth") or last_screen().contains("Elm")
  expect not last_screen().contains("grey")
}

fn above_two_smooth_species(rows: Str) -> Text {
  "species,bark,buds\n{rows}\nAsh,smooth,black\nElm,smooth,anything at all\n"
}

test "a feature with no listed forms isn't checked" {
  expect play(above_two_smooth_species("(forms),smooth,"), "", "\t{end}")
    .contains("buds anything at all")
}

test "a forms row is refused without its brackets, or a second time" {
  (rows, message) = each(
    (
      "forms,smooth,",
      `line 2: "forms" should be written (seasons), (tip) or (forms), in round brackets`,
    ),
    ("(forms),smooth,\n(forms),smooth,", "line 3: there's already a (forms) row"),
  )
  expect refusal_at_start(above_two_smooth_species(rows)) == message
}

const hint_and_helpston = "species,bark\nHint,smooth\nHelpston elm,ridged\n"

test "a row called form is refused, as forms is" {
  expect refusal_at_start(hint_and_helpston + "form,smooth\n")
    == `line 4: "form" should be written (seasons), (tip) or (forms), in round brackets`
}

test "a feature may still be called form" {
  expect play("species,form\nAsh,upright\n", "", "form\r").contains("form: upright")
}

// Enters each of the lines on a tree in winter.
fn play_winter(table_text: Str, seed: Int, lines: [Str]) -> Text {
  play(table_text, "--season winter --seed {seed}", lines.map(line => "{line}\r").join(""))
}

const name_it = "No look in winter can rule out more, so name the tree."

test "the hints lead from the first look to the name" {
  (seed, lines, reply): (Int, List<Str>, Text) = each(
    (3, ["?"], "16 species fit your notes. Try the buds. Look at the last few buds on a twig."),
    (3, ["?", "buds", "HINT"], "3 species fit your notes. Try the branching. See whether"),
    (3, ["?", "buds", "HINT", "branching", "help"], "2 species fit your notes. Try the bark."),
    (
      3,
      ["?", "buds", "HINT", "branching", "help", "bark", "?"],
      "1 species fits your notes. {name_it}",
    ),
    (2, ["buds", "bark", "?"], "2 species fit your notes. {name_it}"),
  )
  expect play_winter(guide_csv.built_in, seed, lines).contains(reply)
}

test "a hint doesn't make the look" {
  screen = play_winter(guide_csv.built_in, 3, ["?"])
  expect ["bark ?", "branching ?", "twigs ?", "buds ?"].all(note => screen.contains(note))
}

// Seed 7 deals a smooth lime, on which no look in winter rules anything out.
const overlapping_barks = """
  species,bark,buds,flowers
  (seasons),all,all,spring
  Ash,smooth / ridged,black,purple
  Elm,smooth / scaly,brown,red
  Lime,smooth / fluted,?,yellow
  """

test "the hints move on from a look that ruled nothing out" {
  (lines, reply): (List<Str>, Text) = each(
    (["?"], "3 species fit your notes. Try the bark."),
    (["?", "bark"], "bark: smooth"),
    (["?", "bark", "?"], "3 species fit your notes. Try the buds."),
    (["?", "bark", "?", "buds"], "buds: no data for this tree"),
    (["?", "bark", "?", "buds", "?"], "3 species fit your notes. {name_it}"),
    (["?", "bark", "?", "buds", "?", "Elm"], "Identified!"),
  )
  expect play_winter(overlapping_barks, 7, lines).contains(reply)
}

test "a species called Hint keeps that word, and one that starts with Help doesn't" {
  (line, reply) = each(
    ("?", "2 species fit your notes. Try the bark."),
    ("help", "2 species fit your notes. Try the bark."),
    ("hint", "It was Helpston elm, not Hint."),
  )
  expect play_winter(hint_and_helpston, 0, [line]).contains(reply)
}

test "each look is marked, however it turned out" {
  (seed, lines, looks): (Int, List<Str>, Text) = each(
    (
      3,
      ["?", "buds", "HINT", "branching", "help", "bark", "?", "Norway maple"],
      "3 left buds: plump and green best 2 left branching: opposite best 1 left bark: ridged best",
    ),
    (
      3,
      ["bark", "branching", "twigs", "buds", "Norway maple"],
      "8 left bark: ridged better: buds 3 left branching: opposite better: buds "
        + "3 left twigs: hairless better: buds 1 left buds: plump and green best",
    ),
    (
      3,
      ["buds", "buds", "flowers", "xyz", "bark", "Norway maple"],
      "3 left buds: plump and green best 1 left bark: ridged better: branching",
    ),
    (
      3,
      ["buds", "twigs", "bark", "Norway maple"],
      "3 left buds: plump and green best 2 left twigs: hairless best 1 left bark: ridged best",
    ),
    (
      2,
      ["buds", "bark", "twigs", "English oak"],
      "3 left buds: clustered at the tip best 2 left bark: ridged best "
        + "2 left twigs: hairless wasted",
    ),
  )
  expect play_winter(guide_csv.built_in, seed, lines).contains("from 16 species: {looks}")
}

test "a look that found no data can be the best" {
  expect play_winter(overlapping_barks, 7, ["?", "bark", "?", "buds", "?", "Elm"])
    .contains("3 left bark: smooth best 3 left buds: no data for this tree best")
}

const maple_route = "The coach's route: 3 left buds: plump and green 2 left branching: opposite "
  + "1 left bark: ridged Best first look"

test "each verdict gives par, and the coach's route unless she took it" {
  (lines, opening, has_route): (List<Str>, Str, Bool) = each(
    (
      ["?", "buds", "HINT", "branching", "help", "bark", "?", "Norway maple"],
      "Identified! It was Norway maple. You took 3 looks. Par was 3. You had a hint. Your",
      false,
    ),
    (
      ["bark", "branching", "twigs", "buds", "Norway maple"],
      "Identified! It was Norway maple. You took 4 looks. Par was 3. Your",
      true,
    ),
    (
      ["buds", "buds", "flowers", "xyz", "leaf", "bark", "Norway maple"],
      "You took 2 looks. Par was 3. Your",
      true,
    ),
    (["buds", "twigs", "bark", "Norway maple"], "You took 3 looks. Par was 3. Your", true),
    (["buds", "bark", "branching", "Norway maple"], "You took 3 looks. Par was 3. Your", true),
    (
      ["buds", "Norway maple"],
      "a guess. It was Norway maple. You took 1 look. Par was 3. 2 look",
      true,
    ),
    (
      ["buds", "Sycamore"],
      "It was Norway maple, not Sycamore. You took 1 look. Par was 3. 2 look",
      true,
    ),
  )
  screen = play_winter(guide_csv.built_in, 3, lines)
  expect screen.contains(opening)
  expect screen.contains("coach's route") == has_route and screen.contains(maple_route) == has_route
}

test "par stops where the season can't tell two species apart" {
  (lines, took): (List<Str>, Int) =
    each((["buds", "bark", "twigs", "English oak"], 3), (["buds", "bark", "English oak"], 2))
  screen = play_winter(guide_csv.built_in, 2, lines)
  expect screen.contains("Identified! It was Sessile oak, but")
  expect screen.contains("either name is accepted. You took {took} looks. Par was 2.")
}

test "par counts looks that ruled nothing out" {
  expect play_winter(overlapping_barks, 7, ["?", "bark", "?", "buds", "?", "Elm"])
    .contains("2 looks. Par was 2.")
}

const only_flowers = "species,flowers\n(seasons),spring\nAsh,purple\nElm,red\n"

test "par is 0 if no look could help, and there's no route" {
  screen = play_winter(only_flowers, 0, ["Elm"])
  expect screen.contains("You took 0 looks. Par was 0.") and not screen.contains("route")
}

test "a hint isn't held against the next tree" {
  keys = "?\rNorway maple\r{next_tree}Ash\r"
  screen = play(guide_csv.built_in, "--season winter --seed 3", keys)
  expect screen.contains("You took 0 looks.") and not screen.contains("You had a hint.")
}

test "a tree is on par if it's identified with no hint, in no more looks than par" {
  (seed, lines, score): (Int, List<Str>, Str) = each(
    (
      3,
      ["?", "buds", "HINT", "branching", "help", "bark", "?", "Norway maple"],
      "1 identified (0 on par), 0 guessed",
    ),
    (3, ["buds", "bark", "?", "Norway maple"], "1 identified (0 on par), 0 guessed"),
    (
      3,
      ["bark", "branching", "twigs", "buds", "Norway maple"],
      "1 identified (0 on par), 0 guessed",
    ),
    (
      3,
      ["buds", "buds", "flowers", "xyz", "bark", "Norway maple"],
      "1 identified (1 on par), 0 guessed",
    ),
    (3, ["buds", "twigs", "bark", "Norway maple"], "1 identified (1 on par), 0 guessed"),
    (3, ["buds", "Norway maple"], "0 identified (0 on par), 1 guessed"),
    (2, ["buds", "bark", "twigs", "English oak"], "1 identified (0 on par), 0 guessed"),
    (2, ["buds", "bark", "English oak"], "1 identified (1 on par), 0 guessed"),
  )
  expect play_winter(guide_csv.built_in, seed, lines).contains("{score}, 0 wrong")
}

test "a tree that needs no look is on par, unless she had a hint on that very tree" {
  (keys, score) = each(
    ("Elm\r", "1 identified (1 on par)"),
    ("?\rElm\r", "1 identified (0 on par)"),
    ("?\rElm\r{next_tree}Elm\r{next_tree}Ash\r", "3 identified (2 on par)"),
  )
  expect play(only_flowers, "--season winter --seed 0", keys).contains(score)
}

const no_scent = """
  species,bark,buds,flowers,scent
  (seasons),all,all,spring,all
  Ash,smooth,black,?,?
  Elm,ridged,brown,unknown,
  """

// Returns the rows of the notes that were left on the screen, with each faint word in brackets.
fn last_notes() -> List<Text> {
  var rows = List<Text>()
  for runs in last_frame().runs()[2..] {  // below the title and the panel's top
    words = runs.flat_map(run => run.text.words().map(word => {
      if run.style.dim and word != "│" { "[{word}]" } else { "{word}" }
    }))

    line = words.join(" ")
    inside = line.split_text("│").get(1) else break
    if not inside.is_blank() { rows.push(wording.tidy(inside)) }
  }

  rows
}

const winter_notes: List<Text> = [
  "bark ?",
  "buds ?",
  "[flowers] [not] [in] [winter]",
  "[scent] [no] [data]",
]

test "a row says faintly that there's no data, unless it's out of season" {
  _ = play(no_scent + each("", "\n(forms),,,,sweet / sour"), "--season winter --seed 1", "")
  expect last_notes() == winter_notes
}

test "a row says that there's no data once it's in season" {
  _ = play(no_scent + each("", "\n(forms),,,,sweet / sour"), "--season spring --seed 1", "")
  expect last_notes() == ["bark ?", "buds ?", "[flowers] [no] [data]", "[scent] [no] [data]"]
}

test "a hint passes over empty columns, which rule no species out" {
  expect play(no_scent, "--season spring --seed 1", "?\r")
    .contains("2 species fit your notes. Try the bark.")
}

test "a row that says no data isn't a look" {
  screen = play_winter(no_scent, 1, ["bark", "Elm"])
  expect screen.contains("Identified! It was Elm. You took 1 look. Par was 1.")
  expect screen.contains("1 identified (1 on par)") and not screen.contains("scent")
}

test "the next tree's notes say where there's no data too" {
  _ = play(no_scent, "--season winter --seed 1", "bark\rElm\r{next_tree}")
  expect last_notes() == winter_notes
}

test "a feature whose row says no data can still be inspected" {
  expect play_winter(no_scent, 1, ["scent"])
    .contains("scent: no data for this tree That rules nothing out.")
  expect last_notes()[3] == "scent no data for this tree"
}

test "a look at a row that says no data is counted and marked" {
  screen = play_winter(no_scent, 1, ["scent", "bark", "Elm"])
  expect screen.contains("You took 2 looks. Par was 1.")
  expect screen.contains("scent: no data for this tree wasted")
}

test "a form that every species has is data, even if it's none" {
  (keys, thorns) = each(("", "?"), ("thorns\r", "none"))
  _ = play("species,bark,thorns\nAsh,smooth,none\nElm,ridged,none\n", "--seed 1", keys)
  expect last_notes() == ["bark ?", "thorns {thorns}"]
}

fn beech_and_holly(holly_leaf: Str) -> Text {
  "species,leaf colour\nBeech,copper\nHolly,{holly_leaf}\n"
}

test "missing data with a remark is refused" {
  cell = each(
    "n/a - evergreen",
    "n/a: evergreen",
    "evergreen - n/a",
    "n/a evergreen",
    "yellow [unknown]",
    "yellow - not recorded",
    "Not known yet",
    "yellow？",
  )
  expect refusal_at_start(beech_and_holly(cell))
    == "line 3: \"{cell}\" mixes forms with missing data. For missing data, write ? alone"
}

test "missing data with no remark doesn't rule a species out" {
  trees = beech_and_holly(each("#N/A", "(not known)", "？"))
  expect play_winter(trees, 2, ["leaf colour", "Holly"]).contains("Identified!")
}

test "a form that only looks like missing data is still a form" {
  (cell, forms) =
    each(("green/a dull yellow", "green or a dull yellow"), ("pale na spodzie", "pale na spodzie"))
  expect play_winter(beech_and_holly(cell), 2, ["leaf colour", "Holly"])
    .contains("You had already ruled out Holly ({forms})")
}

const names_with_or = """
  species,evergreen or deciduous,flowers and/or catkins / blossom
  Small- or large-leaved lime,deciduous,yellow or white
  Holly / Holm,evergreen,white
  """

test "a heading isn't cut at an or, and any of its words inspects it" {
  _ = play_winter(names_with_or, 2, [each("evergreen", "evergreen or deciduous", "deciduous")])
  expect last_notes() == ["evergreen or deciduous deciduous", "flowers and/or catkins ?"]
}

test "a slash still gives another name, and an or another form" {
  screen = play_winter(names_with_or, 2, ["blossom"])
  expect ["yellow", "white"].any(form => screen.contains("flowers and/or catkins: {form}"))
  expect not screen.contains("yellow or white")
}

test "a species' name isn't cut at an or" {
  (keys, expected) = each(
    ("blossom\rHolm\r", "It was Small- or large-leaved lime"),
    ("evergreen\rblossom\rHolm\r", "It was Small- or large-leaved lime."),
    ("small-leaved lime\r", "Press Enter again to name it Small- or large-leaved lime."),
    ("small-leaved lime\r\r", "It was Small- or large-leaved lime."),
  )
  expect play(names_with_or, "--season winter --seed 2", keys).contains(expected)
}

const one_heading_row = "there's already a heading row. "
  + "Keep one heading row, at the top, or reword this row if it's a species"

test "a second heading row is refused, though it isn't a copy of the first" {
  row = each(
    "species,twigs,bark",
    "tree,bark,twigs",
    "Tree,Twigs:,bark / trunk",
    "Species,bark,buds",
  )
  trees = """
    species,bark,twigs
    Ash,smooth,hairless
    Oak,ridged,hairless
    {row}
    Beech,hairless,smooth
    """
  expect refusal_at_start(trees) == "line 4: {one_heading_row}"
}

test "headings below a title are refused" {
  expect refusal_at_start("My trees,January 2027\nspecies,bark\nAsh,smooth\n")
    == "line 2: {one_heading_row}"
}

test "a form may have a feature's name" {
  trees = "species,bark,thorns\nHawthorn,scaly,thorns\nBeech,smooth,none\n"
  expect play_winter(trees, 2, ["thorns"]).contains("thorns: thorns")
}

// The row is at line 4, with species above and below it.
fn among_three_species(row: Str) -> Text {
  "species,bark\nAsh,smooth\nOak,ridged\n{row}\nYew,scaly\n"
}

test "a section's title is refused" {
  expect refusal_at_start(among_three_species("CONIFERS,"))
    == "line 4: \"CONIFERS\" has only empty cells. Remove the row, or put ? in a cell if it's a species"
}

test "a species with no data is played if it has a ?" {
  screen = play_winter(among_three_species("Elm,?"), 2, ["bark", "Elm"])
  expect screen.contains("Identified! It was Ash")
  expect screen.contains("either name is accepted")
}

test "an empty row, or one of empty tips, isn't a title" {
  expect play_winter(among_three_species(each(",", "(tip),")), 2, ["?"])
    .contains("3 species fit your notes.")
}

// Each species has data for its bark or for its scent, and `gap` for the other.
fn bark_or_scent(gap: Str) -> Text {
  """
    species,bark,scent
    Ash,smooth,{gap}
    Oak,ridged,{gap}
    Yew,scaly,{gap}
    Elm,{gap},sweet
    Lime,{gap},sour
    """
}

test "neither a hint nor par takes a look whose row says no data" {
  (lines, expected): (List<Str>, Text) = each(
    (["?"], "5 species fit your notes. Try the bark."),
    (["bark"], "bark: smooth"),
    (["bark", "?"], "3 species fit your notes. {name_it}"),
    (["bark", "Ash"], "Identified! It was Ash. You took 1 look. Par was 1."),
    (["bark", "Ash"], "1 identified (1 on par)"),
    (["bark", "scent", "Ash"], "You took 2 looks. Par was 1."),
    (
      ["bark", "scent", "Ash"],
      "3 left bark: smooth best 3 left scent: no data for this tree wasted",
    ),
  )
  screen = play_winter(bark_or_scent(each("?", "")), 2, lines)
  expect screen.contains(expected)
  expect screen.contains("coach's route") == lines.has("scent")
}

test "a hint takes a gap while its row says ?, and passes over it afterwards" {
  trees = """
    species,bark,scent,buds
    Ash,smooth,?,black
    Elm,?,sweet,brown
    Lime,?,sour,brown
    Oak,?,musty,brown
    """
  (lines, expected): (List<Str>, Text) = each(
    (["?"], "4 species fit your notes. Try the scent."),
    (["bark", "?"], "4 species fit your notes. Try the buds."),
    (["bark", "scent", "buds", "Ash"], "You took 3 looks. Par was 2."),
    (
      ["bark", "scent", "buds", "Ash"],
      "4 left bark: smooth wasted 4 left scent: no data for this tree wasted 1 left buds: black best "
        + "The coach's route: 4 left scent: no data for this tree 1 left buds: black Best first",
    ),
  )
  expect play_winter(trees, 2, lines).contains(expected)
}

fn bark_seen_in(cell: Str) -> Text { "species,bark\n(seasons),{cell}\nAsh,smooth\n" }

test "seasons can be written as the field guide has them" {
  (cell, seasons) = each(
    ("all year", "spring summer autumn winter"),
    ("All Year", "spring summer autumn winter"),
    ("autumn and winter", "autumn winter"),
    ("autumn or winter", "autumn winter"),
    (`"spring, summer or autumn"`, "spring summer autumn"),
  )
  season = each(Season.all).name
  screen = play(bark_seen_in(cell), "--season {season} --seed 2", "bark\r")
  expect screen.contains("bark: smooth") == seasons.contains(season)
}

test "other wordings of the seasons are refused" {
  (cell, quoted) = each(
    ("all but winter", "all but winter"),
    ("and", "and"),
    ("autumn and", "and"),
    ("spring to autumn", "to"),
  )
  expect refusal_at_start(bark_seen_in(cell))
    == "line 2: \"{quoted}\" isn't spring, summer, autumn, winter or all"
}

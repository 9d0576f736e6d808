// What the verdict says of her looks: their marks, the coach's route, par and the trees on par.
import ../guide_csv
import ../helpers/keys { next_tree }
import ../helpers/samples { overlapping_barks }
import ../main { play, play_winter }

with main

test "each look is marked, however it turned out" {
  (seed, lines, looks): (Int, List<Str>, Text) = each(
    (
      3,
      ["?", "buds", "HINT", "branching", "help", "bark", "?", "Norway maple"],
      "3 left buds: plump and green best 2 left branching: opposite best 1 left bark: ridged best",
    ),
    (
      3,
      ["bark", "branching", "twigs", "buds", "Norway maple"],
      "8 left bark: ridged better: buds 3 left branching: opposite better: buds "
        + "3 left twigs: hairless better: buds 1 left buds: plump and green best",
    ),
    (
      3,
      ["buds", "buds", "flowers", "xyz", "bark", "Norway maple"],
      "3 left buds: plump and green best 1 left bark: ridged better: branching",
    ),
    (
      3,
      ["buds", "twigs", "bark", "Norway maple"],
      "3 left buds: plump and green best 2 left twigs: hairless best 1 left bark: ridged best",
    ),
    (
      2,
      ["buds", "bark", "twigs", "English oak"],
      "3 left buds: clustered at the tip best 2 left bark: ridged best "
        + "2 left twigs: hairless wasted",
    ),
  )
  expect play_winter(guide_csv.built_in, seed, lines).contains("from 16 species: {looks}")
}

test "a look that found no data can be the best" {
  expect play_winter(overlapping_barks, 7, ["?", "bark", "?", "buds", "?", "Elm"])
    .contains("3 left bark: smooth best 3 left buds: no data for this tree best")
}

const maple_route = "The coach's route: 3 left buds: plump and green 2 left branching: opposite "
  + "1 left bark: ridged Best first look"

test "each verdict gives par, and the coach's route unless she took it" {
  (lines, opening, has_route): (List<Str>, Str, Bool) = each(
    (
      ["?", "buds", "HINT", "branching", "help", "bark", "?", "Norway maple"],
      "Identified! It was Norway maple. You took 3 looks. Par was 3. You had a hint. Your",
      false,
    ),
    (
      ["bark", "branching", "twigs", "buds", "Norway maple"],
      "Identified! It was Norway maple. You took 4 looks. Par was 3. Your",
      true,
    ),
    (
      ["buds", "buds", "flowers", "xyz", "leaf", "bark", "Norway maple"],
      "You took 2 looks. Par was 3. Your",
      true,
    ),
    (["buds", "twigs", "bark", "Norway maple"], "You took 3 looks. Par was 3. Your", true),
    (["buds", "bark", "branching", "Norway maple"], "You took 3 looks. Par was 3. Your", true),
    (
      ["buds", "Norway maple"],
      "a guess. It was Norway maple. You took 1 look. Par was 3. 2 look",
      true,
    ),
    (
      ["buds", "Sycamore"],
      "It was Norway maple, not Sycamore. You took 1 look. Par was 3. 2 look",
      true,
    ),
  )
  screen = play_winter(guide_csv.built_in, 3, lines)
  expect screen.contains(opening)
  expect screen.contains("coach's route") == has_route and screen.contains(maple_route) == has_route
}

test "par stops where the season can't tell two species apart" {
  (lines, took): (List<Str>, Int) =
    each((["buds", "bark", "twigs", "English oak"], 3), (["buds", "bark", "English oak"], 2))
  screen = play_winter(guide_csv.built_in, 2, lines)
  expect screen.contains("Identified! It was Sessile oak, but")
  expect screen.contains("either name is accepted. You took {took} looks. Par was 2.")
}

test "par counts looks that ruled nothing out" {
  expect play_winter(overlapping_barks, 7, ["?", "bark", "?", "buds", "?", "Elm"])
    .contains("2 looks. Par was 2.")
}

const only_flowers = "species,flowers\n(seasons),spring\nAsh,purple\nElm,red\n"

test "par is 0 if no look could help, and there's no route" {
  screen = play_winter(only_flowers, 0, ["Elm"])
  expect screen.contains("You took 0 looks. Par was 0.") and not screen.contains("route")
}

test "a tree is on par if it's identified with no hint, in no more looks than par" {
  (seed, lines, score): (Int, List<Str>, Str) = each(
    (
      3,
      ["?", "buds", "HINT", "branching", "help", "bark", "?", "Norway maple"],
      "1 identified (0 on par), 0 guessed",
    ),
    (3, ["buds", "bark", "?", "Norway maple"], "1 identified (0 on par), 0 guessed"),
    (
      3,
      ["bark", "branching", "twigs", "buds", "Norway maple"],
      "1 identified (0 on par), 0 guessed",
    ),
    (
      3,
      ["buds", "buds", "flowers", "xyz", "bark", "Norway maple"],
      "1 identified (1 on par), 0 guessed",
    ),
    (3, ["buds", "twigs", "bark", "Norway maple"], "1 identified (1 on par), 0 guessed"),
    (3, ["buds", "Norway maple"], "0 identified (0 on par), 1 guessed"),
    (2, ["buds", "bark", "twigs", "English oak"], "1 identified (0 on par), 0 guessed"),
    (2, ["buds", "bark", "English oak"], "1 identified (1 on par), 0 guessed"),
  )
  expect play_winter(guide_csv.built_in, seed, lines).contains("{score}, 0 wrong")
}

test "a tree that needs no look is on par, unless she had a hint on that very tree" {
  (keys, score) = each(
    ("Elm\r", "1 identified (1 on par)"),
    ("?\rElm\r", "1 identified (0 on par)"),
    ("?\rElm\r{next_tree}Elm\r{next_tree}Ash\r", "3 identified (2 on par)"),
  )
  expect play(only_flowers, "--season winter --seed 0", keys).contains(score)
}

test "a hint isn't held against the next tree" {
  keys = "?\rNorway maple\r{next_tree}Ash\r"
  screen = play(guide_csv.built_in, "--season winter --seed 3", keys)
  expect screen.contains("You took 0 looks.") and not screen.contains("You had a hint.")
}

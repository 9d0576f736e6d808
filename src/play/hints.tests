// Asking for a hint, and what it says.
import ../guide_csv
import ../helpers/samples { overlapping_barks }
import ../main { play_winter }

with main

const name_it = "No look in winter can rule out more, so name the tree."

test "the hints lead from the first look to the name" {
  (seed, lines, reply): (Int, List<Str>, Text) = each(
    (3, ["?"], "16 species fit your notes. Try the buds. Look at the last few buds on a twig."),
    (3, ["?", "buds", "HINT"], "3 species fit your notes. Try the branching. See whether"),
    (3, ["?", "buds", "HINT", "branching", "help"], "2 species fit your notes. Try the bark."),
    (
      3,
      ["?", "buds", "HINT", "branching", "help", "bark", "?"],
      "1 species fits your notes. {name_it}",
    ),
    (2, ["buds", "bark", "?"], "2 species fit your notes. {name_it}"),
  )
  expect play_winter(guide_csv.built_in, seed, lines).contains(reply)
}

test "the hints move on from a look that ruled nothing out" {
  (lines, reply): (List<Str>, Text) = each(
    (["?"], "3 species fit your notes. Try the bark."),
    (["?", "bark"], "bark: smooth"),
    (["?", "bark", "?"], "3 species fit your notes. Try the buds."),
    (["?", "bark", "?", "buds"], "buds: no data for this tree"),
    (["?", "bark", "?", "buds", "?"], "3 species fit your notes. {name_it}"),
    (["?", "bark", "?", "buds", "?", "Elm"], "Identified!"),
  )
  expect play_winter(overlapping_barks, 7, lines).contains(reply)
}

test "a hint doesn't make the look" {
  screen = play_winter(guide_csv.built_in, 3, ["?"])
  expect ["bark ?", "branching ?", "twigs ?", "buds ?"].all(note => screen.contains(note))
}

const hint_and_helpston = "species,bark\nHint,smooth\nHelpston elm,ridged\n"

test "a species called Hint keeps that word, and one that starts with Help doesn't" {
  (line, reply) = each(
    ("?", "2 species fit your notes. Try the bark."),
    ("help", "2 species fit your notes. Try the bark."),
    ("hint", "It was Helpston elm, not Hint."),
  )
  expect play_winter(hint_and_helpston, 0, [line]).contains(reply)
}

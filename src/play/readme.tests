// The round that README.md shows. If this has to change, so does that.
import ../guide_csv
import ../helpers/quiz { words_of }
import ../main { play_winter }

with main

const lines: [Str] = ["buds", "leaf edge", "branching", "Norway maple"]

const replies: [Str] = [
  "buds: plump and green Look at the last few buds on a twig.",
  "You can't see the leaf edge in winter, only in spring, summer or autumn.",
  "branching: opposite See whether the side shoots come in facing pairs or take turns.",
  """
    Accepted, but it was a guess. It was Norway maple.
    You took 2 looks. Par was 3.

    1 lookalike wasn't ruled out.

    Look at the bark. On this tree: ridged
      Sycamore  smooth or scaly

    Your looks, starting from 16 species:
       3 left  buds: plump and green  best
       2 left  branching: opposite  best

    The coach's route:
       3 left  buds: plump and green
       2 left  branching: opposite
       1 left  bark: ridged

    Best first look in winter: buds, which leaves 2.9 species on average.
    """,
]

test "the round in README.md runs as shown" {
  at = each(0..lines.size)
  expect play_winter(guide_csv.built_in, 3, lines[..=at]).contains(words_of(replies[at]))
}

test "with a look at the bark, that round is identified on par" {
  screen =
    play_winter(guide_csv.built_in, 3, ["buds", "leaf edge", "branching", "bark", "Norway maple"])
  expect screen.contains("Identified!") and screen.contains("1 identified (1 on par)")
}

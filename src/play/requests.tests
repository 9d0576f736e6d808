// The replies to a line that isn't a whole name.
import ../guide_csv
import ../main { play, play_winter }

with main

test "an ambiguous request is offered its meanings" {
  oaks = """
    species,bark
    Red oak,smooth
    Pin oak,smooth
    Holm oak,scaly
    Cork oak,corky
    Turkey oak,ridged
    """
  expect play_winter(oaks, 2, ["oak"])
    .contains("Do you mean Red oak, Pin oak, Holm oak, Cork oak or Turkey oak?")
}

test "no more than five meanings are offered" {
  expect play_winter(guide_csv.built_in, 2, ["b"])
    .contains("Do you mean bark, branching, buds, flowers, fruit or another?")
}

test "part of a species' second name fills in its first" {
  screen = play_winter(guide_csv.built_in, 2, ["gea"])
  expect screen.cut_text("Press Enter again to name it Wild cherry.").1 is some(below)
    and below.contains("Wild cherry")
}

test "a full-width question mark doesn't ask for a hint" {
  expect play_winter(guide_csv.built_in, 2, ["？"])
    .contains(`The guide has no feature or species called "？".`)
}

test "tree shape spends a look on the leaf shape, as README.md's limits say" {
  screen = play(guide_csv.built_in, "--season summer --seed 1", "tree shape\rAsh\r")
  expect screen.contains("You took 1 look.") and screen.contains("leaf shape: ")
}

// Missing data in a table never rules a species out. It's either read as missing, or refused.
import ../helpers/samples { ash_and_elm }
import ../main { play, play_winter, refusal_at_start }

with main

test "missing data in plain words doesn't rule a species out" {
  trees = ash_and_elm(each("not known", "Not recorded.", "(not known)"))
  screen = play(trees, "--seed 7", "bark\rElm\r")
  expect screen.contains("Identified!") and screen.contains("either name is accepted")
}

test "missing data in plain words is refused beside a form" {
  expect refusal_at_start(ash_and_elm("smooth / not known")).starts_with("line 3: ")
}

fn beech_and_holly(holly_leaf: Str) -> Text {
  "species,leaf colour\nBeech,copper\nHolly,{holly_leaf}\n"
}

test "missing data with no remark doesn't rule a species out" {
  trees = beech_and_holly(each("#N/A", "(not known)", "？"))
  expect play_winter(trees, 2, ["leaf colour", "Holly"]).contains("Identified!")
}

test "missing data with a remark is refused" {
  cell = each(
    "n/a - evergreen",
    "n/a: evergreen",
    "evergreen - n/a",
    "n/a evergreen",
    "yellow [unknown]",
    "yellow - not recorded",
    "Not known yet",
    "yellow？",
  )
  expect refusal_at_start(beech_and_holly(cell))
    == "line 3: \"{cell}\" mixes forms with missing data. For missing data, write ? alone"
}

test "a form that only looks like missing data is still a form" {
  (cell, forms) =
    each(("green/a dull yellow", "green or a dull yellow"), ("pale na spodzie", "pale na spodzie"))
  expect play_winter(beech_and_holly(cell), 2, ["leaf colour", "Holly"])
    .contains("You had already ruled out Holly ({forms})")
}

test "NA with nothing to set it off is a form" {
  expect play_winter(beech_and_holly("NA evergreen"), 2, ["leaf colour", "Holly"])
    .contains("You had already ruled out Holly (na evergreen)")
}

test "a (forms) row catches an NA with nothing to set it off" {
  trees = "species,leaf colour\n(forms),copper / green\nBeech,copper\nHolly,NA evergreen\n"
  expect refusal_at_start(trees)
    .starts_with(`line 4: "na evergreen" isn't one of the forms of leaf colour`)
}

test "a - is missing data, even in a column of +" {
  screen = play_winter("species,thorns\nHawthorn,+\nBeech,-\n", 2, ["thorns", "Beech"])
  for text in [
    "Identified! It was Hawthorn",
    "either name is accepted. You took 1 look. Par was 0.",
    "thorns: + wasted",
    "1 identified (0 on par)",
    "Best first look in winter: thorns, which leaves 2.0 species on average.",
  ] {
    expect screen.contains(text)
  }
}

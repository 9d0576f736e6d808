// Which rows of her notes say "no data", and how looks, hints and par treat them.
import ../helpers/keys { next_tree }
import ../main { last_notes, play, play_winter }

with main

const no_scent = """
  species,bark,buds,flowers,scent
  (seasons),all,all,spring,all
  Ash,smooth,black,?,?
  Elm,ridged,brown,unknown,
  """

const winter_notes: List<Text> = [
  "bark ?",
  "buds ?",
  "[flowers] [not] [in] [winter]",
  "[scent] [no] [data]",
]

test "a row says faintly that there's no data, unless it's out of season" {
  _ = play(no_scent + each("", "\n(forms),,,,sweet / sour"), "--season winter --seed 1", "")
  expect last_notes() == winter_notes
}

test "a row says that there's no data once it's in season" {
  _ = play(no_scent + each("", "\n(forms),,,,sweet / sour"), "--season spring --seed 1", "")
  expect last_notes() == ["bark ?", "buds ?", "[flowers] [no] [data]", "[scent] [no] [data]"]
}

test "the next tree's notes say where there's no data too" {
  _ = play(no_scent, "--season winter --seed 1", "bark\rElm\r{next_tree}")
  expect last_notes() == winter_notes
}

test "a form that every species has is data, even if it's none" {
  (keys, thorns) = each(("", "?"), ("thorns\r", "none"))
  _ = play("species,bark,thorns\nAsh,smooth,none\nElm,ridged,none\n", "--seed 1", keys)
  expect last_notes() == ["bark ?", "thorns {thorns}"]
}

test "a row that says no data isn't a look" {
  screen = play_winter(no_scent, 1, ["bark", "Elm"])
  expect screen.contains("Identified! It was Elm. You took 1 look. Par was 1.")
  expect screen.contains("1 identified (1 on par)") and not screen.contains("scent")
}

test "a feature whose row says no data can still be inspected" {
  expect play_winter(no_scent, 1, ["scent"])
    .contains("scent: no data for this tree That rules nothing out.")
  expect last_notes()[3] == "scent no data for this tree"
}

test "a look at a row that says no data is counted and marked" {
  screen = play_winter(no_scent, 1, ["scent", "bark", "Elm"])
  expect screen.contains("You took 2 looks. Par was 1.")
  expect screen.contains("scent: no data for this tree wasted")
}

test "a hint passes over empty columns, which rule no species out" {
  expect play(no_scent, "--season spring --seed 1", "?\r")
    .contains("2 species fit your notes. Try the bark.")
}

// Each species has data for its bark or for its scent, and `gap` for the other.
fn bark_or_scent(gap: Str) -> Text {
  """
    species,bark,scent
    Ash,smooth,{gap}
    Oak,ridged,{gap}
    Yew,scaly,{gap}
    Elm,{gap},sweet
    Lime,{gap},sour
    """
}

test "neither a hint nor par takes a look whose row says no data" {
  (lines, expected): (List<Str>, Str) = each(
    (["?"], "5 species fit your notes. Try the bark."),
    (["bark"], "bark: smooth"),
    (
      ["bark", "?"],
      "3 species fit your notes. No look in winter can rule out more, so name the tree.",
    ),
    (["bark", "Ash"], "Identified! It was Ash. You took 1 look. Par was 1."),
    (["bark", "Ash"], "1 identified (1 on par)"),
    (["bark", "scent", "Ash"], "You took 2 looks. Par was 1."),
    (
      ["bark", "scent", "Ash"],
      "3 left bark: smooth best 3 left scent: no data for this tree wasted",
    ),
  )
  screen = play_winter(bark_or_scent(each("?", "")), 2, lines)
  expect screen.contains(expected)
  expect screen.contains("coach's route") == lines.has("scent")
}

test "a hint takes a gap while its row says ?, and passes over it afterwards" {
  trees = """
    species,bark,scent,buds
    Ash,smooth,?,black
    Elm,?,sweet,brown
    Lime,?,sour,brown
    Oak,?,musty,brown
    """
  (lines, expected): (List<Str>, Text) = each(
    (["?"], "4 species fit your notes. Try the scent."),
    (["bark", "?"], "4 species fit your notes. Try the buds."),
    (["bark", "scent", "buds", "Ash"], "You took 3 looks. Par was 2."),
    (
      ["bark", "scent", "buds", "Ash"],
      "4 left bark: smooth wasted 4 left scent: no data for this tree wasted 1 left buds: black best "
        + "The coach's route: 4 left scent: no data for this tree 1 left buds: black Best first",
    ),
  )
  expect play_winter(trees, 2, lines).contains(expected)
}

// Which rows of a table are played as species, and which are refused.
import ../helpers/samples { ash_and_elm }
import ../main { play, play_winter, refusal_at_start }

with main

const one_heading_row = "there's already a heading row. "
  + "Keep one heading row, at the top, or reword this row if it's a species"

test "a second heading row is refused, though it isn't a copy of the first" {
  row = each(
    "species,twigs,bark",
    "tree,bark,twigs",
    "Tree,Twigs:,bark / trunk",
    "Species,bark,buds",
  )
  trees = """
    species,bark,twigs
    Ash,smooth,hairless
    Oak,ridged,hairless
    {row}
    Beech,hairless,smooth
    """
  expect refusal_at_start(trees) == "line 4: {one_heading_row}"
}

test "headings below a title are refused" {
  expect refusal_at_start("My trees,January 2027\nspecies,bark\nAsh,smooth\n")
    == "line 2: {one_heading_row}"
}

test "a form may have a feature's name" {
  trees = "species,bark,thorns\nHawthorn,scaly,thorns\nBeech,smooth,none\n"
  expect play_winter(trees, 2, ["thorns"]).contains("thorns: thorns")
}

// The row is at line 4, with species above and below it.
fn among_three_species(row: Str) -> Text {
  "species,bark\nAsh,smooth\nOak,ridged\n{row}\nYew,scaly\n"
}

test "a section's title is refused" {
  expect refusal_at_start(among_three_species("CONIFERS,"))
    == "line 4: \"CONIFERS\" has only empty cells. Remove the row, or put ? in a cell if it's a species"
}

test "a species with no data is played if it has a ?" {
  screen = play_winter(among_three_species("Elm,?"), 2, ["bark", "Elm"])
  expect screen.contains("Identified! It was Ash")
  expect screen.contains("either name is accepted")
}

test "an empty row, or one of empty tips, isn't a title" {
  expect play_winter(among_three_species(each(",", "(tip),")), 2, ["?"])
    .contains("3 species fit your notes.")
}

test "a row called form is refused, as forms is" {
  expect refusal_at_start(ash_and_elm("ridged") + "form,smooth\n")
    == `line 4: "form" should be written (seasons), (tip) or (forms), in round brackets`
}

test "a feature may still be called form" {
  expect play("species,form\nAsh,upright\n", "", "form\r").contains("form: upright")
}

test "a row with two mistakes gets one message" {
  (row, reason) = each(
    ("species,", "there's already a heading row"),
    ("tips,", "should be written (seasons), (tip) or (forms)"),
    ("Ash,", "has only empty cells"),
    ("Ash,smooth?", "is already the name of a feature or a species"),
  )
  message = refusal_at_start("species,bark\nAsh,smooth\n{row}\n")
  expect message.starts_with("line 3: ") and message.contains(reason)
}

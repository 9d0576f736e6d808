// How a cell lists a species' forms, and how the (forms) row checks them.
import ../guide_csv
import ../helpers/keys { down, end }
import ../helpers/samples { ash_and_elm }
import ../main { last_screen, play, refusal_at_start }

with main

test "a list that's written with a slash doesn't rule out a species that fits" {
  screen = play(ash_and_elm("smooth / scaly"), "--seed 7", "bark\rElm\r")
  expect screen.contains("Identified!") and screen.contains("either name is accepted")
}

test "a list that's written with commas, semicolons or lines is refused" {
  bark = each(`"smooth, scaly"`, "smooth; scaly", `"long, pointed / round"`, "\"smooth\nscaly\"")
  message = refusal_at_start(ash_and_elm(bark))
  expect message.starts_with("line 3: ")
  expect message.ends_with("Put / between forms, or reword a single one")
}

test "a cell with two mistakes gets one message" {
  (cell, reason) = each(
    ("smooth?, scaly", "mixes forms with missing data"),
    ("either smooth, or scaly", "has a comma, a semicolon or a line break inside a form"),
  )
  message = refusal_at_start("species,bark\nAsh,\"{cell}\"\n")
  expect message.starts_with("line 2: ") and message.contains(reason)
}

fn built_in_and_wych_elm(leaf_edge: Str) -> Text {
  guide_csv.built_in
    + "Wych elm,ridged,alternate,hairy,?,oval,{leaf_edge},short,downy,purple tufts,?\n"
}

test "a second spelling of a form is refused in a copy of the built-in table" {
  message = refusal_at_start(built_in_and_wych_elm("double toothed"))
  expect message.starts_with("line 21: ")
  expect ["double toothed", "leaf edge", "double-toothed"].all(text => message.contains(text))
}

test "with the form spelled as it's listed, the species isn't ruled out" {
  trees = built_in_and_wych_elm("double-toothed")
  screen = play(trees, "--season summer --seed 4", "leaf edge\rWych elm\r")
  expect screen.contains("It was Silver birch, not Wych elm.")
  expect screen.cut_text("5 lookalikes weren't ruled out.").1 is some(lookalikes)
    and lookalikes.contains("Wych elm")
}

const bark_forms = "(forms),Smooth or scaly / pale grey / dark grey\n"

test "a form that isn't listed is refused at its own line, though the list comes later" {
  (bark, form) = each(("#REF!", "#ref!"), ("TBD", "tbd"), ("pale or dark grey", "pale"))
  expect refusal_at_start(ash_and_elm(bark) + bark_forms)
    == "line 3: \"{form}\" isn't one of the forms of bark: smooth / scaly / pale grey / dark grey. "
      + "A new form goes in the (forms) row"
}

test "listed forms and missing data are accepted, and a form that no species has isn't shown" {
  trees = "species,bark,buds\nAsh,smooth,?\nElm,{each("SCALY", "?", "")},?\n{bark_forms.trim()},"
  keys = each("bark\r", "\t", "\t{down}{down}", "\t{end}", "bark\rElm\r", "Ash\r")
  _ = play(trees, "--seed 7", keys)
  expect last_screen().contains("smooth") or last_screen().contains("Elm")
  expect not last_screen().contains("grey")
}

fn above_two_smooth_species(rows: Str) -> Text {
  "species,bark,buds\n{rows}\nAsh,smooth,black\nElm,smooth,anything at all\n"
}

test "a feature with no listed forms isn't checked" {
  expect play(above_two_smooth_species("(forms),smooth,"), "", "\t{end}")
    .contains("buds anything at all")
}

test "a forms row is refused without its brackets, or a second time" {
  (rows, message) = each(
    (
      "forms,smooth,",
      `line 2: "forms" should be written (seasons), (tip) or (forms), in round brackets`,
    ),
    ("(forms),smooth,\n(forms),smooth,", "line 3: there's already a (forms) row"),
  )
  expect refusal_at_start(above_two_smooth_species(rows)) == message
}

// How a table's headings and species are named.
import ../main { last_notes, play, play_winter }

with main

test "a name or a heading isn't cut inside its brackets" {
  trees = "species,leaf (upper/lower side)\nOak (English or pedunculate) / Common oak,hairless\n"
  (keys, expected) = each(
    ("leaf\r", "leaf (upper/lower side) hairless"),
    ("leaf\rCommon oak\r", "It was Oak (English or pedunculate)."),
  )
  expect play(trees, "", keys).contains(expected)
}

test "a name and a tip may have commas and semicolons" {
  trees = """
    species,bark
    (tip),"Look, then touch; be gentle."
    "Oak, English",ridged
    """
  (keys, expected) =
    each(("bark\r", "Look, then touch; be gentle."), ("oak english\r", "It was Oak, English."))
  expect play(trees, "", keys).contains(expected)
}

const names_with_or = """
  species,evergreen or deciduous,flowers and/or catkins / blossom
  Small- or large-leaved lime,deciduous,yellow or white
  Holly / Holm,evergreen,white
  """

test "a heading isn't cut at an or, and any of its words inspects it" {
  _ = play_winter(names_with_or, 2, [each("evergreen", "evergreen or deciduous", "deciduous")])
  expect last_notes() == ["evergreen or deciduous deciduous", "flowers and/or catkins ?"]
}

test "a species' name isn't cut at an or" {
  (keys, expected) = each(
    ("blossom\rHolm\r", "It was Small- or large-leaved lime"),
    ("evergreen\rblossom\rHolm\r", "It was Small- or large-leaved lime."),
    ("small-leaved lime\r", "Press Enter again to name it Small- or large-leaved lime."),
    ("small-leaved lime\r\r", "It was Small- or large-leaved lime."),
  )
  expect play(names_with_or, "--season winter --seed 2", keys).contains(expected)
}

test "a slash still gives another name, and an or another form" {
  screen = play_winter(names_with_or, 2, ["blossom"])
  expect ["yellow", "white"].any(form => screen.contains("flowers and/or catkins: {form}"))
  expect not screen.contains("yellow or white")
}

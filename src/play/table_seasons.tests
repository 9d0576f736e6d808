// How a table says when each feature can be seen.
import ../guide { Season }
import ../main { play, refusal_at_start }

with main

fn bark_seen_in(cell: Str) -> Text { "species,bark\n(seasons),{cell}\nAsh,smooth\n" }

test "seasons can be written as the field guide has them" {
  (cell, seasons) = each(
    ("all year", "spring summer autumn winter"),
    ("All Year", "spring summer autumn winter"),
    ("autumn and winter", "autumn winter"),
    ("autumn or winter", "autumn winter"),
    (`"spring, summer or autumn"`, "spring summer autumn"),
  )
  season = each(Season.all).name
  screen = play(bark_seen_in(cell), "--season {season} --seed 2", "bark\r")
  expect screen.contains("bark: smooth") == seasons.contains(season)
}

test "other wordings of the seasons are refused" {
  (cell, quoted) = each(
    ("all but winter", "all but winter"),
    ("and", "and"),
    ("in autumn or winter", "in"),
    ("autumn and", "and"),
    ("spring to autumn", "to"),
  )
  expect refusal_at_start(bark_seen_in(cell))
    == "line 2: \"{quoted}\" isn't spring, summer, autumn, winter or all"
}

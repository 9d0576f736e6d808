// Where the field guide opens, and when it marks a form as her tree's.
import ../guide_csv
import ../helpers/keys { escape, next_tree }
import ../main { play, play_with_pauses }

with main

// Looks at the buds, names the tree and opens the guide, before these keys are pressed.
fn from_guide_over_verdict(bursts: [Str]) -> Text {
  opening: List<Str> = ["buds\rNorway maple\r\t"]
  play_with_pauses(guide_csv.built_in, "--season winter --seed 3", opening + bursts)
}

test "after a verdict, the guide still opens at her last look and marks its form" {
  expect from_guide_over_verdict([]).contains("plump and green (your tree)")
}

test "n doesn't bring the next tree while the guide is open" {
  expect from_guide_over_verdict([next_tree, escape])
    .contains("Accepted, but it was a guess. It was Norway maple.")
}

test "for the next tree, the guide keeps its page and drops the mark" {
  screen = from_guide_over_verdict([escape, next_tree, "\t"])
  expect screen.contains("╭ buds ─") and screen.contains("plump and green")
  expect not screen.contains("(your tree)")
}

test "the guide opens at a feature that was out of season, and marks no form" {
  screen = play(guide_csv.built_in, "--season winter --seed 2", "flowers\r\t")
  expect screen.contains("flowers / blossom / catkins") and screen.contains("Seen in spring.")
  expect not screen.contains("(your tree)")
}

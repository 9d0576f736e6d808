import random
import ./guide_csv
import ./samples { bark, beech, buds, small_guide }

test "the best first look depends on the season" {
  // The buds leave both oaks for either oak, and one species for each of the other three.
  expect best_first_look(small_guide(), :winter) == FirstLook { feature: buds, average_left: 1.4 }

  // Smooth bark leaves 3 and ridged 4, so the ash leaves 3.5. The elm's lack of data leaves all 5.
  expect best_first_look(small_guide(), :spring) == FirstLook { feature: bark, average_left: 3.9 }
}

test "there's no first look if nothing is in season" {
  expect best_first_look(guide_csv.read("tree,buds\n(seasons),winter\nAsh,black"), :summer) is none
}

test "each look is credited with the species that it left" {
  var rng = random.new(0)
  var round = Round.new(small_guide(), :winter, beech, edit rng)
  for feature in [bark, buds] { _ = round.inspect(feature) }
  expect species_left(round) == [3, 1]
}

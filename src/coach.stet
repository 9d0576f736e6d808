// What to look at first, and what each of the learner's looks was worth.
import ./guide { Guide, Season }
import ./odds { Odds }
import ./round { Round }

// `average_left` is how many species are still possible after the look, averaged over every tree.
pub data FirstLook { feature: Size, average_left: F64 }

fn every_species(trees: Guide) -> List<Size> { List.filled_by(trees.species.size, at => at) }

// Returns the look that leaves the fewest species on average, or none if nothing is in season.
pub fn best_first_look(trees: Guide, season: Season) -> FirstLook? {
  spec weights = Odds.new(trees)
  spec all = every_species(trees)
  claim (result is none) == not trees.features.any(feature => feature.seasons.has(season))
  claim if result is some(look) { trees.features[look.feature].seasons.has(season) }
  claim if result is some(look) {
    identical(look.average_left, weights.average_left(all, look.feature))
  }

  // No look in season leaves fewer, and a tie goes to the earlier column.
  claim if result is some(look) {
    every at, feature in trees.features {
      if feature.seasons.has(season) {
        (weights.total_left(all, look.feature), look.feature) <= (weights.total_left(all, at), at)
      }
    }
  }

  odds = Odds.new(trees)
  possible = every_species(trees)
  feature = try in_season(trees, season).min_by(at => odds.total_left(possible, at))
  FirstLook { feature, average_left: odds.average_left(possible, feature) }
}

fn in_season(trees: Guide, season: Season) -> List<Size> {
  features: List<Size> = List.filled_by(trees.features.size, at => at)
  features.filter(at => trees.features[at].is_visible_in(season))
}

// Returns how many species were still possible after each of the round's observations.
pub fn species_left(round: Round) -> List<Size> {
  var possible = copy round.guide.species, counts = List<Size>()
  for seen in round.observations {
    possible.retain(species => not seen.rules_out(species))
    counts.push(possible.size)
  }

  counts
}

// What to look at first, and what each of the learner's looks was worth.
import ./guide { Guide, Season }
import ./round { Round }

// `average_left` is how many species are still possible after the look, averaged over every tree.
pub data FirstLook { feature: Size, average_left: F64 }

// Returns the look that leaves the fewest species on average, or none if nothing is in season.
pub fn best_first_look(trees: Guide, season: Season) -> FirstLook? {
  claim if result is some(look) { trees.features[look.feature].seasons.has(season) }

  var best: FirstLook? = none
  for at, feature in trees.features {
    if not feature.is_visible_in(season) { continue }
    look = FirstLook { feature: at, average_left: average_left(trees, at) }
    if best is some(held) and held.average_left <= look.average_left { continue }
    best = look
  }

  best
}

// As in the quiz, each species is equally likely, and so is each of its forms.
fn average_left(trees: Guide, feature: Size) -> F64 {
  var having = Map<Text, Int>(), without_data = 0
  for species in trees.species {
    match species.cells[feature] {
      :missing => without_data += 1
      :one_of(forms) => for form in forms { having.increment(form) }
    }
  }

  var total = 0.0
  for species in trees.species {
    total += match species.cells[feature] {
      :missing => F64(trees.species.size)
      :one_of(forms) => F64(without_data) + F64(forms.sum(form => having[form])) / F64(forms.size)
    }
  }

  total / F64(trees.species.size)
}

// Returns how many species were still possible after each of the round's observations.
pub fn species_left(round: Round) -> List<Size> {
  var possible = copy round.guide.species, counts = List<Size>()
  for seen in round.observations {
    possible.retain(species => not seen.rules_out(species))
    counts.push(possible.size)
  }

  counts
}

// What to look at first, and what each of the learner's looks was worth.
import big { Integer }
import ./guide { Guide, Season }
import ./round { Round }

// This rules out NaN, so that any two can be compared.
pub type Average = F64 where it >= 0.0

// `average_left` is how many species are still possible after the look, averaged over every tree.
pub data FirstLook { feature: Size, average_left: Average }

spec fn is_preferred(chosen: FirstLook, other: Int, left: F64) -> Bool {
  chosen.average_left < left or (chosen.average_left == left and chosen.feature <= other)
}

// Returns the look that leaves the fewest species on average, or none if nothing is in season.
pub fn best_first_look(trees: Guide, season: Season) -> FirstLook? {
  claim (result is none) == not trees.features.any(feature => feature.seasons.has(season))
  claim if result is some(look) { trees.features[look.feature].seasons.has(season) }
  claim if result is some(look) { look.average_left == average_left(trees, look.feature) }

  // No look in season leaves fewer, and a tie goes to the earlier column.
  claim if result is some(look) {
    every at, feature in trees.features {
      if feature.seasons.has(season) { is_preferred(look, at, average_left(trees, at)) }
    }
  }

  var best: FirstLook? = none
  for at, feature in trees.features {
    if not feature.is_visible_in(season) { continue }
    look = FirstLook { feature: at, average_left: average_left(trees, at) }
    if best is some(held) and held.average_left <= look.average_left { continue }
    best = look
  }

  best
}

// As in the quiz, each species is equally likely, and so is each of its forms.
fn average_left(trees: Guide, feature: Size) -> Average {
  var having = Map<Text, Int>(), without_data = 0
  for species in trees.species {
    match species.cells[feature] {
      :missing => without_data += 1
      :one_of(forms) => for form in forms { having.increment(form) }
    }
  }

  // A species adds a fraction, whose denominator is its number of forms.
  var numerators = Map<Int, Int>()
  for species in trees.species {
    match species.cells[feature] {
      :missing => numerators.get_or_insert(1, 0) += trees.species.size
      :one_of(forms) =>
        numerators.get_or_insert(forms.size, 0) += forms.sum(form => having[form] + without_data)
    }
  }

  mean(numerators, trees.species.size)
}

// Adds up the fractions, which are keyed by their denominators, and divides by `count`. It rounds
// only at the end, since otherwise the order of the rows could break a tie between two looks.
fn mean(numerators: Map<Int, Int>, count: Size) -> Average {
  var above = Integer.from_int(0), below = Integer.from_int(1)
  for denominator, numerator in numerators {
    above = above.mul_int(denominator).add(below.mul_int(numerator))
    below = below.mul_int(denominator)
  }

  above.divide_to_float(below.mul_int(count)) else panic("a guide has a species")
}

// Returns how many species were still possible after each of the round's observations.
pub fn species_left(round: Round) -> List<Size> {
  var possible = copy round.guide.species, counts = List<Size>()
  for seen in round.observations {
    possible.retain(species => not seen.rules_out(species))
    counts.push(possible.size)
  }

  counts
}

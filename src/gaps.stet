// Where the learner can be told that a look would find no data, without being told of the tree.
part of round

// Whether some tree of the species would have given just these notes. That's narrower than `fits`,
// since a species with no data for a feature is never ruled out by it, but never shows a form.
pub spec fn could_give(species: Species, notes: [Observation]) -> Bool {
  every seen in notes {
    species.cells.get(seen.feature) is some(cell) and is_example(seen.form, cell)
  }
}

// Whether the feature has no data on any tree that could have given the notes.
pub spec fn is_gap(trees: Guide, notes: [Observation], feature: Int) -> Bool {
  every species in trees.species {
    if could_give(species, notes) { species.cells.get(feature) is some(:missing) }
  }
}

// Whether `gaps` marks just those features.
pub spec fn are_gaps(gaps: [Bool], trees: Guide, notes: [Observation]) -> Bool {
  gaps.size == trees.features.size
    and every feature, is_marked in gaps { is_marked == is_gap(trees, notes, feature) }
}

// Returns, for each feature, whether a look is known to find no data. This isn't given the round,
// since a gap of the hidden tree's own would be a clue to it.
pub fn known_gaps(trees: Guide, notes: [Observation]) -> List<Bool> {
  claim are_gaps(result, trees, notes)

  var gaps = List.filled(trees.features.size, true)
  for species in trees.species {
    in_common = List.filled_by(gaps.size, at => gaps[at] and species.cells[at] is :missing)

    // Comparing forms is slow, so that's only done for a species that would fill a gap.
    if in_common != gaps and notes.all(seen => seen.could_be_of(species)) { gaps = in_common }
  }

  gaps
}

pub fn Observation.could_be_of(self, species: Species) -> Bool {
  match species.cells[@feature] {
    :missing => @form is none
    :one_of(forms) => @form is some(form) and forms.has(form)
  }
}

// One hidden tree, and what the learner has seen of it. The tree is private to this module, and
// only `inspect` and `name` tell of it. Claims in main.stet keep the screens from calling those.
part gaps, verdict

import random { Rng }
import ./guide { Cell, Guide, Season, Species }

// `feature` is a position in the guide. `form` is none if the guide has no data for it on this
// tree.
pub data Observation { feature: Size, form: Text? }

pub type Look = seen(Observation) | out_of_season

// `hidden` is the tree's species, and `forms` has what this one tree shows for each feature.
pub type Round {
  pub readonly guide: Frozen<Guide>,
  pub readonly season: Season,
  pub readonly observations: List<Observation> = [],
  hidden: Size,
  forms: List<Text?>,
}
  claim @hidden < @guide.species.size and @forms.size == @guide.features.size

  // The tree is a true example of its species.
  claim every feature, form in @forms { is_example(form, @guide.species[@hidden].cells[feature]) }

  // Whatever has been observed is in season, and is what the tree shows.
  claim every seen in @observations {
    seen.feature < @forms.size
      and seen.form == @forms[seen.feature]
      and @guide.features[seen.feature].seasons.has(@season)
  }

spec fn is_example(form: Text?, cell: Cell) -> Bool {
  match cell {
    :missing => form is none
    :one_of(forms) => form is some(shown) and forms.has(shown)
  }
}

// The specification's rule: there's data on both sides, and the species doesn't have that form.
spec fn cannot_have(species: Species, feature: Int, form: Text?) -> Bool {
  form is some(shown)
    and species.cells.get(feature) is some(:one_of(forms))
    and not forms.has(shown)
}

// Whether these notes leave the species possible.
pub spec fn fits(trees: Guide, notes: [Observation], species: Int) -> Bool {
  trees.species.get(species) is some(found)
    and not any seen in notes { cannot_have(found, seen.feature, seen.form) }
}

// Whether some tree of one species would rule out the other.
pub spec fn might_rule_out(trees: Guide, one: Int, other: Int, feature: Int) -> Bool {
  trees.species.get(one) is some(tree)
    and trees.species.get(other) is some(rival)
    and tree.cells.get(feature) is some(:one_of(forms))
    and any form in forms { cannot_have(rival, feature, form) }
}

// Whether the look might leave fewer species than the notes do. One at a known gap can't.
pub spec fn is_useful(trees: Guide, notes: [Observation], feature: Int) -> Bool {
  not is_gap(trees, notes, feature) and any one in 0..trees.species.size {
    fits(trees, notes, one) and any other in 0..trees.species.size {
      fits(trees, notes, other) and might_rule_out(trees, one, other, feature)
    }
  }
}

pub fn Observation.rules_out(self, species: Species) -> Bool {
  require @feature < species.cells.size
  claim result == cannot_have(species, @feature, @form)

  @form is some(form) and not species.cells[@feature].allows(form)
}

// Grows a tree of the species at position `hidden`. Each feature that varies is settled now, so
// that it's the same at every look.
pub fn Round.new(take trees: Frozen<Guide>, season: Season, hidden: Size, edit rng: Rng) -> Round {
  require hidden < trees.species.size
  claim result.observations.is_empty() and result.season == season and result.hidden == hidden
  claim identical(result.guide, trees)

  var forms = List<Text?>()
  for cell in trees.species[hidden].cells { forms.push(pick_form(cell, edit rng)) }
  Round { guide: trees, season, hidden, forms }
}

fn pick_form(cell: Cell, edit rng: Rng) -> Text? {
  claim is_example(result, cell)

  :one_of(forms) = cell else return none
  forms[rng.below(forms.size)]
}

// Returns the same tree in the same season, with empty notes.
pub fn Round.restarted(self) -> Round {
  claim identical(result, Round { ..self, observations: [] })

  Round { ..self, observations: [] }
}

pub fn Round.inspect(edit self, feature: Size) -> Look {
  require feature < @guide.features.size
  claim (result is :out_of_season) == not @guide.features[feature].seasons.has(@season)
  claim if result is :seen(seen) { seen.feature == feature and @observations.has(seen) }

  // Looking changes nothing but the notes, which gain this one observation at most.
  claim identical(self, Round { ..old self, observations: @observations })
  claim @observations == old @observations
    or (result is :seen(seen) and @observations == old @observations + [seen])

  if not @guide.features[feature].is_visible_in(@season) { return :out_of_season }

  seen = Observation { feature, form: @forms[feature] }
  @observations.push_unique(seen)
  :seen(seen)
}

// Returns the first observation that rules out the species at this position, if any does.
pub fn Round.evidence_against(self, species: Size) -> Observation? {
  require species < @guide.species.size
  claim (result is not none) == @is_excluded(species)
  claim if result is some(seen) {
    @observations.has(seen) and cannot_have(@guide.species[species], seen.feature, seen.form)
  }

  // The harm: no run of looks leads the learner away from the true answer.
  claim if species == @hidden { result is none }

  @observations.first_where(seen => seen.rules_out(@guide.species[species]))
}

spec fn Round.is_excluded(self, species: Int) -> Bool {
  @guide.species.get(species) is some(other)
    and any seen in @observations { cannot_have(other, seen.feature, seen.form) }
}

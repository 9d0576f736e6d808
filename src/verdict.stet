// What the learner is told when she names the tree.
part of round

// `guessed` is an accepted name, given while a look that she didn't take could still have excluded
// a lookalike.
pub type Outcome = identified | guessed | mistaken

// The observation that would exclude a lookalike, and when it can be made.
pub type Separator = this_season(Observation) | other_season(Observation) | nothing

pub data Lookalike { species: Size, separator: Separator }

// `hidden` and `named` are positions in the guide. `overlooked` is something she saw that had
// already ruled out the species she named.
pub data Verdict {
  hidden: Size,
  named: Size,
  outcome: Outcome,
  overlooked: Observation?,
  lookalikes: List<Lookalike>,
}

// Whether a look at this feature would rule the species out.
spec fn Round.differs_in(self, species: Int, feature: Int) -> Bool {
  @guide.species.get(species) is some(other)
    and @forms.get(feature) is some(form)
    and cannot_have(other, feature, form)
}

spec fn Round.can_tell_from(self, species: Int) -> Bool {
  any at, feature in @guide.features { feature.seasons.has(@season) and @differs_in(species, at) }
}

spec fn Round.is_lookalike(self, species: Int) -> Bool {
  species != @hidden and not @is_excluded(species)
}

// Whether this is what the tree shows, and it rules the species out.
spec fn Round.separates(self, seen: Observation, species: Int) -> Bool {
  seen.feature < @forms.size
    and seen.form == @forms[seen.feature]
    and @differs_in(species, seen.feature)
}

spec fn Round.is_sound(self, separator: Separator, species: Int) -> Bool {
  match separator {
    :this_season(seen) =>
      @separates(seen, species) and @guide.features[seen.feature].seasons.has(@season)
    :other_season(seen) => @separates(seen, species) and not @can_tell_from(species)
    :nothing => every feature in 0..@forms.size { not @differs_in(species, feature) }
  }
}

spec fn Round.all_lookalikes(self) -> [Int] {
  range_list(0, @guide.species.size).filter(species => @is_lookalike(species))
}

// How many of the lookalikes a look at this feature would rule out.
spec fn Round.strength(self, feature: Int) -> Int {
  @all_lookalikes().count(species => @differs_in(species, feature))
}

// Whether the separator is preferred to every other that she could have been given.
spec fn Round.is_most_useful(self, separator: Separator, species: Int) -> Bool {
  match separator {
    :this_season(seen) => every at, feature in @guide.features {
      if feature.seasons.has(@season) and @differs_in(species, at) {
        @is_preferred(seen.feature, at)
      }
    }
    :other_season(seen) => every at in 0..@forms.size {
      if @differs_in(species, at) { @is_preferred(seen.feature, at) }
    }
    :nothing => true
  }
}

// The stronger feature is preferred, and a tie goes to the earlier column.
spec fn Round.is_preferred(self, chosen: Int, other: Int) -> Bool {
  @strength(chosen) > @strength(other)
    or (@strength(chosen) == @strength(other) and chosen <= other)
}

pub fn Round.name(self, named: Size) -> Verdict {
  require named < @guide.species.size
  claim result.hidden == @hidden and result.named == named
  claim (result.outcome is :mistaken) == @can_tell_from(named)
  claim (result.overlooked is not none) == @is_excluded(named)

  // What she's told that she overlooked is in her notes, and does rule out the species she named.
  claim if result.overlooked is some(seen) { @observations.has(seen) and @separates(seen, named) }

  // The lookalikes are all the species that she failed to exclude, and no others.
  claim every species in 0..@guide.species.size {
    @is_lookalike(species) == result.lookalikes.any(each => each.species == species)
  }

  claim every each in result.lookalikes { each.species < @guide.species.size }
  claim result.lookalikes.all_distinct(each => each.species)
  claim every each in result.lookalikes { @is_sound(each.separator, each.species) }
  claim every each in result.lookalikes { @is_most_useful(each.separator, each.species) }
  claim (result.outcome is :identified)
    == (not @can_tell_from(named)
      and not result.lookalikes.any(each => @can_tell_from(each.species)))

  // The harms: being marked wrong for the true name, or right for one that her own notes rule out.
  claim if named == @hidden { result.outcome is not :mistaken }
  claim if @is_excluded(named) { result.outcome is :mistaken }

  species = @lookalikes()
  strengths = @strengths(species)
  lookalikes =
    species.map(each => Lookalike { species: each, separator: @separator(each, strengths) })
  outcome: Outcome = if @separator(named, strengths) is :this_season(_) {
    :mistaken
  } else if lookalikes.any(each => each.separator is :this_season(_)) {
    :guessed
  } else {
    :identified
  }

  Verdict { hidden: @hidden, named, outcome, overlooked: @evidence_against(named), lookalikes }
}

// Once no look that's left could rule out more, any name that the notes allow is an identification.
pub proof fn Round.nothing_left_to_learn(self, named: Size) {
  require fits(@guide, @observations, named)
  require every at, feature in @guide.features {
    if feature.seasons.has(@season) and not @observations.any(seen => seen.feature == at) {
      not is_useful(@guide, @observations, at)
    }
  }

  claim @name(named).outcome is :identified

  // The tree is one of those that fit, so any look that told it from another would be useful.
  prove fits(@guide, @observations, @hidden)
}

fn Round.lookalikes(self) -> List<Size> {
  claim every species in result { species < @guide.species.size }
  claim every species in 0..@guide.species.size { result.has(species) == @is_lookalike(species) }
  claim result.map(species => Int(species)) == @all_lookalikes()
  claim result.all_distinct(species => species)

  var found = List<Size>()
  for species in 0..@guide.species.size {
    if species != @hidden and @evidence_against(species) is none { found.push(species) }
  }

  found
}

fn Round.observation_of(self, feature: Size) -> Observation {
  Observation { feature, form: @forms[feature] }
}

// Returns how many of these species a look at each feature would rule out.
fn Round.strengths(self, species: [Size]) -> List<Int> {
  proved require species.map(each => Int(each)) == @all_lookalikes()
  claim result.size == @forms.size
  claim every feature, strength in result { strength == @strength(feature) }

  List.filled_by(@forms.size, feature => {
    seen = @observation_of(feature)
    species.count(each => seen.rules_out(@guide.species[each]))
  })
}

// Where several features would do, this picks the strongest, since that's the one to learn.
fn Round.separator(self, species: Size, strengths: [Int]) -> Separator {
  require species < @guide.species.size
  proved require strengths.size == @forms.size
  proved require every feature, strength in strengths { strength == @strength(feature) }
  claim @is_sound(result, species)
  claim @is_most_useful(result, species)
  claim (result is :this_season(_)) == @can_tell_from(species)

  var now: Size? = none, later: Size? = none
  for at, feature in @guide.features {
    invariant every other in 0..at {
      if @differs_in(species, other) {
        best = if @guide.features[other].seasons.has(@season) { now } else { later }
        best is some(held) and held < at and @is_preferred(held, other)
      }
    }

    if not @observation_of(at).rules_out(@guide.species[species]) { continue }
    if feature.is_visible_in(@season) {
      now = stronger(now, at, strengths)
    } else {
      later = stronger(later, at, strengths)
    }
  }

  if now is some(feature) { return :this_season(@observation_of(feature)) }
  if later is some(feature) { return :other_season(@observation_of(feature)) }
  :nothing
}

fn stronger(best: Size?, feature: Size, strengths: [Int]) -> Size {
  if best is some(held) and strengths[held] >= strengths[feature] { held } else { feature }
}

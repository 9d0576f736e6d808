import ./guide_csv
import ./helpers/samples {
  ash, bark, beech, buds, elm, english_oak, leaf_edge, sessile_oak, small_guide,
}

fn round_with(hidden: Size, season: Season, looks: [Size] = [], seed: Int = 0) -> Round {
  var rng = random.new(seed)
  var round = Round.new(small_guide(), season, hidden, edit rng)
  for feature in looks { _ = round.inspect(feature) }
  round
}

fn still_possible(round: Round) -> List<Int> {
  [ash, english_oak, sessile_oak, beech, elm].filter(at => round.evidence_against(at) is none)
}

test "nothing is ruled out before the first look" {
  expect still_possible(round_with(beech, :winter)).size == 5
}

test "a look rules out only the species that can't have what was seen" {
  expect still_possible(round_with(beech, :winter, [bark])) == [ash, beech, elm]
  expect still_possible(round_with(english_oak, :winter, [bark]))
    == [ash, english_oak, sessile_oak, elm]
}

test "a feature with no data on the hidden tree rules out nothing" {
  var round = round_with(elm, :winter)
  expect round.inspect(bark) == :seen(Observation { feature: bark, form: none })
  expect still_possible(round).size == 5
}

test "a feature that's out of season isn't seen" {
  var round = round_with(ash, :winter)
  expect round.inspect(leaf_edge) == :out_of_season
  expect round.observations.is_empty()
}

test "a second look shows the same, and isn't noted twice" {
  var round = round_with(ash, :winter, seed: each(0..10))
  first = round.inspect(bark)
  _ = round.inspect(buds)
  expect round.inspect(bark) == first and round.observations.size == 2
}

test "trees of one species vary" {
  barks =
    Set.of(List.filled_by(20, seed => round_with(ash, :winter, seed: seed).forms[bark] else ""))
  expect barks == Set.of(["smooth", "ridged"])
}

test "every form of a species comes up, however many it has" {
  forms = List.filled_by(each(1..=6), at => "form {at}")
  trees = Frozen.of(guide_csv.read("tree,bark\nAsh,{forms.join("/")}"))
  var rng = random.new(0)
  grown = List.filled_by(100, _ => Round.new(trees, :winter, 0, edit rng).forms[0] else "")
  expect Set.of(grown) == Set.of(forms)
}

fn seen(feature: Size, form: Str) -> Observation { Observation { feature, form } }

test "a name with every lookalike excluded is an identification" {
  verdict = round_with(beech, :winter, [buds]).name(beech)
  expect verdict.outcome == :identified and verdict.lookalikes.is_empty()
}

test "a right name on too little evidence is a guess, and its lookalikes are shown" {
  verdict = round_with(beech, :winter, [bark]).name(beech)
  expect verdict.outcome == :guessed
  expect verdict.lookalikes == [
    Lookalike { species: ash, separator: :this_season(seen(buds, "pointed")) },
    Lookalike { species: elm, separator: :this_season(seen(buds, "pointed")) },
  ]
}

test "the separator is the look that excludes the most lookalikes" {
  // The bark would exclude the oaks too, but the buds exclude everything.
  verdict = round_with(beech, :winter).name(beech)
  expect verdict.lookalikes.size == 4
  expect verdict.lookalikes.all(each => each.separator == :this_season(seen(buds, "pointed")))
}

test "of two separators that are as useful, the earlier column is given" {
  trees = Frozen.of(guide_csv.read("tree,a,b\n(seasons),winter,winter\nAsh,x,y\nElm,z,z"))
  var rng = random.new(0)
  (season, expected) = each(
    (Season.winter, Separator.this_season(seen(0, "x"))),
    (Season.summer, Separator.other_season(seen(0, "x"))),
  )
  expect Round.new(trees, season, 0, edit rng).name(0).lookalikes[0].separator == expected
}

test "either oak is accepted in winter, but not in summer" {
  in_winter = round_with(english_oak, :winter, [buds]).name(each(english_oak, sessile_oak))
  expect in_winter.outcome == :identified
  expect in_winter.lookalikes
    == [Lookalike { species: sessile_oak, separator: :other_season(seen(leaf_edge, "lobed")) }]
  expect round_with(english_oak, :summer, [bark]).name(sessile_oak).outcome == :mistaken
}

test "a wrong name comes with the observation that had ruled it out" {
  verdict = round_with(beech, :winter, [bark]).name(english_oak)
  expect verdict.outcome == :mistaken and verdict.overlooked == seen(bark, "smooth")
  expect round_with(beech, :winter, [bark]).name(ash).overlooked is none
}

test "the overlooked observation is the one that rules the name out, whenever it was made" {
  // An ash can have smooth bark, so only the buds tell against it.
  (first, second) = each((bark, buds), (buds, bark))
  expect round_with(beech, :winter, [first, second]).name(ash).overlooked == seen(buds, "pointed")
}

test "a species that overlaps is accepted only if this tree is in the overlap" {
  round = round_with(ash, :spring, [bark], seed: each(0..10))
  expect (round.name(beech).outcome == :identified) == (round.forms[bark] == "smooth")
}

test "missing data can leave a name acceptable" {
  expect round_with(beech, :spring, [bark]).name(elm).outcome == :identified
  expect round_with(elm, :spring).name(beech).outcome == :identified
}

test "an identification needs no look that the learner couldn't take" (seed: u8) {
  trees = Frozen.of(guide_csv.read(guide_csv.built_in))
  var rng = random.new(seed)
  hidden = rng.below(trees.species.size)
  var round = Round.new(trees, Season.all[rng.below(4)], hidden, edit rng)

  // Taking the looks that a verdict suggests is enough to settle it.
  for lookalike in round.name(hidden).lookalikes {
    if lookalike.separator is :this_season(look) {
      expect round.inspect(look.feature) == :seen(look)
    }
  }

  expect round.name(hidden).outcome == :identified
}

test "a gap is known once every tree that could have given the notes has it" {
  trees = guide_csv.read("""
    species,bark,buds,scent
    Ash,smooth / ridged,?,?
    Elm,ridged / scaly,brown,?
    Lime,?,red,?
    """)
  var finder = GapFinder.new(Frozen.of(trees))
  expect finder.known_gaps() == [false, false, true]

  (form, gaps): (Text?, List<Bool>) = each(
    ("smooth", [false, true, true]),  // The lime isn't ruled out, but it would have shown no bark.
    ("ridged", [false, false, true]),
    ("scaly", [false, false, true]),
    (none, [true, false, true]),
  )
  finder.note(Observation { feature: bark, form })
  expect finder.known_gaps() == gaps
}

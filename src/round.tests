import ./samples { ash, bark, beech, buds, elm, english_oak, leaf_edge, sessile_oak, small_guide }

fn round_with(hidden: Size, season: Season, looks: [Size] = [], seed: Int = 0) -> Round {
  var rng = random.new(seed)
  var round = Round.new(small_guide(), season, hidden, edit rng)
  for feature in looks { _ = round.inspect(feature) }
  round
}

fn still_possible(round: Round) -> List<Int> {
  [ash, english_oak, sessile_oak, beech, elm].filter(at => round.evidence_against(at) is none)
}

test "nothing is ruled out before the first look" {
  expect still_possible(round_with(beech, :winter)).size == 5
}

test "a look rules out only the species that can't have what was seen" {
  expect still_possible(round_with(beech, :winter, [bark])) == [ash, beech, elm]
  expect still_possible(round_with(english_oak, :winter, [bark]))
    == [ash, english_oak, sessile_oak, elm]
}

test "a feature with no data on the hidden tree rules out nothing" {
  var round = round_with(elm, :winter)
  expect round.inspect(bark) == :seen(Observation { feature: bark, form: none })
  expect still_possible(round).size == 5
}

test "a feature that's out of season isn't seen" {
  var round = round_with(ash, :winter)
  expect round.inspect(leaf_edge) == :out_of_season
  expect round.observations.is_empty()
}

test "a second look shows the same, and isn't noted twice" {
  var round = round_with(ash, :winter, seed: each(0..10))
  first = round.inspect(bark)
  _ = round.inspect(buds)
  expect round.inspect(bark) == first and round.observations.size == 2
}

test "trees of one species vary" {
  barks =
    Set.of(List.filled_by(20, seed => round_with(ash, :winter, seed: seed).forms[bark] else ""))
  expect barks == Set.of(["smooth", "ridged"])
}

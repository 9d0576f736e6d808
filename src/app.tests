import ./round { Observation }
import ./helpers/quiz { enter, peek_at_species }
import ./helpers/samples { app_with, ash, beech, buds, leaf_edge, small_guide }

test "a feature is inspected, if it's in season" {
  var app = app_with(beech, :winter)
  enter(edit app, "bud")
  expect app.reply == :looked(buds, :seen(Observation { feature: buds, form: "pointed" }))
  enter(edit app, "leaf edge")
  expect app.reply == :looked(leaf_edge, :out_of_season) and app.typed.is_empty()
}

test "a line that isn't understood costs nothing" {
  var app = app_with(beech, :winter)
  enter(edit app, each("", "roots", "oak"))
  expect app.feedback is none and app.round.observations.is_empty()
}

test "a hint changes neither this tree, nor the notes, nor the trees to come" (seed: u8) {
  var asking = App.new(small_guide(), none, seed), silent = App.new(small_guide(), none, seed)
  for _ in 0..3 {
    for line in ["?", "bark", "hint"] { enter(edit asking, line) }
    enter(edit silent, "bark")
    expect asking.round == silent.round
    asking.next_tree()
    silent.next_tree()
  }
}

test "part of a species' name is filled in, and a second Enter names it" {
  var app = app_with(beech, :winter)
  enter(edit app, "bee")
  expect app.typed == "Beech" and app.feedback is none
  app.submit()
  expect app.feedback?.verdict.outcome == :guessed
}

test "a tree is scored once, and the next starts afresh" {
  var app = app_with(beech, :winter)
  for line in ["buds", "ash", "beech"] { enter(edit app, line) }
  expect app.outcomes == [:mistaken]
  app.next_tree()
  expect app.feedback is none and app.round.observations.is_empty() and app.tally(:mistaken) == 1
}

test "every species is dealt, in every season that's allowed" {
  fixed: Season? = each(none, Season.autumn)
  var app = App.new(small_guide(), fixed, 1), dealt = Set<(Size, Season)>()
  for _ in 0..200 {
    _ = dealt.add((peek_at_species(app.round), app.round.season))
    expect fixed is none or app.round.season == fixed
    app.next_tree()
  }

  expect dealt.size == if fixed is none { 20 } else { 5 }
}

test "each tree is drawn evenly, whatever the last one was" {
  var app = App.new(small_guide(), none, 1)
  var pairs = Map<(Size, Size), Int>(), seasons = Map<Season, Int>(), ash_barks = Map<Text, Int>()
  for _ in 0..5000 {
    last = peek_at_species(app.round)
    app.next_tree()
    hidden = peek_at_species(app.round)
    pairs.increment((last, hidden))
    seasons.increment(app.round.season)
    enter(edit app, "bark")
    if hidden == ash and app.reply is :looked(_, :seen(seen)) {
      ash_barks.increment(seen.form else "")
    }
  }

  // Each margin is about four standard deviations.
  expect pairs.size == 25 and pairs.all((_, count) => (count - 200).abs() <= 55)
  expect seasons.size == 4 and seasons.all((_, count) => (count - 1250).abs() <= 120)
  expect ash_barks.size == 2 and ash_barks.all((_, count) => (count - 500).abs() <= 85)
}

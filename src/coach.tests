import random
import ./guide_csv
import ./helpers/samples { bark, beech, buds, leaf_edge, small_guide }

fn best_first_look(trees: Guide, season: Season) -> FirstLook? {
  Coach.new(Frozen.of(trees), season).best_first_look()
}

test "the best first look depends on the season" {
  // The buds leave both oaks for either oak, and one species for each of the other three.
  expect best_first_look(small_guide(), :winter) == FirstLook { feature: buds, average_left: 1.4 }

  // Smooth bark leaves 3 and ridged 4, so the ash leaves 3.5. The elm's lack of data leaves all 5.
  expect best_first_look(small_guide(), :spring) == FirstLook { feature: bark, average_left: 3.9 }
}

test "of two first looks that are as good, the earlier column is given" {
  // The columns have the same cells in opposite orders, and a sum of floats tells those apart.
  (first, last) = each(("x", "x/y/z"), ("x/y/z", "x"))
  trees = guide_csv.read(
    "tree,a,b\nAsh,{first},{last}\nElm,x/y/z,x/y/z\nOak,x/y/z,x/y/z\nYew,{last},{first}"
  )
  expect best_first_look(trees, :winter) == FirstLook { feature: 0, average_left: 3.5 }
}

// Returns a table whose second column leaves fewer species than its first, by about 1 in 10^19.
// Each pair of species has a prime number of forms, and shares a few of them in one column. The
// shares are chosen so that their fractions all but cancel out.
fn near_tie() -> Guide {
  pairs = [
    (2, -1),
    (3, -2),
    (5, -2),
    (7, -5),
    (11, -2),
    (13, -8),
    (17, 3),
    (19, 2),
    (23, 11),
    (29, 1),
    (31, 14),
    (37, 20),
    (41, 4),
    (43, 12),
    (47, 43),
  ]
  var text = "tree,a,b"
  for (size, share) in pairs {
    for twin in ["x", "y"] {
      cells = [share, -share].map(shared => {
        List
          .filled_by(size, at => if at < shared { "{size} {at}" } else { "{size} {at} {twin}" })
          .join("/")
      })

      text.add("\nkind {size} {twin},{cells.join(",")}")
    }
  }

  guide_csv.read(text)
}

test "averages that round to the same float aren't a tie" {
  trees = near_tie()
  odds = Odds.new(trees)
  expect odds.average_left(every_species(trees), 0) == odds.average_left(every_species(trees), 1)
  expect best_first_look(trees, :winter)?.feature == 1
}

test "there's no first look if nothing is in season" {
  expect best_first_look(guide_csv.read("tree,buds\n(seasons),winter\nAsh,black"), :summer) is none
}

test "a hint weighs only the species that the notes allow, and the features that are left" {
  trees = small_guide()
  expect hint(trees, :winter, []) == Hint { fitting: 5, feature: buds }

  // Only the leaf edge tells the oaks apart.
  clustered = Observation { feature: buds, form: "clustered" }
  expect hint(trees, :winter, [clustered]) == Hint { fitting: 2, feature: none }

  // The bark varies among those that are left, but it has been seen.
  smooth = Observation { feature: bark, form: "smooth" }
  expect hint(trees, :spring, [smooth]) == Hint { fitting: 3, feature: none }
  expect hint(trees, :summer, [smooth]) == Hint { fitting: 3, feature: leaf_edge }
}

test "a look is useless if the species with data have the same forms, in any order" {
  (elm, feature): (Str, Size?) = each(("y/x", none), ("?", none), ("x", 0), ("x/y/z", 0))
  trees = Frozen.of(guide_csv.read("tree,bark\nYew,?\nAsh,x/y\nElm,{elm}"))
  expect hint(trees, :winter, []) == Hint { fitting: 3, feature }
}

test "each look is credited with the species that it left" {
  var rng = random.new(0)
  var round = Round.new(small_guide(), :winter, beech, edit rng)
  for feature in [bark, buds] { _ = round.inspect(feature) }
  expect review(round).looks.map(((step, _)) => step.left) == [3, 1]
}

// Each bit is one of three forms. With none set, the data is missing.
type FormBits = Int where 0 <= it < 8
type Rows = List<[FormBits; 3]> where 1 <= it.size <= 8

fn forms_in(bits: FormBits) -> List<Int> { [1, 2, 4].filter(form => (bits & form) != 0) }

// Tries each tree in turn. It counts in sixths, which one, two or three forms share evenly.
fn sixths_left(rows: Rows, column: Size) -> Int {
  rows.sum(tree => {
    forms = forms_in(tree[column])
    if forms.is_empty() { return 6 * rows.size }
    forms.sum(form => {
      6 / forms.size * rows.count(other => other[column] == 0 or (other[column] & form) != 0)
    })
  })
}

test "the best first look is the one that trying every tree finds" (rows: Rows) {
  var text = "tree,a,b,c"
  for at, row in rows {
    cells = row.map(bits => {
      if bits == 0 { "?" } else { forms_in(bits).map(form => "form {form}").join("/") }
    })

    text.add("\nkind {at},{cells.join(",")}")
  }

  totals = List.filled_by(3, column => sixths_left(rows, column))
  best = totals.find_min_by(total => total) else panic("there are three")
  expect best_first_look(guide_csv.read(text), :winter)
    == FirstLook { feature: best, average_left: F64(totals[best]) / F64(6 * rows.size) }
}

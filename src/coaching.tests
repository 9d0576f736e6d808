// Checks the coaching on generated tables against a slow model, which is written from the rules'
// words and shares no code with the coach.
import ./app { App }
import ./coach { Hint, Mark }
import ./guide_csv
import ./helpers/quiz { enter }

const feature_count = 5

// Each bit is one of three forms. With none set, the data is missing.
type FormBits = Int where 0 <= it < 8
type Rows = List<[FormBits; feature_count]> where 1 <= it.size <= 10
type Column = Int where 0 <= it < feature_count
type Looks = List<Column> where it.size <= 6

// A table, and the seed for a tree in winter.
data Plan { rows: Rows, out_of_season: Column?, seed: u8 }

// `form` is a bit, or 0 if the tree has no data.
data Note { feature: Size, form: Int }

fn forms_in(bits: FormBits) -> List<Int> { [1, 2, 4].filter(form => (bits & form) != 0) }

fn Plan.quiz(self) -> App {
  seasons = List.filled_by(feature_count, at => if @out_of_season == at { "summer" } else { "all" })
  var text = "tree," + List.filled_by(feature_count, at => "part {at}").join(",")
  text.add("\n(seasons),{seasons.join(",")}")
  for at, row in @rows {
    // Every other species lists its forms backward.
    cells = row
      .map(bits => if bits == 0 { ["?"] } else { forms_in(bits).map(form => "{form}") })
      .map(forms => (if at % 2 == 0 { forms } else { forms.reversed() }).join("/"))
    text.add("\nkind {at},{cells.join(",")}")
  }

  App.new(Frozen.of(guide_csv.read(text)), :winter, @seed)
}

fn Plan.fitting(self, notes: [Note]) -> List<Int> {
  List.filled_by(@rows.size, at => at).filter(at => notes.all(note => {
    bits = @rows[at][note.feature]
    note.form == 0 or bits == 0 or (bits & note.form) != 0
  }))
}

// Returns how many species the look would leave, for each of six equally likely trees of each
// species that fits. One, two or three forms share six trees evenly.
fn Plan.outcomes(self, notes: [Note], feature: Size) -> List<Int> {
  @fitting(notes).flat_map(species => List.filled_by(6, tree => {
    forms = forms_in(@rows[species][feature])
    form = if forms.is_empty() { 0 } else { forms[tree % forms.size] }
    @fitting(notes + [Note { feature, form }]).size
  }))
}

// Whether every tree that would have shown just what's in the notes has no data for the feature.
fn Plan.says_no_data(self, notes: [Note], feature: Size) -> Bool {
  @rows.all(
    row => row[feature] == 0 or notes.any(note => {
      if note.form == 0 { row[note.feature] != 0 } else { (row[note.feature] & note.form) == 0 }
    })
  )
}

fn Plan.is_useless(self, notes: [Note], feature: Size) -> Bool {
  @says_no_data(notes, feature)
    or @outcomes(notes, feature).all(left => left == @fitting(notes).size)
}

fn Plan.best_next(self, notes: [Note]) -> Size? {
  var best: Size? = none
  for at in 0..feature_count {
    if @out_of_season == at or notes.any(note => note.feature == at) { continue }
    if @is_useless(notes, at) { continue }
    if best is some(held) and @outcomes(notes, held).sum() <= @outcomes(notes, at).sum() {
      continue
    }

    best = at
  }

  best
}

fn Plan.mark(self, notes: [Note], feature: Size) -> Mark {
  if @is_useless(notes, feature) { return :wasted }
  best = @best_next(notes) else panic("this look isn't useless")
  if @outcomes(notes, feature).sum() == @outcomes(notes, best).sum() {
    :best
  } else {
    :better(best)
  }
}

fn App.notes(self) -> List<Note> {
  @round.observations.map(seen => Note {
    feature: seen.feature,
    form: if seen.form is some(bit) { bit.to_int() else panic("it's a number") } else { 0 },
  })
}

fn App.ask(edit self) -> Hint {
  enter(edit self, "?")
  :hint(hint) = @reply else panic("it wasn't taken as a hint")
  hint
}

test "each hint is the one that trying every tree finds" (plan: Plan, looks: Looks) {
  var app = plan.quiz()
  for at in 0..=looks.size {
    if at > 0 { enter(edit app, "part {looks[at - 1]}") }
    notes = app.notes()
    expect app.ask() == Hint { fitting: plan.fitting(notes).size, feature: plan.best_next(notes) }
  }
}

test "after any looks, the hints lead to where any name that fits is identified" (
  plan: Plan,
  looks: Looks,
) {
  var app = plan.quiz()
  for feature in looks { enter(edit app, "part {feature}") }
  while app.ask().feature is some(feature) {
    before = app.round.observations.size
    enter(edit app, "part {feature}")
    expect app.round.observations.size == before + 1
  }

  for species in plan.fitting(app.notes()) {
    var answered = copy app
    enter(edit answered, "kind {species}")
    expect answered.feedback?.verdict.outcome == :identified
  }
}

test "each look is marked by the notes that came before it" (plan: Plan, looks: Looks) {
  var app = plan.quiz()
  for feature in looks { enter(edit app, "part {feature}") }
  enter(edit app, "kind 0")
  review = app.feedback?.review else panic("the tree was named")
  notes = app.notes()
  expect review.looks.map(((step, _)) => step.seen) == app.round.observations
  for at, (step, mark) in review.looks {
    expect mark == plan.mark(notes[..at], notes[at].feature)
    expect step.left == plan.fitting(notes[..at + 1]).size
  }
}

test "the coach's route is what following the hints takes on this very tree" (
  plan: Plan,
  looks: Looks,
  named: u8,
) {
  var followed = plan.quiz()
  while plan.best_next(followed.notes()) is some(feature) { enter(edit followed, "part {feature}") }

  // Her own looks and her answer make no difference to it.
  var app = plan.quiz()
  for feature in looks { enter(edit app, "part {feature}") }
  enter(edit app, "kind {named % plan.rows.size}")
  review = app.feedback?.review else panic("the tree was named")
  expect review.route.map(step => step.seen) == followed.round.observations
  for at, step in review.route {
    expect step.left == plan.fitting(followed.notes()[..at + 1]).size
  }
}

// What she does with one tree: some looks, perhaps a hint, and a name.
data Turn { looks: Looks, has_hint: Bool, named: u8 }
type Turns = List<Turn> where it.size <= 4

test "the score counts the trees identified with no hint, in no more looks than par" (
  plan: Plan,
  turns: Turns,
) {
  var app = plan.quiz(), on_par = 0
  for turn in turns {
    var followed = copy app
    while plan.best_next(followed.notes()) is some(feature) {
      enter(edit followed, "part {feature}")
    }

    if turn.has_hint { enter(edit app, "?") }
    for feature in turn.looks { enter(edit app, "part {feature}") }
    enter(edit app, "kind {turn.named % plan.rows.size}")

    took = Set.of(turn.looks.filter(feature => plan.out_of_season != feature)).size
    if app.feedback?.verdict.outcome == :identified
        and not turn.has_hint
        and took <= followed.notes().size {
      on_par += 1
    }

    expect app.trees_on_par == on_par
    app.next_tree()
  }
}

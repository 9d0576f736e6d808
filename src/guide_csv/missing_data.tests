import random { Rng }
import ../helpers/writing { one_of, refusal, ways_to_say_missing }
import ../wording { folded }
import ./cells { cell_of, commas_and_semicolons, read_cell }

test "a blank or a question mark is missing data" {
  expect cell_of(each("", " ", "?", " ? ", "/")) == :missing
}

test "the usual ways to say that data is missing aren't taken as forms" {
  expect cell_of(each("-", "—", "N/A", "NA", "No data", "unknown")) == :missing
  expect cell_of("none") == :one_of(["none"]) and cell_of("missing") == :one_of(["missing"])
}

test "missing data is still missing beside a stray slash" {
  word = each(ways_to_say_missing)
  expect cell_of(each("{word}", "{word}/", "/ {word}")) == :missing
}

test "missing data is still missing in other punctuation" {
  expect cell_of(each("(unknown)", "Unknown.", "(n/a)", "N.A", "no-data", "---", "...", "\u{2212}"))
    == :missing
}

test "a cell that mixes forms with missing data is refused" {
  word = each(ways_to_say_missing)
  cell = each("smooth / {word}", "{word} or smooth", "smooth/{word}/scaly")
  quoted = cell.words().list().join(" ")
  expect refusal("tree,bark\nAsh,{cell}")
    == "line 2: \"{quoted}\" mixes forms with missing data. For missing data, write ? alone"
}

// Returns up to two of Unicode's punctuation marks, which are often ASCII.
fn some_marks(edit rng: Rng) -> Text {
  ranges = unicode.property_ranges("Punctuation") else panic("it's a category")
  List
    .filled_by(rng.below(3), _ => {
      choices = if rng.below(2) == 0 { 8 } else { ranges.size / 2 }
      "{Char(u32(ranges[2 * rng.below(choices)]))}"
    })
    .join("")
}

test "punctuation never turns missing data into a form, or a form into missing data" (seed: Int) {
  var rng = random.new(seed)
  (start, middle, end) = (some_marks(edit rng), some_marks(edit rng), some_marks(edit rng))
  for word in [
    "",
    "unknown",
    "N{middle}A",
    "no {middle}data",
    "not {middle}known",
    "Not {middle}recorded",
  ] {
    expect read_cell("{start}{word}{end}") == :missing
  }

  for word in ["unknown", "n/a", "no data", "not known", "not recorded"] {
    for (open, close) in [(" / ", ""), (" or ", ""), (", ", ""), ("; ", ""), (" (", ")")] {
      expect read_cell("smooth{open}{start}{word}{end}{close}") fails :doubtful_form(_)
    }
  }

  for form in ["smooth", "5", "+", "木"] {
    cell = "{start}{form}{end}"
    if cell.contains("?") or cell.contains("？") {
      expect read_cell(cell) fails :doubtful_form(_)
    } else if commas_and_semicolons.any(mark => cell.contains(mark)) {
      expect read_cell(cell) fails :joined_forms(_)
    } else {
      expect read_cell(cell) == :one_of([folded(cell)])
    }
  }
}

// Returns what might stand between two words. An apostrophe alone would make them one.
fn some_gap(edit rng: Rng) -> Text {
  gap = some_marks(edit rng) + one_of(["", " ", " - ", "\n", "=", " → ", " or "], edit rng)
  if gap.chars.all(char => char is '\'' | '’') { gap + " " } else { gap }
}

test "missing data is never read as a form, whatever is said beside it" (seed: Int) {
  var rng = random.new(seed)
  (before, after) = each((0, 1), (1, 0), (2, 2))
  remarks: List<Str> = ["evergreen", "yet", "a", "not", "5", "żółty", "木"]
  for phrase in ["n/a", "N / A", "n.a.", "Unknown", "not known", "NOT RECORDED", "no-data", "？"] {
    var cell = ""
    for _ in 0..before { cell.add("{one_of(remarks, edit rng)}{some_gap(edit rng)}") }
    cell.add(phrase)
    for _ in 0..after { cell.add("{some_gap(edit rng)}{one_of(remarks, edit rng)}") }
    expect read_cell(cell) fails :doubtful_form(_)
  }
}

test "NA is missing data where it's set off from a remark" {
  cell = each("NA - evergreen", "NA: evergreen", "yellow [NA]", "yellow (na)", "yellow—NA")
  expect read_cell(cell) fails :doubtful_form(_)
}

test "missing data is noticed when it's cut in two, even with an NA between the halves" {
  cell =
    each("un known yet", "smooth / no / data", "yellow: n.o / d.a.t.a", "not NA known", "n na a")
  expect read_cell(cell) fails :doubtful_form(_)
}

test "words that only have the letters of missing data in them are forms" {
  words: List<Str> = [
    "green", "a dull", "knot", "known", "piano", "data", "unknowns", "na spodzie", "na-rich",
    "n'a pas",
  ]
  forms: List<Text> = ["{each(words)} {each(words)}", each(words)]
  expect cell_of(forms.join("/")) == :one_of(forms)
}

test "a form may contain part of the words for missing data, but not all of them" {
  expect cell_of("green/a few long points/blue-grey/narrow")
    == :one_of(["green", "a few long points", "blue-grey", "narrow"])
  expect cell_of("not hairy/known to peel") == :one_of(["not hairy", "known to peel"])
  expect read_cell("not hairy/not known to peel") fails :doubtful_form(_)
}

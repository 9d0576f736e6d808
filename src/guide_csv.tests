import random { Rng }
import ./helpers/writing { one_of, plain_joints, refusal, ways_to_say_missing }

fn cell_of(text: Str) -> Cell {
  read("tree,bark,buds\nAsh,{text},black\n").species[0].cells[0]
}

test "a table gives features, seasons, tips and species" {
  table_text = """
    species,bark / trunk,buds
    (Seasons),all,"Winter, autumn"
    (tip),,Look closely.
    Rowan / Mountain ash,smooth,?
    """
  expect read(table_text) == Guide {
    features: [
      Feature { names: ["bark", "trunk"], seasons: [:spring, :summer, :autumn, :winter] },
      Feature { names: ["buds"], seasons: [:autumn, :winter], tip: "Look closely." },
    ],
    species: [Species { names: ["Rowan", "Mountain ash"], cells: [:one_of(["smooth"]), :missing] }],
  }
}

test "case, spacing and repeats don't make a new form" {
  cell =
    each("pale grey/scaly", " Pale  Grey / SCALY ", "pale grey or scaly", "pale grey/scaly/Scaly/")
  expect cell_of(cell) == :one_of(["pale grey", "scaly"])
}

test "a blank or a question mark is missing data" {
  expect cell_of(each("", " ", "?", " ? ", "/")) == :missing
}

test "the usual ways to say that data is missing aren't taken as forms" {
  expect cell_of(each("-", "—", "N/A", "NA", "No data", "unknown")) == :missing
  expect cell_of("none") == :one_of(["none"]) and cell_of("missing") == :one_of(["missing"])
}

test "missing data is still missing beside a stray slash" {
  word = each(ways_to_say_missing)
  expect cell_of(each("{word}", "{word}/", "/ {word}")) == :missing
}

test "missing data is still missing in other punctuation" {
  expect cell_of(each("(unknown)", "Unknown.", "(n/a)", "N.A", "no-data", "---", "...", "\u{2212}"))
    == :missing
}

test "a cell that mixes forms with missing data is refused" {
  word = each(ways_to_say_missing)
  cell = each("smooth / {word}", "{word} or smooth", "smooth/{word}/scaly")
  quoted = cell.words().list().join(" ")
  expect refusal("tree,bark\nAsh,{cell}")
    == "line 2: \"{quoted}\" mixes forms with missing data. For missing data, write ? alone"
}

// Returns up to two of Unicode's punctuation marks, which are often ASCII.
fn some_marks(edit rng: Rng) -> Text {
  ranges = unicode.property_ranges("Punctuation") else panic("it's a category")
  List
    .filled_by(rng.below(3), _ => {
      choices = if rng.below(2) == 0 { 8 } else { ranges.size / 2 }
      "{Char(u32(ranges[2 * rng.below(choices)]))}"
    })
    .join("")
}

test "punctuation never turns missing data into a form, or a form into missing data" (seed: Int) {
  var rng = random.new(seed)
  (start, middle, end) = (some_marks(edit rng), some_marks(edit rng), some_marks(edit rng))
  for word in [
    "",
    "unknown",
    "N{middle}A",
    "no {middle}data",
    "not {middle}known",
    "Not {middle}recorded",
  ] {
    expect read_cell("{start}{word}{end}") == :missing
  }

  for word in ["unknown", "n/a", "no data", "not known", "not recorded"] {
    for (open, close) in [(" / ", ""), (" or ", ""), (", ", ""), ("; ", ""), (" (", ")")] {
      expect read_cell("smooth{open}{start}{word}{end}{close}") fails :doubtful_form(_)
    }
  }

  for form in ["smooth", "5", "+", "木"] {
    cell = "{start}{form}{end}"
    if cell.contains("?") or cell.contains("？") {
      expect read_cell(cell) fails :doubtful_form(_)
    } else if commas_and_semicolons.any(mark => cell.contains(mark)) {
      expect read_cell(cell) fails :joined_forms(_)
    } else {
      expect read_cell(cell) == :one_of([folded(cell)])
    }
  }
}

// Returns what might stand between two words. An apostrophe alone would make them one.
fn some_gap(edit rng: Rng) -> Text {
  gap = some_marks(edit rng) + one_of(["", " ", " - ", "\n", "=", " → ", " or "], edit rng)
  if gap.chars.all(char => char is '\'' | '’') { gap + " " } else { gap }
}

test "missing data is never read as a form, whatever is said beside it" (seed: Int) {
  var rng = random.new(seed)
  (before, after) = each((0, 1), (1, 0), (2, 2))
  remarks: List<Str> = ["evergreen", "yet", "a", "not", "5", "żółty", "木"]
  for phrase in ["n/a", "N / A", "n.a.", "Unknown", "not known", "NOT RECORDED", "no-data", "？"] {
    var cell = ""
    for _ in 0..before { cell.add("{one_of(remarks, edit rng)}{some_gap(edit rng)}") }
    cell.add(phrase)
    for _ in 0..after { cell.add("{some_gap(edit rng)}{one_of(remarks, edit rng)}") }
    expect read_cell(cell) fails :doubtful_form(_)
  }
}

test "NA is missing data where it's set off from a remark" {
  cell = each("NA - evergreen", "NA: evergreen", "yellow [NA]", "yellow (na)", "yellow—NA")
  expect read_cell(cell) fails :doubtful_form(_)
}

test "missing data is noticed when it's cut in two, even with an NA between the halves" {
  cell =
    each("un known yet", "smooth / no / data", "yellow: n.o / d.a.t.a", "not NA known", "n na a")
  expect read_cell(cell) fails :doubtful_form(_)
}

test "words that only have the letters of missing data in them are forms" {
  words: List<Str> = [
    "green", "a dull", "knot", "known", "piano", "data", "unknowns", "na spodzie", "na-rich",
    "n'a pas",
  ]
  forms: List<Text> = ["{each(words)} {each(words)}", each(words)]
  expect cell_of(forms.join("/")) == :one_of(forms)
}

test "a form may contain part of the words for missing data, but not all of them" {
  expect cell_of("green/a few long points/blue-grey/narrow")
    == :one_of(["green", "a few long points", "blue-grey", "narrow"])
  expect cell_of("not hairy/known to peel") == :one_of(["not hairy", "known to peel"])
  expect read_cell("not hairy/not known to peel") fails :doubtful_form(_)
}

test "and/or separates forms" {
  expect cell_of("smooth and/or scaly") == :one_of(["smooth", "scaly"])
}

test "a list that can't be split for sure is refused" {
  cell = each(
    "either smooth or scaly",
    "smooth (or scaly)",
    "smooth (grey/brown)",
    "smooth and / or scaly",
  )
  expect refusal("tree,bark\nAsh,\"{cell}\"")
    == "line 2: it isn't clear which forms \"{cell}\" lists. Put just a / between them"
}

test "a form with a comma or a semicolon is refused, however it might be meant" {
  cell = each("smooth, scaly or ridged", "smooth, or scaly", "long, pointed", "smooth;", "1,5 cm")
  expect refusal("tree,bark\nAsh,\"{cell}\"")
    == "line 2: \"{cell}\" has a comma, a semicolon or a line break inside a form. "
      + "Put / between forms, or reword a single one"
}

// These are as several keyboards and programs write them.
const commas_and_semicolons: [Str] = [",", ";", "，", "、", "；", "،", "؛", "\u{37e}"]
const line_breaks: [Str] = ["\n", "\r\n", "\r", "\u{b}", "\u{c}", "\u{85}", "\u{2028}", "\u{2029}"]

const other_joints: [Str] = [", or ", "; or ", ", and/or ", " and / or ", "/or ", ", / ", " or or "]

type ListStyle = plain | either | commas | semicolons | aside
type Joints = List<u8> where 1 <= it.size <= 3

test "a list is read as just its forms, or else it's refused" (joints: Joints) {
  forms: List<Text> = ["smooth", "pale grey (when young)", "orange", "black and white"]
  all_joints = plain_joints + other_joints + commas_and_semicolons + line_breaks
  chosen = joints.map(joint => all_joints[joint % all_joints.size])
  style = each(ListStyle.all)
  var cell = if style == :either { "either smooth" } else { "smooth" }
  for at, joint in chosen {
    is_last = at == chosen.size - 1
    cell.add(match style {
      :commas if not is_last => ", {forms[at + 1]}"
      :semicolons if not is_last => "; {forms[at + 1]}"
      :aside if is_last => " ({joint.trim_prefix(" ")}{forms[at + 1]})"
      else => "{joint}{forms[at + 1]}"
    })
  }

  trees = read("tree,bark\nAsh,\"{cell}\"") catch _ {
    expect style != :plain or not chosen.all(joint => plain_joints.has(joint))
    return
  }

  expect trees.species[0].cells[0] == :one_of(copy forms[..=chosen.size])
}

type Gap = Int where 0 <= it <= 9

test "a line break is refused inside a form, and means nothing around one" (gaps: List<Gap>) {
  // The gaps are before each word, and after the last. Just two of them are inside a form.
  words = ["pale", "grey", "or", "smooth", "/", "scaly", "and/or", "ridged", "below", ""]
  line_break = each(line_breaks) + each("", " ", "\u{200b}")
  var cell = ""
  for at, word in words {
    cell.add((if gaps.has(at) { line_break } else { " " }) + word)
  }

  text = "tree,bark\nAsh,\"{cell}\""
  if gaps.has(1) or gaps.has(8) {
    expect refusal(text).ends_with("Put / between forms, or reword a single one")
  } else {
    expect read(text).species[0].cells[0]
      == :one_of(["pale grey", "smooth", "scaly", "ridged below"])
  }
}

test "names, headings, tips and seasons may have commas, semicolons and line breaks" {
  (mark, shown) = each((", ", ", "), ("; ", "; "), ("\n", " "))
  trees = read("""
    tree,"bark{mark}low",buds
    (seasons),"autumn{mark}winter",
    (tip),"Look{mark}touch",
    "Oak{mark}English",ridged,round
    """)
  expect trees.features[0]
    == Feature { names: ["bark{shown}low"], seasons: [:autumn, :winter], tip: "Look{shown}touch" }
  expect trees.species[0].names == ["Oak{shown}English"]
}

test "an accent is the same however it's encoded" {
  expect cell_of("Cafe\u{301} au lait") == cell_of("caf\u{e9} au lait")
}

test "a character that can't be seen isn't a form, or part of one" {
  expect cell_of("\u{200b}") == :missing
  expect cell_of(each("smooth\u{200b}", "smo\u{ad}oth", "\u{200e} smooth")) == cell_of("smooth")
}

test "a spreadsheet's export is read" {
  exported = "\u{feff}tree;bark\r\n;\r\nAsh;smooth\r\n"
  expect read(exported) == read("tree,bark\nAsh,smooth")
}

test "a row that isn't a species isn't taken for one" {
  expect refusal("tree,buds\nSeasons,winter\nAsh,black")
    == `line 2: "Seasons" should be written (seasons), (tip) or (forms), in round brackets`
  expect refusal("tree,buds\nAsh,black\ntree,buds\nElm,round")
    == "line 3: there's already a heading row. "
      + "Keep one heading row, at the top, or reword this row if it's a species"
}

type Written = List<Bool> where 1 <= it.size <= 4

test "a row is a species just when something is written beside its name" (
  written: Written,
  seed: Int,
) {
  var rng = random.new(seed)
  cells = written.map(is_written => if is_written {
    one_of(["?", "-", "unknown", "/", "smooth"], edit rng)
  } else {
    one_of(["", " ", "\"\"", "\"\n\"", "\u{a0}", "\u{200b}"], edit rng)
  })

  var lines: List<Text> = [
    "tree" + List.filled_by(cells.size, at => ",part {at}").join(""),
    "Ash" + ",smooth".repeat(cells.size),
  ]
  at = each(1, 2)
  lines.insert(at, "Limes,{cells.join(",")}")
  if written.has(true) {
    expect read(lines.join("\n")).species[at - 1].cells.map(cell => cell is :missing)
      == cells.map(cell => cell != "smooth")
  } else {
    expect refusal(lines.join("\n")).starts_with("line {at + 1}: \"Limes\" has only empty cells")
  }
}

test "a mistake is reported with its line" {
  expect refusal("") == "line 1: the table has no species"
  expect refusal("tree,bark\nAsh\n") == "line 2: this row has 1 cell, but the first row has 2"
  expect refusal("tree,bark\n\nAsh,a\nash!,b")
    == `line 4: "ash!" is already the name of a feature or a species`
  expect refusal("tree,bark\nAsh,\"smooth").starts_with("line 2: this isn't CSV")
}

test "each kind of mistake is refused" {
  (text, expected) = each(
    ("tree\nAsh", Mistake.no_features),
    ("tree,bark\n(seasons),all", Mistake.no_species),
    ("tree,bark\nAsh,grey,smooth", Mistake.wrong_width(3, 2)),
    ("tree,bark,\nAsh,a,b", Mistake.no_name(3)),
    ("tree,bark\n--,a", Mistake.no_name(1)),
    ("tree,bark\nBark,a", Mistake.name_taken("Bark")),
    ("tree,bark,buds / Bark\nAsh,a,b", Mistake.name_taken("Bark")),
    ("tree,bark\n(season),all", Mistake.unknown_row("(season)")),
    ("tree,bark\n(tip),a\n(tip),b", Mistake.repeated_row("(tip)")),
    (",bark\n,Bark", Mistake.second_headings),
    ("#,bark\n--,a", Mistake.no_name(1)),
    ("tree,bark\n(seasons),wintr", Mistake.unknown_season("wintr")),
    ("tree,bark\n(seasons),?", Mistake.unknown_season("?")),
    ("tree,bark\nAsh,smooth / ?", Mistake.doubtful_form("smooth / ?")),
    ("tree,bark\n(forms),a / ?", Mistake.doubtful_form("a / ?")),
    ("tree,bark\n(forms),\"a\nb\"", Mistake.joined_forms("a b")),
    ("tree,bark\n(forms),\nAsh,a\n(Forms),a", Mistake.repeated_row("(forms)")),
    ("tree,bark\n(forms),a / b\nAsh,b / c", Mistake.unlisted_form("c", "bark", ["a", "b"])),
  )
  _ = read(text) catch e {
    expect e.mistake == expected
    return
  }

  panic("it was accepted")
}

test "any text is read or refused, without a panic" (pieces: List<u8>, noise: Text) {
  parts = [
    ",",
    "\n",
    "\"",
    "/",
    "?",
    "(seasons)",
    "(tip)",
    "(forms)",
    "winter",
    "Ash",
    "é",
    noise[..],
  ]
  _ = refusal("tree,bark\n" + pieces.map(piece => parts[piece % parts.size]).join(""))
  _ = refusal(noise)
}

test "any bytes are read or refused, without a panic" (contents: List<u8>) {
  _ = decode(contents) catch e {
    expect (e.mistake is :not_utf8) == (contents.utf8() is none)
    expect 1 <= e.line <= contents.count(byte => byte == '\n') + 1
    return
  }
}

test "the built-in table is read" {
  trees = read(built_in)
  expect trees.species.size == 16 and trees.features.size == 10
}

test "the built-in table lists the forms of every feature, and that changes none of its trees" {
  trees = read(built_in)
  expect read(built_in.lines().filter(line => not line.starts_with("(forms)")).join("\n")) == trees
  for at, feature in trees.features {
    cells = List.filled_by(trees.features.size, each => if each == at { "slip" } else { "?" })
    expect refusal("{built_in}Yew,{cells.join(",")}")
      .starts_with("line 21: \"slip\" isn't one of the forms of {feature.name()}: ")
  }
}

import random
import ./helpers/writing { one_of, refusal }

test "a table gives features, seasons, tips and species" {
  table_text = """
    species,bark / trunk,buds
    (Seasons),all,"Winter, autumn"
    (tip),,Look closely.
    Rowan / Mountain ash,smooth,?
    """
  expect read(table_text) == Guide {
    features: [
      Feature { names: ["bark", "trunk"], seasons: [:spring, :summer, :autumn, :winter] },
      Feature { names: ["buds"], seasons: [:autumn, :winter], tip: "Look closely." },
    ],
    species: [Species { names: ["Rowan", "Mountain ash"], cells: [:one_of(["smooth"]), :missing] }],
  }
}

test "names, headings, tips and seasons may have commas, semicolons and line breaks" {
  (mark, shown) = each((", ", ", "), ("; ", "; "), ("\n", " "))
  trees = read("""
    tree,"bark{mark}low",buds
    (seasons),"autumn{mark}winter",
    (tip),"Look{mark}touch",
    "Oak{mark}English",ridged,round
    """)
  expect trees.features[0]
    == Feature { names: ["bark{shown}low"], seasons: [:autumn, :winter], tip: "Look{shown}touch" }
  expect trees.species[0].names == ["Oak{shown}English"]
}

test "a spreadsheet's export is read" {
  exported = "\u{feff}tree;bark\r\n;\r\nAsh;smooth\r\n"
  expect read(exported) == read("tree,bark\nAsh,smooth")
}

test "a row that isn't a species isn't taken for one" {
  expect refusal("tree,buds\nSeasons,winter\nAsh,black")
    == `line 2: "Seasons" should be written (seasons), (tip) or (forms), in round brackets`
  expect refusal("tree,buds\nAsh,black\ntree,buds\nElm,round")
    == "line 3: there's already a heading row. "
      + "Keep one heading row, at the top, or reword this row if it's a species"
}

type Written = List<Bool> where 1 <= it.size <= 4

test "a row is a species just when something is written beside its name" (
  written: Written,
  seed: Int,
) {
  var rng = random.new(seed)
  cells = written.map(is_written => if is_written {
    one_of(["?", "-", "unknown", "/", "smooth"], edit rng)
  } else {
    one_of(["", " ", "\"\"", "\"\n\"", "\u{a0}", "\u{200b}"], edit rng)
  })

  var lines: List<Text> = [
    "tree" + List.filled_by(cells.size, at => ",part {at}").join(""),
    "Ash" + ",smooth".repeat(cells.size),
  ]
  at = each(1, 2)
  lines.insert(at, "Limes,{cells.join(",")}")
  if written.has(true) {
    expect read(lines.join("\n")).species[at - 1].cells.map(cell => cell is :missing)
      == cells.map(cell => cell != "smooth")
  } else {
    expect refusal(lines.join("\n")).starts_with("line {at + 1}: \"Limes\" has only empty cells")
  }
}

test "a mistake is reported with its line" {
  expect refusal("") == "line 1: the table has no species"
  expect refusal("tree,bark\nAsh\n") == "line 2: this row has 1 cell, but the first row has 2"
  expect refusal("tree,bark\n\nAsh,a\nash!,b")
    == `line 4: "ash!" is already the name of a feature or a species`
  expect refusal("tree,bark\nAsh,\"smooth").starts_with("line 2: this isn't CSV")
}

test "each kind of mistake is refused" {
  (text, expected) = each(
    ("tree\nAsh", Mistake.no_features),
    ("tree,bark\n(seasons),all", Mistake.no_species),
    ("tree,bark\nAsh,grey,smooth", Mistake.wrong_width(3, 2)),
    ("tree,bark,\nAsh,a,b", Mistake.no_name(3)),
    ("tree,bark\n--,a", Mistake.no_name(1)),
    ("tree,bark\nBark,a", Mistake.name_taken("Bark")),
    ("tree,bark,buds / Bark\nAsh,a,b", Mistake.name_taken("Bark")),
    ("tree,bark\n(season),all", Mistake.unknown_row("(season)")),
    ("tree,bark\n(tip),a\n(tip),b", Mistake.repeated_row("(tip)")),
    (",bark\n,Bark", Mistake.second_headings),
    ("#,bark\n--,a", Mistake.no_name(1)),
    ("tree,bark\n(seasons),wintr", Mistake.unknown_season("wintr")),
    ("tree,bark\n(seasons),?", Mistake.unknown_season("?")),
    ("tree,bark\nAsh,smooth / ?", Mistake.doubtful_form("smooth / ?")),
    ("tree,bark\n(forms),a / ?", Mistake.doubtful_form("a / ?")),
    ("tree,bark\n(forms),\"a\nb\"", Mistake.joined_forms("a b")),
    ("tree,bark\n(forms),\nAsh,a\n(Forms),a", Mistake.repeated_row("(forms)")),
    ("tree,bark\n(forms),a / b\nAsh,b / c", Mistake.unlisted_form("c", "bark", ["a", "b"])),
  )
  _ = read(text) catch e {
    expect e.mistake == expected
    return
  }

  panic("it was accepted")
}

test "any text is read or refused, without a panic" (pieces: List<u8>, noise: Text) {
  parts = [
    ",",
    "\n",
    "\"",
    "/",
    "?",
    "(seasons)",
    "(tip)",
    "(forms)",
    "winter",
    "Ash",
    "é",
    noise[..],
  ]
  _ = refusal("tree,bark\n" + pieces.map(piece => parts[piece % parts.size]).join(""))
  _ = refusal(noise)
}

test "any bytes are read or refused, without a panic" (contents: List<u8>) {
  _ = decode(contents) catch e {
    expect (e.mistake is :not_utf8) == (contents.utf8() is none)
    expect 1 <= e.line <= contents.count(byte => byte == '\n') + 1
    return
  }
}

test "the built-in table is read" {
  trees = read(built_in)
  expect trees.species.size == 16 and trees.features.size == 10
}

test "the built-in table lists the forms of every feature, and that changes none of its trees" {
  trees = read(built_in)
  expect read(built_in.lines().filter(line => not line.starts_with("(forms)")).join("\n")) == trees
  for at, feature in trees.features {
    cells = List.filled_by(trees.features.size, each => if each == at { "slip" } else { "?" })
    expect refusal("{built_in}Yew,{cells.join(",")}")
      .starts_with("line 21: \"slip\" isn't one of the forms of {feature.name()}: ")
  }
}

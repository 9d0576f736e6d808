import ../guide { Feature }
import ../guide_csv { read }
import ../helpers/writing { refusal }
import ../phrases

test "a feature can be seen all year unless the table says otherwise" {
  expect read("tree,bark\n{each("", "(seasons),\n")}Ash,smooth").features[0].seasons.size == 4
}

test "a list of seasons is read in any order, however it's punctuated" {
  cell = each("autumn winter", "Winter/Autumn", "autumn & winter", "winter + autumn; winter")
  expect read("tree,buds\n(seasons),{cell}\nAsh,black").features[0].seasons == [:autumn, :winter]
}

test "a range of seasons or a doubtful one is refused, and not read as a list" {
  (cell, word) = each(
    ("spring-autumn", "spring-autumn"),
    ("spring – autumn", "–"),
    ("spring to autumn", "to"),
    ("autumn winter?", "winter?"),
    ("-winter", "-winter"),
  )
  expect refusal("tree,buds\n(seasons),{cell}\nAsh,black")
    == "line 2: \"{word}\" isn't spring, summer, autumn, winter or all"
}

fn with_seasons(cell: Str) -> Text { "tree,buds\n(seasons),\"{cell}\"\nAsh,black" }

test "any seasons are read back from the field guide's words for them" {
  bits = each(1..16)
  seasons = Season.all.filter(season => ((bits >> Int(season)) & 1) == 1)
  feature = Feature { names: ["buds"], seasons }
  expect read(with_seasons(phrases.when_visible(feature).trim_prefix("in "))).features == [feature]
}

test "a wording of the seasons is read just when it's all year or a plain list" {
  choices: List<Str> = ["", "All", "year", "and", "OR", "but", "spring", "Winter"]
  words = [each(choices), each(choices), each(choices), each("", "or", "Winter")].filter(
    word => not word.is_empty()
  )
  cell = words.join(" ")
  shape = words
    .map(word => match word {
      "spring" | "Winter" => "s"
      "and" | "OR" | "or" => "&"
      else => "x"
    })
    .join("")

  if cell is "" | "All" | "All year" {
    expect read(with_seasons(cell)).features[0].seasons == Season.all
  } else if shape is "s" | "ss" | "sss" | "ssss" | "s&s" | "s&ss" | "ss&s" {
    expect read(with_seasons(cell)).features[0].seasons
      == Season.all.filter(season => cell.lower_ascii().contains(season.name))
  } else {
    quoted = if words.has("All") { "{cell}\" " } else { "" }
    expect refusal(with_seasons(cell)).starts_with("line 2: \"{quoted}")
  }
}

test "all in any other punctuation is refused, with the whole cell" {
  cell = each("all-year", "all/year", "all year?", "(All)", "winter, nearly all")
  expect refusal(with_seasons(cell)).starts_with("line 2: \"{cell}\" isn't")
}

// Reads a cell of the (seasons) row.
import ../guide { Season }
import ../wording { folded }
import ./mistakes { Mistake }

// Other marks aren't skipped, since "spring-autumn" may include the summer, and "winter?" is a
// doubt.
const between_seasons = ascii_set(" ,;/&+")

pub fn read_seasons(cell: Str) -> List<Season> {
  // The harm: a feature that can never be seen.
  claim if succeeds { not result.is_empty() }

  text = folded(cell)
  if cell.is_empty() or text.trim_chars(between_seasons) is "all" | "all year" {
    return copy Season.all
  }

  words = text.split_in(between_seasons).filter(word => not word.is_empty())
  if words.is_empty() or wording.key_words(cell).has("all") { fail Mistake.unknown_season(cell) }

  var named = List<Season>()
  for at, word in words {
    invariant at == 0 or not named.is_empty()

    is_between = 0 < at < words.size - 1 and Season.from_name(words[at - 1]) is not none
    if is_between and word is "and" | "or" { continue }
    named.push(Season.from_name(word) else fail Mistake.unknown_season(word))
  }

  Season.all.filter(season => named.has(season))
}

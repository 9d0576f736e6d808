// Comparing and joining the words that people write.
import unicode

// Returns the text with one space between its words, and none around them. Characters that can't be
// seen are dropped, since nobody could find the difference that they make.
pub fn tidy(text: Str) -> Text {
  visible = unicode.split_where(text, char => unicode.is_default_ignorable(char)).join("")
  unicode.words(visible).join(" ")
}

// Returns the text as forms are compared: tidied, with one case and one way to write an accent.
pub fn folded(text: Str) -> Text { unicode.nfc(unicode.lower(tidy(text))) }

// Returns a name's words in a form that ignores case and punctuation.
pub fn key_words(name: Str) -> List<Text> {
  key = unicode.name_key(tidy(name)).replace("'", "").replace("’", "")
  unicode
    .split_where(key, char => ends_word(char))
    .filter(word => not word.is_empty())
    .map(word => "{word}")
}

pub fn ends_word(char: Char) -> Bool { char.is_space() or unicode.is_punctuation_or_symbol(char) }

expect tidy("  leaf \t edge\n") == "leaf edge"
expect key_words(" Small-leaved  LIME?") == ["small", "leaved", "lime"]
expect key_words("Père David’s maple") == ["père", "davids", "maple"]
expect key_words("?!").is_empty()

// Joins the items as in "a, b or c", where `conjunction` is the "or".
pub fn series(items: [Text], conjunction: Str) -> Text {
  last = items.last() else return ""
  if items.size == 1 { return last }
  "{items[..items.size - 1].join(", ")} {conjunction} {last}"
}

expect series(["a"], "or") == "a" and series(["a", "b", "c"], "and") == "a, b and c"

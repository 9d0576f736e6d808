import ./guide_csv

// Describes how the built-in guide takes this text.
fn meaning(typed: Str) -> Text {
  trees = guide_csv.read(guide_csv.built_in)
  match understand(trees, typed) {
    :exact(topic) => "{topic.title(trees)}"
    :partial(topic) => "partly {topic.title(trees)}"
    :ambiguous(found) => found.map(topic => topic.title(trees)).join(" or ")
    :hint => "hint"
    :unknown => "unknown"
  }
}

test "the specification's requests are understood" {
  typed = each("bark", "leaf edge", "buds")
  expect meaning(typed) == typed
}

test "case, punctuation, other names and a sentence around them don't matter" {
  expect meaning(each(" LEAF-EDGE ", "margin", "look at the leaf edge")) == "leaf edge"
  expect meaning(each("mountain ash", "I think it's a rowan tree!")) == "Rowan"
}

test "a whole name wins over a longer one that contains it" {
  expect meaning(each("ash", "is it an ash?")) == "Ash"
}

test "part of a name is enough if nothing else fits" {
  expect meaning(each("edge", "l ed", "edges of the leaf")) == "partly leaf edge"
  expect meaning("syc") == "partly Sycamore"
  expect meaning("oak") == "English oak or Sessile oak"
}

test "anything else is unknown" {
  expect meaning(each("", " ", "!", "??", "the tree", "roots", "not beech", "hin")) == "unknown"
}

test "a hint is asked for in any case" {
  expect meaning(each("?", " ? ", "hint", "HINT", "Help", "help!", "hi\u{200b}nt")) == "hint"
}

test "a whole name keeps hint or help, but part of a name doesn't" {
  trees = guide_csv.read("species,bark / Help\nHinton oak,a\nHint tree,b")
  expect understand(trees, "help") == :exact(:feature(0))
  expect understand(trees, each("hint", "?")) == :hint
  expect understand(trees, "hinto") == :partial(:species(0))
}

test "every name in a table can be typed, even one made of filler" {
  trees = guide_csv.read(each(guide_csv.built_in, "tree,look,the look\nA,x,y\nA tree,x,y"))
  for topic in topics(trees) {
    for name in topic.names(trees) { expect understand(trees, name) == :exact(topic) }
  }
}

test "a sentence around one name isn't taken for a shorter one" {
  trees = guide_csv.read("species,shape,tree shape\nTulip,x,y\nTulip tree,x,y")
  expect understand(trees, "is it a tulip tree?") == :ambiguous([:species(0), :species(1)])
  expect understand(trees, "look at the tree shape") == :ambiguous([:feature(0), :feature(1)])
  expect understand(trees, "is it a tulip?") == :exact(:species(0))
}

// Many of these are filler too, so that the names overlap with each other and with the sentence.
const name_words: [Str] = ["tulip", "tulips", "oak", "tree", "a", "of"]

type Picks = List<u8> where 1 <= it.size <= 3
type Table = List<Picks> where 1 <= it.size <= 12

test "a sentence around a name is never taken for something else" (picks: Table) {
  names =
    Set.of(picks.map(name => name.map(at => name_words[at % name_words.size]).join(" "))).keys()
  trees = guide_csv.read("species,bark\n" + names.map(name => "{name},x\n").join(""))
  (start, end) = (each("", "is it a ", "i think it's the "), each("", " tree", ", i think"))
  for at, name in names {
    line = "{start}{name}{end}"
    meant = Topic.species(names.find(line) else at)
    expect match understand(trees, line) {
      :exact(topic) | :partial(topic) => topic == meant
      :ambiguous(found) => found.has(meant)
      :hint => false
      :unknown => not name.contains("tulip") and not name.contains("oak")
    }
  }
}

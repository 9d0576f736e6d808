// Works out which feature or species the learner means by what she typed, or that she wants a hint.
import ./guide { Guide }
import ./wording

// A position among the guide's features or among its species.
pub type Topic = feature(Size) | species(Size)

pub type Request = exact(Topic) | partial(Topic) | ambiguous(List<Topic>) | hint | unknown

// Words that may surround a name, as in "look at the bark" or "is it an ash tree?".
const filler = [
  "a", "an", "at", "check", "examine", "i", "inspect", "is", "it", "its", "look", "me", "of",
  "show", "the", "think", "this", "tree",
]

pub fn topics(trees: Guide) -> List<Topic> {
  List.filled_by(trees.features.size, at => Topic.feature(at))
    + List.filled_by(trees.species.size, at => Topic.species(at))
}

pub fn Topic.names(self, trees: Guide) -> [Text] {
  match self {
    :feature(at) => trees.features[at].names
    :species(at) => trees.species[at].names
  }
}

pub fn Topic.title(self, trees: Guide) -> Str { @names(trees)[0] }

pub fn understand(trees: Guide, typed: Str) -> Request {
  // A whole name comes first, since it may be part of another, or be made of filler.
  words = wording.key_words(typed)
  if topics_where(trees, name => name == words) is [topic] { return :exact(topic) }
  if wording.tidy(typed) == "?" or words is ["hint"] | ["help"] { return :hint }

  wanted = without_filler(words)
  if wanted.is_empty() { return :unknown }
  if topics_where(trees, name => name == wanted) is [topic] {
    // What was dropped may be part of another name, as in "is it a tulip tree?".
    fitting = topics_where(
      trees,
      name => without_filler(name) == wanted and name.all(word => words.has(word)),
    )
    return if fitting.size == 1 { :exact(topic) } else { :ambiguous(fitting) }
  }

  found = topics_where(trees, name => wanted.all(word => name.any(each => is_form_of(word, each))))
  match found {
    [] => :unknown
    [topic] => :partial(topic)
    else => :ambiguous(found)
  }
}

fn without_filler(words: [Text]) -> List<Text> {
  words.filter(word => not filler.any(each => each == word))
}

// Returns the topics that have a name whose key words pass the test.
fn topics_where(trees: Guide, is_match: fn([Text]) -> Bool) -> List<Topic> {
  topics(trees).filter(topic => topic.names(trees).any(name => is_match(wording.key_words(name))))
}

// Whether the typed word is the start of this one, or its plural.
fn is_form_of(typed: Str, word: Str) -> Bool { word.starts_with(typed) or typed == "{word}s" }

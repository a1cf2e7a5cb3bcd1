// Recognizes a team's name in either language.
import graph
import ./names
import ./sheet

// These are also the names of the file's columns.
pub type Language = english | french

// Terms that translate each other, directly or through other terms, have the same concept number.
// One that's in both columns has no language.
type Term { concept: Int, language: Language? }

pub type Glossary { terms: Map<List<Text>, Term>, longest_term: Int }

pub fn Glossary.empty() -> Glossary { Glossary { terms: Map(), longest_term: 0 } }

// A term may be a word, a phrase or a whole name, and may be on several rows.
pub fn parse(text: Str) -> Glossary {
  var terms = Map<List<Text>, Term>(), synonyms = graph.UnionFind.new(), longest_term = 0
  sheet.each_row(text, ["english", "french"], row => {
    [english, french] = Language.all.map(language => {
      words = main_words(row.required(language.name))

      // A placeholder such as a dash would make synonyms of all the terms beside it.
      if words.is_empty() { fail row.invalid("{language.name} has no words") }

      longest_term = max(longest_term, words.size)
      edit term = terms.get_or_insert(words, Term { concept: terms.size, language })
      if term.language != language { term.language = none }
      term.concept
    }) else panic("there's a number for each column")

    _ = synonyms.union(english, french)
  })

  for _, edit term in terms { term.concept = synonyms.find(term.concept) }

  Glossary { terms, longest_term }
}

const linking_words: List<Text> = [
  "and", "au", "aux", "de", "des", "du", "en", "et", "for", "la", "le", "les", "of", "pour", "the",
  "to",
]

// These link words in "Accès à l'information" and "Minister's Office", but not in "D Division".
const linking_letters: List<Text> = ["a", "d", "l", "s"]

// Returns a name's words without the small ones that surely link them, unless it has no others. A
// letter only does if an apostrophe joins it to a word, or it starts "à la" or "à l'".
fn main_words(name: Str) -> List<Text> {
  words = names.words_with_joins(name)
  var kept = List<Text>()
  for at, (word, is_joined) in words {
    is_before_article = word == "a" and words.get(at + 1) is some(("la" | "l", _))
    is_elided = is_joined and linking_letters.has(word)
    if not (linking_words.has(word) or is_elided or is_before_article) { kept.push(word) }
  }

  if kept.is_empty() { names.words(name) } else { kept }
}

// What the glossary makes of a name. It shares its `meaning` with its translations. Order is left
// out, since English and French put terms in different orders.
pub data Reading { meaning: Text, sorted_words: List<Text>, language: Language? }

pub fn Glossary.reading(self, name: Str) -> Reading { @read_words(main_words(name)) }

pub fn Glossary.meaning(self, name: Str) -> Text { @reading(name).meaning }

// Returns what a name means if the letters inside it link its words, as in "Soutien à domicile".
pub fn Glossary.loose_meaning(self, name: Str) -> Text {
  words = main_words(name)
  var kept = List<Text>()
  for at, word in words {
    if not (0 < at < words.size - 1 and linking_letters.has(word)) { kept.push(word) }
  }

  @read_words(kept).meaning
}

fn Glossary.read_words(self, words: [Text]) -> Reading {
  var concepts = List<Text>(), languages = List<Language>(), at = 0
  while at < words.size {
    if @first_term(words[at..]) is some((term, size)) {
      concepts.push("#{term.concept}")
      if term.language is some(language) { _ = languages.push_unique(language) }
      at += size
    } else {
      concepts.push(words[at])  // An unknown word stands for itself.
      at += 1
    }
  }

  Reading {
    meaning: concepts.sorted().join(" "),
    sorted_words: words.sorted(),
    language: if languages is [only] { only } else { none },
  }
}

// Returns the longest term that `words` begins with, and its size.
fn Glossary.first_term(self, words: [Text]) -> (Term, Int)? {
  for size in reverse 1..min(@longest_term, words.size) + 1 {
    if @terms.get(words[..size]) is some(term) { return (term, size) }
  }

  none
}

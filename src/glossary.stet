// Recognizes a team's name in either language.
import graph
import ./names
import ./sheet

// These are also the names of the file's columns.
pub type Language = english | french

// Terms that translate each other, directly or through other terms, have the same concept number.
// One that's in both columns has no language.
type Term { concept: Int, language: Language? }

pub type Glossary { terms: Map<List<Text>, Term>, longest_term: Int }

pub fn Glossary.empty() -> Glossary { Glossary { terms: Map(), longest_term: 0 } }

// A term may be a word, a phrase or a whole name, and may be on several rows.
pub fn parse(text: Str) -> Glossary {
  var terms = Map<List<Text>, Term>(), synonyms = graph.UnionFind.new(), longest_term = 0
  sheet.each_row(text, ["english", "french"], row => {
    [english, french] = Language.all.map(language => {
      words = unaccented(main_words(row.required(language.name)))

      // A placeholder such as a dash would make synonyms of all the terms beside it.
      if words.is_empty() { fail row.invalid("{language.name} has no words") }

      longest_term = max(longest_term, words.size)
      edit term = terms.get_or_insert(words, Term { concept: terms.size, language })
      if term.language != language { term.language = none }
      term.concept
    }) else panic("there's a number for each column")

    _ = synonyms.union(english, french)
  })

  for _, edit term in terms { term.concept = synonyms.find(term.concept) }

  Glossary { terms, longest_term }
}

const linking_words: List<Text> = [
  "and", "au", "aux", "de", "des", "du", "en", "et", "for", "la", "le", "les", "of", "pour", "the",
  "to",
]

// These link words in "Accès à l'information" and "Minister's Office", but not in "D Division".
const linking_letters: List<Text> = ["a", "d", "l", "s"]

// Between two words, this surely links them. It's left among them, since a term may have it too.
const link = "à"

fn unaccented(words: [Text]) -> List<Text> { words.map(word => word.replace(link, "a")) }

// Returns a name's words without the small ones that surely link them, unless it has no others. A
// letter only does if an apostrophe joins it to a word, or it starts "à la" or "à l'".
fn main_words(name: Str) -> List<Text> {
  words = names.words_with_joins(name)
  var kept = List<Text>()
  for at, (word, is_joined) in words {
    is_before_article = word is "a" | "à" and words.get(at + 1) is some(("la" | "l", _))
    is_elided = is_joined and (linking_letters.has(word) or word == link)
    if not (linking_words.has(word) or is_elided or is_before_article) { kept.push(word) }
  }

  if kept.is_empty() { kept = names.words(name) }
  for at in 0..kept.size {
    if kept[at] == link and not is_inside(kept, at) { kept[at] = "a" }
  }

  kept
}

fn is_inside(words: [Text], at: Int) -> Bool { 0 < at < words.size - 1 }

// What the glossary makes of a name. It shares one of its `meanings` with its translations. Order
// is left out, since English and French put terms in different orders.
//
// A name only has several meanings if a lone "a" in it may be "à" without its accent. The first
// takes that for a letter.
pub data Reading { meanings: List<Text>, sorted_words: List<Text>, language: Language? }

pub fn Reading.meaning(self) -> Text { @meanings[0] }

pub fn Glossary.reading(self, name: Str) -> Reading {
  words = main_words(name)
  as_written = @read_words(words)
  doubtful =
    List.filled_by(words.size, at => at).filter(at => words[at] == "a" and is_inside(words, at))
  if doubtful.is_empty() { return as_written }

  var linked = copy words
  for at in doubtful { linked[at] = link }

  as_linked = @read_words(linked)
  if as_linked.language == :english { return as_written }

  // One may still be a letter, as in "Soutien a domicile du secteur A Est".
  var meanings = Set.of(as_written.meanings)
  for at in doubtful {
    linked[at] = "a"
    meanings.add(@read_words(linked).meaning())
    linked[at] = link
  }

  meanings.add(as_linked.meaning())
  Reading { ..as_linked, meanings: meanings.keys() }
}

pub fn Glossary.meaning(self, name: Str) -> Text { @reading(name).meaning() }

// Gives each of these names one meaning. A lone "a" is taken for "à" if another of them shows that
// it is: the same name with the accent, or a translation. Just leaving it out shows nothing.
pub fn Glossary.meanings_among(self, all: [Text]) -> Map<Text, Text> {
  readings = Map.of(all, name => (name, @reading(name)))
  var accented = Map<Text, Text>(), spellings = Map<Text, Set<List<Text>>>()
  for name, reading in readings {
    [only] = reading.meanings else continue
    spellings.get_or_insert(only, Set()).add(names.words(name))
    if main_words(name).has(link) { accented[names.spelling(name)] = only }
  }

  Map.of(all, name => {
    bare = names.words(name).filter(word => word != "a")
    shared = readings[name].meanings.first_where(
      meaning => spellings.get(meaning) is some(others) and others.any(other => other != bare)
    )
    (name, accented.get(names.spelling(name)) else shared else readings[name].meaning())
  })
}

// Returns what a name means if all the letters inside it link its words, as in "Soutien d equipe".
pub fn Glossary.loose_meaning(self, name: Str) -> Text {
  words = main_words(name)
  is_english = @reading(name).language == :english
  var kept = List<Text>()
  for at, word in words {
    if not (is_inside(words, at) and linking_letters.has(word)) {
      kept.push(word)
    } else if word == "a" and not is_english {
      kept.push(link)
    }
  }

  @read_words(kept).meaning()
}

fn Glossary.read_words(self, words: [Text]) -> Reading {
  var concepts = List<Text>(), languages = List<Language>(), at = 0
  while at < words.size {
    if @first_term(words[at..]) is some((term, size)) {
      concepts.push("#{term.concept}")
      if term.language is some(language) { _ = languages.push_unique(language) }
      at += size
    } else {
      if words[at] != link { concepts.push(words[at]) }  // An unknown word stands for itself.
      at += 1
    }
  }

  Reading {
    meanings: [concepts.sorted().join(" ")],
    sorted_words: words.filter(word => word is not ("a" | "à")).sorted(),
    language: if languages is [only] { only } else { none },
  }
}

// Returns the longest term that `words` begins with, and how many of them it covers. A term may
// have the links that are among them, or leave them out.
fn Glossary.first_term(self, words: [Text]) -> (Term, Int)? {
  for size in reverse 1..min(2 * @longest_term, words.size) + 1 {
    phrase = words[..size]
    if phrase[size - 1] == link { continue }

    term = if phrase.has(link) {
      @terms.get(unaccented(phrase)) else @terms.get(phrase.filter(word => word != link))
    } else {
      @terms.get(phrase)
    }

    if term is some(found) { return (found, size) }
  }

  none
}

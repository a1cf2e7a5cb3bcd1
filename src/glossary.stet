// Recognizes a team's name in either language.
import graph
import ./linking { Word }
import ./names
import ./sheet

// These are also the names of the file's columns.
pub type Language = english | french

// Terms that translate each other, directly or through other terms, have the same concept number.
// One that's in both columns has no language.
type Term { concept: Int, language: Language? }

pub type Glossary { terms: Map<List<Word>, Term>, longest_term: Int }

pub fn Glossary.empty() -> Glossary { Glossary { terms: Map(), longest_term: 0 } }

// A term may be a word, a phrase or a whole name, and may be on several rows.
pub fn parse(text: Str) -> Glossary {
  var terms = Map<List<Word>, Term>(), synonyms = graph.UnionFind.new(), longest_term = 0
  sheet.each_row(text, ["english", "french"], row => {
    [english, french] = Language.all.map(language => {
      words = linking.as_term(linking.main_words(row.required(language.name)))

      // A placeholder such as a dash would make synonyms of all the terms beside it.
      if words.is_empty() { fail row.invalid("{language.name} has no words") }

      longest_term = max(longest_term, words.size)
      edit term = terms.get_or_insert(words, Term { concept: terms.size, language })
      if term.language != language { term.language = none }
      term.concept
    }) else panic("there's a number for each column")

    _ = synonyms.union(english, french)
  })

  for _, edit term in terms { term.concept = synonyms.find(term.concept) }

  Glossary { terms, longest_term }
}

// What the glossary makes of a name. It shares one of its `meanings` with its translations. Order
// is left out, since English and French put terms in different orders. It only has several if it's
// in doubt, as linking.stet describes, and then the first is the one with the letter.
pub data Reading {
  words: List<Word>,
  sorted_words: List<Text>,
  meanings: List<Text>,
  language: Language?,
}

pub fn Reading.meaning(self) -> Text { @meanings[0] }

// Returns true if this name is in doubt, and the other can only mean what it does with the letter.
pub fn Reading.has_letter_of(self, other: Reading) -> Bool {
  @meanings.size > 1 and other.meanings == @meanings[..1]
}

pub fn Glossary.reading(self, name: Str) -> Reading {
  words = linking.main_words(name)
  (meaning, language) = @translate(words)
  sorted_words = linking.sure_words(words.filter_map(word => word.text())).sorted()
  as_written = Reading { words, sorted_words, meanings: [meaning], language }
  doubts = linking.doubts(as_written.words)
  if doubts.is_empty() { return as_written }

  @in_doubt(as_written, doubts)
}

// Adds the meanings that a name has with prepositions at these places, unless it's English.
fn Glossary.in_doubt(self, take reading: Reading, doubts: [Int]) -> Reading {
  (with_no_letter, language) = @translate(linking.with_prepositions(reading.words, doubts))
  if language == :english { return reading }

  // One may still be a letter, as in "Soutien a domicile du secteur A Est".
  for letter in doubts {
    others = doubts.filter(at => at != letter)
    reading.meanings.push_unique(@translate(linking.with_prepositions(reading.words, others)).0)
  }

  reading.meanings.push_unique(with_no_letter)
  Reading { ..reading, language }
}

// Returns what a name means if all the lone letters inside it link its words. It's a last resort.
pub fn Glossary.loose_meaning(self, reading: Reading) -> Text {
  @translate(linking.with_letters_linking(reading.words, reading.language == :english)).0
}

// Gives each of these names one meaning, where no official name can settle a doubt. Another of them
// may: the same name with the accent, or a translation. Just leaving the word out shows nothing.
pub fn Glossary.meanings_among(self, all: [Text]) -> Map<Text, Text> {
  readings = Map.of(all, name => (name, @reading(name)))
  var accented = Map<Text, Text>(), spellings = Map<Text, Set<List<Text>>>()
  for name, reading in readings {
    [only] = reading.meanings else continue
    spellings.get_or_insert(only, Set()).add(names.words(name))
    if reading.words.has(:preposition) { accented[names.spelling(name)] = only }
  }

  Map.of(all, name => {
    bare = linking.sure_words(names.words(name))
    translated = readings[name].meanings.first_where(
      meaning => spellings.get(meaning) is some(others) and others.any(other => other != bare)
    )
    (name, accented.get(names.spelling(name)) else translated else readings[name].meaning())
  })
}

// Returns what some words mean, and their language if their terms have just one.
fn Glossary.translate(self, words: [Word]) -> (Text, Language?) {
  var concepts = List<Text>(), languages = List<Language>(), at = 0
  while at < words.size {
    if @first_term(words[at..]) is some((term, size)) {
      concepts.push("#{term.concept}")
      if term.language is some(language) { _ = languages.push_unique(language) }
      at += size
    } else {
      if words[at] is :plain(unknown) { concepts.push(unknown) }  // It stands for itself.
      at += 1
    }
  }

  (concepts.sorted().join(" "), if languages is [only] { only } else { none })
}

// Returns the longest term that `words` begins with, and how many of them it covers. A term may
// have the prepositions that are among them, or leave them out, but can't end with one.
fn Glossary.first_term(self, words: [Word]) -> (Term, Int)? {
  for size in reverse 1..min(2 * @longest_term, words.size) + 1 {
    phrase = words[..size]
    if phrase[size - 1] is :preposition { continue }

    term = if phrase.has(:preposition) {
      @terms.get(linking.as_term(phrase)) else @terms.get(phrase.filter(word => word is :plain(_)))
    } else {
      @terms.get(phrase)
    }

    if term is some(found) { return (found, size) }
  }

  none
}

// Recognizes a team's name in either language.
import graph
import ./names
import ./sheet

// Terms that translate each other, directly or through other terms, have the same concept number.
pub type Glossary { concepts: Map<List<Text>, Int>, longest_term: Int }

pub fn Glossary.empty() -> Glossary { Glossary { concepts: Map(), longest_term: 0 } }

// A term may be a word, a phrase or a whole name, and may be on several rows.
pub fn parse(text: Str) -> Glossary {
  var numbers = Map<List<Text>, Int>(), synonyms = graph.UnionFind.new(), longest_term = 0
  sheet.each_row(text, ["english", "french"], row => {
    [english, french] = ["english", "french"].map(column => {
      term = main_words(row.required(column))

      // A placeholder such as a dash would make synonyms of all the terms beside it.
      if term.is_empty() { fail row.invalid("{column} has no words") }

      longest_term = max(longest_term, term.size)
      numbers.get_or_insert(term, numbers.size)
    }) else panic("there's a number for each column")

    _ = synonyms.union(english, french)
  })

  var concepts = Map<List<Text>, Int>()
  for term, number in numbers { concepts[term] = synonyms.find(number) }

  Glossary { concepts, longest_term }
}

const linking_words: List<Text> = [
  "and", "au", "aux", "de", "des", "du", "en", "et", "for", "la", "le", "les", "of", "pour", "the",
  "to",
]

// These link words in "Accès à l'information" and "Minister's Office", but not in "D Division".
const linking_letters: List<Text> = ["a", "d", "l", "s"]

// Returns a name's words without the small ones that link them, unless it has no others.
fn main_words(name: Str) -> List<Text> {
  words = names.words(name)
  var kept = List<Text>()
  for at, word in words {
    is_inside = 0 < at < words.size - 1
    if linking_words.has(word) or (is_inside and linking_letters.has(word)) { continue }
    kept.push(word)
  }

  if kept.is_empty() { words } else { kept }
}

// Returns a key that a name shares with its translations. The order of its terms is left out, since
// English and French put them in different orders.
pub fn Glossary.meaning(self, name: Str) -> Text {
  words = main_words(name)
  var terms = List<Text>(), at = 0
  while at < words.size {
    (term, size) = @first_term(words[at..])
    terms.push(term)
    at += size
  }

  terms.sorted().join(" ")
}

// Returns the longest term that `words` begins with, and its size. An unknown word stands for
// itself.
fn Glossary.first_term(self, words: [Text]) -> (Text, Int) {
  for size in reverse 1..min(@longest_term, words.size) + 1 {
    if @concepts.get(words[..size]) is some(concept) { return ("#{concept}", size) }
  }

  (words[0], 1)
}

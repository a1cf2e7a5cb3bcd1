// Tells the words that make up a team's name from the small ones that only link them.
//
// Most linking words are plain to see, and are dropped. "à" can't be, since without its accent it's
// the letter A, which tells teams apart. It has one rule, and only this module spells it:
//
//   Between two words, "à" is a preposition, and a lone "a" is in doubt between that and the letter.
//
// A preposition adds nothing to a name's meaning, though a term in the glossary may include it. A
// name in doubt has a meaning for each way to read it, and matches by any of them. Unless something
// shows which is meant, it's the letter.
import text_search
import unicode
import ./names

// An "a" that's in doubt is plain until it's read the other way.
pub type Word = plain(Text) | preposition

pub fn Word.text(self) -> Text? {
  if self is :plain(text) { text } else { none }
}

const linking_words: List<Text> = [
  "and", "au", "aux", "de", "des", "du", "en", "et", "for", "la", "le", "les", "of", "pour", "the",
  "to",
]

// These link words in "Accès à l'information" and "Minister's Office", but not in "D Division".
const linking_letters: List<Text> = ["a", "à", "d", "l", "s"]

// Returns a name's words without the small ones that surely link them, unless it has no others. A
// letter only does if an apostrophe joins it to a word, or it starts "à la" or "à l'".
pub fn main_words(name: Str) -> List<Word> {
  words = words_with_joins(name)
  var main = List<Text>()
  for at, (word, is_joined) in words {
    is_before_article = word is "a" | "à" and words.get(at + 1) is some(("la" | "l", _))
    is_elided = is_joined and linking_letters.has(word)
    if not (linking_words.has(word) or is_elided or is_before_article) { main.push(word) }
  }

  if main.is_empty() { main = names.words(name) }

  List.filled_by(main.size, at => {
    if main[at] != "à" { return Word.plain(main[at]) }
    if is_inside(at, main.size) { :preposition } else { :plain("a") }
  })
}

// Returns what `names.words` does, but the word "à" keeps its accent. Each comes with whether an
// apostrophe joins it to another. Quotes don't.
fn words_with_joins(name: Str) -> List<(Text, Bool)> {
  pieces = unicode.nfc(name).replace("À", "à").split_text("à").map(piece => text_search.fold(piece))
  folded = pieces.join("à").replace("’", "'").replace("‘", "'")
  unicode.split_where(folded, c => names.is_gap(c) and c != '\'').flat_map(group => {
    is_joined = group.contains("'") and not group.starts_with("'")
    names.split(group)
      .map(word => (if word == "à" { word } else { word.replace("à", "a") }, is_joined))
  })
}

fn is_inside(at: Int, size: Int) -> Bool { 0 < at < size - 1 }

// Returns where the words that are in doubt are.
pub fn doubts(words: [Word]) -> List<Int> {
  List
    .filled_by(words.size, at => at)
    .filter(at => words[at] is :plain("a") and is_inside(at, words.size))
}

// Reads the words at these places as prepositions.
pub fn with_prepositions(words: [Word], places: [Int]) -> List<Word> {
  var changed = copy words
  for at in places { changed[at] = :preposition }

  changed
}

// Takes every lone letter inside a name for a linking word, as in "Soutien d equipe". In English,
// "a" is just an article.
pub fn with_letters_linking(words: [Word], is_english: Bool) -> List<Word> {
  var loose = List<Word>()
  for at, word in words {
    if not (word is :plain(text) and linking_letters.has(text) and is_inside(at, words.size)) {
      loose.push(word)
    } else if word is :plain("a") and not is_english {
      loose.push(:preposition)
    }
  }

  loose
}

// Returns a phrase as the glossary has its terms, where the accent doesn't matter.
pub fn as_term(words: [Word]) -> List<Word> {
  words.map(word => if word is :preposition { Word.plain("a") } else { word })
}

// Returns the words that are the same however a name is read.
pub fn sure_words(words: [Text]) -> List<Text> { words.filter(word => word != "a") }

// Compares the names of teams as people write them.
import text_search
import unicode

// Returns the words of a name, in lower case and without accents or punctuation.
pub fn words(name: Str) -> List<Text> { split(text_search.fold(name)) }

// Returns the same words, each with whether an apostrophe joins it to another. Quotes don't. The
// word "à" keeps its accent, which shows that it isn't the letter A.
pub fn words_with_joins(name: Str) -> List<(Text, Bool)> {
  pieces = unicode.nfc(name).replace("À", "à").split_text("à").map(piece => text_search.fold(piece))
  folded = pieces.join("à").replace("’", "'").replace("‘", "'")
  unicode.split_where(folded, c => is_gap(c) and c != '\'').flat_map(group => {
    is_joined = group.contains("'") and not group.starts_with("'")
    split(group).map(word => (if word == "à" { word } else { word.replace("à", "a") }, is_joined))
  })
}

fn split(text: Str) -> List<Text> {
  unicode
    .split_where(text, c => is_gap(c))
    .filter(word => not word.is_empty())
    .map(word => copy word)
}

fn is_gap(c: Char) -> Bool { not unicode.is_letter(c) and not unicode.is_digit(c) }

// Two names have the same spelling if they differ only in case, accents, spacing or punctuation.
pub fn spelling(name: Str) -> Text { words(name).join(" ") }

expect spelling("  Équipe d’Accès -  Région 2") == "equipe d acces region 2"
expect spelling("E\u{301}QUIPE") == spelling("équipe")
expect spelling("Region 1") != spelling("Region 2")

// Compares the names of teams as people write them.
import text_search
import unicode

// Returns the words of a name, in lower case and without accents or punctuation.
pub fn words(name: Str) -> List<Text> { split(text_search.fold(name)) }

pub fn split(text: Str) -> List<Text> {
  unicode
    .split_where(text, c => is_gap(c))
    .filter(word => not word.is_empty())
    .map(word => copy word)
}

pub fn is_gap(c: Char) -> Bool { not unicode.is_letter(c) and not unicode.is_digit(c) }

// Two names have the same spelling if they differ only in case, accents, spacing or punctuation.
pub fn spelling(name: Str) -> Text { words(name).join(" ") }

expect spelling("  Équipe d’Accès -  Région 2") == "equipe d acces region 2"
expect spelling("E\u{301}QUIPE") == spelling("équipe")
expect spelling("Region 1") != spelling("Region 2")

// Compares the names of teams as people write them.
import text_search
import unicode

// Returns the words of a name, in lower case and without accents or punctuation.
pub fn words(name: Str) -> List<Text> {
  folded = text_search.fold(name)
  unicode
    .split_where(folded, c => not unicode.is_letter(c) and not unicode.is_digit(c))
    .filter(word => not word.is_empty())
    .map(word => copy word)
}

// Two names have the same spelling if they differ only in case, accents, spacing or punctuation.
pub fn spelling(name: Str) -> Text { words(name).join(" ") }

expect spelling("  Équipe d’Accès -  Région 2") == "equipe d acces region 2"
expect spelling("E\u{301}QUIPE") == spelling("équipe")
expect spelling("Region 1") != spelling("Region 2")

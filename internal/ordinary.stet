// Tells a name from an everyday word that's spelled like one. Replacing the word would do more than
// garble the text: "I mira call you" shows that Mira stands for Will.

import unicode
import ./words

// The lines are names, then an initial and a surname run together, a surname with an s, and then
// initials.
pub const english: List<Text> = """
  an art best bill case chase day do drew early fee grant he long mark max may miles page park pat
  post price read rich sales small so to view way well will
  award bring cross shall still
  Has HAS His HIS Was WAS Yes YES
  AM A.M FAQ GB ID IT MB NO OK PC PDF PIN PM P.M P.S SMS TV UK U.K US U.S VAT
  """.words()
  .map(word => "{word}")

// A word has to be written exactly as it is in `ordinary`, apart from a closing dot. It's still a
// name after a title.
pub fn is_word(word: Str, text_before: Str, ordinary: Set<Text>) -> Bool {
  (ordinary.has(word) or ordinary.has("{word}.")) and not ends_with_title(text_before)
}

pub fn ends_with_title(text: Str) -> Bool {
  // This is enough for the longest title and the character before it, however long the word is.
  ending = unicode.split_suffix_where(text, words.is_blank).0.trim_suffix(".").last_bytes(8)
  start = words.split(ending).last()?.start else return false
  ending[start..].lower_ascii() is "mr" | "mrs" | "ms" | "mx" | "miss" | "dr"
}

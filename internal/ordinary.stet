// Tells a name from an everyday word that's spelled like one. Replacing the word would do more than
// garble the text: "I mira call you" shows that Mira stands for Will.

import unicode
import ./handles { Run, Setting }
import ./words { Passage, Span }

// The lines are names, then an initial and a surname run together, a surname with an s, and then
// initials.
pub const english: List<Text> = """
  an art best bill case chase day do drew early fee grant he long mark max may miles page park pat
  post price read rich sales small so to view way well will
  award bring cross shall still
  Has HAS His HIS Was WAS Yes YES
  AM A.M FAQ GB ID IT MB NO OK PC PDF PIN PM P.M P.S SMS TV UK U.K US U.S VAT
  """.words()
  .map(word => "{word}")

// Decides which of a passage's names are only ordinary words.
pub type Judge {
  pub readonly passage: read Passage,
  pub readonly ordinary_words: read Set<Text>,
  // For each word, whether it's only in a handle because dashes join it to digits.
  is_only_dashed: List<Bool>,
}

// `runs` has the run that each word is in.
pub fn Judge.new(passage: Passage, runs: [Run], ordinary_words: Set<Text>) -> Judge {
  from passage, ordinary_words

  claim identical(result.passage, passage) and identical(result.ordinary_words, ordinary_words)

  Judge { passage, ordinary_words, is_only_dashed: only_dashed_words(passage, runs) }
}

// Says whether the text in `span` stays, though it spells a name or has one buried in it. It has to
// be written exactly as an ordinary word is, apart from a closing dot. Even then it's a name after
// a title, and in any handle but one such as "30-day" or "2-yearly".
pub fn Judge.leaves_alone(self, span: Span, setting: Setting) -> Bool {
  claim if result { @may_stay(span, setting) }

  if not @reads_as_prose(span, setting) { return false }
  text = @passage.text[span.start..span.end]
  (@ordinary_words.has(text) or @ordinary_words.has("{text}."))
    and not ends_with_title(@passage.text[..span.start])
}

// Says that the caller calls this text ordinary, and that no more than dashes put it in a handle.
pub spec fn Judge.may_stay(self, span: Span, setting: Setting) -> Bool {
  (setting == :prose
      or (setting == :handle
        and if @passage.words_in(span) returns (first, end) {
          every at in first..end { @is_only_dashed.get(at) == true }
        }))
    and @passage.text.slice(span.start, span.end) is some(text)
    and any word in @ordinary_words { word == text or word.bytes == text.bytes + ['.'] }
}

fn Judge.reads_as_prose(self, span: Span, setting: Setting) -> Bool {
  match setting {
    :prose => true
    :handle => {
      (first, end) = @passage.words_in(span)
      every at in first..end { @is_only_dashed[at] }
    }
    :listed_address => false
  }
}

// Dashes divide a run that has digits into parts. A word is only dashed if its own part has none,
// which is true of "day" in "30-day", but not in "30-day.8".
fn only_dashed_words(passage: Passage, runs: [Run]) -> List<Bool> {
  var is_only_dashed = List.filled(runs.size, false), after_dash = 0
  for last, run in runs {
    if run.kind != :with_digits { continue }
    end = last + 1
    if end < run.end and not passage.gap_before(end).has('-') { continue }
    first = max(run.first, after_dash)
    if not handles.has_digits(passage, first, end) {
      for at in first..end { is_only_dashed[at] = true }
    }

    after_dash = end
  }

  is_only_dashed
}

pub fn ends_with_title(text: Str) -> Bool {
  // This is enough for the longest title and the character before it, however long the word is.
  ending = unicode.split_suffix_where(text, words.is_blank).0.trim_suffix(".").last_bytes(8)
  start = words.split(ending).last()?.start else return false
  ending[start..].lower_ascii() is "mr" | "mrs" | "ms" | "mx" | "miss" | "dr"
}

// Judges whether a letter in prose is someone's initial, or just a word or part of one.

import unicode
import ./forms { Piece }
import ./segments { Segment }
import ./words { Passage }

// The words from `first` up to `end` spell a form with these pieces. An initial that's between two
// other pieces is always plausible.
pub fn are_plausible(
  passage: Passage,
  first: Size,
  end: Size,
  pieces: [Piece],
  segments: [Segment],
) -> Bool {
  if segments.all(Segment.is_initial) { return are_bare_initials(passage, first, end, segments) }
  (opening, closing) = (segments[0], segments[segments.size - 1])
  (not opening.is_initial() or may_open_with_initial(passage, first, pieces, segments))
    and (not closing.is_initial() or may_close_with_initial(passage, end, segments))
}

// "A.S.", "A. S." and "AS" are initials. "as", "A S", "iOS" and the end of "U.A.S." aren't.
// A name that was listed as initials is one segment, and needs no dots.
fn are_bare_initials(passage: Passage, first: Size, end: Size, segments: [Segment]) -> Bool {
  words.case_of(passage.slice(first, end)) == :upper
    and (segments.size == 1
      or every at in first + 1..end { passage.gap_before(at).starts_with(".") })
    and not is_attached(passage, first, first - 1)
    and not is_attached(passage, end, end)
}

// "A. Smith", "a. smith" and "asmith" open with an initial. "a smith" and "it's Smith" don't.
fn may_open_with_initial(
  passage: Passage,
  first: Size,
  pieces: [Piece],
  segments: [Segment],
) -> Bool {
  // A letter before a very short surname is too often a plain word, as "the" is for Tom He.
  if segments[1].is_glued {
    name =
      segments.find_where(segment => not segment.is_initial()) else panic("it isn't all initials")
    return passage.key(first, end_of_glued(passage, first, pieces[name], segments[name]))
        .char_count()
      > 3
  }

  is_a_word =
    segments[0].text_in(passage) is "a" | "i" | "I" and passage.gap_before(first + 1).is_blank()
  is_suffix = first > 0 and passage.gap_before(first).char_list() is [c] and words.is_apostrophe(c)
  not is_a_word and not is_suffix and not is_attached(passage, first, first - 1)
}

// Returns the word after those of a name that are one with the initial in word `first`. That's all
// of "po'brien" and "ADe Luca", but only the start of "to Neil", which isn't Tom O'Neil.
fn end_of_glued(passage: Passage, first: Size, piece: Piece, name: Segment) -> Size {
  written = name.text_in(passage)
  is_capitalized = unicode.is_upper(written.char_list()[0]) and words.case_of(written) == :mixed
  var end = first + 1
  while name.is_glued and passage.words[end - 1].end < name.span.end {
    gap = passage.gap_before(end)
    if not (is_capitalized or piece.joiners.has(gap) or gap.char_list().all(words.is_apostrophe)) {
      break
    }

    end += 1
  }

  end
}

// "Ann S." and "AnnS" close with an initial. "Ann I think", "Ann e-mailed" and "anns" don't.
fn may_close_with_initial(passage: Passage, end: Size, segments: [Segment]) -> Bool {
  last = segments[segments.size - 1]
  if last.is_glued { return false }
  after = passage.gap_before(end)
  is_a_word = last.text_in(passage) is "a" | "A" | "i" | "I" and not after.starts_with(".")
  is_prefix = end < passage.words.size
    and after.char_list() is [c]
    and (words.is_apostrophe(c) or words.is_dash(c))

  not is_a_word and not is_prefix and not is_attached(passage, end, end)
}

// Says whether gap `at` ties a mention to the word `neighbor`, because they touch, or because
// they're both part of an abbreviation.
fn is_attached(passage: Passage, at: Size, neighbor: Int) -> Bool {
  word = passage.words.get(neighbor) else return false
  word.kind != :glyph
    and (passage.gap_before(at).is_empty()
      or (passage.gap_before(at) == "." and word.key.size == 1))
}

// Records which of a passage's words are listed handles, so that no number takes a piece of one.

import ./words { Passage, Span }

// How much of a handle some words join to text outside it.
pub type Crossing = nothing | whole_handle | part_of_handle

// `continues` says that a word is in the same handle as the one before it.
data Mark { is_named: Bool = false, continues: Bool = false, is_handles_digits: Bool = false }

// There's a mark for each word, and one for the end.
pub type Fences { marks: List<Mark> }

pub fn Fences.new(passage: Passage) -> Fences {
  Fences { marks: List.filled(passage.words.size + 1, Mark {}) }
}

pub fn Fences.add_name(edit self, passage: Passage, span: Span) {
  (first, end) = passage.words_in(span)
  for at in first..end { @marks[at].is_named = true }
}

// A number may take in all of a buried name, which may only be there by chance, but not part of it.
pub fn Fences.add_buried(edit self, passage: Passage, span: Span) {
  @add_name(passage, span)
  (first, end) = passage.words_in(span)
  for at in first + 1..end { @marks[at].continues = true }
}

// A number may take in all of a handle that has no digits, as it does a pattern's own letters.
pub fn Fences.add_handle(edit self, passage: Passage, span: Span) {
  @add_buried(passage, span)
  (first, end) = passage.words_in(span)
  for at in first..end {
    @marks[at].is_handles_digits = passage.words[at].kind == :digits
  }
}

pub fn Fences.is_named(self, at: Size) -> Bool { @marks[at].is_named }

// This is about the words from `first` up to `end`.
pub fn Fences.crossing(self, first: Size, end: Size) -> Crossing {
  if @marks[first + 1..end].all(mark => mark.continues) { return :nothing }
  if @marks[first].continues or @marks[end].continues { return :part_of_handle }
  if @marks[first..end].any(mark => mark.is_handles_digits) { :whole_handle } else { :nothing }
}

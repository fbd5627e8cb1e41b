// Records which of a passage's words are listed names and handles, so that a number beside one
// doesn't take words that it shouldn't.

import ./words { Passage, Span }

// A scrap's mask stops short of each of these.
// - is_unbreakable: no number may take just part of it, together with text outside it.
// - owns_digits: a number that takes in all of it, digits included, has to show that it's real. A
//   buried name doesn't ask that, since it may only be there by chance.
pub table Fence | is_unbreakable: Bool | owns_digits: Bool {
  name          | false                | false
  buried_name   | true                 | false
  listed_handle | true                 | true
}

// How much of a handle some words join to text outside it. Part of a buried name counts as part of
// a handle. All of a handle that has no digits counts as nothing, as a pattern's own letters do.
pub type Crossing = nothing | whole_handle | part_of_handle

data Mark {
  // The word is inside a fence of any kind.
  is_named: Bool = false,
  // It's inside the same unbreakable fence as the word before it.
  continues: Bool = false,
  is_handles_digits: Bool = false,
}

// There's a mark for each word, and one for the end.
pub type Fences { marks: List<Mark> }

pub fn Fences.new(passage: Passage) -> Fences {
  Fences { marks: List.filled(passage.words.size + 1, Mark {}) }
}

// Fences may overlap.
pub fn Fences.add(edit self, passage: Passage, span: Span, fence: Fence) {
  (first, end) = passage.words_in(span)
  for at in first..end {
    edit mark = @marks[at]
    mark.is_named = true
    if fence.is_unbreakable and at > first { mark.continues = true }
    if fence.owns_digits and passage.words[at].kind == :digits { mark.is_handles_digits = true }
  }
}

pub fn Fences.is_named(self, at: Size) -> Bool { @marks[at].is_named }

// This is about the words from `first` up to `end`.
pub fn Fences.crossing(self, first: Size, end: Size) -> Crossing {
  if @marks[first + 1..end].all(mark => mark.continues) { return :nothing }
  if @marks[first].continues or @marks[end].continues { return :part_of_handle }
  if @marks[first..end].any(mark => mark.is_handles_digits) { :whole_handle } else { :nothing }
}

// Lines up the pieces of a form with the words that spell it.

import ./forms { Piece, Role }
import ./handles { is_connector }
import ./words { Passage, Span }

// The text that one piece of a form matched. It's glued if it starts inside a word, as the surname
// in "asmith" does.
pub data Segment { role: Role, span: Span, is_glued: Bool }

pub fn Segment.is_initial(self) -> Bool { @role is :initial(_) }

pub fn Segment.text_in(self, passage: Passage) -> Str { passage.text[@span.start..@span.end] }

pub fn as_one_handle(span: Span) -> List<Segment> {
  [Segment { role: :handle, span, is_glued: false }]
}

// Divides the words from `first` among the pieces of a form that has their key. Returns none if
// they're broken up in the wrong places, as "to by" is for Toby. `skipped` is how much of the
// first word's key comes before the form.
pub fn segments_at(
  passage: Passage,
  first: Size,
  pieces: [Piece],
  skipped: Int = 0,
) -> List<Segment>? {
  var segments = List<Segment>(), at = first, used = skipped
  for piece in pieces {
    start = passage.offset_in(at, used)
    is_glued = used > 0
    var filled = 0, end = start
    while filled < piece.size {
      if filled > 0 and not may_join_words(passage, at, piece, filled) { return none }
      step = min(piece.size - filled, passage.words[at].key.size - used)
      filled += step
      used += step
      end = passage.offset_in(at, used)
      if used == passage.words[at].key.size {
        at += 1
        used = 0
      }
    }

    // One character, such as Æ, can't be two pieces.
    if start == end { return none }
    segments.push(Segment { role: piece.role, span: Span { start, end }, is_glued })
  }

  segments
}

// Says whether the gap before word `at` can be inside a piece, as in "O'Brien" or "St. John".
fn may_join_words(passage: Passage, at: Size, piece: Piece, filled: Size) -> Bool {
  gap = passage.gap_before(at)
  if gap.is_empty() { return true }
  if not piece.breaks.has(filled) { return false }
  if piece.joiners.has(gap) { return true }
  if piece.role == :handle and not words.has_blank(gap) { return not gap.has('@') }
  rest = if passage.words[at - 1].may_be_abbreviated() { gap.trim_prefix(".") } else { gap }
  is_connector(gap)
    or rest.char_list().all(c => words.is_blank(c) or words.is_dash(c) or words.is_apostrophe(c))
}

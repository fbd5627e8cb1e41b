// A place where a text mentions someone who is listed, and the ways in which it can be read.

import ./directory { Directory }
import ./handles { Setting }
import ./segments { Segment, as_one_handle }
import ./words { Span }

// How one reading divides a mention.
pub data Fit { reading: Size, segments: List<Segment> }

// `readings` has every reading that fits, and `segments` are those of the first.
pub data Mention {
  span: Span,
  text: Text,
  readings: List<Size>,
  segments: List<Segment>,
  // People may divide it differently, since "Lee" can be one's given name and another's surname.
  // This is empty if `segments` is right for everyone.
  fits: List<Fit>,
  setting: Setting,
  // The keys of the rest of the handle, before and after the mention, such as the 88 of "ann88".
  rest_of_handle: (Text, Text) = ("", ""),
}

// Returns part of a mention, by its offsets in the whole passage.
pub fn Mention.slice(self, start: Size, end: Size) -> Str {
  @text[start - @span.start..end - @span.start]
}

// Returns a mention as the earliest of one person's forms that fits it. If none does, it's their
// listed address.
pub fn Mention.as_form_of(self, person: Size, directory: Directory) -> Mention {
  claim result == Mention { ..self, segments: result.segments }

  if @fits.is_empty() { return self }
  for reading in directory.members[person].readings {
    fit = @fits.first_where(it => it.reading == reading) else continue
    return Mention { ..self, segments: fit.segments }
  }

  Mention { ..self, segments: as_one_handle(@span) }
}

// Returns the key of the whole handle that a mention is in, once `written` has taken its place.
pub fn Mention.handle_with(self, written: Str) -> Text {
  @rest_of_handle.0 + words.key(written) + @rest_of_handle.1
}

pub fn Mention.is_only_initials(self) -> Bool { @segments.all(Segment.is_initial) }

// "Ann Smith" is only a name, even if ann.smith is listed. A listed address's reading has no
// pieces.
pub fn Mention.is_listed_handle(self, directory: Directory) -> Bool {
  as_handle =
    @readings.count(reading => directory.pieces(reading).all(piece => piece.role == :handle))
  as_handle == @readings.size or (as_handle > 0 and not words.has_blank(@text))
}

pub fn Mention.ends_in_initial(self) -> Bool { @segments[@segments.size - 1].is_initial() }

// Says whether a mention is written as a handle or a file name is, with no room for a space.
pub fn Mention.is_run_together(self) -> Bool {
  if @setting != :prose { return true }
  @segments.count(segment => segment.role != :plural) > 1
    and not @segments.all(Segment.is_initial)
    and not words.has_blank(@text)
}

// Matches the forms of the listed people against the words of a text. Matches may overlap, and
// dividing.stet chooses among them.

import unicode
import ./directory { Directory }
import ./forms { Piece }
import ./handles { Run, is_connector }
import ./initials
import ./mentions { Fit, Mention }
import ./segments { Segment, as_one_handle, segments_at }
import ./words { Passage, Span }

// The keys of the contractions that a name could be half of.
const contractions: List<Text> = """
  aint arent cant couldnt didnt doesnt dont hadnt hasnt havent isnt mustnt shant shouldnt wasnt
  werent wont wouldnt were youre theyre ive weve youve theyve
  """.words()
  .map(word => "{word}")

// The words from `first` up to `end` could be this mention.
pub data Match { mention: Mention, first: Size, end: Size }

// `runs` has an item for each word, and `splits_number` for each gap.
pub type Matcher {
  pub readonly passage: read Passage,
  pub readonly directory: read Directory,
  pub readonly runs: [Run],
  splits_number: List<Bool>,
}

// No match will start or end inside one of `numbers`.
pub fn Matcher.new(
  passage: Passage,
  runs: [Run],
  directory: Directory,
  numbers: [Span],
) -> Matcher {
  Matcher { passage, directory, runs, splits_number: gaps_inside(numbers, passage) }
}

fn gaps_inside(spans: [Span], passage: Passage) -> List<Bool> {
  var inside = List.filled(passage.words.size + 1, false)
  for span in spans {
    (first, end) = passage.words_in(span)
    for at in first + 1..end { inside[at] = true }
  }

  inside
}

// Returns the matches that start at a word, from the shortest to the longest.
pub fn Matcher.matches_at(self, first: Size) -> List<Match> {
  if @listed_address(first) is some(found) { return [found] }
  var matches = List<Match>(), key = ""
  for end in first + 1..=@passage.words.size {
    key.add(@passage.words[end - 1].key)
    if key.size > @directory.longest_key { break }
    if @directory.readings_by_key.get(key) is some(readings) {
      if @mention(first, end, readings) is some(mention) {
        matches.push(Match { mention, first, end })
      }
    }

    if not @gap(end).is_empty() and not @directory.prefixes.has(key) { break }
  }

  matches
}

// Matches the mailbox of a listed address. The domain is then searched like any other text.
fn Matcher.listed_address(self, first: Size) -> Match? {
  Run { end, kind, .. } = @runs[first]
  if kind != :mailbox or @runs[first].first != first { return none }
  if @splits_number[first] or @splits_number[end] { return none }
  address = try handles.address_key(@passage.slice(first, @runs[end].end))
  reading = try @directory.reading_by_address.get(address)

  // A mailbox that's made from its owner's name keeps that form.
  owner = @directory.readings[reading].people[0]
  key = @passage.key(first, end)
  own_forms = @directory.readings_of(key, owner)
  span = @passage.span(first, end)
  segments: List<Segment> = match @mention(first, end, own_forms) {
    some(mention) => mention.segments
    none => as_one_handle(span)
  }

  // Several people may have listed the address, and it may be made from any one's name.
  is_shared = @directory.sole_person([reading]) is none
  names: [Size] = if is_shared { @directory.readings_by_key.get(key) else [] } else { [] }
  fits = @fits(first, @mention(first, end, names)?.readings else [])
  text = @passage.slice(first, end)
  mention = Mention { span, text, readings: [reading], segments, fits, setting: :listed_address }
  Match { mention, first, end }
}

fn Matcher.mention(self, first: Size, end: Size, candidates: [Size]) -> Mention? {
  if @splits_number[first] or @splits_number[end] { return none }
  var readings = List<Size>(), first_segments = List<Segment>()
  for reading in candidates {
    pieces = @directory.pieces(reading)
    segments = segments_at(@passage, first, pieces) else continue
    if not @is_plausible(first, end, pieces, segments) { continue }
    if readings.is_empty() { first_segments = segments }
    readings.push(reading)
  }

  if readings.is_empty() { return none }
  fits: List<Fit> = if readings.size > 1 { @fits(first, readings) } else { [] }
  is_handle = @is_in_handle(first, end)
  Mention {
    span: @passage.span(first, end),
    text: @passage.slice(first, end),
    readings,
    segments: first_segments,
    fits,
    setting: if is_handle { :handle } else { :prose },
    rest_of_handle: if is_handle { @rest_of_run(first, end) } else { ("", "") },
  }
}

fn Matcher.fits(self, first: Size, readings: [Size]) -> List<Fit> {
  readings.map(reading => Fit {
    reading,
    segments: segments_at(@passage, first, @directory.pieces(reading))
      else panic("a mention's readings fit it"),
  })
}

// A run that's too long to be anyone's handle is left out, since it may hold many mentions.
fn Matcher.rest_of_run(self, first: Size, end: Size) -> (Text, Text) {
  run = @runs[first]
  if (first - run.first) + (run.end - end) > @directory.longest_key { return ("", "") }
  (@passage.key(run.first, first), @passage.key(end, run.end))
}

fn Matcher.is_plausible(
  self,
  first: Size,
  end: Size,
  pieces: [Piece],
  segments: [Segment],
) -> Bool {
  for at in 1..segments.size {
    if not @may_follow(segments[at - 1], segments[at]) { return false }
  }

  if @is_in_handle(first, end) {
    if segments.any(segment => segment.role == :plural) { return false }

    // Two letters are only someone's initials if they're the whole handle, as in as@mail.com.
    run = @runs[first]
    return not segments.all(Segment.is_initial) or (run.first == first and run.end == end)
  }

  if @is_in_contraction(first) or @is_in_contraction(end) { return false }
  initials.are_plausible(@passage, first, end, pieces, segments)
}

fn Matcher.may_follow(self, previous: Segment, next: Segment) -> Bool {
  if next.role == :plural {
    return next.is_glued and words.case_of(previous.text_in(@passage)) != :lower
  }

  gap = @passage.text[previous.span.end..next.span.start]
  is_connector(gap) or match unicode.trim_where(gap, words.is_blank) {
    "" => true
    "." => previous.is_initial()
    "," => previous.role == :whole(:family)
    else => false
  }
}

// Says whether gap `at` is the apostrophe of a word such as "don't", which doesn't mention Don.
fn Matcher.is_in_contraction(self, at: Size) -> Bool {
  0 < at < @passage.words.size
    and @gap(at).char_list() is [c]
    and words.is_apostrophe(c)
    and @passage.words[at].key is "t" | "re" | "ve"
    and contractions.has(@passage.key(at - 1, at + 1))
}

fn Matcher.is_in_handle(self, first: Size, end: Size) -> Bool {
  @runs[first].kind != :plain and end <= @runs[first].end
}

pub fn Matcher.gap(self, at: Size) -> Str { @passage.gap_before(at) }

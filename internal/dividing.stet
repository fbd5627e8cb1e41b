// Decides where one mention ends and the next begins. Two names side by side can spell a third, so
// three rules drop the matches that are really two mentions. The longest match that's left wins.
//
// Two of the rules look ahead at the next name, and each sees it as the rules before it leave it.
// If a rule saw its own work, it would follow a row of names to its end, from each name in the row.

import ./forms { Piece }
import ./matching { Match, Matcher }
import ./mentions { Mention }
import ./ordinary
import ./segments { segments_at }
import ./words

// Mentions come back in the order of the text, and don't overlap.
pub fn divide(matcher: Matcher) -> List<Mention> {
  var mentions = List<Mention>(), next = 0
  for first in 0..matcher.passage.words.size {
    if first < next { continue }
    var matches = matcher.matches_at(first)
    if matches.is_empty() { continue }
    divide_after_family_name(matcher, edit matches)
    divide_at_line_break(matcher, edit matches)
    divide_before_next_name(matcher, edit matches)
    best = matches.pop() else continue
    next = best.end
    mentions.push(best.mention)
  }

  mentions
}

// These two are the looks ahead of the second rule and the third.
fn left_by_first_rule(matcher: Matcher, first: Size) -> List<Match> {
  var matches = matcher.matches_at(first)
  divide_after_family_name(matcher, edit matches)
  matches
}

fn left_by_second_rule(matcher: Matcher, first: Size) -> List<Match> {
  var matches = left_by_first_rule(matcher, first)
  divide_at_line_break(matcher, edit matches)
  matches
}

// The first rule: "Mr Smith, Ann" may be about two people, and so may "Smith," with "Ann" on the
// next line. The family name has to be a match by itself, so the shortest match always stays.
fn divide_after_family_name(matcher: Matcher, edit matches: List<Match>) {
  var kept = 1
  for _ in 1..matches.size {
    if is_family_name_apart(matcher, matches[kept], matches[..kept]) {
      matches.remove(kept)
    } else {
      kept += 1
    }
  }
}

// Words that are also a name in another way stay together, as "Mr Lee Kim" does if Lee Kim and
// Kim Lee are both listed. A handle that's just the person's own name doesn't count as another way.
fn is_family_name_apart(matcher: Matcher, found: Match, shorter: [Match]) -> Bool {
  readings = found.mention.readings
  if not readings.any(reading => is_titled_or_wrapped(matcher, found.first, reading, shorter)) {
    return false
  }

  is_one_persons = matcher.directory.sole_person(readings) is not none
  readings.all(
    reading => is_titled_or_wrapped(matcher, found.first, reading, shorter)
      or (is_one_persons and matcher.directory.pieces(reading)[0].role == :handle)
  )
}

// Says whether a reading is a family name and then a given name, with a title before them or a line
// break between them.
fn is_titled_or_wrapped(matcher: Matcher, first: Size, reading: Size, shorter: [Match]) -> Bool {
  given = given_after_family(matcher, first, reading, shorter) else return false
  ordinary.ends_with_title(matcher.passage.text[..matcher.passage.words[first].start])
    or words.has_line_break(matcher.gap(given))
}

// The second rule: "James" and "Lee" are two mentions if the second line starts with "Lee Wong" or
// "Lee:". No shorter match may cross the line break at which a longer one was divided.
fn divide_at_line_break(matcher: Matcher, edit matches: List<Match>) {
  var limit = matcher.passage.words.size
  for index in reverse 0..matches.size {
    end = matches[index].end
    if end <= limit {
      limit = start_of_separate_line(matcher, matches[index], matches[..index]) else limit
    }

    if end > limit { matches.remove(index) }
  }
}

// Returns the first word of the last of a match's lines that starts another name, or is a label.
fn start_of_separate_line(matcher: Matcher, found: Match, shorter: [Match]) -> Size? {
  for at in reverse found.first + 1..found.end {
    if not words.has_line_break(matcher.gap(at)) { continue }
    if left_by_first_rule(matcher, at).any(next => reaches_past(matcher, next, found.end))
        or is_label(matcher, at, found.end, shorter) {
      return at
    }
  }

  none
}

// Says whether a match's words from `at`, which starts a line, are a speaker's label.
fn is_label(matcher: Matcher, at: Size, end: Size, shorter: [Match]) -> Bool {
  // The last dot of "T.J.:" is part of the name.
  is_abbreviated = matcher.passage.words[end - 1].may_be_abbreviated()
    and left_by_first_rule(matcher, at).any(next => next.end == end)
  after = if is_abbreviated { matcher.gap(end).trim_prefix(".") } else { matcher.gap(end) }
  if not words.starts_with_colon(after) { return false }

  // "Mc" above "Donald:" has to stay together, or neither half would be hidden.
  if shorter.any(found => found.end == at and not found.mention.ends_in_initial()) { return true }
  initials =
    matcher.passage.words[at..end].find_where(word => not word.is_one_letter()) else return true
  not left_by_first_rule(matcher, at + initials).is_empty()
}

// The third rule: "Lee Ann Smith", "Lee, A. Smith" and "Lee ann@mail.com" are each two mentions,
// even if Ann Lee is listed. It stops at the longest match that stays, since that one wins.
fn divide_before_next_name(matcher: Matcher, edit matches: List<Match>) {
  for index in reverse 0..matches.size {
    if not runs_into_next_name(matcher, matches[index], matches[..index]) { return }
    matches.truncate(index)
  }
}

fn runs_into_next_name(matcher: Matcher, found: Match, shorter: [Match]) -> Bool {
  for at in found.first + 1..found.end {
    if was_listed_with(matcher, found.mention, at) { continue }
    run = matcher.runs[at]
    starts_handle = run.first == at and run.kind != :plain
    if starts_handle and run.kind == :mailbox and matcher.passage.words[at].kind != :glyph {
      return true
    }

    starts_given_name = found.mention.readings.any(
      reading => given_after_family(matcher, found.first, reading, shorter) == at
    )

    if starts_handle or starts_given_name or matcher.gap(at).has(',') {
      if left_by_second_rule(matcher, at).any(next => reaches_past(matcher, next, found.end)) {
        return true
      }
    }
  }

  false
}

// Says whether gap `at` is part of the name or handle itself, as the & of tom&jerry@mail.com is.
fn was_listed_with(matcher: Matcher, mention: Mention, at: Size) -> Bool {
  start = matcher.passage.words[at].start
  mention.segments.any(segment => segment.span.start < start < segment.span.end)
    and mention.readings.any(
      reading => matcher.directory.pieces(reading).any(piece => piece.joiners.has(matcher.gap(at)))
    )
}

// If a reading is a family name and then a whole given name, returns the word that starts that.
// `shorter` has the shorter matches that start at word `first`.
fn given_after_family(matcher: Matcher, first: Size, reading: Size, shorter: [Match]) -> Size? {
  pieces = matcher.directory.pieces(reading)
  if pieces is not [Piece { role: :whole(:family), .. }, Piece { role: :whole(:given), .. }, ..] {
    return none
  }

  // Each half has to be found by itself, as those of "smithann" and "smith.annm@" wouldn't be.
  segments = segments_at(matcher.passage, first, pieces) else panic("a mention's readings fit it")
  if segments.any(segment => segment.is_glued and segment.is_initial()) { return none }
  shorter.first_where(found => found.mention.span == segments[0].span)?.end
}

// Says whether the next name goes on past word `end`. "Ann O" doesn't count in "Ann O Brien", since
// choosing it would leave Brien showing. The second rule asks this too, so it looks ahead as that
// one does.
fn reaches_past(matcher: Matcher, next: Match, end: Size) -> Bool {
  if next.end <= end { return false }
  not next.mention.ends_in_initial()
    or left_by_first_rule(matcher, next.end - 1)
      .all(other => other.end == next.end or other.mention.segments[0].is_initial())
}

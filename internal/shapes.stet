// Reads the shapes of identifiers, and finds the numbers in a text that fit them.

import ./checks { Check }
import ./fences { Fences }
import ./words { Passage, Span }

// Below these sizes, a date or a price would too often spell a known number, or pass a check.
const shortest_known_regrouped = 6
const shortest_valid_with_dashes = 12

// In a pattern, # is a digit, @ is a letter and * is either. Letters and digits stand for
// themselves, and anything else marks a place where a number may be broken up.
pub data Shape { pattern: Text, check: Check = :unchecked }

pub type Slot = digit | letter | either | fixed(u8)

pub type Template {
  pub readonly shape: Shape,
  pub readonly slots: List<Slot>,
  // The slots that may have a separator before them.
  breaks: Set<Int>,
}
  claim every at in @shape.check.positions(@slots.size) { @slots.get(at) == Slot.digit }

// `template` is a position in the list that was searched for.
pub data Number { span: Span, key: Text, template: Size }

// A scrap is text that fits a shape, but only together with a handle or part of another number.
// `unknown` has the keys of text that was only passed over because it isn't a known number.
pub data Found { numbers: List<Number>, scraps: List<Span>, unknown: List<Text> }

// What a number has where its pattern has no break. One that's `dashed` may have spaces too.
type Grouping = as_pattern | spaced | dashed

type Candidate {
  first: Size,
  end: Size,
  key: Text,
  template: Size,
  is_confirmed: Bool,
  is_regrouped: Bool,
  must_be_known: Bool,
  crosses_fence: Bool,
  may_win: Bool,
}

// Returns none if the pattern isn't ASCII, has nothing to vary, or has no # for a check digit.
pub fn Template.read(shape: Shape) -> Template? {
  if not shape.pattern.bytes.is_ascii() { return none }
  var slots = List<Slot>(), breaks = Set<Int>()
  for byte in shape.pattern.bytes {
    match byte {
      '#' => slots.push(:digit)
      '@' => slots.push(:letter)
      '*' => slots.push(:either)
      '0'..='9' | 'a'..='z' | 'A'..='Z' => slots.push(:fixed(byte.lower_ascii()))
      else => breaks.add(slots.size)
    }
  }

  if slots.all(slot => slot is :fixed(_)) { return none }
  if shape.check.positions(slots.size).any(at => slots.get(at) != :digit) { return none }
  Template { shape, slots, breaks }
}

// Says that a key has what each slot asks for. Its check digits may be wrong.
pub spec fn Template.describes(self, key: [u8]) -> Bool {
  key.size == @slots.size and every at, slot in @slots { slot.describes(key[at]) }
}

pub spec fn Slot.describes(self, byte: u8) -> Bool {
  match self {
    :digit => '0' <= byte <= '9'
    :letter => 'a' <= byte <= 'z'
    :either => '0' <= byte <= '9' or 'a' <= byte <= 'z'
    :fixed(wanted) => byte == wanted
  }
}

pub fn Template.fits(self, key: [u8]) -> Bool {
  claim result == @describes(key)

  key.size == @slots.size and @fits_at(0, key)
}

// Says whether a key fits, and has check digits that show it to be a number of this kind.
pub fn Template.confirms(self, key: [u8]) -> Bool {
  @shape.check != :unchecked and @fits(key) and @shape.check.accepts(key)
}

// Says that a key fits the template at position `at`.
pub spec fn is_described(key: Text, at: Size, templates: [Template]) -> Bool {
  opaque

  at < templates.size and templates[at].describes(key)
}

// Numbers come back in the order of the text, and don't overlap. `known` has the keys of real ones.
pub fn find(passage: Passage, templates: [Template], known: Set<Text>, fences: Fences) -> Found {
  claim every number in result.numbers { is_described(number.key, number.template, templates) }

  all = find_candidates(passage, templates, fences)
  (numbers, scraps) = choose(passage, fences, all.filter(it => it.counts(known)))
  unknown = all.filter(it => not it.counts(known)).map(it => it.key)
  Found { numbers, scraps, unknown }
}

// Returns the keys of the numbers that are found if they win their overlaps, and could lose to one
// that becomes known. Once these are known, knowing more can't turn up a new number.
pub fn contenders(passage: Passage, templates: [Template], fences: Fences) -> List<Text> {
  find_candidates(passage, templates, fences)
    .filter(it => (it.is_regrouped or it.crosses_fence) and it.may_win and not it.must_be_known)
    .map(it => it.key)
}

// Getting to know more numbers changes nothing, unless one of them was passed over.
pub proof fn only_unknown_numbers_matter(
  passage: Passage,
  templates: [Template],
  earlier: Set<Text>,
  later: Set<Text>,
  fences: Fences,
) {
  require every key in earlier { later.has(key) }

  claim if find(passage, templates, earlier, fences) returns before
      and find(passage, templates, later, fences) returns after {
    if (every key in before.unknown { not later.has(key) }) { identical(before, after) }
  }

  if find_candidates(passage, templates, fences) returns all {
    if all.all(it => it.counts(earlier) == it.counts(later)) {
      filter_same(all, it => it.counts(earlier), it => it.counts(later))
      filter_same(all, it => not it.counts(earlier), it => not it.counts(later))
    }
  }
}

fn Candidate.counts(self, known: Set<Text>) -> Bool { not @must_be_known or known.has(@key) }

// Settles overlaps, and returns the numbers and the scraps.
fn choose(
  passage: Passage,
  fences: Fences,
  take candidates: List<Candidate>,
) -> (List<Number>, List<Span>) {
  claim every number in result.0 {
    any candidate in old candidates {
      number.key == candidate.key and number.template == candidate.template
    }
  }

  // "2026 4111 1111 1111 1111" fits a card's shape in two places, and the check digit tells which
  // is meant. Failing that, the longest wins, and then the first.
  candidates.sort_by(
    candidate => (
      candidate.crosses_fence,
      candidate.is_regrouped,
      not candidate.is_confirmed,
      -candidate.key.size,
    )
  )
  var numbers = List<Number>(), is_taken = List.filled(passage.words.size, false)
  for candidate in candidates {
    if not candidate.may_win or is_taken[candidate.first..candidate.end].has(true) { continue }
    for at in candidate.first..candidate.end { is_taken[at] = true }
    span = passage.span(candidate.first, candidate.end)
    numbers.push(Number { span, key: candidate.key, template: candidate.template })
  }

  // That choice can be wrong, so what's left of the losers may be part of a real number.
  var scraps = List<Span>()
  for candidate in candidates {
    for first in candidate.first..candidate.end {
      if is_taken[first] { continue }

      // What's beside a handle gets one mask, which stops short of any name.
      var end = first + 1
      if candidate.crosses_fence and not fences.is_named(first) {
        while end < candidate.end and not is_taken[end] and not fences.is_named(end) { end += 1 }
      }

      for at in first..end { is_taken[at] = true }
      scraps.push(passage.span(first, end))
    }
  }

  numbers.sort_by_int(number => number.span.start)
  scraps.sort_by_int(scrap => scrap.start)
  (numbers, scraps)
}

fn find_candidates(passage: Passage, templates: [Template], fences: Fences) -> List<Candidate> {
  claim every candidate in result { is_described(candidate.key, candidate.template, templates) }

  var candidates = List<Candidate>()
  for first in 0..passage.words.size {
    for index, template in templates {
      (end, grouping) = template.end_of_match(passage, first) else continue
      key = passage.key(first, end)
      is_confirmed = template.confirms(key)
      must_be_known = not grouping.is_convincing(is_confirmed, key.size)
      if must_be_known and key.size < shortest_known_regrouped { continue }
      crossing = fences.crossing(first, end)
      candidate = Candidate {
        first,
        end,
        key,
        template: index,
        is_confirmed,
        is_regrouped: grouping != :as_pattern,
        must_be_known,
        crosses_fence: crossing != :nothing,
        may_win: crossing == :nothing,
      }

      // A real number keeps its stand-in, even if one of its groups is someone's handle.
      if crossing == :whole_handle {
        is_doubtful = must_be_known or not is_confirmed
        candidates.push(Candidate { ..candidate, must_be_known: is_doubtful, may_win: true })
      }

      candidates.push(candidate)
    }
  }

  candidates
}

// Says whether text that's grouped this way is taken for a number, even if it isn't a known one.
fn Grouping.is_convincing(self, is_confirmed: Bool, size: Size) -> Bool {
  match self {
    :as_pattern => true
    :spaced => is_confirmed
    :dashed => is_confirmed and size >= shortest_valid_with_dashes
  }
}

// Returns the word after a number that starts at word `first`, and how it's grouped. Where the
// pattern has no break, all but a single space or dash is more likely to mean a date or a price.
fn Template.end_of_match(self, passage: Passage, first: Size) -> (Size, Grouping)? {
  claim if result is some((end, _)) { @describes(words.joined_keys(passage.words, first, end)) }

  var filled = 0, grouping = Grouping.as_pattern
  for at in first..passage.words.size {
    spec so_far = words.joined_keys(passage.words, first, at)

    invariant filled == so_far.size <= @slots.size
    invariant every done in 0..filled { @slots[done].describes(so_far[done]) }

    if not @fits_at(filled, passage.words[at].key) { return none }
    gap = passage.gap_before(at)
    if at > first and not @may_have_gap(filled, gap) {
      if words.is_one_space(gap) {
        if grouping == :as_pattern { grouping = :spaced }
      } else {
        if not words.is_one_dash(gap) { return none }
        grouping = :dashed
      }
    }

    filled += passage.words[at].key.size
    if filled == @slots.size { return (at + 1, grouping) }
  }

  none
}

fn Template.may_have_gap(self, slot: Int, gap: Str) -> Bool {
  gap.is_empty() or (@breaks.has(slot) and gap.char_list().all(c => @is_separator(c)))
}

fn Template.is_separator(self, c: Char) -> Bool {
  words.is_blank(c)
    or words.is_dash(c)
    or words.is_long_vowel(c)
    or c is '.' | '/' | '_'
    or (c is not '#' | '@' | '*' and @shape.pattern.contains("{c}"))
}

fn Template.fits_at(self, first_slot: Int, key: [u8]) -> Bool {
  if key.size > @slots.size - first_slot { return false }
  for at, byte in key {
    if not @slots[first_slot + at].holds(byte) { return false }
  }

  true
}

fn Slot.holds(self, byte: u8) -> Bool {
  match self {
    :digit => byte.is_digit()
    :letter => byte is 'a'..='z'
    :either => byte is '0'..='9' | 'a'..='z'
    :fixed(wanted) => byte == wanted
  }
}

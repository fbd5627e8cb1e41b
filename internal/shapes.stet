// Reads the shapes of identifiers, and finds the numbers in a text that fit them.

import ./checks { Check }
import ./words { Passage, Span }

// In a pattern, # is a digit, @ is a letter and * is either. Letters and digits stand for
// themselves, and anything else marks a place where a number may be broken up.
pub data Shape { pattern: Text, check: Check = :unchecked }

pub type Slot = digit | letter | either | fixed(u8)

pub type Template {
  pub readonly shape: Shape,
  pub readonly slots: List<Slot>,
  // The slots that may have a separator before them.
  breaks: Set<Int>,
}
  claim every at in @shape.check.positions(@slots.size) { @slots.get(at) == Slot.digit }

// `template` is a position in the list that was searched for.
pub data Number { span: Span, key: Text, template: Size }

// A scrap is a word that fits a shape, but only together with part of another number.
pub data Found { numbers: List<Number>, scraps: List<Span> }

type Candidate {
  first: Size,
  end: Size,
  key: Text,
  template: Size,
  is_confirmed: Bool,
  is_regrouped: Bool,
}

// Returns none if the pattern isn't ASCII, has nothing to vary, or has no # for a check digit.
pub fn Template.read(shape: Shape) -> Template? {
  if not shape.pattern.bytes.is_ascii() { return none }
  var slots = List<Slot>(), breaks = Set<Int>()
  for byte in shape.pattern.bytes {
    match byte {
      '#' => slots.push(:digit)
      '@' => slots.push(:letter)
      '*' => slots.push(:either)
      '0'..='9' | 'a'..='z' | 'A'..='Z' => slots.push(:fixed(byte.lower_ascii()))
      else => breaks.add(slots.size)
    }
  }

  if slots.all(slot => slot is :fixed(_)) { return none }
  if shape.check.positions(slots.size).any(at => slots.get(at) != :digit) { return none }
  Template { shape, slots, breaks }
}

// Says that a key has what each slot asks for. Its check digits may be wrong.
pub spec fn Template.describes(self, key: [u8]) -> Bool {
  key.size == @slots.size and every at, slot in @slots { slot.describes(key[at]) }
}

pub spec fn Slot.describes(self, byte: u8) -> Bool {
  match self {
    :digit => '0' <= byte <= '9'
    :letter => 'a' <= byte <= 'z'
    :either => '0' <= byte <= '9' or 'a' <= byte <= 'z'
    :fixed(wanted) => byte == wanted
  }
}

pub fn Template.fits(self, key: [u8]) -> Bool {
  claim result == @describes(key)

  key.size == @slots.size and @fits_at(0, key)
}

// Says that a key fits the template at position `at`.
pub spec fn is_described(key: Text, at: Size, templates: [Template]) -> Bool {
  opaque

  at < templates.size and templates[at].describes(key)
}

// Numbers come back in the order of the text, and don't overlap.
pub fn find(passage: Passage, templates: [Template]) -> Found {
  claim every number in result.numbers { is_described(number.key, number.template, templates) }

  var candidates = find_candidates(passage, templates)

  // "2026 4111 1111 1111 1111" fits a card's shape in two places, and the check digit tells which
  // is meant. Failing that, the longest wins, and then the first.
  candidates.sort_by(
    candidate => (candidate.is_regrouped, not candidate.is_confirmed, -candidate.key.size)
  )
  var numbers = List<Number>(), is_taken = List.filled(passage.words.size, false)
  for candidate in candidates {
    if is_taken[candidate.first..candidate.end].has(true) { continue }
    for at in candidate.first..candidate.end { is_taken[at] = true }
    span = passage.span(candidate.first, candidate.end)
    numbers.push(Number { span, key: candidate.key, template: candidate.template })
  }

  // That choice can be wrong, so what's left of the losers may be part of a real number.
  var scraps = List<Span>()
  for candidate in candidates {
    for at in candidate.first..candidate.end {
      if not is_taken[at] { scraps.push(passage.span(at, at + 1)) }
      is_taken[at] = true
    }
  }

  numbers.sort_by_int(number => number.span.start)
  scraps.sort_by_int(scrap => scrap.start)
  Found { numbers, scraps }
}

fn find_candidates(passage: Passage, templates: [Template]) -> List<Candidate> {
  claim every candidate in result { is_described(candidate.key, candidate.template, templates) }

  var candidates = List<Candidate>()
  for first in 0..passage.words.size {
    for index, template in templates {
      (end, is_regrouped) = template.end_of_match(passage, first) else continue
      key = passage.key(first, end)
      is_confirmed = template.shape.check != :unchecked and template.shape.check.accepts(key)
      if is_regrouped and not is_confirmed { continue }
      candidates.push(Candidate { first, end, key, template: index, is_confirmed, is_regrouped })
    }
  }

  candidates
}

// Returns the word after a number that starts at word `first`, and whether it has spaces where the
// pattern has none, as one that was read aloud may. Other separators there are more likely to mean
// dates or prices.
fn Template.end_of_match(self, passage: Passage, first: Size) -> (Size, Bool)? {
  claim if result is some((end, _)) { @describes(words.joined_keys(passage.words, first, end)) }

  var filled = 0, is_regrouped = false
  for at in first..passage.words.size {
    spec so_far = words.joined_keys(passage.words, first, at)

    invariant filled == so_far.size <= @slots.size
    invariant every done in 0..filled { @slots[done].describes(so_far[done]) }

    if not @fits_at(filled, passage.words[at].key) { return none }
    gap = passage.gap_before(at)
    if at > first and not @may_have_gap(filled, gap) {
      if not words.is_one_space(gap) { return none }
      is_regrouped = true
    }

    filled += passage.words[at].key.size
    if filled == @slots.size { return (at + 1, is_regrouped) }
  }

  none
}

fn Template.may_have_gap(self, slot: Int, gap: Str) -> Bool {
  gap.is_empty() or (@breaks.has(slot) and gap.char_list().all(c => @is_separator(c)))
}

fn Template.is_separator(self, c: Char) -> Bool {
  words.is_blank(c)
    or words.is_dash(c)
    or words.is_long_vowel(c)
    or c is '.' | '/' | '_'
    or (c is not '#' | '@' | '*' and @shape.pattern.contains("{c}"))
}

fn Template.fits_at(self, first_slot: Int, key: [u8]) -> Bool {
  if key.size > @slots.size - first_slot { return false }
  for at, byte in key {
    if not @slots[first_slot + at].holds(byte) { return false }
  }

  true
}

fn Slot.holds(self, byte: u8) -> Bool {
  match self {
    :digit => byte.is_digit()
    :letter => byte is 'a'..='z'
    :either => byte is '0'..='9' | 'a'..='z'
    :fixed(wanted) => byte == wanted
  }
}

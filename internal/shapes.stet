// Reads the shapes of identifiers, and says which text fits them.

import ./checks { Check }
import ./words { Passage }

// In a pattern, # is a digit, @ is a letter and * is either. Letters and digits stand for
// themselves, and anything else marks a place where a number may be broken up.
pub data Shape { pattern: Text, check: Check = :unchecked }

pub type Slot = digit | letter | either | fixed(u8)

pub type Template {
  pub readonly shape: Shape,
  pub readonly slots: List<Slot>,
  // The slots that may have a separator before them.
  breaks: Set<Int>,
}
  claim every at in @shape.check.positions(@slots.size) { @slots.get(at) == Slot.digit }

// What a number has where its pattern has no break. One that's `dashed` may have spaces too.
pub type Grouping = as_pattern | spaced | dashed

// Returns none if the pattern isn't ASCII, has nothing to vary, or has no # for a check digit.
pub fn Template.read(shape: Shape) -> Template? {
  if not shape.pattern.bytes.is_ascii() { return none }
  var slots = List<Slot>(), breaks = Set<Int>()
  for byte in shape.pattern.bytes {
    match byte {
      '#' => slots.push(:digit)
      '@' => slots.push(:letter)
      '*' => slots.push(:either)
      '0'..='9' | 'a'..='z' | 'A'..='Z' => slots.push(:fixed(byte.lower_ascii()))
      else => breaks.add(slots.size)
    }
  }

  if slots.all(slot => slot is :fixed(_)) { return none }
  if shape.check.positions(slots.size).any(at => slots.get(at) != :digit) { return none }
  Template { shape, slots, breaks }
}

// Says that a key has what each slot asks for. Its check digits may be wrong.
pub spec fn Template.describes(self, key: [u8]) -> Bool {
  key.size == @slots.size and every at, slot in @slots { slot.describes(key[at]) }
}

pub spec fn Slot.describes(self, byte: u8) -> Bool {
  match self {
    :digit => '0' <= byte <= '9'
    :letter => 'a' <= byte <= 'z'
    :either => '0' <= byte <= '9' or 'a' <= byte <= 'z'
    :fixed(wanted) => byte == wanted
  }
}

pub fn Template.fits(self, key: [u8]) -> Bool {
  claim result == @describes(key)

  key.size == @slots.size and @fits_at(0, key)
}

// Says whether a key fits, and has check digits that show it to be a number of this kind.
pub fn Template.confirms(self, key: [u8]) -> Bool {
  @shape.check != :unchecked and @fits(key) and @shape.check.accepts(key)
}

// Says that a key fits the template at position `at`.
pub spec fn is_described(key: Text, at: Size, templates: [Template]) -> Bool {
  opaque

  at < templates.size and templates[at].describes(key)
}

// Returns the word after a number that starts at word `first`, and how it's grouped. Where the
// pattern has no break, all but a single space or dash is more likely to mean a date or a price.
pub fn Template.end_of_match(self, passage: Passage, first: Size) -> (Size, Grouping)? {
  claim if result is some((end, _)) { @describes(words.joined_keys(passage.words, first, end)) }

  var filled = 0, grouping = Grouping.as_pattern
  for at in first..passage.words.size {
    spec so_far = words.joined_keys(passage.words, first, at)

    invariant filled == so_far.size <= @slots.size
    invariant every done in 0..filled { @slots[done].describes(so_far[done]) }

    if not @fits_at(filled, passage.words[at].key) { return none }
    gap = passage.gap_before(at)
    if at > first and not @may_have_gap(filled, gap) {
      if words.is_one_space(gap) {
        if grouping == :as_pattern { grouping = :spaced }
      } else {
        if not words.is_one_dash(gap) { return none }
        grouping = :dashed
      }
    }

    filled += passage.words[at].key.size
    if filled == @slots.size { return (at + 1, grouping) }
  }

  none
}

fn Template.may_have_gap(self, slot: Int, gap: Str) -> Bool {
  gap.is_empty() or (@breaks.has(slot) and gap.char_list().all(c => @is_separator(c)))
}

fn Template.is_separator(self, c: Char) -> Bool {
  words.is_blank(c)
    or words.is_dash(c)
    or words.is_long_vowel(c)
    or c is '.' | '/' | '_'
    or (c is not '#' | '@' | '*' and @shape.pattern.contains("{c}"))
}

fn Template.fits_at(self, first_slot: Int, key: [u8]) -> Bool {
  if key.size > @slots.size - first_slot { return false }
  for at, byte in key {
    if not @slots[first_slot + at].holds(byte) { return false }
  }

  true
}

fn Slot.holds(self, byte: u8) -> Bool {
  match self {
    :digit => byte.is_digit()
    :letter => byte is 'a'..='z'
    :either => byte is '0'..='9' | 'a'..='z'
    :fixed(wanted) => byte == wanted
  }
}

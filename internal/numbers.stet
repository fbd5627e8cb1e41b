// Invents replacement numbers, and writes them the way that the originals were written.

import random { Rng }
import unicode
import ./checks { Check }
import ./endings
import ./ledger { Alias, Ledger, Original }
import ./shapes { Slot, Template }
import ./words

// This nearly always finds a free ending until nine in ten are in use, and a shape may have none.
const most_draws_for_ending = 100

// Says that `stand_in` fits the template that `original` fits, has its digits and its letters in
// the same places, and has valid check digits.
pub spec fn is_replacement(template: Template, original: [u8], stand_in: [u8]) -> Bool {
  template.describes(original)
    and template.describes(stand_in)
    and (every at in 0..original.size { stand_in[at].is_digit() == original[at].is_digit() })
    and template.shape.check.accepts(stand_in)
}

// Says that each number's stand-in is a replacement by one of these templates.
pub spec fn are_replacements(ledger: Ledger, templates: [Template]) -> Bool {
  every original, aliases in ledger.stand_ins {
    if original is :number(key) {
      aliases.size == 1
        and any template in templates { is_replacement(template, key, aliases[0].key) }
    }
  }
}

// Says that a key fits a template that has a check, and passes it.
pub spec fn is_valid(template: Template, key: [u8]) -> Bool {
  template.shape.check != :unchecked
    and template.describes(key)
    and template.shape.check.accepts(key)
}

// Says that each valid number that had no stand-in in `earlier` has one that's valid in the same
// way.
pub spec fn stay_valid(ledger: Ledger, earlier: Ledger, templates: [Template]) -> Bool {
  every key: Text {
    if ledger.stand_ins.get(:number(key)) is some(aliases)
        and not earlier.stand_ins.has(:number(key))
        and (any template in templates { is_valid(template, key) }) {
      aliases.size == 1 and any template in templates {
        is_valid(template, key) and is_valid(template, aliases[0].key)
      }
    }
  }
}

// Returns the position of the template to make a number's stand-in from. One whose check it passes
// comes before the one that found it, so that a valid card is never replaced by an invalid one.
pub fn template_for(key: Text, found_by: Size, templates: [Template]) -> Size {
  proved require found_by < templates.size and templates[found_by].describes(key)

  claim result < templates.size and templates[result].describes(key)
  claim if (any template in templates { is_valid(template, key) }) {
    is_valid(templates[result], key)
  }

  if templates[found_by].confirms(key) { return found_by }
  templates.find_where(template => template.confirms(key)) else found_by
}

// Returns the position of the template that says the most about a number that no search has found.
pub fn closest_template(key: Text, templates: [Template]) -> Size {
  claim result < templates.size and templates[result].describes(key)

  closest = templates.find_max_by(
    template => (template.fits(key), template.slots.count(slot => slot is :fixed(_)))
  )
  if closest is some(at) and templates[at].fits(key) { return at }
  panic("every known number fits a shape")
}

// Gives a number its stand-in. Returns false if every number of its shape is real or in use.
pub fn assign(
  edit ledger: Ledger,
  key: Str,
  template: Template,
  needs_ending: Bool,
  edit rng: Rng,
) -> Bool {
  proved require template.describes(key)

  claim ledger.keeps(old ledger)
  claim if result {
    ledger.stand_ins.get(:number(key)) is some([alias]) and is_replacement(template, key, alias.key)
  }

  claim every other: Original {
    if not result or other != :number(key) {
      ledger.stand_ins.get(other) == (old ledger).stand_ins.get(other)
    }
  }

  is_digit = outline(key)
  var stand_in = choose(ledger, template, is_digit, needs_ending, none, edit rng) else return false
  if endings.are_alike(stand_in, key) and ending_can_vary(template, stand_in) {
    stand_in =
      choose(ledger, template, is_digit, needs_ending, endings.of(stand_in), edit rng) else stand_in
  }

  if not ledger.assign(:number(key), [Alias { text: stand_in, key: stand_in }]) { return false }
  if needs_ending { reserve_ending(edit ledger, key) }
  true
}

// Keeps others from being given the ending of a number's stand-in, if that can be written.
pub fn reserve_ending(edit ledger: Ledger, key: Str) {
  claim ledger.keeps(old ledger) and identical(ledger.stand_ins, (old ledger).stand_ins)

  aliases = copy (ledger.stand_ins.get(:number(key)) else return)
  if endings.are_alike(aliases[0].key, key) { return }
  if endings.of(aliases[0].key) is some(ending) { _ = ledger.reserve(:number(key), ending) }
}

// Two numbers with the same outline would be given the same stand-in, unless the first draw ends as
// just one of them does. So it tells nothing more about which of them it hides.
pub fn stand_in_hides_original(
  ledger: Ledger,
  template: Template,
  needs_ending: Bool,
  rng: Rng,
  a: Str,
  b: Str,
) -> ProofOnly<Bool> {
  proved require template.describes(a) and template.describes(b)
  proved require every at in 0..a.size { a[at].is_digit() == b[at].is_digit() }
  proved require not ledger.stand_ins.has(:number(a)) and not ledger.stand_ins.has(:number(b))

  claim result

  var rng_first = copy rng
  first = choose(ledger, template, outline(a), needs_ending, none, edit rng_first)
  if first is some(drawn) and endings.are_alike(drawn, a) != endings.are_alike(drawn, b) {
    return proof_only(true)
  }

  var with_a = copy ledger, with_b = copy ledger, rng_a = copy rng, rng_b = copy rng
  has_a = assign(edit with_a, a, template, needs_ending, edit rng_a)
  has_b = assign(edit with_b, b, template, needs_ending, edit rng_b)
  proof_only(
    has_a == has_b
      and with_a.stand_ins.get(:number(a)) == with_b.stand_ins.get(:number(b))
      and identical(rng_a, rng_b)
  )
}

// Says which places have a digit. It's all that a stand-in may take from its original.
fn outline(key: [u8]) -> List<Bool> { key.map(byte => byte.is_digit()) }

spec fn suits(slot: Slot, is_digit: Bool) -> Bool {
  match slot {
    :digit => is_digit
    :letter => not is_digit
    :either => true
    :fixed(byte) => byte.is_digit() == is_digit
  }
}

// An ending that isn't free would be masked, so a number that needs one draws again.
fn choose(
  ledger: Ledger,
  template: Template,
  is_digit: [Bool],
  needs_ending: Bool,
  avoided_ending: Str?,
  edit rng: Rng,
) -> Text? {
  proved require is_digit.size == template.slots.size
  proved require every at, slot in template.slots { suits(slot, is_digit[at]) }

  claim if result is some(number) { is_made_from(template, is_digit, number) }

  if needs_ending {
    for _ in 1..most_draws_for_ending {
      number = try invent(ledger, template, is_digit, avoided_ending, edit rng)
      if endings.of(number) is some(ending) and ledger.is_free(ending) { return number }
    }
  }

  invent(ledger, template, is_digit, avoided_ending, edit rng)
}

spec fn is_made_from(template: Template, is_digit: [Bool], number: [u8]) -> Bool {
  template.describes(number)
    and number.size == is_digit.size
    and (every at in 0..number.size { number[at].is_digit() == is_digit[at] })
    and template.shape.check.accepts(number)
}

fn invent(
  ledger: Ledger,
  template: Template,
  is_digit: [Bool],
  avoided_ending: Str?,
  edit rng: Rng,
) -> Text? {
  proved require is_digit.size == template.slots.size
  proved require every at, slot in template.slots { suits(slot, is_digit[at]) }

  claim if result is some(number) { is_made_from(template, is_digit, number) }

  check = template.shape.check
  check_positions = check.positions(is_digit.size)
  var draft = List<u8>(), digits = List<Size>(), letters = List<Size>()
  for at, slot in template.slots {
    invariant draft.size == at
    invariant every place in digits { place < at and template.slots[place] is not :fixed(_) }
    invariant every place in letters { place < at and template.slots[place] is not :fixed(_) }

    if slot is :fixed(byte) {
      draft.push(byte)
    } else if check_positions.has(at) {
      draft.push('0')
    } else if is_digit[at] {
      digits.push(at)
      draft.push('0')
    } else {
      letters.push(at)
      draft.push('a')
    }
  }

  // Draws and counting take turns. A draw jumps clear of a long run of real numbers, and counting
  // finds the last free number, or that there's none.
  varied = digits + letters
  redraw(edit draft, varied, edit rng)
  start = copy draft
  var drawn = copy draft
  loop {
    invariant template.describes(draft) and template.describes(drawn)
    invariant every at in 0..draft.size {
      draft[at].is_digit() == is_digit[at] and drawn[at].is_digit() == is_digit[at]
    }

    if completed(check, draft) is some(number) {
      if is_usable(number, ledger, avoided_ending) { return number }
      advance(edit draft, letters)
    }

    redraw(edit drawn, varied, edit rng)
    if completed(check, drawn) is some(number) and is_usable(number, ledger, avoided_ending) {
      return number
    }

    // If these digits have no check digit, other letters wouldn't help, and they're never tried.
    if letters.all(at => draft[at] == start[at]) { advance(edit draft, digits) }
    if draft == start { return none }
  }
}

fn is_usable(number: Str, ledger: Ledger, avoided_ending: Str?) -> Bool {
  ledger.is_free(number) and not (avoided_ending is some(ending) and number.ends_with(ending))
}

// Says whether a shape has a valid number that doesn't end as this one does, without counting
// through them all. A place before the ending may still change the check digit.
fn ending_can_vary(template: Template, number: Str) -> Bool {
  for at, slot in template.slots {
    if slot is :fixed(_) { continue }
    var draft = copy number.bytes
    advance(edit draft, [at])
    other = completed(template.shape.check, draft) else return true
    if not endings.are_alike(other, number) { return true }
  }

  false
}

fn completed(check: Check, draft: [u8]) -> Text? {
  bytes = try check.complete(draft)
  bytes.into_text() else panic("a number's key is ASCII")
}

// Writes `key` with the separators, the case and the style of digits that `original` has.
pub fn write_like(original: Str, key: Str) -> Text {
  var written = "", used = 0, previous_end = 0
  for word in words.split(original) {
    written.add(original[previous_end..word.start])
    previous_end = word.end
    for c in original[word.start..word.end].chars {
      size = words.key_size(c)
      for byte in key.bytes[used..used + size] { written.push_char(styled_like(c, byte)) }
      used += size
    }
  }

  written
}

// Says whether `stand_in` is one that this template could have given to `original`.
pub fn may_replace(template: Template, original: [u8], stand_in: [u8]) -> Bool {
  claim if result { is_replacement(template, original, stand_in) }

  template.fits(original)
    and template.fits(stand_in)
    and have_same_shape(original, stand_in)
    and template.shape.check.accepts(stand_in)
}

// Says whether two keys have their digits and their letters in the same places.
fn have_same_shape(a: [u8], b: [u8]) -> Bool {
  a.size == b.size and every at in 0..a.size {
    (a[at].is_digit() and b[at].is_digit()) or (a[at] is 'a'..='z' and b[at] is 'a'..='z')
  }
}

fn styled_like(model: Char, byte: u8) -> Char {
  if unicode.digit_value(model) is some(value) {
    zero = Int(model) - value
    return Char.of(u32(zero + byte - '0')) else panic("Unicode's digits come in runs of ten")
  }

  if unicode.is_upper(model) { unicode.upper_char(Char(byte)) } else { Char(byte) }
}

// Says that only the places in `varied` differ, and that each still has a digit or a letter.
spec fn only_varies(before: [u8], after: [u8], varied: [Size]) -> Bool {
  after.size == before.size and every at in 0..after.size {
    (after[at].is_digit() == before[at].is_digit())
      and ((after[at] is 'a'..='z') == (before[at] is 'a'..='z'))
      and (varied.has(at) or after[at] == before[at])
  }
}

fn redraw(edit draft: [u8], varied: [Size], edit rng: Rng) {
  claim only_varies(old draft, draft, varied)

  for at in varied {
    match draft[at] {
      '0'..='9' => draft[at] = u8('0' + rng.below(10))
      'a'..='z' => draft[at] = u8('a' + rng.below(26))
      else => panic("only digits and letters vary")
    }
  }
}

// Moves to the next number, as an odometer does.
fn advance(edit draft: [u8], varied: [Size]) {
  claim only_varies(old draft, draft, varied)

  for at in reverse varied {
    match draft[at] {
      '9' => draft[at] = '0'
      'z' => draft[at] = 'a'
      '0'..='8' | 'a'..='y' => {
        draft[at] += 1
        return
      }
      else => panic("only digits and letters vary")
    }
  }
}

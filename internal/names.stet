// Chooses invented names from the pool, and writes them the way that the originals were written.

import random { Rng }
import unicode
import ./directory { Directory }
import ./ledger { Alias, Ledger }
import ./mentions { Mention }
import ./words { Case, Passage }

// The names that are still free, in random order. No two have the same key.
pub type Supply {
  given: List<Alias>,
  family: List<Alias>,
  // Initials have to keep clear of these too, or reserving J.O. would use up Jo.
  keys: Set<Text>,
  may_have_free_initials: Bool = true,
}

// `in_documents` has the keys of the names that occur in the batch. Those are passed over, so that
// a stand-in isn't mistaken for someone real who wasn't listed, such as the agent.
pub fn Supply.new(
  given_names: [Text],
  family_names: [Text],
  middle_names_needed: Size,
  ledger: Ledger,
  in_documents: Set<Text>,
  edit rng: Rng,
) -> Supply {
  given = usable(given_names, ledger, in_documents)
  family = usable(family_names, ledger, in_documents)
  var supply = Supply {
    given: given.filter((key, _) => not family.has(key)).values(),
    family: family.filter((key, _) => not given.has(key)).values(),
    keys: Set.of(given.keys() + family.keys()),
  }

  // A name that's in both lists can still only be used once, so it goes where it's needed more.
  for key, name in given {
    if not family.has(key) { continue }
    edit shorter = if supply.given.size - middle_names_needed <= supply.family.size {
      supply.given
    } else {
      supply.family
    }

    shorter.push(name)
  }

  rng.shuffle(edit supply.given)
  rng.shuffle(edit supply.family)
  supply
}

// Gives a person their stand-in. Returns false if there aren't enough names left.
pub fn Supply.assign(
  edit self,
  edit ledger: Ledger,
  directory: Directory,
  person: Size,
  has_settled_initials: Bool = false,
) -> Bool {
  claim ledger.keeps(old ledger)
  claim every key: Text {
    ledger.stand_ins.get(:number(key)) == (old ledger).stand_ins.get(:number(key))
  }

  has_middle_name = directory.members[person].has_middle_name
  if @family.is_empty() or @given.size < if has_middle_name { 2 } else { 1 } { return false }

  // Initials are scarce, so they aren't spent on someone whose own are masked anyway.
  needs_initials = has_settled_initials or directory.has_own_initials(person)
  pair = if needs_initials { @with_free_initials(ledger) } else { none }
  (given_at, family_at) = pair else (0, 0)
  var name: List<Alias> = [@given.swap_remove(given_at), @family.swap_remove(family_at)]
  if has_middle_name { name.push(@given.swap_remove(0)) }
  if not ledger.assign(:person(person), name) { panic("the supply has only free names") }

  if pair is not none {
    _ = ledger.reserve(:person(person), initials_key(name[0], name[1]))
  }

  true
}

// Writes a stand-in in the same form as a mention, with the same case and punctuation.
pub fn write_like(mention: Mention, stand_in: [Alias]) -> Text {
  is_compact = mention.is_run_together()
  var written = "", copied = mention.span.start
  for segment in mention.segments {
    written.add(mention.slice(copied, segment.span.start))
    copied = segment.span.end
    original = mention.slice(segment.span.start, segment.span.end)
    style = words.case_of(original)
    written.add(match segment.role {
      :whole(part) => in_case(spelled(stand_in[Int(part)], is_compact), style)
      :initial(part) => {
        letter = initial(spelled(stand_in[Int(part)], is_compact))
        in_case(letter, if style == :lower { :lower } else { :upper })
      }
      :plural => original
      :handle => handle_like(original, stand_in)
    })
  }

  written
}

// "sunny_girl88" becomes "mira_varga". Nothing of a listed handle is kept but its connector.
fn handle_like(original: Str, stand_in: [Alias]) -> Text {
  connector =
    original.bytes.first_where(byte => byte is '.' | '_' | '-').map(byte => "{Char(byte)}")
  handle = stand_in[..2].map(name => spelled(name, true)).join(connector else "")
  has_capitals = original.char_list().any(unicode.is_upper)
  in_case(handle, if has_capitals { words.case_of(original) } else { :lower })
}

fn usable(names: [Text], ledger: Ledger, in_documents: Set<Text>) -> Map<Text, Alias> {
  var found = Map<Text, Alias>()
  for name in names {
    alias = Alias(unicode.trim(name))
    if in_documents.has(alias.key) or has_listed_words(name, ledger) { continue }
    if ledger.is_free(alias.key) { found[alias.key] = alias }
  }

  found
}

// Says whether any words in a row spell something real, as two of those in "O'Neil-Varga" may.
fn has_listed_words(name: Str, ledger: Ledger) -> Bool {
  passage = Passage(name)
  any first in 0..passage.words.size {
    any end in first + 1..=passage.words.size { ledger.listed.has(passage.key(first, end)) }
  }
}

// Returns the positions of a given name and a family name whose initials nobody has.
fn Supply.with_free_initials(edit self, ledger: Ledger) -> (Size, Size)? {
  if not @may_have_free_initials { return none }
  if @has_free_initials(ledger, 0, 0) { return (0, 0) }
  families = first_with_each_initial(@family)
  for given_at in first_with_each_initial(@given) {
    for family_at in families {
      if @has_free_initials(ledger, given_at, family_at) { return (given_at, family_at) }
    }
  }

  // Initials never come free again, and each search reads the whole pool.
  @may_have_free_initials = false
  none
}

fn Supply.has_free_initials(self, ledger: Ledger, given_at: Size, family_at: Size) -> Bool {
  key = initials_key(@given[given_at], @family[family_at])
  ledger.is_free(key) and not @keys.has(key)
}

fn first_with_each_initial(names: [Alias]) -> List<Size> {
  var seen = Set<Text>(), positions = List<Size>()
  for at, name in names {
    if seen.add(name.key.first_chars(1)) { positions.push(at) }
  }

  positions
}

fn initials_key(given: Alias, family: Alias) -> Text {
  words.key(initial(given.text) + initial(family.text))
}

fn initial(name: Str) -> Text {
  unicode.first_graphemes(name[words.split(name)[0].start..], 1)
}

// A compact name is fit for a handle: "Zoë O'Neil" becomes "Zoe" and "ONeil".
fn spelled(name: Alias, is_compact: Bool) -> Text {
  if not is_compact { return name.text }
  words.split(name.text)
    .map(word => {
      if word.key.bytes.is_ascii() {
        word.key[..1].upper_ascii() + word.key[1..]
      } else {
        name.text[word.start..word.end]
      }
    })
    .join("")
}

fn in_case(text: Str, style: Case) -> Text {
  match style {
    :lower => unicode.lower(text)
    :upper => unicode.upper(text)
    :mixed => text
  }
}

// Records which stand-in belongs to which original. Every stand-in is chosen and written with this
// module's consent. It compares keys, which have no case, accents or separators.

import ./words

// A person's place in the order of listing, or a number's key.
pub type Original = person(Size) | number(Text)

// An invented name or number.
pub data Alias { text: Text, key: Text }

pub type Refusal = listed | taken

pub type Ledger {
  // Every real name, short form and number.
  pub readonly listed: Set<Text> = Set(),
  // A number's stand-in has one alias, and a person's has one for each part of the name.
  pub readonly stand_ins: Map<Original, List<Alias>> = Map(),
  // Their keys, and each short form that has been made from them.
  pub readonly owners: Map<Text, Original> = Map(),
}
  claim every original, aliases in @stand_ins {
    every alias in aliases { @owners.get(alias.key) == original }
  }

pub fn Alias.new(text: Str) -> Alias { Alias { text, key: words.key(text) } }

pub fn Ledger.new() -> Ledger { Ledger {} }

// Says that nothing in `earlier` has been forgotten or changed.
pub spec fn Ledger.keeps(self, earlier: Ledger) -> Bool {
  (every key in earlier.listed { @listed.has(key) })
    and (every original, aliases in earlier.stand_ins { @stand_ins.get(original) == aliases })
    and (every key, owner in earlier.owners { @owners.get(key) == owner })
}

pub fn Ledger.list(edit self, key: Str) {
  claim @listed.has(key) and @keeps(old self)

  @listed.add(key)
}

pub fn Ledger.list_all(edit self, keys: [Text]) {
  claim @keeps(old self) and identical(@stand_ins, old @stand_ins)
  claim every key in keys { @listed.has(key) }

  @listed.extend(keys)
}

pub fn Ledger.is_free(self, key: Str) -> Bool { not @listed.has(key) and not @owners.has(key) }

// Gives an original its stand-in. Returns false if it already has one, or if a key isn't free.
pub fn Ledger.assign(edit self, original: Original, aliases: [Alias]) -> Bool {
  claim result
    == (not (old @stand_ins).has(original) and aliases.all(alias => (old self).is_free(alias.key)))
  claim if result { @stand_ins.get(original) == aliases } else { identical(self, old self) }
  claim if result {
    every alias in aliases { not @listed.has(alias.key) }
  }

  claim @keeps(old self)
  claim every other: Original {
    other == original or @stand_ins.get(other) == (old @stand_ins).get(other)
  }

  if @stand_ins.has(original) or not aliases.all(alias => @is_free(alias.key)) { return false }
  for at, alias in aliases {
    invariant every done in aliases[..at] { @owners.get(done.key) == original }
    invariant every other, owner in old @owners { @owners.get(other) == owner }

    @owners[alias.key] = original
  }

  @stand_ins[original] = aliases
  true
}

// Asks to write `key` in place of an original. If that's allowed, nobody else can ever have it.
pub fn Ledger.reserve(edit self, original: Original, key: Str) -> Refusal? {
  claim (result is none) == (not @listed.has(key) and @owners.get(key) == original)
  claim if (old self).is_free(key) { result is none }
  claim @keeps(old self)

  if @listed.has(key) { return :listed }
  if @owners.get(key) is some(owner) {
    return if owner == original { none } else { :taken }
  }

  @owners[key] = original
  none
}

pub proof fn stand_ins_are_never_shared(ledger: Ledger, a: Original, b: Original, key: Text) {
  require ledger.stand_ins.has(a) and ledger.stand_ins.has(b)
  require ledger.stand_ins[a].any(alias => alias.key == key)
  require ledger.stand_ins[b].any(alias => alias.key == key)

  claim a == b
}

// If two originals were each allowed to be written as `key`, however far apart, they're the same.
pub proof fn forms_are_never_shared(
  earlier: Ledger,
  later: Ledger,
  a: Original,
  b: Original,
  key: Text,
) {
  require later.keeps(earlier) and earlier.owners.get(key) == a and later.owners.get(key) == b

  claim a == b
}

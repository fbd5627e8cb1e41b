// Everyone who has been listed, indexed by the forms of their names.

import ./forms { Form, Person, Piece }
import ./handles
import ./words

pub data Member {
  label: Text,
  has_middle_name: Bool,
  // The readings that could mean this person, in the order of their own forms.
  readings: List<Size> = [],
  // Those that are their initials and nothing more.
  initials: List<Size> = [],
  // These are gathered from all of the person's entries.
  nicknames: List<Text> = [],
  other_family_names: List<Text> = [],
}

// One way to read a key, and the people whom it could then mean.
pub data Reading { layout: Size, people: List<Size> }

// It only grows, so positions in its lists are permanent.
pub type Directory {
  // Adding these again, in order, rebuilds all the rest.
  pub readonly entries: Set<Person> = Set(),
  pub readonly members: List<Member> = [],
  positions: Map<List<Text>, Size> = Map(),
  // Many readings have the same pieces, so those are only stored once.
  layouts: Set<List<Piece>> = Set(),
  pub readonly readings: List<Reading> = [],
  pub readonly readings_by_key: Map<Text, List<Size>> = Map(),
  // A whole email address has a reading of its own, since "ann" may be shared where it isn't.
  pub readonly reading_by_address: Map<Text, Size> = Map(),
  // The keys of the domains that each generic mailbox, such as info, was listed with.
  pub readonly domains_by_mailbox: Map<Text, Set<Text>> = Map(),
  // The start of each key, up to each place where it may have a gap.
  pub readonly prefixes: Set<Text> = Set(),
  pub readonly longest_key: Size = 0,
}
  // Different people never share a position, which is what their stand-ins are recorded under.
  claim every _, position in @positions { position < @members.size }
  claim every a, of_a in @positions {
    every b, of_b in @positions { a == b or of_a != of_b }
  }

  // Everyone is recorded under every form of their name.
  claim every person in @entries { @has_indexed(person) }

  // A reading's people and a person's readings say the same thing.
  claim every reading: Size, person: Size {
    @includes(reading, person) == @has_reading(person, reading)
  }

pub spec fn Directory.has_indexed(self, person: Person) -> Bool {
  if person.forms() returns all and person.identity() returns identity {
    @positions.get(identity) is some(position)
      and every form in all { @may_mean(form.key, position) }
  }
}

// Says that some reading of `key` could mean the person at `position`.
pub spec fn Directory.may_mean(self, key: Text, position: Size) -> Bool {
  @readings_by_key.get(key) is some(readings)
    and any reading in readings { @includes(reading, position) }
}

pub spec fn Directory.includes(self, reading: Size, position: Size) -> Bool {
  reading < @readings.size and @readings[reading].people.has(position)
}

// Says that a mention with these readings could mean the person at `position`.
pub spec fn Directory.could_mean(self, readings: [Size], position: Size) -> Bool {
  any reading in readings { @includes(reading, position) }
}

// Says that `cast` has the position of each of these entries, and no other.
pub spec fn Directory.is_cast(self, entries: [Person], cast: Set<Size>) -> Bool {
  (every entry in entries {
    if @position(entry) returns found { found is some(person) and cast.has(person) }
  })
    and (every person in cast {
      any entry in entries {
        if @position(entry) returns found { found == person }
      }
    })
}

// Says that nobody in `earlier` has been dropped or moved.
pub spec fn Directory.keeps(self, earlier: Directory) -> Bool {
  (every person in earlier.entries { @entries.has(person) })
    and (every identity, position in earlier.positions { @positions.get(identity) == position })
}

// Says that `keys` has every form of a person's name.
pub spec fn has_every_form(keys: Set<Text>, person: Person) -> Bool {
  if person.forms() returns all {
    every form in all { keys.has(form.key) }
  }
}

// The same, of a list.
pub spec fn lists_every_form(keys: [Text], person: Person) -> Bool {
  if person.forms() returns all {
    every form in all { keys.has(form.key) }
  }
}

pub fn Directory.new() -> Directory { Directory {} }

// Adds a person, or more names for one who is already here. Returns the keys of the entry's forms
// and mailboxes, or none if it doesn't name anyone.
pub fn Directory.add(edit self, person: Person) -> List<Text>? {
  claim @keeps(old self)
  claim if result is not none { @entries.has(person) }
  claim every entry in @entries {
    (old @entries).has(entry) or (entry == person and result is not none)
  }

  claim if result is some(keys) { (old @entries).has(person) or lists_every_form(keys, person) }

  if @entries.has(person) { return [] }
  var all = person.forms()
  if all.is_empty() { return none }

  position = @positions.get_or_insert(person.identity(), @members.size)
  if position == @members.size {
    @members.push(Member { label: person.label(), has_middle_name: person.has_middle_name() })
  }

  all.append(@members[position].add_names(person))
  for at, form in all {
    invariant every done in all[..at] { @may_mean(done.key, position) }

    @index_form(form, position)
  }

  var keys = all.map(form => form.key)
  for handle in person.handles {
    invariant every form in all { @may_mean(form.key, position) and keys.has(form.key) }

    if @index_address(handle, position) is some(mailbox) { keys.push(mailbox) }
  }

  @entries.add(person)
  keys
}

// Takes in an entry's names. Returns the forms that they make together with earlier entries' names,
// as a nickname from one does with a former surname from another.
fn Member.add_names(edit self, entry: Person) -> List<Form> {
  claim @readings == old @readings

  known = @nicknames.size + @other_family_names.size
  for name in entry.nicknames { @nicknames.push_unique(name) }
  for name in entry.other_family_names { @other_family_names.push_unique(name) }
  if known == 0 or known == @nicknames.size + @other_family_names.size { return [] }
  Person { ..entry, nicknames: @nicknames, other_family_names: @other_family_names }.forms()
}

// Returns none unless this entry is the same person as one that has been added.
pub fn Directory.position(self, person: Person) -> Size? { @positions.get(person.identity()) }

pub fn Directory.pieces(self, reading: Size) -> [Piece] {
  @layouts.key_at(@readings[reading].layout)
}

// Returns the readings of a key that could mean one person.
pub fn Directory.readings_of(self, key: Str, person: Size) -> List<Size> {
  readings = @readings_by_key.get(key) else return []
  readings.filter(reading => @readings[reading].people.has(person))
}

// Returns the person whom these readings mean, unless they could mean someone else too.
pub fn Directory.sole_person(self, readings: [Size]) -> Size? {
  require every reading in readings { reading < @readings.size }

  claim if result is some(person) {
    every reading in readings {
      every other in @readings[reading].people { other == person }
    }
  }

  // A form that has only one meaning isn't masked.
  claim every person: Size {
    if readings.size > 0 and readings.all(reading => @readings[reading].people == [person]) {
      result == person
    }
  }

  person = try @readings[try readings.first()].people.first()
  is_alone = readings.all(reading => @readings[reading].people.all(other => other == person))
  if is_alone { person } else { none }
}

// Returns everyone whom these readings could mean, in the order that they were listed.
pub fn Directory.people(self, readings: [Size]) -> List<Size> {
  claim every person: Size { result.has(person) == @could_mean(readings, person) }

  var people = readings.flat_map(reading => copy @readings[reading].people).sorted()
  people.dedup()
  people
}

pub fn Directory.labels(self, people: [Size]) -> List<Text> {
  people.map(person => @members[person].label)
}

// A person has few readings, where a reading can have thousands of people.
pub fn Directory.has_reading(self, person: Size, reading: Size) -> Bool {
  person < @members.size and @members[person].readings.has(reading)
}

// Returns the people whom two readings could both mean.
pub fn Directory.people_of_both(self, a: Size, b: Size) -> List<Size> {
  claim every person: Size {
    result.has(person) == (@includes(a, person) and @includes(b, person))
  }

  (rarer, other) = if @readings[a].people.size <= @readings[b].people.size {
    (a, b)
  } else {
    (b, a)
  }

  @readings[rarer].people.filter(person => @has_reading(person, other))
}

// Says whether some form of this person's initials is nobody else's.
pub fn Directory.has_own_initials(self, person: Size) -> Bool {
  @members[person].initials.any(reading => @sole_person([reading]) is not none)
}

// Says that the same people are here as in `earlier`, and no key has lost a meaning.
spec fn Directory.only_adds_meanings(self, earlier: Directory) -> Bool {
  identical(@entries, earlier.entries)
    and identical(@positions, earlier.positions)
    and every key: Text, position: Size {
      if earlier.may_mean(key, position) { @may_mean(key, position) }
    }
}

fn Directory.index_form(edit self, form: Form, person: Size) {
  claim @only_adds_meanings(old self) and @may_mean(form.key, person)

  reading = @reading_of(form)
  @include(reading, person)
  if form.is_only_initials() { @members[person].initials.push_unique(reading) }
}

// Returns the key of the handle's mailbox, or none if it isn't an address.
fn Directory.index_address(edit self, handle: Str, person: Size) -> Text? {
  claim @only_adds_meanings(old self)

  address = try handles.address_key(handle)
  @include(@reading_of_address(address), person)
  (mailbox, domain) = address.cut_last('@')
  key = words.key(mailbox)
  if handles.user_name(handle) is none { @add_generic(key, words.key(domain else "")) }
  key
}

// A person's forms are added together, so looking at the last person catches most repeats. The
// others come from a second entry for someone, and do no harm.
fn Directory.include(edit self, reading: Size, person: Size) {
  claim @only_adds_meanings(old self) and @includes(reading, person)
  claim identical(@readings_by_key, old @readings_by_key)

  edit people = @readings[reading].people
  if people.last() == person { return }
  people.push(person)
  @members[person].readings.push(reading)
}

fn Directory.add_generic(edit self, mailbox: Str, domain: Str) {
  @domains_by_mailbox.get_or_insert(mailbox, Set()).add(domain)
  @longest_key = max(@longest_key, max(mailbox.size, domain.size))
}

fn Directory.layout_of(edit self, pieces: [Piece]) -> Size {
  @layouts.add(pieces)
  @layouts.position(pieces) else panic("it was just added")
}

fn Directory.reading_of_address(edit self, address: Str) -> Size {
  claim @only_adds_meanings(old self)

  reading = @reading_by_address.get_or_insert(address, @readings.size)
  if reading == @readings.size {
    @readings.push(Reading { layout: @layout_of([]), people: [] })
  }

  reading
}

// Finds the reading for a form, and adds it if it's new.
fn Directory.reading_of(edit self, form: Form) -> Size {
  claim @only_adds_meanings(old self)
  claim @readings_by_key.get(form.key) is some(readings) and readings.has(result)

  layout = @layout_of(form.pieces)
  edit known = @readings_by_key.get_or_insert(form.key, [])
  if known.first_where(reading => @readings[reading].layout == layout) is some(reading) {
    return reading
  }

  known.push(@readings.size)
  @readings.push(Reading { layout, people: [] })
  @longest_key = max(@longest_key, form.key.size)
  var start = 0
  for piece in form.pieces {
    if start > 0 { @prefixes.add(form.key[..start]) }
    for offset in piece.breaks { @prefixes.add(form.key[..start + offset]) }
    start += piece.size
  }

  @readings.size - 1
}

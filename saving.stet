// Saves a Mapping as JSON, and reads it back. The indexes aren't saved, but built again.

part of standins

// No field here has a default, so that some other JSON is never read as an empty mapping.
data Saved is Json { people: List<SavedPerson>, shapes: List<Shape>, numbers: List<SavedNumber> }

// Someone who was listed in several ways has several entries, and the first has their stand-in.
data SavedPerson { person: Person, stand_in: List<Text>, short_forms: List<Text> }

// `ending` is the stand-in's last four digits, if they're reserved as this number's short form.
data SavedNumber { original: Text, stand_in: Text?, ending: Text? }

// The reason says where the damage is, and never quotes an original.
pub data DamagedMapping { reason: Text }

DamagedMapping is Shown {
  fn text(self) -> Text { "the saved mapping is damaged: {@reason}" }
}

pub fn Mapping.to_json(self) -> Text {
  var short_forms = Map<Original, List<Text>>()
  for key, owner in @ledger.owners {
    if not @ledger.stand_ins[owner].any(alias => alias.key == key) {
      short_forms.get_or_insert(owner, []).push(key)
    }
  }

  var people = List<SavedPerson>(), seen = Set<Size>()
  for person in @directory.entries {
    position = @directory.position(person) else panic("every entry is someone")
    var entry = SavedPerson { person, stand_in: [], short_forms: [] }
    if seen.add(position) and @ledger.stand_ins.get(:person(position)) is some(aliases) {
      entry.stand_in = aliases.map(alias => alias.text)
      entry.short_forms = short_forms.get(:person(position)) else []
    }

    people.push(entry)
  }

  saved_numbers = @numbers.map(original => SavedNumber {
    original,
    stand_in: @ledger.stand_ins.get(:number(original)).map(aliases => aliases[0].text),
    ending: short_forms.get(:number(original)).map(keys => keys[0]),
  })

  shapes_listed = @templates.map(template => template.shape)
  json.encode(Saved { people, shapes: shapes_listed, numbers: saved_numbers })
}

// Refuses a mapping that breaks the rules, such as one that gives two people the same stand-in.
pub fn Mapping.from_json(text: Str) -> Mapping fails DamagedMapping {
  saved = json.decode_saved<Saved>(text) catch e {
    fail DamagedMapping { reason: "'{e.logged_path()}' can't be read" }
  }

  var templates = List<Template>()
  for at, shape in saved.shapes {
    templates.push(Template.read(shape) else fail damaged("shapes", at))
  }

  var directory = Directory.new(), ledger = Ledger.new(), listed = List<Text>()
  for at, entry in saved.people {
    invariant every person in directory.entries { lists_every_form(listed, person) }

    listed.append(directory.add(entry.person) else fail damaged("people", at))
    if not entry.restore(edit ledger, directory) { fail damaged("people", at) }
  }

  for at, entry in saved.numbers {
    if not entry.restore(edit ledger, templates) { fail damaged("numbers", at) }
  }

  // This comes last, since a stand-in may have been listed after it was assigned.
  ledger.list_all(listed)
  var mapping = Mapping { ledger, directory, templates, numbers: Set() }
  for entry in saved.numbers { mapping.list_number(entry.original) }
  mapping
}

fn damaged(list: Str, at: Size) -> DamagedMapping {
  DamagedMapping { reason: "{list}[{at}] is malformed, or clashes with an earlier entry" }
}

fn SavedPerson.restore(self, edit ledger: Ledger, directory: Directory) -> Bool {
  claim every key: Text {
    ledger.stand_ins.get(:number(key)) == (old ledger).stand_ins.get(:number(key))
  }

  if @stand_in.is_empty() { return @short_forms.is_empty() }
  position = directory.position(@person) else panic("the entry was just added")
  original = Original.person(position)
  aliases = @stand_in.map(name => Alias(name))
  parts = if directory.members[position].has_middle_name { 3 } else { 2 }
  if aliases.size != parts or aliases.any(alias => alias.key.is_empty()) { return false }
  if not ledger.assign(original, aliases) { return false }
  for key in @short_forms {
    if ledger.reserve(original, key) is not none { return false }
  }

  true
}

// Which shape found a number isn't saved, so any shape that fits it will do.
fn SavedNumber.restore(self, edit ledger: Ledger, templates: [Template]) -> Bool {
  proved require numbers.are_replacements(ledger, templates)

  claim numbers.are_replacements(ledger, templates)

  stand_in =
    @stand_in else return @ending is none and templates.any(template => template.fits(@original))

  number = Original.number(@original)
  if not templates.any(template => numbers.may_replace(template, @original, stand_in)) {
    return false
  }

  if not ledger.assign(number, [Alias { text: stand_in, key: stand_in }]) { return false }
  ending = @ending else return true
  endings.of(stand_in) == ending and ledger.reserve(number, ending) is none
}

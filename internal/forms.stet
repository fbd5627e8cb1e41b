// Works out the ways in which a person's name may be written.

import unicode
import ./handles
import ./words { Passage }

// Each part may have several words, or be left out.
pub data Person {
  given: Text = "",
  middle: Text = "",
  family: Text = "",
  nicknames: List<Text> = [],
  other_family_names: List<Text> = [],
  // Email addresses and user names. Those that are made from the name are found without this.
  handles: List<Text> = [],
  // This tells apart people with the same name, who are otherwise taken to be one.
  id: Text = "",
}

// A stand-in's keys are in this order. It only has a middle name if the person does.
pub type Part = given | family | middle

// `plural` is the s of "the Smiths".
pub type Role = whole(Part) | initial(Part) | plural | handle

// `size` is this piece's share of the form's key, and `breaks` are where its own words meet.
// `joiners` are the gaps that it was listed with there, such as the & of "tom&jerry".
pub data Piece { role: Role, size: Size, breaks: List<Size>, joiners: List<Text> }

// "A. O'Brien" has the key "aobrien", and two pieces.
pub data Form { key: Text, pieces: List<Piece> }

// One way to write a piece: the keys of its words, and what was between them.
data Spelling { keys: List<Text>, joiners: List<Text> = [] }

const empty_form = Form { key: "", pieces: [] }

// A capital is a whole part of the name, and a small letter is its initial. If a text fits two of
// one person's forms, the earlier one is used.
const layouts: List<List<Role>> =
  "GMF GmF gMF gmF FGM FGm Fgm GF MF GM FG gF Fg Gf G F M Fs gmf gf".words()
    .map(layout => layout.bytes.map(role_of))

// Words that don't name anyone when they're taken out of a longer name, as in "van der Berg".
const particles: List<Text> = """
  al bin da das de del della den der di do dos du el ibn la las le los st ten ter van von
  ii iii iv jr sr
  """.words()
  .map(word => "{word}")

table role_of(letter: u8) -> Role {
  'G'  => :whole(:given)
  'M'  => :whole(:middle)
  'F'  => :whole(:family)
  'g'  => :initial(:given)
  'm'  => :initial(:middle)
  'f'  => :initial(:family)
  else => :plural
}

internal fn Person.label(self) -> Text {
  name = if @has_name() {
    unicode.words("{@given} {@middle} {@family}").join(" ")
  } else {
    @aliases().join(", ")
  }

  if @id.is_empty() { name } else { "{name} ({@id})" }
}

// Two entries are the same person if these are equal. Accents count, unlike in a key. With no name
// and no id, only the rest of the entry can say who it is.
internal fn Person.identity(self) -> List<Text> {
  var names: List<Text> = [@given, @middle, @family]
  if not @has_name() and @id.is_empty() { names.append(@aliases()) }
  names.map(name => unicode.name_key(unicode.words(name).join(" "))) + [@id]
}

fn Person.has_name(self) -> Bool { not words.key("{@given} {@middle} {@family}").is_empty() }

fn Person.aliases(self) -> List<Text> { @nicknames + @other_family_names + @handles }

internal fn Person.has_middle_name(self) -> Bool { not words.key(@middle).is_empty() }

internal fn Person.forms(self) -> List<Form> {
  names = Part.all.map(part => @names(part))
  wholes = names.map(of_part => of_part.flat_map(whole_spellings))
  initials = names.map(of_part => of_part.flat_map(initial_spellings))
  var forms = List<Form>()
  for layout in layouts {
    var partial: List<Form> = [empty_form]
    for role in layout {
      partial = match role {
        :whole(part) => extended(partial, role, wholes[Int(part)])
        :initial(part) => extended(partial, role, initials[Int(part)])
        :plural => extended(partial, role, [Spelling { keys: ["s"] }])
        :handle => panic("no layout has a handle")
      }
    }

    for form in take partial { forms.push_unique(form) }
  }

  // Someone who goes by "T.J." is known by that alone, which a single initial isn't enough for.
  for part in Part.all {
    for name in names[Int(part)] {
      if is_initials(name) and initial_spellings(name) is [_, letters] {
        forms.push_unique(empty_form.followed_by(:initial(part), letters))
      }
    }
  }

  for handle in @handles {
    name = handles.user_name(handle) else continue
    spelling = Spelling.of(name)
    if not spelling.keys.is_empty() { forms.push_unique(empty_form.followed_by(:handle, spelling)) }
  }

  forms
}

pub fn Form.is_only_initials(self) -> Bool { @pieces.all(piece => piece.role is :initial(_)) }

// Returns each name that can fill a part, and each word of those that means something by itself.
fn Person.names(self, part: Part) -> List<Text> {
  listed: List<Text> = match part {
    :given => [@given] + @nicknames
    :middle => [@middle]
    :family => [@family] + @other_family_names
  }

  var names = List<Text>()
  for name in listed + listed.map(without_umlauts) {
    names.push_unique(name)
    for word in separate_words(name) {
      if word.char_count() > 1 and not particles.has(words.key(word)) { names.push_unique(word) }
    }
  }

  names
}

// Müller is mueller in an email address.
fn without_umlauts(name: Str) -> Text {
  if name.bytes.is_ascii() { return name }
  var spelled = unicode.lower(unicode.nfc(name))
  for (letter, pair) in [("ä", "ae"), ("ö", "oe"), ("ü", "ue"), ("ø", "oe"), ("å", "aa")] {
    spelled = spelled.replace(letter, pair)
  }

  spelled
}

// Unlike `words.split`, this leaves "McDonald" and "O'Brien" whole.
fn separate_words(name: Str) -> List<Str> {
  unicode
    .split_where(name, c => words.is_blank(c) or words.is_dash(c) or c is '.' | ',' | '/' | '・')
    .filter(word => not word.is_empty())
}

fn Spelling.of(text: Str) -> Spelling {
  passage = Passage(text)
  var joiners = List<Text>()
  for at in 1..passage.words.size { joiners.push_unique(passage.gap_before(at)) }
  Spelling { keys: passage.words.map(word => word.key), joiners }
}

fn whole_spellings(name: Str) -> List<Spelling> {
  // Words that have a space between them are found one by one, as in "Smith (Jones)".
  var spelling = Spelling.of(name)
  spelling.joiners.retain(gap => not words.has_blank(gap))
  if spelling.keys.is_empty() or is_initials(name) { [] } else { [spelling] }
}

// Says whether a name was listed as "J." or "J. R." is.
fn is_initials(name: Str) -> Bool {
  separate_words(name).all(word => initial_of(word) == words.key(word))
}

// "Jean-Pierre" can be "J." or "J.-P.".
fn initial_spellings(name: Str) -> List<Spelling> {
  letters = separate_words(name).filter_map(initial_of)
  match letters {
    [] => []
    [_] => [Spelling { keys: letters }]
    [first, ..] => [Spelling { keys: [first] }, Spelling { keys: letters }]
  }
}

// Only a script with capitals has initials.
fn initial_of(word: Str) -> Text? {
  first = try word.char_list().first_where(c => words.key_size(c) > 0)
  if unicode.is_upper(first) or unicode.is_lower(first) { words.key("{first}") } else { none }
}

fn extended(forms: [Form], role: Role, spellings: [Spelling]) -> List<Form> {
  forms.flat_map(form => spellings.map(spelling => form.followed_by(role, spelling)))
}

fn Form.followed_by(self, role: Role, spelling: Spelling) -> Form {
  var key = @key, breaks = List<Size>()
  for at, word in spelling.keys {
    if at > 0 { breaks.push(key.size - @key.size) }
    key.add(word)
  }

  piece = Piece { role, size: key.size - @key.size, breaks, joiners: spelling.joiners }
  Form { key, pieces: @pieces + [piece] }
}

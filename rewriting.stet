// The steps of a batch: find the originals, give them stand-ins, and write those in their place.

part of standins

// Even random digits settle in a few rounds of scanning, but text can be built to take thousands.
const most_exact_rounds = 8

// A find is settled if it took a cast to say whom it means.
type Find { span: Span, subject: Subject, is_settled: Bool = false }

// `numbers` has the keys of all that were found, even one that's inside a name. `unknown` has the
// keys of text that would have counted as a number if it had been a known one.
type Scan { finds: List<Find>, numbers: List<Text>, unknown: List<Text> }

type Subject =
  | person(Size, Mention)
  | several_people(Mention)
  // Several who are present could be meant. `settle_all` returns the groups.
  | several_present(group: Size)
  | ordinary_word
  | buried_name
  | number(key: Text, template: Size)
  | scrap
  // Four digits after a cue. Which numbers they could mean is only known after every search.
  | ending(digits: Text)

// Text that's `unchanged` is reported as left alone, and text that's `ignored` isn't.
type Replacement = stand_in(Text) | mask(Cause) | unchanged | ignored

// A common name can mean thousands of people, so they're only named once, for the report.
type Cause =
  | ambiguous(readings: List<Size>)
  | among(group: Size)
  | shared_ending(digits: Text)
  | other(Reason)

type Report {
  masks: Map<(Text, Cause), List<Place>> = Map(),
  words: Map<Text, List<Place>> = Map(),
  settled: Map<(Text, Size), List<Place>> = Map(),
}

fn Find.settled_for(self) -> Size? {
  if @is_settled and @subject is :person(person, _) { person } else { none }
}

table mask_for(subject: Subject) -> Str {
  :person(_, _) or :several_people(_) or :several_present(_) => "[name]"
  :ordinary_word or :buried_name                             => "[name]"
  :number(_, _) or :scrap or :ending(_)                      => "[number]"
}

// Returns what has to be hidden in each document. Their numbers are listed as real, and the pool's
// names are looked for in them too.
fn Mapping.find_in(
  edit self,
  documents: [Text],
  ordinary_words: Set<Text>,
  edit pool_names: Sightings,
) -> List<List<Find>> {
  claim @only_lists(old self) and result.size == documents.size
  claim every at, document in documents { @has_scanned(document, ordinary_words, result[at]) }

  var scans = List<Scan>()
  for at, document in documents {
    invariant scans.size == at and @are_scans(documents[..at], ordinary_words, scans)

    scans.push(@find_in_one(document, ordinary_words, edit pool_names))
  }

  // A document is scanned again if it has a number in other groups that has since become known.
  // That can settle an overlap another way, and so turn up yet another number.
  var rounds = 1
  loop {
    invariant @only_lists(old self) and @are_scans(documents, ordinary_words, scans)

    spec before = self
    @list_found(scans)
    if not scans.any(found => found.is_stale(@numbers)) { break }
    if rounds == most_exact_rounds { @list_contenders(documents) }
    proof scans_last(before, self, documents, ordinary_words, scans)
    rounds += 1
    for at, document in documents {
      invariant @are_scans(documents, ordinary_words, scans)

      if scans[at].is_stale(@numbers) {
        scans[at] = @find_in_one(document, ordinary_words, edit pool_names)
      }
    }
  }

  var finds = List<List<Find>>()
  for at, found in take scans {
    invariant finds.size == at
    invariant every done in 0..at { @has_scanned(documents[done], ordinary_words, finds[done]) }

    finds.push(take found.finds)
  }

  finds
}

fn Mapping.find_in_one(
  self,
  document: Text,
  ordinary_words: Set<Text>,
  edit pool_names: Sightings,
) -> Scan {
  claim @is_scan(document, ordinary_words, result)

  passage = Passage(document)
  pool_names.look_in(passage)
  found = scan(passage, @directory, @templates, @numbers, ordinary_words)
  prove every later: Set<Text> {
    if found.is_current(@numbers, later)
        and scan(passage, @directory, @templates, later, ordinary_words) returns again {
      identical(found, again)
    }
  } by {
    if surveys.survey(passage, @directory) returns survey {
      shapes.only_unknown_numbers_matter(passage, @templates, @numbers, later, survey.fences)
    }
  }

  found
}

fn Scan.is_stale(self, known: Set<Text>) -> Bool { @unknown.any(key => known.has(key)) }

fn Mapping.list_found(edit self, scans: [Scan]) {
  claim @only_lists(old self)
  claim every found in scans {
    every key in found.numbers { @numbers.has(key) }
  }

  for found in scans {
    for key in found.numbers { @list_number(key) }
  }
}

// Takes every number that another round could turn up for a real one, so that the next is the last.
fn Mapping.list_contenders(edit self, documents: [Text]) {
  claim @only_lists(old self)

  for document in documents {
    passage = Passage(document)
    survey = surveys.survey(passage, @directory)
    for key in shapes.contenders(passage, @templates, survey.fences) { @list_number(key) }
  }
}

// The finds come back in the order of the text.
fn scan(
  passage: Passage,
  directory: Directory,
  templates: [Template],
  known: Set<Text>,
  ordinary_words: Set<Text>,
) -> Scan {
  claim every find in result.finds { find.subject.is_sound(directory, templates) }

  // Nothing that the searches turn up is lost.
  claim if surveys.survey(passage, directory) returns survey
      and shapes.find(passage, templates, known, survey.fences) returns found {
    (every number in found.numbers {
      is_covered(number.span, result.finds) and result.numbers.has(number.key)
    })
      and (every span in found.scraps { is_covered(span, result.finds) })
      and if surveys.beside(
        found.numbers.map(number => number.span),
        survey.mentions,
        passage,
        directory,
      ) returns people {
        every mention in people { is_covered(mention.span, result.finds) }
      }
  }

  claim if surveys.survey(passage, directory) returns survey {
    every buried in survey.buried { is_covered(buried.span, result.finds) }
  }

  claim if endings.find(passage) returns all { has_just_endings(result.finds, all) }

  survey = surveys.survey(passage, directory)
  found = shapes.find(passage, templates, known, survey.fences)
  number_spans = found.numbers.map(number => number.span)
  people = surveys.beside(number_spans, take survey.mentions, passage, directory)
  var finds = people.map(mention => Find {
    span: mention.span,
    subject: subject_of(passage, mention, directory, ordinary_words),
  })

  finds += found.numbers.map(number => Find {
    span: number.span,
    subject: :number(number.key, number.template),
  })

  finds += found.scraps.map(span => Find { span, subject: :scrap })
  finds += survey.buried.map(buried => Find {
    span: buried.span,
    subject: subject_of_buried(passage, buried, ordinary_words),
  })

  Scan {
    finds: with_endings(merged(finds), endings.find(passage)),
    numbers: found.numbers.map(number => number.key),
    unknown: found.unknown,
  }
}

fn subject_of(
  passage: Passage,
  mention: Mention,
  directory: Directory,
  ordinary_words: Set<Text>,
) -> Subject {
  claim result is not :number(_, _) | :ending(_) and result.is_sound(directory, [])

  // Only a word that the caller calls ordinary is left in the text.
  claim if result is :ordinary_word {
    (not mention.is_handle or mention.is_only_dashed) and any word in ordinary_words {
      word == mention.text or word.bytes == mention.text.bytes + ['.']
    }
  }

  if (not mention.is_handle or mention.is_only_dashed)
      and ordinary.is_word(mention.text, passage.text[..mention.span.start], ordinary_words) {
    return :ordinary_word
  }

  person = directory.sole_person(mention.readings) else return :several_people(mention)
  :person(person, mention)
}

// The "yearly" of "2-yearly" may be an ordinary word, though Early is listed.
fn subject_of_buried(passage: Passage, buried: Buried, ordinary_words: Set<Text>) -> Subject {
  Span { start, end } = buried.span
  is_ordinary = buried.is_only_dashed
    and ordinary.is_word(passage.text[start..end], passage.text[..start], ordinary_words)
  if is_ordinary { :ordinary_word } else { :buried_name }
}

// Puts finds in order, so that none overlaps another.
fn merged(take finds: List<Find>) -> List<Find> {
  proved require every find in finds { find.subject is not :ending(_) }

  claim every find in result { (old finds).has(find) or find.subject is :buried_name }
  claim every find in old finds { is_covered(find.span, result) }

  finds.sort_by_int(find => find.span.start)
  spec sorted = finds
  var kept = List<Find>()
  for at, find in take finds {
    invariant every done in sorted[..at] { is_covered(done.span, kept) }

    add_last(edit kept, find)
  }

  kept
}

// A find that's inside the one before it, as a number may be inside a name, is dropped. Only a
// buried name overlaps another find in any other way, and its mask then takes in both.
fn add_last(edit kept: List<Find>, take find: Find) {
  proved require find.subject is not :ending(_)
  proved require every one in kept { one.subject is not :ending(_) }

  claim every one in kept {
    (old kept).has(one) or one == old find or one.subject is :buried_name
  }

  claim is_covered(old find.span, kept)
  claim every span: Span {
    if is_covered(span, old kept) { is_covered(span, kept) }
  }

  if kept.last()?.span is some(previous) and find.span.start < previous.end {
    if previous.start <= find.span.start and find.span.end <= previous.end { return }
    both = Span {
      start: min(previous.start, find.span.start),
      end: max(previous.end, find.span.end),
    }

    kept[kept.size - 1] = Find { span: both, subject: :buried_name }
  } else {
    kept.push(find)
  }
}

// Adds the endings that aren't all or part of one of `finds`, which are in order.
fn with_endings(take finds: List<Find>, all: [Ending]) -> List<Find> {
  proved require every find in finds { find.subject is not :ending(_) }

  claim every find in old finds { result.has(find) }
  claim every find in result { (old finds).has(find) or find.subject is :ending(_) }
  claim has_just_endings(result, all)

  var added = List<Find>()
  for ending in all {
    if not is_inside_any(ending.span, finds) {
      added.push(Find { span: ending.span, subject: :ending(ending.digits) })
    }
  }

  finds += added
  finds.sort_by_int(find => find.span.start)
  finds
}

fn is_inside_any(span: Span, finds: [Find]) -> Bool {
  next = finds.partition_point(find => find.span.end < span.end)
  next < finds.size and finds[next].span.start <= span.start and span.end <= finds[next].span.end
}

fn endings_in(finds: [List<Find>]) -> Set<Text> {
  var all_digits = Set<Text>()
  for in_document in finds {
    for find in in_document {
      if find.subject is :ending(digits) { all_digits.add(digits) }
    }
  }

  all_digits
}

fn Mapping.assign_numbers(edit self, finds: [List<Find>], meanings: Meanings, edit rng: Rng)
    fails Problem {
  proved require every in_document in finds {
    every find in in_document {
      if find.subject is :number(_, _) { find.subject.is_sound(@directory, @templates) }
    }
  }

  claim @only_assigns(old self) and numbers.stay_valid(@ledger, old @ledger, @templates)

  need_endings = endings.sole_meanings(meanings)
  for key in need_endings { numbers.reserve_ending(edit @ledger, key) }
  for in_document in finds {
    for find in in_document {
      :number(key, found_by) = find.subject else continue
      if @ledger.stand_ins.has(:number(key)) { continue }
      @assign_number(key, found_by, need_endings.has(key), edit rng)
    }
  }

  // These come last, so that a number that's also written in full gets the shape that found it.
  for key in need_endings {
    invariant @only_assigns(old self) and numbers.stay_valid(@ledger, old @ledger, @templates)

    if @ledger.stand_ins.has(:number(key)) { continue }
    @assign_number(key, numbers.closest_template(key, @templates), needs_ending: true, edit rng)
  }
}

fn Mapping.assign_number(edit self, key: Text, found_by: Size, needs_ending: Bool, edit rng: Rng)
    fails Problem {
  proved require shapes.is_described(key, found_by, @templates)

  claim @only_assigns(old self) and numbers.stay_valid(@ledger, old @ledger, @templates)

  at = numbers.template_for(key, found_by, @templates)
  if not numbers.assign(edit @ledger, key, @templates[at], needs_ending, edit rng) {
    fail :numbers_used_up(@templates[at].shape.pattern)
  }
}

// Only people who are mentioned get a stand-in, so a long list doesn't need a large pool.
fn Mapping.assign_names(
  edit self,
  finds: [List<Find>],
  pool: Pool,
  in_documents: Set<Text>,
  edit rng: Rng,
) fails Problem {
  claim @only_assigns(old self)
  claim every key: Text {
    @ledger.stand_ins.get(:number(key)) == (old @ledger).stand_ins.get(:number(key))
  }

  newcomers = @people_without_stand_ins(finds)
  if newcomers.is_empty() { return }
  for name in pool.given_names + pool.family_names {
    if words.split(name).all(word => word.kind == :digits) { fail :pool_name_has_no_letter(name) }
  }

  middle_names = newcomers.count(person => @directory.members[person].has_middle_name)
  var supply =
    Supply.new(pool.given_names, pool.family_names, middle_names, @ledger, in_documents, edit rng)
  by_initials = people_with_settled_initials(finds)
  for done, person in newcomers {
    if not supply.assign(edit @ledger, @directory, person, by_initials.has(person)) {
      fail :names_used_up(newcomers.size - done)
    }
  }
}

fn Mapping.people_without_stand_ins(self, finds: [List<Find>]) -> List<Size> {
  var people = Set<Size>()
  for in_document in finds {
    for find in in_document {
      :person(person, _) = find.subject else continue
      if not @ledger.stand_ins.has(:person(person)) { people.add(person) }
    }
  }

  people.into_list()
}

// The draws don't depend on the originals, so knowing the pool doesn't help to undo them. `used`
// keeps a later batch with the same pool from drawing what an earlier one already took.
fn Pool.generator(self, used: Size) -> Rng fails Problem {
  if @random_numbers.is_empty() { fail :no_random_numbers }
  var rng = random.new(used)
  for number in @random_numbers { rng = random.new(rng.next() ^ number) }
  rng
}

// Decides what goes in the place of each find.
fn Mapping.replacements(
  edit self,
  documents: [Text],
  finds: [List<Find>],
  meanings: Meanings,
) -> List<List<Replacement>> {
  proved require finds.size == documents.size
  proved require endings.are_meanings(meanings, @numbers)

  claim @only_reserves(old self) and result.size == documents.size
  claim every at, document in documents {
    are_approved(@ledger, @numbers, document, finds[at], result[at])
  }

  var all = List<List<Replacement>>()
  for at, document in documents {
    invariant @only_reserves(old self) and all.size == at
    invariant every done in 0..at {
      are_approved(@ledger, @numbers, documents[done], finds[done], all[done])
    }

    spec before = @ledger
    all.push(@replacements_in(document, finds[at], meanings))
    prove every done in 0..at {
      are_approved(@ledger, @numbers, documents[done], finds[done], all[done])
    } by {
      approvals_last(before, @ledger, @numbers, documents[done], finds[done], all[done])
    }
  }

  all
}

fn Mapping.replacements_in(
  edit self,
  document: Text,
  finds: [Find],
  meanings: Meanings,
) -> List<Replacement> {
  proved require endings.are_meanings(meanings, @numbers)

  claim @only_reserves(old self) and are_approved(@ledger, @numbers, document, finds, result)

  var chosen = List<Replacement>()
  for at, find in finds {
    spec before = @ledger
    replacement = @replacement(document[find.span.start..find.span.end], find.subject, meanings)
    proof approvals_last(before, @ledger, @numbers, document, finds[..at], chosen)
    chosen.push(replacement)
  }

  chosen
}

fn Mapping.replacement(
  edit self,
  original: Str,
  subject: Subject,
  meanings: Meanings,
) -> Replacement {
  proved require endings.are_meanings(meanings, @numbers)

  claim @only_reserves(old self) and is_approved(@ledger, @numbers, original, subject, result)
  claim if subject is :several_people(mention) { result == :mask(:ambiguous(mention.readings)) }
  claim if subject is :several_present(group) { result == :mask(:among(group)) }

  // Whatever the subject, a stand-in isn't a real name or number, and is this subject's alone.
  claim if result is :stand_in(text) { not @ledger.listed.has(words.key(text)) }
  claim if result is :stand_in(text) {
    match subject {
      :person(person, _) => @ledger.owners.get(words.key(text)) == Original.person(person)
      :number(key, _) => @ledger.owners.get(words.key(text)) == Original.number(key)
      :ending(digits) => every key: Text {
        if endings.could_mean(digits, key, @numbers) {
          @ledger.owners.get(words.key(text)) == Original.number(key)
        }
      }
      else => false
    }
  }

  match subject {
    :person(person, mention) => {
      stand_in = @ledger.stand_ins[:person(person)]
      written = names.write_like(mention, stand_in)
      if @ledger.listed.has(mention.handle_with(written)) {
        return :mask(:other(:stand_in_is_listed))
      }

      approve(edit @ledger, :person(person), written)
    }
    :several_people(mention) => :mask(:ambiguous(mention.readings))
    :several_present(group) => :mask(:among(group))
    :number(key, _) => {
      stand_in = @ledger.stand_ins[:number(key)][0].key
      written = numbers.write_like(original, stand_in)
      if words.key(written) != stand_in { panic("a number reads as the key it was written from") }
      approve(edit @ledger, :number(key), written)
    }
    :ordinary_word => :unchanged
    :buried_name => :mask(:other(:contains_name))
    :scrap => :mask(:other(:overlaps_number))
    :ending(digits) => @ending_replacement(original, digits, meanings)
  }
}

fn Mapping.ending_replacement(
  edit self,
  original: Str,
  digits: Text,
  meanings: Meanings,
) -> Replacement {
  proved require endings.are_meanings(meanings, @numbers)

  claim @only_reserves(old self) and is_approved_ending(@ledger, @numbers, original, digits, result)
  claim if result is :stand_in(text) { words.key(text) != digits }

  keys = meanings[digits]
  if keys.is_empty() { return :ignored }
  if keys.size > 1 {
    prove keys.key_at(0) != keys.key_at(1) and keys.has(keys.key_at(0)) and keys.has(keys.key_at(1))
    return :mask(:shared_ending(digits))
  }

  number = Original.number(keys.key_at(0))
  stand_in =
    endings.of(@ledger.stand_ins[number][0].key) else panic("a stand-in is as long as its number")
  if stand_in == digits { return :mask(:other(:stand_in_is_listed)) }
  written = numbers.write_like(original, stand_in)
  if words.key(written) != stand_in { panic("an ending reads as the key it was written from") }
  approve(edit @ledger, number, written)
}

// Every stand-in passes through here just as it will be written, since a short form can clash
// where the whole name doesn't, and a later batch can list what was once free.
fn approve(edit ledger: Ledger, original: Original, take text: Text) -> Replacement {
  claim ledger.keeps(old ledger) and identical(ledger.listed, (old ledger).listed)
  claim is_verdict(ledger, original, old text, result)
  claim if result is :stand_in(written) {
    not ledger.listed.has(words.key(written)) and ledger.owners.get(words.key(written)) == original
  }

  match ledger.reserve(original, words.key(text)) {
    none => :stand_in(text)
    some(:listed) => :mask(:other(:stand_in_is_listed))
    some(:taken) => :mask(:other(:stand_in_is_taken))
  }
}

fn write(document: Text, finds: [Find], replacements: [Replacement]) -> Text {
  proved require replacements.size == finds.size

  claim is_rewritten(document, finds, replacements, result)

  var written = "", copied = 0
  for at, find in finds {
    invariant copied == end_of(finds, at) <= document.size and are_in_order(finds, at)

    // What's written so far is the document up to the end of the last find, with those replaced.
    invariant written.bytes == spliced(document, finds, replacements, at)

    Span { start, end } = find.span
    written.add(document[copied..start])
    copied = end
    original = document[start..end]
    match replacements[at] {
      :stand_in(text) => written.add(text)
      :mask(_) => written.add(mask_for(find.subject))
      :unchanged | :ignored => written.add(original)
    }
  }

  written + document[copied..]
}

fn Report.add_all(
  edit self,
  index: Size,
  document: Text,
  finds: [Find],
  replacements: [Replacement],
) {
  proved require replacements.size == finds.size

  claim @keeps(old self) and @has_all(index, document, finds, replacements)

  for at, find in finds { @add(index, document, find, replacements[at]) }
}

fn Report.add(edit self, index: Size, document: Text, find: Find, replacement: Replacement) {
  claim @keeps(old self) and @has(index, document, find, replacement)

  Span { start, end } = find.span
  original = document[start..end]
  place = Place { document: index, start, end }
  match replacement {
    :stand_in(_) => if find.settled_for() is some(person) {
      @settled.get_or_insert((original, person), []).push(place)
    }
    :mask(cause) => @masks.get_or_insert((original, copy cause), []).push(place)
    :unchanged => @words.get_or_insert(original, []).push(place)
    :ignored => {}
  }
}

fn Report.entries(
  self,
  directory: Directory,
  groups: Set<List<Size>>,
  meanings: Meanings,
) -> (List<Masked>, List<LeftAlone>) {
  claim @is_in(result.0, result.1)

  var masked = List<Masked>(), left_alone = List<LeftAlone>()
  for (text, cause), places in @masks {
    reason: Reason = match cause {
      :ambiguous(readings) => :ambiguous(directory.labels(directory.people(readings)))
      :among(group) => :ambiguous(directory.labels(groups.key_at(group)))
      :shared_ending(digits) => :ambiguous(meanings[digits].map(key => key.upper_ascii()))
      :other(other) => other
    }

    masked.push(Masked { text, reason, places })
  }

  for text, places in @words { left_alone.push(LeftAlone { text, places }) }
  (masked, left_alone)
}

fn Report.settled_entries(self, directory: Directory) -> List<Settled> {
  claim @has_settled_in(result, directory)

  var entries = List<Settled>()
  for (text, person), places in @settled {
    entries.push(Settled { text, person: directory.members[person].label, places })
  }

  entries
}

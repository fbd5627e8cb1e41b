// Finds what has to be hidden in each document of a batch.

part of standins

// Even random digits settle in a few rounds of scanning, but text can be built to take thousands.
const most_exact_rounds = 8

// A find is settled if it took a cast to say whom it means.
type Find { span: Span, subject: Subject, is_settled: Bool = false }

// `numbers` has the keys of all that were found, even one that's inside a name. `unknown` has the
// keys of text that would have been judged differently if it had been a known number.
type Scan { finds: List<Find>, numbers: List<Text>, unknown: List<Text> }

type Subject =
  | person(Size, Mention)
  // A search leaves `group` out. Unless a cast settles the mention, `settle_all` sets it to the
  // position of the people whom the report will name.
  | several_people(Mention, group: Size?)
  | ordinary_word
  | buried_name
  | number(key: Text, template: Size)
  | scrap
  // Four digits after a cue. Which numbers they could mean is only known after every search.
  | ending(digits: Text)

fn Find.settled_for(self) -> Size? {
  if @is_settled and @subject is :person(person, _) { person } else { none }
}

// Returns what has to be hidden in each document. Their numbers are listed as real, and the pool's
// names are looked for in them too.
fn Mapping.find_in(
  edit self,
  documents: [Text],
  ordinary_words: Set<Text>,
  edit pool_names: Sightings,
) -> List<List<Find>> {
  claim @only_lists(old self) and result.size == documents.size
  claim every at, document in documents { @has_scanned(document, ordinary_words, result[at]) }

  var scans = List<Scan>()
  for at, document in documents {
    invariant scans.size == at and @are_scans(documents[..at], ordinary_words, scans)

    scans.push(@find_in_one(document, ordinary_words, edit pool_names))
  }

  // A document is scanned again if it has a number in other groups that has since become known.
  // That can settle an overlap another way, and so turn up yet another number.
  var rounds = 1
  loop {
    invariant @only_lists(old self) and @are_scans(documents, ordinary_words, scans)

    spec before = self
    @list_found(scans)
    if not scans.any(found => found.is_stale(@numbers)) { break }
    if rounds == most_exact_rounds { @list_contenders(documents) }
    proof scans_last(before, self, documents, ordinary_words, scans)
    rounds += 1
    for at, document in documents {
      invariant @are_scans(documents, ordinary_words, scans)

      if scans[at].is_stale(@numbers) {
        scans[at] = @find_in_one(document, ordinary_words, edit pool_names)
      }
    }
  }

  var finds = List<List<Find>>()
  for at, found in take scans {
    invariant finds.size == at
    invariant every done in 0..at { @has_scanned(documents[done], ordinary_words, finds[done]) }

    finds.push(take found.finds)
  }

  finds
}

fn Mapping.find_in_one(
  self,
  document: Text,
  ordinary_words: Set<Text>,
  edit pool_names: Sightings,
) -> Scan {
  claim @is_scan(document, ordinary_words, result)

  passage = Passage(document)
  pool_names.look_in(passage)
  found = scan(passage, @directory, @templates, @numbers, ordinary_words)
  prove every later: Set<Text> {
    if found.is_current(@numbers, later)
        and scan(passage, @directory, @templates, later, ordinary_words) returns again {
      identical(found, again)
    }
  } by {
    if surveys.survey(passage, @directory) returns survey {
      candidates.only_unknown_numbers_matter(passage, @templates, @numbers, later, survey.fences)
    }
  }

  found
}

fn Scan.is_stale(self, known: Set<Text>) -> Bool { @unknown.any(key => known.has(key)) }

fn Mapping.list_found(edit self, scans: [Scan]) {
  claim @only_lists(old self)
  claim every found in scans {
    every key in found.numbers { @numbers.has(key) }
  }

  for found in scans {
    for key in found.numbers { @list_number(key) }
  }
}

// Takes every number that another round could turn up for a real one, so that the next is the last.
fn Mapping.list_contenders(edit self, documents: [Text]) {
  claim @only_lists(old self)

  for document in documents {
    passage = Passage(document)
    survey = surveys.survey(passage, @directory)
    for key in candidates.contenders(passage, @templates, survey.fences) { @list_number(key) }
  }
}

// The finds come back in the order of the text.
fn scan(
  passage: Passage,
  directory: Directory,
  templates: [Template],
  known: Set<Text>,
  ordinary_words: Set<Text>,
) -> Scan {
  claim every find in result.finds { find.subject.is_sound(directory, templates) }

  // Nothing that the searches turn up is lost.
  claim if surveys.survey(passage, directory) returns survey
      and candidates.find(passage, templates, known, survey.fences) returns found {
    (every number in found.numbers {
      is_covered(number.span, result.finds) and result.numbers.has(number.key)
    })
      and (every span in found.scraps { is_covered(span, result.finds) })
      and if surveys.beside(
        found.numbers.map(number => number.span),
        survey.mentions,
        passage,
        directory,
      ) returns people {
        every mention in people { is_covered(mention.span, result.finds) }
      }
  }

  claim if surveys.survey(passage, directory) returns survey {
    every buried in survey.buried { is_covered(buried.span, result.finds) }
  }

  claim if endings.find(passage) returns all { has_just_endings(result.finds, all) }

  survey = surveys.survey(passage, directory)
  found = candidates.find(passage, templates, known, survey.fences)
  number_spans = found.numbers.map(number => number.span)
  people = surveys.beside(number_spans, take survey.mentions, passage, directory)
  judge = Judge(passage, survey.runs, ordinary_words)
  var finds = people.map(mention => Find {
    span: mention.span,
    subject: subject_of(mention, directory, judge),
  })

  finds += found.numbers.map(number => Find {
    span: number.span,
    subject: :number(number.key, number.template),
  })

  finds += found.scraps.map(span => Find { span, subject: :scrap })
  finds += survey.buried.map(buried => Find {
    span: buried.span,
    subject: if judge.leaves_alone(buried.span, buried.setting) {
      :ordinary_word
    } else {
      :buried_name
    },
  })

  Scan {
    finds: with_endings(merged(finds), endings.find(passage)),
    numbers: found.numbers.map(number => number.key),
    unknown: found.unknown,
  }
}

fn subject_of(mention: Mention, directory: Directory, judge: Judge) -> Subject {
  claim result is not :number(_, _) | :ending(_) and result.is_sound(directory, [])

  // Only a word that the caller calls ordinary is left in the text.
  claim if result is :ordinary_word { judge.may_stay(mention.span, mention.setting) }

  if judge.leaves_alone(mention.span, mention.setting) { return :ordinary_word }
  person = directory.sole_person(mention.readings) else return :several_people(mention, none)
  :person(person, mention)
}

// Puts finds in order, so that none overlaps another.
fn merged(take finds: List<Find>) -> List<Find> {
  proved require every find in finds { find.subject is not :ending(_) }

  claim every find in result { (old finds).has(find) or find.subject is :buried_name }
  claim every find in old finds { is_covered(find.span, result) }

  finds.sort_by_int(find => find.span.start)
  spec sorted = finds
  var kept = List<Find>()
  for at, find in take finds {
    invariant every done in sorted[..at] { is_covered(done.span, kept) }

    add_last(edit kept, find)
  }

  kept
}

// A find that's inside the one before it, as a number may be inside a name, is dropped. Only a
// buried name overlaps another find in any other way, and its mask then takes in both.
fn add_last(edit kept: List<Find>, take find: Find) {
  proved require find.subject is not :ending(_)
  proved require every one in kept { one.subject is not :ending(_) }

  claim every one in kept {
    (old kept).has(one) or one == old find or one.subject is :buried_name
  }

  claim is_covered(old find.span, kept)
  claim every span: Span {
    if is_covered(span, old kept) { is_covered(span, kept) }
  }

  if kept.last()?.span is some(previous) and find.span.start < previous.end {
    if previous.start <= find.span.start and find.span.end <= previous.end { return }
    both = Span {
      start: min(previous.start, find.span.start),
      end: max(previous.end, find.span.end),
    }

    kept[kept.size - 1] = Find { span: both, subject: :buried_name }
  } else {
    kept.push(find)
  }
}

// Adds the endings that aren't all or part of one of `finds`, which are in order.
fn with_endings(take finds: List<Find>, all: [Ending]) -> List<Find> {
  proved require every find in finds { find.subject is not :ending(_) }

  claim every find in old finds { result.has(find) }
  claim every find in result { (old finds).has(find) or find.subject is :ending(_) }
  claim has_just_endings(result, all)

  var added = List<Find>()
  for ending in all {
    if not is_inside_any(ending.span, finds) {
      added.push(Find { span: ending.span, subject: :ending(ending.digits) })
    }
  }

  finds += added
  finds.sort_by_int(find => find.span.start)
  finds
}

fn is_inside_any(span: Span, finds: [Find]) -> Bool {
  next = finds.partition_point(find => find.span.end < span.end)
  next < finds.size and finds[next].span.start <= span.start and span.end <= finds[next].span.end
}

fn endings_in(finds: [List<Find>]) -> Set<Text> {
  var all_digits = Set<Text>()
  for in_document in finds {
    for find in in_document {
      if find.subject is :ending(digits) { all_digits.add(digits) }
    }
  }

  all_digits
}

// Defines the terms of the claims on `rewrite` and its steps. None of this runs.

part of standins

// Says that whatever `earlier` listed is still listed, and has the stand-in that it had there.
pub spec fn Mapping.keeps(self, earlier: Mapping) -> Bool {
  @ledger.keeps(earlier.ledger)
    and @directory.keeps(earlier.directory)
    and earlier.templates.is_prefix_of(@templates)
    and every key in earlier.numbers { @numbers.has(key) }
}

// Says that everyone and everything in a listing is on record.
pub spec fn Mapping.records(self, listing: Listing) -> Bool {
  (every person in listing.people { @directory.entries.has(person) })
    and (every shape in listing.shapes {
      any template in @templates { template.shape == shape }
    })
    and (every number in listing.numbers {
      if words.key(number) returns key { @numbers.has(key) }
    })
}

// Says that the batch's document at `index` is what `document` has to become. The search knows
// nothing of the cast.
pub spec fn Batch.rewrites(
  self,
  index: Size,
  document: Text,
  cast: Set<Size>,
  ordinary_words: Set<Text>,
) -> Bool {
  opaque

  index < @documents.size
    and any found: List<Find>, finds: List<Find>, replacements: List<Replacement> {
      @mapping.has_scanned(document, ordinary_words, found)
        and are_settled(@mapping.directory, cast, found, finds)
        and are_never_mistaken(@mapping.directory, cast, found, finds)
        and are_approved(@mapping.ledger, @mapping.numbers, document, finds, replacements)
        and is_rewritten(document, finds, replacements, @documents[index])
        and @reports(index, document, finds, replacements)
    }
}

// The same, for the people whom the document's own entries name.
pub spec fn Batch.rewrites_with_cast(
  self,
  index: Size,
  document: Document,
  ordinary_words: Set<Text>,
) -> Bool {
  any cast: Set<Size> {
    @mapping.directory.is_cast(document.cast, cast)
      and @rewrites(index, document.text, cast, ordinary_words)
  }
}

// The people present are the cast, and the guests that any of the document's mentions brings.
spec fn is_present(directory: Directory, cast: Set<Size>, found: [Find], person: Size) -> Bool {
  cast.has(person) or any find in found {
    find.subject is :person(_, mention) | :several_people(mention, _)
      and brings(directory, cast, mention.readings, person)
  }
}

// Says that no mention is pinned on someone if it could mean anyone else who is present.
spec fn are_never_mistaken(
  directory: Directory,
  cast: Set<Size>,
  found: [Find],
  finds: [Find],
) -> Bool {
  every find in finds {
    if find.subject is :person(person, mention) {
      every other: Size {
        if directory.could_mean(mention.readings, other)
            and is_present(directory, cast, found, other) {
          other == person
        }
      }
    }
  }
}

spec fn are_settled(directory: Directory, cast: Set<Size>, found: [Find], finds: [Find]) -> Bool {
  finds.size == found.size
    and every at, find in finds { is_settled_as(directory, cast, found, found[at], find) }
}

// Says what a cast makes of one of the finds in `found`. An ambiguous mention is someone's just if
// they're the only one present whom it could mean, and every other find stays as it was.
spec fn is_settled_as(
  directory: Directory,
  cast: Set<Size>,
  found: [Find],
  before: Find,
  after: Find,
) -> Bool {
  :several_people(mention, _) = before.subject else return after == before
  after.span == before.span and match after.subject {
    :person(person, own) => after.is_settled
      and own == Mention { ..mention, segments: own.segments }
      and is_only_one(directory, cast, found, mention, person)
    else => only_gains_group(before, after)
      and (cast.is_empty()
        or every person: Size { not is_only_one(directory, cast, found, mention, person) })
  }
}

// Says that an ambiguous mention has been given a group, and that nothing else has changed.
spec fn only_gains_group(before: Find, after: Find) -> Bool {
  :several_people(mention, _) = before.subject else return after == before
  after.subject is :several_people(_, some(group))
    and after == Find { ..before, subject: :several_people(mention, group) }
}

spec fn is_only_one(
  directory: Directory,
  cast: Set<Size>,
  found: [Find],
  mention: Mention,
  person: Size,
) -> Bool {
  every other: Size {
    (directory.could_mean(mention.readings, other) and is_present(directory, cast, found, other))
      == (other == person)
  }
}

// Says that each find that was masked or left alone, or only got a stand-in by a cast, is in a
// report, with its text and its place.
spec fn Batch.reports(
  self,
  index: Size,
  document: Text,
  finds: [Find],
  replacements: [Replacement],
) -> Bool {
  replacements.size == finds.size and every at, find in finds {
    place = Place { document: index, start: find.span.start, end: find.span.end }
    document.slice(place.start, place.end) is some(original) and match replacements[at] {
      :stand_in(_) => if find.settled_for() is some(person) {
        any entry in @settled {
          entry.text == original
            and entry.places.has(place)
            and is_label(entry.person, person, @mapping.directory)
        }
      }
      :mask(cause) => any entry in @masked {
        entry.text == original and entry.places.has(place) and explains(entry.reason, cause)
      }
      :unchanged => any entry in @left_alone { entry.text == original and entry.places.has(place) }
      :ignored => true
    }
  }
}

spec fn explains(reason: Reason, cause: Cause) -> Bool {
  match cause {
    :shared_name(_) | :shared_ending(_) => reason is :ambiguous(_)
    :other(other) => reason == other
  }
}

spec fn is_label(label: Text, person: Size, directory: Directory) -> Bool {
  person < directory.members.size and label == directory.members[person].label
}

// The same, of a report that's still being gathered.
spec fn Report.has_all(
  self,
  index: Size,
  document: Text,
  finds: [Find],
  replacements: [Replacement],
) -> Bool {
  replacements.size == finds.size
    and every at, find in finds { @has(index, document, find, replacements[at]) }
}

spec fn Report.has(
  self,
  index: Size,
  document: Text,
  find: Find,
  replacement: Replacement,
) -> Bool {
  opaque

  place = Place { document: index, start: find.span.start, end: find.span.end }
  document.slice(place.start, place.end) is some(original) and match replacement {
    :stand_in(_) => if find.settled_for() is some(person) {
      @has_place(original, :settled(person), place)
    }
    :mask(cause) => @has_place(original, :masked(cause), place)
    :unchanged => @has_place(original, :left_alone, place)
    :ignored => true
  }
}

spec fn Report.has_place(self, text: Text, topic: Topic, place: Place) -> Bool {
  @places.get((text, topic)) is some(places) and places.has(place)
}

spec fn Report.keeps(self, earlier: Report) -> Bool {
  every index: Size, document: Text, find: Find, replacement: Replacement {
    if earlier.has(index, document, find, replacement) { @has(index, document, find, replacement) }
  }
}

// Says that each of this report's entries is in the lists that a batch returns.
spec fn Report.is_in(
  self,
  masked: [Masked],
  left_alone: [LeftAlone],
  settled: [Settled],
  directory: Directory,
) -> Bool {
  every (text, topic), places in @places {
    match topic {
      :masked(cause) => any entry in masked {
        entry.text == text and entry.places == places and explains(entry.reason, cause)
      }
      :left_alone => any entry in left_alone { entry.text == text and entry.places == places }
      :settled(person) => any entry in settled {
        entry.text == text and entry.places == places and is_label(entry.person, person, directory)
      }
    }
  }
}

// Says that nothing has been lost, and that the people and the shapes are the same.
spec fn Mapping.only_adds_to_ledger(self, earlier: Mapping) -> Bool {
  @keeps(earlier)
    and identical(@directory, earlier.directory)
    and identical(@templates, earlier.templates)
}

// Says that nothing has been given a stand-in either.
spec fn Mapping.only_lists(self, earlier: Mapping) -> Bool {
  @only_adds_to_ledger(earlier) and identical(@ledger.stand_ins, earlier.ledger.stand_ins)
}

// Says that no number has become known either, so a search finds what it did before.
spec fn Mapping.only_assigns(self, earlier: Mapping) -> Bool {
  @only_adds_to_ledger(earlier) and identical(@numbers, earlier.numbers)
}

// Says that only short forms have been added, so what was approved before still is.
spec fn Mapping.only_reserves(self, earlier: Mapping) -> Bool {
  @only_assigns(earlier)
    and @only_lists(earlier)
    and identical(@ledger.listed, earlier.ledger.listed)
}

// Says that these are the finds of a search for everyone, every shape and every number that's on
// record, and that the numbers it found are among those.
spec fn Mapping.has_scanned(
  self,
  document: Text,
  ordinary_words: Set<Text>,
  finds: [Find],
) -> Bool {
  (every find in finds { find.subject.is_sound(@directory, @templates) })
    and if Passage(document) returns passage
        and scan(passage, @directory, @templates, @numbers, ordinary_words) returns found {
          identical(finds, found.finds) and every key in found.numbers { @numbers.has(key) }
        }
}

// Says that a search would give `found`, now or when more numbers are on record, until it's stale.
spec fn Mapping.is_scan(self, document: Text, ordinary_words: Set<Text>, found: Scan) -> Bool {
  opaque

  (every find in found.finds { find.subject.is_sound(@directory, @templates) })
    and every later: Set<Text> {
      if found.is_current(@numbers, later)
          and Passage(document) returns passage
          and scan(passage, @directory, @templates, later, ordinary_words) returns again {
        identical(found, again)
      }
    }
}

spec fn Mapping.are_scans(
  self,
  documents: [Text],
  ordinary_words: Set<Text>,
  scans: [Scan],
) -> Bool {
  scans.size == documents.size
    and every at, document in documents { @is_scan(document, ordinary_words, scans[at]) }
}

spec fn Scan.is_current(self, known: Set<Text>, later: Set<Text>) -> Bool {
  (every key in known { later.has(key) }) and (every key in @unknown { not later.has(key) })
}

// A search only pins a mention on someone if none of its readings could mean anyone else, and a
// number fits the shape that found it.
spec fn Subject.is_sound(self, directory: Directory, templates: [Template]) -> Bool {
  match self {
    :person(person, mention) => every reading in mention.readings {
      reading < directory.readings.size
        and every other in directory.readings[reading].people { other == person }
    }
    :number(key, at) => shapes.is_described(key, at, templates)
    else => true
  }
}

// An ending doesn't count, since its digits may stay as they are.
spec fn is_covered(span: Span, finds: [Find]) -> Bool {
  any find in finds {
    find.subject is not :ending(_) and find.span.start <= span.start and span.end <= find.span.end
  }
}

// Says that each of these endings is a find or inside one, and that no other find is an ending.
spec fn has_just_endings(finds: [Find], all: [Ending]) -> Bool {
  (every ending in all {
    is_covered(ending.span, finds)
      or finds.has(Find { span: ending.span, subject: :ending(ending.digits) })
  })
    and every find in finds {
      if find.subject is :ending(digits) { all.has(Ending { span: find.span, digits }) }
    }
}

spec fn are_approved(
  ledger: Ledger,
  known: Set<Text>,
  document: Text,
  finds: [Find],
  replacements: [Replacement],
) -> Bool {
  replacements.size == finds.size and every at, find in finds {
    document.slice(find.span.start, find.span.end) is some(original)
      and is_approved(ledger, known, original, find.subject, replacements[at])
  }
}

// Says what has to replace a find. A person or a number gets its stand-in in the ledger, written as
// the original was, unless that would clash, or would make the handle around it a real one.
spec fn is_approved(
  ledger: Ledger,
  known: Set<Text>,
  original: Str,
  subject: Subject,
  replacement: Replacement,
) -> Bool {
  opaque

  match subject {
    :person(person, mention) => ledger.stand_ins.get(:person(person)) is some(name)
      and if names.write_like(mention, name) returns text
          and mention.handle_with(text) returns handle {
            if ledger.listed.has(handle) {
              replacement is :mask(:other(:stand_in_is_listed))
            } else {
              is_verdict(ledger, :person(person), text, replacement)
            }
          }
    :number(key, _) => ledger.stand_ins.get(:number(key)) is some([number, ..])
      and if numbers.write_like(original, number.key) returns text {
        words.key(text) == number.key and is_verdict(ledger, :number(key), text, replacement)
      }
    :several_people(_, group) =>
      group is some(people) and replacement == :mask(:shared_name(people))
    :ordinary_word => replacement is :unchanged
    :buried_name => replacement is :mask(:other(:contains_name))
    :scrap => replacement is :mask(:other(:overlaps_number))
    :ending(digits) => is_approved_ending(ledger, known, original, digits, replacement)
      and hides_real_ending(digits, replacement)
  }
}

// Says that an ending isn't rewritten as the digits that it had, which are its number's real ones.
spec fn hides_real_ending(digits: Text, replacement: Replacement) -> Bool {
  if replacement is :stand_in(text) and words.key(text) returns key { key != digits }
}

// An ending stays if it could mean no known number, and is masked if it could mean two. Otherwise
// it gets the last four of that number's stand-in in the ledger, unless those are its own, or would
// clash.
spec fn is_approved_ending(
  ledger: Ledger,
  known: Set<Text>,
  original: Str,
  digits: Text,
  replacement: Replacement,
) -> Bool {
  match replacement {
    :ignored => every key: Text { not endings.could_mean(digits, key, known) }
    :mask(:shared_ending(masked)) => masked == digits and any a: Text, b: Text {
      a != b and endings.could_mean(digits, a, known) and endings.could_mean(digits, b, known)
    }
    else => any key: Text {
      (every other: Text { endings.could_mean(digits, other, known) == (other == key) })
        and ledger.stand_ins.get(:number(key)) is some([number, ..])
        and if endings.of(number.key) returns last_four {
          last_four is some(ending)
            and if ending == digits {
              replacement is :mask(:other(:stand_in_is_listed))
            } else {
              if numbers.write_like(original, ending) returns text {
                words.key(text) == ending and is_verdict(ledger, :number(key), text, replacement)
              }
            }
        }
    }
  }
}

// A stand-in is written if it isn't real and is its original's alone, and only then.
spec fn is_verdict(
  ledger: Ledger,
  original: Original,
  text: Text,
  replacement: Replacement,
) -> Bool {
  if words.key(text) returns key {
    match replacement {
      :stand_in(written) =>
        written == text and not ledger.listed.has(key) and ledger.owners.get(key) == original
      :mask(:other(:stand_in_is_listed)) => ledger.listed.has(key)
      :mask(:other(:stand_in_is_taken)) =>
        ledger.owners.get(key) is some(owner) and owner != original
      else => false
    }
  }
}

// Says that `written` is the document with each find replaced, and all its other bytes as they
// were.
spec fn is_rewritten(
  document: Text,
  finds: [Find],
  replacements: [Replacement],
  written: Text,
) -> Bool {
  opaque

  are_in_order(finds, finds.size)
    and end_of(finds, finds.size) <= document.size
    and written.bytes
      == spliced(document, finds, replacements, finds.size)
        + between(document, end_of(finds, finds.size), document.size)
}

// The next three are about the first `count` finds.
spec fn are_in_order(finds: [Find], count: Int) -> Bool {
  every at, find in finds {
    at >= count or end_of(finds, at) <= find.span.start <= find.span.end
  }
}

spec fn end_of(finds: [Find], count: Int) -> Int {
  if 0 < count <= finds.size { finds[count - 1].span.end } else { 0 }
}

spec fn spliced(document: Text, finds: [Find], replacements: [Replacement], count: Int) -> [u8] {
  if count <= 0 or count > finds.size or count > replacements.size { return [] }
  last = finds[count - 1]
  shown: [u8] = match replacements[count - 1] {
    :stand_in(text) => text.bytes
    :mask(_) => if last.subject is :number(_, _) | :scrap | :ending(_) {
      "[number]".bytes
    } else {
      "[name]".bytes
    }
    :unchanged | :ignored => between(document, last.span.start, last.span.end)
  }

  spliced(document, finds, replacements, count - 1)
    + between(document, end_of(finds, count - 1), last.span.start)
    + shown
}

spec fn between(document: Text, start: Int, end: Int) -> [u8] {
  if 0 <= start <= end <= document.size { document.bytes[start..end] } else { [] }
}

proof fn scans_last(
  earlier: Mapping,
  later: Mapping,
  documents: [Text],
  ordinary_words: Set<Text>,
  scans: [Scan],
) {
  require later.only_adds_to_ledger(earlier) and earlier.are_scans(documents, ordinary_words, scans)

  claim later.are_scans(documents, ordinary_words, scans)
}

proof fn approvals_last(
  earlier: Ledger,
  later: Ledger,
  known: Set<Text>,
  document: Text,
  finds: [Find],
  replacements: [Replacement],
) {
  require later.keeps(earlier) and identical(later.listed, earlier.listed)
  require are_approved(earlier, known, document, finds, replacements)

  claim are_approved(later, known, document, finds, replacements)
}

proof fn rewrites_by(
  batch: Batch,
  report: Report,
  index: Size,
  document: Text,
  cast: Set<Size>,
  ordinary_words: Set<Text>,
  found: List<Find>,
  finds: List<Find>,
  replacements: List<Replacement>,
) {
  require index < batch.documents.size
    and batch.mapping.has_scanned(document, ordinary_words, found)
  require are_settled(batch.mapping.directory, cast, found, finds)
  require are_approved(batch.mapping.ledger, batch.mapping.numbers, document, finds, replacements)
  require is_rewritten(document, finds, replacements, batch.documents[index])
  require report.has_all(index, document, finds, replacements)
    and report.is_in(batch.masked, batch.left_alone, batch.settled, batch.mapping.directory)

  claim batch.rewrites(index, document, cast, ordinary_words)

  prove are_never_mistaken(batch.mapping.directory, cast, found, finds)
  prove batch.reports(index, document, finds, replacements)
}

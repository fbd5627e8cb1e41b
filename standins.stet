// Replaces listed names and account numbers in documents with invented ones of the same shape.
// `rewrite` does the work, and the Mapping that it returns keeps later batches consistent.

pub module

// The steps of a batch, in the order that `rewrite_listed` takes them.
part scanning, settling, assigning, replacing, writing, reporting

part promises, saving

import json { Json }
import random { Rng }
import ./internal/candidates
import ./internal/casts { Company, Groups, brings }
import ./internal/checks
import ./internal/directory { Directory, has_every_form, lists_every_form }
import ./internal/endings { Ending, Meanings }
import ./internal/fences { Fences }
import ./internal/forms
import ./internal/ledger { Alias, Ledger, Original }
import ./internal/mentions { Mention }
import ./internal/names { Supply }
import ./internal/numbers
import ./internal/ordinary { Judge }
import ./internal/shapes { Template }
import ./internal/sightings { Sightings }
import ./internal/surveys
import ./internal/words { Passage, Span }

pub type Person = forms.Person
pub type Shape = shapes.Shape
pub type Check = checks.Check

// Everyday words that are also names or initials, such as "will" and "PM".
pub const english_words: List<Text> = ordinary.english

// What to hide. The Mapping remembers it, so a later batch only has to list what's new.
pub data Listing {
  people: List<Person> = [],
  shapes: List<Shape> = [],
  // Real numbers that must never be invented, though they may not be in this batch.
  numbers: List<Text> = [],
  // These aren't taken for names, when they're written exactly so. They only apply to this batch.
  ordinary_words: List<Text> = english_words,
}

// A text, and the listed people who take part in it. An entry only says who is meant, and lists
// nothing.
pub data Document { text: Text, cast: List<Person> = [] }

// What stand-ins are made from. Every batch can use the same pool.
pub data Pool {
  // Each person who is mentioned uses up one of each, and another given name for a middle name.
  given_names: List<Text> = [],
  family_names: List<Text> = [],
  // These seed every choice, so the same inputs always give the same batch. One is enough.
  random_numbers: List<u64>,
}

// Everything that has been listed, and its stand-ins. It undoes the rewriting, so keep it private.
pub type Mapping {
  ledger: Ledger,
  directory: Directory,
  templates: List<Template>,
  // The keys of the real numbers, whether they were listed or found.
  numbers: Set<Text>,
}
  // Every number's stand-in has its shape, and valid check digits.
  claim numbers.are_replacements(@ledger, @templates)

  // Whoever and whatever has been listed is recorded as real, so it's never written as a stand-in.
  claim every person in @directory.entries { has_every_form(@ledger.listed, person) }
  claim every key in @numbers { @ledger.listed.has(key) }

// Only `documents` is meant to be shared. The rest holds originals.
pub data Batch {
  documents: List<Text>,
  mapping: Mapping,
  masked: List<Masked>,
  left_alone: List<LeftAlone>,
  settled: List<Settled> = [],
}

// A piece of text that got a neutral mask in place of a stand-in.
pub data Masked { text: Text, reason: Reason, places: List<Place> }

// An ordinary word that could also be a listed person's name, and is still in the documents.
pub data LeftAlone { text: Text, places: List<Place> }

// A mention that got the stand-in of `person`, but would have been ambiguous without a cast.
pub data Settled { text: Text, person: Text, places: List<Place> }

pub type Reason =
  // It could mean any of these people, who are all present in its document. Or it's an ending, and
  // could mean any of these numbers.
  | ambiguous(List<Text>)
  // Its stand-in has turned out to be a real name or number.
  | stand_in_is_listed
  // Its stand-in would read the same as someone else's.
  | stand_in_is_taken
  // It's part of a handle, and has a listed name or handle somewhere in it.
  | contains_name
  // It may be one end of a number that overlaps the number or the listed handle beside it.
  | overlaps_number

Reason is Shown {
  fn text(self) -> Text {
    match self {
      :ambiguous(people) => "could mean {people.join(" or ")}"
      :stand_in_is_listed => "its stand-in is a real name or number"
      :stand_in_is_taken => "its stand-in would read the same as someone else's"
      :contains_name => "has a listed name inside it"
      :overlaps_number => "may be part of the number beside it"
    }
  }
}

// A range of bytes in one of the original documents, which are counted from 0.
pub data Place { document: Size, start: Size, end: Size }

// These give positions in the Listing, and never an original, so that they're safe to log.
pub type Problem =
  | person_has_no_name(Size)
  | bad_shape(Size)
  | number_fits_no_shape(Size)
  | no_random_numbers
  | pool_name_has_no_letter(Text)
  | names_used_up(people_left: Size)
  | numbers_used_up(pattern: Text)

Problem is Shown {
  fn text(self) -> Text {
    match self {
      :person_has_no_name(at) => "people[{at}] has no name"
      :bad_shape(at) => "shapes[{at}] must be ASCII, with a #, @ or *, and a # for each check digit"
      :number_fits_no_shape(at) => "numbers[{at}] doesn't fit any shape, as it's written"
      :no_random_numbers => "the pool needs at least one random number"
      :pool_name_has_no_letter(name) => "the pool's name '{name}' has no letter"
      :names_used_up(left) => "the pool has no free name for {left.with_noun("person", "people")}"
      :numbers_used_up(pattern) => "every number of the shape {pattern} is real or already in use"
    }
  }
}

// An entry in a document's cast matches nobody who is listed. Both are counted from 0. This isn't
// a case of Problem, since that would break the programs that match all of its cases.
pub data CastProblem { document: Size, entry: Size }

CastProblem is Shown {
  fn text(self) -> Text {
    "documents[{@document}].cast[{@entry}] isn't anyone who is listed"
  }
}

// The mapping to pass with a first batch.
pub fn Mapping.new() -> Mapping {
  Mapping { ledger: Ledger.new(), directory: Directory.new(), templates: [], numbers: Set() }
}

// Rewrites a batch of documents. `earlier` is the mapping from the batch before this one.
pub fn rewrite(documents: [Text], listing: Listing, pool: Pool, take earlier: Mapping) -> Batch
    fails Problem {
  claim if succeeds {
    result.mapping.keeps(old earlier) and result.mapping.records(listing)
  }

  // A number that passes a listed shape's check isn't given a stand-in that passes none of those.
  claim if succeeds {
    numbers.stay_valid(result.mapping.ledger, (old earlier).ledger, result.mapping.templates)
  }

  // Each document is its original with just the finds replaced, each as the mapping approves.
  // Each find that has no stand-in is reported.
  claim if succeeds { result.documents.size == documents.size }
  claim if succeeds {
    every index, document in documents {
      result.rewrites(index, document, Set(), Set.of(listing.ordinary_words))
    }
  }

  var mapping = earlier
  mapping.list(listing)
  rewrite_listed(documents, List.filled(documents.size, Set<Size>()), listing, pool, mapping)
}

// The same, but a mention that could mean several listed people is taken for the one who is present
// in its document, if there's just one.
pub fn rewrite_with_casts(
  documents: [Document],
  listing: Listing,
  pool: Pool,
  take earlier: Mapping,
) -> Batch fails Problem | CastProblem {
  claim if succeeds {
    result.mapping.keeps(old earlier) and result.mapping.records(listing)
  }

  claim if succeeds {
    numbers.stay_valid(result.mapping.ledger, (old earlier).ledger, result.mapping.templates)
  }

  // Each document is rewritten by its own cast, and no other.
  claim if succeeds { result.documents.size == documents.size }
  claim if succeeds {
    every index, document in documents {
      result.rewrites_with_cast(index, document, Set.of(listing.ordinary_words))
    }
  }

  var mapping = earlier
  mapping.list(listing)
  all_casts = mapping.casts_of(documents)
  rewrite_listed(documents.map(document => document.text), all_casts, listing, pool, mapping)
}

// `listed` already has the listing in it.
fn rewrite_listed(
  documents: [Text],
  all_casts: [Set<Size>],
  listing: Listing,
  pool: Pool,
  take listed: Mapping,
) -> Batch fails Problem {
  proved require all_casts.size == documents.size

  claim if succeeds { result.mapping.only_adds_to_ledger(old listed) }
  claim if succeeds {
    numbers.stay_valid(result.mapping.ledger, (old listed).ledger, result.mapping.templates)
  }

  claim if succeeds { result.documents.size == documents.size }
  claim if succeeds {
    every index, document in documents {
      result.rewrites(index, document, all_casts[index], Set.of(listing.ordinary_words))
    }
  }

  var mapping = listed

  // All the originals are found before any stand-in is chosen, so that none can be chosen as one.
  var pool_names = Sightings(pool.given_names + pool.family_names)
  ordinary_words = Set.of(listing.ordinary_words)
  var finds = mapping.find_in(documents, ordinary_words, edit pool_names)
  spec found = finds
  groups = settle_all(edit finds, all_casts, mapping.directory)
  meanings = endings.meanings(endings_in(finds), mapping.numbers)

  var rng = pool.generator(mapping.ledger.stand_ins.size)
  mapping.assign_numbers(finds, meanings, edit rng)
  mapping.assign_names(finds, pool, pool_names.seen, edit rng)

  replacements = mapping.replacements(documents, finds, meanings)
  var rewritten = List<Text>(), report = Report {}
  for index, document in documents {
    invariant rewritten.size == index

    // Each document so far has been written and reported from the same replacements.
    invariant every done in 0..index {
      is_rewritten(documents[done], finds[done], replacements[done], rewritten[done])
        and report.has_all(done, documents[done], finds[done], replacements[done])
    }

    rewritten.push(write(document, finds[index], replacements[index]))
    report.add_all(index, document, finds[index], replacements[index])
  }

  (masked, left_alone, settled) = report.entries(mapping.directory, groups, meanings)
  batch = Batch { documents: rewritten, mapping, masked, left_alone, settled }
  prove every index, document in documents {
    batch.rewrites(index, document, all_casts[index], ordinary_words)
  } by {
    rewrites_by(
      batch,
      report,
      index,
      document,
      all_casts[index],
      ordinary_words,
      found[index],
      finds[index],
      replacements[index],
    )
  }

  batch
}

fn Mapping.list(edit self, listing: Listing) fails Problem {
  claim @keeps(old self) and identical(@ledger.stand_ins, (old @ledger).stand_ins)
  claim if succeeds { @records(listing) }

  @list_people(listing.people)
  @list_shapes(listing.shapes)
  @list_numbers(listing.numbers)
}

fn Mapping.list_people(edit self, people: [Person]) fails Problem {
  claim @keeps(old self) and identical(@ledger.stand_ins, (old @ledger).stand_ins)
  claim if succeeds {
    every person in people { @directory.entries.has(person) }
  }

  for at, person in people {
    // Adding someone drops nobody who was listed in an earlier batch.
    invariant @keeps(old self)
    invariant every entry in @directory.entries { has_every_form(@ledger.listed, entry) }

    // Nor anyone who came earlier in this one.
    invariant every done in people[..at] { @directory.entries.has(done) }

    keys = @directory.add(person) else fail :person_has_no_name(at)
    @ledger.list_all(keys)
  }
}

fn Mapping.list_shapes(edit self, listed: [Shape]) fails Problem {
  claim @keeps(old self) and identical(@ledger.stand_ins, (old @ledger).stand_ins)
  claim if succeeds {
    every shape in listed {
      any template in @templates { template.shape == shape }
    }
  }

  for at, shape in listed {
    template = Template.read(shape) else fail :bad_shape(at)
    if not @templates.any(known => known.shape == shape) { @templates.push(template) }
  }
}

fn Mapping.list_numbers(edit self, listed: [Text]) fails Problem {
  claim @keeps(old self) and identical(@ledger.stand_ins, (old @ledger).stand_ins)
  claim if succeeds {
    every number in listed {
      if words.key(number) returns key { @numbers.has(key) }
    }
  }

  for at, number in listed {
    key = words.key(number)

    // A number has to be found as it's written, without the help of being known.
    passage = Passage(number)
    found = candidates.find(passage, @templates, Set(), Fences(passage))
    if not found.numbers.any(it => it.key == key) { fail :number_fits_no_shape(at) }
    @list_number(key)
  }
}

fn Mapping.list_number(edit self, key: Str) {
  claim @keeps(old self) and @numbers.has(key)
  claim identical(@directory, old @directory) and identical(@templates, old @templates)

  @numbers.add(key)
  @ledger.list(key)
}

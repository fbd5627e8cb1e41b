// Replaces listed names and account numbers in documents with invented ones of the same shape.
// `rewrite` does the work, and the Mapping that it returns keeps later batches consistent.

pub module

part rewriting

import random { Rng }
import ./internal/checks
import ./internal/ledger { Ledger, Original }
import ./internal/numbers
import ./internal/shapes { Template }
import ./internal/words { Span }

pub type Shape = shapes.Shape
pub type Check = checks.Check

// What to hide. The Mapping remembers it, so a later batch only has to list what's new.
pub data Listing {
  shapes: List<Shape> = [],
  // Real numbers that must never be invented, though they may not be in this batch.
  numbers: List<Text> = [],
}

// What stand-ins are made from. Every batch can use the same pool.
pub data Pool {
  // These seed every choice, so the same inputs always give the same batch. One is enough.
  random_numbers: List<u64>,
}

// Everything that has been listed, and its stand-ins. It undoes the rewriting, so keep it private.
pub type Mapping { ledger: Ledger, templates: List<Template> }

// Only `documents` is meant to be shared. The rest holds originals.
pub data Batch { documents: List<Text>, mapping: Mapping, masked: List<Masked> }

// A piece of text that got a neutral mask in place of a stand-in.
pub data Masked { text: Text, reason: Reason, places: List<Place> }

pub type Reason =
  // Its stand-in has turned out to be a real name or number.
  | stand_in_is_listed
  // Its stand-in would read the same as someone else's.
  | stand_in_is_taken
  // It may be one end of a number that overlaps the one beside it.
  | overlaps_number

// A range of bytes in one of the original documents, which are counted from 0.
pub data Place { document: Size, start: Size, end: Size }

// These give positions in the Listing, and never an original, so that they're safe to log.
pub type Problem =
  | bad_shape(Size)
  | number_fits_no_shape(Size)
  | no_random_numbers
  | numbers_used_up(pattern: Text)

Problem is Shown {
  fn text(self) -> Text {
    match self {
      :bad_shape(at) => "shapes[{at}] must be ASCII, with a #, @ or *, and a # for each check digit"
      :number_fits_no_shape(at) => "numbers[{at}] doesn't fit any shape"
      :no_random_numbers => "the pool needs at least one random number"
      :numbers_used_up(pattern) => "every number of the shape {pattern} is real or already in use"
    }
  }
}

// The mapping to pass with a first batch.
pub fn Mapping.new() -> Mapping { Mapping { ledger: Ledger.new(), templates: [] } }

// Says that whatever `earlier` listed is still listed, and has the stand-in that it had there.
pub spec fn Mapping.keeps(self, earlier: Mapping) -> Bool { @ledger.keeps(earlier.ledger) }

// Rewrites a batch of documents. `earlier` is the mapping from the batch before this one.
pub fn rewrite(documents: [Text], listing: Listing, pool: Pool, take earlier: Mapping) -> Batch
    fails Problem {
  claim if succeeds { result.mapping.keeps(old earlier) }

  var mapping = earlier
  mapping.list(listing)

  // All the originals are found before any stand-in is chosen, so that none can be chosen as one.
  finds = documents.map(document => mapping.find_in(document))
  mapping.list_numbers_in(finds)
  mapping.assign_stand_ins(finds, pool)

  var rewritten = List<Text>(), report = Report {}
  for index, document in documents {
    rewritten.push(mapping.write(index, document, finds[index], edit report))
  }

  Batch { documents: rewritten, mapping, masked: report.masked() }
}

fn Mapping.list(edit self, listing: Listing) fails Problem {
  claim @keeps(old self)

  for at, shape in listing.shapes {
    template = Template.read(shape) else fail :bad_shape(at)
    if not @templates.any(known => known.shape == shape) { @templates.push(template) }
  }

  for at, number in listing.numbers {
    key = words.key(number)
    if not @templates.any(template => template.fits(key)) { fail :number_fits_no_shape(at) }
    @ledger.list(key)
  }
}

// Defines the terms of the claims on `rewrite` and its steps. None of this runs.

part of standins

// Says that whatever `earlier` listed is still listed, and has the stand-in that it had there.
pub spec fn Mapping.keeps(self, earlier: Mapping) -> Bool {
  @ledger.keeps(earlier.ledger)
    and @directory.keeps(earlier.directory)
    and earlier.templates.is_prefix_of(@templates)
    and every key in earlier.numbers { @numbers.has(key) }
}

// Says that everyone and everything in a listing is on record.
pub spec fn Mapping.records(self, listing: Listing) -> Bool {
  (every person in listing.people { @directory.entries.has(person) })
    and (every shape in listing.shapes {
      any template in @templates { template.shape == shape }
    })
    and (every number in listing.numbers {
      if words.key(number) returns key { @numbers.has(key) }
    })
}

// Says that nothing has been lost, and that the people and the shapes are the same.
spec fn Mapping.only_adds_to_ledger(self, earlier: Mapping) -> Bool {
  @keeps(earlier)
    and identical(@directory, earlier.directory)
    and identical(@templates, earlier.templates)
}

// Says that these are the finds of a search for everyone and every shape that's listed, and that
// the numbers it found are recorded as real.
spec fn Mapping.has_scanned(
  self,
  document: Text,
  ordinary_words: Set<Text>,
  finds: [Find],
) -> Bool {
  (every find in finds { find.subject.is_sound(@directory, @templates) })
    and if Passage(document) returns passage
        and scan(passage, @directory, @templates, ordinary_words) returns found {
          identical(finds, found.finds) and every key in found.numbers { @numbers.has(key) }
        }
}

// A mention is only pinned on someone if none of its readings could mean anyone else, and a number
// fits the shape that found it.
spec fn Subject.is_sound(self, directory: Directory, templates: [Template]) -> Bool {
  match self {
    :person(person, mention) => every reading in mention.readings {
      reading < directory.readings.size
        and every other in directory.readings[reading].people { other == person }
    }
    :number(key, at) => shapes.is_described(key, at, templates)
    else => true
  }
}

spec fn covers(outer: Span, inner: Span) -> Bool {
  outer.start <= inner.start and inner.end <= outer.end
}

// Notices which of the pool's names occur in a batch. One may be several words, as O'Neil is.

import ./words { Passage }

pub type Sightings {
  // The keys of the names that have been seen so far.
  pub readonly seen: Set<Text> = Set(),
  keys: Set<Text> = Set(),
  // The start of each key, up to each place where it may have a gap.
  prefixes: Set<Text> = Set(),
  longest_key: Size = 0,
}

pub fn Sightings.new(names: [Text]) -> Sightings {
  var sightings = Sightings {}
  for name in names {
    var key = ""
    for word in words.split(name) {
      if not key.is_empty() { sightings.prefixes.add(key) }
      key.add(word.key)
    }

    sightings.longest_key = max(sightings.longest_key, key.size)
    sightings.keys.add(key)
  }

  sightings
}

pub fn Sightings.look_in(edit self, passage: Passage) {
  var key = ""
  for first in 0..passage.words.size {
    key.clear()
    for end in first + 1..=passage.words.size {
      key.add(passage.words[end - 1].key)
      if key.size > @longest_key { break }
      if @keys.has(key) { @seen.add(key) }
      if not passage.gap_before(end).is_empty() and not @prefixes.has(key) { break }
    }
  }
}

// Finds the listed names that are buried in longer handles, where they can only be masked.

import ./directory { Directory }
import ./handles { Run, Setting }
import ./segments { segments_at }
import ./words { Passage, Span, Word }

// Shorter names turn up inside other words by chance, as Port does in support@mail.com.
const shortest_name = 5

pub data Buried { span: Span, setting: Setting }

// A name may start or end anywhere in a word, so it's looked for in `letters`, which has the keys
// of word `first` and of as many after it as a name could reach.
type Search { passage: read Passage, directory: read Directory, first: Size, letters: Text }

// Returns the words in handles that have a listed name somewhere in them, as "smithfamily" has and
// "McDonalds" have, and the words of each generic mailbox that's followed by its listed domain.
// They may overlap each other, or a mention.
pub fn find(passage: Passage, runs: [Run], directory: Directory) -> List<Buried> {
  var found = List<Buried>(), next_handle: Size? = none
  for at, run in reverse runs {
    // A name's own punctuation can end a run, so one may start outside it, as in xtom&jerry@.
    if run.kind != :plain {
      next_handle = at
    } else if next_handle is not none and words.has_blank(passage.gap_before(at + 1)) {
      next_handle = none
    }

    if next_handle is some(handle) and run.kind != :number {
      end = end_of_names(passage, directory, at)
      if end > handle {
        found.push(Buried { span: passage.span(at, end), setting: :handle })
      }
    }

    if passage.gap_before(at).has('@') {
      found += generic_mailbox(passage, directory, at)
        .map(span => Buried { span, setting: :listed_address })
    }
  }

  found
}

// Returns the word after the names that start anywhere in word `first`, or `first` if none does.
fn end_of_names(passage: Passage, directory: Directory, first: Size) -> Size {
  key = passage.words[first].key
  var search = Search { passage, directory, first, letters: key }, start = 0, end = first
  while start < key.size {
    var word_start = 0
    for last in first..passage.words.size {
      word_end = word_start + passage.words[last].key.size
      if search.letters.size < word_end { search.letters.add(passage.words[last].key) }
      if last >= end and search.has_name(start, word_start, word_end) { end = last + 1 }
      if not search.may_go_on(start, word_end, last + 1) { break }
      word_start = word_end
    }

    // Once this word has a name, only one that could reach the next word makes a difference.
    if end > first { start = max(start, key.size - directory.longest_key) }
    start += 1
  }

  end
}

// Says whether a name starts at `start`, and ends in the word between the other two offsets.
fn Search.has_name(self, start: Size, word_start: Size, word_end: Size) -> Bool {
  furthest = min(word_end, start + @directory.longest_key)
  for end in max(word_start + 1, start + shortest_name)..=furthest {
    key = @letters.slice(start, end) else continue
    readings = @directory.readings_by_key.get(key) else continue
    if readings.any(reading => @is_whole_name(reading, start, is_in_one_word: word_start == 0)) {
      return true
    }
  }

  false
}

// A whole name is a name or a handle with no initials. One that's spread over several words has to
// be a single name, broken up only where it may be. A given name and a surname don't count together
// then, since the text keeps them apart.
fn Search.is_whole_name(self, reading: Size, start: Size, is_in_one_word: Bool) -> Bool {
  pieces = @directory.pieces(reading)
  if not pieces.all(piece => piece.role is :whole(_) | :handle) { return false }
  is_in_one_word or (pieces.size == 1 and segments_at(@passage, @first, pieces, start) is not none)
}

// Says whether a name that has the letters from `start` up to `end` could go on in word `next`. A
// capital can be anywhere in a name, but other words only meet where they did as it was listed.
fn Search.may_go_on(self, start: Size, end: Size, next: Size) -> Bool {
  if next == @passage.words.size or end - start >= @directory.longest_key { return false }
  so_far = @letters.slice(start, end) else return false
  gap = @passage.gap_before(next)
  is_at_capital = gap.is_empty() and @passage.words[next - 1..=next].all(it => it.kind == :letters)
  is_at_capital or (@directory.prefixes.has(so_far) and not words.has_blank(gap))
}

// A generic mailbox is only a mention if its address stands apart, which jo@mail.com's doesn't.
// The domain starts at word `at`.
fn generic_mailbox(passage: Passage, directory: Directory, at: Size) -> List<Span> {
  var mailbox = "", spans = List<Span>()
  for first in reverse 0..at {
    mailbox.insert(0, passage.words[first].key)
    if mailbox.size > directory.longest_key { break }
    domains = directory.domains_by_mailbox.get(mailbox) else continue
    if starts_with_any(passage.words[at..], domains, directory.longest_key) {
      for word in first..at { spans.push(passage.span(word, word + 1)) }
    }
  }

  spans
}

fn starts_with_any(following: [Word], keys: Set<Text>, longest: Size) -> Bool {
  var key = ""
  for word in following {
    key.add(word.key)
    if key.size > longest { break }
    if keys.has(key) { return true }
  }

  false
}

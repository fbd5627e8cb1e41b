// Finds endings, which are a number's last four digits after a cue, as in "ending in 1111".

import ./words { Passage, Span }

const ending_size = 4
const shortest_with_ending = 8

// `digits` is a key, so it has 0 to 9 whatever the text's script.
pub data Ending { span: Span, digits: Text }

// The keys of the known numbers that each of a batch's endings could mean.
pub type Meanings = Map<Text, Set<Text>>

// Endings come back in the order of the text, whether or not any number ends that way.
pub fn find(passage: Passage) -> List<Ending> {
  var found = List<Ending>()
  for at, word in passage.words {
    if word.kind == :digits
        and word.key.size == ending_size
        and not touches_previous(passage, at + 1)
        and follows_cue(passage, at) {
      found.push(Ending { span: passage.span(at, at + 1), digits: word.key })
    }
  }

  found
}

// Says that `key` is a known number of eight or more letters and digits, and has these last four.
pub spec fn could_mean(digits: Text, key: Text, known: Set<Text>) -> Bool {
  known.has(key) and key.size >= 8 and key.bytes[key.size - 4..] == digits.bytes
}

pub spec fn are_meanings(all: Meanings, known: Set<Text>) -> Bool {
  every digits, keys in all {
    every key: Text { keys.has(key) == could_mean(digits, key, known) }
  }
}

// `known` has the keys of the real numbers.
pub fn meanings(all_digits: Set<Text>, known: Set<Text>) -> Meanings {
  claim are_meanings(result, known)

  var found = Meanings()

  // A small batch with no endings shouldn't pay for a large mapping.
  if all_digits.is_empty() { return found }
  for digits in all_digits { found[digits] = Set() }
  for key in known {
    invariant every ending, keys in found {
      every other: Text {
        keys.has(other) == (could_mean(ending, other, known) and not _rest.has(other))
      }
    }

    digits = of(key) else continue
    if edit found.get(digits) is some(keys) { keys.add(key) }
  }

  found
}

// Returns the numbers that are the only ones that an ending could mean.
pub fn sole_meanings(all: Meanings) -> Set<Text> {
  var sole = Set<Text>()
  for _, keys in all {
    if keys.size == 1 { sole.add_all(keys) }
  }

  sole
}

// Returns the last four of a number's key, or none if it's too short to have an ending.
pub fn of(key: Str) -> Str? {
  claim (result is none) == (key.size < 8)
  claim if result is some(digits) { digits.bytes == key.bytes[key.size - 4..] }

  if key.size < shortest_with_ending { none } else { key[key.size - ending_size..] }
}

// Says whether two keys have the same ending.
pub fn are_alike(a: Str, b: Str) -> Bool { of(a) is some(ending) and of(b) == ending }

fn follows_cue(passage: Passage, at: Size) -> Bool {
  gap = passage.gap_before(at)
  if gap.cut_last('*') is (before, some(after)) {
    return before.ends_with("*") and (after.is_empty() or words.is_one_space(after))
  }

  first = whole_word_before(passage, at) else return false
  key = passage.key(first, at)
  if key != "in" { return key == "ending" }
  whole_word_before(passage, first) is some(verb) and passage.key(verb, first) is "ending" | "ends"
}

// If there's one space before word `at`, returns the first of the words that are run together
// before it. A passage divides "eNDING" and "pEnding" at the capital, but a cue ignores case.
fn whole_word_before(passage: Passage, at: Size) -> Size? {
  if at == 0 or passage.words[at - 1].kind != :letters { return none }
  if not words.is_one_space(passage.gap_before(at)) { return none }
  var first = at - 1
  while touches_previous(passage, first) { first -= 1 }
  first
}

fn touches_previous(passage: Passage, at: Size) -> Bool {
  0 < at < passage.words.size and passage.gap_before(at).is_empty()
}

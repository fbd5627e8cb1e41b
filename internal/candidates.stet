// Finds the numbers in a text. Each stretch of words that fits a shape is a candidate. Its standing
// says whether it may be taken for a number, and its rank says which of those wins an overlap.

import ./fences { Crossing, Fences }
import ./shapes { Grouping, Template, is_described }
import ./words { Passage, Span }

// Below these sizes, a date or a price would too often spell a known number, or pass a check.
const shortest_known_regrouped = 6
const shortest_valid_with_dashes = 12

// `template` is a position in the list that was searched for.
pub data Number { span: Span, key: Text, template: Size }

// A scrap is text that fits a shape, but only together with a handle or part of another number.
// `unknown` has the keys of the candidates that would have stood higher if they had been known.
pub data Found { numbers: List<Number>, scraps: List<Span>, unknown: List<Text> }

// The words from `first` up to `end` fit the template at position `template`.
type Candidate {
  first: Size,
  end: Size,
  key: Text,
  template: Size,
  grouping: Grouping,
  // The shape has a check, and the key's check digits are right.
  passes_check: Bool,
  crossing: Crossing,
}

type Standing =
  // It's more likely to be a date or a price, and stays in the text.
  | ignored
  // It can't get a stand-in, but what's left of it is masked.
  | only_scraps
  // It's a number, unless one that ranks higher has taken some of its words.
  | may_win

// Numbers come back in the order of the text, and don't overlap. `known` has the keys of real ones.
pub fn find(passage: Passage, templates: [Template], known: Set<Text>, fences: Fences) -> Found {
  claim every number in result.numbers { is_described(number.key, number.template, templates) }

  var all = all_in(passage, templates, fences)
  unknown = all.filter(it => it.gains_if_known() and not known.has(it.key)).map(it => it.key)
  all.retain(it => it.standing_given(known) != :ignored)
  ranked = in_rank_order(all)
  var is_taken = List.filled(passage.words.size, false)
  numbers =
    pick_winners(passage, ranked.filter(it => it.standing_given(known) == :may_win), edit is_taken)
  scraps = cut_scraps(passage, fences, ranked, edit is_taken)
  Found { numbers, scraps, unknown }
}

// Returns the keys of the numbers that are found if they win their overlaps, and could lose to one
// that becomes known. Once these are known, knowing more can't turn up a new number.
pub fn contenders(passage: Passage, templates: [Template], fences: Fences) -> List<Text> {
  all_in(passage, templates, fences)
    .filter(it => it.standing(is_known: false) == :may_win and not it.is_clean())
    .map(it => it.key)
}

fn all_in(passage: Passage, templates: [Template], fences: Fences) -> List<Candidate> {
  claim every candidate in result { is_described(candidate.key, candidate.template, templates) }

  var all = List<Candidate>()
  for first in 0..passage.words.size {
    for index, template in templates {
      (end, grouping) = template.end_of_match(passage, first) else continue
      key = passage.key(first, end)
      passes_check = template.confirms(key)
      crossing = fences.crossing(first, end)
      candidate = Candidate { first, end, key, template: index, grouping, passes_check, crossing }
      if candidate.is_convincing(is_known: true) { all.push(candidate) }
    }
  }

  all
}

fn Candidate.standing(self, is_known: Bool) -> Standing {
  if not @is_convincing(is_known) { return :ignored }
  match @crossing {
    :nothing => :may_win
    // A real number keeps its stand-in, even if one of its groups is someone's handle.
    :whole_handle => if is_known or @passes_check { :may_win } else { :only_scraps }
    :part_of_handle => :only_scraps
  }
}

// Says whether text that's grouped this way is taken for a number at all.
fn Candidate.is_convincing(self, is_known: Bool) -> Bool {
  if is_known and @key.size >= shortest_known_regrouped { return true }
  match @grouping {
    :as_pattern => true
    :spaced => @passes_check
    :dashed => @passes_check and @key.size >= shortest_valid_with_dashes
  }
}

fn Candidate.gains_if_known(self) -> Bool {
  @standing(is_known: true) != @standing(is_known: false)
}

// Most candidates stand as high either way, and aren't looked up.
fn Candidate.standing_given(self, known: Set<Text>) -> Standing {
  @standing(is_known: @gains_if_known() and known.has(@key))
}

// One that leaves the handles alone comes first, and then one that's grouped as its pattern is.
// "2026 4111 1111 1111 1111" fits a card's shape in two such places, and the check digit tells
// which is meant. Failing that, the longest wins, and then the first.
fn in_rank_order(take candidates: List<Candidate>) -> List<Candidate> {
  claim every candidate in result { (old candidates).has(candidate) }

  candidates.sort_by(
    it => (it.crossing != :nothing, it.grouping != :as_pattern, not it.passes_check, -it.key.size)
  )
  candidates
}

// A clean candidate ranks higher than any other, and gains nothing by being known.
fn Candidate.is_clean(self) -> Bool { @crossing == :nothing and @grouping == :as_pattern }

// Each candidate in turn becomes a number, if none of its words has been taken.
fn pick_winners(
  passage: Passage,
  take ranked: List<Candidate>,
  edit is_taken: [Bool],
) -> List<Number> {
  claim every number in result {
    any candidate in old ranked {
      number.key == candidate.key and number.template == candidate.template
    }
  }

  var numbers = List<Number>()
  for candidate in take ranked {
    Candidate { first, end, key, template, .. } = take candidate
    if is_taken[first..end].has(true) { continue }
    for at in first..end { is_taken[at] = true }
    numbers.push(Number { span: passage.span(first, end), key, template })
  }

  numbers.sort_by_int(number => number.span.start)
  numbers
}

// The choice of winners can be wrong, so what's left of the others may be part of a real number.
fn cut_scraps(
  passage: Passage,
  fences: Fences,
  ranked: [Candidate],
  edit is_taken: [Bool],
) -> List<Span> {
  var scraps = List<Span>()
  for candidate in ranked {
    for first in candidate.first..candidate.end {
      if is_taken[first] { continue }

      // What's beside a handle gets one mask, which stops short of any name.
      var end = first + 1
      if candidate.crossing != :nothing and not fences.is_named(first) {
        while end < candidate.end and not is_taken[end] and not fences.is_named(end) { end += 1 }
      }

      for at in first..end { is_taken[at] = true }
      scraps.push(passage.span(first, end))
    }
  }

  scraps.sort_by_int(scrap => scrap.start)
  scraps
}

// Getting to know more numbers changes nothing, unless one of them would have stood higher.
pub proof fn only_unknown_numbers_matter(
  passage: Passage,
  templates: [Template],
  earlier: Set<Text>,
  later: Set<Text>,
  fences: Fences,
) {
  require every key in earlier { later.has(key) }

  claim if find(passage, templates, earlier, fences) returns before
      and find(passage, templates, later, fences) returns after {
    if (every key in before.unknown { not later.has(key) }) { identical(before, after) }
  }

  if all_in(passage, templates, fences) returns all {
    if all.all(it => not it.gains_if_known() or earlier.has(it.key) == later.has(it.key)) {
      filter_same(
        all,
        it => it.standing_given(earlier) != :ignored,
        it => it.standing_given(later) != :ignored,
      )
      filter_same(
        all,
        it => it.gains_if_known() and not earlier.has(it.key),
        it => it.gains_if_known() and not later.has(it.key),
      )
      if in_rank_order(all.filter(it => it.standing_given(earlier) != :ignored)) returns ranked {
        filter_same(
          ranked,
          it => it.standing_given(earlier) == :may_win,
          it => it.standing_given(later) == :may_win,
        )
      }
    }
  }
}

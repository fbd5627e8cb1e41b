// Works out what runs of digits have to become, where numbers are grouped anyhow and overlap. The
// model tries every stretch of a document, and learns the stand-ins from the saved mapping.

import random { Rng }
import standins { Listing, Mapping, Pool, Shape }
import ./helpers { filled, passes_luhn }
import ./saved_mapping { as_saved }

// There's one on each side of the limits of six digits and twelve.
const shapes: List<Shape> = [
  Shape { pattern: "#####" },
  Shape { pattern: "######", check: :luhn },
  Shape { pattern: "### ####" },
  Shape { pattern: "###########", check: :luhn },
  Shape { pattern: "######-######", check: :luhn },
]

// A run of digits, and the text after it.
data Group { digits: Text, gap: Text }

// A number that the groups from `first` up to `end` could be.
data Reading { first: Size, end: Size, digits: Text, is_regrouped: Bool, is_valid: Bool }

fn reading(groups: [Group], first: Size, end: Size, shape: Shape, known: Set<Text>) -> Reading? {
  var digits = "", odd_gaps = List<Text>()
  for at in first..end {
    if at > first {
      gap = groups[at - 1].gap
      is_at_break = shape.pattern.get(digits.size) is some(' ' | '-')
      if gap == "; " or not is_at_break { odd_gaps.push(gap) }
    }

    digits.add(groups[at].digits)
  }

  if digits.size != shape.pattern.count("#") { return none }
  is_valid = shape.check == :luhn and passes_luhn(digits)
  is_found = odd_gaps.all(gap => match gap {
    " " => is_valid or (known.has(digits) and digits.size >= 6)
    "-" => (is_valid and digits.size >= 12) or (known.has(digits) and digits.size >= 6)
    else => false
  })

  if not is_found { return none }
  Reading { first, end, digits, is_regrouped: not odd_gaps.is_empty(), is_valid }
}

// The one that wins an overlap comes first.
fn readings(groups: [Group], known: Set<Text>) -> List<Reading> {
  var all = List<Reading>()
  for first in 0..groups.size {
    for end in first + 1..=min(groups.size, first + 12) {
      all.append(shapes.filter_map(shape => reading(groups, first, end, shape, known)))
    }
  }

  all.sorted_by(it => (it.is_regrouped, not it.is_valid, -it.digits.size, it.first))
}

fn expected(groups: [Group], known: Set<Text>, stand_ins: Map<Text, Text>) -> Text {
  var written = copy groups, taken = Set<Int>()
  for number in readings(groups, known) {
    is_free = every at in number.first..number.end { not taken.has(at) }
    var used = 0
    for at in number.first..number.end {
      if is_free {
        expect stand_ins.has(number.digits)
        written[at].digits = stand_ins[number.digits][used..used + groups[at].digits.size]
        used += groups[at].digits.size
        taken.add(at)
      } else if not taken.has(at) {
        written[at].digits = "[number]"
      }
    }
  }

  text_of(written)
}

fn text_of(groups: [Group]) -> Text { groups.map(group => group.digits + group.gap).join("") }

// Returns a number of one of the shapes. Half of them are given a valid check digit.
fn draw_number(edit rng: Rng) -> Text {
  digits = filled("#".repeat(shapes[rng.below(shapes.size)].pattern.count("#")), rng.next())
  if rng.below(2) == 0 { return digits }
  List.filled_by(10, last => "{digits[1..]}{last}").first_where(it => passes_luhn(it))
    else panic("one digit passes")
}

fn draw_document(numbers: [Text], edit rng: Rng) -> List<Group> {
  gaps = [" ", " ", " ", "-", "-", "-", ".", " - ", "; "]
  var groups = List<Group>()
  for _ in 0..3 {
    var rest = numbers[rng.below(numbers.size)][..]
    while not rest.is_empty() {
      size = if rng.below(4) == 0 { rest.size } else { min(rest.size, 1 + rng.below(4)) }
      groups.push(Group { digits: rest[..size], gap: gaps[rng.below(gaps.size)] })
      rest = rest[size..]
    }
  }

  groups
}

test "regrouped numbers come out as the model says, in any order of the documents" (seed: u64) {
  var rng = random.new(seed)
  numbers = List.filled_by(4, _ => draw_number(edit rng))
  var documents = List.filled_by(6, _ => draw_document(numbers, edit rng))
  listing = Listing { shapes, numbers: numbers[..1] }

  // Nothing else may come to be known.
  could_be_found = Set.of(
    numbers[..1] + documents.flat_map(groups => readings(groups, Set()).map(it => it.digits))
  )

  var known_each_time = List<Set<Text>>()
  for _ in 0..2 {
    rng.shuffle(edit documents)
    pool = Pool { random_numbers: [seed] }
    batch = standins.rewrite(documents.map(it => text_of(it)), listing, pool, Mapping.new())
    var known = Set<Text>(), stand_ins = Map<Text, Text>()
    for number in as_saved(batch.mapping).numbers {
      known.add(number.original)
      if number.stand_in is some(stand_in) { stand_ins[number.original] = stand_in }
    }

    expect known.has(numbers[0]) and could_be_found.has_all(known)
    expect batch.documents == documents.map(groups => expected(groups, known, stand_ins))
    expect batch.masked.sum(masked => masked.places.size) == batch.documents.join("").count("[")
    known_each_time.push(known)
  }

  expect known_each_time[0] == known_each_time[1]
}

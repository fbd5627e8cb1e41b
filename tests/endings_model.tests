// Works out what generated batches with endings have to become, by reading their bytes as
// README.md describes endings. The model learns the stand-ins from the last batch's saved mapping.

import random { Rng }
import standins { Batch, Listing, Mapping, Place, Pool, Reason, Shape }
import ./helpers { filled, pick, reopened }
import ./saved_mapping { as_saved }

// There's one on each side of the limit of eight. With ten endings in all, many are shared.
const patterns: List<Text> = ["###000#", "####000#", "########000#"]

const leads: List<Text> = ["", "", "", "card ", "(", "p", "7", "*"]
const cues: List<Text> = ["ending", "ending in", "ends in", "**", "*", "ends", "in", "ending  in"]
const gaps: List<Text> = [" ", " ", " ", " ", "", "  ", "\n"]
const tails: List<Text> = ["", "", "", ".", " x", "x"]

// `digits` is a whole number, or its last three, four or five.
data Clause { before: Text, digits: Text, after: Text }
data Round { documents: List<List<Clause>>, known: Set<Text>, batch: Batch }

type Model {
  stand_ins: Map<Text, Text> = Map(),
  // The number that each rewritten ending was first written for.
  owners: Map<Text, Text> = Map(),
}

fn Clause.is_ending(self) -> Bool {
  text = " " + @before.lower_ascii()
  has_cue = text.ends_with("**")
    or text.ends_with("** ")
    or ["ending ", "ending in ", "ends in "].any(
      cue => text.strip_suffix(cue) is some(rest)
        and rest[rest.size - 1] is not 'a'..='z' | '0'..='9'
    )

  has_cue and @digits.size == 4 and not @after[0].is_letter()
}

fn Model.rewrite(edit self, clause: Clause, known: Set<Text>) -> (Text, Reason?) {
  if known.has(clause.digits) { return (@stand_ins[clause.digits], none) }
  meant = known.keys().filter(number => number.size >= 8 and number.ends_with(clause.digits))
  if meant.is_empty() or not clause.is_ending() { return (clause.digits, none) }
  [number] = meant else return ("[number]", Reason.ambiguous(meant))
  ending: Text = @stand_ins[number].last_bytes(4)
  if ending == clause.digits { return ("[number]", Reason.stand_in_is_listed) }
  if @owners.get_or_insert(ending, number) != number {
    return ("[number]", Reason.stand_in_is_taken)
  }

  (ending, none)
}

fn Model.check(edit self, round: Round) {
  var reports = List<(Place, Text, Reason)>()
  for document, clauses in round.documents {
    var expected = "", start = 0
    for clause in clauses {
      (written, reason) = @rewrite(clause, round.known)
      expected.add(clause.before + written + clause.after)
      start += clause.before.size
      end = start + clause.digits.size
      if reason is some(why) {
        reports.push((Place { document, start, end }, clause.digits, why))
      }

      start = end + clause.after.size
    }

    expect round.batch.documents[document] == expected
  }

  reported =
    round.batch.masked.flat_map(it => it.places.map(place => (place, copy it.text, copy it.reason)))
  expect reported.sorted_by(it => (it.0.document, it.0.start)) == reports
  expect round.batch.left_alone.is_empty()
}

fn draw_clause(numbers: [Text], edit rng: Rng) -> Clause {
  var before = pick(leads, edit rng)
  for c in pick(cues, edit rng).chars {
    before.push_char(if rng.below(3) == 0 { c.upper_ascii() } else { c })
  }

  before.add(pick(gaps, edit rng))
  number = pick(numbers, edit rng)
  size = [3, 4, 4, 4, 4, 4, 4, 4, 5, number.size][rng.below(10)]
  Clause { before, digits: number.last_bytes(size), after: pick(tails, edit rng) + ";" }
}

test "endings come out as the model says, batch after batch" (seed: u64) {
  var rng = random.new(seed), mapping = Mapping.new(), known = Set<Text>(), rounds = List<Round>()
  numbers = List.filled_by(10, _ => filled(pick(patterns, edit rng), rng.next()))
  shapes = patterns.map(pattern => Shape { pattern })
  var documents = List<List<Clause>>()
  for _ in 0..3 {
    // Each batch repeats the earlier documents, in another order.
    for _ in 0..4 {
      documents.push(List.filled_by(6, _ => draw_clause(numbers, edit rng)))
    }

    rng.shuffle(edit documents)
    listing = Listing { shapes, numbers: [pick(numbers, edit rng)] }
    known.extend(listing.numbers)
    for clauses in documents {
      known.extend(clauses.map(it => it.digits).filter(it => it.size > 5))
    }

    texts = documents.map(clauses => clauses.map(it => it.before + it.digits + it.after).join(""))
    batch = standins.rewrite(texts, listing, Pool { random_numbers: [seed] }, mapping)
    mapping = if rng.below(2) == 0 { reopened(batch) } else { batch.mapping }

    rounds.push(Round { documents, known, batch })
  }

  var model = Model {}
  for number in as_saved(mapping).numbers {
    if number.stand_in is some(stand_in) { model.stand_ins[number.original] = stand_in }
  }

  // Each of these shapes leaves a choice of endings.
  for original, stand_in in model.stand_ins {
    expect original.size < 8 or original.last_bytes(4) != stand_in.last_bytes(4)
  }

  for round in rounds { model.check(round) }
}

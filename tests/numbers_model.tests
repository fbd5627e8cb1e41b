// Runs generated batches with several kinds of number in each document, and checks their stand-ins.
// The checks are written out again here, from the left, as their standards describe them.

import standins { Listing, Mapping, Person, Place, Pool, Shape }
import ./helpers { filled, reopened }

// There are only a hundred valid tickets, so a stand-in is often found as a real one later.
table Kind | pattern: Str                  | check: standins.Check {
  card     | "4### #### #### ####"         | :luhn
  iban     | "GB## @@@@ #### #### #### ##" | :iban
  barcode  | "#############"               | :ean
  routing  | "#########"                   | :aba
  patient  | "### ### ####"                | :mod11
  order    | "ORD-****-@@#"                | :unchecked
  ticket   | "T-###"                       | :luhn
}

type Style = as_pattern | run_together | dashed | lower_case

// An echo is a number that an earlier batch invented, if there is one.
data Mention { kind: Kind, serial: u8, is_echo: Bool, style: Style, filler: u8 }
data Round { documents: [[Mention; 4]; 2], listed: Mention, is_saved: Bool }
data Number { kind: Kind, text: Text }
data Part { number: Number, style: Style, filler: Size }

const fillers: List<Text> = ["; ", " for Ann Smith, ", " (2027) ", ",\n", "：", " Ann: "]

fn weighted(digits: [Int], weights: [Int]) -> Int {
  List.filled_by(digits.size, at => digits[at] * weights[at % weights.size]).sum()
}

fn is_valid(number: Number) -> Bool {
  digits = number.text.bytes.filter_map(byte => byte.to_digit(10).map(digit => Int(digit)))
  match number.kind {
    :card | :ticket => {
      var sum = 0
      for at, digit in digits {
        sum += if (digits.size - at) % 2 == 0 {
          [0, 2, 4, 6, 8, 1, 3, 5, 7, 9][digit]
        } else {
          digit
        }
      }

      sum % 10 == 0
    }
    :iban => {
      var remainder = 0
      for byte in (number.text[4..] + number.text[..4]).replace(" ", "").bytes {
        remainder = if byte.is_digit() {
          remainder * 10 + byte - '0'
        } else {
          remainder * 100 + byte - 'A' + 10
        }

        remainder %= 97
      }

      remainder == 1 and number.text[2..4] is not "00" | "01" | "99"
    }
    :barcode => weighted(digits, [1, 3]) % 10 == 0
    :routing => weighted(digits, [3, 7, 1]) % 10 == 0
    :patient => (11 - weighted(digits[..9], [10, 9, 8, 7, 6, 5, 4, 3, 2]) % 11) % 11 == digits[9]
    :order => true
  }
}

fn has_shape_of(stand_in: Str, original: Number) -> Bool {
  pattern = original.kind.pattern
  stand_in.size == pattern.size and every at in 0..pattern.size {
    if pattern[at] is not '#' | '@' | '*' {
      stand_in[at] == pattern[at]
    } else if original.text[at].is_digit() {
      stand_in[at].is_digit()
    } else {
      stand_in[at] is 'A'..='Z'
    }
  }
}

fn styled(text: Str, style: Style) -> Text {
  match style {
    :as_pattern => text
    :run_together => text.replace(" ", "").replace("-", "")
    :dashed => text.replace(" ", " – ")
    :lower_case => text.lower_ascii()
  }
}

fn Mention.number(self, invented: [Number]) -> Number {
  if @is_echo and not invented.is_empty() { return invented[@serial % invented.size] }
  Number { kind: @kind, text: filled(@kind.pattern, u64(@serial % 4)) }
}

test "numbers keep valid stand-ins of their own, batch after batch" (
  rounds: [Round; 3],
  seed: u64,
) {
  pool = Pool { given_names: ["Mira"], family_names: ["Varga"], random_numbers: [seed] }
  var mapping = Mapping.new(), real = Set<Text>(), stand_ins = Map<Number, Text>()
  var transcripts = List<List<Part>>()
  for index, round in rounds {
    invented = stand_ins.map((original, text) => Number { kind: original.kind, text })
    for mentions in round.documents {
      transcripts.push(mentions.map(mention => Part {
        number: mention.number(invented),
        style: mention.style,
        filler: mention.filler % fillers.size,
      }))
    }

    // The documents end with each number by itself, as its pattern has it, to show its stand-in.
    numbers = Set.of(transcripts.flat_map(parts => parts.map(part => part.number))).keys()
    documents = transcripts.map(
      parts => parts
        .map(part => styled(part.number.text, part.style) + fillers[part.filler])
        .join("")
    ) + numbers.map(number => number.text)
    listed = round.listed.number(invented).text
    real.extend(numbers.map(number => number.text) + [listed])

    var listing = Listing { numbers: [styled(listed, round.listed.style)] }
    if index == 0 {
      listing.people = [Person { given: "Ann", family: "Smith" }]
      listing.shapes = Kind.all.map(kind => Shape { pattern: kind.pattern, check: kind.check })
    }

    batch = standins.rewrite(documents, listing, pool, mapping)
    mapping = if round.is_saved { reopened(batch) } else { batch.mapping }

    var masks = List<Place>()
    for at, number in numbers {
      document = transcripts.size + at
      written = batch.documents[document]
      if stand_ins.get(number) is some(earlier) {
        expect written == if real.has(earlier) { "[number]" } else { earlier }
        if real.has(earlier) {
          masks.push(Place { document, start: 0, end: number.text.size })
        }
      } else {
        expect has_shape_of(written, number) and is_valid(Number { ..number, text: written })
        expect not real.has(written) and not stand_ins.values().has(written)
        stand_ins[number] = written
      }
    }

    for document, parts in transcripts {
      var expected = "", start = 0
      for part in parts {
        end = start + styled(part.number.text, part.style).size
        stand_in = stand_ins[part.number]
        if real.has(stand_in) { masks.push(Place { document, start, end }) }
        expected.add(if real.has(stand_in) { "[number]" } else { styled(stand_in, part.style) })
        expected.add(fillers[part.filler].replace("Ann", "Mira").replace("Smith", "Varga"))
        start = end + fillers[part.filler].size
      }

      expect batch.documents[document] == expected
    }

    reported = batch.masked.flat_map(masked => copy masked.places)
    expect reported.size == masks.size and Set.of(reported) == Set.of(masks)
    expect batch.masked.all(masked => masked.reason == :stand_in_is_listed)
  }
}

// That `rewrite` doesn't panic isn't proved, so this puts awkward characters in every field.

import standins { Listing, Mapping, Person, Pool, Shape }
import ./helpers { reopened }

// Some of these spell several letters or none, or change their size with their case.
const alphabet = (
  "AaSsTtNn127 .,-_'@&ÆßǅİıŀªµﬁΣςЖーｰﾞ王가\u{1100}\u{1161}กـمﷺ１٣²™𝒮"
    + "\u{301}\u{345}\u{e34}\u{93e}\u{ad}\u{200b}\u{a0}\n"
).char_list()

data Odd { picks: [u8; 4], size: u8 }

fn Odd.text(self) -> Text {
  Text.from_chars(@picks[..1 + @size % 4].map(pick => alphabet[pick % alphabet.size]))
}

test "odd names, handles and pools are rewritten alike after the mapping is saved" (
  fields: [[Odd; 5]; 2],
  invented: [Odd; 6],
  pieces: [(u8, Odd?); 12],
) {
  names = fields.map(five => five.map(odd => odd.text()))
  people = names.map(five => Person {
    given: five[0],
    middle: five[1],
    family: five[2],
    nicknames: ["Ann", five[3]],
    handles: [five[4], "{five[3]}@{five[4]}"],
  })

  listed = names.flat_map(five => copy five) + ["Ann", "12", "ST"]
  document =
    pieces.map(((pick, gap)) => listed[pick % listed.size] + (gap?.text() else "")).join("")
  shapes = [Shape { pattern: "**-*#", check: :luhn }, Shape { pattern: "@@####" }]
  odd_names = invented.map(odd => "{odd.text()}q")
  pool = Pool {
    given_names: odd_names[..3].map(name => name) + ["Mira", "Ione", "Kipo", "Lupe"],
    family_names: odd_names[3..].map(name => name) + ["Varga", "Holt"],
    random_numbers: [1],
  }

  batch = standins.rewrite([document], Listing { people, shapes }, pool, Mapping.new())
  again = standins.rewrite([document], Listing {}, pool, reopened(batch))
  expect again.documents == batch.documents and again.masked == batch.masked
}

// Names and numbers in text that mixes scripts, often with no space where they meet.

import standins { Listing, Person, Shape }
import unicode
import ./helpers { ann, as_mira, bob, hide }

const shapes: List<Shape> = [Shape { pattern: "AB-####" }, Shape { pattern: "#### ####" }]

fn rewritten(document: Str) -> Text {
  listing = Listing { people: [ann], shapes }
  hide([document], listing).documents[0]
}

test rewritten {
  "ユーザーAnn、マネージャーSmith" => "ユーザーMira、マネージャーVarga"
  "وAnn לSmith بـAnn"              => "وMira לVarga بـMira"
  "Smithको"                        => "Vargaको"
}

test "a number is found after a Japanese long vowel, and with that mark for a dash" {
  expect rewritten("オーダーAB-1234") == "オーダー" + rewritten("AB-1234")
  expect rewritten("１２３４ー５６７８") == rewritten("１２３４-５６７８").replace("-", "ー")
}

// The first and last letter of each stretch of Unicode that's in one script, other than Latin. That
// takes in the letters that scripts share, such as ー, but not Latin ones in a mathematical font.
fn foreign_letters() -> List<Char> {
  letters = List
    .filled_by(0x2_0000, code => Char.of(u32(code)))
    .filter_map(c => c)
    .filter(c => unicode.is_letter(c) and unicode.script(c) != :latin)
    .filter(c => not unicode.nfkd("{c}").bytes.is_ascii())

  var chosen = List<Char>()
  for at, c in letters {
    is_inside = 0 < at < letters.size - 1
      and letters[at - 1..=at + 1].all(it => unicode.script(it) == unicode.script(c))
      and Int(letters[at + 1]) - Int(letters[at - 1]) == 2

    if not is_inside { chosen.push(c) }
  }

  chosen
}

test "a name or a number is replaced, whatever letter of another script is on each side" {
  original = each("Ann", "smith", "ann.smith", "AB-1234", "1234 5678")
  stand_in = rewritten(original)
  letters = foreign_letters()
  written = rewritten(letters.map(c => "{c}{original}{c}").join("\n")).lines()
  for at, c in letters { expect written[at] == "{c}{stand_in}{c}" }
}

test "a name in another script is found whole, and beside a Latin word" {
  name = each("メアリー", "ジョーンズ", "ﾔﾏﾀﾞｰ", "佐々木", "محمد", "דוד", "शर्मा", "Пётр")
  batch = as_mira("{name}; ID{name}ok", Person { family: name })
  expect batch.documents == ["Varga; IDVargaok"]
}

test "an Arabic name is found when it's stretched" {
  expect as_mira("محـــمد", Person { family: "محمد" }).documents == ["Varga"]
}

test "a title is a word as any other is, whatever script is before it or space is after it" {
  spaces =
    List.filled_by(0x3100, code => Char.of(u32(code))).filter_map(c => c).filter(c => c.is_space())

  titles = foreign_letters().map(c => "{c}Miss ") + spaces.map(c => "Dr.{c}") + ["DearMr "]
  listing = Listing { people: [ann, bob], ordinary_words: ["ann"] }
  documents = titles.map(title => "{title}Smith, Ann; {title}ann")
  batch = hide(documents, listing)
  for at, title in titles {
    expect batch.documents[at] == "{title}[name], Mira; {title}mira"
  }
}

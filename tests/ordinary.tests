import standins { LeftAlone, Listing, Person, Place }
import ./helpers { as_mira, capitalized, hide }

const will = Person { given: "Will", family: "Price" }

test "an ordinary word is left alone, and reported" {
  batch = as_mira("Will will call", will)
  expect batch.documents == ["Mira will call"]
  places = [Place { document: 0, start: 5, end: 9 }]
  expect batch.left_alone == [LeftAlone { text: "will", places }] and batch.masked.is_empty()
}

test "it's a name in a full name, in a handle or after a title" {
  expect as_mira("will price, will@b.example, mr. price, the price", will).documents
    == ["mira varga, mira@b.example, mr. varga, the price"]
}

test "common abbreviations aren't initials" {
  paul = Person { given: "Paul", family: "Moss" }
  expect as_mira("5 PM or 6 P.M.", paul).documents == ["5 PM or 6 P.M."]
}

test "the caller's words replace the usual ones" {
  listing = Listing { people: [will], ordinary_words: ["W.P."] }
  batch = hide(["will, W.P."], listing)
  expect batch.documents == ["mira, W.P."]
}

test "Don isn't mentioned in don't, or Mr Ye in Yes" {
  don = Person { given: "Don", family: "Ye" }
  expect as_mira("Don Ye: Yes, I don't know", don).documents == ["Mira Varga: Yes, I don't know"]
}

const contractions: List<Text> = """
  ain't aren't can't couldn't didn't doesn't don't hadn't hasn't haven't isn't mustn't shan't
  shouldn't wasn't weren't won't wouldn't we're you're they're I've we've you've they've
  """.words()
  .map(word => "{word}")

test "half of a contraction isn't a name, though the same word is one elsewhere" {
  contraction = contractions[each(0..contractions.size)]
  apostrophe = each("'", "’")
  word = contraction.replace("'", apostrophe)
  everyday = "{word}; {capitalized(word)}; {word.upper_ascii()}"
  for half in contraction.split('\'') {
    if half.size == 1 { continue }
    name = capitalized(half)
    batch = as_mira("{everyday}; {name}{apostrophe}s; '{name}'", Person { given: name })
    expect batch.documents == ["{everyday}; Mira{apostrophe}s; 'Mira'"]
  }
}

test "a contraction hides no name in a handle, or in a name that has an apostrophe" {
  expect as_mira("don't@b.example", Person { given: "Don" }).documents == ["mira't@b.example"]
  expect as_mira("Van't Hoff", Person { family: "Van't Hoff" }).documents == ["Varga"]
}

test "an everyday word that looks like a family's name is left alone, and reported" {
  word = each("Has", "His", "Was", "Yes")
  batch = as_mira("{word}; {word.upper_ascii()}", Person { family: word[..2] })
  expect batch.documents == ["{word}; {word.upper_ascii()}"] and batch.left_alone.size == 2
}

// Counts the places that are left alone in a text of 100,000 units, where `name` is ordinary.
fn left_alone_in(unit: Str, name: Str) -> Int {
  listing = Listing { people: [Person { family: name }], ordinary_words: [name] }
  batch = hide([unit.repeat(100_000)], listing)
  batch.left_alone.sum(word => word.places.size)
}

test "a long text without spaces isn't read again for each ordinary word" {
  expect left_alone_in("很高", "高") == 100_000
}

test "nor is any other long text, whatever is between its ordinary words" {
  (unit, name) = each(("May", "May"), ("May ", "May"), ("May.", "May"), ("ดีMay", "May"), ("ก", "ก"))
  expect left_alone_in(unit, name) == 100_000
}

test "a word that only ends like a title doesn't make the next one a name" {
  batch = as_mira("Those we dismiss will be told", Person { given: "Will", family: "Smith" })
  expect batch.documents == ["Those we dismiss will be told"] and batch.masked.is_empty()
  places = [Place { document: 0, start: 17, end: 21 }]
  expect batch.left_alone == [LeftAlone { text: "will", places }]
}

test "each title counts, but not as the end of a word, however many bytes its letters take" {
  title = each("mr", "mrs", "ms", "mx", "miss", "dr") + each(" ", ". ")
  expect as_mira("{title}will; a {title}will", will).documents == ["{title}mira; a {title}mira"]
  for start in ["a", "é", "ḁ", "\u{1df00}", "overdis"] {
    batch = as_mira("{start}{title}will", will)
    expect batch.documents == ["{start}{title}will"] and batch.left_alone.size == 1
  }
}

const doris = Person { given: "Doris", family: "Day" }

fn with_words(person: Person, ordinary_words: [Text]) -> Listing {
  Listing { people: [person], ordinary_words }
}

test "an ordinary word that a dash joins to a number is left alone, and reported" {
  (document, word, batch) = each(
    ("Your 30-day trial", "day", as_mira("Your 30-day trial", doris)),
    ("on day-3", "day", as_mira("on day-3", doris)),
    (
      "7-May-2027",
      "May",
      hide(["7-May-2027"], with_words(Person { given: "Ann", family: "May" }, ["May"])),
    ),
  )

  expect batch.documents == [document] and batch.left_alone.map(it => it.text) == [word]
}

test "it's still a name where digits touch it, in an address and in a full name" {
  expect as_mira("day88, 30-day@x.example, doris-day-88", doris).documents
    == ["varga88, 30-varga@x.example, mira-varga-88"]
}

test "it's masked in a listed address, even where only a dash joins it to a number" {
  batch =
    hide(["7-r&d@b.example"], with_words(Person { ..doris, handles: ["r&d@b.example"] }, ["r"]))
  expect batch.documents == ["7-[name]&[name]@b.example"] and batch.left_alone.is_empty()
}

type Part = Int where 0 <= it < 6
type Parts = List<Part> where it.size <= 2

const parts: List<Text> = ["30", "1.5", "2nd", "３", "free", "x.y"]

// Each of these is a name, an initial and a name, or has a name in it.
const common: List<Text> = ["day", "award", "yearly"]
const alan = Person { given: "Alan", family: "Ward", other_family_names: ["Day", "Early"] }

test "among words and numbers with dashes, an ordinary word is only a name in a handle" (
  before: Parts,
  after: Parts,
) {
  head = before.map(at => "{parts[at]}-").join("")
  tail = after.map(at => "-{parts[at]}").join("")
  for word in common {
    for text in ["7-{head}{word}{tail}", "{head}{word}{tail}-7"] {
      batch = hide([text], with_words(alan, common))
      expect batch.documents == [text] and batch.left_alone.map(it => it.text) == [word]
      expect not hide([text], with_words(alan, [])).documents[0].contains(word)
      expect hide([text], with_words(Person { ..alan, handles: [text] }, common)).left_alone
        .is_empty()
      handles: List<Text> = [
        "{text}@b.example",
        "@{text}",
        "z_{text}",
        "{text}_z",
        text.replace(word, "{word}8"),
        text.replace(word, "8{word}"),
        text.replace(word, "{word}.8"),
      ]

      for handle in handles {
        hidden = hide([handle], with_words(alan, common))
        expect not hidden.documents[0].contains(word) and hidden.left_alone.is_empty()
      }
    }
  }
}

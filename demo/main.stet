// Rewrites two days of support transcripts, and carries the mapping from one day to the next.

import standins { Batch, Listing, Mapping, Person, Pool, Shape }

// A real program would draw its random numbers once, and keep them with the mapping.
const pool = Pool {
  given_names: ["Mira", "Tomas", "Ines", "Kofi", "Yuki", "Lena"],
  family_names: ["Varga", "Holt", "Okafor", "Lindqvist", "Duarte", "Ferris"],
  random_numbers: [31_415, 92_653],
}

const monday = """
  From: Ann Smith <asmith@mail.example>
  Hi, I was charged twice on 4111 1111 1111 1111. My login is sunnygirl88. A.S.
  Agent: Sorry, Ms Smith. I will refund GB82 WEST 1234 5698 7654 32 today, Ann.
  """

const tuesday = """
  Will Smith: My wife, A. Smith, used card 4111-1111-1111-1111. Mine is 4012888888881881.
  Agent: Thanks, Will. I will put a note on the Smith account.
  """

fn show(batch: Batch) {
  for document in batch.documents { Console.print(document) }
  for masked in batch.masked { Console.print("  masked {masked.text}: {masked.reason}") }
  for word in batch.left_alone { Console.print("  left alone: {word.text}") }
  Console.print("")
}

fn main() {
  listing = Listing {
    people: [Person { given: "Ann", family: "Smith", handles: ["sunnygirl88"] }],
    shapes: [
      Shape { pattern: "4### #### #### ####", check: :luhn },
      Shape { pattern: "GB## @@@@ #### #### #### ##", check: :iban },
    ],
  }

  first = standins.rewrite([monday], listing, pool, Mapping.new())
  show(first)

  // This text would go in a private file between runs.
  saved = first.mapping.to_json()

  newcomers = Listing { people: [Person { given: "Will", family: "Smith" }] }
  show(standins.rewrite([tuesday], newcomers, pool, Mapping.from_json(saved)))
}

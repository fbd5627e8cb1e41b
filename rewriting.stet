// The steps of a batch: find the originals, give them stand-ins, and write those in their place.

part of standins

const number_mask = "[number]"

type Find { span: Span, subject: Subject }
type Subject = number(key: Text, template: Size) | scrap

type Replacement = stand_in(Text) | mask(Reason)

type Report { masks: Map<(Text, Reason), List<Place>> = Map() }

// Returns what has to be hidden in a document, in order.
fn Mapping.find_in(self, document: Str) -> List<Find> {
  found = shapes.find(document, words.split(document), @templates)
  var finds = found.scraps.map(span => Find { span, subject: :scrap })
  for number in found.numbers {
    finds.push(Find { span: number.span, subject: :number(number.key, number.template) })
  }

  finds.sort_by_int(find => find.span.start)
  finds
}

fn Mapping.list_numbers_in(edit self, finds: [List<Find>]) {
  claim @keeps(old self)

  for in_document in finds {
    for find in in_document {
      if find.subject is :number(key, _) { @ledger.list(key) }
    }
  }
}

fn Mapping.assign_stand_ins(edit self, finds: [List<Find>], pool: Pool) fails Problem {
  claim @keeps(old self)

  var rng = pool.generator(@ledger.stand_ins.size)
  for in_document in finds {
    for find in in_document {
      :number(key, at) = find.subject else continue
      if @ledger.stand_ins.has(:number(key)) { continue }
      if not numbers.assign(edit @ledger, key, @templates[at], edit rng) {
        fail :numbers_used_up(@templates[at].shape.pattern)
      }
    }
  }
}

// The draws don't depend on the originals, so knowing the pool doesn't help to undo them. `used`
// keeps a later batch with the same pool from drawing what an earlier one already took.
fn Pool.generator(self, used: Size) -> Rng fails Problem {
  if @random_numbers.is_empty() { fail :no_random_numbers }
  var rng = random.new(used)
  for number in @random_numbers { rng = random.new(rng.next() ^ number) }
  rng
}

fn Mapping.write(
  edit self,
  index: Size,
  document: Str,
  finds: [Find],
  edit report: Report,
) -> Text {
  claim @keeps(old self)

  var written = "", copied = 0
  for find in finds {
    Span { start, end } = find.span
    written.add(document[copied..start])
    copied = end
    match @replacement(document[start..end], find.subject) {
      :stand_in(text) => written.add(text)
      :mask(reason) => {
        written.add(number_mask)
        place = Place { document: index, start, end }
        report.masks.get_or_insert((document[start..end], reason), []).push(place)
      }
    }
  }

  written + document[copied..]
}

fn Mapping.replacement(edit self, text: Str, subject: Subject) -> Replacement {
  claim @keeps(old self)

  match subject {
    :number(key, _) => {
      stand_in = @ledger.stand_ins[:number(key)][0].key
      approve(edit @ledger, :number(key), numbers.write_like(text, stand_in))
    }
    :scrap => :mask(:overlaps_number)
  }
}

// Every stand-in passes through here just as it will be written, since a short form can clash
// where the whole name doesn't, and a later batch can list what was once free.
fn approve(edit ledger: Ledger, original: Original, take text: Text) -> Replacement {
  claim ledger.keeps(old ledger)
  claim if result is :stand_in(written) {
    not ledger.listed.has(words.key(written)) and ledger.owners.get(words.key(written)) == original
  }

  match ledger.reserve(original, words.key(text)) {
    none => :stand_in(text)
    some(:listed) => :mask(:stand_in_is_listed)
    some(:taken) => :mask(:stand_in_is_taken)
  }
}

fn Report.masked(self) -> List<Masked> {
  @masks.map(((text, reason), places) => Masked { text, reason, places })
}

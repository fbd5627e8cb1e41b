// Decides what goes in the place of each find: its stand-in, a mask or the text as it was.

part of standins

// Text that's `unchanged` is reported as left alone, and text that's `ignored` isn't.
type Replacement = stand_in(Text) | mask(Cause) | unchanged | ignored

// A common name can mean thousands of people, so they're only named once, for the report.
type Cause = shared_name(group: Size) | shared_ending(digits: Text) | other(Reason)

fn Mapping.replacements(
  edit self,
  documents: [Text],
  finds: [List<Find>],
  meanings: Meanings,
) -> List<List<Replacement>> {
  proved require finds.size == documents.size
  proved require endings.are_meanings(meanings, @numbers)

  claim @only_reserves(old self) and result.size == documents.size
  claim every at, document in documents {
    are_approved(@ledger, @numbers, document, finds[at], result[at])
  }

  var all = List<List<Replacement>>()
  for at, document in documents {
    invariant @only_reserves(old self) and all.size == at
    invariant every done in 0..at {
      are_approved(@ledger, @numbers, documents[done], finds[done], all[done])
    }

    spec before = @ledger
    all.push(@replacements_in(document, finds[at], meanings))
    prove every done in 0..at {
      are_approved(@ledger, @numbers, documents[done], finds[done], all[done])
    } by {
      approvals_last(before, @ledger, @numbers, documents[done], finds[done], all[done])
    }
  }

  all
}

fn Mapping.replacements_in(
  edit self,
  document: Text,
  finds: [Find],
  meanings: Meanings,
) -> List<Replacement> {
  proved require endings.are_meanings(meanings, @numbers)

  claim @only_reserves(old self) and are_approved(@ledger, @numbers, document, finds, result)

  var chosen = List<Replacement>()
  for at, find in finds {
    spec before = @ledger
    replacement = @replacement(document[find.span.start..find.span.end], find.subject, meanings)
    proof approvals_last(before, @ledger, @numbers, document, finds[..at], chosen)
    chosen.push(replacement)
  }

  chosen
}

fn Mapping.replacement(
  edit self,
  original: Str,
  subject: Subject,
  meanings: Meanings,
) -> Replacement {
  proved require endings.are_meanings(meanings, @numbers)

  claim @only_reserves(old self) and is_approved(@ledger, @numbers, original, subject, result)

  // Whatever the subject, a stand-in isn't a real name or number, and is this subject's alone.
  claim if result is :stand_in(text) { not @ledger.listed.has(words.key(text)) }
  claim if result is :stand_in(text) {
    match subject {
      :person(person, _) => @ledger.owners.get(words.key(text)) == Original.person(person)
      :number(key, _) => @ledger.owners.get(words.key(text)) == Original.number(key)
      :ending(digits) => every key: Text {
        if endings.could_mean(digits, key, @numbers) {
          @ledger.owners.get(words.key(text)) == Original.number(key)
        }
      }
      else => false
    }
  }

  match subject {
    :person(person, mention) => {
      stand_in = @ledger.stand_ins[:person(person)]
      written = names.write_like(mention, stand_in)
      if @ledger.listed.has(mention.handle_with(written)) {
        return :mask(:other(:stand_in_is_listed))
      }

      approve(edit @ledger, :person(person), written)
    }
    :several_people(_, group) => :mask(:shared_name(group else panic("settling gave it a group")))
    :number(key, _) => {
      stand_in = @ledger.stand_ins[:number(key)][0].key
      written = numbers.write_like(original, stand_in)
      if words.key(written) != stand_in { panic("a number reads as the key it was written from") }
      approve(edit @ledger, :number(key), written)
    }
    :ordinary_word => :unchanged
    :buried_name => :mask(:other(:contains_name))
    :scrap => :mask(:other(:overlaps_number))
    :ending(digits) => @ending_replacement(original, digits, meanings)
  }
}

fn Mapping.ending_replacement(
  edit self,
  original: Str,
  digits: Text,
  meanings: Meanings,
) -> Replacement {
  proved require endings.are_meanings(meanings, @numbers)

  claim @only_reserves(old self) and is_approved_ending(@ledger, @numbers, original, digits, result)
  claim if result is :stand_in(text) { words.key(text) != digits }

  keys = meanings[digits]
  if keys.is_empty() { return :ignored }
  if keys.size > 1 {
    prove keys.key_at(0) != keys.key_at(1) and keys.has(keys.key_at(0)) and keys.has(keys.key_at(1))
    return :mask(:shared_ending(digits))
  }

  number = Original.number(keys.key_at(0))
  stand_in =
    endings.of(@ledger.stand_ins[number][0].key) else panic("a stand-in is as long as its number")
  if stand_in == digits { return :mask(:other(:stand_in_is_listed)) }
  written = numbers.write_like(original, stand_in)
  if words.key(written) != stand_in { panic("an ending reads as the key it was written from") }
  approve(edit @ledger, number, written)
}

// Every stand-in passes through here just as it will be written, since a short form can clash
// where the whole name doesn't, and a later batch can list what was once free.
fn approve(edit ledger: Ledger, original: Original, take text: Text) -> Replacement {
  claim ledger.keeps(old ledger) and identical(ledger.listed, (old ledger).listed)
  claim is_verdict(ledger, original, old text, result)
  claim if result is :stand_in(written) {
    not ledger.listed.has(words.key(written)) and ledger.owners.get(words.key(written)) == original
  }

  match ledger.reserve(original, words.key(text)) {
    none => :stand_in(text)
    some(:listed) => :mask(:other(:stand_in_is_listed))
    some(:taken) => :mask(:other(:stand_in_is_taken))
  }
}

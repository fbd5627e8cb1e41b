// Uses the documents' casts to say whom the ambiguous mentions mean. This comes after the search,
// so a cast can't change what's found.

part of standins

fn Mapping.casts_of(self, documents: [Document]) -> List<Set<Size>> fails CastProblem {
  claim if succeeds {
    result.size == documents.size
      and every at, document in documents { @directory.is_cast(document.cast, result[at]) }
  }

  var all = List<Set<Size>>()
  for at, document in documents {
    invariant all.size == at
    invariant every done in 0..at { @directory.is_cast(documents[done].cast, all[done]) }

    var cast = Set<Size>()
    for entry, person in document.cast {
      invariant @directory.is_cast(document.cast[..entry], cast)

      cast.add(@directory.position(person) else fail CastProblem { document: at, entry })
    }

    all.push(cast)
  }

  all
}

// Takes each ambiguous mention for the one person present whom it could mean, or else gives it a
// group. Returns the people in each group. Mentions with the same text and group share a report.
fn settle_all(
  edit finds: [List<Find>],
  all_casts: [Set<Size>],
  directory: Directory,
) -> List<List<Size>> {
  proved require all_casts.size == finds.size

  claim every at, cast in all_casts { are_settled(directory, cast, (old finds)[at], finds[at]) }

  // With no casts, mentions share a group if they have the same readings. So "ann" in prose and in
  // a listed address have a report each, even if they could mean the same people.
  if all_casts.all(cast => cast.is_empty()) {
    var all_readings = Set<List<Size>>()
    for at in 0..finds.size { group_by_readings(edit finds[at], edit all_readings) }
    return all_readings.map(readings => directory.people(readings))
  }

  // With any, they share one if they could mean the same people, even in a document with no cast.
  var groups = Groups(directory)
  for at, cast in all_casts { settle(edit finds[at], cast, directory, edit groups) }
  groups.all.keys()
}

// A mention's group is the position of its readings in `all_readings`.
fn group_by_readings(edit finds: [Find], edit all_readings: Set<List<Size>>) {
  claim every at, find in finds { only_gains_group((old finds)[at], find) }
  claim every find in finds {
    if find.subject is :several_people(mention, some(group)) {
      group < all_readings.size and all_readings.key_at(group) == mention.readings
    }
  }

  // The groups of earlier documents keep their meanings.
  claim (old all_readings).size <= all_readings.size and every at in 0..(old all_readings).size {
    all_readings.key_at(at) == (old all_readings).key_at(at)
  }

  for edit find in finds {
    :several_people(mention, _) = find.subject else continue
    all_readings.add(mention.readings)
    group = all_readings.position(mention.readings) else panic("it was just added")
    find.set_group(group)
  }
}

fn Find.set_group(edit self, group: Size) {
  if edit @subject is :several_people(_, own) { own = group }
}

fn settle(edit finds: [Find], cast: Set<Size>, directory: Directory, edit groups: Groups) {
  proved require identical(groups.directory, directory)

  claim identical(groups.directory, directory) and are_settled(directory, cast, old finds, finds)

  company = company_of(finds, cast, directory)
  var known = Map<List<Size>, Size>()
  for at, edit find in finds {
    invariant every readings, group in known { groups.is_group(group, company, readings) }
    invariant every done in 0..at {
      is_settled_as(directory, cast, old finds, (old finds)[done], finds[done])
    }

    :several_people(mention, _) = find.subject else continue
    group = known.get(mention.readings) else groups.among(company, mention.readings)
    known[mention.readings] = group
    if groups.all.key_at(group) is [person] {
      find.subject = :person(person, mention.as_form_of(person, directory))
      find.is_settled = true
    } else {
      // A group has no repeats, so it has nobody or two different people.
      spec people = groups.all.key_at(group)
      prove people.is_empty()
        or (people[0] != people[1] and people.has(people[0]) and people.has(people[1]))
      prove every person: Size { not is_only_one(directory, cast, old finds, mention, person) }
      find.set_group(group)
    }
  }
}

// A guest is present throughout the document, even before the mention that brings them.
fn company_of(finds: [Find], cast: Set<Size>, directory: Directory) -> Company {
  from cast, directory

  claim identical(result.directory, directory)
  claim every person: Size {
    result.includes(person) == is_present(directory, cast, finds, person)
  }

  var company = Company(directory, cast)
  for at, find in finds {
    invariant every person: Size {
      company.includes(person) == is_present(directory, cast, finds[..at], person)
    }

    if find.subject is :person(_, mention) | :several_people(mention, _) {
      company.admit(mention.readings)
    }
  }

  company
}

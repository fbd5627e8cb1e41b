// Uses the documents' casts to say whom the ambiguous mentions mean. This comes after the search,
// so a cast can't change what's found.

part of standins

fn Mapping.casts_of(self, documents: [Document]) -> List<Set<Size>> fails CastProblem {
  var all = List<Set<Size>>()
  for at, document in documents {
    var cast = Set<Size>()
    for entry, person in document.cast {
      cast.add(@directory.position(person) else fail CastProblem { document: at, entry })
    }

    all.push(cast)
  }

  all
}

// Returns the groups of people that the finds refer to.
fn settle_all(
  edit finds: [List<Find>],
  all_casts: [Set<Size>],
  directory: Directory,
) -> Set<List<Size>> {
  if all_casts.all(cast => cast.is_empty()) { return Set() }

  // A document with no cast goes through this too, so that it shares reports with those that have.
  var groups = Groups(directory)
  for at, cast in all_casts { settle(edit finds[at], cast, directory, edit groups) }
  groups.all
}

fn settle(edit finds: [Find], cast: Set<Size>, directory: Directory, edit groups: Groups) {
  company = company_of(finds, cast, directory)
  var known = Map<List<Size>, Size>()
  for edit find in finds {
    :several_people(mention) = find.subject else continue
    group = known.get(mention.readings) else groups.among(company, mention.readings)
    known[mention.readings] = group
    if groups.all.key_at(group) is [person] {
      find.subject = :person(person, mention.as_form_of(person, directory))
      find.is_settled = true
    } else {
      find.subject = :several_present(group)
    }
  }
}

// A guest is present throughout the document, even before the mention that brings them.
fn company_of(finds: [Find], cast: Set<Size>, directory: Directory) -> Company {
  from cast, directory

  var company = Company(directory, cast)
  for find in finds {
    if find.subject is :person(_, mention) | :several_people(mention) {
      company.admit(mention.readings)
    }
  }

  company
}

fn people_with_settled_initials(finds: [List<Find>]) -> Set<Size> {
  var people = Set<Size>()
  for in_document in finds {
    for find in in_document {
      :person(person, mention) = find.subject else continue
      if find.is_settled and mention.is_only_initials() { people.add(person) }
    }
  }

  people
}

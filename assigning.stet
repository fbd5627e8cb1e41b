// Gives a stand-in to each number and each person who was found, and doesn't have one yet.

part of standins

fn Mapping.assign_numbers(edit self, finds: [List<Find>], meanings: Meanings, edit rng: Rng)
    fails Problem {
  proved require every in_document in finds {
    every find in in_document {
      if find.subject is :number(_, _) { find.subject.is_sound(@directory, @templates) }
    }
  }

  claim @only_assigns(old self) and numbers.stay_valid(@ledger, old @ledger, @templates)

  need_endings = endings.sole_meanings(meanings)
  for key in need_endings { numbers.reserve_ending(edit @ledger, key) }
  for in_document in finds {
    for find in in_document {
      :number(key, found_by) = find.subject else continue
      if @ledger.stand_ins.has(:number(key)) { continue }
      @assign_number(key, found_by, need_endings.has(key), edit rng)
    }
  }

  // These come last, so that a number that's also written in full gets the shape that found it.
  for key in need_endings {
    invariant @only_assigns(old self) and numbers.stay_valid(@ledger, old @ledger, @templates)

    if @ledger.stand_ins.has(:number(key)) { continue }
    @assign_number(key, numbers.closest_template(key, @templates), needs_ending: true, edit rng)
  }
}

fn Mapping.assign_number(edit self, key: Text, found_by: Size, needs_ending: Bool, edit rng: Rng)
    fails Problem {
  proved require shapes.is_described(key, found_by, @templates)

  claim @only_assigns(old self) and numbers.stay_valid(@ledger, old @ledger, @templates)

  at = numbers.template_for(key, found_by, @templates)
  if not numbers.assign(edit @ledger, key, @templates[at], needs_ending, edit rng) {
    fail :numbers_used_up(@templates[at].shape.pattern)
  }
}

// Only people who are mentioned get a stand-in, so a long list doesn't need a large pool.
fn Mapping.assign_names(
  edit self,
  finds: [List<Find>],
  pool: Pool,
  in_documents: Set<Text>,
  edit rng: Rng,
) fails Problem {
  claim @only_assigns(old self)
  claim every key: Text {
    @ledger.stand_ins.get(:number(key)) == (old @ledger).stand_ins.get(:number(key))
  }

  newcomers = @people_without_stand_ins(finds)
  if newcomers.is_empty() { return }
  for name in pool.given_names + pool.family_names {
    if words.split(name).all(word => word.kind == :digits) { fail :pool_name_has_no_letter(name) }
  }

  middle_names = newcomers.count(person => @directory.members[person].has_middle_name)
  var supply =
    Supply.new(pool.given_names, pool.family_names, middle_names, @ledger, in_documents, edit rng)
  by_initials = people_with_settled_initials(finds)
  for done, person in newcomers {
    if not supply.assign(edit @ledger, @directory, person, by_initials.has(person)) {
      fail :names_used_up(newcomers.size - done)
    }
  }
}

fn Mapping.people_without_stand_ins(self, finds: [List<Find>]) -> List<Size> {
  var people = Set<Size>()
  for in_document in finds {
    for find in in_document {
      :person(person, _) = find.subject else continue
      if not @ledger.stand_ins.has(:person(person)) { people.add(person) }
    }
  }

  people.into_list()
}

fn people_with_settled_initials(finds: [List<Find>]) -> Set<Size> {
  var people = Set<Size>()
  for in_document in finds {
    for find in in_document {
      :person(person, mention) = find.subject else continue
      if find.is_settled and mention.is_only_initials() { people.add(person) }
    }
  }

  people
}

// The draws don't depend on the originals, so knowing the pool doesn't help to undo them. `used`
// keeps a later batch with the same pool from drawing what an earlier one already took.
fn Pool.generator(self, used: Size) -> Rng fails Problem {
  if @random_numbers.is_empty() { fail :no_random_numbers }
  var rng = random.new(used)
  for number in @random_numbers { rng = random.new(rng.next() ^ number) }
  rng
}

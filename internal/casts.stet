// Works out who is present in a document, and which of them a mention could mean. A person is a
// position in the Directory.

import ./directory { Directory }

// The people who are present in one document.
pub type Company {
  pub readonly directory: read Directory,
  pub readonly cast: read Set<Size>,
  // The readings that could mean someone in the cast.
  cast_readings: Set<Size>,
  // Everyone whom these readings could mean is a guest. That can be thousands of people in every
  // document, so they aren't stored one by one.
  guest_readings: Set<Size> = Set(),
}
  claim every reading: Size {
    @cast_readings.has(reading) == any person in @cast { @directory.includes(reading, person) }
  }

// The sets of people whom a batch's mentions could mean. Each is stored once, in order of listing.
pub type Groups {
  pub readonly directory: read Directory,
  pub readonly all: Set<List<Size>> = Set(),
  // These two keep a common name from being searched again in each document. They have the group of
  // everyone whom some readings could mean, and the people whom two readings have in common.
  by_readings: Map<List<Size>, Size> = Map(),
  overlaps: Map<(Size, Size), List<Size>> = Map(),
}
  claim every people in @all { is_increasing(people) }

  // What's remembered from one document is true of them all.
  claim every readings, group in @by_readings {
    group < @all.size and every person: Size {
      @all.key_at(group).has(person) == @directory.could_mean(readings, person)
    }
  }

  claim every (a, b), people in @overlaps {
    every person: Size {
      people.has(person) == (@directory.includes(a, person) and @directory.includes(b, person))
    }
  }

pub spec fn is_increasing(people: [Size]) -> Bool {
  every at in 1..people.size { people[at - 1] < people[at] }
}

// Says that a mention with these readings could mean `person`, and nobody in the cast.
pub spec fn brings(directory: Directory, cast: Set<Size>, readings: [Size], person: Size) -> Bool {
  directory.could_mean(readings, person)
    and every member in cast { not directory.could_mean(readings, member) }
}

pub spec fn Company.includes(self, person: Size) -> Bool {
  @cast.has(person) or any reading in @guest_readings { @directory.includes(reading, person) }
}

// Says that a group has just those of the company whom these readings could mean.
pub spec fn Groups.is_group(self, group: Size, company: Company, readings: [Size]) -> Bool {
  group < @all.size and every person: Size {
    @all.key_at(group).has(person)
      == (@directory.could_mean(readings, person) and company.includes(person))
  }
}

pub spec fn Groups.keeps(self, earlier: Groups) -> Bool {
  identical(@directory, earlier.directory)
    and earlier.all.size <= @all.size
    and every at in 0..earlier.all.size { @all.key_at(at) == earlier.all.key_at(at) }
}

pub fn Company.new(directory: Directory, cast: Set<Size>) -> Company {
  claim identical(result.directory, directory) and identical(result.cast, cast)
  claim every person: Size { result.includes(person) == cast.has(person) }

  var cast_readings = Set<Size>()
  for person in cast { cast_readings.extend(directory.members[person].readings) }
  Company { directory, cast, cast_readings }
}

// Takes in a mention. If it could mean nobody in the cast, everyone whom it could mean is a guest.
pub fn Company.admit(edit self, readings: [Size]) {
  claim identical(@directory, old @directory) and identical(@cast, old @cast)
  claim every person: Size {
    @includes(person)
      == ((old self).includes(person) or brings(@directory, @cast, readings, person))
  }

  if not readings.any(reading => @cast_readings.has(reading)) { @guest_readings.extend(readings) }
}

fn Company.has(self, person: Size) -> Bool {
  claim result == @includes(person)

  @cast.has(person)
    or @directory.members[person].readings.any(reading => @guest_readings.has(reading))
}

pub fn Groups.new(directory: Directory) -> Groups { Groups { directory } }

// Returns the position in `all` of the people who are present, and whom these readings could mean.
pub fn Groups.among(edit self, company: Company, readings: [Size]) -> Size {
  proved require identical(company.directory, @directory)

  claim @keeps(old self) and @is_group(result, company, readings)

  if readings.all(reading => company.guest_readings.has(reading)) { return @everyone(readings) }
  var people = List<Size>()
  for at, reading in readings {
    invariant every person: Size {
      people.has(person)
        == (@directory.could_mean(readings[..at], person) and company.includes(person))
    }

    people.append(@present(company, reading))
  }

  @add(people)
}

fn Groups.everyone(edit self, readings: [Size]) -> Size {
  claim @keeps(old self) and result < @all.size
  claim every person: Size {
    @all.key_at(result).has(person) == @directory.could_mean(readings, person)
  }

  if @by_readings.get(readings) is some(group) { return group }
  group = @add(@directory.people(readings))
  @by_readings[readings] = group
  group
}

// Either the reading's people or the company can be very many, so this goes through the fewer.
fn Groups.present(edit self, company: Company, reading: Size) -> List<Size> {
  proved require identical(company.directory, @directory)

  claim @keeps(old self)
  claim every person: Size {
    result.has(person) == (@directory.includes(reading, person) and company.includes(person))
  }

  listed = @directory.readings[reading].people
  if listed.size <= company.cast.size + company.guest_readings.size {
    return listed.filter(person => company.has(person))
  }

  var people = company.cast.keys().filter(person => @directory.has_reading(person, reading))
  for guest_reading in company.guest_readings {
    invariant @keeps(old self)
    invariant every person: Size {
      people.has(person)
        == (@directory.includes(reading, person)
          and (company.cast.has(person) or any done in company.guest_readings {
            not _rest.has(done) and @directory.includes(done, person)
          }))
    }

    people.append(@overlap(reading, guest_reading))
  }

  people
}

fn Groups.overlap(edit self, a: Size, b: Size) -> List<Size> {
  claim @keeps(old self)
  claim every person: Size {
    result.has(person) == (@directory.includes(a, person) and @directory.includes(b, person))
  }

  if @overlaps.get((a, b)) is some(people) { return people }
  people = @directory.people_of_both(a, b)
  @overlaps[(a, b)] = people
  people
}

fn Groups.add(edit self, take people: List<Size>) -> Size {
  claim @keeps(old self) and result < @all.size
  claim every person: Size { @all.key_at(result).has(person) == (old people).has(person) }

  people.sort()
  people.dedup()
  @all.add(people)
  @all.position(people) else panic("it was just added")
}

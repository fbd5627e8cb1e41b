// Works out who is present in a document, and which of them a mention could mean. A person is a
// position in the Directory.

import ./directory { Directory }

// The people who are present in one document.
pub type Company {
  directory: read Directory,
  cast: read Set<Size>,
  // The readings that could mean someone in the cast.
  cast_readings: Set<Size>,
  // Everyone whom these readings could mean is a guest. That can be thousands of people in every
  // document, so they aren't stored one by one.
  guest_readings: Set<Size> = Set(),
}

// The sets of people whom a batch's mentions could mean. Each is stored once, in order of listing.
pub type Groups {
  directory: read Directory,
  pub readonly all: Set<List<Size>> = Set(),
  // These two keep a common name from being searched again in each document. They have the group of
  // everyone whom some readings could mean, and the people whom two readings have in common.
  by_readings: Map<List<Size>, Size> = Map(),
  overlaps: Map<(Size, Size), List<Size>> = Map(),
}

pub fn Company.new(directory: Directory, cast: Set<Size>) -> Company {
  var cast_readings = Set<Size>()
  for person in cast { cast_readings.extend(directory.members[person].readings) }
  Company { directory, cast, cast_readings }
}

// Takes in a mention. If it could mean nobody in the cast, everyone whom it could mean is a guest.
pub fn Company.admit(edit self, readings: [Size]) {
  if not readings.any(reading => @cast_readings.has(reading)) { @guest_readings.extend(readings) }
}

fn Company.has(self, person: Size) -> Bool {
  @cast.has(person)
    or @directory.members[person].readings.any(reading => @guest_readings.has(reading))
}

pub fn Groups.new(directory: Directory) -> Groups { Groups { directory } }

// Returns the position in `all` of the people who are present, and whom these readings could mean.
pub fn Groups.among(edit self, company: Company, readings: [Size]) -> Size {
  if readings.all(reading => company.guest_readings.has(reading)) { return @everyone(readings) }
  var people = List<Size>()
  for reading in readings { people.append(@present(company, reading)) }
  @add(people)
}

fn Groups.everyone(edit self, readings: [Size]) -> Size {
  if @by_readings.get(readings) is some(group) { return group }
  group = @add(@directory.people(readings))
  @by_readings[readings] = group
  group
}

// Either the reading's people or the company can be very many, so this goes through the fewer.
fn Groups.present(edit self, company: Company, reading: Size) -> List<Size> {
  listed = @directory.readings[reading].people
  if listed.size <= company.cast.size + company.guest_readings.size {
    return listed.filter(person => company.has(person))
  }

  var people = company.cast.keys().filter(person => @directory.has_reading(person, reading))
  for guest_reading in company.guest_readings { people.append(@overlap(reading, guest_reading)) }
  people
}

fn Groups.overlap(edit self, a: Size, b: Size) -> List<Size> {
  if @overlaps.get((a, b)) is some(people) { return people }
  people = @directory.people_of_both(a, b)
  @overlaps[(a, b)] = people
  people
}

fn Groups.add(edit self, take people: List<Size>) -> Size {
  people.sort()
  people.dedup()
  @all.add(people)
  @all.position(people) else panic("it was just added")
}

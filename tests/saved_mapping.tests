// Reads the stand-ins out of a saved mapping, for the models. These types are the tests' own, and
// are kept apart from those in saving.stet.

import json { Json }
import standins { Mapping, Person }

pub data SavedPerson { person: Person, stand_in: List<Text> }
pub data SavedNumber { original: Text, stand_in: Text? }
pub data Saved is Json { people: List<SavedPerson>, numbers: List<SavedNumber> }

pub fn as_saved(mapping: Mapping) -> Saved { json.decode<Saved>(mapping.to_json()) }

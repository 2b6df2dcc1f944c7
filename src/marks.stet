// A mark is staff's word that two volunteers are different people.
import json { Json }
import ./records { VolunteerId }

pub data Mark { lower: VolunteerId, higher: VolunteerId } where Int(lower) < Int(higher)

pub Mark is Json

pub Mark is Shown {
  fn text(self) -> Text { "{@lower} and {@higher}" }
}

pub spec fn Mark.is_on(self, first: VolunteerId, second: VolunteerId) -> Bool {
  (@lower == first and @higher == second) or (@lower == second and @higher == first)
}

// Returns none for the same id twice.
pub fn mark_on(first: VolunteerId, second: VolunteerId) -> Mark? {
  if first == second { return none }
  if Int(first) < Int(second) { return Mark { lower: first, higher: second } }
  Mark { lower: second, higher: first }
}

// Puts records into words.
import ./records { Volunteer }

pub fn volunteer(person: Volunteer) -> Text { "{person.id} ({person.name else "no name"})" }

// The generated inputs that tests in this folder share.
import ../records { Field, Item, Volunteer }
import ../samples { certificate, hours, signup, volunteer }

// ## Numbers

pub type Person = Int where 1 <= it <= 2

// Each number picks one of the volunteers who are active at that point.
pub type Choice = Int where 0 <= it <= 11
pub type Patches = Int where 0 <= it <= 8

pub fn in_order(first: Int, second: Int) -> (Int, Int) { (min(first, second), max(first, second)) }

// ## Histories

// There are few shifts, so that doubles and overlaps are common.
pub type Shift = Int where 1 <= it <= 4
pub type Minutes = Int where 0 <= it <= 3
type Owner = Int where 1 <= it <= 3
pub type Drawn = booked(Shift, attended: Bool) | logged(Shift?, Minutes) | trained
pub data Entry { owner: Owner, is_void: Bool, drawn: Drawn }
pub type Entries = List<Entry> where it.size <= 16

pub fn drawn_items(entries: [Entry]) -> List<Item> {
  var items = List<Item>(), bookings = Set<(Int, Int)>()
  for id, entry in entries {
    item = match entry.drawn {
      :booked(shift, attended) => {
        // The fake doesn't let one record hold a shift twice.
        if bookings.has((entry.owner, shift)) { continue }
        if not entry.is_void { bookings.add((entry.owner, shift)) }
        signup(id, entry.owner, shift, attended, if shift <= 2 { "Pantry" } else { "Park" })
      }
      :logged(shift, minutes) => hours(id, entry.owner, shift, minutes)
      :trained => certificate(id, entry.owner, "CPR")
    }

    items.push(Item { ..item, is_void: entry.is_void })
  }

  items
}

// ## Fields

// The values of a field are all different, and equally plausible.
pub fn typed(field: Field, variant: Int) -> Text {
  match field {
    :email => "ann{variant}@example.org"
    :phone => "555-010{variant}"
    :birth_date => "1990-02-0{variant}"
    :name | :address | :emergency_contact => "{field.label} no{variant}"
  }
}

pub fn with_fields(id: Int, value: fn(Field) -> Text?) -> Volunteer {
  Volunteer {
    ..volunteer(id, ""),
    name: value(:name),
    email: value(:email),
    phone: value(:phone),
    address: value(:address),
    birth_date: value(:birth_date),
    emergency_contact: value(:emergency_contact),
  }
}

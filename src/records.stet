// What the volunteer center's server keeps: volunteers, and the items that make up their history.
import json { Json }
import time

pub type VolunteerId = distinct Int
pub type ShiftId = distinct Int

pub fn lower_first(first: VolunteerId, second: VolunteerId) -> (VolunteerId, VolunteerId) {
  if Int(first) < Int(second) { (first, second) } else { (second, first) }
}

pub table Field     | label: Str {
  name              | "name"
  email             | "email"
  phone             | "phone"
  address           | "address"
  birth_date        | "birth date"
  emergency_contact | "emergency contact"
}

pub data Volunteer {
  id: VolunteerId,
  version: Int,
  is_retired: Bool,
  registered: Moment,
  updated: Moment,
  name: Text? = none,
  email: Text? = none,
  phone: Text? = none,
  address: Text? = none,
  birth_date: Text? = none,
  emergency_contact: Text? = none,
}

pub fn Volunteer.get(self, field: Field) -> Text? {
  match field {
    :name => @name
    :email => @email
    :phone => @phone
    :address => @address
    :birth_date => @birth_date
    :emergency_contact => @emergency_contact
  }
}

pub table Kind | noun: Str {
  signup       | "sign-up"
  hours        | "hours"
  certificate  | "certificate"
}

// Each kind of item is numbered separately, so it takes both to name one.
pub data ItemKey { kind: Kind, id: Int }

pub data Signup { shift: ShiftId, place: Text, start: Moment, end: Moment, attended: Bool }
  where start <= end, "a shift can't end before it starts"

// Hours that were worked outside any shift have none.
pub data Hours { shift: ShiftId?, date: time.Date, minutes: Size }

pub data Certificate { course: Text }

pub type Content = signup(Signup) | hours(Hours) | certificate(Certificate)

// A void item stays on the server but doesn't count, like a canceled sign-up.
pub data Item { id: Int, version: Int, volunteer: VolunteerId, is_void: Bool, content: Content }

pub fn Item.kind(self) -> Kind {
  match @content {
    :signup(_) => :signup
    :hours(_) => :hours
    :certificate(_) => :certificate
  }
}

pub fn Item.key(self) -> ItemKey { ItemKey { kind: @kind(), id: @id } }

pub fn Item.is_attended(self) -> Bool { @content is :signup(signup) and signup.attended }

// One person should have at most one sign-up for a shift, and one entry of hours.
pub data Slot { kind: Kind, shift: ShiftId }

// Returns the slot that the item is for, whether or not it's void.
pub fn Item.slot(self) -> Slot? {
  match @content {
    :signup(signup) => Slot { kind: :signup, shift: signup.shift }
    :hours(hours) => Slot { kind: :hours, shift: try hours.shift }
    :certificate(_) => none
  }
}

// A volunteer, and everything that's filed under them.
pub data Record { volunteer: Volunteer, items: List<Item> }

pub spec fn has_only_its_own(record: Record) -> Bool {
  every item in record.items { item.volunteer == record.volunteer.id }
}

pub Volunteer is Json { is_retired as "retired" }
pub Signup is Json
pub Hours is Json
pub Certificate is Json

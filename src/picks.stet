// Staff can pick whose value of a field the survivor ends with, as in `address=2`.
import ./records { Field, VolunteerId }

pub data Pick { field: Field, owner: VolunteerId }

pub Pick is Shown {
  fn text(self) -> Text { "{@field.name}={@owner}" }
}

pub Pick is FromText {
  misfit =
    "must be FIELD=ID, where FIELD is name, email, phone, address, birth_date or emergency_contact"

  fn read(text: Str) -> Pick? {
    (name, some(id)) = text.cut('=') else return none
    Pick { field: try Field.from_name(name), owner: VolunteerId(try id.to_int()) }
  }
}

// The latest pick of a field wins.
pub fn picked_owner(picks: [Pick], field: Field) -> VolunteerId? {
  picks.last_where(pick => pick.field == field)?.owner
}

// Short ways for tests to make records.
import time
import ./accounts { Account }
import ./ages { Ages }
import ./choices
import ./pairs { Pair }
import ./records { Record, Certificate, Hours, Item, ShiftId, Signup, Volunteer, VolunteerId }

const day = time.Date { year: 2027, month: 1, day: 4 }

pub fn at_hour(hour: Int) -> Moment { day.start_of_day() + 1h * hour }

// A volunteer with a higher id registered later, and was updated later.
pub fn volunteer(id: Int, name: Str) -> Volunteer {
  registered = at_hour(id - 10_000)
  Volunteer {
    id: VolunteerId(id),
    version: 1,
    is_retired: false,
    registered,
    updated: registered,
    name,
  }
}

// Shift n lasts from n o'clock for two hours, so it overlaps the shifts numbered next to it.
pub fn signup(
  id: Int,
  owner: Int,
  shift: Int,
  attended: Bool = false,
  place: Str = "Pantry",
) -> Item {
  start = at_hour(shift)
  end = at_hour(shift + 2)
  content = Signup { shift: ShiftId(shift), place, start, end, attended }
  Item { id, version: 1, volunteer: VolunteerId(owner), is_void: false, content: :signup(content) }
}

pub fn hours(id: Int, owner: Int, shift: Int?, minutes: Size, is_next_day: Bool = false) -> Item {
  date = if is_next_day { time.date(at_hour(24)) } else { day }
  content = Hours { shift: shift.map(number => ShiftId(number)), date, minutes }
  Item { id, version: 1, volunteer: VolunteerId(owner), is_void: false, content: :hours(content) }
}

pub fn certificate(id: Int, owner: Int, course: Str) -> Item {
  content = records.Content.certificate(Certificate { course })
  Item { id, version: 1, volunteer: VolunteerId(owner), is_void: false, content }
}

pub fn voided(item: Item) -> Item { Item { ..item, is_void: true } }

pub fn pair_of(first: Volunteer, second: Volunteer, items: [Item]) -> Pair {
  Pair(
    Record { volunteer: first, items: items.filter(item => item.volunteer == first.id) },
    Record { volunteer: second, items: items.filter(item => item.volunteer == second.id) },
  )
}

// Returns the account of merge 1, as it's approved.
pub fn account_of(pair: Pair) -> Account {
  Account(1, "server", at_hour(0), pair, choices.best_fields(pair.survivor, pair.spare, Ages([])))
}

// Chooses which record survives a merge, and the best value for each of its fields.
import time
import unicode
import ./ages { Ages }
import ./fields
import ./picks { Pick, picked_owner }
import ./records { Field, Record, Volunteer }

// The record with the longer history survives, since less has to move. In a tie it's the older one.
pub fn should_survive(record: Record, other: Record) -> Bool {
  seniority(record) < seniority(other)
}

fn seniority(record: Record) -> (Int, Moment, Int) {
  counted = record.items.count(item => not item.is_void)
  (-counted, record.volunteer.registered, Int(record.volunteer.id))
}

// A value of none is a field that's not set.
pub data FieldChange { field: Field, before: Text?, after: Text? }

// Returns the changes that give the survivor each value that staff picked, and the best of the
// rest.
pub fn chosen_fields(
  survivor: Volunteer,
  spare: Volunteer,
  ages: Ages,
  picks: [Pick],
) -> List<FieldChange> {
  // A change to the value that's there already would be sent again and again.
  claim every change in result {
    change.before == survivor.get(change.field)
      and change.after == spare.get(change.field)
      and change.after != change.before
  }

  // The survivor ends with the value that was picked, and is only given a blank that was picked.
  claim every field: Field {
    is_changed = result.any(change => change.field == field)
    ending = if is_changed { spare.get(field) } else { survivor.get(field) }
    match picked_owner(picks, field) {
      some(owner) => ending
        == if owner == spare.id { spare.get(field) } else { survivor.get(field) }
      none => not is_changed or filled_in(spare, field) is not none
    }
  }

  best = best_fields(survivor, spare, ages)
  Field.all
    .filter(field => match picked_owner(picks, field) {
      some(owner) => owner == spare.id
      none => best.any(change => change.field == field)
    })
    .map(field => FieldChange { field, before: survivor.get(field), after: spare.get(field) })
    .filter(change => change.after != change.before)
}

// Returns the changes that give the survivor the best value of each field.
pub fn best_fields(survivor: Volunteer, spare: Volunteer, ages: Ages) -> List<FieldChange> {
  // Every new value is the spare's own, and none is blank.
  claim every change in result {
    change.before == survivor.get(change.field)
      and change.after == spare.get(change.field)
      and change.after is some(text)
      and not unicode.trim(text).is_empty()
  }

  Field.all.filter(field => is_better(field, spare, survivor, ages)).map(field => {
    FieldChange { field, before: survivor.get(field), after: spare.get(field) }
  })
}

// Any value beats a blank, a plausible one beats one that isn't, and a fuller name beats a shorter
// one. After that, the value that was given last is taken to be the current one.
fn is_better(field: Field, candidate: Volunteer, holder: Volunteer, ages: Ages) -> Bool {
  offered = filled_in(candidate, field) else return false
  held = filled_in(holder, field) else return true
  offered_at = ages.given_at(candidate, field)
  held_at = ages.given_at(holder, field)
  offered_form = plausible_form(field, offered, offered_at) else return false
  held_form = plausible_form(field, held, held_at) else return true
  if offered_form == held_form { return false }
  if field is :name and full_words(offered) != full_words(held) {
    return full_words(offered) > full_words(held)
  }

  offered_at > held_at
}

const max_age = 115

// A birth date also has to be one that the volunteer could have had when it was given.
fn plausible_form(field: Field, typed: Str, given_at: Moment) -> Text? {
  form = try fields.normalized(field, typed)
  if field is not :birth_date { return form }
  born = try time.Date.parse(form)
  given = time.date(given_at)
  if born <= given and given.year - born.year <= max_age { form } else { none }
}

fn filled_in(volunteer: Volunteer, field: Field) -> Text? {
  text = try volunteer.get(field)
  if unicode.trim(text).is_empty() { none } else { text }
}

// Counts the words of a name that aren't just initials.
fn full_words(name: Str) -> Int { fields.words(name).count(word => word.char_count() > 1) }

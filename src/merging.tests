import ./choices { FieldChange }
import ./records { Item, Record, Volunteer, VolunteerId }
import ./samples { account_of, hours, pair_of, signup, voided, volunteer }

fn survivor() -> Volunteer { volunteer(1, "A. Lee") }
fn spare() -> Volunteer { volunteer(2, "Ann Lee") }
fn retired_spare() -> Volunteer { Volunteer { ..spare(), is_retired: true } }

fn approved() -> Account { account_of(pair_of(survivor(), spare(), [])) }

test "doubles are voided before anything else moves" {
  pair = pair_of(survivor(), spare(), [hours(1, 1, 9, 60), hours(2, 2, 9, 90), hours(3, 2, 9, 30)])
  expect next_batch(approved(), pair) == [
    :item(ItemWrite { before: hours(1, 1, 9, 60), after: voided(hours(1, 1, 9, 60)) }),
    :item(ItemWrite { before: hours(3, 2, 9, 30), after: voided(hours(3, 1, 9, 30)) }),
    :item(ItemWrite { before: hours(2, 2, 9, 90), after: hours(2, 1, 9, 90) }),
  ]
}

test "the spare is retired next, and then the survivor gets its fields" {
  expect next_batch(approved(), pair_of(survivor(), spare(), []))
    == [:volunteer(VolunteerWrite { before: spare(), is_retired: true })]

  fields: List<FieldChange> = [FieldChange { field: :name, before: "A. Lee", after: "Ann Lee" }]
  expect next_batch(approved(), pair_of(survivor(), retired_spare(), []))
    == [:volunteer(VolunteerWrite { before: survivor(), is_retired: false, fields })]
}

test "a field that was edited since the approval is left alone" {
  expect next_batch(approved(), pair_of(volunteer(1, "Annie Lee"), retired_spare(), [])).is_empty()
}

test "an item that reached the spare just before it was retired still moves" {
  expect next_batch(approved(), pair_of(survivor(), retired_spare(), [signup(1, 2, 9)]))
    == [:item(ItemWrite { before: signup(1, 2, 9), after: signup(1, 1, 9) })]
}

test "the account forgets a void that was planned but never made" {
  var account = approved()
  doubled = pair_of(survivor(), spare(), [hours(1, 1, 9, 60), hours(2, 2, 9, 90)])
  bookkeeping.note(edit account, doubled, next_batch(account, doubled))
  expect account.voided.keys() == [hours(1, 1, 9, 60).key()]

  corrected = pair_of(survivor(), spare(), [hours(1, 1, 9, 60), voided(hours(2, 2, 9, 90))])
  bookkeeping.note(edit account, corrected, next_batch(account, corrected))
  expect account.voided.is_empty() and account.moved.keys() == [hours(2, 2, 9, 90).key()]
}

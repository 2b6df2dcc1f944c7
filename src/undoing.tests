import ./accounts { Edit }
import ./merging
import ./records { Volunteer }
import ./samples { account_of, certificate, hours, pair_of, voided, volunteer }

fn survivor() -> Volunteer { volunteer(1, "A. Lee") }
fn spare() -> Volunteer { volunteer(2, "Ann Lee") }

// The merge moved hours 2, voided hours 1 as their double, and gave the survivor the spare's name.
fn merged() -> Account {
  pair = pair_of(survivor(), spare(), [hours(1, 1, 9, 60), hours(2, 2, 9, 90)])
  var account = account_of(pair)
  bookkeeping.note(edit account, pair, merging.next_batch(account, pair))
  account
}

fn item_write(before: Item, after: Item) -> Write { :item(ItemWrite { before, after }) }

fn renaming(before: Volunteer, name: Text) -> Write {
  fields: List<FieldChange> = [FieldChange { field: :name, before: before.name, after: name }]
  :volunteer(VolunteerWrite { before, is_retired: false, fields })
}

test "an undo restores the fields, then the spare, then moved items, and then doubles" {
  renamed = volunteer(1, "Ann Lee")
  retired = Volunteer { ..spare(), is_retired: true }
  pair = pair_of(renamed, retired, [voided(hours(1, 1, 9, 60)), hours(2, 1, 9, 90)])
  expect next_step(merged(), pair) == :send([
    renaming(renamed, "A. Lee"),
    :volunteer(VolunteerWrite { before: retired, is_retired: false }),
    item_write(hours(2, 1, 9, 90), hours(2, 2, 9, 90)),
    item_write(voided(hours(1, 1, 9, 60)), hours(1, 1, 9, 60)),
  ])
}

test "a moved item goes back with the corrections that were made to it since" {
  pair = pair_of(survivor(), spare(), [voided(hours(2, 1, 9, 45))])
  expect next_step(merged(), pair)
    == :send([item_write(voided(hours(2, 1, 9, 45)), voided(hours(2, 2, 9, 45)))])
}

test "an added item is asked about, and goes where staff say" {
  added = certificate(1, 1, "CPR")
  pair = pair_of(survivor(), spare(), [added])
  var account = merged()
  expect next_step(account, pair) == :ask([:item(added)])
  account.owners[added.key()] = VolunteerId(1)
  expect next_step(account, pair) == :done
  account.owners[added.key()] = VolunteerId(2)
  expect next_step(account, pair) == :send([item_write(added, certificate(1, 2, "CPR"))])
}

test "an account that names a third owner doesn't give them the item" {
  added = certificate(1, 1, "CPR")
  var account = merged()
  account.owners[added.key()] = VolunteerId(3)
  expect next_step(account, pair_of(survivor(), spare(), [added])) == :ask([:item(added)])
}

test "an edited field is asked about, and goes where staff say" {
  edited = volunteer(1, "Ann Okafor")
  pair = pair_of(edited, spare(), [])
  expect next_step(merged(), pair) == :ask([:field(:name)])

  answer = Edit { field: :name, value: "Ann Okafor", owner: VolunteerId(1), spare_had: "Ann Lee" }
  expect next_step(Account { ..merged(), edits: [answer] }, pair) == :done

  account = Account { ..merged(), edits: [Edit { ..answer, owner: VolunteerId(2) }] }
  expect next_step(account, pair)
    == :send([renaming(edited, "A. Lee"), renaming(spare(), "Ann Okafor")])
  expect next_step(account, pair_of(survivor(), volunteer(2, "Annie"), [])) == :done
}

test "a double stays void if its owner has the shift by a newer item" {
  added = hours(3, 1, 9, 75)
  var account = merged()
  account.owners[added.key()] = VolunteerId(1)
  pair = pair_of(survivor(), spare(), [voided(hours(1, 1, 9, 60)), hours(2, 2, 9, 90), added])
  expect next_step(account, pair) == :done
}

test "a double stays void if the item that displaced it has to stay" {
  var account = merged()
  account.left.add(hours(2, 1, 9, 90).key())
  pair = pair_of(survivor(), spare(), [voided(hours(1, 1, 9, 60)), hours(2, 1, 9, 90)])
  expect next_step(account, pair) == :done
}

test "a double stays void if its owner has been given the item that displaced it" {
  before = pair_of(survivor(), spare(), [hours(1, 1, 9, 90), hours(2, 2, 9, 60)])
  var account = account_of(before)
  bookkeeping.note(edit account, before, merging.next_batch(account, before))

  double = voided(hours(2, 1, 9, 60))
  pair = pair_of(survivor(), spare(), [double, hours(1, 2, 9, 90)])
  expect next_step(account, pair) == :send([item_write(double, voided(hours(2, 2, 9, 60)))])
}

test "of an old double and one that was added during the merge, only the first comes back" {
  old_one = hours(1, 1, 9, 60)
  added = hours(3, 1, 9, 30)
  var account = merged()
  late = pair_of(survivor(), spare(), [voided(old_one), hours(2, 1, 9, 90), added])
  bookkeeping.note(edit account, late, merging.next_batch(account, late))
  account.owners[added.key()] = VolunteerId(1)

  (first, second) = each((old_one, added), (added, old_one))
  pair = pair_of(survivor(), spare(), [voided(first), voided(second), hours(2, 2, 9, 90)])
  expect next_step(account, pair) == :send([item_write(voided(first), first)])
}
